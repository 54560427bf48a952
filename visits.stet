// Which branches a machine's output uses, and the proof that it visits just those. None of this is
// compiled.
//
// A run checks each node that it visits, and fails if that one isn't as the table declares. So it
// visits a branch just if a bad node there would make it fail.
import ./machine { Call, Machine, Piece }
import ./meaning {
  Term, built, calls_run, filled, fits, given_by, is_declared, length_of_all, rule_for, runs_on,
  size_of_all, translated, translated_join,
}
import ./shape { calls_only_builders, can_build, has_call }
import ./table { Kind }

part proofs/visits

// Where a branch is. With no steps, it stands for the roots.
pub spec data Place { steps: List<Step> }

// Goes to the node at this position in a list, and into one of its branches.
pub spec data Step { node: Int, branch: Int }

pub spec fn is_step_of(nodes: [Term], step: Step) -> Bool {
  0 <= step.node < nodes.size and 0 <= step.branch < nodes[step.node].branches.size
}

// What a branch holds, or nothing if there's no such branch.
pub spec fn branch_at(nodes: [Term], steps: [Step]) -> [Term] {
  step = steps.first() else return nodes
  if not is_step_of(nodes, step) { return [] }
  branch_at(nodes[step.node].branches[step.branch], steps[1..])
}

// The same nodes, with something else in one branch.
pub spec fn with_branch(nodes: [Term], steps: [Step], contents: [Term]) -> [Term] {
  step = steps.first() else return contents
  if not is_step_of(nodes, step) { return nodes }
  node = nodes[step.node]
  inside = with_branch(node.branches[step.branch], steps[1..], contents)
  nodes.with_item_at(step.node, with_own_branch(node, step.branch, inside))
}

pub spec fn with_own_branch(node: Term, branch: Int, contents: [Term]) -> Term {
  require 0 <= branch < node.branches.size

  Term { ..node, branches: node.branches.with_item_at(branch, contents) }
}

// Whether anything that a branch could hold would give another output than an empty one does.
pub spec fn is_used(machine: Machine, nodes: [Term], place: Place) -> Bool {
  any contents: List<Term> {
    fits(machine.kinds, contents)
      and translated(machine, 0, with_branch(nodes, place.steps, contents))
        != translated(machine, 0, with_branch(nodes, place.steps, []))
  }
}

// Whether these nodes are as declared, whatever is inside them.
pub spec fn are_declared(kinds: Map<Text, Kind>, nodes: [Term]) -> Bool {
  every node in nodes { is_declared(kinds, node.kind, node.text, node.branches.size) }
}

// Whether the roots, and the nodes in each branch that's used, are as declared.
pub spec fn used_nodes_fit(machine: Machine, nodes: [Term]) -> Bool {
  every place: Place {
    if place.steps.is_empty() or is_used(machine, nodes, place) {
      are_declared(machine.kinds, branch_at(nodes, place.steps))
    }
  }
}

pub proof fn visits_just_what_is_used(machine: Machine, nodes: [Term]) {
  require calls_only_builders(machine)
  claim runs_on(machine, 0, nodes) == used_nodes_fit(machine, nodes)

  if runs_on(machine, 0, nodes) {
    prove every place: Place {
      if is_used(machine, nodes, place) {
        are_declared(machine.kinds, branch_at(nodes, place.steps))
      }
    } by {
      prove every contents: List<Term> {
        are_declared(machine.kinds, branch_at(nodes, place.steps))
          or translated(machine, 0, with_branch(nodes, place.steps, contents))
            == translated(machine, 0, with_branch(nodes, place.steps, []))
      } by {
        if not are_declared(machine.kinds, branch_at(nodes, place.steps)) {
          unvisited_branch_is_unused(machine, 0, nodes, place.steps, contents)
        }
      }
    }
  } else if are_declared(machine.kinds, nodes) {
    stuck_on_used_branch(machine, 0, nodes)
  }
}
