// Searches the trees that have one node on each level. What happens to a node depends only on the
// nodes above it, so if any input leads a translation to some rule, one of these does.
import treefuse { Kind, Tree }

// Leads from a node of this kind into one of its branches.
pub data Step { kind: Kind, branch: Size }

pub fn steps_of(kinds: [Kind]) -> List<Step> {
  kinds.flat_map(kind => List.filled_by(kind.branches.size, branch => Step { kind, branch }))
}

fn bare_node(kind: Kind) -> Tree {
  Tree { kind: kind.name, branches: kind.branches.map(_ => List<Tree>()) }
}

// Returns a tree that has `inside` at the end of the path.
pub fn around(path: [Step], inside: [Tree]) -> List<Tree> {
  [step, ..] = path else return copy inside
  var tree = bare_node(step.kind)
  tree.branches[step.branch] = around(path[1..], inside)
  [tree]
}

// Tries the shortest chains first, up to this many nodes.
pub fn any_chain<E>(kinds: [Kind], max_nodes: Int, is_wanted: fn([Tree]) -> Bool fails E) -> Bool {
  steps = steps_of(kinds)
  var paths: List<List<Step>> = [[]]
  for length in 1..=max_nodes {
    if length > 1 {
      paths = paths.flat_map(path => steps.map(step => path + [step]))
    }

    for path in paths {
      for kind in kinds {
        if is_wanted(around(path, [bare_node(kind)])) { return true }
      }
    }
  }

  false
}
