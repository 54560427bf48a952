// What a table says, defined for the claims. It knows nothing of machines, and isn't compiled.
import ./meaning { Term, size_of, size_of_all }
import ./table { Kind, Node, Output, Table, matching_rules }

// Whether every node is of a kind that the table declares, with a text and as many branches
// as that kind allows.
pub spec fn table_declares(table: Table, nodes: [Term]) -> Bool {
  every node in nodes {
    table.kinds.any(kind => is_of_kind(node, kind))
      and every branch in node.branches { table_declares(table, branch) }
  }
}

pub spec fn is_of_kind(node: Term, kind: Kind) -> Bool {
  node.kind == kind.name and kind.allows(node.text) and node.branches.size == kind.branches.size
}

// What a state makes of each of these nodes, joined.
pub spec fn table_gives(table: Table, state: Text, nodes: [Term]) -> [Term] {
  decreases (size_of_all(nodes), 2, 0, 0)

  node = nodes.last() else return []
  table_gives(table, state, nodes[..nodes.size - 1]) + rule_gives(table, state, node)
}

// A node that has no rule gives nothing here. The real run fails on it.
pub spec fn rule_gives(table: Table, state: Text, node: Term) -> [Term] {
  decreases (size_of(node), 1, 0, 0)

  at = table.kinds.find_where(kind => is_of_kind(node, kind)) else return []
  rule = matching_rules(table.rules, state, node.kind, node.text).first() else return []
  outputs_give(table, rule.output, table.kinds[at], node)
}

// What part of a rule gives, for the node of this kind that it matched.
pub spec fn outputs_give(table: Table, outputs: [Output], kind: Kind, node: Term) -> [Term] {
  decreases (size_of(node), 0, length_of_all(outputs), 1)

  output = outputs.last() else return []
  outputs_give(table, outputs[..outputs.size - 1], kind, node)
    + output_gives(table, output, kind, node)
}

pub spec fn output_gives(table: Table, output: Output, kind: Kind, node: Term) -> [Term] {
  decreases (size_of(node), 0, length_of(output), 0)

  match output {
    :node(new) => [
      Term {
        kind: new.kind,
        text: new.label.gives(node.text),
        branches: new_branches(table, new, new.branches.size, kind, node),
      },
    ]
    :call(call) => if kind.branches.find(call.branch) is some(at) and at < node.branches.size {
      table_gives(table, call.state, node.branches[at])
    } else {
      []
    }
    :call_all(state) => joined(branches_give(table, state, node, node.branches.size))
    :rebuild(state) => [
      Term {
        kind: node.kind,
        text: node.text,
        branches: branches_give(table, state, node, node.branches.size),
      },
    ]
  }
}

// The first `count` branches of a new node.
pub spec fn new_branches(
  table: Table,
  new: Node,
  count: Int,
  kind: Kind,
  node: Term,
) -> [List<Term>] {
  require 0 <= count <= new.branches.size
  decreases (size_of(node), 0, length_of(:node(new)) - 1, count + 2)
  claim result.size == count
  claim every i in 0..count {
    result[i] == outputs_give(table, new.branches[i], kind, node)
  }

  if count == 0 { return [] }
  new_branches(table, new, count - 1, kind, node)
    + [outputs_give(table, new.branches[count - 1], kind, node)]
}

// What a state makes of each of a node's first `count` branches.
pub spec fn branches_give(table: Table, state: Text, node: Term, count: Int) -> [List<Term>] {
  require 0 <= count <= node.branches.size
  decreases (size_of(node), 0, 0, count)
  claim result.size == count
  claim every i in 0..count { result[i] == table_gives(table, state, node.branches[i]) }

  if count == 0 { return [] }
  branches_give(table, state, node, count - 1)
    + [table_gives(table, state, node.branches[count - 1])]
}

pub spec fn joined(lists: [List<Term>]) -> [Term] { lists.flat_map(list => list) }

// These lengths only show that the definitions above come to an end.

spec fn length_of(output: Output) -> Int {
  claim result >= 1
  claim if output is :node(node) {
    every branch in node.branches { length_of_all(branch) < result }
  }

  if output is :node(node) { 1 + node.branches.sum(branch => length_of_all(branch)) } else { 1 }
}

spec fn length_of_all(outputs: [Output]) -> Int {
  claim result >= 0
  claim every output in outputs { length_of(output) <= result }

  outputs.sum(output => length_of(output))
}
