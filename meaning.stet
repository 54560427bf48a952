// What a machine gives (`translated`), and on which inputs it runs (`runs_on`), defined for the
// claims. None of this is compiled.
import ./machine { Build, Choice, Machine, Piece }
import ./table { Kind }
import ./tree { Tree }

part proofs/meaning

// A Tree with no limit on its size, since an intermediate one needn't fit in memory.
pub spec data Term { kind: Text, text: Text, branches: List<List<Term>> }

pub spec fn terms(trees: [Tree]) -> [Term] {
  claim result.size == trees.size
  claim every i in 0..trees.size { result[i] == term(trees[i]) }

  trees.map(tree => term(tree))
}

pub spec fn term(tree: Tree) -> Term {
  Term { kind: tree.kind, text: tree.text, branches: tree.branches.map(branch => terms(branch)) }
}

// Whether every node is of a declared kind, with a text and as many branches as that kind allows.
pub spec fn fits(kinds: Map<Text, Kind>, nodes: [Term]) -> Bool {
  every node in nodes {
    is_declared(kinds, node.kind, node.text, node.branches.size)
      and every branch in node.branches { fits(kinds, branch) }
  }
}

pub spec fn is_declared(kinds: Map<Text, Kind>, kind: Text, text: Text, branches: Int) -> Bool {
  kinds.position(kind) is some(at)
    and kinds.value_at(at).allows(text)
    and kinds.value_at(at).branches.size == branches
}

// A node that has no rule gives nothing here. The real run fails on it.
pub spec fn rule_for(
  machine: Machine,
  state: Int,
  kind: Text,
  text: Text,
  branches: Int,
) -> [Piece] {
  at = machine.kinds.position(kind) else return []
  if not is_declared(machine.kinds, kind, text, branches) { return [] }
  if not 0 <= state < machine.states.size { return [] }
  if at >= machine.states[state].choices.size { return [] }
  chosen(machine.states[state].choices[at], text)
}

// The rule for this text if it has its own, and otherwise the one for the other texts.
pub spec fn chosen(choice: Choice, text: Text) -> [Piece] {
  if choice.texts.position(text) is some(at) { choice.rules[at] } else { choice.other else [] }
}

// What a state makes of each of these nodes, joined.
pub spec fn translated(machine: Machine, state: Int, nodes: [Term]) -> [Term] {
  decreases (size_of_all(nodes), 1, 0, 0)

  node = nodes.last() else return []
  rule = rule_for(machine, state, node.kind, node.text, node.branches.size)
  translated(machine, state, nodes[..nodes.size - 1]) + filled(machine, rule, node)
}

// What part of a rule gives, for the node that it matched.
pub spec fn filled(machine: Machine, pieces: [Piece], node: Term) -> [Term] {
  decreases (size_of(node), 0, length_of_all(pieces), 1)

  piece = pieces.last() else return []
  filled(machine, pieces[..pieces.size - 1], node) + given_by(machine, piece, node)
}

pub spec fn given_by(machine: Machine, piece: Piece, node: Term) -> [Term] {
  decreases (size_of(node), 0, length_of(piece), 0)

  match piece {
    :build(build) => [built(machine, build, node)]
    :call(call) => if call.branch < node.branches.size {
      translated(machine, call.state, node.branches[call.branch])
    } else {
      []
    }
  }
}

pub spec fn built(machine: Machine, build: Build, node: Term) -> Term {
  decreases (size_of(node), 0, length_of(:build(build)) - 1, build.branches.size + 3)

  Term {
    kind: build.kind,
    text: build.label.gives(node.text),
    branches: filled_branches(machine, build, build.branches.size, node),
  }
}

// The first `count` branches of a node that's built.
pub spec fn filled_branches(
  machine: Machine,
  build: Build,
  count: Int,
  node: Term,
) -> [List<Term>] {
  require 0 <= count <= build.branches.size
  decreases (size_of(node), 0, length_of(:build(build)) - 1, count + 2)
  claim result.size == count
  claim every i in 0..count { result[i] == filled(machine, build.branches[i], node) }

  if count == 0 { return [] }
  filled_branches(machine, build, count - 1, node)
    + [filled(machine, build.branches[count - 1], node)]
}

// Whether each node that's visited, starting from this state, is as the machine declares.
pub spec fn runs_on(machine: Machine, state: Int, nodes: [Term]) -> Bool {
  decreases (size_of_all(nodes), 1, 0)

  every node in nodes {
    is_declared(machine.kinds, node.kind, node.text, node.branches.size)
      and calls_run(
        machine,
        rule_for(machine, state, node.kind, node.text, node.branches.size),
        node,
      )
  }
}

// The same, for the calls that part of a rule makes on the node that it matched.
pub spec fn calls_run(machine: Machine, pieces: [Piece], node: Term) -> Bool {
  decreases (size_of(node), 0, length_of_all(pieces))

  every piece in pieces {
    match piece {
      :build(build) => every branch in build.branches { calls_run(machine, branch, node) }
      :call(call) => call.branch >= node.branches.size
        or runs_on(machine, call.state, node.branches[call.branch])
    }
  }
}
