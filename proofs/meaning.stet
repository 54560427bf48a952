// Facts about what a machine gives, which several proofs use.
part of meaning

pub proof fn runs_if_fits(machine: Machine, state: Int, nodes: [Term]) {
  require fits(machine.kinds, nodes)
  decreases (size_of_all(nodes), 1, 0)
  claim runs_on(machine, state, nodes)

  prove every node in nodes {
    calls_run(machine, rule_for(machine, state, node.kind, node.text, node.branches.size), node)
  } by {
    calls_run_if_fits(
      machine,
      rule_for(machine, state, node.kind, node.text, node.branches.size),
      node,
    )
  }
}

proof fn calls_run_if_fits(machine: Machine, pieces: [Piece], node: Term) {
  require every branch in node.branches { fits(machine.kinds, branch) }
  decreases (size_of(node), 0, length_of_all(pieces))
  claim calls_run(machine, pieces, node)

  prove every piece in pieces { calls_run(machine, [piece], node) } by {
    match piece {
      :build(build) => {
        prove every branch in build.branches { calls_run(machine, branch, node) } by {
          calls_run_if_fits(machine, branch, node)
        }
      }
      :call(call) => if call.branch < node.branches.size {
        runs_if_fits(machine, call.state, node.branches[call.branch])
      }
    }
  }
}

// Terms tell trees apart, so a claim about them is a claim about the trees.
pub proof fn same_trees(a: [Tree], b: [Tree]) {
  require terms(a) == terms(b)
  decreases size_of_all(terms(a))
  claim a == b

  prove every at in 0..a.size { a[at] == b[at] } by {
    prove every i in 0..a[at].branches.size { a[at].branches[i] == b[at].branches[i] } by {
      same_trees(a[at].branches[i], b[at].branches[i])
    }
  }
}

pub proof fn filled_join(machine: Machine, a: [Piece], b: [Piece], node: Term) {
  decreases b.size
  claim filled(machine, a + b, node) == filled(machine, a, node) + filled(machine, b, node)

  if b.size > 0 { filled_join(machine, a, b[..b.size - 1], node) }
}

pub proof fn translated_join(machine: Machine, state: Int, a: [Term], b: [Term]) {
  decreases b.size
  claim translated(machine, state, a + b)
    == translated(machine, state, a) + translated(machine, state, b)

  if b.size > 0 { translated_join(machine, state, a, b[..b.size - 1]) }
}

// These sizes only show that the definitions in meaning.stet, and the proofs by induction, come to
// an end.

pub spec fn size_of(node: Term) -> Int {
  claim result >= 1
  claim every branch in node.branches { size_of_all(branch) < result }

  1 + node.branches.sum(branch => size_of_all(branch))
}

pub spec fn size_of_all(nodes: [Term]) -> Int {
  claim result >= 0
  claim every node in nodes { size_of(node) <= result }

  nodes.sum(node => size_of(node))
}

pub spec fn length_of(piece: Piece) -> Int {
  claim result >= 1
  claim if piece is :build(build) {
    every branch in build.branches { length_of_all(branch) < result }
  }

  match piece {
    :build(build) => 1 + build.branches.sum(branch => length_of_all(branch))
    :call(_) => 1
  }
}

pub spec fn length_of_all(pieces: [Piece]) -> Int {
  claim result >= 0
  claim every piece in pieces { length_of(piece) <= result }

  pieces.sum(piece => length_of(piece))
}
