// What a machine gives, defined for the claims. None of this is compiled.
import ./machine { Build, Call, Choice, Machine, Piece }
import ./table { Kind }
import ./tree { Tree }

// A Tree with no limit on its size, since an intermediate one needn't fit in memory.
pub spec data Term { kind: Text, text: Text, branches: List<List<Term>> }

pub spec fn terms(trees: [Tree]) -> [Term] {
  claim result.size == trees.size
  claim every i in 0..trees.size { result[i] == term(trees[i]) }

  trees.map(tree => term(tree))
}

pub spec fn term(tree: Tree) -> Term {
  Term { kind: tree.kind, text: tree.text, branches: tree.branches.map(branch => terms(branch)) }
}

// Whether every node is of a declared kind, with a text and as many branches as that kind allows.
pub spec fn fits(kinds: Map<Text, Kind>, nodes: [Term]) -> Bool {
  every node in nodes {
    is_declared(kinds, node.kind, node.text, node.branches.size)
      and every branch in node.branches { fits(kinds, branch) }
  }
}

pub spec fn is_declared(kinds: Map<Text, Kind>, kind: Text, text: Text, branches: Int) -> Bool {
  kinds.position(kind) is some(at)
    and kinds.value_at(at).allows(text)
    and kinds.value_at(at).branches.size == branches
}

// Whether part of a rule makes this call, perhaps inside a node that it builds.
pub spec fn has_call(pieces: [Piece], call: Call) -> Bool {
  any piece in pieces {
    match piece {
      :build(build) => any branch in build.branches { has_call(branch, call) }
      :call(made) => made == call
    }
  }
}

// How many calls part of a rule makes on this branch.
pub spec fn calls_on(pieces: [Piece], branch: Int) -> Int {
  pieces.sum(piece => match piece {
    :build(build) => build.branches.sum(inner => calls_on(inner, branch))
    :call(call) => if call.branch == branch { 1 } else { 0 }
  })
}

// Whether each call is on one of the first `count` branches.
pub spec fn calls_within(pieces: [Piece], count: Int) -> Bool {
  every call: Call {
    if has_call(pieces, call) { call.branch < count }
  }
}

// Whether there's a rule for just the texts that the kind allows, which only calls on its branches.
pub spec fn covers_kind(choice: Choice, kind: Kind) -> Bool {
  (every rule in choice.rules { calls_within(rule, kind.branches.size) })
    and if kind.texts.is_empty() {
      choice.rules.size == choice.texts.size + 1
    } else {
      choice.rules.size == choice.texts.size
        and (every text in kind.texts { choice.texts.has(text) })
        and every text in choice.texts { kind.texts.has(text) }
    }
}

pub spec fn covers_kinds(choices: [Choice], kinds: Map<Text, Kind>) -> Bool {
  choices.size == kinds.size
    and every at in 0..choices.size { covers_kind(choices[at], kinds.value_at(at)) }
}

pub spec fn is_complete(machine: Machine) -> Bool {
  machine.states.size > 0
    and every state in machine.states { covers_kinds(state.choices, machine.kinds) }
}

// A node that has no rule gives nothing here. The real run fails on it.
pub spec fn rule_for(
  machine: Machine,
  state: Int,
  kind: Text,
  text: Text,
  branches: Int,
) -> [Piece] {
  at = machine.kinds.position(kind) else return []
  if not is_declared(machine.kinds, kind, text, branches) { return [] }
  if not 0 <= state < machine.states.size { return [] }
  if at >= machine.states[state].choices.size { return [] }
  chosen(machine.states[state].choices[at], text)
}

// The rule for this text if it has its own, and otherwise the one for the other texts.
pub spec fn chosen(choice: Choice, text: Text) -> [Piece] {
  at = choice.texts.position(text) else choice.texts.size
  if at < choice.rules.size { choice.rules[at] } else { [] }
}

// Whether a state has a rule for just this kind and text.
pub spec fn tests(machine: Machine, state: Int, kind: Text, text: Text) -> Bool {
  machine.kinds.position(kind) is some(at)
    and 0 <= state < machine.states.size
    and at < machine.states[state].choices.size
    and machine.states[state].choices[at].texts.has(text)
}

// What a state makes of each of these nodes, joined.
pub spec fn translated(machine: Machine, state: Int, nodes: [Term]) -> [Term] {
  decreases (size_of_all(nodes), 1, 0, 0)

  node = nodes.last() else return []
  rule = rule_for(machine, state, node.kind, node.text, node.branches.size)
  translated(machine, state, nodes[..nodes.size - 1]) + filled(machine, rule, node)
}

// What part of a rule gives, for the node that it matched.
pub spec fn filled(machine: Machine, pieces: [Piece], node: Term) -> [Term] {
  decreases (size_of(node), 0, length_of_all(pieces), 1)

  piece = pieces.last() else return []
  filled(machine, pieces[..pieces.size - 1], node) + given_by(machine, piece, node)
}

pub spec fn given_by(machine: Machine, piece: Piece, node: Term) -> [Term] {
  decreases (size_of(node), 0, length_of(piece), 0)

  match piece {
    :build(build) => [built(machine, build, node)]
    :call(call) => if call.branch < node.branches.size {
      translated(machine, call.state, node.branches[call.branch])
    } else {
      []
    }
  }
}

pub spec fn built(machine: Machine, build: Build, node: Term) -> Term {
  decreases (size_of(node), 0, length_of(:build(build)) - 1, build.branches.size + 3)

  Term {
    kind: build.kind,
    text: build.label.gives(node.text),
    branches: filled_branches(machine, build, build.branches.size, node),
  }
}

// The first `count` branches of a node that's built.
pub spec fn filled_branches(
  machine: Machine,
  build: Build,
  count: Int,
  node: Term,
) -> [List<Term>] {
  require 0 <= count <= build.branches.size
  decreases (size_of(node), 0, length_of(:build(build)) - 1, count + 2)
  claim result.size == count
  claim every i in 0..count { result[i] == filled(machine, build.branches[i], node) }

  if count == 0 { return [] }
  filled_branches(machine, build, count - 1, node)
    + [filled(machine, build.branches[count - 1], node)]
}

// Whether this state gives something for some input of the kinds that the machine declares.
pub spec fn can_build(machine: Machine, state: Int) -> Bool {
  any nodes: List<Term> {
    fits(machine.kinds, nodes) and translated(machine, state, nodes).size > 0
  }
}

pub spec fn calls_only_builders(machine: Machine) -> Bool {
  every state in machine.states {
    every choice in state.choices {
      every rule in choice.rules {
        every call: Call {
          if has_call(rule, call) {
            call.state < machine.states.size and can_build(machine, call.state)
          }
        }
      }
    }
  }
}

// Whether each call is to a state that exists, on one of this many branches.
pub spec fn calls_exist(machine: Machine, pieces: [Piece], branches: Int) -> Bool {
  every call: Call {
    if has_call(pieces, call) { call.state < machine.states.size and call.branch < branches }
  }
}

pub spec fn is_runnable(machine: Machine) -> Bool {
  is_complete(machine) and calls_only_builders(machine)
}

// Whether each node that's visited, starting from this state, is as the machine declares.
pub spec fn runs_on(machine: Machine, state: Int, nodes: [Term]) -> Bool {
  decreases (size_of_all(nodes), 1, 0)

  every node in nodes {
    is_declared(machine.kinds, node.kind, node.text, node.branches.size)
      and calls_run(
        machine,
        rule_for(machine, state, node.kind, node.text, node.branches.size),
        node,
      )
  }
}

// The same, for the calls that part of a rule makes on the node that it matched.
pub spec fn calls_run(machine: Machine, pieces: [Piece], node: Term) -> Bool {
  decreases (size_of(node), 0, length_of_all(pieces))

  every piece in pieces {
    match piece {
      :build(build) => every branch in build.branches { calls_run(machine, branch, node) }
      :call(call) => call.branch >= node.branches.size
        or runs_on(machine, call.state, node.branches[call.branch])
    }
  }
}

pub proof fn runs_if_fits(machine: Machine, state: Int, nodes: [Term]) {
  require fits(machine.kinds, nodes)
  decreases (size_of_all(nodes), 1, 0)
  claim runs_on(machine, state, nodes)

  prove every node in nodes {
    calls_run(machine, rule_for(machine, state, node.kind, node.text, node.branches.size), node)
  } by {
    calls_run_if_fits(
      machine,
      rule_for(machine, state, node.kind, node.text, node.branches.size),
      node,
    )
  }
}

proof fn calls_run_if_fits(machine: Machine, pieces: [Piece], node: Term) {
  require every branch in node.branches { fits(machine.kinds, branch) }
  decreases (size_of(node), 0, length_of_all(pieces))
  claim calls_run(machine, pieces, node)

  prove every piece in pieces { calls_run(machine, [piece], node) } by {
    match piece {
      :build(build) => {
        prove every branch in build.branches { calls_run(machine, branch, node) } by {
          calls_run_if_fits(machine, branch, node)
        }
      }
      :call(call) => if call.branch < node.branches.size {
        runs_if_fits(machine, call.state, node.branches[call.branch])
      }
    }
  }
}

// A node that has these nodes in one of its branches, and nothing in the others.
pub spec fn holding(kind: Text, text: Text, branches: Size, branch: Int, nodes: [Term]) -> Term {
  claim result.kind == kind and result.text == text and result.branches.size == branches
  claim every at in 0..branches {
    result.branches[at] == if at == branch { nodes } else { nodes[..0] }
  }

  Term {
    kind,
    text,
    branches: range_list(0, branches).map(at => if at == branch { nodes } else { nodes[..0] }),
  }
}

// A text that's longer than this.
pub spec fn text_beyond(size: Int) -> Text {
  decreases max(size + 1, 0)
  claim result.size > size

  if size < 0 { "" } else { text_beyond(size - 1) + "x" }
}

pub spec fn total_size(texts: Set<Text>) -> Int {
  claim result >= 0
  claim every text in texts { text.size <= result }

  texts.keys().sum(text => text.size)
}

// Whether this is the text of a choice's rule, or for the last rule, one of the other texts.
pub spec fn leads_to(choice: Choice, text: Text, number: Int) -> Bool {
  number == (choice.texts.position(text) else choice.texts.size)
}

// A text that gets this one of a choice's rules.
pub spec fn text_for(choice: Choice, number: Int) -> Text {
  require 0 <= number <= choice.texts.size
  claim leads_to(choice, result, number)

  if number < choice.texts.size {
    choice.texts.key_at(number)
  } else {
    text_beyond(total_size(choice.texts))
  }
}

// Terms tell trees apart, so a claim about them is a claim about the trees.
pub proof fn same_trees(a: [Tree], b: [Tree]) {
  require terms(a) == terms(b)
  decreases size_of_all(terms(a))
  claim a == b

  prove every at in 0..a.size { a[at] == b[at] } by {
    prove every i in 0..a[at].branches.size { a[at].branches[i] == b[at].branches[i] } by {
      same_trees(a[at].branches[i], b[at].branches[i])
    }
  }
}

pub proof fn filled_join(machine: Machine, a: [Piece], b: [Piece], node: Term) {
  decreases b.size
  claim filled(machine, a + b, node) == filled(machine, a, node) + filled(machine, b, node)

  if b.size > 0 { filled_join(machine, a, b[..b.size - 1], node) }
}

pub proof fn translated_join(machine: Machine, state: Int, a: [Term], b: [Term]) {
  decreases b.size
  claim translated(machine, state, a + b)
    == translated(machine, state, a) + translated(machine, state, b)

  if b.size > 0 { translated_join(machine, state, a, b[..b.size - 1]) }
}

// These sizes only show that the definitions above, and the proofs by induction, come to an end.

pub spec fn size_of(node: Term) -> Int {
  claim result >= 1
  claim every branch in node.branches { size_of_all(branch) < result }

  1 + node.branches.sum(branch => size_of_all(branch))
}

pub spec fn size_of_all(nodes: [Term]) -> Int {
  claim result >= 0
  claim every node in nodes { size_of(node) <= result }

  nodes.sum(node => size_of(node))
}

pub spec fn length_of(piece: Piece) -> Int {
  claim result >= 1
  claim if piece is :build(build) {
    every branch in build.branches { length_of_all(branch) < result }
  }

  match piece {
    :build(build) => 1 + build.branches.sum(branch => length_of_all(branch))
    :call(_) => 1
  }
}

pub spec fn length_of_all(pieces: [Piece]) -> Int {
  claim result >= 0
  claim every piece in pieces { length_of(piece) <= result }

  pieces.sum(piece => length_of(piece))
}
