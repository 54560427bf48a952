// Random tables and trees over the same few kinds, so that any table can follow any other.
import random { Rng }
import treefuse { Call, Kind, Node, Output, Pattern, Rule, Table, Tree }

pub const kinds: List<Kind> = [
  Kind { name: "leaf" },
  Kind { name: "one", branches: ["x"] },
  Kind { name: "two", branches: ["x", "y"] },
]

// Returns a table with no gaps. Some of its states may be unreachable, or never build a node.
pub fn random_table(edit rng: Rng) -> Table {
  states = List.filled_by(rng.between(1, 3), number => "s{number}")
  var rules = List<Rule>()
  for state in states {
    depth = if rng.chance(0.2) { 0 } else { 2 }
    has_else = rng.chance(0.3)
    for kind in kinds {
      if has_else and rng.chance(0.5) { continue }
      output = random_outputs(edit rng, states, kind.branches, depth)
      rules.push(Rule { state, pattern: :kind(kind.name), output })
    }

    if has_else {
      output = random_outputs(edit rng, states, [], depth)
      rules.push(Rule { state, pattern: :otherwise, output })
    }
  }

  rng.shuffle(edit rules)
  Table { kinds: rng.sample(kinds, kinds.size), start: pick(edit rng, states), rules }
}

// At depth 0 there are only calls.
fn random_outputs(edit rng: Rng, states: [Text], branches: [Text], depth: Int) -> List<Output> {
  var outputs = List<Output>()
  for _ in 0..pick(edit rng, [0, 1, 1, 1, 2]) {
    state = pick(edit rng, states)
    choice = rng.below(if depth > 0 { 8 } else { 4 })
    if choice < 3 and not branches.is_empty() {
      outputs.push(:call(Call { state, branch: pick(edit rng, branches) }))
    } else if choice < 4 {
      outputs.push(:call_all(state))
    } else if choice == 4 {
      outputs.push(:rebuild(state))
    } else {
      kind = pick(edit rng, kinds)
      outputs.push(:node(Node {
        kind: kind.name,
        label: if rng.chance(0.5) { :matched } else { :fixed("f{rng.below(100)}") },
        branches: kind.branches.map(_ => random_outputs(edit rng, states, branches, depth - 1)),
      }))
    }
  }

  outputs
}

pub fn random_trees(edit rng: Rng, depth: Int) -> List<Tree> {
  if depth == 0 { return [] }
  List.filled_by(pick(edit rng, [0, 1, 1, 2, 2]), _ => {
    kind = pick(edit rng, kinds)
    Tree {
      kind: kind.name,
      text: "t{rng.below(100)}",
      branches: kind.branches.map(_ => random_trees(edit rng, depth - 1)),
    }
  })
}

fn pick<T: Copy>(edit rng: Rng, items: [T]) -> T { rng.choice(items) else panic("nothing to pick") }

pub fn node_count(trees: [Tree]) -> Int {
  trees.sum(tree => 1 + tree.branches.sum(branch => node_count(branch)))
}
