// Random tables and trees. By default they have the same few kinds, so that any table can follow
// any other.
import random { Rng }
import treefuse { Call, Kind, Label, Node, Output, Rule, Table, Translation, Tree }
import ./model { states_on }

pub const kinds: List<Kind> = [
  Kind { name: "leaf" },
  Kind { name: "one", branches: ["x"] },
  Kind { name: "two", branches: ["x", "y"] },
]

// The texts that rules test and kinds list. Each part of one is here too, so no other text can
// become one by having more put around it.
pub const tested_texts: List<Text> = ["", "a", "b", "ab"]

// Returns a table with no gaps. Some of its states may be unreachable, or never build a node.
pub fn random_table(edit rng: Rng, input: [Kind] = kinds, built: [Kind] = kinds) -> Table {
  states = List.filled_by(rng.between(1, 3), number => "s{number}")
  text_chance = pick(edit rng, [0.0, 0.2, 0.4])
  var rules = List<Rule>()
  for state in states {
    depth = if rng.chance(0.2) { 0 } else { 2 }
    has_else = rng.chance(0.3)
    for kind in input {
      allowed = if kind.texts.is_empty() { tested_texts } else { kind.texts }
      own = allowed.filter(_ => rng.chance(text_chance))
      for text in own {
        output = random_outputs(edit rng, states, built, kind.branches, depth)
        rules.push(Rule { state, pattern: :text(kind.name, text), output })
      }

      is_covered = has_else or (own.size > 0 and own == kind.texts)
      if is_covered and rng.chance(0.5) { continue }
      output = random_outputs(edit rng, states, built, kind.branches, depth)
      rules.push(Rule { state, pattern: :kind(kind.name), output })
    }

    if has_else {
      output = random_outputs(edit rng, states, built, [], depth)
      rules.push(Rule { state, pattern: :otherwise, output })
    }
  }

  rng.shuffle(edit rules)
  Table { kinds: rng.sample(input, input.size), start: pick(edit rng, states), rules }
}

// Returns the tables of a converter whose kinds change from stage to stage. Each mostly builds what
// the next declares, but may pass on a node that the next doesn't, so only some of these lists fit.
pub fn random_stages(edit rng: Rng, count: Int) -> List<Table> {
  var tables = List<Table>(), input = random_kinds(edit rng)
  copier = rng.below(2)
  while tables.size < count {
    next = changed_kinds(edit rng, input)
    built = if rng.chance(0.5) { changed_kinds(edit rng, next) } else { next }
    table = random_table(edit rng, input, built)

    // Copying is exponential in a tree's depth, which each stage can double. So that the trees fit
    // in memory, only one early stage may translate a branch twice in a rule.
    if tables.size != copier and most_uses(table) > 1 { continue }
    tables.push(table)
    input = next
  }

  tables
}

fn most_uses(table: Table) -> Int {
  table.rules.flat_map(rule => branch_names.map(name => states_on(name, rule.output).size)).max()
    else 0
}

pub fn random_kinds(edit rng: Rng) -> List<Kind> {
  changed_kinds(edit rng, changed_kinds(edit rng, kinds))
}

// Drops, adds or reshapes one kind, which may list its texts, and gives all of the branches new
// names.
fn changed_kinds(edit rng: Rng, original: [Kind]) -> List<Kind> {
  name = pick(edit rng, ["leaf", "one", "two", "extra"])
  var changed = original.filter(kind => kind.name != name)
  if changed.is_empty() or rng.chance(0.7) {
    same = original.first_where(kind => kind.name == name)
    count = if same is some(kind) and rng.chance(0.3) { kind.branches.size } else { rng.below(4) }
    texts = rng.sample(tested_texts, pick(edit rng, [0, 0, 0, 1, 2, 3]))
    changed.push(Kind { name, texts, branches: branch_names[..count] })
  }

  changed.map(kind => Kind { ..kind, branches: rng.sample(branch_names, kind.branches.size) })
}

const branch_names: List<Text> = ["x", "y", "z"]

// At depth 0 there are only calls.
fn random_outputs(
  edit rng: Rng,
  states: [Text],
  built: [Kind],
  branches: [Text],
  depth: Int,
) -> List<Output> {
  var outputs = List<Output>()
  for _ in 0..pick(edit rng, [0, 1, 1, 1, 2]) {
    state = pick(edit rng, states)
    choice = rng.below(if depth > 0 { 8 } else { 4 })
    if choice < 3 and not branches.is_empty() {
      outputs.push(:call(Call { state, branch: pick(edit rng, branches) }))
    } else if choice < 4 {
      outputs.push(:call_all(state))
    } else if choice == 4 {
      outputs.push(:rebuild(state))
    } else {
      kind = pick(edit rng, built)
      outputs.push(:node(Node {
        kind: kind.name,
        label: random_label(edit rng, kind),
        branches: kind.branches.map(
          _ => random_outputs(edit rng, states, built, branches, depth - 1)
        ),
      }))
    }
  }

  outputs
}

// What goes before or after a matched text.
const affixes: List<Text> = ["", "", "", "a", "a", "b", "b", "é"]

fn random_label(edit rng: Rng, kind: Kind) -> Label {
  match rng.below(3) {
    0 => :fixed(random_text(edit rng, kind, "f"))
    1 => :matched
    else => :around(pick(edit rng, affixes), pick(edit rng, affixes))
  }
}

pub fn random_trees(edit rng: Rng, depth: Int, input: [Kind] = kinds) -> List<Tree> {
  if depth == 0 { return [] }
  List.filled_by(pick(edit rng, [0, 1, 1, 2, 2]), _ => {
    kind = pick(edit rng, input)
    Tree {
      kind: kind.name,
      text: random_text(edit rng, kind, "t"),
      branches: kind.branches.map(_ => random_trees(edit rng, depth - 1, input)),
    }
  })
}

// Returns a text that the kind allows. One that no rule tests begins with the prefix.
fn random_text(edit rng: Rng, kind: Kind, prefix: Str) -> Text {
  if not kind.texts.is_empty() { return pick(edit rng, kind.texts) }
  if rng.chance(0.5) { pick(edit rng, tested_texts) } else { "{prefix}{rng.below(100)}" }
}

fn pick<T: Copy>(edit rng: Rng, items: [T]) -> T { rng.choice(items) else panic("nothing to pick") }

pub fn node_count(trees: [Tree]) -> Int {
  trees.sum(tree => 1 + tree.branches.sum(branch => node_count(branch)))
}

pub fn in_order(stages: [Translation], input: [Tree]) -> List<Tree> {
  var trees = copy input
  for stage in stages { trees = stage.run(trees) }
  trees
}
