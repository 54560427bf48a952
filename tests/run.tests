import random
import treefuse { Misfit, Refused, Translation, format_trees, parse_trees }
import ./model
import ./samples { random_kinds, random_table, random_trees }

fn translated(rules: Str, trees: Str) -> Text {
  translation = Translation.parse("kinds pair(left, right) list(items) leaf; start s; {rules}")
  format_trees(translation.run(parse_trees(trees)))
}

expect translated("s else => *(s);", `pair "p"(leaf "a" leaf, list())`)
  == `pair "p"(leaf "a" leaf, list())`

test "a rule can swap, copy, drop and unwrap" {
  input = `pair(leaf "a", list(leaf "b" leaf "c"))`
  with_rule = "s else => *(s); s "
  expect translated(with_rule + "pair => pair(s@right, s@left);", input)
    == `pair(list(leaf "b" leaf "c"), leaf "a")`
  expect translated(with_rule + "pair => s@left s@left;", input) == `leaf "a" leaf "a"`
  expect translated(with_rule + "list => ;", input) == `pair(leaf "a", )`
  expect translated(with_rule + "list => s@items;", input) == `pair(leaf "a", leaf "b" leaf "c")`
  expect translated("s else => s@*; s leaf => *(s);", input) == `leaf "a" leaf "b" leaf "c"`
}

test "a new node has the rule's text, the matched node's, or none" {
  expect translated(`s else => a "new" b $ c;`, `leaf "old"`) == `a "new" b "old" c`
}

test "states remember what's above a node" {
  rules = "s list => even(t@items); t list => odd(s@items); s else => ; t else => ;"
  expect translated(rules, "list(list(list()) list())") == "even(odd(even()) odd())"
}

test "a table with a gap can't be run" {
  expect translated("s leaf => leaf;", "leaf") fails Refused { .. }
}

test "a node that doesn't fit is named, with the state that met it" {
  rules = "s else => *(t); t else => leaf;"
  unknown = Misfit { state: "t", kind: "other", branches: 0, declared: none }
  expect translated(rules, "list(other)") fails Misfit(misfit) and misfit == unknown
  expect "{unknown}" == "state t has no rule for kind other"

  short = Misfit { state: "s", kind: "pair", branches: 1, declared: 2 }
  expect translated(rules, "pair(leaf)") fails Misfit(misfit) and misfit == short
  expect "{short}" == "state s has no rule for kind pair with 1 branch, only with 2"
  expect translated(rules, "leaf()") fails Misfit { declared: 0, .. }
}

test "a discarded branch isn't visited" {
  expect translated("s pair => s@left; s else => *(s);", "pair(leaf, unreadable)") == "leaf"
}

test "a translation gives what the model does" (seed: u32) {
  var rng = random.new(seed)
  table = random_table(edit rng)
  translation = Translation(table)
  for _ in 0..5 {
    trees = random_trees(edit rng, 4)
    expect translation.run(trees) == model.run(table, trees)
  }
}

test "a translation gives what the model does, whatever its kinds are" (seed: u32) {
  var rng = random.new(seed)
  kinds = random_kinds(edit rng)
  table = random_table(edit rng, kinds, random_kinds(edit rng))
  translation = Translation(table)
  for _ in 0..5 {
    trees = random_trees(edit rng, 3, kinds)
    expect translation.run(trees) == model.run(table, trees)
  }
}
