// A run fails on reaching a node of an undeclared kind, so such a node shows whether it was
// visited.
import random { Rng }
import treefuse { Kind, Misfit, Translation, Tree, format_trees, fuse, parse_trees }
import ./chains { Step, any_chain, around, steps_of }
import ./helpers { fused, report, reread, stage, translated }
import ./model
import ./samples { in_order, kinds, random_stages, random_table }

test "a branch that a later stage discards isn't visited" {
  mirror = stage("s pair => pair(s@right, s@left); s leaf => *(s);")
  leftmost = stage("s pair => s@left; s leaf => *(s);")
  input = parse_trees(`pair(unreadable, leaf "kept")`)
  expect mirror.run(input) fails Misfit { kind: "unreadable", .. }
  expect format_trees(fuse([mirror, leftmost]).run(input)) == `leaf "kept"`
}

test "a branch isn't searched for what an earlier stage has removed" {
  no_leaves = stage("s leaf => ; s pair => *(s);")
  list_leaves = stage("s else => list(find@*); find leaf => leaf; find pair => find@*;")
  translation = fuse([no_leaves, list_leaves])
  expect translation.removals == [:silent("s/find")]
  expect translated(translation, "pair(unreadable, unreadable)") == "list()"
}

test "a branch isn't visited if only the last of several stages has no use for it" {
  mirror = stage("s pair => pair(s@right, s@left); s leaf => *(s);")
  same = stage("s else => *(s);")
  leftmost = stage("s pair => s@left; s leaf => *(s);")
  input = parse_trees(`pair(unreadable, leaf "kept")`)
  expect fuse([mirror, same, same, same]).run(input) fails Misfit { kind: "unreadable", .. }
  expect format_trees(fuse([mirror, same, same, same, leftmost]).run(input)) == `leaf "kept"`
}

test "a branch that's discarded for one text isn't visited in nodes with that text" {
  original = fused([
    "kinds div(body) text; start a; a div => box $(a@body); a text => text $;",
    `kinds box(body) text; start b; b box "draft" => ; b else => *(b);`,
  ])

  translation = if each(false, true) { reread(original) } else { original }
  expect translated(translation, `div "draft"(junk) div "note"(text "x")`) == `box "note"(text "x")`
  expect translated(translation, `div "note"(junk)`) fails Misfit { kind: "junk", .. }
  expect report(translation) == [`state a/b on kind div "draft" discards branch body`]
}

test "a branch that's discarded for one joined text isn't visited in the nodes that give it" {
  translation = fused([
    `kinds div(body); start a; a div => box "class-" + $(a@body);`,
    `kinds box(body); start b; b box "class-draft" => ; b box => *(b);`,
  ])

  expect translated(translation, `div "draft"(junk)`) == ""
  expect translated(translation, `div "class-draft"(junk)`) fails Misfit { kind: "junk", .. }
  expect report(translation) == [`state a/b on kind div "draft" discards branch body`]
}

// A walk that checked no kinds would get past the other tests. Here it would take 10^10 steps.
test "the size of an unused branch costs nothing" {
  translation = fuse([stage("s else => *(s);"), stage("s pair => s@left; s leaf => leaf;")])
  leaf = Tree { kind: "leaf" }
  input = [Tree { kind: "pair", branches: [[leaf], List.filled(200_000, leaf)] }]
  for _ in 0..50_000 { expect translation.run(input) == [leaf] }
}

// Returns those of a few random paths whose last branch is visited.
fn visited_paths(edit rng: Rng, translation: Translation, declared: [Kind]) -> List<List<Step>> {
  steps = steps_of(declared)
  var visited = List<List<Step>>()
  if steps.is_empty() { return visited }
  for _ in 0..8 {
    path = List.filled_by(rng.between(1, 3), _ => steps[rng.below(steps.size)])
    _ = translation.run(around(path, [Tree { kind: "unreadable" }])) catch _ { visited.push(path) }
  }

  visited
}

// If anything in a branch can change the final output, a chain of nodes can, and it needs no more
// nodes than there are pairs of states.
test "each branch that's visited is one that the final output can depend on" (seed: u32) {
  var rng = random.new(seed)
  first = random_table(edit rng)
  second = random_table(edit rng)
  for path in visited_paths(edit rng, Translation(first).then(Translation(second)), kinds) {
    when_empty = model.run(second, model.run(first, around(path, [])))
    expect any_chain(
      [first, second],
      9,
      input => model.run(second, model.run(first, input)) != when_empty,
      above: path,
    )
  }
}

test "a fused list of up to five stages visits only what its output can depend on" (seed: u32) {
  var rng = random.new(seed)
  tables = random_stages(edit rng, rng.between(1, 5))
  declared = tables[0].kinds
  var stages = tables.map(table => Translation(table))

  // Keep the stages that fit.
  _ = fuse(stages) catch :mismatch(mismatch) { stages.truncate(mismatch.stage) }
  for path in visited_paths(edit rng, fuse(stages), declared) {
    when_empty = in_order(stages, around(path, []))
    expect any_chain(
      stages.map(kept => kept.table()),
      9,
      input => in_order(stages, input) != when_empty,
      above: path,
    )
  }
}
