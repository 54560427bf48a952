// What fused stages give. refusals.tests has those that can't be fused.
import random
import treefuse { Kind, Misfit, Rule, Table, Translation, Tree, format_table, fuse, parse_trees }
import ./helpers { fused, html, links, reread, shift, stage, translated, unchanged, with_label }
import ./model
import ./samples { node_count, random_table, random_trees, tested_texts }

test "the fused table has a state for each pair that's reached" {
  mirror = stage("s pair => pair(s@right, s@left); s leaf => *(s);")
  leftmost = stage("s pair => s@left; s leaf => found $;")
  expect format_table(mirror.then(leftmost).table()) == """
    kinds pair(left, right) leaf;
    start s/s;
    s/s pair => s/s@right;
    s/s leaf => found $;

    """
}

test "a text comes from the last stage that set it" {
  first = stage(`s else => leaf $ leaf "first";`)
  second = stage(`s else => a $ b "second";`)
  expect translated(first.then(second), `leaf "input"`)
    == `a "input" b "second" a "first" b "second"`
}

test "branches are matched by their position, whatever their names are" {
  first = Translation.parse("kinds pair(x, y) leaf; start s; s else => *(s);")
  second = Translation.parse("kinds leaf pair(y, x); start t; t pair => t@x; t leaf => *(t);")
  expect translated(first.then(second), `pair(leaf "1", leaf "2")`) == `leaf "2"`
}

test "pairs whose names would be the same are told apart" {
  first = Translation.parse("kinds k(x); start a; a k => k(a/b@x); a/b k => k(a@x);")
  second = Translation.parse("kinds k(x); start b/c; b/c k => one(c@x); c k => two(b/c@x);")
  table = first.then(second).table()
  expect table.rules.map(rule => rule.state) == ["a/b/c", "a/b/c.2"]
  expect translated(Translation(table), "k(k(k()))") == "one(two(one()))"
}

test "each further pair with the same name gets the next number" {
  translation = fused([
    "kinds k(x); start a; a k => k(a/b@x); a/b k => k(a/b/c@x); a/b/c k => k(a@x);",
    "kinds k(x); start b/c/d; b/c/d k => one(c/d@x); c/d k => two(d@x); d k => three(b/c/d@x);",
  ])

  expect translation.table().rules.map(rule => rule.state) == ["a/b/c/d", "a/b/c/d.2", "a/b/c/d.3"]
  expect translated(translation, "k(k(k(k())))") == "one(two(three(one())))"
}

test "a later stage tests the text that it would get" {
  translation = fused([
    `kinds a; start s; s a => b "x" b b $; s a "y" => b $;`,
    `kinds b; start t; t b "x" => ex; t b "y" => why; t b "" => empty; t b => other $;`,
  ])

  expect translated(translation, `a "x"`) == "ex empty ex"
  expect translated(translation, `a "y"`) == "why"
  expect translated(translation, `a "z"`) == `ex empty other "z"`
  expect translated(translation, "a") == "ex empty empty"
}

test "a text that's passed to several nodes is tested in each" {
  translation = fused([
    "kinds a; start s; s a => outer $(inner $);",
    """
      kinds outer(x) inner; start t;
      t outer "1" => one(u@x); t outer => outer(t@x); t inner "2" => two; t inner => inner;
      u inner "1" => again; u inner "3" => never; u else => ;
      """,
  ])

  expect translated(translation, `a "1" a "2" a "3"`) == "one(again) outer(two) outer(inner)"
  expect translation.table().rules.map(rule => rule.pattern)
    == [:text("a", "1"), :text("a", "2"), :kind("a")]
}

test "fused stages accept the texts that the first lists" {
  original = if each(false, true) { fused([shift, html]) } else { fused([shift, unchanged, html]) }
  translation = if each(false, true) { reread(original) } else { original }
  expect translated(translation, `heading "1"(text "A") heading "2"(text "B")`)
    == `h2(text "A") h3(text "B")`

  expect translated(translation, `heading "3"(text "C")`) fails Misfit(misfit)
    and misfit.text == "3"
}

expect translated(fused([shift, html]), `heading "3"(text "C")`) fails error
  and "{error}" == `state up/html has no rule for kind heading "3"`

test "a later stage's fixed texts go outside an earlier one's" {
  translation = fused([
    `kinds a; start s; s a => b "(" + $ + ")" b "x" b $;`,
    `kinds b; start t; t b => c "[" + $ + "]" c $ c "y";`,
  ])

  expect format_table(translation.table()).lines().last()
    == `s/t a => c "[(" + $ + ")]" c "(" + $ + ")" c "y" c "[x]" c "x" c "y" `
      + `c "[" + $ + "]" c $ c "y";`
}

test "a later stage that rebuilds a node keeps its joined text" {
  translation = fused([links, "kinds a(x) href text; start t; t else => *(t);"])
  expect translated(translation, `ref "intro"()`) == `a(href "#intro")`
}

test "a later stage tests the joined text" {
  original = fused([
    `kinds a; start s; s a => b "ab" + $ + "ba";`,
    """
      kinds b; start t; t b => other $;
      t b "abéba" => accent; t b "abba" => empty; t b "é" "aba" "abé" "éba" => never;
      """,
  ])

  translation = if each(false, true) { reread(original) } else { original }
  expect translated(translation, `a "é" a a "abba"`) == `accent empty other "ababbaba"`
  expect translation.table().rules.map(rule => rule.pattern)
    == [:text("a", "é"), :text("a", ""), :kind("a")]
}

test "a later stage's rule fits just the input that joins to its text" (
  before: Text,
  text: Text,
  after: Text,
  other: Text,
) {
  rules: List<Rule> = [
    Rule { state: "t", pattern: :text("b", before + text + after), output: [:rebuild("t")] },
    Rule { state: "t", pattern: :otherwise, output: [] },
  ]

  second = Translation(Table { kinds: [Kind { name: "b" }], start: "t", rules })
  translation = Translation(with_label(:around(before, after))).then(second)
  expect translation.run([Tree { kind: "a", text }])
    == [Tree { kind: "b", text: before + text + after }]
  expect translation.run([Tree { kind: "a", text: other }]).is_empty() == (other != text)
}

test "a fused chain gives what the model's stages do in order" (seed: u32) {
  var rng = random.new(seed)
  first = random_table(edit rng)
  inputs = List.filled_by(4, _ => random_trees(edit rng, 3))
  var translation = Translation(first), expected = inputs.map(trees => model.run(first, trees))
  for _ in 0..4 {
    // Copying can make each stage's output exponentially larger than the last.
    if expected.any(trees => node_count(trees) > 200) { break }
    next = random_table(edit rng)
    translation = translation.then(Translation(next))
    expected = expected.map(trees => model.run(next, trees))
    expect inputs.map(trees => translation.run(trees)) == expected
    expect inputs.map(trees => model.run(translation.table(), trees)) == expected
  }
}

// With one kind and no branches, a stage often tests a text that an earlier one has added to.
test "a fused chain gives the model's texts, for each text that could matter" (seed: u32) {
  var rng = random.new(seed)
  words: List<Kind> = [Kind { name: "word" }]
  input = (tested_texts + ["other"]).map(text => Tree { kind: "word", text })
  for _ in 0..20 {
    tables = List.filled_by(rng.between(2, 4), _ => random_table(edit rng, words, words))
    var expected = copy input
    for table in tables { expected = model.run(table, expected) }
    expect fuse(tables.map(table => Translation(table))).run(input) == expected
  }
}

test "stages that fit give the same trees, whichever are fused first" (seed: u32) {
  var rng = random.new(seed)
  a = Translation(random_table(edit rng))
  b = Translation(random_table(edit rng))
  c = Translation(random_table(edit rng))
  trees = random_trees(edit rng, 2)
  expect a.then(b).then(c).run(trees) == a.then(b.then(c)).run(trees)
}

test "a list of stages is fused in order" {
  stages = ["a", "b", "c"].map(
    name => stage(`s pair => *(s); s leaf => pair(leaf $, leaf "` + name + `");`)
  )
  input = parse_trees("leaf")
  expect fuse(stages).run(input) == stages[2].run(stages[1].run(stages[0].run(input)))
  expect fuse(stages[..1]).table() == stages[0].table()
}
