// Large tables and trees, and long lists of stages.
import treefuse { Translation, Tree, format_trees, fuse, parse_trees }
import ./helpers { cycle, translated }

// Returns a chain of `depth` links, with an end inside the last.
fn chain(depth: Int) -> List<Tree> {
  var trees: List<Tree> = [Tree { kind: "end" }]
  for _ in 0..depth { trees = [Tree { kind: "link", branches: [take trees] }] }
  trees
}

// Passes a chain on, and adds a mark after the end if its depth is a multiple of `period`.
fn counter(period: Int) -> Translation {
  Translation.parse(cycle("kinds link(next) end mark; start 0; 0 end => end mark;", period))
}

fn marks(trees: [Tree]) -> Int { format_trees(trees).count("mark") }

test "stages whose states multiply, on a tree that's 30,030 levels deep" {
  fused = fuse([2, 3, 5, 7, 11, 13].map(period => counter(period)))
  expect fused.table().rules.size == 30_030 * 3
  expect marks(fused.run(chain(30_030))) == 6
  expect marks(fused.run(chain(5 * 13))) == 2
}

test "a thousand stages whose states move together make no more states than one" {
  fused = fuse(List.filled(1_000, counter(3)))
  expect fused.table().rules.size == 3 * 3
  expect marks(fused.run(chain(6))) == 1_000
}

test "an intermediate tree that wouldn't fit in memory is never built" {
  header = "kinds link(next) end; start s; s end => end;"
  double = Translation.parse(header + "s link => pair(s@next, s@next);")
  leftmost = Translation.parse("kinds pair(x, y) end; start s; s pair => link(s@x); s end => end;")
  expect double.then(leftmost).run(chain(100)) == chain(100)
}

// Replaces each word from "{from}0" on with the one from "{to}0" on, and keeps the others.
fn glossary(state: Str, from: Str, to: Str, size: Int) -> Translation {
  var table = "kinds word; start {state}; {state} word => word $;"
  for number in 0..size {
    table.add("{state} word \"{from}{number}\" => word \"{to}{number}\";")
  }

  Translation.parse(table)
}

// Searching the texts for each word would take 10^10 steps.
test "two glossaries of 10,000 words are fused, and translate a million" {
  fused = fuse([glossary("a", "w", "x", 10_000), glossary("b", "x", "y", 10_000)])
  expect translated(fused, `word "w7" word "x7" word "z7"`) == `word "y7" word "y7" word "z7"`

  words = List.filled_by(1_000_000, number => Tree { kind: "word", text: "w{number % 20_000}" })
  expect fused.run(words).count(word => word.text.starts_with("y")) == 500_000
}

test "a glossary's texts add no rules to the states that don't test them" {
  var table = "kinds word(next); start 0; 0 word => word $(1@next); 1000 word => ;"
  for state in 1..1_000 { table.add("{state} word => mark({state + 1}@next);") }
  var lookup = "kinds word(next) mark(next); start g; g else => *(g);"
  for number in 0..10_000 { lookup.add("g word \"w{number}\" => known;") }
  expect fuse([Translation.parse(table), Translation.parse(lookup)]).table().rules.size == 11_000
}

test "a glossary of 10,000 joined texts is fused, and translates a million words" {
  prefix = Translation.parse(`kinds word; start a; a word => word "x" + $;`)
  fused = fuse([prefix, glossary("b", "x", "y", 10_000), prefix])
  expect fused.table().rules.size == 10_001
  expect translated(fused, `word "7" word "x7"`) == `word "xy7" word "xxx7"`

  words = List.filled_by(1_000_000, number => Tree { kind: "word", text: "{number % 20_000}" })
  expect fused.run(words).count(word => word.text.starts_with("xy")) == 500_000
}

test "a thousand stages that add text make one rule" {
  fused = fuse(List.filled(1_000, Translation.parse(`kinds a; start s; s a => a "(" + $ + ")";`)))
  expect fused.table().rules.size == 1
  expect fused.run(parse_trees(`a "x"`))[0].text == "(".repeat(1_000) + "x" + ")".repeat(1_000)
}
