// Which stages can be fused, when their kinds differ.
import random { Rng }
import treefuse { Misfit, Translation, Tree, format_table, fuse, parse_trees }
import ./chains { any_chain, other_text, texts_of }
import ./helpers { translated }
import ./samples { in_order, random_stages, random_trees }

fn verdict(first: Str, second: Str) -> Text {
  _ = Translation.parse(first).then(Translation.parse(second)) catch Misfit(misfit) {
    return "{misfit}"
  }

  "fits"
}

const only_b = "kinds b(y); start t; t b => *(t);"

test "only the nodes that the first stage can really give have to fit" {
  expect verdict("kinds a(x); start s; s a => b(s@x);", only_b) == "fits"
  expect verdict("kinds a(x) c; start s; s a => b(s@x); s c => ;", only_b) == "fits"
  expect verdict("kinds a(x); start s; s a => b(s@x); lost a => c;", only_b) == "fits"
  expect verdict("kinds; start s;", "kinds; start t;") == "fits"
  expect verdict("kinds a(x) c; start s; s a => b(s@x); s c => *(s);", only_b)
    == "state t has no rule for kind c"
}

test "only the nodes that the second stage would reach have to fit" {
  first = "kinds a(x); start s; s a => b(deep@x); deep a => c;"
  expect verdict(first, "kinds b(y); start t; t b => b;") == "fits"
  expect verdict(first, "kinds b(y); start t; t b => b(quiet@y); quiet b => quiet@y;") == "fits"
  expect verdict(first, only_b) == "state t has no rule for kind c"
}

test "branches are matched by their position, whatever their names are" {
  first = Translation.parse("kinds pair(x, y) leaf; start s; s else => *(s);")
  second = Translation.parse("kinds leaf pair(y, x); start t; t pair => t@x; t leaf => *(t);")
  expect translated(first.then(second), `pair(leaf "1", leaf "2")`) == `leaf "2"`
}

fn misfit_in(stages: [Translation], input: [Tree]) -> Misfit? {
  _ = in_order(stages, input) catch misfit { return misfit }
  none
}

test "a list is refused just if some input would get its stages stuck" (seed: u32) {
  var rng = random.new(seed)
  stages = random_stages(edit rng, rng.between(2, 4)).map(table => Translation(table))
  check_stages(stages, edit rng)
}

test "a stage that builds nothing can still get stuck on the roots" {
  first = Translation.parse("""
    kinds leaf(z, x) two(y, z) extra "b"(y) one(z);
    start s1;
    s0 one => two "a"(, );
    s1 two => one $();
    s1 extra "b" => s0@y;
    s1 leaf => *(s0) s0@x;
    s1 one => leaf "a"(s0@*, );
    s1 one "a" => s1@z s1@z;
    s0 two => ;
    s1 one "b" => one $(s0@z);
    s0 leaf => s0@z *(s0);
    s1 two "b" => two $(two $(s0@y, s1@y), *(s1));
    s1 extra => leaf $(extra "b"(s0@y, s0@y, s1@y), one "f72"(s1@*));
    s0 extra => *(s1) extra "b"(, *(s0), s1@y);
    """)

  second = Translation.parse("""
    kinds leaf(z, y) one(z) extra "b"(x, y, z) two(z, y);
    start s0;
    s0 else => s0@*;
    s0 extra => s0@x;
    s0 leaf => s0@*;
    """)

  var rng = random.new(0)
  check_stages([first, second], edit rng)
}

test "stages are refused even if it takes a deep tree to get them stuck" {
  tables: List<Text> = [
    "kinds one(x) two(x); start s; s two => t@x; s one => ; t one => one $(s@x); t two => ;",
    `kinds one(x); start s; s one "b" => t@x; s one => ; t one => one $(s@x);`,
    "kinds one(x); start s; s one => t@x; t one => u@x; u one => one $(t@x);",
    "kinds; start s;",
  ]

  stages = tables.map(table => Translation.parse(table))
  expect fuse(stages) fails :mismatch(mismatch) and mismatch.stage == 3
  expect misfit_in(stages, parse_trees(`two(one "b"(`.repeat(6) + ")".repeat(12))) is not none

  var rng = random.new(0)
  check_stages(stages, edit rng)
}

// A shortest chain that gets four stages stuck repeats no combination of their three states each.
const longest_chain = 3 * 3 * 3 * 3

fn check_stages(stages: [Translation], edit rng: Rng) {
  tables = stages.map(stage => stage.table())
  kinds = tables[0].kinds
  fused = fuse(stages) catch error {
    :mismatch(mismatch) = error else panic("there are stages")
    (at, misfit) = (mismatch.stage, mismatch.misfit)
    expect any_chain(
      tables[..at + 1],
      longest_chain,
      input => misfit_in(stages[..at + 1], input) is not none,
    )
    expect not any_chain(tables[..at], 3, input => misfit_in(stages[..at], input) is not none)

    // If the stage declares such a node, then it can be given a text that it doesn't list.
    kind = tables[at].kinds.first_where(
      kind => (kind.name, kind.branches.size) == (misfit.kind, misfit.branches)
    ) else {
      expect misfit.text is none
      return
    }

    text = misfit.text else other_text
    expect not kind.texts.is_empty() and not kind.texts.has(text)
    expect any_chain(tables[..at], longest_chain, input => {
      given = texts_of(kind.name, in_order(stages[..at], input))

      // A text that could be anything may have had fixed ones put around it.
      if misfit.text is none { given.any(joined => joined.contains(text)) } else { given.has(text) }
    })

    return
  }

  expect not any_chain(tables, 3, input => fused.run(input) != in_order(stages, input))
  input = random_trees(edit rng, 2, kinds)
  expect fused.run(input) == in_order(stages, input)

  reread = Translation.parse(format_table(fused.table()))
  expect reread.table().kinds == kinds
  expect reread.run(input) == fused.run(input)
  expect reread.findings() == fused.findings()
}
