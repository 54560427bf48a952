// Which stages can be fused, and what a refusal says of those that can't.
import random { Rng }
import treefuse { Kind, Misfit, Mismatch, Table, Translation, Tree, fuse, parse_trees }
import ./chains { any_chain, other_text, texts_of }
import ./helpers { cycle, fused, html, shift, stage, translated, unchanged }
import ./model
import ./samples { in_order, kinds, random_stages, random_table, random_trees, tested_texts }

fn verdict(tables: [Text]) -> Text {
  _ = fused(tables) catch error { return "{error}" }
  "fits"
}

// How the verdict begins if the stage at this position is refused.
fn at_stage(position: Int) -> Text { "in the stage at position {position}, " }

test "a list is refused if it's empty, or with the stage that doesn't fit" {
  same = stage("s else => *(s);")
  expect fuse([]) fails error and "{error}" == "there are no stages to fuse"
  expect fuse([same, stage("s else => other;"), same]) fails error
    and "{error}" == "in the stage at position 2, state s has no rule for kind other"
}

test "a stage that can give what the next has no rule for is refused" {
  next = stage("s else => *(t); t else => leaf;")
  expect stage("s else => pair(leaf, other);").then(next) fails Misfit {
    state: "t",
    kind: "other",
    text: none,
    branches: 0,
    declared: none,
  }

  expect stage("s pair => pair(s@left); s leaf => leaf;").then(next) fails Misfit {
    state: "s",
    kind: "pair",
    text: none,
    branches: 1,
    declared: 2,
  }
}

const only_b = "kinds b(y); start t; t b => *(t);"

test "only the nodes that the first stage can really give have to fit" {
  expect verdict(["kinds a(x); start s; s a => b(s@x);", only_b]) == "fits"
  expect verdict(["kinds a(x) c; start s; s a => b(s@x); s c => ;", only_b]) == "fits"
  expect verdict(["kinds a(x); start s; s a => b(s@x); lost a => c;", only_b]) == "fits"
  expect verdict(["kinds; start s;", "kinds; start t;"]) == "fits"
  expect verdict(["kinds a(x) c; start s; s a => b(s@x); s c => *(s);", only_b])
    == at_stage(1) + "state t has no rule for kind c"
}

test "only the nodes that the second stage would reach have to fit" {
  first = "kinds a(x); start s; s a => b(deep@x); deep a => c;"
  expect verdict([first, "kinds b(y); start t; t b => b;"]) == "fits"
  expect verdict([first, "kinds b(y); start t; t b => b(quiet@y); quiet b => quiet@y;"]) == "fits"
  expect verdict([first, only_b]) == at_stage(1) + "state t has no rule for kind c"
}

test "a node that the next stage never reaches needs no rule there" {
  translation =
    stage("s else => pair(leaf, other);").then(stage("s pair => s@left; s leaf => leaf;"))
  expect translated(translation, "leaf") == "leaf"
}

test "stages that are refused as a list may be accepted if the later ones are fused first" {
  head = "kinds doc(b) draft(b) text;"
  a = head + "start s; s draft => draft(junk); s else => *(s);"
  b = head + "start t; t else => *(t);"
  c = head + "start u; u draft => ; u else => *(u);"
  expect verdict([a, b, c]) == at_stage(1) + "state t has no rule for kind junk"

  translation = Translation.parse(a).then(Translation.parse(b).then(Translation.parse(c)))
  expect translated(translation, `doc(draft(text) text "x")`) == `doc(text "x")`
}

test "a rule that earlier stages leave no way to reach causes no refusal" {
  stages: List<Text> = [
    `kinds raw(body) text; start a; a raw "tex" => ; a else => *(a);`,
    `kinds raw(body) text; start b; b raw "tex" => bad; b else => *(b);`,
    "kinds raw(body) text; start c; c else => *(c);",
  ]

  expect translated(fused(stages), `raw "tex"(text "x") raw "html"(text "y")`)
    == `raw "html"(text "y")`

  expect verdict(stages[1..]) == at_stage(1) + "state c has no rule for kind bad"
}

test "a rule for a text that can't be joined causes no refusal" {
  stages: List<Text> = [
    `kinds a; start s; s a => b "#" + $;`,
    `kinds b; start t; t b "top" => bad; t b => c;`,
    "kinds c; start u; u c => c;",
  ]

  expect translated(fused(stages), `a "top"`) == "c"
  expect verdict([stages[0], stages[1].replace("top", "#top"), stages[2]])
    == at_stage(2) + "state u has no rule for kind bad"
}

test "stages are refused for an unlisted text, which is named if it's fixed" {
  expect verdict([shift, shift, html]) == at_stage(1) + `state up has no rule for kind heading "3"`

  refused = at_stage(1) + "state html has no rule for kind heading"
  expect verdict([unchanged, html]) == refused + " with a text that isn't listed"
  expect verdict([`kinds a "1" "4"; start s; s a => heading $();`, html]) == refused + ` "4"`
  expect verdict([`kinds a; start s; s a "4" => heading $(); s a => ;`, html]) == refused + ` "4"`
  expect verdict(["kinds a; start s; s a => heading();", html]) == refused + ` ""`
  expect verdict([`kinds a; start s; s a "2" => heading $(); s a => ;`, html]) == "fits"
}

test "a joined text has to be one that the next stage lists" {
  tags = `kinds tag "h1" "h2"; start t; t tag "h1" => big; t tag => small;`
  rule = `start s; s heading => tag "h" + $;`
  expect translated(fused([`kinds heading "1" "2"; ` + rule, tags]), `heading "2" heading "1"`)
    == "small big"
  expect verdict([`kinds heading "1" "3"; ` + rule, tags])
    == at_stage(1) + `state t has no rule for kind tag "h3"`
  expect verdict(["kinds heading; " + rule, tags])
    == at_stage(1) + "state t has no rule for kind tag with a text that isn't listed"
}

fn misfit_in(stages: [Translation], input: [Tree]) -> Misfit? {
  _ = in_order(stages, input) catch misfit { return misfit }
  none
}

// A shortest chain that gets four stages stuck repeats no combination of their three states each.
const longest_chain = 3 * 3 * 3 * 3

// Some input has to get the stage that's named stuck, and none may get an earlier one stuck.
fn expect_right_stage(stages: [Translation], at: Size) {
  tables = stages.map(stage => stage.table())
  expect any_chain(
    tables[..at + 1],
    longest_chain,
    input => misfit_in(stages[..at + 1], input) is not none,
  )
  expect not any_chain(tables[..at], 3, input => misfit_in(stages[..at], input) is not none)
}

// If the stage declares a node like the misfit, then it can be given a text that it doesn't list.
fn expect_right_text(stages: [Translation], mismatch: Mismatch) {
  tables = stages.map(stage => stage.table())
  (at, misfit) = (mismatch.stage, mismatch.misfit)
  kind = tables[at].kinds.first_where(
    kind => (kind.name, kind.branches.size) == (misfit.kind, misfit.branches)
  ) else {
    expect misfit.text is none
    return
  }

  text = misfit.text else other_text
  expect not kind.texts.is_empty() and not kind.texts.has(text)
  expect any_chain(tables[..at], longest_chain, input => {
    given = texts_of(kind.name, in_order(stages[..at], input))

    // A text that could be anything may have had fixed ones put around it.
    if misfit.text is none { given.any(joined => joined.contains(text)) } else { given.has(text) }
  })
}

fn expect_true_refusal(stages: [Translation]) {
  expect fuse(stages) fails :mismatch(_)
  _ = fuse(stages) catch :mismatch(mismatch) {
    expect_right_stage(stages, mismatch.stage)
    expect_right_text(stages, mismatch)
  }
}

test "a list is refused only if some input would get its stages stuck" (seed: u32) {
  var rng = random.new(seed)
  stages = random_stages(edit rng, rng.between(2, 4)).map(table => Translation(table))
  _ = fuse(stages) catch _ { expect_true_refusal(stages) }
}

test "a list that's accepted never gets stuck, and gives what its stages do" (seed: u32) {
  var rng = random.new(seed)
  stages = random_stages(edit rng, rng.between(2, 4)).map(table => Translation(table))
  translation = fuse(stages) catch _ { return }
  tables = stages.map(stage => stage.table())
  expect not any_chain(tables, 3, input => translation.run(input) != in_order(stages, input))

  input = random_trees(edit rng, 2, tables[0].kinds)
  expect translation.run(input) == in_order(stages, input)
}

test "a stage that builds nothing can still get stuck on the roots" {
  first = Translation.parse("""
    kinds leaf(z, x) two(y, z) extra "b"(y) one(z);
    start s1;
    s0 one => two "a"(, );
    s1 two => one $();
    s1 extra "b" => s0@y;
    s1 leaf => *(s0) s0@x;
    s1 one => leaf "a"(s0@*, );
    s1 one "a" => s1@z s1@z;
    s0 two => ;
    s1 one "b" => one $(s0@z);
    s0 leaf => s0@z *(s0);
    s1 two "b" => two $(two $(s0@y, s1@y), *(s1));
    s1 extra => leaf $(extra "b"(s0@y, s0@y, s1@y), one "f72"(s1@*));
    s0 extra => *(s1) extra "b"(, *(s0), s1@y);
    """)

  second = Translation.parse("""
    kinds leaf(z, y) one(z) extra "b"(x, y, z) two(z, y);
    start s0;
    s0 else => s0@*;
    s0 extra => s0@x;
    s0 leaf => s0@*;
    """)

  expect_true_refusal([first, second])
}

test "stages are refused even if it takes a deep tree to get them stuck" {
  tables: List<Text> = [
    "kinds one(x) two(x); start s; s two => t@x; s one => ; t one => one $(s@x); t two => ;",
    `kinds one(x); start s; s one "b" => t@x; s one => ; t one => one $(s@x);`,
    "kinds one(x); start s; s one => t@x; t one => u@x; u one => one $(t@x);",
    "kinds; start s;",
  ]

  stages = tables.map(table => Translation.parse(table))
  expect fuse(stages) fails :mismatch(mismatch) and mismatch.stage == 3
  expect misfit_in(stages, parse_trees(`two(one "b"(`.repeat(6) + ")".repeat(12))) is not none
  expect_true_refusal(stages)
}

// When a refusal to fuse names one text, and when it's about any that isn't listed.

const tag = `kinds tag "h1"; start t; t tag => ok;`
const no_rule = at_stage(1) + "state t has no rule for kind tag"
const unlisted = no_rule + " with a text that isn't listed"

test "no text is named if the state can also get the kind with any text" {
  first = each(
    `kinds a; start s; s a => tag "zz" tag $;`,
    `kinds a; start s; s a => tag $ tag "zz";`,
    `kinds a b; start s; s a => tag "zz"; s b => tag $;`,
    `kinds a(x); start s; s a => tag "zz" r@x; r a => tag "h" + $;`,
  )

  expect verdict([first, tag]) == unlisted
}

test "a text is named if the state can only get certain ones" {
  expect verdict([`kinds a; start s; s a => tag "zz" tag "h1";`, tag]) == no_rule + ` "zz"`
  expect verdict([`kinds a "h1" "q"; start s; s a => tag $;`, tag]) == no_rule + ` "q"`
}

test "a text that an earlier test has settled isn't any text" {
  second = `kinds box(x) tag "h1"; start t; t box "1" => t@x; t box => ; t tag => ok;`
  expect verdict([`kinds a; start s; s a => tag "zz" box $(tag $);`, second]) == no_rule + ` "zz"`
  expect verdict([`kinds a(x); start s; s a => tag "zz" box $(r@x); r a => tag $;`, second])
    == unlisted
  expect verdict([`kinds a; start s; s a => tag "zz"; s a "q" => tag $;`, tag]) == no_rule + ` "zz"`
}

test "any text counts only where that state gets it" {
  first = `kinds a; start s; s a => tag "zz" box(tag $);`
  second = `kinds box(x) tag "h1"; start t; t tag => ok; u else => ok; t box => `
  expect verdict([first, second + "t@x;"]) == unlisted
  expect verdict([first, second + each(";", "u@x;")]) == no_rule + ` "zz"`

  nested = `kinds a; start s; s a => tag "zz"(tag $());`
  expect verdict([nested, `kinds tag "h1"(x); start t; t tag => *(t);`]) == no_rule + ` "zz"`
}

test "any text counts after another misfit, or after several stages" {
  expect verdict([`kinds a; start s; s a => tag "zz" junk tag $() tag $;`, tag]) == unlisted
  expect verdict([`kinds a; start s; s a => b "zz" b $;`, "kinds b; start m; m b => tag $;", tag])
    == unlisted.replace(at_stage(1), at_stage(2))
}

test "any text with the wrong number of branches is refused for that" {
  expect verdict([`kinds a; start s; s a => tag "zz" tag $();`, tag])
    == no_rule + " with 1 branch, only with 0"
}

test "stages with 25 million pairs of states are refused without trying them all" {
  rule = each(`0 b => tag "zz";`, `0 b => tag "zz" tag $;`)
  first = cycle("kinds a(x) b; start 0; {rule}", 5_000)
  second = cycle(`kinds a(x) b tag "h1"; start 0;`, 5_001)
  expect verdict([first, second]).ends_with(if rule.contains("$") { "listed" } else { `"zz"` })
}

fn with_lists(edit rng: Rng) -> List<Kind> {
  kinds.map(kind => Kind { ..kind, texts: rng.sample(tested_texts, rng.below(4)) })
}

// Returns two stages that are refused for a text, or for all the unlisted ones.
fn refused_stages(edit rng: Rng) -> (List<Table>, Misfit) {
  loop {
    tables: List<Table> = if rng.chance(0.5) {
      random_stages(edit rng, 2)
    } else {
      [random_table(edit rng, with_lists(edit rng)), random_table(edit rng, with_lists(edit rng))]
    }

    stages = tables.map(table => Translation(table))
    _ = stages[0].then(stages[1]) catch misfit {
      if misfit.declared != misfit.branches { continue }
      return (stages.map(stage => stage.table()), misfit)
    }
  }
}

// A shortest chain that leads two stages to a rule repeats no pair of their three states each.
const longest_chain_of_two = 3 * 3

test "a refusal names a text just if its state can't get that kind with any text" (seed: u32) {
  var rng = random.new(seed)
  (tables, misfit) = refused_stages(edit rng)
  can_get_any = any_chain(tables, longest_chain_of_two, input => {
    model.arrivals(tables[1], tables[1].start, model.run(tables[0], input)).any(node => {
      node.state == misfit.state and node.kind == misfit.kind and node.text.contains(other_text)
    })
  })

  expect (misfit.text is none) == can_get_any
}
