// When a refusal to fuse names one text, and when it's about any that isn't listed.
import random { Rng }
import treefuse { Kind, Misfit, Table, Translation, fuse }
import ./chains { any_chain, other_text }
import ./helpers { cycle }
import ./model
import ./samples { kinds, random_stages, random_table, tested_texts }

fn verdict(tables: [Text]) -> Text {
  _ = fuse(tables.map(table => Translation.parse(table))) catch error { return "{error}" }
  "fits"
}

const tag = `kinds tag "h1"; start t; t tag => ok;`
const no_rule = "in the stage at position 1, state t has no rule for kind tag"
const unlisted = no_rule + " with a text that isn't listed"

test "no text is named if the state can also get the kind with any text" {
  first = each(
    `kinds a; start s; s a => tag "zz" tag $;`,
    `kinds a; start s; s a => tag $ tag "zz";`,
    `kinds a b; start s; s a => tag "zz"; s b => tag $;`,
    `kinds a(x); start s; s a => tag "zz" r@x; r a => tag "h" + $;`,
  )

  expect verdict([first, tag]) == unlisted
}

test "a text is named if the state can only get certain ones" {
  expect verdict([`kinds a; start s; s a => tag "zz" tag "h1";`, tag]) == no_rule + ` "zz"`
  expect verdict([`kinds a "h1" "q"; start s; s a => tag $;`, tag]) == no_rule + ` "q"`
}

test "a text that an earlier test has settled isn't any text" {
  second = `kinds box(x) tag "h1"; start t; t box "1" => t@x; t box => ; t tag => ok;`
  expect verdict([`kinds a; start s; s a => tag "zz" box $(tag $);`, second]) == no_rule + ` "zz"`
  expect verdict([`kinds a(x); start s; s a => tag "zz" box $(r@x); r a => tag $;`, second])
    == unlisted
  expect verdict([`kinds a; start s; s a => tag "zz"; s a "q" => tag $;`, tag]) == no_rule + ` "zz"`
}

test "any text counts only where that state gets it" {
  first = `kinds a; start s; s a => tag "zz" box(tag $);`
  second = `kinds box(x) tag "h1"; start t; t tag => ok; u else => ok; t box => `
  expect verdict([first, second + "t@x;"]) == unlisted
  expect verdict([first, second + each(";", "u@x;")]) == no_rule + ` "zz"`

  nested = `kinds a; start s; s a => tag "zz"(tag $());`
  expect verdict([nested, `kinds tag "h1"(x); start t; t tag => *(t);`]) == no_rule + ` "zz"`
}

test "any text counts after another misfit, or after several stages" {
  expect verdict([`kinds a; start s; s a => tag "zz" junk tag $() tag $;`, tag]) == unlisted
  expect verdict([`kinds a; start s; s a => b "zz" b $;`, "kinds b; start m; m b => tag $;", tag])
    == unlisted.replace("position 1", "position 2")
}

test "any text with the wrong number of branches is refused for that" {
  expect verdict([`kinds a; start s; s a => tag "zz" tag $();`, tag])
    == no_rule + " with 1 branch, only with 0"
}

test "stages with 25 million pairs of states are refused without trying them all" {
  rule = each(`0 b => tag "zz";`, `0 b => tag "zz" tag $;`)
  first = cycle("kinds a(x) b; start 0; {rule}", 5_000)
  second = cycle(`kinds a(x) b tag "h1"; start 0;`, 5_001)
  expect verdict([first, second]).ends_with(if rule.contains("$") { "listed" } else { `"zz"` })
}

fn with_lists(edit rng: Rng) -> List<Kind> {
  kinds.map(kind => Kind { ..kind, texts: rng.sample(tested_texts, rng.below(4)) })
}

// Returns two stages that are refused for a text, or for all the unlisted ones.
fn refused_stages(edit rng: Rng) -> (List<Table>, Misfit) {
  loop {
    tables: List<Table> = if rng.chance(0.5) {
      random_stages(edit rng, 2)
    } else {
      [random_table(edit rng, with_lists(edit rng)), random_table(edit rng, with_lists(edit rng))]
    }

    stages = tables.map(table => Translation(table))
    _ = stages[0].then(stages[1]) catch misfit {
      if misfit.declared != misfit.branches { continue }
      return (stages.map(stage => stage.table()), misfit)
    }
  }
}

// A shortest chain that leads two stages to a rule repeats no pair of their three states each.
const longest_chain = 3 * 3

test "a refusal names a text just if its state can't get that kind with any text" (seed: u32) {
  var rng = random.new(seed)
  (tables, misfit) = refused_stages(edit rng)
  can_get_any = any_chain(tables, longest_chain, input => {
    model.arrivals(tables[1], tables[1].start, model.run(tables[0], input)).any(node => {
      node.state == misfit.state and node.kind == misfit.kind and node.text.contains(other_text)
    })
  })

  expect (misfit.text is none) == can_get_any
}
