// Rules for a node's text.
import scan { ParseError }
import treefuse { Misfit, Rule, Site, Table, Translation, format_table, parse_table }
import ./helpers { fused, html, levels, report, reread, shift, translated, unchanged }

const headings = """
  kinds heading(title) text;
  start s;
  s else => *(s);
  s heading "1" => h1(s@title);
  s heading "2" "3" => h2(s@title);
  s heading "" => ;
  """

test "a node gets the rule for exactly its text" {
  input = `heading "1"(text "A") heading "3"(text "B") heading(text "C") heading "1 "(text "D")`
  expect translated(Translation.parse(headings), input)
    == `h1(text "A") h2(text "B") heading "1 "(text "D")`
}

test "the most exact rule wins, in any order" {
  table = parse_table(`kinds a b; start s; s a "x" => exact; s a => whole; s else => other;`)
  var rules = copy table.rules
  rules.swap(0, each(0..3))
  rules.swap(1, each(1..3))
  expect translated(Translation(Table { ..table, rules }), `a "x" a "X" a b "x"`)
    == "exact whole whole other"
}

test "each state has its own texts" {
  table = `kinds a(x); start s; s a "1" => one(t@x); s a => a(t@x); t a "2" => two; t a => a;`
  expect translated(Translation.parse(table), `a "1"(a "1"() a "2"()) a "2"()`) == "one(a two) a()"
}

test "a finding about one text gives it" {
  translation = Translation.parse(headings)
  expect report(translation) == [`state s on kind heading "" discards branch title`]
  expect translation.findings()
    == [:discards(Site { state: "s", kind: "heading", text: "", branch: "title" })]

  expect report(Translation.parse(`kinds a(x); start s; s a => ; s a "\"\n" => a(s@x s@x);`))
    == [`state s on kind a "\"\n" copies branch x (2 calls)`, "state s on kind a discards branch x"]
}

test "a rule with several texts is read as one for each" {
  expect parse_table(`kinds a; start s; s a "x" "" => ;`).rules == [
    Rule { state: "s", pattern: :text("a", "x"), output: [] },
    Rule { state: "s", pattern: :text("a", ""), output: [] },
  ]
}

test "a bare else takes no text, though a kind named else does" {
  expect parse_table(`kinds a; start s; s else "x" => ;`) fails ParseError { column: 26, .. }
  expect parse_table(`kinds 'else'; start s; s 'else' "x" => ;`).rules[0].pattern
    == :text("else", "x")
}

test "a translation's table has its rules for texts" {
  expect format_table(Translation.parse(headings).table()) == """
    kinds heading(title) text;
    start s;
    s heading "1" => h1(s@title);
    s heading "2" => h2(s@title);
    s heading "3" => h2(s@title);
    s heading "" => ;
    s heading => heading $(s@title);
    s text => text $;

    """
}

test "a later stage tests the text that it would get" {
  translation = fused([
    `kinds a; start s; s a => b "x" b b $; s a "y" => b $;`,
    `kinds b; start t; t b "x" => ex; t b "y" => why; t b "" => empty; t b => other $;`,
  ])

  expect translated(translation, `a "x"`) == "ex empty ex"
  expect translated(translation, `a "y"`) == "why"
  expect translated(translation, `a "z"`) == `ex empty other "z"`
  expect translated(translation, "a") == "ex empty empty"
}

test "a text that's passed to several nodes is tested in each" {
  translation = fused([
    "kinds a; start s; s a => outer $(inner $);",
    """
      kinds outer(x) inner; start t;
      t outer "1" => one(u@x); t outer => outer(t@x); t inner "2" => two; t inner => inner;
      u inner "1" => again; u inner "3" => never; u else => ;
      """,
  ])

  expect translated(translation, `a "1" a "2" a "3"`) == "one(again) outer(two) outer(inner)"
  expect translation.table().rules.map(rule => rule.pattern)
    == [:text("a", "1"), :text("a", "2"), :kind("a")]
}

test "a branch that's discarded for one text isn't visited in nodes with that text" {
  original = fused([
    "kinds div(body) text; start a; a div => box $(a@body); a text => text $;",
    `kinds box(body) text; start b; b box "draft" => ; b else => *(b);`,
  ])

  translation = if each(false, true) { reread(original) } else { original }
  expect translated(translation, `div "draft"(junk) div "note"(text "x")`) == `box "note"(text "x")`
  expect translated(translation, `div "note"(junk)`) fails Misfit { kind: "junk", .. }
  expect report(translation) == [`state a/b on kind div "draft" discards branch body`]
}

test "a rule that's left with no case keeps no state alive and gives no finding" {
  translation = Translation.parse(
    levels + `s heading "1" "2" => *(s); s heading "3" => ; s heading => t@title; t else => x;`
  )

  expect translation.removals == [:unreachable("t")]
  expect report(translation) == [`state s on kind heading "3" discards branch title`]
}

test "findings are given for each listed text, whatever the rule is for" {
  rule = each("s heading => ;", "s else => ;")
  table = levels + `s heading "2" => *(s);` + rule
  expect report(Translation.parse(table))
    == ["1", "3"].map(text => "state s on kind heading \"{text}\" discards branch title")
}

test "a run fails on visiting a text that isn't listed" {
  translation = Translation.parse(levels + `s heading "3" => ; s else => *(s);`)
  unlisted = Misfit { state: "s", kind: "heading", text: "", branches: 1, declared: 1 }
  expect translated(translation, `heading "1"(heading())`) fails Misfit(misfit)
    and misfit == unlisted
  expect "{unlisted}" == `state s has no rule for kind heading ""`
  expect translated(translation, `heading "3"(heading "4"())`) == ""
  expect translated(translation, `heading "4"`) fails error
    and "{error}" == "state s has no rule for kind heading with 0 branches, only with 1"
}

test "fused stages accept the texts that the first lists" {
  original = if each(false, true) { fused([shift, html]) } else { fused([shift, unchanged, html]) }
  translation = if each(false, true) { reread(original) } else { original }
  expect translated(translation, `heading "1"(text "A") heading "2"(text "B")`)
    == `h2(text "A") h3(text "B")`

  expect translated(translation, `heading "3"(text "C")`) fails Misfit(misfit)
    and misfit.text == "3"
}

expect translated(fused([shift, html]), `heading "3"(text "C")`) fails error
  and "{error}" == `state up/html has no rule for kind heading "3"`
