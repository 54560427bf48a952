// Rules for a node's text, in a single table.
import scan { ParseError }
import treefuse {
  Case, Refused, Rule, Site, Table, Translation, check, format_table, format_trees, parse_table,
  parse_trees,
}

fn translated(translation: Translation, trees: Str) -> Text {
  format_trees(translation.run(parse_trees(trees)))
}

fn report(translation: Translation) -> List<Text> {
  translation.findings().map(finding => "{finding}")
}

fn problems(table: Str) -> List<Text> {
  check(parse_table(table)) catch Refused(refused) {
    return refused.problems.map(problem => "{problem}")
  }

  []
}

const headings = """
  kinds heading(title) text;
  start s;
  s else => *(s);
  s heading "1" => h1(s@title);
  s heading "2" "3" => h2(s@title);
  s heading "" => ;
  """

test "a node gets the rule for exactly its text" {
  input = `heading "1"(text "A") heading "3"(text "B") heading(text "C") heading "1 "(text "D")`
  expect translated(Translation.parse(headings), input)
    == `h1(text "A") h2(text "B") heading "1 "(text "D")`
}

test "the most exact rule wins, in any order" {
  table = parse_table(`kinds a b; start s; s a "x" => exact; s a => whole; s else => other;`)
  var rules = copy table.rules
  rules.swap(0, each(0..3))
  rules.swap(1, each(1..3))
  expect translated(Translation(Table { ..table, rules }), `a "x" a "X" a b "x"`)
    == "exact whole whole other"
}

test "each state has its own texts" {
  table = `kinds a(x); start s; s a "1" => one(t@x); s a => a(t@x); t a "2" => two; t a => a;`
  expect translated(Translation.parse(table), `a "1"(a "1"() a "2"()) a "2"()`) == "one(a two) a()"
}

test "a finding about one text gives it" {
  translation = Translation.parse(headings)
  expect report(translation) == [`state s on kind heading "" discards branch title`]
  expect translation.findings()
    == [:discards(Site { state: "s", kind: "heading", text: "", branch: "title" })]

  expect report(Translation.parse(`kinds a(x); start s; s a => ; s a "\"\n" => a(s@x s@x);`))
    == [`state s on kind a "\"\n" copies branch x (2 calls)`, "state s on kind a discards branch x"]
}

test "a text's rules compete, and the kind's other texts still need one" {
  table = `kinds code text; start s; s code "py" => a; s code "py" "sh" => b; s text => ;`
  expect problems(table)
    == [`state s has competing rules for kind code "py"`, "state s has no rule for kind code"]

  expect check(parse_table(table)) fails Refused(refused)
    and refused.problems[0] == :competing(Case { state: "s", kind: "code", text: "py" })
}

test "a mistake in a rule for a text gives the text" {
  start = "kinds a(x); start s; s else => ; "
  expect problems(start + `s a "1" "1" => ;`) == [`state s has competing rules for kind a "1"`]
  expect problems(start + `s b "1" => ;`) == [`state s has a rule for undeclared kind b "1"`]
  expect problems(start + `s a "1" => s@y;`)
    == [`state s calls branch y, which kind a "1" doesn't have`]
}

test "a rule with several texts is read as one for each" {
  expect parse_table(`kinds a; start s; s a "x" "" => ;`).rules == [
    Rule { state: "s", pattern: :text("a", "x"), output: [] },
    Rule { state: "s", pattern: :text("a", ""), output: [] },
  ]
}

test "a bare else takes no text, though a kind named else does" {
  expect parse_table(`kinds a; start s; s else "x" => ;`) fails ParseError { column: 26, .. }
  expect parse_table(`kinds 'else'; start s; s 'else' "x" => ;`).rules[0].pattern
    == :text("else", "x")
}

test "a translation's table has its rules for texts" {
  expect format_table(Translation.parse(headings).table()) == """
    kinds heading(title) text;
    start s;
    s heading "1" => h1(s@title);
    s heading "2" => h2(s@title);
    s heading "3" => h2(s@title);
    s heading "" => ;
    s heading => heading $(s@title);
    s text => text $;

    """
}
