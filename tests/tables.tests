// Reading and writing tables.
import scan { ParseError }
import treefuse { Call, Kind, Node, Output, Rule, Table, format_table, parse_table, parse_trees }
import ./helpers { with_label }

const sample = """
  kinds pair(left, right) leaf 'else';
  start swap;
  swap pair => pair $(swap@right, mark "!" keep@*);
  swap 'else' => ;
  swap else => *(keep);

  """

test "each part of the notation is read" {
  pair = Node {
    kind: "pair",
    label: :matched,
    branches: [
      [:call(Call { state: "swap", branch: "right" })],
      [:node(Node { kind: "mark", label: :fixed("!") }), :call_all("keep")],
    ],
  }

  expect parse_table(sample) == Table {
    kinds: [
      Kind { name: "pair", branches: ["left", "right"] },
      Kind { name: "leaf" },
      Kind { name: "else" },
    ],
    start: "swap",
    rules: [
      Rule { state: "swap", pattern: :kind("pair"), output: [:node(pair)] },
      Rule { state: "swap", pattern: :kind("else"), output: [] },
      Rule { state: "swap", pattern: :otherwise, output: [:rebuild("keep")] },
    ],
  }
}

expect format_table(parse_table(sample)) == sample

test "any table reads back as it was written" (table: Table) {
  expect parse_table(format_table(table)) == table
}

test "a rule with several texts is read as one for each" {
  expect parse_table(`kinds a; start s; s a "x" "" => ;`).rules == [
    Rule { state: "s", pattern: :text("a", "x"), output: [] },
    Rule { state: "s", pattern: :text("a", ""), output: [] },
  ]
}

test "a bare else takes no text, though a kind named else does" {
  expect parse_table(`kinds a; start s; s else "x" => ;`) fails ParseError { column: 26, .. }
  expect parse_table(`kinds 'else'; start s; s 'else' "x" => ;`).rules[0].pattern
    == :text("else", "x")
}

test "a kind may begin with a keyword" {
  expect parse_table("kinds elsewhere; start s; s elsewhere => ;").rules[0].pattern
    == :kind("elsewhere")
}

test "a kind named else can't be declared without its quotes" {
  // There's no rule for `text`, but the one that's meant for the kind `else` would cover it.
  table = "kinds if(test, body) else(body) text; start s; s if => *(s); s else => ;"
  expect parse_table(table) fails ParseError {
    message: "a kind named else needs single quotes",
    line: 1,
    column: 22,
    ..,
  }
}

// A name, and whether its author puts it in quotes.
data Spelling { name: Text, is_quoted: Bool }

Spelling is Shown {
  fn text(self) -> Text {
    if @is_quoted { "'{@name}'" } else { @name }
  }
}

fn each_spelling() -> Spelling {
  Spelling { name: each("kinds", "start", "else", "a"), is_quoted: each(false, true) }
}

test "a name means the same wherever it's written, or the table isn't read" {
  kind = each_spelling()
  branch = each_spelling()
  state = each_spelling()
  text = """
    kinds {kind}({branch});
    start {state};
    {state} {kind} => {kind}({state}@{branch}) {state}@* *({state});
    """

  table = parse_table(text) catch ParseError(_) {
    // Nothing else could be mistaken for a keyword.
    expect kind == Spelling { name: "else", is_quoted: false }
    return
  }

  call = Call { state: state.name, branch: branch.name }
  output: List<Output> = [
    :node(Node { kind: kind.name, branches: [[:call(call)]] }),
    :call_all(state.name),
    :rebuild(state.name),
  ]

  expect table == Table {
    kinds: [Kind { name: kind.name, branches: [branch.name] }],
    start: state.name,
    rules: [Rule { state: state.name, pattern: :kind(kind.name), output }],
  }
}

test "a mistake is reported with its place" {
  expect parse_table("start s;") fails ParseError { message: "expected kinds", .. }
  expect parse_table("kinds a;\n# Note\ns a => ;") fails ParseError {
    message: "expected start",
    line: 3,
    column: 1,
    ..,
  }

  expect parse_table("kinds a(); start s;") fails ParseError { message: "expected a branch", .. }
  expect parse_table("kinds a; start s;\ns a => b\ns a => c;") fails ParseError { line: 3, .. }
}

fn with_output(output: Str) -> Table { parse_table("kinds a; start s; s a => {output};") }

test "spaces and comments around a + don't matter" {
  output = each(`b"x"+$+"y"`, `b  "x"  +  $  +  "y" `, "b \"x\" # One\n+\n$\t+ # Two\n\"y\"")
  expect with_output(output) == with_label(:around("x", "y"))
}

test "each form is written as it's read" {
  output = each(`b "x" + $`, `b $ + "y"`, `b "x" + $ + "\n"(c, d)`, `b "" + $`, "b $")
  expect format_table(with_output(output)) == "kinds a;\nstart s;\ns a => {output};\n"
}

test "an empty text is left out, unless both of those around $ are empty" {
  table = with_output(`b "" + $ + "" c "" + $ + "y" d "x" + $ + "" e ""`)
  expect format_table(table).lines().last() == `s a => b "" + $ c $ + "y" d "x" + $ e;`
}

test "any other use of + in an output is an error, with its place" {
  // The output begins in column 26.
  (output, column, message) = each(
    (`b "x" + "y"`, 34, "expected `$`"),
    (`b $ + $`, 32, "expected a text in double quotes"),
    (`b "x" +`, 33, "expected `$`"),
    (`b + $`, 28, "expected `;`"),
    (`b "x" $`, 32, "expected `;`"),
    (`b "x" + "y" + $`, 34, "expected `$`"),
    (`b $ + "x" + "y"`, 36, "expected `;`"),
    (`b $ +`, 31, "expected a text in double quotes"),
    (`b $ + 'x'`, 32, "expected a text in double quotes"),
    (`b "x" + + $`, 34, "expected `$`"),
    (`b $(c) + "x"`, 33, "expected `;`"),
    (`*(s) + "x"`, 31, "expected `;`"),
  )

  expect with_output(output) fails ParseError(error)
    and (error.line, error.column, error.message[..]) == (1, column, message)
}

test "patterns, declarations and trees have no +" {
  expect parse_table(`kinds a; start s; s a "x" + $ => ;`) fails ParseError {
    line: 1,
    column: 27,
    ..,
  }

  expect parse_table(`kinds a "x" + $; start s;`) fails ParseError { line: 1, column: 13, .. }
  expect parse_trees(`a "x" + "y"`) fails ParseError { line: 1, column: 7, .. }
}

test "nesting is limited" {
  header = "kinds a; start s; s a => "
  expect parse_table(header + "a(".repeat(1_999) + ")".repeat(1_999) + ";").rules.size == 1
  expect parse_table(header + "a(".repeat(2_000) + ")".repeat(2_000) + ";") fails TooDeep {}
}
