// Fixed text before or after `$`.
import scan { ParseError }
import treefuse {
  Kind, Label, Misfit, Node, Rule, Table, Translation, Tree, format_table, parse_table, parse_trees,
}
import ./helpers { fused, report, reread, translated }

const links = `kinds ref(words) text; start s; s ref => a(href "#" + $ s@words); s text => text $;`

test "a text can go before the matched node's" {
  translation = Translation.parse(links)
  expect translated(translation, `ref "intro"(text "see")`) == `a(href "#intro" text "see")`
  expect translation.findings().is_empty()
}

test "a text can go after it or on both sides, in the notation or as data" {
  parsed = Translation.parse(`kinds page; start s; s page => file $+".html" link "/" + $ + "/";`)
  rule = Rule {
    state: "s",
    pattern: :kind("page"),
    output: [
      :node(Node { kind: "file", label: :around("", ".html") }),
      :node(Node { kind: "link", label: :around("/", "/") }),
    ],
  }

  built = Translation(Table { kinds: [Kind { name: "page" }], start: "s", rules: [rule] })
  for translation in [parsed, built, reread(parsed), reread(built)] {
    expect translated(translation, `page "tea" page page " é "`)
      == `file "tea.html" link "/tea/" file ".html" link "//" file " é .html" link "/ é /"`
  }
}

test "branches may follow, and the fixed texts have escapes" {
  translation = Translation.parse("""
    kinds code(lines) text; start s;
    s code "" => pre(s@lines);
    s code => pre "language-" + $(s@lines);
    s else => text "\\"" + $ + "\\"";
    """)

  expect translated(translation, `code "rust"(text "x") code(text "y")`)
    == `pre "language-rust"(text "\"x\"") pre(text "\"y\"")`
}

test "a fixed text may be empty, or hold a $ or a +" {
  translation = Translation.parse("""
    kinds heading "1" "2"(title); start s;
    s heading => tag "h" + $ mark "$" + $ + "+" same "" + $ + "";
    """)

  expect translated(translation, `heading "2"()`) == `tag "h2" mark "$2+" same "2"`
  expect report(translation) == [
    `state s on kind heading "1" discards branch title`,
    `state s on kind heading "2" discards branch title`,
  ]
}

fn with_label(label: Label) -> Table {
  rule = Rule { state: "s", pattern: :kind("a"), output: [:node(Node { kind: "b", label })] }
  Table { kinds: [Kind { name: "a" }], start: "s", rules: [rule] }
}

test "any three texts are joined exactly" (before: Text, text: Text, after: Text) {
  translation = reread(Translation(with_label(:around(before, after))))
  expect translation.run([Tree { kind: "a", text }])
    == [Tree { kind: "b", text: [before, text, after].join("") }]
}

fn with_output(output: Str) -> Table { parse_table("kinds a; start s; s a => {output};") }

test "spaces and comments around a + don't matter" {
  output = each(`b"x"+$+"y"`, `b  "x"  +  $  +  "y" `, "b \"x\" # One\n+\n$\t+ # Two\n\"y\"")
  expect with_output(output) == with_label(:around("x", "y"))
}

test "each form is written as it's read" {
  output = each(`b "x" + $`, `b $ + "y"`, `b "x" + $ + "\n"(c, d)`, `b "" + $`, "b $")
  expect format_table(with_output(output)) == "kinds a;\nstart s;\ns a => {output};\n"
}

test "any other use of + in an output is an error, with its place" {
  // The output begins in column 26.
  (output, column, message) = each(
    (`b "x" + "y"`, 34, "expected `$`"),
    (`b $ + $`, 32, "expected a text in double quotes"),
    (`b "x" +`, 33, "expected `$`"),
    (`b + $`, 28, "expected `;`"),
    (`b "x" $`, 32, "expected `;`"),
    (`b "x" + "y" + $`, 34, "expected `$`"),
    (`b $ + "x" + "y"`, 36, "expected `;`"),
    (`b $ +`, 31, "expected a text in double quotes"),
    (`b $ + 'x'`, 32, "expected a text in double quotes"),
    (`b "x" + + $`, 34, "expected `$`"),
    (`b $(c) + "x"`, 33, "expected `;`"),
    (`*(s) + "x"`, 31, "expected `;`"),
  )

  expect with_output(output) fails ParseError(error)
    and (error.line, error.column, error.message[..]) == (1, column, message)
}

test "patterns, declarations and trees have no +" {
  expect parse_table(`kinds a; start s; s a "x" + $ => ;`) fails ParseError {
    line: 1,
    column: 27,
    ..,
  }

  expect parse_table(`kinds a "x" + $; start s;`) fails ParseError { line: 1, column: 13, .. }
  expect parse_trees(`a "x" + "y"`) fails ParseError { line: 1, column: 7, .. }
}

test "a later stage's fixed texts go outside an earlier one's" {
  translation = fused([
    `kinds a; start s; s a => b "(" + $ + ")" b "x" b $;`,
    `kinds b; start t; t b => c "[" + $ + "]" c $ c "y";`,
  ])

  expect format_table(translation.table()).lines().last()
    == `s/t a => c "[(" + $ + ")]" c "(" + $ + ")" c "y" c "[x]" c "x" c "y" `
      + `c "[" + $ + "]" c $ c "y";`
}

test "a later stage that rebuilds a node keeps its joined text" {
  translation = fused([links, "kinds a(x) href text; start t; t else => *(t);"])
  expect translated(translation, `ref "intro"()`) == `a(href "#intro")`
}

test "a later stage tests the joined text" {
  original = fused([
    `kinds a; start s; s a => b "ab" + $ + "ba";`,
    """
      kinds b; start t; t b => other $;
      t b "abéba" => accent; t b "abba" => empty; t b "é" "aba" "abé" "éba" => never;
      """,
  ])

  translation = if each(false, true) { reread(original) } else { original }
  expect translated(translation, `a "é" a a "abba"`) == `accent empty other "ababbaba"`
  expect translation.table().rules.map(rule => rule.pattern)
    == [:text("a", "é"), :text("a", ""), :kind("a")]
}

test "a branch that's discarded for one joined text isn't visited in the nodes that give it" {
  translation = fused([
    `kinds div(body); start a; a div => box "class-" + $(a@body);`,
    `kinds box(body); start b; b box "class-draft" => ; b box => *(b);`,
  ])

  expect translated(translation, `div "draft"(junk)`) == ""
  expect translated(translation, `div "class-draft"(junk)`) fails Misfit { kind: "junk", .. }
  expect report(translation) == [`state a/b on kind div "draft" discards branch body`]
}

test "a later stage's rule fits just the input that joins to its text" (
  before: Text,
  text: Text,
  after: Text,
  other: Text,
) {
  rules: List<Rule> = [
    Rule { state: "t", pattern: :text("b", before + text + after), output: [:rebuild("t")] },
    Rule { state: "t", pattern: :otherwise, output: [] },
  ]

  second = Translation(Table { kinds: [Kind { name: "b" }], start: "t", rules })
  translation = Translation(with_label(:around(before, after))).then(second)
  expect translation.run([Tree { kind: "a", text }])
    == [Tree { kind: "b", text: before + text + after }]
  expect translation.run([Tree { kind: "a", text: other }]).is_empty() == (other != text)
}
