// What one translation gives, and when a run fails.
import random
import treefuse { Kind, Misfit, Node, Refused, Rule, Table, Translation, Tree, parse_table }
import ./helpers { headings, levels, links, report, reread, translated, with_label }
import ./model
import ./samples { random_kinds, random_table, random_trees }

fn with_rules(rules: Str) -> Translation {
  Translation.parse("kinds pair(left, right) list(items) leaf; start s; {rules}")
}

expect translated(with_rules("s else => *(s);"), `pair "p"(leaf "a" leaf, list())`)
  == `pair "p"(leaf "a" leaf, list())`

test "a rule can swap, copy, drop and unwrap" {
  (rules, output) = each(
    ("s else => *(s); s pair => pair(s@right, s@left);", `pair(list(leaf "b" leaf "c"), leaf "a")`),
    ("s else => *(s); s pair => s@left s@left;", `leaf "a" leaf "a"`),
    ("s else => *(s); s list => ;", `pair(leaf "a", )`),
    ("s else => *(s); s list => s@items;", `pair(leaf "a", leaf "b" leaf "c")`),
    ("s else => s@*; s leaf => *(s);", `leaf "a" leaf "b" leaf "c"`),
  )

  expect translated(with_rules(rules), `pair(leaf "a", list(leaf "b" leaf "c"))`) == output
}

test "a new node has the rule's text, the matched node's, or none" {
  expect translated(with_rules(`s else => a "new" b $ c;`), `leaf "old"`) == `a "new" b "old" c`
}

test "a text can go before the matched node's" {
  translation = Translation.parse(links)
  expect translated(translation, `ref "intro"(text "see")`) == `a(href "#intro" text "see")`
  expect translation.findings().is_empty()
}

test "a text can go after it or on both sides, in the notation or as data" {
  parsed = Translation.parse(`kinds page; start s; s page => file $+".html" link "/" + $ + "/";`)
  rule = Rule {
    state: "s",
    pattern: :kind("page"),
    output: [
      :node(Node { kind: "file", label: :around("", ".html") }),
      :node(Node { kind: "link", label: :around("/", "/") }),
    ],
  }

  built = Translation(Table { kinds: [Kind { name: "page" }], start: "s", rules: [rule] })
  for translation in [parsed, built, reread(parsed), reread(built)] {
    expect translated(translation, `page "tea" page page " é "`)
      == `file "tea.html" link "/tea/" file ".html" link "//" file " é .html" link "/ é /"`
  }
}

test "branches may follow, and the fixed texts have escapes" {
  translation = Translation.parse("""
    kinds code(lines) text; start s;
    s code "" => pre(s@lines);
    s code => pre "language-" + $(s@lines);
    s else => text "\\"" + $ + "\\"";
    """)

  expect translated(translation, `code "rust"(text "x") code(text "y")`)
    == `pre "language-rust"(text "\"x\"") pre(text "\"y\"")`
}

test "a fixed text may be empty, or hold a $ or a +" {
  translation = Translation.parse("""
    kinds heading "1" "2"(title); start s;
    s heading => tag "h" + $ mark "$" + $ + "+" same "" + $ + "";
    """)

  expect translated(translation, `heading "2"()`) == `tag "h2" mark "$2+" same "2"`
  expect report(translation) == [
    `state s on kind heading "1" discards branch title`,
    `state s on kind heading "2" discards branch title`,
  ]
}

test "any three texts are joined exactly" (before: Text, text: Text, after: Text) {
  translation = reread(Translation(with_label(:around(before, after))))
  expect translation.run([Tree { kind: "a", text }])
    == [Tree { kind: "b", text: [before, text, after].join("") }]
}

test "states remember what's above a node" {
  translation =
    with_rules("s list => even(t@items); t list => odd(s@items); s else => ; t else => ;")
  expect translated(translation, "list(list(list()) list())") == "even(odd(even()) odd())"
}

test "a table with a gap can't be run" { expect with_rules("s leaf => leaf;") fails Refused { .. } }

test "a node that doesn't fit is named, with the state that met it" {
  translation = with_rules("s else => *(t); t else => leaf;")
  unknown = Misfit { state: "t", kind: "other", branches: 0, declared: none }
  expect translated(translation, "list(other)") fails Misfit(misfit) and misfit == unknown
  expect "{unknown}" == "state t has no rule for kind other"

  short = Misfit { state: "s", kind: "pair", branches: 1, declared: 2 }
  expect translated(translation, "pair(leaf)") fails Misfit(misfit) and misfit == short
  expect "{short}" == "state s has no rule for kind pair with 1 branch, only with 2"
  expect translated(translation, "leaf()") fails Misfit { declared: 0, .. }
}

test "a discarded branch isn't visited" {
  expect translated(with_rules("s pair => s@left; s else => *(s);"), "pair(leaf, unreadable)")
    == "leaf"
}

test "a node gets the rule for exactly its text" {
  input = `heading "1"(text "A") heading "3"(text "B") heading(text "C") heading "1 "(text "D")`
  expect translated(Translation.parse(headings), input)
    == `h1(text "A") h2(text "B") heading "1 "(text "D")`
}

test "the most exact rule wins, in any order" {
  table = parse_table(`kinds a b; start s; s a "x" => exact; s a => whole; s else => other;`)
  var rules = copy table.rules
  rules.swap(0, each(0..3))
  rules.swap(1, each(1..3))
  expect translated(Translation(Table { ..table, rules }), `a "x" a "X" a b "x"`)
    == "exact whole whole other"
}

test "each state has its own texts" {
  table = `kinds a(x); start s; s a "1" => one(t@x); s a => a(t@x); t a "2" => two; t a => a;`
  expect translated(Translation.parse(table), `a "1"(a "1"() a "2"()) a "2"()`) == "one(a two) a()"
}

test "a run fails on visiting a text that isn't listed" {
  translation = Translation.parse(levels + `s heading "3" => ; s else => *(s);`)
  unlisted = Misfit { state: "s", kind: "heading", text: "", branches: 1, declared: 1 }
  expect translated(translation, `heading "1"(heading())`) fails Misfit(misfit)
    and misfit == unlisted
  expect "{unlisted}" == `state s has no rule for kind heading ""`
  expect translated(translation, `heading "3"(heading "4"())`) == ""
  expect translated(translation, `heading "4"`) fails error
    and "{error}" == "state s has no rule for kind heading with 0 branches, only with 1"
}

test "a translation gives what the model does" (seed: u32) {
  var rng = random.new(seed)
  table = random_table(edit rng)
  translation = Translation(table)
  for _ in 0..5 {
    trees = random_trees(edit rng, 4)
    expect translation.run(trees) == model.run(table, trees)
  }
}

test "a translation gives what the model does, whatever its kinds are" (seed: u32) {
  var rng = random.new(seed)
  kinds = random_kinds(edit rng)
  table = random_table(edit rng, kinds, random_kinds(edit rng))
  translation = Translation(table)
  for _ in 0..5 {
    trees = random_trees(edit rng, 3, kinds)
    expect translation.run(trees) == model.run(table, trees)
  }
}
