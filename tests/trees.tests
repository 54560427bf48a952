// Reading and writing trees.
import scan { ParseError }
import treefuse { Tree, format_trees, parse_trees }

test "a node has a kind, a text and branches" {
  title = Tree { kind: "text", text: "Title" }
  rule = Tree { kind: "rule" }
  expect parse_trees(`section "intro" (text "Title", rule rule)  # A comment.`)
    == [Tree { kind: "section", text: "intro", branches: [[title], [rule, rule]] }]
}

test "an empty branch isn't the same as no branch" {
  expect parse_trees("a a() a(,)").map(tree => tree.branches.size) == [0, 1, 2]
  expect parse_trees("").is_empty()
}

test "odd names and texts are quoted" {
  trees = [Tree { kind: "it's a\\b", text: "\"é\" # 'x'\r\n\t" }, Tree { kind: "" }]
  written = `'it\'s a\\b' "\"é\" # 'x'\r\n\t" ''`
  expect format_trees(trees) == written
  expect parse_trees(written) == trees
}

test "any trees read back as they were written" (trees: List<Tree>) {
  expect parse_trees(format_trees(trees)) == trees
}

test "a mistake is reported with its place" {
  expect parse_trees("a(b\n  c") fails ParseError { line: 2, column: 4, .. }
  expect parse_trees("a)") fails ParseError { line: 1, column: 2, .. }
  expect parse_trees(`a "b`) fails ParseError { message: `the closing " is missing`, .. }
  expect parse_trees(`a "\q"`) fails ParseError { line: 1, column: 5, .. }
}

test "nesting is limited" {
  expect parse_trees("a(".repeat(1_999) + ")".repeat(1_999)).size == 1
  expect parse_trees("a(".repeat(2_000) + ")".repeat(2_000)) fails TooDeep {}
}
