// Trees as text. A node is its kind, then its text if it has one, and then its branches if it has
// any. Commas separate the branches, and spaces separate the nodes in a branch.
//
//     section(text "Title", para(text "One") para(text "Two"))
import ../tree { Tree }
import ./reader { Reader }
import ./tokens

pub fn parse(text: Str) -> List<Tree> {
  var input = Reader(text)
  trees = read_trees(edit input)
  input.expect_end()
  trees
}

fn read_trees(edit input: Reader) -> List<Tree> {
  max_depth tokens.max_nesting
  claim if succeeds { input.remaining() <= (old input).remaining() }

  var trees = List<Tree>()
  while tokens.is_at_name(edit input) {
    kind = tokens.read_name(edit input, "a kind")
    text = tokens.read_text(edit input) else ""
    var branches = List<List<Tree>>()
    if input.eat_token("(") {
      branches.push(read_trees(edit input))
      while input.eat_token(",") { branches.push(read_trees(edit input)) }
      input.expect_token(")")
    }

    trees.push(Tree { kind, text, branches })
  }

  trees
}

pub fn write(edit out: Text, trees: [Tree]) {
  for at, tree in trees {
    if at > 0 { out.push(' ') }
    tokens.write_name(edit out, tree.kind)
    tokens.write_text_unless_empty(edit out, tree.text)
    for number, branch in tree.branches {
      out.add(if number == 0 { "(" } else { ", " })
      write(edit out, branch)
    }

    if not tree.branches.is_empty() { out.push(')') }
  }
}
