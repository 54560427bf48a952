// Expresses tree-to-tree translations as tables of rules with states, and fuses several into one
// pass that builds no intermediate tree.

pub module

import scan
import ./notation/trees as tree_notation
import ./tree

pub type Tree = tree.Tree

// Reads trees such as `para(text "Hello" emph(text "world"))`. It fails with a `scan.ParseError`,
// or with TooDeep if they're nested 2,000 levels deep.
pub fn parse_trees(text: Str) -> List<Tree> fails scan.ParseError | TooDeep {
  tree_notation.parse(text)
}

// Writes trees in the notation that `parse_trees` reads.
pub fn format_trees(trees: [Tree]) -> Text {
  var out = ""
  tree_notation.write(edit out, trees)
  out
}
