// The calls and tables that several files of tests share.
import treefuse {
  Kind, Label, Node, Rule, Table, Translation, format_table, format_trees, fuse, parse_trees,
}

// A translation of pairs and leaves, which starts in state s.
pub fn stage(rules: Str) -> Translation {
  Translation.parse("kinds pair(left, right) leaf; start s; {rules}")
}

// Adds states that keep each node, and go round a cycle by one step for each level. They're named
// from 0 on, and `head` is the rest of the table.
pub fn cycle(head: Str, period: Int) -> Text {
  var table: Text = head
  for state in 0..period { table.add("{state} else => *({(state + 1) % period});") }
  table
}

// A table whose only rule turns each `a` into a `b` with this label.
pub fn with_label(label: Label) -> Table {
  rule = Rule { state: "s", pattern: :kind("a"), output: [:node(Node { kind: "b", label })] }
  Table { kinds: [Kind { name: "a" }], start: "s", rules: [rule] }
}

pub fn translated(translation: Translation, trees: Str) -> Text {
  format_trees(translation.run(parse_trees(trees)))
}

// A translation's findings, as they're shown.
pub fn report(translation: Translation) -> List<Text> {
  translation.findings().map(finding => "{finding}")
}

// Writes a translation's table out, and reads it back.
pub fn reread(translation: Translation) -> Translation {
  Translation.parse(format_table(translation.table()))
}

pub fn fused(tables: [Text]) -> Translation { fuse(tables.map(table => Translation.parse(table))) }

// Puts a fixed text before the one that it passes on.
pub const links =
  `kinds ref(words) text; start s; s ref => a(href "#" + $ s@words); s text => text $;`

// Has rules for some texts of a kind that doesn't list them.
pub const headings = """
  kinds heading(title) text;
  start s;
  s else => *(s);
  s heading "1" => h1(s@title);
  s heading "2" "3" => h2(s@title);
  s heading "" => ;
  """

// The start of a table whose kind lists its texts. It has no rules for headings yet.
pub const levels = `kinds heading "1" "2" "3"(title) text; start s; s text => text $;`

// Two stages that list the texts of their headings.
pub const shift = """
  kinds heading "1" "2"(title) text;
  start up;
  up heading "1" => heading "2"(up@title);
  up heading "2" => heading "3"(up@title);
  up text => text $;
  """

pub const html = """
  kinds heading "1" "2" "3"(title) text;
  start html;
  html heading "1" => h1(html@title);
  html heading "2" => h2(html@title);
  html heading "3" => h3(html@title);
  html text => text $;
  """

// Passes on headings with any text.
pub const unchanged = "kinds heading(title) text; start c; c else => *(c);"
