// A text means the same however an editor saved it.
import treefuse { Translation, Tree, format_trees, parse_table, parse_trees }

test "a comment ends at a carriage return or a line feed" {
  end = each("\r", "\n", "\r\n")
  table = ["kinds a b;", "start s;", "s else => x;", "# c", "s b => y;", ""].join(end)
  expect format_trees(Translation.parse(table).run(parse_trees("a b"))) == "x y"
  expect format_trees(parse_trees("a # c{end}b")) == "a b"
}

test "a carriage return inside quotes is part of the text or name" {
  expect parse_trees("a \"x\r# y\" b") == [Tree { kind: "a", text: "x\r# y" }, Tree { kind: "b" }]
  expect parse_table("kinds; start 'x\r# y';").start == "x\r# y"
}
