// Fuses the deepest list of nesting stages that README.md says will fit the stack.
import treefuse { Translation, format_trees, fuse, parse_trees }

fn main() {
  stage = Translation.parse("kinds a(x); start s; s a => a(a(s@x));")
  output = fuse(List.filled(17, stage)).run(parse_trees("a()"))
  Console.print("{format_trees(output).count("a")}")
}
