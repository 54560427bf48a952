// The program that test/depth.sh and slow/depth.sh run. It makes one of the package's calls on
// something deep, and panics if it doesn't fit the stack. Its arguments are the call's name and the
// depth, or for `fuse`, the number of nesting stages.
import treefuse {
  Kind, Node, Output, Rule, Table, Translation, Tree, format_table, format_trees, fuse, parse_table,
  parse_trees,
}

const header = "kinds a(x); start s; s a => "

fn deep_trees(depth: Size) -> List<Tree> {
  var trees = List<Tree>()
  for _ in 0..depth { trees = [Tree { kind: "a", branches: [take trees] }] }
  trees
}

fn deep_table(depth: Size) -> Table {
  var output: List<Output> = [:call_all("s")]
  for _ in 0..depth {
    output = [:node(Node { kind: "a", branches: [take output] })]
  }

  rule = Rule { state: "s", pattern: :otherwise, output }
  Table { kinds: [Kind { name: "a", branches: ["x"] }], start: "s", rules: [rule] }
}

fn deep_text(depth: Size) -> Text { "a(".repeat(depth) + ")".repeat(depth) }

fn fused_stages(count: Size) -> Translation {
  fuse(List.filled(count, Translation.parse(header + "a(a(s@x));")))
}

// Returns whether the call gave what it should.
fn try_call(name: Str, depth: Size) -> Bool {
  match name {
    "run" => {
      input = deep_trees(depth)
      format_trees(Translation.parse(header + "*(s);").run(input)) == deep_text(depth)
        and Translation(deep_table(depth)).run(deep_trees(1)).size == 1
    }
    "parse_trees" => parse_trees(deep_text(depth)).size == 1
    "format_trees" => format_trees(deep_trees(depth)) == deep_text(depth)
    "parse_table" => parse_table("{header}{deep_text(depth)};").rules.size == 1
    "format_table" => format_table(deep_table(depth)).count("a(") == depth + 1
    "Translation.new" => {
      translation = Translation(deep_table(depth))
      translation.findings().is_empty() and translation.table().rules.size == 1
    }
    "fuse" => format_trees(fused_stages(depth).run(deep_trees(1))).count("a") == 2.pow(depth)
    else => false
  }
}

fn main() -> u8 {
  [name, number] = Env.args() else return 2
  depth = Size.of(number.to_int() else return 2) else return 2
  if try_call("{name}", depth) { 0 } else { 1 }
}
