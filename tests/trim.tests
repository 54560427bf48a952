import treefuse { Translation, format_table, format_trees, parse_trees }

test "unreachable states are removed, even if they call each other" {
  translation = Translation.parse("""
    kinds a(x);
    start s;
    lost a => b(also_lost@x s@x);
    t a => c(s@x);
    also_lost a => lost@x;
    s a => t@x;
    """)

  expect translation.removals == [:unreachable("lost"), :unreachable("also_lost")]
  expect "{translation.removals[0]}" == "state lost was removed, since it's unreachable"
  expect format_table(translation.table()) == "kinds a(x);\nstart s;\ns a => t@x;\nt a => c(s@x);\n"
}

test "a branch isn't visited by states that would build nothing from it" {
  translation = Translation.parse("""
    kinds pair(x, y) leaf;
    start s;
    s pair => out(s@x, ping@y);
    s leaf => leaf;
    ping else => pong@*;
    pong else => ping@*;
    """)

  expect translation.removals == [:silent("ping"), :silent("pong")]
  expect "{translation.removals[0]}" == "state ping was removed, since it never builds a node"
  expect format_trees(translation.run(parse_trees("pair(leaf, unreadable)"))) == "out(leaf, )"
}

test "a silent start state stays, but looks no further than the roots" {
  translation = Translation.parse("kinds a(x); start s; s a => s@x;")
  expect translation.removals.is_empty()
  expect translation.run(parse_trees("a(unreadable)")).is_empty()
}

test "a state is kept if it only builds at the end of a long chain of calls" {
  var table = "kinds a(x); start s0; s1000 a => found;"
  for number in 0..1000 { table.add("s{number} a => s{number + 1}@x;") }
  translation = Translation.parse(table)
  expect translation.removals.is_empty()
  expect format_trees(translation.run(parse_trees("a(".repeat(1001) + ")".repeat(1001)))) == "found"
}
