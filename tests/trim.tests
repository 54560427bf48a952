// Which states are removed.
import random
import treefuse { Removal, Table, Translation, format_table, format_trees, fuse, parse_trees }
import ./chains { any_chain }
import ./helpers { translated }
import ./model
import ./samples { random_kinds, random_table }

test "unreachable states are removed, even if they call each other" {
  translation = Translation.parse("""
    kinds a(x);
    start s;
    lost a => b(also_lost@x s@x);
    t a => c(s@x);
    also_lost a => lost@x;
    s a => t@x;
    """)

  expect translation.removals == [:unreachable("lost"), :unreachable("also_lost")]
  expect "{translation.removals[0]}" == "state lost was removed, since it's unreachable"
  expect format_table(translation.table()) == "kinds a(x);\nstart s;\ns a => t@x;\nt a => c(s@x);\n"
}

test "a branch isn't visited by states that would build nothing from it" {
  translation = Translation.parse("""
    kinds pair(x, y) leaf;
    start s;
    s pair => out(s@x, ping@y);
    s leaf => leaf;
    ping else => pong@*;
    pong else => ping@*;
    """)

  expect translation.removals == [:silent("ping"), :silent("pong")]
  expect "{translation.removals[0]}" == "state ping was removed, since it never builds a node"
  expect translated(translation, "pair(leaf, unreadable)") == "out(leaf, )"
}

test "a silent start state stays, but looks no further than the roots" {
  translation = Translation.parse("kinds a(x); start s; s a => s@x;")
  expect translation.removals.is_empty()
  expect translation.run(parse_trees("a(unreadable)")).is_empty()
}

test "a state is kept if it only builds at the end of a long chain of calls" {
  var table = "kinds a(x); start s0; s1000 a => found;"
  for number in 0..1000 { table.add("s{number} a => s{number + 1}@x;") }
  translation = Translation.parse(table)
  expect translation.removals.is_empty()
  expect format_trees(translation.run(parse_trees("a(".repeat(1001) + ")".repeat(1001)))) == "found"
}

test "a state that's only named where it can't be called is unreachable" {
  translation = Translation.parse("""
    kinds pair(x, y) leaf;
    start s;
    s pair => *(s);
    s leaf => *(no_branches);
    s else => covers_nothing@*;
    no_branches else => leaf;
    covers_nothing else => leaf;
    """)

  expect translation.removals == [:unreachable("no_branches"), :unreachable("covers_nothing")]
}

test "a fused translation lists only what its last fusion removed" {
  no_leaves = Translation.parse("kinds pair(l, r) leaf; start s; s leaf => ; s pair => *(s);")
  list_leaves = Translation.parse("""
    kinds pair(l, r) leaf; start t;
    t else => list(find@*); find leaf => leaf; find pair => find@*;
    """)

  same = Translation.parse("kinds list(x) leaf; start u; u else => *(u);")
  expect fuse([no_leaves, list_leaves]).removals.map(removal => "{removal}")
    == ["state s/find was removed, since it never builds a node"]
  expect fuse([no_leaves, list_leaves, same]).removals.is_empty()
}

fn expected_removals(table: Table) -> List<Removal> {
  reached = model.reached_from(table, table.start)
  var removals = List<Removal>()
  for state in model.states_of(table)[1..] {
    if not reached.has(state) {
      removals.push(:unreachable(state))
    } else if not model.can_build(table, state) {
      removals.push(:silent(state))
    }
  }

  removals
}

test "just the unreachable and the silent states are removed" (seed: u32) {
  var rng = random.new(seed)
  table = random_table(edit rng, random_kinds(edit rng))
  translation = Translation(table)
  expect translation.removals == expected_removals(table)
  expect model.states_of(translation.table()) == model.states_of(table).filter(state => {
    not translation.removals.has(:unreachable(state))
      and not translation.removals.has(:silent(state))
  })
}

test "the model finds a state silent just if it gives nothing for any input" (seed: u32) {
  var rng = random.new(seed)
  table = random_table(edit rng, random_kinds(edit rng))
  states = model.states_of(table)
  for start in states {
    from_here = Table { ..table, start }
    expect model.can_build(table, start)
      == any_chain([from_here], states.size, input => not model.run(from_here, input).is_empty())
  }
}

test "fusing leaves no useless state, and removes only pairs that give nothing" (seed: u32) {
  var rng = random.new(seed)
  first = random_table(edit rng)
  second = random_table(edit rng)
  fused = Translation(first).then(Translation(second))
  expect expected_removals(fused.table()).is_empty()
  for removal in fused.removals {
    :silent(pair) = removal else panic("an unreachable pair was made")
    (first_state, second_state) = pair.cut('/')
    from_first = Table { ..first, start: first_state }
    from_second = Table { ..second, start: second_state else panic("a pair has two names") }
    expect not any_chain(
      [from_first, from_second],
      3,
      input => not model.run(from_second, model.run(from_first, input)).is_empty(),
    )
  }
}
