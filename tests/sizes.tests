import treefuse { Translation, Tree, format_trees, fuse }

// Returns a chain of `depth` links, with an end inside the last.
fn chain(depth: Int) -> List<Tree> {
  var trees: List<Tree> = [Tree { kind: "end" }]
  for _ in 0..depth { trees = [Tree { kind: "link", branches: [take trees] }] }
  trees
}

// Passes a chain on, and adds a mark after the end if its depth is a multiple of `period`.
fn counter(period: Int) -> Translation {
  var table = "kinds link(next) end mark; start 0; 0 end => end mark;"
  for state in 0..period { table.add("{state} else => *({(state + 1) % period});") }
  Translation.parse(table)
}

fn marks(trees: [Tree]) -> Int { format_trees(trees).count("mark") }

test "stages whose states multiply, on a tree that's 30,030 levels deep" {
  fused = fuse([2, 3, 5, 7, 11, 13].map(period => counter(period)))
  expect fused.table().rules.size == 30_030 * 3
  expect marks(fused.run(chain(30_030))) == 6
  expect marks(fused.run(chain(5 * 13))) == 2
}

test "a thousand stages whose states move together make no more states than one" {
  fused = fuse(List.filled(1_000, counter(3)))
  expect fused.table().rules.size == 3 * 3
  expect marks(fused.run(chain(6))) == 1_000
}

test "an intermediate tree that wouldn't fit in memory is never built" {
  header = "kinds link(next) end; start s; s end => end;"
  double = Translation.parse(header + "s link => pair(s@next, s@next);")
  leftmost = Translation.parse("kinds pair(x, y) end; start s; s pair => link(s@x); s end => end;")
  expect double.then(leftmost).run(chain(100)) == chain(100)
}
