// A run fails on reaching a node of an undeclared kind, so such a node shows whether it was
// visited.
import random
import treefuse { Misfit, Table, Translation, Tree, format_trees, fuse, parse_trees }
import ./model
import ./samples { kinds, random_table }

fn stage(rules: Str) -> Translation {
  Translation.parse("kinds pair(left, right) leaf; start s; {rules}")
}

test "a branch that a later stage discards isn't visited" {
  mirror = stage("s pair => pair(s@right, s@left); s leaf => *(s);")
  leftmost = stage("s pair => s@left; s leaf => *(s);")
  input = parse_trees(`pair(unreadable, leaf "kept")`)
  expect mirror.run(input) fails Misfit { kind: "unreadable", .. }
  expect format_trees(fuse([mirror, leftmost]).run(input)) == `leaf "kept"`
}

test "a branch isn't searched for what an earlier stage has removed" {
  no_leaves = stage("s leaf => ; s pair => *(s);")
  list_leaves = stage("s else => list(find@*); find leaf => leaf; find pair => find@*;")
  fused = fuse([no_leaves, list_leaves])
  expect fused.removals == [:silent("s/find")]
  expect format_trees(fused.run(parse_trees("pair(unreadable, unreadable)"))) == "list()"
}

// Leads from a node of the kind at this position into one of its branches.
data Step { kind: Size, branch: Size }

const steps = [
  Step { kind: 1, branch: 0 },
  Step { kind: 2, branch: 0 },
  Step { kind: 2, branch: 1 },
]

fn bare_node(kind: Size) -> Tree {
  Tree { kind: kinds[kind].name, branches: kinds[kind].branches.map(_ => List<Tree>()) }
}

// Returns a tree that has `inside` at the end of the path.
fn around(path: [Step], inside: [Tree]) -> List<Tree> {
  [step, ..] = path else return copy inside
  var tree = bare_node(step.kind)
  tree.branches[step.branch] = around(path[1..], inside)
  [tree]
}

fn in_order(first: Table, second: Table, trees: [Tree]) -> List<Tree> {
  model.run(second, model.run(first, trees))
}

// Whether something in the branch at the end of the path can change the final output. If anything
// can, a chain of nodes can, and it needs no more nodes than there are pairs of states.
fn is_used(first: Table, second: Table, path: [Step]) -> Bool {
  when_empty = in_order(first, second, around(path, []))
  var chains: List<List<Step>> = [copy path]
  for _ in 0..9 {
    for chain in chains {
      for kind in 0..kinds.size {
        if in_order(first, second, around(chain, [bare_node(kind)])) != when_empty { return true }
      }
    }

    chains = chains.flat_map(chain => steps.map(step => chain + [step]))
  }

  false
}

test "each branch that's visited is one that the final output can depend on" (seed: u32) {
  var rng = random.new(seed)
  first = random_table(edit rng)
  second = random_table(edit rng)
  fused = Translation(first).then(Translation(second))
  for _ in 0..8 {
    path = List.filled_by(rng.between(1, 3), _ => steps[rng.below(steps.size)])
    _ = fused.run(around(path, [Tree { kind: "unreadable" }])) catch _ {
      expect is_used(first, second, path)
    }
  }
}
