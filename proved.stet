// This file is only here for its proofs, and the package's users can't import it.
import ./meaning { Term, same_trees, terms }
import ./treefuse { Translation, Tree, fuse, in_order }
import ./visits { Place, branch_at, with_branch }

// Rule 1, stated with the calls that a user makes. If the stages run in order and can be fused,
// then the fused translation runs too, and gives the same trees.
pub fn fused_matches_stages(stages: [Translation], input: [Tree]) -> Bool {
  claim if succeeds { result }

  var expected = copy input
  for at, stage in stages {
    invariant terms(expected) == in_order(stages[..at], terms(input))
    invariant at == 0 or stages[0].can_run(terms(input))

    expected = stage.run(expected)
  }

  fused = fuse(stages)
  actual = fused.run(input) catch _ { return false }
  proof same_trees(actual, expected)
  actual == expected
}

// Rule 3, for any number of stages. A run fails on visiting a node that the first table doesn't
// declare. So if it fails, there's one among the roots, or in a branch that the final output uses.
pub fn fused_run_succeeds(stages: [Translation], input: [Tree]) -> Bool {
  claim if succeeds {
    result == every place: Place {
      if place.steps.is_empty() or final_output_uses(stages, terms(input), place) {
        every node in branch_at(terms(input), place.steps) { stages[0].declares_kind(node) }
      }
    }
  }

  fused = fuse(stages)
  _ = fused.run(input) catch _ { return false }
  true
}

// Whether the stages, run in order, would give another output for something in this branch than for
// nothing.
spec fn final_output_uses(stages: [Translation], nodes: [Term], place: Place) -> Bool {
  stages.size > 0 and any contents: List<Term> {
    stages[0].declares(contents)
      and in_order(stages, with_branch(nodes, place.steps, contents))
        != in_order(stages, with_branch(nodes, place.steps, []))
  }
}
