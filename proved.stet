// This file is only here for its proof, and the package's users can't import it.
import ./meaning { same_trees, terms }
import ./treefuse { Translation, Tree, fuse, in_order }

// Rule 1, stated with the calls that a user makes.
pub fn fused_matches_stages(stages: [Translation], input: [Tree]) -> Bool {
  claim if succeeds { result }

  var expected = copy input
  for at, stage in stages {
    invariant terms(expected) == in_order(stages[..at], terms(input))

    expected = stage.run(expected)
  }

  actual = fuse(stages).run(input)
  proof same_trees(actual, expected)
  actual == expected
}
