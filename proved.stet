// This file is only here for its proofs, and the package's users can't import it.
import ./meaning { Term, same_trees, terms }
import ./soundness { is_sound, is_sound_case }
import ./table {
  Kind, Pattern, Rule, Table, has_case, is_for_text, matching_rules, other_texts_match_alike,
}
import ./table_meaning { is_of_kind }
import ./treefuse { Translation, Tree, fuse, in_order }
import ./visits { Place, branch_at, with_branch }

// Rule 1, stated with the calls that a user makes. If the stages run in order and can be fused,
// then the fused translation runs too, and gives the same trees.
pub fn fused_matches_stages(stages: [Translation], input: [Tree]) -> Bool {
  claim if succeeds { result }

  var expected = copy input
  for at, stage in stages {
    invariant terms(expected) == in_order(stages[..at], terms(input))
    invariant at == 0 or stages[0].can_run(terms(input))

    expected = stage.run(expected)
  }

  fused = fuse(stages)
  actual = fused.run(input) catch _ { return false }
  proof same_trees(actual, expected)
  actual == expected
}

// Rule 3, for any number of stages. A run fails on visiting a node that the first table doesn't
// declare. So if it fails, there's one among the roots, or in a branch that the final output uses.
pub fn fused_run_succeeds(stages: [Translation], input: [Tree]) -> Bool {
  claim if succeeds {
    result == every place: Place {
      if place.steps.is_empty() or final_output_uses(stages, terms(input), place) {
        every node in branch_at(terms(input), place.steps) { stages[0].declares_kind(node) }
      }
    }
  }

  fused = fuse(stages)
  _ = fused.run(input) catch _ { return false }
  true
}

// Whether the stages, run in order, would give another output for something in this branch than for
// nothing.
spec fn final_output_uses(stages: [Translation], nodes: [Term], place: Place) -> Bool {
  stages.size > 0 and any contents: List<Term> {
    stages[0].declares(contents)
      and in_order(stages, with_branch(nodes, place.steps, contents))
        != in_order(stages, with_branch(nodes, place.steps, []))
  }
}

// Rule 8. A translation follows the `matching_rules` of its table. For a node that the table
// declares, that's one rule, which fits the node more exactly than any other does.
pub proof fn node_gets_the_most_exact_rule(table: Table, state: Text, kind: Kind, node: Term) {
  require is_sound(table), table.mentions(state), table.kinds.has(kind), is_of_kind(node, kind)

  spec found = matching_rules(table.rules, state, node.kind, node.text)
  claim found.size == 1 and table.rules.has(found[0]) and exactness(found[0], state, node) > 0
  claim table.rules.count(rule => exactness(rule, state, node) >= exactness(found[0], state, node))
    == 1

  if has_case(table.rules, state, kind, node.text) {
    prove is_sound_case(table.rules, state, kind, node.text)
  } else {
    other_texts_match_alike(table.rules, state, node.kind, node.text)
    prove is_sound_case(table.rules, state, kind, none)
  }
}

// It's the same rule in whatever order they're written.
pub proof fn order_is_ignored(
  rules: [Rule],
  reordered: [Rule],
  state: Text,
  kind: Kind,
  node: Term,
) {
  require is_permutation(rules, reordered), is_of_kind(node, kind)

  spec found = matching_rules(rules, state, node.kind, node.text)
  claim if found.size == 1 {
    matching_rules(reordered, state, node.kind, node.text) == found
  }

  permutation_filter(rules, reordered, rule => is_for_text(rule, state, node.kind, node.text))
  permutation_filter(
    rules,
    reordered,
    rule => (rule.state, rule.pattern) == (state, Pattern.kind(kind.name)),
  )
  permutation_filter(
    rules,
    reordered,
    rule => (rule.state, rule.pattern) == (state, Pattern.otherwise),
  )
}

// How exactly a rule fits a node in this state, or 0 if it doesn't.
spec fn exactness(rule: Rule, state: Text, node: Term) -> Int {
  if rule.state != state { return 0 }
  match rule.pattern {
    :text(kind, text) => if kind == node.kind and text == node.text { 3 } else { 0 }
    :kind(kind) => if kind == node.kind { 2 } else { 0 }
    :otherwise => 1
  }
}
