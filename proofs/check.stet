// What the checker's helpers claim of each other. The public claims don't rest on these.
part of check

// Whether this has just the declared kinds, each with all that its declarations allow.
spec fn sums_up_kinds(declared: Map<Text, Allowed>, kinds: [Kind]) -> Bool {
  every name: Text {
    declared.has(name) == kinds.any(kind => kind.name == name)
      and if declared.get(name) is some(allowed) {
        (every text: Text {
          (allowed.has_any_text or allowed.texts.has(text)) == allows_text(kinds, name, text)
        })
          and every branch: Text {
            allowed.branches.has(branch) == has_branch(kinds, name, branch)
          }
      }
  }
}

// Whether this is a problem of a case that has these rules and these branches.
spec fn is_problem_of_case(
  problem: Problem,
  case: Case,
  rules: [Rule],
  branches: Set<Text>,
) -> Bool {
  (problem == :missing(case) and rules.size == 0)
    or (problem == :competing(case) and rules.size > 1)
    or (problem is :unknown_branch(named, branch)
      and named == case
      and not branches.has(branch)
      and any rule in rules { calls_branch(rule.output, branch) })
}

spec fn are_branches_of(branches: Set<Text>, kind: Kind) -> Bool {
  every branch: Text { branches.has(branch) == kind.branches.has(branch) }
}
