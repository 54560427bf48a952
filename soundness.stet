// When a table is sound, and what a refusal of one has to say. The public claims rest on these
// definitions, which know nothing of how the checker works, and aren't compiled.
import ./problems { Problem }
import ./table { Case, Kind, Output, Rule, Table, has_case, matching_rules }

// Whether a table has none of the problems.
pub spec fn is_sound(table: Table) -> Bool {
  are_distinct(table.kinds)
    and (every rule in table.rules { is_on_declared_kind(rule, table) })
    and every state: Text {
      if table.mentions(state) {
        every kind in table.kinds { has_sound_cases(table.rules, state, kind) }
      }
    }
}

// Whether no two kinds have the same name, and no kind repeats a text or a branch.
pub spec fn are_distinct(kinds: [Kind]) -> Bool {
  kinds.all_distinct(kind => kind.name) and every kind in kinds {
    kind.texts.all_distinct(text => text) and kind.branches.all_distinct(branch => branch)
  }
}

// Whether the table declares any kind that the rule's pattern names, and allows its text.
pub spec fn is_on_declared_kind(rule: Rule, table: Table) -> Bool {
  match rule.pattern {
    :text(name, text) => table.kinds.any(kind => kind.name == name and kind.allows(text))
    :kind(name) => table.kinds.any(kind => kind.name == name)
    :otherwise => true
  }
}

pub spec fn has_sound_cases(rules: [Rule], state: Text, kind: Kind) -> Bool {
  every text: Text? {
    if has_case(rules, state, kind, text) { is_sound_case(rules, state, kind, text) }
  }
}

pub spec fn is_sound_case(rules: [Rule], state: Text, kind: Kind, text: Text?) -> Bool {
  matching = matching_rules(rules, state, kind.name, text)
  matching.size == 1 and has_branches_for(kind, matching[0].output)
}

// Whether this kind has each branch that the outputs call a state on.
pub spec fn has_branches_for(kind: Kind, outputs: [Output]) -> Bool {
  claim result == every name: Text { kind.branches.has(name) or not calls_branch(outputs, name) }

  every output in outputs {
    match output {
      :node(node) => every branch in node.branches { has_branches_for(kind, branch) }
      :call(call) => kind.branches.has(call.branch)
      :call_all(_) | :rebuild(_) => true
    }
  }
}

// Whether each problem is true and is listed once, and they name each case that has no rule or
// several.
pub spec fn is_right_refusal(problems: [Problem], table: Table) -> Bool {
  problems.all_distinct(problem => problem)
    and (every problem in problems { is_problem_of_table(problem, table) })
    and every state: Text {
      if table.mentions(state) {
        every kind in table.kinds { reports_gaps(problems, table.rules, state, kind) }
      }
    }
}

pub spec fn reports_gaps(problems: [Problem], rules: [Rule], state: Text, kind: Kind) -> Bool {
  every text: Text? {
    if has_case(rules, state, kind, text) {
      reports_gap(problems, rules, Case { state, kind: kind.name, text })
    }
  }
}

// Whether the problems name this case, if it has no rule or several.
pub spec fn reports_gap(problems: [Problem], rules: [Rule], case: Case) -> Bool {
  count = rule_count(rules, case)
  count == 1 or problems.has(if count == 0 { :missing(case) } else { :competing(case) })
}

// Whether the table really has this problem.
pub spec fn is_problem_of_table(problem: Problem, table: Table) -> Bool {
  match problem {
    :missing(case) => is_case_of(table, case) and rule_count(table.rules, case) == 0
    :competing(case) => is_case_of(table, case) and rule_count(table.rules, case) > 1
    :unknown_kind(case) =>
      has_own_rule(table, case) and not table.kinds.any(kind => kind.name == case.kind)
    :unlisted_text(case) => has_own_rule(table, case)
      and table.kinds.any(kind => kind.name == case.kind)
      and case.text is some(text)
      and not allows_text(table.kinds, case.kind, text)
    :unknown_branch(case, branch) => is_case_of(table, case)
      and (any rule in matching_rules(table.rules, case.state, case.kind, case.text) {
        calls_branch(rule.output, branch)
      })
      and not has_branch(table.kinds, case.kind, branch)
    :repeated_kind(name) => table.kinds.count(kind => kind.name == name) > 1
    :repeated_branch(name, branch) => any kind in table.kinds {
      kind.name == name and is_repeated(kind.branches, branch)
    }
    :repeated_text(name, text) => any kind in table.kinds {
      kind.name == name and is_repeated(kind.texts, text)
    }
  }
}

// Whether the state has a rule that names just this kind, and this text if there is one.
spec fn has_own_rule(table: Table, case: Case) -> Bool {
  any rule in table.rules {
    rule.state == case.state and match rule.pattern {
      :text(kind, text) => kind == case.kind and case.text == text
      :kind(kind) => kind == case.kind and case.text is none
      :otherwise => false
    }
  }
}

// Whether any declaration of this kind allows the text.
pub spec fn allows_text(kinds: [Kind], name: Text, text: Text) -> Bool {
  kinds.any(kind => kind.name == name and kind.allows(text))
}

// Whether any declaration of this kind has the branch.
pub spec fn has_branch(kinds: [Kind], name: Text, branch: Text) -> Bool {
  kinds.any(kind => kind.name == name and kind.branches.has(branch))
}

pub spec fn calls_branch(outputs: [Output], name: Text) -> Bool {
  any output in outputs {
    match output {
      :node(node) => any branch in node.branches { calls_branch(branch, name) }
      :call(call) => call.branch == name
      :call_all(_) | :rebuild(_) => false
    }
  }
}

pub spec fn is_repeated(items: [Text], item: Text) -> Bool {
  items.count(other => other == item) > 1
}

spec fn rule_count(rules: [Rule], case: Case) -> Int {
  matching_rules(rules, case.state, case.kind, case.text).size
}

spec fn is_case_of(table: Table, case: Case) -> Bool {
  table.mentions(case.state) and any kind in table.kinds {
    kind.name == case.kind and has_case(table.rules, case.state, kind, case.text)
  }
}
