// Finds what would keep a table from giving exactly one translation of every tree.
import ./problems { Problem, Refused }
import ./table { Case, Kind, Output, Rule, RuleIndex, Table, cases, has_case, matching_rules }

pub fn check(table: Table) fails Refused {
  claim succeeds == is_sound(table)
  claim if fails Refused(refused) { is_right_refusal(refused.problems, table) }

  declared = declared_by(table.kinds)
  problems = declaration_problems(table)
    + pattern_problems(table, declared)
    + rule_problems(table, table.states(), declared)
  if not problems.is_empty() { fail Refused { problems: each_once(problems) } }
}

// Keeps each problem where it first comes.
fn each_once(take problems: List<Problem>) -> List<Problem> {
  claim result.all_distinct(problem => problem)
  claim every problem: Problem { result.has(problem) == (old problems).has(problem) }

  var seen = Set<Problem>()
  seen.reserve(problems.size)
  for at, problem in take problems {
    invariant every other: Problem { seen.has(other) == (old problems)[..at].has(other) }

    seen.put(problem)
  }

  seen.into_list()
}

// What a kind may have. If it's declared more than once, that's whatever any declaration allows,
// since a rule that fits one of them may need no mending.
data Allowed { has_any_text: Bool = false, texts: Set<Text> = Set(), branches: Set<Text> = Set() }

fn declared_by(kinds: [Kind]) -> Map<Text, Allowed> {
  claim sums_up_kinds(result, kinds)

  var declared = Map<Text, Allowed>()
  for at, kind in kinds {
    invariant sums_up_kinds(declared, kinds[..at])

    edit allowed = declared.get_or_insert(kind.name, Allowed {})
    if kind.texts.is_empty() { allowed.has_any_text = true }
    allowed.texts.extend(kind.texts)
    allowed.branches.extend(kind.branches)
  }

  declared
}

// Whether this has just the declared kinds, each with all that its declarations allow.
spec fn sums_up_kinds(declared: Map<Text, Allowed>, kinds: [Kind]) -> Bool {
  every name: Text {
    declared.has(name) == kinds.any(kind => kind.name == name)
      and if declared.get(name) is some(allowed) {
        (every text: Text {
          (allowed.has_any_text or allowed.texts.has(text)) == allows_text(kinds, name, text)
        })
          and every branch: Text {
            allowed.branches.has(branch) == has_branch(kinds, name, branch)
          }
      }
  }
}

fn declaration_problems(table: Table) -> List<Problem> {
  claim result.is_empty() == are_distinct(table.kinds)
  claim every problem in result { is_problem_of_table(problem, table) }

  var problems = List<Problem>(), names = Set<Text>()
  for at, kind in table.kinds {
    invariant every name: Text {
      names.has(name) == table.kinds[..at].any(earlier => earlier.name == name)
    }

    if not names.add(kind.name) { problems.push(:repeated_kind(kind.name)) }
    problems.extend(repeats(kind.texts).map(text => Problem.repeated_text(kind.name, text)))
    problems.extend(
      repeats(kind.branches).map(branch => Problem.repeated_branch(kind.name, branch))
    )
  }

  problems
}

fn pattern_problems(table: Table, declared: Map<Text, Allowed>) -> List<Problem> {
  proved require sums_up_kinds(declared, table.kinds)
  claim result.is_empty() == every rule in table.rules { is_on_declared_kind(rule, table) }
  claim every problem in result { is_problem_of_table(problem, table) }

  var problems = List<Problem>()
  for at, rule in table.rules {
    invariant problems.is_empty()
      == every earlier in table.rules[..at] { is_on_declared_kind(earlier, table) }

    case = named_case(rule) else continue
    match declared.get(case.kind) {
      none => problems.push(:unknown_kind(case))
      some(allowed) => if case.text is some(text)
          and not allowed.has_any_text
          and not allowed.texts.has(text) {
        problems.push(:unlisted_text(case))
      }
    }
  }

  problems
}

fn named_case(rule: Rule) -> Case? {
  match rule.pattern {
    :text(kind, text) => Case { state: rule.state, kind, text }
    :kind(kind) => Case { state: rule.state, kind }
    :otherwise => none
  }
}

// Returns each item that's the same as an earlier one.
fn repeats(items: [Text]) -> List<Text> {
  claim result.is_empty() == items.all_distinct(item => item)
  claim every item in result { is_repeated(items, item) }

  var repeated = List<Text>(), seen = Set<Text>()
  for at, item in items {
    invariant every other: Text { seen.has(other) == items[..at].has(other) }

    if not seen.add(item) { repeated.push(item) }
  }

  repeated
}

fn rule_problems(table: Table, states: [Text], declared: Map<Text, Allowed>) -> List<Problem> {
  proved require every state in states { table.mentions(state) }
  proved require sums_up_kinds(declared, table.kinds)
  claim if are_distinct(table.kinds) {
    result.is_empty() == every state in states {
      every kind in table.kinds { has_sound_cases(table.rules, state, kind) }
    }
  }

  claim every state in states {
    every kind in table.kinds { reports_gaps(result, table.rules, state, kind) }
  }

  claim every problem in result { is_problem_of_table(problem, table) }

  index = RuleIndex.new(table.rules)
  var problems = List<Problem>()
  for state in states {
    problems.append(state_problems(table, index, state, declared))
  }

  problems
}

fn state_problems(
  table: Table,
  index: RuleIndex,
  state: Text,
  declared: Map<Text, Allowed>,
) -> List<Problem> {
  proved require table.mentions(state),
    index.rules == table.rules,
    sums_up_kinds(declared, table.kinds)
  claim if are_distinct(table.kinds) {
    result.is_empty() == every kind in table.kinds { has_sound_cases(table.rules, state, kind) }
  }

  claim every kind in table.kinds { reports_gaps(result, table.rules, state, kind) }
  claim every problem in result { is_problem_of_table(problem, table) }

  var problems = List<Problem>()
  for at, kind in table.kinds {
    invariant if are_distinct(table.kinds) {
      problems.is_empty()
        == every earlier in table.kinds[..at] { has_sound_cases(table.rules, state, earlier) }
    }

    invariant every earlier in table.kinds[..at] {
      reports_gaps(problems, table.rules, state, earlier)
    }

    invariant every problem in problems { is_problem_of_table(problem, table) }

    branches = declared[kind.name].branches
    prove if are_distinct(table.kinds) { are_branches_of(branches, kind) }
    problems.append(kind_problems(index, state, kind, branches))
  }

  problems
}

fn kind_problems(index: RuleIndex, state: Text, kind: Kind, branches: Set<Text>) -> List<Problem> {
  claim if are_branches_of(branches, kind) {
    result.is_empty() == has_sound_cases(index.rules, state, kind)
  }

  claim reports_gaps(result, index.rules, state, kind)
  claim every problem in result {
    any text: Text? {
      has_case(index.rules, state, kind, text)
        and is_problem_of_case(
          problem,
          Case { state, kind: kind.name, text },
          matching_rules(index.rules, state, kind.name, text),
          branches,
        )
    }
  }

  texts = cases(index.texts(state, kind), kind)
  var problems = List<Problem>()
  for at, text in texts {
    invariant if are_branches_of(branches, kind) {
      problems.is_empty()
        == every earlier in texts[..at] { is_sound_case(index.rules, state, kind, earlier) }
    }

    invariant every earlier in texts[..at] {
      reports_gap(problems, index.rules, Case { state, kind: kind.name, text: earlier })
    }

    problems.append(
      case_problems(
        Case { state, kind: kind.name, text },
        index.matching(state, kind.name, text),
        branches,
      )
    )
  }

  problems
}

fn case_problems(case: Case, rules: [Rule], branches: Set<Text>) -> List<Problem> {
  claim every kind: Kind {
    if are_branches_of(branches, kind) {
      result.is_empty() == (rules.size == 1 and has_branches_for(kind, rules[0].output))
    }
  }

  claim rules.size != 0 or result.has(:missing(case))
  claim rules.size <= 1 or result.has(:competing(case))
  claim every problem in result { is_problem_of_case(problem, case, rules, branches) }

  var unknown = Set<Text>()
  for at, rule in rules {
    invariant every name: Text {
      unknown.has(name)
        == (not branches.has(name)
          and any earlier in rules[..at] { calls_branch(earlier.output, name) })
    }

    add_unknown_branches(rule.output, branches, edit unknown)
  }

  gaps: List<Problem> = match rules.size {
    0 => [:missing(case)]
    1 => []
    else => [:competing(case)]
  }

  gaps + unknown.keys().map(branch => Problem.unknown_branch(case, branch))
}

// Whether this is a problem of a case that has these rules and these branches.
spec fn is_problem_of_case(
  problem: Problem,
  case: Case,
  rules: [Rule],
  branches: Set<Text>,
) -> Bool {
  (problem == :missing(case) and rules.size == 0)
    or (problem == :competing(case) and rules.size > 1)
    or (problem is :unknown_branch(named, branch)
      and named == case
      and not branches.has(branch)
      and any rule in rules { calls_branch(rule.output, branch) })
}

spec fn are_branches_of(branches: Set<Text>, kind: Kind) -> Bool {
  every branch: Text { branches.has(branch) == kind.branches.has(branch) }
}

fn add_unknown_branches(outputs: [Output], branches: Set<Text>, edit unknown: Set<Text>) {
  claim every name: Text {
    unknown.has(name)
      == ((old unknown).has(name) or (calls_branch(outputs, name) and not branches.has(name)))
  }

  for output in outputs {
    spec before = unknown
    match output {
      :node(node) => for number, branch in node.branches {
        invariant every name: Text {
          unknown.has(name)
            == (before.has(name)
              or (not branches.has(name)
                and any earlier in node.branches[..number] { calls_branch(earlier, name) }))
        }

        add_unknown_branches(branch, branches, edit unknown)
      }
      :call(call) => if not branches.has(call.branch) { unknown.add(call.branch) }
      :call_all(_) | :rebuild(_) => {}
    }
  }
}

// Whether a table has none of the problems.
pub spec fn is_sound(table: Table) -> Bool {
  are_distinct(table.kinds)
    and (every rule in table.rules { is_on_declared_kind(rule, table) })
    and every state: Text {
      if table.mentions(state) {
        every kind in table.kinds { has_sound_cases(table.rules, state, kind) }
      }
    }
}

// Whether no two kinds have the same name, and no kind repeats a text or a branch.
pub spec fn are_distinct(kinds: [Kind]) -> Bool {
  kinds.all_distinct(kind => kind.name) and every kind in kinds {
    kind.texts.all_distinct(text => text) and kind.branches.all_distinct(branch => branch)
  }
}

// Whether the table declares any kind that the rule's pattern names, and allows its text.
spec fn is_on_declared_kind(rule: Rule, table: Table) -> Bool {
  match rule.pattern {
    :text(name, text) => table.kinds.any(kind => kind.name == name and kind.allows(text))
    :kind(name) => table.kinds.any(kind => kind.name == name)
    :otherwise => true
  }
}

pub spec fn has_sound_cases(rules: [Rule], state: Text, kind: Kind) -> Bool {
  every text: Text? {
    if has_case(rules, state, kind, text) { is_sound_case(rules, state, kind, text) }
  }
}

pub spec fn is_sound_case(rules: [Rule], state: Text, kind: Kind, text: Text?) -> Bool {
  matching = matching_rules(rules, state, kind.name, text)
  matching.size == 1 and has_branches_for(kind, matching[0].output)
}

// Whether this kind has each branch that the outputs call a state on.
pub spec fn has_branches_for(kind: Kind, outputs: [Output]) -> Bool {
  claim result == every name: Text { kind.branches.has(name) or not calls_branch(outputs, name) }

  every output in outputs {
    match output {
      :node(node) => every branch in node.branches { has_branches_for(kind, branch) }
      :call(call) => kind.branches.has(call.branch)
      :call_all(_) | :rebuild(_) => true
    }
  }
}

// Whether each problem is true and is listed once, and they name each case that has no rule or
// several.
pub spec fn is_right_refusal(problems: [Problem], table: Table) -> Bool {
  problems.all_distinct(problem => problem)
    and (every problem in problems { is_problem_of_table(problem, table) })
    and every state: Text {
      if table.mentions(state) {
        every kind in table.kinds { reports_gaps(problems, table.rules, state, kind) }
      }
    }
}

spec fn reports_gaps(problems: [Problem], rules: [Rule], state: Text, kind: Kind) -> Bool {
  every text: Text? {
    if has_case(rules, state, kind, text) {
      reports_gap(problems, rules, Case { state, kind: kind.name, text })
    }
  }
}

// Whether the problems name this case, if it has no rule or several.
spec fn reports_gap(problems: [Problem], rules: [Rule], case: Case) -> Bool {
  count = rule_count(rules, case)
  count == 1 or problems.has(if count == 0 { :missing(case) } else { :competing(case) })
}

// Whether the table really has this problem.
spec fn is_problem_of_table(problem: Problem, table: Table) -> Bool {
  match problem {
    :missing(case) => is_case_of(table, case) and rule_count(table.rules, case) == 0
    :competing(case) => is_case_of(table, case) and rule_count(table.rules, case) > 1
    :unknown_kind(case) =>
      has_own_rule(table, case) and not table.kinds.any(kind => kind.name == case.kind)
    :unlisted_text(case) => has_own_rule(table, case)
      and table.kinds.any(kind => kind.name == case.kind)
      and case.text is some(text)
      and not allows_text(table.kinds, case.kind, text)
    :unknown_branch(case, branch) => is_case_of(table, case)
      and (any rule in matching_rules(table.rules, case.state, case.kind, case.text) {
        calls_branch(rule.output, branch)
      })
      and not has_branch(table.kinds, case.kind, branch)
    :repeated_kind(name) => table.kinds.count(kind => kind.name == name) > 1
    :repeated_branch(name, branch) => any kind in table.kinds {
      kind.name == name and is_repeated(kind.branches, branch)
    }
    :repeated_text(name, text) => any kind in table.kinds {
      kind.name == name and is_repeated(kind.texts, text)
    }
  }
}

// Whether the state has a rule that names just this kind, and this text if there is one.
spec fn has_own_rule(table: Table, case: Case) -> Bool {
  any rule in table.rules {
    rule.state == case.state and match rule.pattern {
      :text(kind, text) => kind == case.kind and case.text == text
      :kind(kind) => kind == case.kind and case.text is none
      :otherwise => false
    }
  }
}

// Whether any declaration of this kind allows the text.
spec fn allows_text(kinds: [Kind], name: Text, text: Text) -> Bool {
  kinds.any(kind => kind.name == name and kind.allows(text))
}

// Whether any declaration of this kind has the branch.
spec fn has_branch(kinds: [Kind], name: Text, branch: Text) -> Bool {
  kinds.any(kind => kind.name == name and kind.branches.has(branch))
}

spec fn calls_branch(outputs: [Output], name: Text) -> Bool {
  any output in outputs {
    match output {
      :node(node) => any branch in node.branches { calls_branch(branch, name) }
      :call(call) => call.branch == name
      :call_all(_) | :rebuild(_) => false
    }
  }
}

spec fn is_repeated(items: [Text], item: Text) -> Bool { items.count(other => other == item) > 1 }

spec fn rule_count(rules: [Rule], case: Case) -> Int {
  matching_rules(rules, case.state, case.kind, case.text).size
}

spec fn is_case_of(table: Table, case: Case) -> Bool {
  table.mentions(case.state) and any kind in table.kinds {
    kind.name == case.kind and has_case(table.rules, case.state, kind, case.text)
  }
}
