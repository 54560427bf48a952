// Finds what would keep a table from giving exactly one translation of every tree.
import ./problems { Problem, Refused }
import ./soundness {
  allows_text, are_distinct, calls_branch, has_branch, has_branches_for, has_sound_cases,
  is_on_declared_kind, is_problem_of_table, is_repeated, is_right_refusal, is_sound, is_sound_case,
  reports_gap, reports_gaps,
}
import ./table { Case, Kind, Output, Rule, RuleIndex, Table, cases, has_case, matching_rules }

part proofs/check

pub fn check(table: Table) fails Refused {
  claim succeeds == is_sound(table)
  claim if fails Refused(refused) { is_right_refusal(refused.problems, table) }

  declared = declared_by(table.kinds)
  problems = declaration_problems(table)
    + pattern_problems(table, declared)
    + rule_problems(table, table.states(), declared)
  if not problems.is_empty() { fail Refused { problems: each_once(problems) } }
}

// Keeps each problem where it first comes.
fn each_once(take problems: List<Problem>) -> List<Problem> {
  claim result.all_distinct(problem => problem)
  claim every problem: Problem { result.has(problem) == (old problems).has(problem) }

  var seen = Set<Problem>()
  seen.reserve(problems.size)
  for at, problem in take problems {
    invariant every other: Problem { seen.has(other) == (old problems)[..at].has(other) }

    seen.put(problem)
  }

  seen.into_list()
}

// What a kind may have. If it's declared more than once, that's whatever any declaration allows,
// since a rule that fits one of them may need no mending.
data Allowed { has_any_text: Bool = false, texts: Set<Text> = Set(), branches: Set<Text> = Set() }

fn declared_by(kinds: [Kind]) -> Map<Text, Allowed> {
  claim sums_up_kinds(result, kinds)

  var declared = Map<Text, Allowed>()
  for at, kind in kinds {
    invariant sums_up_kinds(declared, kinds[..at])

    edit allowed = declared.get_or_insert(kind.name, Allowed {})
    if kind.texts.is_empty() { allowed.has_any_text = true }
    allowed.texts.extend(kind.texts)
    allowed.branches.extend(kind.branches)
  }

  declared
}

fn declaration_problems(table: Table) -> List<Problem> {
  claim result.is_empty() == are_distinct(table.kinds)
  claim every problem in result { is_problem_of_table(problem, table) }

  var problems = List<Problem>(), names = Set<Text>()
  for at, kind in table.kinds {
    invariant every name: Text {
      names.has(name) == table.kinds[..at].any(earlier => earlier.name == name)
    }

    if not names.add(kind.name) { problems.push(:repeated_kind(kind.name)) }
    problems.extend(repeats(kind.texts).map(text => Problem.repeated_text(kind.name, text)))
    problems.extend(
      repeats(kind.branches).map(branch => Problem.repeated_branch(kind.name, branch))
    )
  }

  problems
}

fn pattern_problems(table: Table, declared: Map<Text, Allowed>) -> List<Problem> {
  proved require sums_up_kinds(declared, table.kinds)
  claim result.is_empty() == every rule in table.rules { is_on_declared_kind(rule, table) }
  claim every problem in result { is_problem_of_table(problem, table) }

  var problems = List<Problem>()
  for at, rule in table.rules {
    invariant problems.is_empty()
      == every earlier in table.rules[..at] { is_on_declared_kind(earlier, table) }

    case = named_case(rule) else continue
    match declared.get(case.kind) {
      none => problems.push(:unknown_kind(case))
      some(allowed) => if case.text is some(text)
          and not allowed.has_any_text
          and not allowed.texts.has(text) {
        problems.push(:unlisted_text(case))
      }
    }
  }

  problems
}

fn named_case(rule: Rule) -> Case? {
  match rule.pattern {
    :text(kind, text) => Case { state: rule.state, kind, text }
    :kind(kind) => Case { state: rule.state, kind }
    :otherwise => none
  }
}

// Returns each item that's the same as an earlier one.
fn repeats(items: [Text]) -> List<Text> {
  claim result.is_empty() == items.all_distinct(item => item)
  claim every item in result { is_repeated(items, item) }

  var repeated = List<Text>(), seen = Set<Text>()
  for at, item in items {
    invariant every other: Text { seen.has(other) == items[..at].has(other) }

    if not seen.add(item) { repeated.push(item) }
  }

  repeated
}

fn rule_problems(table: Table, states: [Text], declared: Map<Text, Allowed>) -> List<Problem> {
  proved require every state in states { table.mentions(state) }
  proved require sums_up_kinds(declared, table.kinds)
  claim if are_distinct(table.kinds) {
    result.is_empty() == every state in states {
      every kind in table.kinds { has_sound_cases(table.rules, state, kind) }
    }
  }

  claim every state in states {
    every kind in table.kinds { reports_gaps(result, table.rules, state, kind) }
  }

  claim every problem in result { is_problem_of_table(problem, table) }

  index = RuleIndex.new(table.rules)
  var problems = List<Problem>()
  for state in states {
    problems.append(state_problems(table, index, state, declared))
  }

  problems
}

fn state_problems(
  table: Table,
  index: RuleIndex,
  state: Text,
  declared: Map<Text, Allowed>,
) -> List<Problem> {
  proved require table.mentions(state),
    index.rules == table.rules,
    sums_up_kinds(declared, table.kinds)
  claim if are_distinct(table.kinds) {
    result.is_empty() == every kind in table.kinds { has_sound_cases(table.rules, state, kind) }
  }

  claim every kind in table.kinds { reports_gaps(result, table.rules, state, kind) }
  claim every problem in result { is_problem_of_table(problem, table) }

  var problems = List<Problem>()
  for at, kind in table.kinds {
    invariant if are_distinct(table.kinds) {
      problems.is_empty()
        == every earlier in table.kinds[..at] { has_sound_cases(table.rules, state, earlier) }
    }

    invariant every earlier in table.kinds[..at] {
      reports_gaps(problems, table.rules, state, earlier)
    }

    invariant every problem in problems { is_problem_of_table(problem, table) }

    branches = declared[kind.name].branches
    prove if are_distinct(table.kinds) { are_branches_of(branches, kind) }
    problems.append(kind_problems(index, state, kind, branches))
  }

  problems
}

fn kind_problems(index: RuleIndex, state: Text, kind: Kind, branches: Set<Text>) -> List<Problem> {
  claim if are_branches_of(branches, kind) {
    result.is_empty() == has_sound_cases(index.rules, state, kind)
  }

  claim reports_gaps(result, index.rules, state, kind)
  claim every problem in result {
    any text: Text? {
      has_case(index.rules, state, kind, text)
        and is_problem_of_case(
          problem,
          Case { state, kind: kind.name, text },
          matching_rules(index.rules, state, kind.name, text),
          branches,
        )
    }
  }

  texts = cases(index.texts(state, kind), kind)
  var problems = List<Problem>()
  for at, text in texts {
    invariant if are_branches_of(branches, kind) {
      problems.is_empty()
        == every earlier in texts[..at] { is_sound_case(index.rules, state, kind, earlier) }
    }

    invariant every earlier in texts[..at] {
      reports_gap(problems, index.rules, Case { state, kind: kind.name, text: earlier })
    }

    problems.append(
      case_problems(
        Case { state, kind: kind.name, text },
        index.matching(state, kind.name, text),
        branches,
      )
    )
  }

  problems
}

fn case_problems(case: Case, rules: [Rule], branches: Set<Text>) -> List<Problem> {
  claim every kind: Kind {
    if are_branches_of(branches, kind) {
      result.is_empty() == (rules.size == 1 and has_branches_for(kind, rules[0].output))
    }
  }

  claim rules.size != 0 or result.has(:missing(case))
  claim rules.size <= 1 or result.has(:competing(case))
  claim every problem in result { is_problem_of_case(problem, case, rules, branches) }

  var unknown = Set<Text>()
  for at, rule in rules {
    invariant every name: Text {
      unknown.has(name)
        == (not branches.has(name)
          and any earlier in rules[..at] { calls_branch(earlier.output, name) })
    }

    add_unknown_branches(rule.output, branches, edit unknown)
  }

  gaps: List<Problem> = match rules.size {
    0 => [:missing(case)]
    1 => []
    else => [:competing(case)]
  }

  gaps + unknown.keys().map(branch => Problem.unknown_branch(case, branch))
}

fn add_unknown_branches(outputs: [Output], branches: Set<Text>, edit unknown: Set<Text>) {
  claim every name: Text {
    unknown.has(name)
      == ((old unknown).has(name) or (calls_branch(outputs, name) and not branches.has(name)))
  }

  for output in outputs {
    spec before = unknown
    match output {
      :node(node) => for number, branch in node.branches {
        invariant every name: Text {
          unknown.has(name)
            == (before.has(name)
              or (not branches.has(name)
                and any earlier in node.branches[..number] { calls_branch(earlier, name) }))
        }

        add_unknown_branches(branch, branches, edit unknown)
      }
      :call(call) => if not branches.has(call.branch) { unknown.add(call.branch) }
      :call_all(_) | :rebuild(_) => {}
    }
  }
}
