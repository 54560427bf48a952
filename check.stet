// Finds what would keep a table from giving exactly one translation of every tree.
import ./table { Kind, Output, Rule, RuleIndex, Table, matching_rules }

// A cell of a table.
pub data Case { state: Text, kind: Text }

pub type Problem =
  // No rule matches.
  | missing(Case)
  // Several rules match. It doesn't help if they have the same output.
  | competing(Case)
  // A rule names a kind that the table doesn't declare.
  | unknown_kind(Case)
  // A rule calls a state on this branch, which the kind doesn't have.
  | unknown_branch(Case, Text)
  // This kind is declared again.
  | repeated_kind(Text)
  // This kind has a second branch of this name.
  | repeated_branch(Text, Text)

Problem is Shown {
  fn text(self) -> Text {
    match self {
      :missing(case) => "state {case.state} has no rule for kind {case.kind}"
      :competing(case) => "state {case.state} has competing rules for kind {case.kind}"
      :unknown_kind(case) => "state {case.state} has a rule for undeclared kind {case.kind}"
      :unknown_branch(case, branch) =>
        "state {case.state} calls branch {branch}, which kind {case.kind} doesn't have"
      :repeated_kind(kind) => "kind {kind} is declared more than once"
      :repeated_branch(kind, branch) => "kind {kind} has more than one branch named {branch}"
    }
  }
}

// All that's wrong with a table.
pub data Refused { problems: List<Problem> }

Refused is Shown {
  fn text(self) -> Text { @problems.map(problem => "{problem}").join("; ") }
}

pub fn check(table: Table) fails Refused {
  claim succeeds == is_sound(table)
  claim if fails Refused(refused) { names_just_the_gaps(refused.problems, table) }

  problems = declaration_problems(table) + rule_problems(table, table.states())
  if not problems.is_empty() { fail Refused { problems } }
}

fn declaration_problems(table: Table) -> List<Problem> {
  claim result.is_empty() == has_sound_declarations(table)
  claim every problem in result { problem is not :missing(_) | :competing(_) }

  var problems = List<Problem>(), declared = Set<Text>()
  for at, kind in table.kinds {
    invariant every name: Text {
      declared.has(name) == table.kinds[..at].any(earlier => earlier.name == name)
    }

    invariant problems.is_empty() == are_distinct(table.kinds[..at])

    if not declared.add(kind.name) { problems.push(:repeated_kind(kind.name)) }
    problems.append(repeated_branches(kind))
  }

  for at, rule in table.rules {
    invariant problems.is_empty()
      == (are_distinct(table.kinds)
        and every earlier in table.rules[..at] { is_on_declared_kind(earlier, table) })

    if rule.pattern is :kind(kind) and not declared.has(kind) {
      problems.push(:unknown_kind(Case { state: rule.state, kind }))
    }
  }

  problems
}

fn repeated_branches(kind: Kind) -> List<Problem> {
  claim result.is_empty() == kind.branches.all_distinct(branch => branch)
  claim every problem in result { problem is :repeated_branch(_, _) }

  var problems = List<Problem>(), branches = Set<Text>()
  for at, branch in kind.branches {
    invariant every name: Text { branches.has(name) == kind.branches[..at].has(name) }

    if not branches.add(branch) { problems.push(:repeated_branch(kind.name, branch)) }
  }

  problems
}

fn rule_problems(table: Table, states: [Text]) -> List<Problem> {
  proved require every state in states { table.mentions(state) }
  claim result.is_empty() == every state in states {
    every kind in table.kinds { is_sound_case(table, state, kind) }
  }

  claim every state in states {
    every kind in table.kinds { reports_gap(result, table, state, kind.name) }
  }

  claim every problem in result { is_no_false_gap(problem, table) }

  index = RuleIndex.new(table.rules)
  var problems = List<Problem>()
  for state in states {
    for kind in table.kinds {
      problems.append(case_problems(state, kind, index.matching(state, kind.name)))
    }
  }

  problems
}

fn case_problems(state: Text, kind: Kind, rules: [Rule]) -> List<Problem> {
  claim result.is_empty() == (rules.size == 1 and has_branches_for(kind, rules[0].output))

  spec gap = Case { state, kind: kind.name }
  claim rules.size != 0 or result.has(:missing(gap))
  claim rules.size <= 1 or result.has(:competing(gap))
  claim every problem in result {
    problem is :unknown_branch(_, _)
      or (problem == :missing(gap) and rules.size == 0)
      or (problem == :competing(gap) and rules.size > 1)
  }

  var unknown = Set<Text>()
  for rule in rules { add_unknown_branches(rule.output, kind, edit unknown) }

  case = Case { state, kind: kind.name }
  gaps: List<Problem> = match rules.size {
    0 => [:missing(case)]
    1 => []
    else => [:competing(case)]
  }

  gaps + unknown.keys().map(branch => Problem.unknown_branch(case, branch))
}

fn add_unknown_branches(outputs: [Output], kind: Kind, edit unknown: Set<Text>) {
  claim unknown.is_empty() == ((old unknown).is_empty() and has_branches_for(kind, outputs))

  for output in outputs {
    spec was_empty = unknown.is_empty()
    match output {
      :node(node) => for number, branch in node.branches {
        invariant unknown.is_empty()
          == (was_empty
            and every earlier in node.branches[..number] { has_branches_for(kind, earlier) })

        add_unknown_branches(branch, kind, edit unknown)
      }
      :call(call) => if not kind.branches.has(call.branch) { unknown.add(call.branch) }
      :call_all(_) | :rebuild(_) => {}
    }
  }
}

// Whether a table has none of the problems.
pub spec fn is_sound(table: Table) -> Bool {
  has_sound_declarations(table) and every state: Text {
    if table.mentions(state) {
      every kind in table.kinds { is_sound_case(table, state, kind) }
    }
  }
}

pub spec fn has_sound_declarations(table: Table) -> Bool {
  are_distinct(table.kinds) and every rule in table.rules { is_on_declared_kind(rule, table) }
}

// Whether no two kinds have the same name, and nor do two branches of one kind.
pub spec fn are_distinct(kinds: [Kind]) -> Bool {
  kinds.all_distinct(kind => kind.name)
    and every kind in kinds { kind.branches.all_distinct(branch => branch) }
}

spec fn is_on_declared_kind(rule: Rule, table: Table) -> Bool {
  if rule.pattern is :kind(name) { table.kinds.any(kind => kind.name == name) } else { true }
}

pub spec fn is_sound_case(table: Table, state: Text, kind: Kind) -> Bool {
  rules = matching_rules(table.rules, state, kind.name)
  rules.size == 1 and has_branches_for(kind, rules[0].output)
}

// Whether this kind has each branch that the outputs call a state on.
pub spec fn has_branches_for(kind: Kind, outputs: [Output]) -> Bool {
  every output in outputs {
    match output {
      :node(node) => every branch in node.branches { has_branches_for(kind, branch) }
      :call(call) => kind.branches.has(call.branch)
      :call_all(_) | :rebuild(_) => true
    }
  }
}

// Whether the problems name each case that has no rule or several, and none falsely.
pub spec fn names_just_the_gaps(problems: [Problem], table: Table) -> Bool {
  (every problem in problems { is_no_false_gap(problem, table) }) and every state: Text {
    if table.mentions(state) {
      every kind in table.kinds { reports_gap(problems, table, state, kind.name) }
    }
  }
}

// Whether the problems name this state and kind, if they have no rule or several.
spec fn reports_gap(problems: [Problem], table: Table, state: Text, kind: Text) -> Bool {
  count = matching_rules(table.rules, state, kind).size
  count == 1
    or problems.has(
      if count == 0 { :missing(Case { state, kind }) } else { :competing(Case { state, kind }) }
    )
}

spec fn is_no_false_gap(problem: Problem, table: Table) -> Bool {
  match problem {
    :missing(case) =>
      is_case_of(table, case) and matching_rules(table.rules, case.state, case.kind).size == 0
    :competing(case) =>
      is_case_of(table, case) and matching_rules(table.rules, case.state, case.kind).size > 1
    :unknown_kind(_) | :unknown_branch(_, _) | :repeated_kind(_) | :repeated_branch(_, _) => true
  }
}

spec fn is_case_of(table: Table, case: Case) -> Bool {
  table.mentions(case.state) and table.kinds.any(kind => kind.name == case.kind)
}
