// Finds what would keep a table from giving exactly one translation of every tree.
import ./table { Kind, Rule, RuleIndex, Table, each_output, match_count }

// A cell of a table.
pub data Case { state: Text, kind: Text }

pub type Problem =
  // No rule matches.
  | missing(Case)
  // Several rules match. It doesn't help if they have the same output.
  | competing(Case)
  // A rule names a kind that the table doesn't declare.
  | unknown_kind(Case)
  // A rule calls a state on this branch, which the kind doesn't have.
  | unknown_branch(Case, Text)
  // This kind is declared again.
  | repeated_kind(Text)
  // This kind has a second branch of this name.
  | repeated_branch(Text, Text)

Problem is Shown {
  fn text(self) -> Text {
    match self {
      :missing(case) => "state {case.state} has no rule for kind {case.kind}"
      :competing(case) => "state {case.state} has competing rules for kind {case.kind}"
      :unknown_kind(case) => "state {case.state} has a rule for undeclared kind {case.kind}"
      :unknown_branch(case, branch) =>
        "state {case.state} calls branch {branch}, which kind {case.kind} doesn't have"
      :repeated_kind(kind) => "kind {kind} is declared more than once"
      :repeated_branch(kind, branch) => "kind {kind} has more than one branch named {branch}"
    }
  }
}

// All that's wrong with a table.
pub data Refused { problems: List<Problem> }

Refused is Shown {
  fn text(self) -> Text { @problems.map(problem => "{problem}").join("; ") }
}

pub fn check(table: Table) fails Refused {
  claim every state: Text {
    if table.mentions(state) {
      every kind in table.kinds {
        if fails Refused(refused) {
          reports_gap(refused.problems, table, state, kind.name)
        } else {
          match_count(table.rules, state, kind.name) == 1
        }
      }
    }
  }

  claim if fails Refused(refused) {
    every problem in refused.problems { is_no_false_gap(problem, table) }
  }

  problems = declaration_problems(table) + rule_problems(table, table.states())
  if not problems.is_empty() { fail Refused { problems } }
}

fn declaration_problems(table: Table) -> List<Problem> {
  var problems = List<Problem>(), declared = Set<Text>()
  for kind in table.kinds {
    if not declared.add(kind.name) { problems.push(:repeated_kind(kind.name)) }
    var branches = Set<Text>()
    for branch in kind.branches {
      if not branches.add(branch) { problems.push(:repeated_branch(kind.name, branch)) }
    }
  }

  for rule in table.rules {
    if rule.pattern is :kind(kind) and not declared.has(kind) {
      problems.push(:unknown_kind(Case { state: rule.state, kind }))
    }
  }

  problems
}

fn rule_problems(table: Table, states: [Text]) -> List<Problem> {
  claim every state in states {
    every kind in table.kinds { reports_gap(result, table, state, kind.name) }
  }

  claim every problem in result { is_no_false_gap(problem, table) }

  index = RuleIndex.new(table.rules)
  var problems = List<Problem>()
  for state in states {
    for kind in table.kinds {
      problems.append(case_problems(state, kind, index.matching(state, kind.name)))
    }
  }

  problems
}

fn case_problems(state: Text, kind: Kind, rules: [Rule]) -> List<Problem> {
  case = Case { state, kind: kind.name }
  match rules {
    [] => [:missing(case)]
    [rule] => unknown_branches(rule, kind).map(branch => Problem.unknown_branch(case, branch))
    else => [:competing(case)]
  }
}

fn unknown_branches(rule: Rule, kind: Kind) -> List<Text> {
  var unknown = Set<Text>()
  each_output(rule.output, output => {
    if output is :call(call) and not kind.branches.has(call.branch) { unknown.add(call.branch) }
  })

  unknown.keys()
}

// Whether the problems name this state and kind, if they have no rule or several.
spec fn reports_gap(problems: [Problem], table: Table, state: Text, kind: Text) -> Bool {
  count = match_count(table.rules, state, kind)
  count == 1
    or problems.has(
      if count == 0 { :missing(Case { state, kind }) } else { :competing(Case { state, kind }) }
    )
}

spec fn is_no_false_gap(problem: Problem, table: Table) -> Bool {
  match problem {
    :missing(case) => match_count(table.rules, case.state, case.kind) == 0
    :competing(case) => match_count(table.rules, case.state, case.kind) > 1
    :unknown_kind(_) | :unknown_branch(_, _) | :repeated_kind(_) | :repeated_branch(_, _) => true
  }
}
