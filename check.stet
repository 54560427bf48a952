// Finds what would keep a table from giving exactly one translation of every tree.
import ./notation/tokens { describe_kind }
import ./table { Kind, Output, Rule, RuleIndex, Table, cases, has_case, matching_rules }

// A cell of a table. With no text, it's for the kind's texts that have no cell of their own.
pub data Case { state: Text, kind: Text, text: Text? = none }

fn Case.subject(self) -> Text { describe_kind(@kind, @text) }

pub type Problem =
  // No rule matches.
  | missing(Case)
  // Several rules match. It doesn't help if they have the same output.
  | competing(Case)
  // A rule names a kind that the table doesn't declare.
  | unknown_kind(Case)
  // A rule calls a state on this branch, which the kind doesn't have.
  | unknown_branch(Case, Text)
  // This kind is declared again.
  | repeated_kind(Text)
  // This kind has a second branch of this name.
  | repeated_branch(Text, Text)
  // A rule names a text that its kind's list lacks.
  | unlisted_text(Case)
  // This kind lists this text again.
  | repeated_text(Text, Text)

Problem is Shown {
  fn text(self) -> Text {
    match self {
      :missing(case) => "state {case.state} has no rule for kind {case.subject()}"
      :competing(case) => "state {case.state} has competing rules for kind {case.subject()}"
      :unknown_kind(case) => "state {case.state} has a rule for undeclared kind {case.subject()}"
      :unknown_branch(case, branch) =>
        "state {case.state} calls branch {branch}, which kind {case.subject()} doesn't have"
      :repeated_kind(kind) => "kind {kind} is declared more than once"
      :repeated_branch(kind, branch) => "kind {kind} has more than one branch named {branch}"
      :unlisted_text(case) =>
        "state {case.state} has a rule for kind {case.subject()}, which isn't listed"
      :repeated_text(kind, text) => "kind {describe_kind(kind, text)} is listed more than once"
    }
  }
}

// All that's wrong with a table.
pub data Refused { problems: List<Problem> }

Refused is Shown {
  fn text(self) -> Text { @problems.map(problem => "{problem}").join("; ") }
}

pub fn check(table: Table) fails Refused {
  claim succeeds == is_sound(table)
  claim if fails Refused(refused) { is_right_refusal(refused.problems, table) }

  problems = declaration_problems(table) + rule_problems(table, table.states())
  if not problems.is_empty() { fail Refused { problems } }
}

fn declaration_problems(table: Table) -> List<Problem> {
  claim result.is_empty() == has_sound_declarations(table)
  claim every problem in result { problem is not :missing(_) | :competing(_) }

  // For each kind so far, the texts that it lists.
  var problems = List<Problem>(), declared = Map<Text, Set<Text>>()
  for at, kind in table.kinds {
    invariant every name: Text {
      declared.has(name) == table.kinds[..at].any(earlier => earlier.name == name)
    }

    invariant problems.is_empty() == are_distinct(table.kinds[..at])
    invariant if problems.is_empty() {
      every earlier in table.kinds[..at] { has_list_of(declared, earlier) }
    }

    if declared.has(kind.name) { problems.push(:repeated_kind(kind.name)) }
    declared[kind.name] = Set.of(kind.texts)
    problems.extend(repeats(kind.texts).map(text => Problem.repeated_text(kind.name, text)))
    problems.extend(
      repeats(kind.branches).map(branch => Problem.repeated_branch(kind.name, branch))
    )
  }

  for at, rule in table.rules {
    invariant problems.is_empty()
      == (are_distinct(table.kinds)
        and every earlier in table.rules[..at] { is_on_declared_kind(earlier, table) })

    case = named_case(rule) else continue
    match declared.get(case.kind) {
      none => problems.push(:unknown_kind(case))
      some(listed) => if case.text is some(text)
          and not listed.is_empty()
          and not listed.has(text) {
        problems.push(:unlisted_text(case))
      }
    }
  }

  problems
}

spec fn has_list_of(declared: Map<Text, Set<Text>>, kind: Kind) -> Bool {
  declared.get(kind.name) is some(listed)
    and listed.is_empty() == kind.texts.is_empty()
    and every text: Text { listed.has(text) == kind.texts.has(text) }
}

fn named_case(rule: Rule) -> Case? {
  match rule.pattern {
    :text(kind, text) => Case { state: rule.state, kind, text }
    :kind(kind) => Case { state: rule.state, kind }
    :otherwise => none
  }
}

// Returns each item that's the same as an earlier one.
fn repeats(items: [Text]) -> List<Text> {
  claim result.is_empty() == items.all_distinct(item => item)

  var repeated = List<Text>(), seen = Set<Text>()
  for at, item in items {
    invariant every other: Text { seen.has(other) == items[..at].has(other) }

    if not seen.add(item) { repeated.push(item) }
  }

  repeated
}

fn rule_problems(table: Table, states: [Text]) -> List<Problem> {
  proved require every state in states { table.mentions(state) }
  claim result.is_empty() == every state in states {
    every kind in table.kinds { has_sound_cases(table.rules, state, kind) }
  }

  claim every state in states {
    every kind in table.kinds { reports_gaps(result, table.rules, state, kind) }
  }

  claim every problem in result { is_true(problem, table) }

  index = RuleIndex.new(table.rules)
  var problems = List<Problem>()
  for state in states {
    for kind in table.kinds { problems.append(kind_problems(index, state, kind)) }
  }

  problems
}

fn kind_problems(index: RuleIndex, state: Text, kind: Kind) -> List<Problem> {
  claim result.is_empty() == has_sound_cases(index.rules, state, kind)
  claim reports_gaps(result, index.rules, state, kind)
  claim every problem in result {
    if problem is :missing(case) | :competing(case) {
      case.state == state
        and case.kind == kind.name
        and has_case(index.rules, state, kind, case.text)
        and if problem is :missing(_) {
          rule_count(index.rules, case) == 0
        } else {
          rule_count(index.rules, case) > 1
        }
    }
  }

  texts = cases(index.texts(state, kind), kind)
  var problems = List<Problem>()
  for at, text in texts {
    invariant problems.is_empty()
      == every earlier in texts[..at] { is_sound_case(index.rules, state, kind, earlier) }
    invariant every earlier in texts[..at] {
      reports_gap(problems, index.rules, Case { state, kind: kind.name, text: earlier })
    }

    problems.append(case_problems(state, kind, text, index.matching(state, kind.name, text)))
  }

  problems
}

fn case_problems(state: Text, kind: Kind, text: Text?, rules: [Rule]) -> List<Problem> {
  claim result.is_empty() == (rules.size == 1 and has_branches_for(kind, rules[0].output))

  spec gap = Case { state, kind: kind.name, text }
  claim rules.size != 0 or result.has(:missing(gap))
  claim rules.size <= 1 or result.has(:competing(gap))
  claim every problem in result {
    problem is :unknown_branch(_, _)
      or (problem == :missing(gap) and rules.size == 0)
      or (problem == :competing(gap) and rules.size > 1)
  }

  var unknown = Set<Text>()
  for rule in rules { add_unknown_branches(rule.output, kind, edit unknown) }

  case = Case { state, kind: kind.name, text }
  gaps: List<Problem> = match rules.size {
    0 => [:missing(case)]
    1 => []
    else => [:competing(case)]
  }

  gaps + unknown.keys().map(branch => Problem.unknown_branch(case, branch))
}

fn add_unknown_branches(outputs: [Output], kind: Kind, edit unknown: Set<Text>) {
  claim unknown.is_empty() == ((old unknown).is_empty() and has_branches_for(kind, outputs))

  for output in outputs {
    spec was_empty = unknown.is_empty()
    match output {
      :node(node) => for number, branch in node.branches {
        invariant unknown.is_empty()
          == (was_empty
            and every earlier in node.branches[..number] { has_branches_for(kind, earlier) })

        add_unknown_branches(branch, kind, edit unknown)
      }
      :call(call) => if not kind.branches.has(call.branch) { unknown.add(call.branch) }
      :call_all(_) | :rebuild(_) => {}
    }
  }
}

// Whether a table has none of the problems.
pub spec fn is_sound(table: Table) -> Bool {
  has_sound_declarations(table) and every state: Text {
    if table.mentions(state) {
      every kind in table.kinds { has_sound_cases(table.rules, state, kind) }
    }
  }
}

pub spec fn has_sound_declarations(table: Table) -> Bool {
  are_distinct(table.kinds) and every rule in table.rules { is_on_declared_kind(rule, table) }
}

// Whether no two kinds have the same name, and no kind repeats a text or a branch.
pub spec fn are_distinct(kinds: [Kind]) -> Bool {
  kinds.all_distinct(kind => kind.name) and every kind in kinds {
    kind.texts.all_distinct(text => text) and kind.branches.all_distinct(branch => branch)
  }
}

spec fn is_on_declared_kind(rule: Rule, table: Table) -> Bool {
  match rule.pattern {
    :text(name, text) => table.kinds.any(kind => kind.name == name and kind.allows(text))
    :kind(name) => table.kinds.any(kind => kind.name == name)
    :otherwise => true
  }
}

pub spec fn has_sound_cases(rules: [Rule], state: Text, kind: Kind) -> Bool {
  every text: Text? {
    if has_case(rules, state, kind, text) { is_sound_case(rules, state, kind, text) }
  }
}

pub spec fn is_sound_case(rules: [Rule], state: Text, kind: Kind, text: Text?) -> Bool {
  matching = matching_rules(rules, state, kind.name, text)
  matching.size == 1 and has_branches_for(kind, matching[0].output)
}

// Whether this kind has each branch that the outputs call a state on.
pub spec fn has_branches_for(kind: Kind, outputs: [Output]) -> Bool {
  every output in outputs {
    match output {
      :node(node) => every branch in node.branches { has_branches_for(kind, branch) }
      :call(call) => kind.branches.has(call.branch)
      :call_all(_) | :rebuild(_) => true
    }
  }
}

// Whether each problem is true and is listed once, and they name each case that has no rule or
// several.
pub spec fn is_right_refusal(problems: [Problem], table: Table) -> Bool {
  problems.all_distinct(problem => problem) and (every problem in problems { is_true(problem, table) }) and every state: Text {
    if table.mentions(state) {
      every kind in table.kinds { reports_gaps(problems, table.rules, state, kind) }
    }
  }
}

spec fn reports_gaps(problems: [Problem], rules: [Rule], state: Text, kind: Kind) -> Bool {
  every text: Text? {
    if has_case(rules, state, kind, text) {
      reports_gap(problems, rules, Case { state, kind: kind.name, text })
    }
  }
}

// Whether the problems name this case, if it has no rule or several.
spec fn reports_gap(problems: [Problem], rules: [Rule], case: Case) -> Bool {
  count = rule_count(rules, case)
  count == 1 or problems.has(if count == 0 { :missing(case) } else { :competing(case) })
}

spec fn is_true(problem: Problem, table: Table) -> Bool {
  match problem {
    :missing(case) => is_case_of(table, case) and rule_count(table.rules, case) == 0
    :competing(case) => is_case_of(table, case) and rule_count(table.rules, case) > 1
    :unknown_kind(case) => has_own_rule(table, case)
      and not table.kinds.any(kind => kind.name == case.kind)
    :unlisted_text(case) => has_own_rule(table, case)
      and table.kinds.any(kind => kind.name == case.kind)
      and case.text is some(text)
      and not allows_text(table.kinds, case.kind, text)
    :unknown_branch(case, branch) => is_case_of(table, case)
      and (any rule in matching_rules(table.rules, case.state, case.kind, case.text) { calls_branch(rule.output, branch) })
      and not has_branch(table.kinds, case.kind, branch)
    :repeated_kind(name) => table.kinds.count(kind => kind.name == name) > 1
    :repeated_branch(name, branch) => any kind in table.kinds { kind.name == name and is_repeated(kind.branches, branch) }
    :repeated_text(name, text) => any kind in table.kinds { kind.name == name and is_repeated(kind.texts, text) }
  }
}

// Whether the state has a rule that names just this kind, and this text if there is one.
spec fn has_own_rule(table: Table, case: Case) -> Bool {
  any rule in table.rules {
    rule.state == case.state and match rule.pattern {
      :text(kind, text) => kind == case.kind and case.text == text
      :kind(kind) => kind == case.kind and case.text is none
      :otherwise => false
    }
  }
}

// Whether any declaration of this kind allows the text.
spec fn allows_text(kinds: [Kind], name: Text, text: Text) -> Bool {
  kinds.any(kind => kind.name == name and kind.allows(text))
}

// Whether any declaration of this kind has the branch.
spec fn has_branch(kinds: [Kind], name: Text, branch: Text) -> Bool {
  kinds.any(kind => kind.name == name and kind.branches.has(branch))
}

spec fn calls_branch(outputs: [Output], name: Text) -> Bool {
  any output in outputs {
    match output {
      :node(node) => any branch in node.branches { calls_branch(branch, name) }
      :call(call) => call.branch == name
      :call_all(_) | :rebuild(_) => false
    }
  }
}

spec fn is_repeated(items: [Text], item: Text) -> Bool { items.count(other => other == item) > 1 }

spec fn rule_count(rules: [Rule], case: Case) -> Int {
  matching_rules(rules, case.state, case.kind, case.text).size
}

spec fn is_case_of(table: Table, case: Case) -> Bool {
  table.mentions(case.state) and any kind in table.kinds {
    kind.name == case.kind and has_case(table.rules, case.state, kind, case.text)
  }
}
