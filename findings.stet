// Points out the rules that don't use each branch exactly once.
import ./machine { Choice, Machine, Piece, State, calls_in }
import ./shape { calls_on }
import ./table { Case, Kind }
import ./wording { describe_kind }

// A branch of the node that one rule matches. It has a text if the rule is for just that one.
pub data Site { state: Text, kind: Text, text: Text? = none, branch: Text }

pub type Finding =
  // The rule translates the branch this many times, which compounds if such nodes are nested.
  | copies(Site, Int)
  // Nothing in the branch reaches the output.
  | discards(Site)

Finding is Shown {
  fn text(self) -> Text {
    match self {
      :copies(Site { state, kind, text, branch }, times) =>
        "state {state} on kind {describe_kind(kind, text)} copies branch {branch} ({times} calls)"
      :discards(Site { state, kind, text, branch }) =>
        "state {state} on kind {describe_kind(kind, text)} discards branch {branch}"
    }
  }
}

pub fn findings(machine: Machine) -> List<Finding> {
  claim are_findings_of(machine, result)

  machine.states.flat_map(state => state_findings(state, machine.kinds))
}

fn state_findings(state: State, kinds: Map<Text, Kind>) -> List<Finding> {
  claim every finding: Finding { result.has(finding) == is_about_state(finding, state, kinds) }

  var found = List<Finding>()
  for at, choice in state.choices {
    found.append(choice_findings(state.name, kinds.value_at(at), choice))
  }

  found
}

fn choice_findings(state: Text, kind: Kind, choice: Choice) -> List<Finding> {
  claim every finding: Finding {
    result.has(finding) == is_about_choice(finding, state, kind, choice)
  }

  var found = List<Finding>()
  for at, rule in choice.rules {
    text = choice.texts.key_at(at)
    found.append(rule_findings(Case { state, kind: kind.name, text }, kind.branches, rule))
  }

  if choice.other is some(rule) {
    found.append(rule_findings(Case { state, kind: kind.name }, kind.branches, rule))
  }

  found
}

fn rule_findings(case: Case, branches: [Text], rule: [Piece]) -> List<Finding> {
  claim every finding: Finding {
    result.has(finding) == is_about_rule(finding, case, branches, rule)
  }

  calls = calls_in(rule)
  var found = List<Finding>()
  for number, branch in branches {
    times = calls.count(call => call.branch == number)
    if times == 1 { continue }
    site = Site { state: case.state, kind: case.kind, text: case.text, branch }
    found.push(if times == 0 { :discards(site) } else { :copies(site, times) })
  }

  found
}

// Whether these name each branch that a rule doesn't call on exactly once, and no other.
pub spec fn are_findings_of(machine: Machine, found: [Finding]) -> Bool {
  every finding: Finding {
    found.has(finding)
      == any state in machine.states { is_about_state(finding, state, machine.kinds) }
  }
}

spec fn is_about_state(finding: Finding, state: State, kinds: Map<Text, Kind>) -> Bool {
  any at in 0..min(state.choices.size, kinds.size) {
    is_about_choice(finding, state.name, kinds.value_at(at), state.choices[at])
  }
}

spec fn is_about_choice(finding: Finding, state: Text, kind: Kind, choice: Choice) -> Bool {
  (any at, rule in choice.rules {
    text = choice.texts.key_at(at)
    is_about_rule(finding, Case { state, kind: kind.name, text }, kind.branches, rule)
  })
    or (choice.other is some(rule)
      and is_about_rule(finding, Case { state, kind: kind.name }, kind.branches, rule))
}

spec fn is_about_rule(finding: Finding, case: Case, branches: [Text], rule: [Piece]) -> Bool {
  any number, branch in branches {
    site = Site { state: case.state, kind: case.kind, text: case.text, branch }
    is_about_site(finding, site, calls_on(rule, number))
  }
}

spec fn is_about_site(finding: Finding, site: Site, calls: Int) -> Bool {
  match finding {
    :copies(named, times) => named == site and times == calls and calls > 1
    :discards(named) => named == site and calls == 0
  }
}
