// Points out the rules that don't use each branch exactly once.
import ./machine { Machine, Piece, State, calls_in }
import ./meaning { calls_on }

// A branch of the node that one rule matches.
pub data Site { state: Text, kind: Text, branch: Text }

pub type Finding =
  // The rule translates the branch this many times, which compounds if such nodes are nested.
  | copies(Site, Int)
  // Nothing in the branch reaches the output.
  | discards(Site)

Finding is Shown {
  fn text(self) -> Text {
    match self {
      :copies(site, times) =>
        "state {site.state} on kind {site.kind} copies branch {site.branch} ({times} calls)"
      :discards(site) => "state {site.state} on kind {site.kind} discards branch {site.branch}"
    }
  }
}

pub fn findings(machine: Machine) -> List<Finding> {
  claim are_findings_of(machine, result)

  machine.states.flat_map(state => state_findings(state, machine.kinds))
}

fn state_findings(state: State, kinds: Map<Text, List<Text>>) -> List<Finding> {
  claim every finding: Finding { result.has(finding) == is_about_state(finding, state, kinds) }

  var found = List<Finding>()
  for at, choice in state.choices {
    found.append(rule_findings(state.name, kinds.key_at(at), kinds.value_at(at), choice.rules[0]))
  }

  found
}

fn rule_findings(state: Text, kind: Text, branches: [Text], rule: [Piece]) -> List<Finding> {
  claim every finding: Finding {
    result.has(finding) == is_about_rule(finding, state, kind, branches, rule)
  }

  calls = calls_in(rule)
  var found = List<Finding>()
  for number, branch in branches {
    times = calls.count(call => call.branch == number)
    if times == 1 { continue }
    site = Site { state, kind, branch }
    found.push(if times == 0 { :discards(site) } else { :copies(site, times) })
  }

  found
}

// Whether these name each branch that a rule doesn't call on exactly once, and no other.
pub spec fn are_findings_of(machine: Machine, found: [Finding]) -> Bool {
  every finding: Finding {
    found.has(finding)
      == any state in machine.states { is_about_state(finding, state, machine.kinds) }
  }
}

spec fn is_about_state(finding: Finding, state: State, kinds: Map<Text, List<Text>>) -> Bool {
  any at in 0..min(state.choices.size, kinds.size) {
    is_about_rule(
      finding,
      state.name,
      kinds.key_at(at),
      kinds.value_at(at),
      state.choices[at].rules[0],
    )
  }
}

spec fn is_about_rule(
  finding: Finding,
  state: Text,
  kind: Text,
  branches: [Text],
  rule: [Piece],
) -> Bool {
  any number, branch in branches {
    describes(finding, Site { state, kind, branch }, calls_on(rule, number))
  }
}

spec fn describes(finding: Finding, site: Site, calls: Int) -> Bool {
  match finding {
    :copies(named, times) => named == site and times == calls and calls > 1
    :discards(named) => named == site and calls == 0
  }
}
