// Points out the rules that don't use each branch exactly once.
import ./machine { Machine, calls_in }

// A branch of the node that one rule matches.
pub data Site { state: Text, kind: Text, branch: Text }

pub type Finding =
  // The rule translates the branch this many times, which compounds if such nodes are nested.
  | copies(Site, Int)
  // Nothing in the branch reaches the output.
  | discards(Site)

Finding is Shown {
  fn text(self) -> Text {
    match self {
      :copies(site, times) =>
        "state {site.state} on kind {site.kind} copies branch {site.branch} ({times} calls)"
      :discards(site) => "state {site.state} on kind {site.kind} discards branch {site.branch}"
    }
  }
}

pub fn findings(machine: Machine) -> List<Finding> {
  var found = List<Finding>()
  for state in machine.states {
    for at, rule in state.rules {
      calls = calls_in(rule)
      for number, branch in machine.kinds.value_at(at) {
        times = calls.count(call => call.branch == number)
        if times == 1 { continue }
        site = Site { state: state.name, kind: machine.kinds.key_at(at), branch }
        found.push(if times == 0 { :discards(site) } else { :copies(site, times) })
      }
    }
  }

  found
}
