// Fuses two machines into one, by running the second on the first's rules in place of its output.
//
// A fused state is a pair of states, and gives what the second would make of the first's output.
// Where the second meets a node that a rule of the first builds, its own rule is applied there and
// then. Where it meets a call, whose output isn't known yet, that becomes a call of the pair.
import ./machine { Build, Call, Machine, Misfit, Piece, State }
import ./table { Label }

data Pair { first: Size, second: Size }

// The pairs that have been called so far. A pair's position is its number in the fused machine.
type Pairs = Map<Pair, ()>

// Only the pairs that the start leads to are made. It fails if some input would make the first
// machine give a node that the second reaches and has no rule for.
pub fn fuse(first: Machine, second: Machine) -> Machine fails Misfit {
  var pairs = Pairs(), states = List<State>(), names = Set<Text>()
  pairs[Pair { first: 0, second: 0 }] = ()
  while states.size < pairs.size {
    pair = pairs.key_at(states.size)
    var rules = List<List<Piece>>()
    for rule in first.states[pair.first].rules {
      rules.push(translate(second, pair.second, rule, edit pairs))
    }

    name = "{first.states[pair.first].name}/{second.states[pair.second].name}"
    states.push(State { name: reserve_name(name, edit names), rules })
  }

  Machine { kinds: first.kinds, states }
}

// Returns what a state of the second machine makes of part of a rule of the first.
fn translate(second: Machine, state: Size, pieces: [Piece], edit pairs: Pairs) -> List<Piece> {
  var out = List<Piece>()
  for piece in pieces {
    match piece {
      :call(call) => {
        number = pairs.position_or_insert(Pair { first: call.state, second: state }, ())
        out.push(:call(Call { state: number, branch: call.branch }))
      }
      :build(build) => {
        rule = second.rule(state, build.kind, build.branches.size)
        out.append(fill(second, rule, build, edit pairs))
      }
    }
  }

  out
}

// Returns what part of a rule of the second machine gives, when it matches a node that the first
// builds.
fn fill(second: Machine, pieces: [Piece], matched: Build, edit pairs: Pairs) -> List<Piece> {
  var out = List<Piece>()
  for piece in pieces {
    match piece {
      :call(call) =>
        out.append(translate(second, call.state, matched.branches[call.branch], edit pairs))
      :build(build) => {
        var branches = List<List<Piece>>()
        for branch in build.branches { branches.push(fill(second, branch, matched, edit pairs)) }
        label: Label = if build.label is :matched { matched.label } else { build.label }
        out.push(:build(Build { kind: build.kind, label, branches }))
      }
    }
  }

  out
}

// Two pairs can have the same joined name, as "a/b" with "c" and "a" with "b/c" do.
fn reserve_name(wanted: Text, edit taken: Set<Text>) -> Text {
  var name = wanted, attempt = 1
  while not taken.add(name) {
    attempt += 1
    name = "{wanted}.{attempt}"
  }

  name
}
