// Removes the states that can't add anything to a machine's output.
import graph { Graph }
import ./machine { Build, Call, Machine, Piece, State, calls_in }

pub type Removal =
  // No chain of calls leads to this state from the start.
  | unreachable(Text)
  // This state builds nothing on any input, so calling it would visit a branch for no reason.
  | silent(Text)

Removal is Shown {
  fn text(self) -> Text {
    match self {
      :unreachable(state) => "state {state} was removed, since it's unreachable"
      :silent(state) => "state {state} was removed, since it never builds a node"
    }
  }
}

pub data Trimmed { machine: Machine, removals: List<Removal> }

pub fn trim(machine: Machine) -> Trimmed {
  calls = Graph.of_lists(machine.states.map(callees))
  is_reached = calls.reached([0])
  is_productive = calls.ancestors(machine.states.map(builds_a_node))

  // The start state stays even if it's silent, but calls to it are then dropped like any others.
  var kept = List<Size>(), numbers = List<Size?>(), removals = List<Removal>()
  for number, state in machine.states {
    is_useful = is_reached[number] and is_productive[number]
    numbers.push(if is_useful { kept.size } else { none })
    if is_useful or number == 0 {
      kept.push(number)
    } else {
      removals.push(if is_reached[number] { :silent(state.name) } else { :unreachable(state.name) })
    }
  }

  states = kept.map(number => State {
    name: machine.states[number].name,
    rules: machine.states[number].rules.map(rule => renumbered(rule, numbers)),
  })

  Trimmed { machine: Machine { kinds: machine.kinds, states }, removals }
}

fn callees(state: State) -> List<Int> {
  state.rules.flat_map(rule => calls_in(rule).map(call => Int(call.state)))
}

fn builds_a_node(state: State) -> Bool {
  state.rules.any(rule => rule.any(piece => piece is :build(_)))
}

// Drops each call to a state that has no new number.
fn renumbered(pieces: [Piece], numbers: [Size?]) -> List<Piece> {
  var out = List<Piece>()
  for piece in pieces {
    match piece {
      :call(call) => if numbers[call.state] is some(state) {
        out.push(:call(Call { state, branch: call.branch }))
      }
      :build(build) => {
        branches = build.branches.map(branch => renumbered(branch, numbers))
        out.push(:build(Build { kind: build.kind, label: build.label, branches }))
      }
    }
  }

  out
}
