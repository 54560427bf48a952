// Removes the states that can't add anything to a machine's output.
import graph { Graph }
import ./machine { Build, Call, Choice, Machine, Piece, State }
import ./meaning { Term, calls_run, filled, rule_for, runs_on, size_of, size_of_all, translated }
import ./productive {
  are_quiet, callees, covers_builders, productive_states, silent_states_give_nothing,
}
import ./shape { calls_only_builders, can_build, has_call, is_complete }

part proofs/trim

pub type Removal =
  // No chain of calls leads to this state from the start.
  | unreachable(Text)
  // This state builds nothing on any input, so calling it would visit a branch for no reason.
  | silent(Text)

Removal is Shown {
  fn text(self) -> Text {
    match self {
      :unreachable(state) => "state {state} was removed, since it's unreachable"
      :silent(state) => "state {state} was removed, since it never builds a node"
    }
  }
}

pub data Trimmed { machine: Machine, removals: List<Removal> }

// For each of the original states, whether it can ever build a node, and its new number if it
// stays.
data Plan { is_productive: List<Bool>, numbers: List<Size?> }

pub fn trim(machine: Machine) -> Trimmed {
  proved require is_complete(machine)
  claim is_complete(result.machine)
  claim calls_only_builders(result.machine)
  claim identical(result.machine.kinds, machine.kinds)
  claim every nodes: List<Term> {
    translated(result.machine, 0, nodes) == translated(machine, 0, nodes)
  }

  claim every nodes: List<Term> {
    runs_on(result.machine, 0, nodes) or not runs_on(machine, 0, nodes)
  }

  called = machine.states.map(callees)
  calls = Graph.of_lists(called)
  is_reached = calls.reached([0])  // allow(slow-guard): the list has one item.
  is_productive = productive_states(machine, called)

  // The start state stays even if it's silent, but calls to it are then dropped like any others.
  var kept: List<Size> = [0], numbers: List<Size?> = [0], removals = List<Removal>()
  for state in 1..machine.states.size {
    invariant numbers.size == state and numbers[0] == 0
    invariant every earlier in 0..state {
      if numbers[earlier] is some(number) { number < kept.size and kept[number] == earlier }
    }

    if is_reached[state] and is_productive[state] {
      numbers.push(kept.size)
      kept.push(state)
    } else {
      name = machine.states[state].name
      numbers.push(none)
      removals.push(if is_reached[state] { :silent(name) } else { :unreachable(name) })
    }
  }

  plan = Plan { is_productive, numbers }
  trimmed = Machine { kinds: machine.kinds, states: plan.states(machine, kept) }
  prove every nodes: List<Term> {
    translated(trimmed, 0, nodes) == translated(machine, 0, nodes)
      and (runs_on(trimmed, 0, nodes) or not runs_on(machine, 0, nodes))
  } by {
    kept_states_agree(plan, machine, trimmed, nodes)
  }

  proof kept_states_build(plan, machine, trimmed)
  Trimmed { machine: trimmed, removals }
}

fn Plan.states(self, machine: Machine, kept: [Size]) -> List<State> {
  claim result.size == kept.size
  claim every at in 0..kept.size {
    kept[at] < machine.states.size
      and are_renumbered(self, result[at].choices, machine.states[kept[at]].choices)
  }

  var states = List<State>()
  for number in kept {
    state = machine.states[number]
    states.push(State { name: state.name, choices: @renumber_choices(state.choices) })
  }

  states
}

fn Plan.renumber_choices(self, choices: [Choice]) -> List<Choice> {
  claim are_renumbered(self, result, choices)

  choices.map(choice => Choice {
    texts: choice.texts,
    rules: @renumber_each(choice.rules),
    other: choice.other.map(rule => @renumber(rule)),
  })
}

fn Plan.renumber_each(self, lists: [List<Piece>]) -> List<List<Piece>> {
  claim each_stands_for(self, result, lists)
  claim each_keeps_calls(self, result, lists)

  var out = List<List<Piece>>()
  for pieces in lists { out.push(@renumber(pieces)) }

  out
}

// Gives each call its state's new number, and drops the calls to silent states.
fn Plan.renumber(self, pieces: [Piece]) -> List<Piece> {
  claim stands_for(self, result, pieces)
  claim keeps_calls(self, result, pieces)

  var out = List<Piece>()
  for piece in pieces {
    match piece {
      :call(call) if not @is_productive[call.state] => {}
      :call(call) => {
        state = @numbers[call.state] else panic("what a reachable state calls is reachable")
        out.push(:call(Call { state, branch: call.branch }))
      }
      :build(build) => {
        branches = @renumber_each(build.branches)
        out.push(:build(Build { kind: build.kind, label: build.label, branches }))
      }
    }
  }

  out
}
