// What a machine's rules cover and call, defined for the claims. None of this is compiled.
import ./machine { Call, Choice, Machine, Piece }
import ./meaning { Term, fits, translated }
import ./table { Kind }

// Whether part of a rule makes this call, perhaps inside a node that it builds.
pub spec fn has_call(pieces: [Piece], call: Call) -> Bool {
  any piece in pieces {
    match piece {
      :build(build) => any branch in build.branches { has_call(branch, call) }
      :call(made) => made == call
    }
  }
}

// Whether any of a choice's rules makes this call.
pub spec fn choice_calls(choice: Choice, call: Call) -> Bool {
  (any rule in choice.rules { has_call(rule, call) })
    or (choice.other is some(rule) and has_call(rule, call))
}

// How many calls part of a rule makes on this branch.
pub spec fn calls_on(pieces: [Piece], branch: Int) -> Int {
  pieces.sum(piece => match piece {
    :build(build) => build.branches.sum(inner => calls_on(inner, branch))
    :call(call) => if call.branch == branch { 1 } else { 0 }
  })
}

// Whether each call is on one of the first `count` branches.
pub spec fn calls_within(pieces: [Piece], count: Int) -> Bool {
  every call: Call {
    if has_call(pieces, call) { call.branch < count }
  }
}

// The same, for all of a choice's rules.
pub spec fn all_calls_within(choice: Choice, count: Int) -> Bool {
  (every rule in choice.rules { calls_within(rule, count) })
    and calls_within(choice.other else [], count)
}

// Whether each call is to a state that exists, on one of this many branches.
pub spec fn calls_exist(machine: Machine, pieces: [Piece], branches: Int) -> Bool {
  every call: Call {
    if has_call(pieces, call) { call.state < machine.states.size and call.branch < branches }
  }
}

// Whether a state has a rule for just this kind and text.
pub spec fn tests(machine: Machine, state: Int, kind: Text, text: Text) -> Bool {
  machine.kinds.position(kind) is some(at)
    and 0 <= state < machine.states.size
    and at < machine.states[state].choices.size
    and machine.states[state].choices[at].texts.has(text)
}

// Whether there's a rule for just the texts that the kind allows, which only calls on its branches.
pub spec fn covers_kind(choice: Choice, kind: Kind) -> Bool {
  all_calls_within(choice, kind.branches.size)
    and if kind.texts.is_empty() {
      choice.other is not none
    } else {
      choice.other is none
        and (every text in kind.texts { choice.texts.has(text) })
        and every text in choice.texts { kind.texts.has(text) }
    }
}

pub spec fn covers_kinds(choices: [Choice], kinds: Map<Text, Kind>) -> Bool {
  choices.size == kinds.size
    and every at in 0..choices.size { covers_kind(choices[at], kinds.value_at(at)) }
}

pub spec fn is_complete(machine: Machine) -> Bool {
  machine.states.size > 0
    and every state in machine.states { covers_kinds(state.choices, machine.kinds) }
}

// Whether this state gives something for some input of the kinds that the machine declares.
pub spec fn can_build(machine: Machine, state: Int) -> Bool {
  any nodes: List<Term> {
    fits(machine.kinds, nodes) and translated(machine, state, nodes).size > 0
  }
}

pub spec fn calls_only_builders(machine: Machine) -> Bool {
  every state in machine.states {
    every choice in state.choices {
      every call: Call {
        if choice_calls(choice, call) {
          call.state < machine.states.size and can_build(machine, call.state)
        }
      }
    }
  }
}

pub spec fn is_runnable(machine: Machine) -> Bool {
  is_complete(machine) and calls_only_builders(machine)
}
