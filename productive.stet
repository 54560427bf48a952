// Finds the states that build a node on some input.
import graph { Graph }
import ./machine { Call, Choice, Machine, Piece, State }
import ./meaning { Term, chosen, filled, fits, is_declared, rule_for, size_of_all, translated }
import ./proofs/witnesses { holding, other_text }
import ./shape { can_build, choice_calls, has_call, is_complete }

part proofs/productive

// Marks each state that builds a node itself, or calls one that's marked. `called` has each
// state's `callees`.
pub fn productive_states(machine: Machine, called: [List<Int>]) -> List<Bool> {
  proved require is_complete(machine), are_callees(machine, called)
  claim covers_builders(machine, result)
  claim every state in 0..result.size {
    if result[state] { can_build(machine, state) }
  }

  var builders = List<Int>()
  for number, state in machine.states {
    invariant every earlier in 0..number {
      if builds_a_node(machine.states[earlier]) { builders.has(earlier) }
    }

    if builds_a_node(state) { builders.push(number) }
  }

  edges = reversed_calls(called)
  found = search(machine.states.size, edges, builders)
  proof found_states_build(machine, builders, found, found.size)
  var is_productive = List.filled(machine.states.size, false)
  for at, state in found {
    invariant every other in 0..is_productive.size {
      is_productive[other] == found[..at].has(other)
    }

    is_productive[state] = true
  }

  prove every caller in 0..machine.states.size {
    every callee: Int {
      if calls_state(machine.states[caller], callee) {
        edges.has((callee, caller))
          and 0 <= callee < is_productive.size
          and (is_productive[caller] or not is_productive[callee])
      }
    }
  } by {
    prove edges.has((callee, caller))
  }

  proof others_call_each_other(machine, is_productive)
  is_productive
}

fn builds_a_node(state: State) -> Bool { state.choices.any(choice => has_building_rule(choice)) }

fn has_building_rule(choice: Choice) -> Bool {
  choice.rules.any(rule => has_node(rule)) or (choice.other is some(rule) and has_node(rule))
}

fn has_node(rule: [Piece]) -> Bool { rule.any(piece => piece is :build(_)) }

// Returns a pair for each call, of the state that's called and its caller.
fn reversed_calls(called: [List<Int>]) -> List<(Int, Int)> {
  claim every edge: (Int, Int) {
    result.has(edge) == (0 <= edge.1 < called.size and called[edge.1].has(edge.0))
  }

  var edges = List<(Int, Int)>()
  for caller, targets in called {
    for callee in targets { edges.push((callee, caller)) }
  }

  edges
}

// Returns the starts and all that the edges lead to from them, nearest first.
fn search(count: Size, edges: [(Int, Int)], starts: [Int]) -> List<Int> {
  claim every edge in edges { 0 <= edge.0 < count }
  claim every start in starts { result.has(start) }
  claim every edge in edges {
    if result.has(edge.0) { result.has(edge.1) }
  }

  claim every at, node in result {
    starts.has(node) or any earlier in 0..at { edges.has((result[earlier], node)) }
  }

  calls = Graph.from_edges(count, edges) else panic("each call is to a state that exists")

  // allow(slow-guard): it's one pass over the starts, which the search visits anyway.
  calls.reachable(starts).map(node => Int(node))
}

pub fn callees(state: State) -> List<Int> {
  claim every callee: Int { result.has(callee) == calls_state(state, callee) }

  state.choices.flat_map(choice => choice.calls().map(call => Int(call.state)))
}

pub spec fn calls_state(state: State, callee: Int) -> Bool {
  any choice in state.choices {
    any call: Call { choice_calls(choice, call) and call.state == callee }
  }
}

spec fn are_callees(machine: Machine, called: [List<Int>]) -> Bool {
  called.size == machine.states.size and every caller in 0..called.size {
    every callee: Int {
      called[caller].has(callee) == calls_state(machine.states[caller], callee)
    }
  }
}

// Whether the states that aren't marked only call each other.
pub spec fn covers_builders(machine: Machine, is_productive: [Bool]) -> Bool {
  is_productive.size == machine.states.size and every number, state in machine.states {
    is_productive[number] or every choice in state.choices {
      choice.rules.all(rule => is_silent(rule, is_productive))
        and is_silent(choice.other else [], is_productive)
    }
  }
}

spec fn is_silent(rule: [Piece], is_productive: [Bool]) -> Bool {
  every piece in rule {
    piece is :call(call) and is_productive.get(call.state) == false
  }
}

// Whether the states that aren't marked give nothing for these nodes.
pub spec fn are_quiet(machine: Machine, is_productive: [Bool], nodes: [Term]) -> Bool {
  every state in 0..is_productive.size {
    is_productive[state] or translated(machine, state, nodes).size == 0
  }
}
