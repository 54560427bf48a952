// Why the marked states are just those that can build a node.
part of productive

spec fn is_caller(machine: Machine, caller: Int, callee: Int) -> Bool {
  0 <= caller < machine.states.size and calls_state(machine.states[caller], callee)
}

// Whether the calls that a rule makes outside any node are all to states that this one calls.
spec fn are_called_by(state: State, rule: [Piece]) -> Bool {
  every piece in rule {
    if piece is :call(call) { has_call(rule, call) and calls_state(state, call.state) }
  }
}

// A marked state builds a node on some input. That input is a chain that follows the calls.

proof fn found_states_build(machine: Machine, builders: [Int], found: [Int], count: Int) {
  require is_complete(machine), 0 <= count <= found.size
  require every builder in builders {
    0 <= builder < machine.states.size and builds_a_node(machine.states[builder])
  }

  require every at, state in found {
    builders.has(state) or any earlier in 0..at { is_caller(machine, state, found[earlier]) }
  }

  decreases count
  claim every at in 0..count { can_build(machine, found[at]) }

  if count > 0 {
    found_states_build(machine, builders, found, count - 1)
    spec state = found[count - 1]
    if builders.has(state) {
      builder_can_build(machine, state)
    } else {
      prove every earlier in 0..count - 1 {
        if is_caller(machine, state, found[earlier]) { can_build(machine, state) }
      } by {
        caller_can_build(machine, state, found[earlier])
      }
    }
  }
}

proof fn builder_can_build(machine: Machine, state: Size) {
  require is_complete(machine), state < machine.states.size, builds_a_node(machine.states[state])
  claim can_build(machine, state)

  prove every at, choice in machine.states[state].choices {
    if has_building_rule(choice) { can_build(machine, state) }
  } by {
    spec text = text_building(choice)
    spec node = node_for(machine, at, text, 0, [])
    built_node_is_given(machine, chosen(choice, text), node)
    rule_can_build(machine, state, chosen(choice, text), node)
  }
}

proof fn caller_can_build(machine: Machine, state: Size, callee: Int) {
  require is_complete(machine), state < machine.states.size
  require calls_state(machine.states[state], callee), can_build(machine, callee)
  claim can_build(machine, state)

  prove every at, choice in machine.states[state].choices {
    every call: Call {
      if choice_calls(choice, call) and call.state == callee { can_build(machine, state) }
    }
  } by {
    spec text = text_calling(choice, call)
    spec rule = chosen(choice, text)
    prove every nodes: List<Term> {
      if fits(machine.kinds, nodes) and translated(machine, callee, nodes).size > 0 {
        can_build(machine, state)
      }
    } by {
      spec node = node_for(machine, at, text, call.branch, nodes)
      called_output_is_given(machine, rule, call, node)
      rule_can_build(machine, state, rule, node)
    }
  }
}

// A text whose rule builds a node, if there is one.
spec fn text_building(choice: Choice) -> Text {
  claim if has_building_rule(choice) { chosen(choice, result).any(piece => piece is :build(_)) }

  at = choice.rules.find_where(rule => has_node(rule)) else return other_text(choice)
  choice.texts.key_at(at)
}

// A text whose rule makes this call, if there is one.
spec fn text_calling(choice: Choice, call: Call) -> Text {
  claim if choice_calls(choice, call) { has_call(chosen(choice, result), call) }

  at = choice.rules.find_where(rule => has_call(rule, call)) else return other_text(choice)
  choice.texts.key_at(at)
}

// A node of one of the machine's kinds, with these nodes in one of its branches.
spec fn node_for(machine: Machine, at: Int, text: Text, branch: Int, nodes: [Term]) -> Term {
  require 0 <= at < machine.kinds.size

  holding(machine.kinds.key_at(at), text, machine.kinds.value_at(at).branches.size, branch, nodes)
}

proof fn rule_can_build(machine: Machine, state: Size, rule: [Piece], node: Term) {
  require is_declared(machine.kinds, node.kind, node.text, node.branches.size)
  require rule == rule_for(machine, state, node.kind, node.text, node.branches.size)
  require every branch in node.branches { fits(machine.kinds, branch) }
  require filled(machine, rule, node).size > 0
  claim can_build(machine, state)

  prove fits(machine.kinds, [node]) and translated(machine, state, [node]).size > 0
}

proof fn built_node_is_given(machine: Machine, rule: [Piece], node: Term) {
  require rule.any(piece => piece is :build(_))
  decreases rule.size
  claim filled(machine, rule, node).size > 0

  if rule[rule.size - 1] is not :build(_) {
    built_node_is_given(machine, rule[..rule.size - 1], node)
  }
}

proof fn called_output_is_given(machine: Machine, rule: [Piece], call: Call, node: Term) {
  require has_call(rule, call), call.branch < node.branches.size
  require translated(machine, call.state, node.branches[call.branch]).size > 0
  decreases rule.size
  claim filled(machine, rule, node).size > 0

  if has_call(rule[..rule.size - 1], call) {
    called_output_is_given(machine, rule[..rule.size - 1], call, node)
  }
}

// Any other state gives nothing. This is by induction on the input.

proof fn others_call_each_other(machine: Machine, is_productive: [Bool]) {
  require is_productive.size == machine.states.size
  require every number, state in machine.states {
    is_productive[number]
      or not builds_a_node(state) and every callee: Int {
        if calls_state(state, callee) { is_productive.get(callee) == false }
      }
  }

  claim covers_builders(machine, is_productive)

  prove every state in machine.states {
    every choice in state.choices {
      (every rule in choice.rules { are_called_by(state, rule) })
        and are_called_by(state, choice.other else [])
    }
  }
}

pub proof fn silent_states_give_nothing(machine: Machine, is_productive: [Bool], nodes: [Term]) {
  require covers_builders(machine, is_productive)
  decreases size_of_all(nodes)
  claim are_quiet(machine, is_productive, nodes)

  if nodes.last() is some(node) {
    silent_states_give_nothing(machine, is_productive, nodes[..nodes.size - 1])
    prove every branch in node.branches { are_quiet(machine, is_productive, branch) } by {
      silent_states_give_nothing(machine, is_productive, branch)
    }

    prove every state in 0..is_productive.size {
      is_productive[state] or translated(machine, state, nodes).size == 0
    } by {
      if not is_productive[state] {
        silent_rule_gives_nothing(
          machine,
          is_productive,
          rule_for(machine, state, node.kind, node.text, node.branches.size),
          node,
        )
      }
    }
  }
}

proof fn silent_rule_gives_nothing(
  machine: Machine,
  is_productive: [Bool],
  rule: [Piece],
  node: Term,
) {
  require every branch in node.branches { are_quiet(machine, is_productive, branch) }
  require is_silent(rule, is_productive)
  decreases rule.size
  claim filled(machine, rule, node).size == 0

  if rule.last() is some(piece) {
    silent_rule_gives_nothing(machine, is_productive, rule[..rule.size - 1], node)
  }
}
