// Why a table's machine gives what the table says. The proof is by induction on the input, and
// `compile_outputs` shows the step for each rule as it makes it.
part of compile

// A node of the input, a table, and its machine.
spec data Scene { table: Table, machine: Machine, node: Term }

spec fn agree(table: Table, machine: Machine, numbers: Numbers, nodes: [Term]) -> Bool {
  every state: Text {
    if numbers.get(state) is some(number) {
      translated(machine, number, nodes) == table_gives(table, state, nodes)
    }
  }
}

spec fn agree_below(numbers: Numbers, kind: Kind, scene: Scene) -> Bool {
  is_of_kind(scene.node, kind)
    and every branch in scene.node.branches { agree(scene.table, scene.machine, numbers, branch) }
}

// Whether `made` gives in the machine what `outputs` do in the table, for a node of this kind.
spec fn stands_for(numbers: Numbers, kind: Kind, made: [Piece], outputs: [Output]) -> Bool {
  opaque
  every scene: Scene {
    if agree_below(numbers, kind, scene) {
      filled(scene.machine, made, scene.node)
        == outputs_give(scene.table, outputs, kind, scene.node)
    }
  }
}

// Whether these are a state's rules, in the order of the table's kinds.
spec fn are_rules_of(table: Table, numbers: Numbers, choices: [Choice], state: Text) -> Bool {
  choices.size == table.kinds.size and every at in 0..choices.size {
    is_choice_of(table.rules, numbers, choices[at], state, table.kinds[at])
  }
}

// Whether this has the state's rule for each text of the kind.
spec fn is_choice_of(
  rules: [Rule],
  numbers: Numbers,
  choice: Choice,
  state: Text,
  kind: Kind,
) -> Bool {
  every node: Term {
    if kind.allows(node.text) { has_rule_for(rules, numbers, choice, state, kind, node.text) }
  }
}

spec fn has_rule_for(
  rules: [Rule],
  numbers: Numbers,
  choice: Choice,
  state: Text,
  kind: Kind,
  text: Text,
) -> Bool {
  matching_rules(rules, state, kind.name, text).first() is some(rule)
    and stands_for(numbers, kind, chosen(choice, text), rule.output)
}

spec fn has_kinds_of(table: Table, kinds: Map<Text, Kind>) -> Bool {
  kinds.size == table.kinds.size and every at in 0..kinds.size {
    kinds.key_at(at) == table.kinds[at].name and kinds.value_at(at) == table.kinds[at]
  }
}

spec fn is_machine_of(table: Table, machine: Machine, numbers: Numbers) -> Bool {
  has_kinds_of(table, machine.kinds) and every state: Text {
    if numbers.get(state) is some(number) {
      number < machine.states.size
        and are_rules_of(table, numbers, machine.states[number].choices, state)
    }
  }
}

// A rule is made one output at a time.

proof fn outputs_join(
  numbers: Numbers,
  kind: Kind,
  made: [Piece],
  next: [Piece],
  outputs: [Output],
  at: Int,
) {
  require 0 <= at < outputs.size
  require stands_for(numbers, kind, made, outputs[..at])
  require stands_for(numbers, kind, next, [outputs[at]])
  claim stands_for(numbers, kind, made + next, outputs[..at + 1])

  prove every scene: Scene {
    if agree_below(numbers, kind, scene) {
      filled(scene.machine, made + next, scene.node)
        == outputs_give(scene.table, outputs[..at + 1], kind, scene.node)
    }
  } by {
    filled_join(scene.machine, made, next, scene.node)
  }
}

spec fn are_calls_on_each(calls: [Piece], state: Int) -> Bool {
  every at in 0..calls.size {
    calls[at] is :call(call) and call.state == state and call.branch == at
  }
}

proof fn calls_give_branches(
  numbers: Numbers,
  kind: Kind,
  calls: [Piece],
  state: Text,
  scene: Scene,
) {
  require agree_below(numbers, kind, scene), calls.size <= kind.branches.size
  require numbers.get(state) is some(number) and are_calls_on_each(calls, number)
  decreases calls.size
  claim filled(scene.machine, calls, scene.node)
    == joined(branches_give(scene.table, state, scene.node, calls.size))

  if calls.size > 0 {
    calls_give_branches(numbers, kind, calls[..calls.size - 1], state, scene)
  }
}

// The induction.

proof fn states_agree(table: Table, machine: Machine, numbers: Numbers, nodes: [Term]) {
  require is_machine_of(table, machine, numbers)
  decreases size_of_all(nodes)
  claim agree(table, machine, numbers, nodes)

  if nodes.last() is some(node) {
    states_agree(table, machine, numbers, nodes[..nodes.size - 1])
    prove size_of(node) <= size_of_all(nodes)
    prove every branch in node.branches { agree(table, machine, numbers, branch) } by {
      states_agree(table, machine, numbers, branch)
    }

    prove every state: Text {
      if numbers.get(state) is some(number) {
        translated(machine, number, nodes) == table_gives(table, state, nodes)
      }
    } by {
      if numbers.get(state) is some(found) {
        rule_agrees(numbers, state, found, Scene { table, machine, node })
      }
    }
  }
}

proof fn rule_agrees(numbers: Numbers, state: Text, number: Int, scene: Scene) {
  require is_machine_of(scene.table, scene.machine, numbers)
  require every branch in scene.node.branches { agree(scene.table, scene.machine, numbers, branch) }
  require numbers.get(state) is some(found) and found == number

  spec made =
    rule_for(scene.machine, number, scene.node.kind, scene.node.text, scene.node.branches.size)
  claim filled(scene.machine, made, scene.node) == rule_gives(scene.table, state, scene.node)
}

proof fn declarations_agree(table: Table, kinds: Map<Text, Kind>, nodes: [Term]) {
  require has_kinds_of(table, kinds)
  decreases size_of_all(nodes)
  claim fits(kinds, nodes) == table_declares(table, nodes)

  prove every node in nodes { fits(kinds, [node]) == table_declares(table, [node]) } by {
    prove every branch in node.branches {
      fits(kinds, branch) == table_declares(table, branch)
    } by {
      declarations_agree(table, kinds, branch)
    }
  }
}
