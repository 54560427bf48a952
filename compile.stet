// Turns a table into a machine.
import ./check { check }
import ./machine { Build, Call, Choice, Machine, Piece, State }
import ./meaning {
  Term, chosen, filled, filled_join, fits, rule_for, size_of, size_of_all, translated,
}
import ./problems { Refused }
import ./shape { calls_within, covers_kind, is_complete }
import ./soundness { is_right_refusal, is_sound }
import ./table { Kind, Output, Rule, RuleIndex, Table, matching_rules, other_texts_match_alike }
import ./table_meaning {
  branches_give, is_of_kind, joined, outputs_give, rule_gives, table_declares, table_gives,
}

part proofs/compile

type Numbers = Map<Text, Size>

pub fn compile(table: Table) -> Machine fails Refused {
  claim succeeds == is_sound(table)
  claim if fails Refused(refused) { is_right_refusal(refused.problems, table) }
  claim if succeeds { is_complete(result) }
  claim if succeeds {
    every nodes: List<Term> { fits(result.kinds, nodes) == table_declares(table, nodes) }
  }

  claim if succeeds {
    every nodes: List<Term> {
      translated(result, 0, nodes) == table_gives(table, table.start, nodes)
    }
  }

  check(table)
  names = table.states()
  numbers = numbered(names)
  machine = Machine {
    kinds: Map.of(table.kinds, kind => (kind.name, kind)),
    states: compile_states(table, names, numbers),
  }

  prove every nodes: List<Term> {
    fits(machine.kinds, nodes) == table_declares(table, nodes)
      and translated(machine, 0, nodes) == table_gives(table, table.start, nodes)
  } by {
    declarations_agree(table, machine.kinds, nodes)
    states_agree(table, machine, numbers, nodes)
  }

  machine
}

fn numbered(names: [Text]) -> Numbers {
  claim every name in names { result.has(name) }
  claim every name: Text {
    if result.get(name) is some(number) { number < names.size and names[number] == name }
  }

  var numbers = Numbers()
  for number, name in names { numbers[name] = number }
  numbers
}

fn compile_states(table: Table, names: [Text], numbers: Numbers) -> List<State> {
  claim result.size == names.size
  claim every at in 0..names.size { are_rules_of(table, numbers, result[at].choices, names[at]) }
  claim every state in result {
    state.choices.size == table.kinds.size
      and every at in 0..table.kinds.size { covers_kind(state.choices[at], table.kinds[at]) }
  }

  index = RuleIndex.new(table.rules)
  names.map(name => State {
    name,
    choices: table.kinds.map(kind => compile_choice(index, name, kind, numbers)),
  })
}

fn compile_choice(index: RuleIndex, state: Text, kind: Kind, numbers: Numbers) -> Choice {
  claim is_choice_of(index.rules, numbers, result, state, kind)
  claim covers_kind(result, kind)

  texts = index.texts(state, kind)
  rules = texts.map(text => compile_case(index, state, kind, text, numbers))
  other: List<Piece>? = if kind.texts.is_empty() {
    compile_case(index, state, kind, none, numbers)
  } else {
    none
  }

  choice = Choice { texts, rules, other }
  prove every node: Term {
    if kind.allows(node.text) {
      has_rule_for(index.rules, numbers, choice, state, kind, node.text)
    }
  } by {
    if not choice.texts.has(node.text) {
      other_texts_match_alike(index.rules, state, kind.name, node.text)
    }
  }

  choice
}

fn compile_case(
  index: RuleIndex,
  state: Text,
  kind: Kind,
  text: Text?,
  numbers: Numbers,
) -> List<Piece> {
  [rule] =
    index.matching(state, kind.name, text) else panic("a checked table has one rule per case")
  compile_outputs(rule.output, kind, numbers)
}

fn compile_outputs(outputs: [Output], kind: Kind, numbers: Numbers) -> List<Piece> {
  claim stands_for(numbers, kind, result, outputs)
  claim calls_within(result, kind.branches.size)

  var pieces = List<Piece>()
  for at, output in outputs {
    next = compile_output(output, kind, numbers)
    proof outputs_join(numbers, kind, pieces, next, outputs, at)
    pieces.append(next)
  }

  pieces
}

fn compile_output(output: Output, kind: Kind, numbers: Numbers) -> List<Piece> {
  claim stands_for(numbers, kind, result, [output])
  claim calls_within(result, kind.branches.size)

  match output {
    :node(node) => {
      branches = node.branches.map(branch => compile_outputs(branch, kind, numbers))
      [:build(Build { kind: node.kind, label: node.label, branches })]
    }
    :call(call) => {
      branch = kind.branches.find(call.branch) else panic("a checked table's branches exist")
      [:call(Call { state: numbers[call.state], branch })]
    }
    :call_all(state) => {
      calls = calls_on_each_branch(numbers[state], kind)
      prove every scene: Scene {
        if agree_below(numbers, kind, scene) {
          filled(scene.machine, calls, scene.node)
            == outputs_give(scene.table, [output], kind, scene.node)
        }
      } by {
        calls_give_branches(numbers, kind, calls, state, scene)
      }

      calls
    }
    :rebuild(state) => {
      branches = calls_on_each_branch(numbers[state], kind).map(call => List.filled(1, call))
      [:build(Build { kind: kind.name, label: :matched, branches })]
    }
  }
}

fn calls_on_each_branch(state: Size, kind: Kind) -> List<Piece> {
  claim result.size == kind.branches.size and are_calls_on_each(result, state)

  List.filled_by(kind.branches.size, branch => Piece.call(Call { state, branch }))
}
