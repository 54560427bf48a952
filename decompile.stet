// Turns a machine back into a table, so that it can be read or saved.
import ./machine { Machine, Piece }
import ./table { Call, Kind, Node, Output, Pattern, Rule, Table }

pub fn decompile(machine: Machine) -> Table {
  kinds = machine.kinds.values()
  var rules = List<Rule>()
  for state in machine.states {
    for at, kind in kinds {
      choice = state.choices[at]
      for number, pieces in choice.rules {
        pattern = Pattern.text(kind.name, choice.texts.key_at(number))
        rules.push(Rule { state: state.name, pattern, output: outputs_of(pieces, kind, machine) })
      }

      if choice.other is some(pieces) {
        pattern = Pattern.kind(kind.name)
        rules.push(Rule { state: state.name, pattern, output: outputs_of(pieces, kind, machine) })
      }
    }
  }

  Table { kinds, start: machine.states[0].name, rules }
}

fn outputs_of(pieces: [Piece], kind: Kind, machine: Machine) -> List<Output> {
  pieces.map(piece => match piece {
    :build(build) => Output.node(Node {
      kind: build.kind,
      label: build.label,
      branches: build.branches.map(branch => outputs_of(branch, kind, machine)),
    })
    :call(call) => Output.call(Call {
      state: machine.states[call.state].name,
      branch: kind.branches[call.branch],
    })
  })
}
