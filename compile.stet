// Turns a table into a machine.
import ./check { Refused, check }
import ./machine { Build, Call, Machine, Piece, State }
import ./table { Kind, Output, RuleIndex, Table }

type Numbers = Map<Text, Size>

pub fn compile(table: Table) -> Machine fails Refused {
  check(table)
  names = table.states()
  var numbers = Numbers()
  for number, name in names { numbers[name] = number }

  index = RuleIndex.new(table.rules)
  states = names.map(name => State {
    name,
    rules: table.kinds.map(kind => {
      [rule] = index.matching(name, kind.name) else panic("a checked table has one rule per case")
      compile_outputs(rule.output, kind, numbers)
    }),
  })

  Machine { kinds: Map.of(table.kinds, kind => (kind.name, kind.branches)), states }
}

fn compile_outputs(outputs: [Output], kind: Kind, numbers: Numbers) -> List<Piece> {
  var pieces = List<Piece>()
  for output in outputs {
    match output {
      :node(node) => {
        branches = node.branches.map(branch => compile_outputs(branch, kind, numbers))
        pieces.push(:build(Build { kind: node.kind, label: node.label, branches }))
      }
      :call(call) => {
        branch = kind.branches.find(call.branch) else panic("a checked table's branches exist")
        pieces.push(:call(Call { state: numbers[call.state], branch }))
      }
      :call_all(state) => pieces.append(calls_on_each_branch(numbers[state], kind))
      :rebuild(state) => {
        branches = calls_on_each_branch(numbers[state], kind).map(call => List.filled(1, call))
        pieces.push(:build(Build { kind: kind.name, label: :matched, branches }))
      }
    }
  }

  pieces
}

fn calls_on_each_branch(state: Size, kind: Kind) -> List<Piece> {
  List.filled_by(kind.branches.size, branch => Piece.call(Call { state, branch }))
}
