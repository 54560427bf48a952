// What a table means, written as plainly as possible. It calls none of the package's code.
import treefuse { Output, Rule, Table, Tree }

pub data Stuck { state: Text, kind: Text }

pub fn run(table: Table, trees: [Tree]) -> List<Tree> { translate(table, table.start, trees) }

fn translate(table: Table, state: Text, trees: [Tree]) -> List<Tree> {
  trees.flat_map(tree => {
    kind = table.kinds.first_where(
      kind => kind.name == tree.kind and kind.branches.size == tree.branches.size
    ) else fail Stuck { state, kind: tree.kind }

    fill(table, rule_for(table, state, tree.kind).output, kind.branches, tree)
  })
}

pub fn rule_for(table: Table, state: Text, kind: Text) -> Rule {
  table.rules.first_where(rule => rule.state == state and rule.pattern == :kind(kind))
    else table.rules.first_where(rule => rule.state == state and rule.pattern == :otherwise)
    else panic("the table has a gap")
}

fn fill(table: Table, outputs: [Output], branch_names: [Text], tree: Tree) -> List<Tree> {
  var out = List<Tree>()
  for output in outputs {
    match output {
      :node(node) => out.push(Tree {
        kind: node.kind,
        text: if node.label is :fixed(text) { text } else { tree.text },
        branches: node.branches.map(branch => fill(table, branch, branch_names, tree)),
      })
      :call(call) => for at, name in branch_names {
        if name == call.branch { out.append(translate(table, call.state, tree.branches[at])) }
      }
      :call_all(state) => for branch in tree.branches {
        out.append(translate(table, state, branch))
      }
      :rebuild(state) => out.push(Tree {
        kind: tree.kind,
        text: tree.text,
        branches: tree.branches.map(branch => translate(table, state, branch)),
      })
    }
  }

  out
}

// The states in which these outputs translate a branch, once for each time that they do.
pub fn states_on(branch: Text, outputs: [Output]) -> List<Text> {
  outputs.flat_map(output => match output {
    :node(node) => node.branches.flat_map(inner => states_on(branch, inner))
    :call(call) => List.filled(Int(call.branch == branch), call.state)
    :call_all(state) | :rebuild(state) => List.filled(1, state)
  })
}

// The states that some input leads to from this one, which is among them.
pub fn reached_from(table: Table, start: Text) -> Set<Text> {
  var reached = Set.of([start]), size = 0
  while size < reached.size {
    size = reached.size
    for state in reached.keys() {
      for kind in table.kinds {
        output = rule_for(table, state, kind.name).output
        for branch in kind.branches { reached.extend(states_on(branch, output)) }
      }
    }
  }

  reached
}

pub fn can_build(table: Table, start: Text) -> Bool {
  reached_from(table, start).any(state => table.kinds.any(kind => {
    rule_for(table, state, kind.name).output.any(output => output is :node(_) | :rebuild(_))
  }))
}

// The states of a table with no gaps, beginning with the start.
pub fn states_of(table: Table) -> List<Text> {
  var states = Set.of([table.start])
  for rule in table.rules { states.add(rule.state) }
  states.keys()
}
