// What a table means, written as plainly as possible. It calls none of the package's code.
import treefuse { Output, Rule, Table, Tree }

pub data Stuck { state: Text, kind: Text }

pub fn run(table: Table, trees: [Tree]) -> List<Tree> { translate(table, table.start, trees) }

fn translate(table: Table, state: Text, trees: [Tree]) -> List<Tree> {
  trees.flat_map(tree => {
    kind = table.kinds.first_where(
      kind => kind.name == tree.kind and kind.branches.size == tree.branches.size
    ) else fail Stuck { state, kind: tree.kind }

    fill(table, rule_for(table, state, tree.kind).output, kind.branches, tree)
  })
}

pub fn rule_for(table: Table, state: Text, kind: Text) -> Rule {
  table.rules.first_where(rule => rule.state == state and rule.pattern == :kind(kind))
    else table.rules.first_where(rule => rule.state == state and rule.pattern == :otherwise)
    else panic("the table has a gap")
}

fn fill(table: Table, outputs: [Output], branch_names: [Text], tree: Tree) -> List<Tree> {
  var out = List<Tree>()
  for output in outputs {
    match output {
      :node(node) => out.push(Tree {
        kind: node.kind,
        text: if node.label is :fixed(text) { text } else { tree.text },
        branches: node.branches.map(branch => fill(table, branch, branch_names, tree)),
      })
      :call(call) => for at, name in branch_names {
        if name == call.branch { out.append(translate(table, call.state, tree.branches[at])) }
      }
      :call_all(state) => for branch in tree.branches {
        out.append(translate(table, state, branch))
      }
      :rebuild(state) => out.push(Tree {
        kind: tree.kind,
        text: tree.text,
        branches: tree.branches.map(branch => translate(table, state, branch)),
      })
    }
  }

  out
}

// How many times these outputs translate a branch.
pub fn uses_of(branch: Text, outputs: [Output]) -> Int {
  outputs.sum(output => match output {
    :node(node) => node.branches.sum(inner => uses_of(branch, inner))
    :call(call) => Int(call.branch == branch)
    :call_all(_) | :rebuild(_) => 1
  })
}
