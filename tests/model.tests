// What a table means, written as plainly as possible. It calls none of the package's code.
import treefuse { Kind, Output, Rule, Table, Tree }

pub data Stuck { state: Text, kind: Text }

pub fn run(table: Table, trees: [Tree]) -> List<Tree> { translate(table, table.start, trees) }

// A node of this kind fits any table, and collects in its text the states that visit it.
pub const probe = "?"

fn translate(table: Table, state: Text, trees: [Tree]) -> List<Tree> {
  trees.flat_map(tree => {
    if tree.kind == probe {
      return List.filled(1, Tree { kind: probe, text: "{tree.text} {state}" })
    }

    kind = table.kinds.first_where(kind => declares(kind, tree))
      else fail Stuck { state, kind: tree.kind }

    fill(table, rule_for(table, state, tree.kind, tree.text).output, kind.branches, tree)
  })
}

// A node that a state gets.
pub data Arrival { state: Text, kind: Text, text: Text, branches: Int }

// Where `run` would get stuck on a node, this goes on to the others, but not inside that one.
pub fn arrivals(table: Table, state: Text, trees: [Tree]) -> List<Arrival> {
  var found = List<Arrival>()
  for tree in trees {
    found.push(Arrival { state, kind: tree.kind, text: tree.text, branches: tree.branches.size })
    kind = table.kinds.first_where(kind => declares(kind, tree)) else continue
    output = rule_for(table, state, tree.kind, tree.text).output
    for at, name in kind.branches {
      for next in Set.of(states_on(name, output)) {
        found.append(arrivals(table, next, tree.branches[at]))
      }
    }
  }

  found
}

fn declares(kind: Kind, tree: Tree) -> Bool {
  kind.name == tree.kind
    and kind.branches.size == tree.branches.size
    and (kind.texts.is_empty() or kind.texts.has(tree.text))
}

// With no text, this is the rule for the texts that have none of their own.
pub fn rule_for(table: Table, state: Text, kind: Text, text: Text?) -> Rule {
  own = table.rules.filter(rule => rule.state == state)
  own.first_where(rule => text is some(exact) and rule.pattern == :text(kind, exact))
    else own.first_where(rule => rule.pattern == :kind(kind))
    else own.first_where(rule => rule.pattern == :otherwise)
    else panic("the table has a gap")
}

// The texts that a state needs a rule for, where none stands for all the others.
pub fn cases_of(table: Table, state: Text, kind: Kind) -> List<Text?> {
  var cases = kind.texts.map(text => some(text))
  if not cases.is_empty() { return cases }
  for rule in table.rules {
    if rule.state == state and rule.pattern is :text(name, text) and name == kind.name {
      cases.push(text)
    }
  }

  cases + [none]
}

// The outputs of the rules that a node of this kind can get in this state.
fn outputs_for(table: Table, state: Text, kind: Kind) -> List<Output> {
  cases_of(table, state, kind).flat_map(text => rule_for(table, state, kind.name, text).output)
}

fn fill(table: Table, outputs: [Output], branch_names: [Text], tree: Tree) -> List<Tree> {
  var out = List<Tree>()
  for output in outputs {
    match output {
      :node(node) => out.push(Tree {
        kind: node.kind,
        text: match node.label {
          :fixed(text) => text
          :matched => tree.text
          :around(before, after) => before + tree.text + after
        },
        branches: node.branches.map(branch => fill(table, branch, branch_names, tree)),
      })
      :call(call) => for at, name in branch_names {
        if name == call.branch { out.append(translate(table, call.state, tree.branches[at])) }
      }
      :call_all(state) => for branch in tree.branches {
        out.append(translate(table, state, branch))
      }
      :rebuild(state) => out.push(Tree {
        kind: tree.kind,
        text: tree.text,
        branches: tree.branches.map(branch => translate(table, state, branch)),
      })
    }
  }

  out
}

// The states in which these outputs translate a branch, once for each time that they do.
pub fn states_on(branch: Text, outputs: [Output]) -> List<Text> {
  outputs.flat_map(output => match output {
    :node(node) => node.branches.flat_map(inner => states_on(branch, inner))
    :call(call) => List.filled(Int(call.branch == branch), call.state)
    :call_all(state) | :rebuild(state) => List.filled(1, state)
  })
}

// The states that some input leads to from this one, which is among them.
pub fn reached_from(table: Table, start: Text) -> Set<Text> {
  var reached = Set.of([start]), size = 0
  while size < reached.size {
    size = reached.size
    for state in reached.keys() {
      for kind in table.kinds {
        output = outputs_for(table, state, kind)
        for branch in kind.branches { reached.extend(states_on(branch, output)) }
      }
    }
  }

  reached
}

pub fn can_build(table: Table, start: Text) -> Bool {
  reached_from(table, start).any(state => table.kinds.any(kind => {
    outputs_for(table, state, kind).any(output => output is :node(_) | :rebuild(_))
  }))
}

// The states of a table with no gaps, beginning with the start.
pub fn states_of(table: Table) -> List<Text> {
  var states = Set.of([table.start])
  for rule in table.rules { states.add(rule.state) }
  states.keys()
}
