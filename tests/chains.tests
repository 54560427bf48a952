// Searches the trees that have one node on each level. What happens to a node depends only on the
// nodes above it, so if any input leads a translation to some rule, one of these does.
import treefuse { Kind, Table, Tree }
import ./model
import ./samples { tested_texts }

// Leads from this node into one of its branches.
pub data Step { node: Tree, branch: Size }

// Stands for all the texts that no sample tests or lists.
pub const other_text = "other"

// Returns a node with empty branches for each kind and each text that could matter.
fn bare_nodes(kinds: [Kind]) -> List<Tree> {
  kinds.flat_map(kind => {
    texts = if kind.texts.is_empty() { tested_texts + [other_text] } else { kind.texts }
    texts.map(text => Tree {
      kind: kind.name,
      text,
      branches: kind.branches.map(_ => List<Tree>()),
    })
  })
}

pub fn steps_of(kinds: [Kind]) -> List<Step> {
  bare_nodes(kinds)
    .flat_map(node => List.filled_by(node.branches.size, branch => Step { node, branch }))
}

// Returns a tree that has `inside` at the end of the path.
pub fn around(path: [Step], inside: [Tree]) -> List<Tree> {
  [step, ..] = path else return copy inside
  var tree = step.node
  tree.branches[step.branch] = around(path[1..], inside)
  [tree]
}

// Tries the shortest chains of the first stage's kinds first, up to this many nodes below `above`.
// Paths that the stages follow in the same states are alike, so it only extends the first of them.
// To search for a translation's failure, pass its `table()`, since the model runs the calls that
// were removed too.
pub fn any_chain<E>(
  stages: [Table],
  max_nodes: Int,
  is_wanted: fn([Tree]) -> Bool fails E,
  above: [Step] = [],
) -> Bool {
  nodes = bare_nodes(stages[0].kinds)
  steps = steps_of(stages[0].kinds)
  var paths: List<List<Step>> = [copy above], seen = Set.of([visitors(stages, above)])
  for length in 1..=max_nodes {
    if length > 1 {
      paths = paths.flat_map(path => steps.map(step => path + [step]))
      paths.retain(path => seen.add(visitors(stages, path)))
    }

    for path in paths {
      for node in nodes {
        if is_wanted(around(path, [node])) { return true }
      }
    }
  }

  false
}

// The sequences of states in which the stages, or the first few, reach the end of the path. A
// stage that gets stuck on another node may reach it too.
fn visitors(stages: [Table], path: [Step]) -> List<Text> {
  var found = Set<Text>(), trees = around(path, [Tree { kind: model.probe }])
  for stage in stages {
    trees = model.run(stage, trees) catch _ {
      for node in model.arrivals(stage, stage.start, trees) {
        if node.kind == model.probe { found.add("{node.text} {node.state}") }
      }

      break
    }

    found.extend(texts_of(model.probe, trees))
  }

  found.keys().sorted()
}

// The texts of the nodes of one kind, at any depth.
pub fn texts_of(kind: Str, trees: [Tree]) -> List<Text> {
  trees.flat_map(tree => {
    List.filled(Int(tree.kind == kind), tree.text)
      + tree.branches.flat_map(branch => texts_of(kind, branch))
  })
}
