// Why a visited branch is used. Each state that's called can build a node, so there's something to
// put in the branch from which its visitor does. The rules above pass that on, and no other visitor
// gives less than it does for an empty branch. So the output has more nodes.
part of visits

spec fn output_size(machine: Machine, state: Int, nodes: [Term]) -> Int {
  size_of_all(translated(machine, state, nodes))
}

// Whether something in this branch would make the state's output larger than nothing does.
spec fn can_grow(machine: Machine, state: Int, nodes: [Term], steps: [Step]) -> Bool {
  any contents: List<Term> {
    fits(machine.kinds, contents)
      and output_size(machine, state, with_branch(nodes, steps, contents))
        > output_size(machine, state, with_branch(nodes, steps, []))
  }
}

// Whether no state gives less for `more` than for `fewer`.
spec fn gives_no_less(machine: Machine, fewer: [Term], more: [Term]) -> Bool {
  every state: Size {
    output_size(machine, state, fewer) <= output_size(machine, state, more)
  }
}

// One level of a tree.

// Whether part of a rule has a call on this branch that gives more for `more` than for `fewer`.
spec fn has_growing_call(
  machine: Machine,
  pieces: [Piece],
  branch: Int,
  fewer: [Term],
  more: [Term],
) -> Bool {
  any call: Call {
    has_call(pieces, call)
      and call.branch == branch
      and output_size(machine, call.state, fewer) < output_size(machine, call.state, more)
  }
}

proof fn rule_grows(
  machine: Machine,
  pieces: [Piece],
  node: Term,
  branch: Int,
  fewer: [Term],
  more: [Term],
) {
  require 0 <= branch < node.branches.size, gives_no_less(machine, fewer, more)
  decreases length_of_all(pieces)

  spec small = with_own_branch(node, branch, fewer)
  spec large = with_own_branch(node, branch, more)
  claim size_of_all(filled(machine, pieces, small)) <= size_of_all(filled(machine, pieces, large))
  claim if has_growing_call(machine, pieces, branch, fewer, more) {
    size_of_all(filled(machine, pieces, small)) < size_of_all(filled(machine, pieces, large))
  }

  if pieces.last() is some(piece) {
    rule_grows(machine, pieces[..pieces.size - 1], node, branch, fewer, more)
    if piece is :build(build) {
      spec a = built(machine, build, small).branches
      spec b = built(machine, build, large).branches
      prove every at in 0..build.branches.size {
        size_of_all(a[at]) <= size_of_all(b[at])
          and (size_of_all(a[at]) < size_of_all(b[at])
            or not has_growing_call(machine, build.branches[at], branch, fewer, more))
      } by {
        rule_grows(machine, build.branches[at], node, branch, fewer, more)
      }

      branches_grow(a, b)
    }

    prove size_of_all(given_by(machine, piece, small))
      <= size_of_all(given_by(machine, piece, large))
    prove if has_growing_call(machine, [piece], branch, fewer, more) {
      size_of_all(given_by(machine, piece, small)) < size_of_all(given_by(machine, piece, large))
    }
  }
}

proof fn branches_grow(a: [List<Term>], b: [List<Term>]) {
  require a.size == b.size, every at in 0..a.size { size_of_all(a[at]) <= size_of_all(b[at]) }
  decreases a.size
  claim a.sum(branch => size_of_all(branch)) <= b.sum(branch => size_of_all(branch))
  claim if any at in 0..a.size { size_of_all(a[at]) < size_of_all(b[at]) } {
    a.sum(branch => size_of_all(branch)) < b.sum(branch => size_of_all(branch))
  }

  if a.size > 0 { branches_grow(a[..a.size - 1], b[..b.size - 1]) }
}

// What a state gives for a list, split around the node that a path goes through.
proof fn split_at_step(
  machine: Machine,
  state: Int,
  nodes: [Term],
  steps: [Step],
  contents: [Term],
) {
  require steps.size > 0, is_step_of(nodes, steps[0])

  spec at = steps[0].node
  spec node = nodes[at]
  spec inside = with_branch(node.branches[steps[0].branch], steps[1..], contents)
  spec changed = with_own_branch(node, steps[0].branch, inside)
  claim translated(machine, state, with_branch(nodes, steps, contents))
    == translated(machine, state, nodes[..at])
      + filled(machine, rule_for(machine, state, node.kind, node.text, node.branches.size), changed)
      + translated(machine, state, nodes[at + 1..])

  // Only the node that the path goes through has changed.
  prove with_branch(nodes, steps, contents) == nodes[..at] + [changed] + nodes[at + 1..]
  translated_join(machine, state, nodes[..at] + [changed], nodes[at + 1..])
}

// Along a path.

proof fn contents_give_no_less(machine: Machine, nodes: [Term], steps: [Step], contents: [Term]) {
  decreases steps.size
  claim gives_no_less(machine, with_branch(nodes, steps, []), with_branch(nodes, steps, contents))

  if steps.first() is some(step) and is_step_of(nodes, step) {
    spec node = nodes[step.node]
    spec below = node.branches[step.branch]
    contents_give_no_less(machine, below, steps[1..], contents)
    prove every state: Size {
      output_size(machine, state, with_branch(nodes, steps, []))
        <= output_size(machine, state, with_branch(nodes, steps, contents))
    } by {
      split_at_step(machine, state, nodes, steps, [])
      split_at_step(machine, state, nodes, steps, contents)
      rule_grows(
        machine,
        rule_for(machine, state, node.kind, node.text, node.branches.size),
        node,
        step.branch,
        with_branch(below, steps[1..], []),
        with_branch(below, steps[1..], contents),
      )
    }
  }
}

proof fn growth_reaches_caller(
  machine: Machine,
  state: Int,
  nodes: [Term],
  at: Int,
  call: Call,
  rest: [Step],
) {
  require 0 <= at < nodes.size, call.branch < nodes[at].branches.size
  require has_call(
    rule_for(machine, state, nodes[at].kind, nodes[at].text, nodes[at].branches.size),
    call,
  )
  require can_grow(machine, call.state, nodes[at].branches[call.branch], rest)

  spec steps = [Step { node: at, branch: call.branch }] + rest
  claim can_grow(machine, state, nodes, steps)
  claim branch_at(nodes, steps) == branch_at(nodes[at].branches[call.branch], rest)

  spec node = nodes[at]
  spec below = node.branches[call.branch]
  prove steps[1..] == rest
  prove every contents: List<Term> {
    if output_size(machine, call.state, with_branch(below, rest, contents))
        > output_size(machine, call.state, with_branch(below, rest, [])) {
      output_size(machine, state, with_branch(nodes, steps, contents))
        > output_size(machine, state, with_branch(nodes, steps, []))
    }
  } by {
    contents_give_no_less(machine, below, rest, contents)
    split_at_step(machine, state, nodes, steps, [])
    split_at_step(machine, state, nodes, steps, contents)
    rule_grows(
      machine,
      rule_for(machine, state, node.kind, node.text, node.branches.size),
      node,
      call.branch,
      with_branch(below, rest, []),
      with_branch(below, rest, contents),
    )
  }
}

spec fn has_used_misfit(machine: Machine, state: Int, nodes: [Term]) -> Bool {
  any place: Place {
    can_grow(machine, state, nodes, place.steps)
      and not are_declared(machine.kinds, branch_at(nodes, place.steps))
  }
}

proof fn stuck_on_used_branch(machine: Machine, state: Int, nodes: [Term]) {
  require calls_only_builders(machine), not runs_on(machine, state, nodes)
  require can_build(machine, state) or are_declared(machine.kinds, nodes)
  decreases size_of_all(nodes)
  claim has_used_misfit(machine, state, nodes)

  if are_declared(machine.kinds, nodes) {
    prove every at, node in nodes {
      if not calls_run(
        machine,
        rule_for(machine, state, node.kind, node.text, node.branches.size),
        node,
      ) {
        has_used_misfit(machine, state, nodes)
      }
    } by {
      spec rule = rule_for(machine, state, node.kind, node.text, node.branches.size)
      calls_run_each(machine, rule, node)
      prove every call: Call {
        if has_call(rule, call) and not call_runs(machine, call, node) {
          has_used_misfit(machine, state, nodes)
        }
      } by {
        spec below = node.branches[call.branch]
        stuck_on_used_branch(machine, call.state, below)
        prove every place: Place {
          if can_grow(machine, call.state, below, place.steps)
              and not are_declared(machine.kinds, branch_at(below, place.steps)) {
            has_used_misfit(machine, state, nodes)
          }
        } by {
          growth_reaches_caller(machine, state, nodes, at, call, place.steps)
        }
      }
    }
  } else {
    spec roots = Place { steps: [] }
    prove every contents: List<Term> {
      if translated(machine, state, contents).size > 0 {
        output_size(machine, state, with_branch(nodes, roots.steps, contents))
          > output_size(machine, state, with_branch(nodes, roots.steps, []))
      }
    }
  }
}

spec fn call_runs(machine: Machine, call: Call, node: Term) -> Bool {
  call.branch >= node.branches.size or runs_on(machine, call.state, node.branches[call.branch])
}

proof fn calls_run_each(machine: Machine, pieces: [Piece], node: Term) {
  decreases length_of_all(pieces)
  claim calls_run(machine, pieces, node) == every call: Call {
    if has_call(pieces, call) { call_runs(machine, call, node) }
  }

  prove every piece in pieces {
    if piece is :build(build) {
      every branch in build.branches {
        calls_run(machine, branch, node) == every call: Call {
          if has_call(branch, call) { call_runs(machine, call, node) }
        }
      }
    }
  } by {
    if piece is :build(outer) {
      prove every branch in outer.branches {
        calls_run(machine, branch, node) == every call: Call {
          if has_call(branch, call) { call_runs(machine, call, node) }
        }
      } by {
        calls_run_each(machine, branch, node)
      }
    }
  }
}

// The other way: a branch that can hold a bad node unnoticed makes no difference.

proof fn unvisited_branch_is_unused(
  machine: Machine,
  state: Int,
  nodes: [Term],
  steps: [Step],
  contents: [Term],
) {
  require runs_on(machine, state, nodes), not are_declared(machine.kinds, branch_at(nodes, steps))
  decreases steps.size
  claim translated(machine, state, with_branch(nodes, steps, contents))
    == translated(machine, state, with_branch(nodes, steps, []))

  if steps.first() is some(step) and is_step_of(nodes, step) {
    spec node = nodes[step.node]
    spec below = node.branches[step.branch]
    spec rule = rule_for(machine, state, node.kind, node.text, node.branches.size)
    spec full = with_branch(below, steps[1..], contents)
    spec empty = with_branch(below, steps[1..], [])
    calls_run_each(machine, rule, node)
    prove every call: Call {
      if has_call(rule, call) and call.branch == step.branch {
        translated(machine, call.state, full) == translated(machine, call.state, empty)
      }
    } by {
      unvisited_branch_is_unused(machine, call.state, below, steps[1..], contents)
    }

    rule_is_unchanged(machine, rule, node, step.branch, full, empty)
    split_at_step(machine, state, nodes, steps, [])
    split_at_step(machine, state, nodes, steps, contents)
  }
}

proof fn rule_is_unchanged(
  machine: Machine,
  pieces: [Piece],
  node: Term,
  branch: Int,
  a: [Term],
  b: [Term],
) {
  require 0 <= branch < node.branches.size
  require every call: Call {
    if has_call(pieces, call) and call.branch == branch {
      translated(machine, call.state, a) == translated(machine, call.state, b)
    }
  }

  decreases length_of_all(pieces)

  spec with_a = with_own_branch(node, branch, a)
  spec with_b = with_own_branch(node, branch, b)
  claim filled(machine, pieces, with_a) == filled(machine, pieces, with_b)

  if pieces.last() is some(piece) {
    rule_is_unchanged(machine, pieces[..pieces.size - 1], node, branch, a, b)
    if piece is :build(build) {
      prove every inner in build.branches {
        filled(machine, inner, with_a) == filled(machine, inner, with_b)
      } by {
        rule_is_unchanged(machine, inner, node, branch, a, b)
      }
    }
  }
}
