// Why a trimmed machine gives what the original does, by induction on the input.
part of trim

// A node of the input, and a machine before and after it's trimmed.
spec data Scene { original: Machine, trimmed: Machine, node: Term }

spec fn agree(original: Machine, trimmed: Machine, numbers: [Size?], nodes: [Term]) -> Bool {
  every state in 0..numbers.size {
    if numbers[state] is some(number) {
      translated(trimmed, number, nodes) == translated(original, state, nodes)
        and (runs_on(trimmed, number, nodes) or not runs_on(original, state, nodes))
    }
  }
}

spec fn agree_below(plan: Plan, scene: Scene) -> Bool {
  every branch in scene.node.branches {
    agree(scene.original, scene.trimmed, plan.numbers, branch)
      and are_quiet(scene.original, plan.is_productive, branch)
  }
}

// Whether `made` gives in the trimmed machine what `pieces` do in the original.
spec fn stands_for(plan: Plan, made: [Piece], pieces: [Piece]) -> Bool {
  opaque
  every scene: Scene {
    if agree_below(plan, scene) {
      filled(scene.trimmed, made, scene.node) == filled(scene.original, pieces, scene.node)
        and (calls_run(scene.trimmed, made, scene.node)
          or not calls_run(scene.original, pieces, scene.node))
    }
  }
}

spec fn each_stands_for(plan: Plan, made: [List<Piece>], lists: [List<Piece>]) -> Bool {
  made.size == lists.size and every at in 0..made.size { stands_for(plan, made[at], lists[at]) }
}

spec fn are_renumbered(plan: Plan, made: [Choice], choices: [Choice]) -> Bool {
  made.size == choices.size and every at in 0..made.size {
    identical(made[at].texts, choices[at].texts)
      and each_stands_for(plan, made[at].rules, choices[at].rules)
      and each_keeps_calls(plan, made[at].rules, choices[at].rules)
      and (made[at].other is none) == (choices[at].other is none)
      and stands_for(plan, made[at].other else [], choices[at].other else [])
      and keeps_calls(plan, made[at].other else [], choices[at].other else [])
  }
}

spec fn follows(plan: Plan, original: Machine, trimmed: Machine) -> Bool {
  identical(trimmed.kinds, original.kinds)
    and plan.numbers.size == original.states.size
    and every state in 0..plan.numbers.size {
      if plan.numbers[state] is some(number) {
        number < trimmed.states.size
          and are_renumbered(plan, trimmed.states[number].choices, original.states[state].choices)
      }
    }
}

proof fn kept_states_agree(plan: Plan, original: Machine, trimmed: Machine, nodes: [Term]) {
  require covers_builders(original, plan.is_productive), follows(plan, original, trimmed)
  decreases size_of_all(nodes)
  claim agree(original, trimmed, plan.numbers, nodes)

  if nodes.last() is some(node) {
    kept_states_agree(plan, original, trimmed, nodes[..nodes.size - 1])
    prove size_of(node) <= size_of_all(nodes)
    prove every branch in node.branches {
      agree(original, trimmed, plan.numbers, branch)
        and are_quiet(original, plan.is_productive, branch)
    } by {
      kept_states_agree(plan, original, trimmed, branch)
      silent_states_give_nothing(original, plan.is_productive, branch)
    }

    prove every state in 0..plan.numbers.size {
      if plan.numbers[state] is some(number) {
        translated(trimmed, number, nodes) == translated(original, state, nodes)
          and (runs_on(trimmed, number, nodes) or not runs_on(original, state, nodes))
      }
    } by {
      if plan.numbers[state] is some(kept) {
        rule_agrees(plan, state, kept, Scene { original, trimmed, node })
      }
    }
  }
}

proof fn rule_agrees(plan: Plan, state: Int, number: Int, scene: Scene) {
  require follows(plan, scene.original, scene.trimmed), agree_below(plan, scene)
  require 0 <= state < plan.numbers.size, plan.numbers[state] is some(kept) and kept == number

  spec made =
    rule_for(scene.trimmed, number, scene.node.kind, scene.node.text, scene.node.branches.size)
  spec rule =
    rule_for(scene.original, state, scene.node.kind, scene.node.text, scene.node.branches.size)
  claim filled(scene.trimmed, made, scene.node) == filled(scene.original, rule, scene.node)
  claim calls_run(scene.trimmed, made, scene.node)
    or not calls_run(scene.original, rule, scene.node)
}

// Which calls are left.

// Whether each call in `made` is one of those in `pieces`, to a productive state that has its new
// number.
spec fn keeps_calls(plan: Plan, made: [Piece], pieces: [Piece]) -> Bool {
  every call: Call {
    if has_call(made, call) {
      any original: Call { has_call(pieces, original) and becomes(plan, original, call) }
    }
  }
}

spec fn becomes(plan: Plan, original: Call, call: Call) -> Bool {
  original.branch == call.branch
    and plan.is_productive.get(original.state) == true
    and original.state < plan.numbers.size
    and plan.numbers[original.state] == call.state
}

spec fn each_keeps_calls(plan: Plan, made: [List<Piece>], lists: [List<Piece>]) -> Bool {
  made.size == lists.size and every at in 0..made.size { keeps_calls(plan, made[at], lists[at]) }
}

// A state that could build a node still can.
proof fn kept_states_build(plan: Plan, original: Machine, trimmed: Machine) {
  require covers_builders(original, plan.is_productive), follows(plan, original, trimmed)
  claim every state in 0..plan.numbers.size {
    if plan.numbers[state] is some(number) and can_build(original, state) {
      can_build(trimmed, number)
    }
  }

  prove every nodes: List<Term> { agree(original, trimmed, plan.numbers, nodes) } by {
    kept_states_agree(plan, original, trimmed, nodes)
  }
}
