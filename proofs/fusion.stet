// Why a fused machine gives what its two machines do in order.
//
// The proof is by induction on the input. If each fused state is right on a node's branches, then
// each fused rule is right on that node. `fuse_pieces` and `inline_pieces` show that step as they
// make the rules.
part of fusion

// A node of the input, and two machines that might meet it. The fused one isn't finished while its
// rules are being made, so what's said of them is said for any.
spec data Scene { first: Machine, fused: Machine, node: Term }

// Whether each of the fused machine's states gives what its pair does, on these nodes. Also, the
// second of the pair can run on the first's output, and the fused state can run if the first can.
spec fn agree(
  first: Machine,
  second: Machine,
  fused: Machine,
  pairs: [Pair],
  nodes: [Term],
) -> Bool {
  every number in 0..pairs.size {
    state_agrees(first, second, fused, pairs[number], number, nodes)
  }
}

spec fn state_agrees(
  first: Machine,
  second: Machine,
  fused: Machine,
  pair: Pair,
  number: Int,
  nodes: [Term],
) -> Bool {
  between = translated(first, pair.first, nodes)
  translated(fused, number, nodes) == translated(second, pair.second, between)
    and runs_on(second, pair.second, between)
    and (runs_on(fused, number, nodes) or not runs_on(first, pair.first, nodes))
}

spec fn agree_below(second: Machine, pairs: [Pair], scene: Scene) -> Bool {
  every branch in scene.node.branches { agree(scene.first, second, scene.fused, pairs, branch) }
}

spec fn is_in(scope: Scope, text: Text) -> Bool {
  if scope.text is some(only) { text == only } else { not scope.own_texts.has(text) }
}

spec fn narrows(scope: Scope, wider: Scope) -> Bool {
  scope.text == wider.text and every text in wider.own_texts { scope.own_texts.has(text) }
}

// Whether this is the second machine's rule for the node that `build` makes from this text.
spec fn is_rule_for_built(
  second: Machine,
  state: Int,
  build: Build,
  matched: Text,
  rule: [Piece],
) -> Bool {
  text = build.label.gives(matched)
  is_declared(second.kinds, build.kind, text, build.branches.size)
    and rule == rule_for(second, state, build.kind, text, build.branches.size)
}

// Whether `made` gives what this state of the second machine makes of what `pieces` give.
spec fn translates(
  second: Machine,
  scene: Scene,
  made: [Piece],
  state: Int,
  pieces: [Piece],
) -> Bool {
  filled(scene.fused, made, scene.node)
      == translated(second, state, filled(scene.first, pieces, scene.node))
    and runs_on(second, state, filled(scene.first, pieces, scene.node))
    and (calls_run(scene.fused, made, scene.node) or not calls_run(scene.first, pieces, scene.node))
}

// The same, for any node whose text is in the scope.
spec fn is_fusion(
  second: Machine,
  pairs: [Pair],
  scope: Scope,
  made: [Piece],
  state: Int,
  pieces: [Piece],
) -> Bool {
  opaque
  every scene: Scene {
    if agree_below(second, pairs, scene) and is_in(scope, scene.node.text) {
      translates(second, scene, made, state, pieces)
    }
  }
}

// The same, for any node with this text, and the rule that `original` has for it.
spec fn is_rule_for(
  second: Machine,
  pairs: [Pair],
  text: Text,
  made: [Piece],
  state: Int,
  original: Choice,
) -> Bool {
  opaque
  every scene: Scene {
    if agree_below(second, pairs, scene) and scene.node.text == text {
      translates(second, scene, made, state, chosen(original, text))
    }
  }
}

// The same for each of these texts, with calls on no later branches than `original` has.
spec fn are_rules_for(
  second: Machine,
  pairs: [Pair],
  texts: [Text],
  made: [List<Piece>],
  state: Int,
  original: Choice,
) -> Bool {
  made.size == texts.size
    and (every at in 0..made.size {
      is_rule_for(second, pairs, texts[at], made[at], state, original)
    })
    and every count: Int {
      if all_calls_within(original, count) {
        every rule in made { calls_within(rule, count) }
      }
    }
}

// Whether `translates` holds for any node, and the rules that the two choices have for it.
spec fn is_choice_of(
  second: Machine,
  pairs: [Pair],
  made: Choice,
  state: Int,
  original: Choice,
) -> Bool {
  opaque
  every scene: Scene {
    if agree_below(second, pairs, scene) {
      translates(
        second,
        scene,
        chosen(made, scene.node.text),
        state,
        chosen(original, scene.node.text),
      )
    }
  }
}

// Whether `made` gives what the second machine's `pieces` do, for the node that `matched` builds.
spec fn is_inlining(
  second: Machine,
  pairs: [Pair],
  scope: Scope,
  made: [Piece],
  pieces: [Piece],
  matched: Build,
) -> Bool {
  opaque
  every scene: Scene {
    if agree_below(second, pairs, scene) and is_in(scope, scene.node.text) {
      filled(scene.fused, made, scene.node)
          == filled(second, pieces, built(scene.first, matched, scene.node))
        and calls_run(second, pieces, built(scene.first, matched, scene.node))
        and (calls_run(scene.fused, made, scene.node)
          or not calls_run(scene.first, [:build(matched)], scene.node))
    }
  }
}

// The same for each branch of a node, none of which calls on a branch that `matched` doesn't.
spec fn are_inlinings(
  second: Machine,
  pairs: [Pair],
  scope: Scope,
  made: [List<Piece>],
  branches: [List<Piece>],
  matched: Build,
) -> Bool {
  made.size == branches.size and every at in 0..made.size {
    is_inlining(second, pairs, scope, made[at], branches[at], matched)
      and adds_no_branch(made[at], [:build(matched)])
  }
}

// Whether these are the rules of a pair's state.
spec fn is_state_of(
  first: Machine,
  second: Machine,
  pairs: [Pair],
  choices: [Choice],
  pair: Pair,
) -> Bool {
  pair.first < first.states.size
    and choices.size == first.states[pair.first].choices.size
    and every at in 0..choices.size {
      is_choice_of(second, pairs, choices[at], pair.second, first.states[pair.first].choices[at])
    }
}

spec fn is_product(first: Machine, second: Machine, fused: Machine, pairs: [Pair]) -> Bool {
  identical(fused.kinds, first.kinds)
    and fused.states.size == pairs.size
    and every number in 0..pairs.size {
      is_state_of(first, second, pairs, fused.states[number].choices, pairs[number])
    }
}

// Whether `made` only calls on branches that `pieces` do.
spec fn adds_no_branch(made: [Piece], pieces: [Piece]) -> Bool {
  every count: Int {
    if calls_within(pieces, count) { calls_within(made, count) }
  }
}

// What has been shown still holds when more pairs are added.

proof fn state_lasts(
  first: Machine,
  second: Machine,
  pairs: [Pair],
  more: [Pair],
  choices: [Choice],
  pair: Pair,
) {
  require pairs.is_prefix_of(more), is_state_of(first, second, pairs, choices, pair)
  claim is_state_of(first, second, more, choices, pair)
}

// A rule is made one piece at a time.

proof fn fusions_join(
  second: Machine,
  pairs: [Pair],
  scope: Scope,
  made: [Piece],
  next: [Piece],
  state: Int,
  pieces: [Piece],
  at: Int,
) {
  require 0 <= at < pieces.size
  require is_fusion(second, pairs, scope, made, state, pieces[..at])
  require is_fusion(second, pairs, scope, next, state, [pieces[at]])
  claim is_fusion(second, pairs, scope, made + next, state, pieces[..at + 1])

  prove every scene: Scene {
    if agree_below(second, pairs, scene) and is_in(scope, scene.node.text) {
      filled(scene.fused, made + next, scene.node)
        == translated(second, state, filled(scene.first, pieces[..at + 1], scene.node))
    }
  } by {
    filled_join(scene.fused, made, next, scene.node)
    translated_join(
      second,
      state,
      filled(scene.first, pieces[..at], scene.node),
      filled(scene.first, [pieces[at]], scene.node),
    )
  }
}

proof fn inlinings_join(
  second: Machine,
  pairs: [Pair],
  scope: Scope,
  made: [Piece],
  next: [Piece],
  pieces: [Piece],
  at: Int,
  matched: Build,
) {
  require 0 <= at < pieces.size
  require is_inlining(second, pairs, scope, made, pieces[..at], matched)
  require is_inlining(second, pairs, scope, next, [pieces[at]], matched)
  claim is_inlining(second, pairs, scope, made + next, pieces[..at + 1], matched)

  prove pieces[..at + 1] == pieces[..at] + [pieces[at]]
}

// A choice is made one case at a time. `others` is the scope of its rule for the other texts.

proof fn cases_join(
  second: Machine,
  pairs: [Pair],
  others: Scope,
  made: Choice,
  state: Int,
  original: Choice,
) {
  require others.text is none, (made.other is none) == (original.other is none)
  require every text in original.texts { made.texts.has(text) }
  require every text in others.own_texts { made.texts.has(text) }
  require every at, rule in made.rules {
    is_rule_for(second, pairs, made.texts.key_at(at), rule, state, original)
  }

  require if made.other is some(rule) {
    is_fusion(second, pairs, others, rule, state, original.other else [])
  }

  claim is_choice_of(second, pairs, made, state, original)
}

// The induction.

proof fn product_agrees(
  first: Machine,
  second: Machine,
  fused: Machine,
  pairs: [Pair],
  nodes: [Term],
) {
  require is_product(first, second, fused, pairs)
  decreases size_of_all(nodes)
  claim agree(first, second, fused, pairs, nodes)

  if nodes.last() is some(node) {
    product_agrees(first, second, fused, pairs, nodes[..nodes.size - 1])
    prove every branch in node.branches { agree(first, second, fused, pairs, branch) } by {
      product_agrees(first, second, fused, pairs, branch)
    }

    prove every number in 0..pairs.size {
      state_agrees(first, second, fused, pairs[number], number, nodes)
    } by {
      spec pair = pairs[number]
      spec rule = rule_for(first, pair.first, node.kind, node.text, node.branches.size)
      rule_agrees(second, pairs, number, Scene { first, fused, node })
      translated_join(
        second,
        pair.second,
        translated(first, pair.first, nodes[..nodes.size - 1]),
        filled(first, rule, node),
      )
    }
  }
}

proof fn rule_agrees(second: Machine, pairs: [Pair], number: Int, scene: Scene) {
  require is_product(scene.first, second, scene.fused, pairs), agree_below(second, pairs, scene)
  require 0 <= number < pairs.size

  spec made =
    rule_for(scene.fused, number, scene.node.kind, scene.node.text, scene.node.branches.size)
  spec rule = rule_for(
    scene.first,
    pairs[number].first,
    scene.node.kind,
    scene.node.text,
    scene.node.branches.size,
  )
  claim filled(scene.fused, made, scene.node)
    == translated(second, pairs[number].second, filled(scene.first, rule, scene.node))

  claim runs_on(second, pairs[number].second, filled(scene.first, rule, scene.node))
  claim calls_run(scene.fused, made, scene.node) or not calls_run(scene.first, rule, scene.node)
}
