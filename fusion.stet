// Fuses two machines into one, by running the second on the first's rules in place of its output.
//
// A fused state is a pair of states, and gives what the second would make of the first's output.
// Where the second meets a node that a rule of the first builds, its own rule is inlined there and
// then. Where it meets a call, whose output isn't known yet, that becomes a call of the pair.
//
// If the second tests a text that the first passes on from its input, the fused state makes that
// test on the input instead, with a rule for each text that's tested. Any fixed text that the first
// puts around it is taken off those texts, and one that doesn't have it needs no rule.
import ./machine { Build, Call, Choice, Machine, Misfit, Piece, State, calls_in }
import ./meaning {
  Term, built, calls_run, chosen, filled, filled_join, fits, is_declared, length_of, length_of_all,
  rule_for, runs_on, size_of_all, translated, translated_join,
}
import ./proofs/witnesses { holding, text_beyond, total_size }
import ./shape {
  all_calls_within, calls_within, covers_kind, covers_kinds, has_call, is_complete, tests,
}
import ./table { Kind, Label }

part proofs/fitting, proofs/fusion, proofs/jobs, widening

data Pair { first: Size, second: Size }

// The pairs that have been called so far. A pair's position is its number in the fused machine.
type Pairs = Map<Pair, ()>

// The input's texts that a rule is being made for. That's just `text` if there is one. Otherwise
// it's all but `own_texts`, which are those known so far to need their own rules in the fused
// state.
data Scope { text: Text?, own_texts: Set<Text> = Set() }

// Only the pairs that the start leads to are made. It fails if some input would make the first
// machine give a node that the second reaches and has no rule for.
pub fn fuse(first: Machine, second: Machine) -> Machine fails Misfit {
  proved require is_complete(first), is_complete(second)
  claim if succeeds { is_complete(result) }
  claim if succeeds { identical(result.kinds, first.kinds) }
  claim if succeeds {
    every nodes: List<Term> {
      translated(result, 0, nodes) == translated(second, 0, translated(first, 0, nodes))
    }
  }

  claim if succeeds {
    every nodes: List<Term> {
      runs_on(second, 0, translated(first, 0, nodes))
        and (runs_on(result, 0, nodes) or not runs_on(first, 0, nodes))
    }
  }

  claim if every nodes: List<Term> {
    if fits(first.kinds, nodes) { runs_on(second, 0, translated(first, 0, nodes)) }
  } {
    succeeds
  }

  var pairs = Pairs(), states = List<State>(), names = Set<Text>()
  pairs[Pair { first: 0, second: 0 }] = ()
  while states.size < pairs.size {
    invariant states.size <= pairs.size
      and pairs.size > 0
      and pairs.keys()[0] == Pair { first: 0, second: 0 }

    // The heart of the proof: each finished state has the rules of its pair.
    invariant every number in 0..states.size {
      is_state_of(first, second, pairs.keys(), states[number].choices, pairs.keys()[number])
    }

    invariant if can_follow(first, second, Pair { first: 0, second: 0 }) {
      all_follow(first, second, pairs.keys())
    }

    spec before = pairs.keys()
    pair = pairs.key_at(states.size)
    choices = choices_of(first, second, pair, edit pairs) catch misfit {
      fail widen(first, second, misfit)
    }

    prove every number in 0..states.size {
      is_state_of(first, second, pairs.keys(), states[number].choices, before[number])
    } by {
      state_lasts(first, second, before, pairs.keys(), states[number].choices, before[number])
    }

    name = "{first.states[pair.first].name}/{second.states[pair.second].name}"
    states.push(State { name: reserve_name(name, edit names), choices })
  }

  fused = Machine { kinds: copy first.kinds, states }
  prove every nodes: List<Term> {
    state_agrees(first, second, fused, Pair { first: 0, second: 0 }, 0, nodes)
  } by {
    product_agrees(first, second, fused, pairs.keys(), nodes)
  }

  fused
}

fn choices_of(first: Machine, second: Machine, pair: Pair, edit pairs: Pairs) -> List<Choice> {
  proved require is_complete(first), is_complete(second), pairs.keys().has(pair)
  claim if succeeds { (old pairs).keys().is_prefix_of(pairs.keys()) }
  claim if succeeds { is_state_of(first, second, pairs.keys(), result, pair) }
  claim if succeeds { covers_kinds(result, first.kinds) }
  claim if all_follow(first, second, (old pairs).keys()) {
    succeeds and all_follow(first, second, pairs.keys())
  }

  var choices = List<Choice>()
  for at, original in first.states[pair.first].choices {
    invariant choices.size == at and (old pairs).keys().is_prefix_of(pairs.keys())

    proof if can_follow(first, second, pair) { rules_follow(first, second, pair, at) }
    choices.push(fuse_choice(second, pair.second, original, edit pairs))
  }

  choices
}

// Returns what a state of the second machine makes of the first's rules for one kind.
fn fuse_choice(second: Machine, state: Size, original: Choice, edit pairs: Pairs) -> Choice {
  proved require is_complete(second)
  claim if succeeds {
    adds_fitting_pairs(second, state, original, old pairs, pairs)
  }

  claim if succeeds { is_choice_of(second, pairs.keys(), result, state, original) }
  claim if succeeds {
    every kind: Kind {
      if covers_kind(original, kind) { covers_kind(result, kind) }
    }
  }

  claim every first: Machine {
    if can_choose(first, second, state, original)
        and all_follow(first, second, (old pairs).keys()) {
      succeeds
    }
  }

  var rules = List<List<Piece>>(), other: List<Piece>? = none

  // The proof keeps the texts that `rules` are for, and the scope of `other`.
  spec var done = List<Text>()
  spec var others = Scope { text: none }
  texts = split_by_texts(original, (rule, edit scope) => {
    invariant adds_fitting_pairs(second, state, original, old pairs, pairs)
    invariant are_rules_for(second, pairs.keys(), done, rules, state, original)
    invariant if other is some(made) {
      is_fusion(second, pairs.keys(), others, made, state, original.other else [])
    }

    made = fuse_pieces(second, state, rule, edit scope, edit pairs)
    if scope.text is some(text) {
      rules.push(made)
      spec done = done + [text]
    } else {
      other = made
      spec others = scope
    }
  })

  choice = Choice { texts, rules, other }

  // Each text either has its own rule, or is in the scope of the rule for the other texts.
  prove done == choice.texts.keys()
  proof cases_join(second, pairs.keys(), others, choice, state, original)
  choice
}

// Visits each case that a fused state has for one kind, with the first machine's rule for it. A
// text is a case of its own if the first machine has a rule for it, or if the second tests it. The
// other texts go first, since that visit finds those tests. Returns the texts in the order of their
// visits.
inline fn split_by_texts<E>(choice: Choice, visit: fn([Piece], edit Scope) fails E) -> Set<Text>
    fails E {
  var others = Scope { text: none, own_texts: copy choice.texts }
  if choice.other is some(rule) { visit(rule, edit others) }

  texts = take others.own_texts
  for text in texts {
    var scope = Scope { text }
    rule = choice.rule(text) else panic("only the rule for the other texts adds any")
    visit(rule, edit scope)
  }

  texts
}

// Returns the pieces of a fused rule, for what a state of the second machine makes of part of a
// rule of the first.
fn fuse_pieces(
  second: Machine,
  state: Size,
  pieces: [Piece],
  edit scope: Scope,
  edit pairs: Pairs,
) -> List<Piece> {
  proved require is_complete(second)
  decreases (length_of_all(pieces), 2, 0, 0)
  claim terminates

  spec job = fusing(second, state, pieces, old scope, old pairs)
  claim if succeeds { job.is_done(result, scope, pairs) } else { job.cannot_fit() }

  var out = List<Piece>()
  for at, piece in pieces {
    invariant job.is_on_track(scope, pairs)

    proof each_piece_fuses(second, scope.text, state, pieces, at)

    // allow(deep-input): this goes as deep as running the second machine on the rule's output would.
    next = fuse_piece(second, state, piece, edit scope, edit pairs)
    proof fusions_join(second, pairs.keys(), scope, out, next, state, pieces, at)
    out.append(next)
  }

  out
}

fn fuse_piece(
  second: Machine,
  state: Size,
  piece: Piece,
  edit scope: Scope,
  edit pairs: Pairs,
) -> List<Piece> {
  proved require is_complete(second)
  decreases (length_of(piece), 1, 0, 0)

  spec job = fusing(second, state, [piece], old scope, old pairs)
  claim if succeeds { job.is_done(result, scope, pairs) } else { job.cannot_fit() }

  match piece {
    :call(call) => {
      proof call_follows(second, scope.text, state, call)
      number = pairs.position_or_insert(Pair { first: call.state, second: state }, ())
      [:call(Call { state: number, branch: call.branch })]
    }
    :build(build) => {
      proof build_has_rule(second, scope.text, state, build)
      rule = rule_for_built(second, state, build, edit scope)
      inline_pieces(second, rule, build, edit scope, edit pairs)
    }
  }
}

// Returns the second machine's rule for a node that the first builds. If its text comes from the
// input and isn't known, that's the rule for the other texts, so the inputs that would lead to
// another rule are added to the scope's `own_texts`.
//
// This and `fuse_labels` are each called from two places, which keeps them from being inlined. In
// the recursion, their locals would leave room for fewer levels, as test/depth.sh would show.
fn rule_for_built(second: Machine, state: Size, build: Build, edit scope: Scope) -> [Piece] {
  from second
  proved require is_complete(second)
  claim if succeeds {
    narrows(scope, old scope) and every node: Term {
      if is_in(scope, node.text) { is_rule_for_built(second, state, build, node.text, result) }
    }
  }

  kind = build.kind
  count = build.branches.size

  // A fixed text is the commonest, and this saves copying it.
  if build.label is :fixed(text) { return second.rule(state, kind, text, count) }

  input: Label = if scope.text is some(text) { :fixed(text) } else { :matched }
  match fuse_labels(input, build.label) {
    :fixed(text) => return second.rule(state, kind, text, count)
    :matched => scope.add_own_texts("", second.choice(state, kind, count).texts, "")
    :around(before, after) =>
      scope.add_own_texts(before, second.choice(state, kind, count).texts, after)
  }

  second.rule(state, kind, none, count)
}

// Adds each text that becomes one of those tested when it's put between these two.
fn Scope.add_own_texts(edit self, before: Str, tested: Set<Text>, after: Str) {
  claim narrows(self, old self)
  claim every text: Text {
    @own_texts.has(text) == ((old @own_texts).has(text) or tested.has(before + text + after))
  }

  for joined in tested {
    invariant every text: Text {
      whole = before + text + after
      @own_texts.has(text)
        == ((old @own_texts).has(text) or (tested.has(whole) and not _rest.has(whole)))
    }

    if between(before, joined, after) is some(text) { @own_texts.add(text) }
  }
}

// Returns what's left of a text without this beginning and this end, which mustn't overlap.
fn between(before: Str, text: Str, after: Str) -> Str? {
  from text
  claim every inner: Text { (result == inner) == (text == before + inner + after) }

  try (try text.strip_prefix(before)).strip_suffix(after)
}

// Returns one label that gives what `second` makes of the text that `first` gives.
fn fuse_labels(first: Label, second: Label) -> Label {
  claim every text: Text { result.gives(text) == second.gives(first.gives(text)) }

  match second {
    :fixed(_) => second
    :matched => first
    :around(before, after) => match first {
      :fixed(text) => :fixed(second.apply(text))
      :matched => second
      :around(inner_before, inner_after) => :around(before + inner_before, inner_after + after)
    }
  }
}

// Returns the pieces of a fused rule, for what part of a rule of the second machine gives when it
// matches a node that the first builds.
fn inline_pieces(
  second: Machine,
  pieces: [Piece],
  matched: Build,
  edit scope: Scope,
  edit pairs: Pairs,
) -> List<Piece> {
  proved require is_complete(second)
  decreases (length_of(:build(matched)), 0, length_of_all(pieces), 2)

  spec job = inlining(second, pieces, matched, old scope, old pairs)
  claim if succeeds { job.is_done(result, scope, pairs) } else { job.cannot_fit() }

  var out = List<Piece>()
  for at, piece in pieces {
    invariant job.is_on_track(scope, pairs)

    next = inline_piece(second, piece, matched, edit scope, edit pairs)
    proof inlinings_join(second, pairs.keys(), scope, out, next, pieces, at, matched)
    out.append(next)
  }

  out
}

fn inline_piece(
  second: Machine,
  piece: Piece,
  matched: Build,
  edit scope: Scope,
  edit pairs: Pairs,
) -> List<Piece> {
  proved require is_complete(second)
  decreases (length_of(:build(matched)), 0, length_of(piece), 1)

  spec job = inlining(second, [piece], matched, old scope, old pairs)
  claim if succeeds { job.is_done(result, scope, pairs) } else { job.cannot_fit() }

  match piece {
    :call(call) =>
      fuse_pieces(second, call.state, matched.branches[call.branch], edit scope, edit pairs)
    :build(build) => {
      // The label is made last, so that it takes no room on the stack during the recursion.
      branches = inline_branches(second, build, matched, edit scope, edit pairs)
      label = fuse_labels(matched.label, build.label)
      [:build(Build { kind: build.kind, label, branches })]
    }
  }
}

fn inline_branches(
  second: Machine,
  build: Build,
  matched: Build,
  edit scope: Scope,
  edit pairs: Pairs,
) -> List<List<Piece>> {
  proved require is_complete(second)
  decreases (length_of(:build(matched)), 0, length_of(:build(build)), 0)

  spec job = inlining(second, [:build(build)], matched, old scope, old pairs)
  claim if succeeds {
    job.is_on_track(scope, pairs)
      and are_inlinings(second, pairs.keys(), scope, result, build.branches, matched)
  } else {
    job.cannot_fit()
  }

  var branches = List<List<Piece>>()
  for at, pieces in build.branches {
    invariant branches.size == at
    invariant job.is_on_track(scope, pairs)

    branches.push(inline_pieces(second, pieces, matched, edit scope, edit pairs))
  }

  branches
}

// Two pairs can have the same joined name, as "a/b" with "c" and "a" with "b/c" do.
fn reserve_name(wanted: Text, edit taken: Set<Text>) -> Text {
  var name = wanted, attempt = 1
  while not taken.add(name) {
    attempt += 1
    name = "{wanted}.{attempt}"
  }

  name
}
