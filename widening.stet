// Chooses the misfit that a refusal gives. Fusing stops at the first that it meets, but it's no use
// naming one text if that state can also get the kind with any text from the input.
part of fusion

// The pairs that some input leads to, and the misfits among them whose text could be anything.
data Search { pairs: Pairs, open: Set<Misfit> }

// Returns a misfit of the same state and kind whose text could be anything, or else the one given.
fn widen(first: Machine, second: Machine, misfit: Misfit) -> Misfit {
  proved require is_complete(first), is_complete(second)

  // There may be far more pairs than fusing had made, so they're only searched if that could help.
  if misfit.text is none or not can_pass_any_text(first, misfit.kind) { return misfit }

  unlisted = Misfit { ..misfit, text: none }
  var search = Search { pairs: Pairs(), open: Set() }, done = 0
  search.pairs[Pair { first: 0, second: 0 }] = ()
  while done < search.pairs.size {
    pair = search.pairs.key_at(done)
    states = Set.of([pair.second])
    for choice in first.states[pair.first].choices {
      _ = split_by_texts(
        choice,
        (rule, edit scope) => search.follow(second, states, rule, edit scope),
      )
    }

    if search.open.has(unlisted) { return unlisted }
    done += 1
  }

  // Any that's left has the wrong number of branches, which no list of texts would mend either.
  search.open.keys().first_where(other => other.state == misfit.state and other.kind == misfit.kind)
    else misfit
}

// Whether a rule for the other texts passes its text on to a node of this kind.
fn can_pass_any_text(first: Machine, kind: Text) -> Bool {
  first.states.any(state => state.choices.any(choice => {
    choice.other is some(rule) and passes_text(rule, kind)
  }))
}

fn passes_text(pieces: [Piece], kind: Text) -> Bool {
  for piece in pieces {
    :build(build) = piece else continue
    if build.kind == kind and build.label is not :fixed(_) { return true }
    if build.branches.any(branch => passes_text(branch, kind)) { return true }
  }

  false
}

// Follows these states of the second machine through part of a rule of the first. A state that has
// no rule for a node goes on to the next one, but never gets what's inside it.
fn Search.follow(
  edit self,
  second: Machine,
  states: Set<Size>,
  pieces: [Piece],
  edit scope: Scope,
) {
  proved require is_complete(second)

  for piece in pieces {
    match piece {
      :call(call) => for state in states { @pairs[Pair { first: call.state, second: state }] = () }
      :build(build) => for at, called in @states_inside(second, states, build, edit scope) {
        if not called.is_empty() { @follow(second, called, build.branches[at], edit scope) }
      }
    }
  }
}

// Returns the states that these call on each branch of a node that the first machine builds.
fn Search.states_inside(
  edit self,
  second: Machine,
  states: Set<Size>,
  build: Build,
  edit scope: Scope,
) -> List<Set<Size>> {
  proved require is_complete(second)

  var called = List.filled(build.branches.size, Set<Size>())
  for state in states {
    rule = rule_for_built(second, state, build, edit scope) catch misfit {
      if scope.text is none and build.label is not :fixed(_) { @open.add(misfit) }
      continue
    }

    for call in calls_in(rule) { called[call.branch].add(call.state) }
  }

  called
}
