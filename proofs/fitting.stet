// Why machines that fit are never refused. If the second can follow the first from their starts,
// then it can from each pair that's made, since some input leads there. So it has a rule for each
// node that it meets in the first's rules.
part of fusion

// Whether the second machine runs on whatever the first makes of the kinds that it declares.
spec fn can_follow(first: Machine, second: Machine, pair: Pair) -> Bool {
  opaque
  every nodes: List<Term> {
    if fits(first.kinds, nodes) {
      runs_on(second, pair.second, translated(first, pair.first, nodes))
    }
  }
}

spec fn all_follow(first: Machine, second: Machine, pairs: [Pair]) -> Bool {
  every pair in pairs { can_follow(first, second, pair) }
}

// The first machine, and the kind and text of a node that one of its rules matches.
spec data Source { first: Machine, kind: Text, text: Text, branches: Size }

spec fn is_matched(source: Source, node: Term) -> Bool {
  node.kind == source.kind
    and node.text == source.text
    and node.branches.size == source.branches
    and every branch in node.branches { fits(source.first.kinds, branch) }
}

// Whether this is the text that a rule is being made for. A rule for the other texts is tried on
// one that the second machine never tests.
spec fn is_sample(text: Text, second: Machine, known: Text?) -> Bool {
  if known is some(only) { text == only } else { text.size > longest_test(second) }
}

// No text that the machine tests is longer than this.
spec fn longest_test(machine: Machine) -> Int {
  opaque

  claim result >= 0
  claim every state in machine.states {
    every choice in state.choices { total_size(choice.texts) <= result }
  }

  machine.states.sum(state => state.choices.sum(choice => total_size(choice.texts)))
}

// Whether this state of the second machine runs on whatever these pieces of the rule give.
spec fn can_fuse(
  source: Source,
  second: Machine,
  known: Text?,
  state: Int,
  pieces: [Piece],
) -> Bool {
  opaque
  is_sample(source.text, second, known)
    and calls_within(pieces, source.branches)
    and every node: Term {
      if is_matched(source, node) { runs_on(second, state, filled(source.first, pieces, node)) }
    }
}

// Whether the calls in the second machine's `pieces` run on whatever `matched` builds.
spec fn can_inline(
  source: Source,
  second: Machine,
  known: Text?,
  pieces: [Piece],
  matched: Build,
) -> Bool {
  opaque
  is_sample(source.text, second, known)
    and calls_within([:build(matched)], source.branches)
    and every node: Term {
      if is_matched(source, node) {
        calls_run(second, pieces, built(source.first, matched, node))
      }
    }
}

// Whether this state of the second machine runs on whatever these rules of the first give.
spec fn can_choose(first: Machine, second: Machine, state: Int, choice: Choice) -> Bool {
  opaque
  every known: Text? {
    if gets_a_rule(choice, known) {
      any source: Source {
        identical(source.first, first)
          and can_fuse(source, second, known, state, chosen(choice, sample(second, choice, known)))
      }
    }
  }
}

// Whether pairs have only been added, and they all follow if the choice and the earlier ones did.
spec fn adds_fitting_pairs(
  second: Machine,
  state: Int,
  choice: Choice,
  before: Pairs,
  pairs: Pairs,
) -> Bool {
  before.keys().is_prefix_of(pairs.keys()) and every first: Machine {
    if can_choose(first, second, state, choice) and all_follow(first, second, before.keys()) {
      all_follow(first, second, pairs.keys())
    }
  }
}

// Whether there's a rule for this text, or with none, for the other texts.
spec fn gets_a_rule(choice: Choice, known: Text?) -> Bool {
  choice.other is not none or (known is some(text) and choice.texts.has(text))
}

// The text if it's known, and otherwise one that neither machine tests.
spec fn sample(second: Machine, choice: Choice, known: Text?) -> Text {
  claim is_sample(result, second, known)
  claim known is not none or not choice.texts.has(result)

  known else text_beyond(longest_test(second) + total_size(choice.texts))
}

// What holds of a pair holds of each of its rules, and of each part of those.

proof fn rules_follow(first: Machine, second: Machine, pair: Pair, at: Int) {
  require is_complete(first), pair.first < first.states.size, 0 <= at < first.kinds.size
  require can_follow(first, second, pair)

  spec choice = first.states[pair.first].choices[at]
  claim can_choose(first, second, pair.second, choice)

  prove every known: Text? {
    if gets_a_rule(choice, known) {
      any source: Source {
        identical(source.first, first)
          and can_fuse(
            source,
            second,
            known,
            pair.second,
            chosen(choice, sample(second, choice, known)),
          )
      }
    }
  } by {
    rule_follows(first, second, pair, at, known, sample(second, choice, known))
  }
}

proof fn rule_follows(
  first: Machine,
  second: Machine,
  pair: Pair,
  at: Int,
  known: Text?,
  text: Text,
) {
  require is_complete(first), pair.first < first.states.size, 0 <= at < first.kinds.size
  require can_follow(first, second, pair), is_sample(text, second, known)
  require gets_a_rule(first.states[pair.first].choices[at], text)

  spec source = source_at(first, at, text)
  spec rule = chosen(first.states[pair.first].choices[at], text)
  claim can_fuse(source, second, known, pair.second, rule)

  prove every node: Term {
    if is_matched(source, node) { runs_on(second, pair.second, filled(first, rule, node)) }
  } by {
    prove fits(first.kinds, [node])
  }
}

spec fn source_at(first: Machine, at: Int, text: Text) -> Source {
  require 0 <= at < first.kinds.size

  Source {
    first,
    kind: first.kinds.key_at(at),
    text,
    branches: first.kinds.value_at(at).branches.size,
  }
}

proof fn each_piece_fuses(second: Machine, known: Text?, state: Int, pieces: [Piece], at: Int) {
  require 0 <= at < pieces.size
  claim every source: Source {
    if can_fuse(source, second, known, state, pieces) {
      can_fuse(source, second, known, state, [pieces[at]])
    }
  }
}

proof fn call_follows(second: Machine, known: Text?, state: Size, call: Call) {
  claim every source: Source {
    if can_fuse(source, second, known, state, [:call(call)]) {
      can_follow(source.first, second, Pair { first: call.state, second: state })
    }
  } by {
    prove has_call([:call(call)], call)
    prove every nodes: List<Term> {
      if fits(source.first.kinds, nodes) {
        runs_on(second, state, translated(source.first, call.state, nodes))
      }
    } by {
      spec node = holding(source.kind, source.text, source.branches, call.branch, nodes)
      prove is_matched(source, node)
      prove filled(source.first, [:call(call)], node) == translated(source.first, call.state, nodes)
    }
  }
}

// The text of the node that `build` makes from the source's.
spec fn built_text(source: Source, build: Build) -> Text { build.label.gives(source.text) }

proof fn build_has_rule(second: Machine, known: Text?, state: Int, build: Build) {
  claim every source: Source {
    if can_fuse(source, second, known, state, [:build(build)]) {
      (if known is some(only) {
        source.text == only
      } else {
        build.label is :fixed(_) or not tests(second, state, build.kind, built_text(source, build))
      })
        and is_declared(second.kinds, build.kind, built_text(source, build), build.branches.size)
        and can_inline(
          source,
          second,
          known,
          rule_for(second, state, build.kind, built_text(source, build), build.branches.size),
          build,
        )
    }
  } by {
    spec node = holding(source.kind, source.text, source.branches, 0, [])
    prove is_matched(source, node)
    prove every any_node: Term {
      filled(source.first, [:build(build)], any_node) == [built(source.first, build, any_node)]
    }
  }
}
