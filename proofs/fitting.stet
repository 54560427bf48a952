// Why machines that fit are never refused. If the second can follow the first from their starts,
// then it can from each pair that's made, since some input leads there. So it has a rule for each
// node that it meets in the first's rules.
part of fusion

// Whether the second machine runs on whatever the first makes of the kinds that it declares.
spec fn can_follow(first: Machine, second: Machine, pair: Pair) -> Bool {
  opaque
  every nodes: List<Term> {
    if fits(first.kinds, nodes) {
      runs_on(second, pair.second, translated(first, pair.first, nodes))
    }
  }
}

spec fn all_follow(first: Machine, second: Machine, pairs: [Pair]) -> Bool {
  every pair in pairs { can_follow(first, second, pair) }
}

// The first machine, and the kind of node that one of its rules matches.
spec data Source { first: Machine, kind: Text, branches: Size }

spec fn is_matched(source: Source, node: Term) -> Bool {
  node.kind == source.kind
    and node.branches.size == source.branches
    and every branch in node.branches { fits(source.first.kinds, branch) }
}

// Whether this state of the second machine runs on whatever these pieces of the rule give.
spec fn can_translate(source: Source, second: Machine, state: Int, pieces: [Piece]) -> Bool {
  opaque
  calls_within(pieces, source.branches) and every node: Term {
    if is_matched(source, node) { runs_on(second, state, filled(source.first, pieces, node)) }
  }
}

// Whether the calls in the second machine's `pieces` run on whatever `matched` builds.
spec fn can_fill(source: Source, second: Machine, pieces: [Piece], matched: Build) -> Bool {
  opaque
  calls_within([:build(matched)], source.branches) and every node: Term {
    if is_matched(source, node) {
      calls_run(second, pieces, built(source.first, matched, node))
    }
  }
}

// What holds of a pair holds of each of its rules, and of each part of those.

proof fn rules_follow(first: Machine, second: Machine, pair: Pair, at: Int) {
  require is_complete(first), pair.first < first.states.size, 0 <= at < first.kinds.size
  require can_follow(first, second, pair)

  spec source = source_at(first, at)
  spec rule = first.states[pair.first].choices[at].rules[0]
  claim can_translate(source, second, pair.second, rule)

  prove every node: Term {
    if is_matched(source, node) { runs_on(second, pair.second, filled(first, rule, node)) }
  } by {
    prove fits(first.kinds, [node])
  }
}

spec fn source_at(first: Machine, at: Int) -> Source {
  require 0 <= at < first.kinds.size

  Source { first, kind: first.kinds.key_at(at), branches: first.kinds.value_at(at).branches.size }
}

proof fn each_piece_translates(second: Machine, state: Int, pieces: [Piece], at: Int) {
  require 0 <= at < pieces.size
  claim every source: Source {
    if can_translate(source, second, state, pieces) {
      can_translate(source, second, state, [pieces[at]])
    }
  }
}

proof fn call_follows(second: Machine, state: Size, call: Call) {
  claim every source: Source {
    if can_translate(source, second, state, [:call(call)]) {
      can_follow(source.first, second, Pair { first: call.state, second: state })
    }
  } by {
    prove has_call([:call(call)], call)
    prove every nodes: List<Term> {
      if fits(source.first.kinds, nodes) {
        runs_on(second, state, translated(source.first, call.state, nodes))
      }
    } by {
      spec node = holding(source.kind, source.branches, call.branch, nodes)
      prove is_matched(source, node)
      prove filled(source.first, [:call(call)], node) == translated(source.first, call.state, nodes)
    }
  }
}

proof fn build_has_rule(second: Machine, state: Int, build: Build) {
  claim every source: Source {
    if can_translate(source, second, state, [:build(build)]) {
      is_declared(second.kinds, build.kind, "", build.branches.size)
        and can_fill(
          source,
          second,
          rule_for(second, state, build.kind, "", build.branches.size),
          build,
        )
    }
  } by {
    spec node = holding(source.kind, source.branches, 0, [])
    prove is_matched(source, node)
    prove every any_node: Term {
      filled(source.first, [:build(build)], any_node) == [built(source.first, build, any_node)]
    }
  }
}
