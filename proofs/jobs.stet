// What each of the recursive functions that make a fused rule claims, said once. proofs/fusion.stet
// shows from it that the fused machine is right, and proofs/fitting.stet that a refusal is.
part of fusion

// One call's task, with the scope and the pairs that it starts from.
spec data Job { second: Machine, task: Task, scope: Scope, pairs: List<Pair> }

spec type Task =
  // What this state of the second machine makes of these pieces of the first.
  | fusing(Int, List<Piece>)
  // What these pieces of the second machine give, for this node that the first builds.
  | inlining(List<Piece>, Build)

spec fn fusing(second: Machine, state: Int, pieces: [Piece], scope: Scope, pairs: Pairs) -> Job {
  Job { second, task: :fusing(state, pieces), scope, pairs: pairs.keys() }
}

spec fn inlining(
  second: Machine,
  pieces: [Piece],
  matched: Build,
  scope: Scope,
  pairs: Pairs,
) -> Job {
  Job { second, task: :inlining(pieces, matched), scope, pairs: pairs.keys() }
}

// Whether `made` does the task for each text that's left in the scope, on the same branches.
spec fn Job.is_met_by(self, made: [Piece], scope: Scope, pairs: Pairs) -> Bool {
  match @task {
    :fusing(state, pieces) =>
      is_fusion(@second, pairs.keys(), scope, made, state, pieces) and adds_no_branch(made, pieces)
    :inlining(pieces, matched) => is_inlining(@second, pairs.keys(), scope, made, pieces, matched)
      and adds_no_branch(made, [:build(matched)])
  }
}

// Whether the second machine can follow this source's, in the task and from each pair so far.
spec fn Job.fits(self, source: Source) -> Bool {
  all_follow(source.first, @second, @pairs) and match @task {
    :fusing(state, pieces) => can_fuse(source, @second, @scope.text, state, pieces)
    :inlining(pieces, matched) => can_inline(source, @second, @scope.text, pieces, matched)
  }
}

// Whether the scope has only narrowed, and the pairs have only grown, by ones that fit if the job
// did.
spec fn Job.is_on_track(self, scope: Scope, pairs: Pairs) -> Bool {
  @pairs.is_prefix_of(pairs.keys()) and narrows(scope, @scope) and every source: Source {
    if @fits(source) { all_follow(source.first, @second, pairs.keys()) }
  }
}

spec fn Job.is_done(self, made: [Piece], scope: Scope, pairs: Pairs) -> Bool {
  @is_on_track(scope, pairs) and @is_met_by(made, scope, pairs)
}

spec fn Job.cannot_fit(self) -> Bool {
  every source: Source { not @fits(source) }
}
