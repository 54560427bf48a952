// A checked table, with numbers in place of the names of its states and branches.
import ./meaning {
  Term, built, calls_run, filled, is_declared, length_of, length_of_all, rule_for, runs_on, size_of,
  size_of_all, term, terms, translated,
}
import ./shape { calls_exist, calls_on, choice_calls, has_call, is_complete, is_runnable, tests }
import ./table { Kind, Label }
import ./tree { Tree }
import ./wording { describe_kind }

// `kinds` has each input kind under its name. The first state is the start.
pub data Machine { kinds: Map<Text, Kind>, states: List<State> }

// A state has one choice for each of the machine's kinds, in the same order.
pub data State { name: Text, choices: List<Choice> }

// A state's rules for one kind. `rules` has one for each of `texts`, in the same order, and `other`
// is the rule for the other texts. A kind that lists its texts has just those, and no `other`.
pub data Choice { texts: Set<Text>, rules: List<List<Piece>>, other: List<Piece>? }
  where rules.size == texts.size

pub type Piece = build(Build) | call(Call)
pub data Build { kind: Text, label: Label, branches: List<List<Piece>> }
pub data Call { state: Size, branch: Size }

// Returns the rule that this text gets, or with none, the rule for the other texts.
pub fn Choice.rule(self, text: Str?) -> [Piece]? {
  from self

  if text is some(known) and @texts.position(known) is some(at) { return @rules[at] }
  if @other is some(other) { other } else { none }
}

// Returns the calls that any of its rules make.
pub fn Choice.calls(self) -> List<Call> {
  claim every call: Call { result.has(call) == choice_calls(self, call) }

  var calls = @rules.flat_map(rule => calls_in(rule))
  if @other is some(rule) { calls.append(calls_in(rule)) }
  calls
}

// Returns all of a rule's calls, including those inside the nodes that it builds.
pub fn calls_in(pieces: [Piece]) -> List<Call> {
  claim every call: Call { result.has(call) == has_call(pieces, call) }
  claim every branch: Int {
    result.count(call => call.branch == branch) == calls_on(pieces, branch)
  }

  pieces.flat_map(piece => match piece {
    :call(call) => List.filled(1, call)
    :build(build) => build.branches.flat_map(branch => calls_in(branch))
  })
}

// A state met a node that it has no rule for. `declared` is how many branches the table says that
// this kind has, or none if it doesn't declare the kind. If the node has that many, then it's the
// text that isn't listed. That's `text`, unless it comes from the input and could be anything.
pub data Misfit { state: Text, kind: Text, text: Text? = none, branches: Int, declared: Int? }

Misfit is Shown {
  fn text(self) -> Text {
    gap = "state {@state} has no rule for kind {describe_kind(@kind, @text)}"
    declared = @declared else return gap
    if declared != @branches {
      return "{gap} with {@branches.with_noun("branch", "branches")}, only with {declared}"
    }

    if @text is none { "{gap} with a text that isn't listed" } else { gap }
  }
}

// Returns a state's rules for a node of this kind with this many branches.
pub fn Machine.choice(self, state: Size, kind: Text, branches: Size) -> read Choice fails Misfit {
  proved require is_complete(self)
  require state < @states.size

  position = @kinds.position(kind)
  declared = position.map(at => @kinds.value_at(at).branches.size)
  if position is some(at) and declared == branches { return @states[state].choices[at] }
  fail Misfit { state: @states[state].name, kind, branches, declared }
}

// Returns the one among them that's for this text, or with none, for the kind's other texts.
pub fn Machine.rule(self, state: Size, kind: Text, text: Str?, branches: Size) -> [Piece]
    fails Misfit {
  from self
  proved require is_complete(self)
  require state < @states.size

  // With none, this is about each text that has no rule of its own.
  claim every node: Term {
    if text == node.text or (text is none and not tests(self, state, kind, node.text)) {
      succeeds == is_declared(@kinds, kind, node.text, branches)
        and if succeeds { result == rule_for(self, state, kind, node.text, branches) }
    }
  }

  @choice(state, kind, branches).rule(text)
    else fail Misfit { state: @states[state].name, kind, text, branches, declared: branches }
}

// Nodes are checked as they're reached. Checking them first would visit the discarded branches.
pub fn Machine.run(self, trees: [Tree]) -> List<Tree> fails Misfit {
  proved require is_runnable(self)
  claim never panics except ["deep recursion"]
  claim if succeeds { terms(result) == translated(self, 0, terms(trees)) }
  claim succeeds == runs_on(self, 0, terms(trees))
  claim terminates

  var out = List<Tree>()
  @translate(0, trees, edit out)
  out
}

fn Machine.translate(self, state: Size, trees: [Tree], edit out: List<Tree>) fails Misfit {
  proved require is_runnable(self), state < @states.size
  decreases (size_of_all(terms(trees)), 1, 0, 0)
  claim terminates
  claim if succeeds {
    terms(out) == terms(old out) + translated(self, state, terms(trees))
  }

  claim succeeds == runs_on(self, state, terms(trees))

  for at, tree in trees {
    // The output so far is what the state makes of the trees so far.
    invariant terms(out) == terms(old out) + translated(self, state, terms(trees)[..at])

    // allow(deep-input): the trees that are read and built set the depth, and it has no other limit.
    @fill(@rule(state, tree.kind, tree.text, tree.branches.size), tree, edit out)
  }
}

fn Machine.fill(self, pieces: [Piece], matched: Tree, edit out: List<Tree>) fails Misfit {
  proved require is_runnable(self), calls_exist(self, pieces, matched.branches.size)
  decreases (size_of(term(matched)), 0, length_of_all(pieces), 1)
  claim if succeeds {
    terms(out) == terms(old out) + filled(self, pieces, term(matched))
  }

  claim succeeds == calls_run(self, pieces, term(matched))

  for piece in pieces {
    match piece {
      :call(call) => @translate(call.state, matched.branches[call.branch], edit out)
      :build(build) => out.push(@build(build, matched))
    }
  }
}

fn Machine.build(self, build: Build, matched: Tree) -> Tree fails Misfit {
  proved require is_runnable(self)
  proved require every pieces in build.branches { calls_exist(self, pieces, matched.branches.size) }
  decreases (size_of(term(matched)), 0, length_of(:build(build)), 0)
  claim if succeeds { term(result) == built(self, build, term(matched)) }
  claim succeeds == every pieces in build.branches { calls_run(self, pieces, term(matched)) }

  var branches = List<List<Tree>>()
  for at, pieces in build.branches {
    invariant branches.size == at

    var branch = List<Tree>()
    @fill(pieces, matched, edit branch)
    branches.push(branch)
  }

  Tree { kind: build.kind, text: build.label.apply(matched.text), branches }
}
