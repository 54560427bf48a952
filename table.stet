// A translation as its author writes it. Nothing here has been checked yet.

// A kind of input node, with the names that rules use for its branches. If it lists any texts, it
// can have no others.
pub data Kind { name: Text, texts: List<Text> = [], branches: List<Text> = [] }

pub spec fn Kind.allows(self, text: Text) -> Bool { @texts.is_empty() or @texts.has(text) }

// The roots of the input are translated in the start state.
pub data Table { kinds: List<Kind>, start: Text, rules: List<Rule> }

// Says what a node becomes when it's translated in this state. The order of rules doesn't matter.
pub data Rule { state: Text, pattern: Pattern, output: List<Output> }

// A node gets its state's rule with the first of these that fits it.
pub type Pattern =
  // This kind, with exactly this text.
  | text(Text, Text)
  // This kind, with any text.
  | kind(Text)
  // Any node.
  | otherwise

// A part of a rule's output.
pub type Output =
  // A new node.
  | node(Node)
  // What the nodes in one branch become in some state.
  | call(Call)
  // What the nodes in all of the branches become in this state.
  | call_all(Text)
  // The matched node's kind and text, around what each of its branches becomes in this state.
  | rebuild(Text)

pub data Node { kind: Text, label: Label = :fixed(""), branches: List<List<Output>> = [] }
pub data Call { state: Text, branch: Text }

// A new node's text.
pub type Label =
  // This text.
  | fixed(Text)
  // The matched node's text.
  | matched
  // The first of these, then the matched node's text, and then the second.
  | around(Text, Text)

// The new node's text, given the matched node's.
pub fn Label.apply(self, matched: Text) -> Text {
  claim result == @gives(matched)

  match self {
    :fixed(text) => text
    :matched => matched
    :around(before, after) => "{before}{matched}{after}"
  }
}

pub spec fn Label.gives(self, matched: Text) -> Text {
  match self {
    :fixed(text) => text
    :matched => matched
    :around(before, after) => before + matched + after
  }
}

// Returns every state that the table mentions, beginning with the start state.
pub fn Table.states(self) -> List<Text> {
  claim result.size > 0 and result[0] == @start
  claim result.all_distinct(state => state)
  claim every state: Text { result.has(state) == @mentions(state) }

  var states = Set.of([@start])
  for at, rule in @rules {
    invariant every state: Text {
      if states.has(state) { @mentions(state) }
    }

    invariant every earlier in @rules[..at] { states.has(earlier.state) }

    states.add(rule.state)
  }

  for at, rule in @rules {
    invariant states.size > 0 and states.keys()[0] == @start
    invariant every state: Text {
      if states.has(state) { @mentions(state) }
    }

    invariant every other in @rules { states.has(other.state) }
    invariant every earlier in @rules[..at] {
      every state: Text {
        if names_state(earlier.output, state) { states.has(state) }
      }
    }

    add_states(rule.output, edit states)
  }

  states.keys()
}

fn add_states(outputs: [Output], edit states: Set<Text>) {
  claim (old states).keys().is_prefix_of(states.keys())
  claim every state: Text {
    states.has(state) == ((old states).has(state) or names_state(outputs, state))
  }

  for output in outputs {
    match output {
      :node(node) => for branch in node.branches { add_states(branch, edit states) }
      :call(Call { state, .. }) | :call_all(state) | :rebuild(state) => { states.add(state) }
    }
  }
}

// Whether this is the start state, or has a rule, or is named in one.
pub spec fn Table.mentions(self, state: Text) -> Bool {
  state == @start or any rule in @rules { rule.state == state or names_state(rule.output, state) }
}

pub spec fn names_state(outputs: [Output], state: Text) -> Bool {
  any output in outputs {
    match output {
      :node(node) => any branch in node.branches { names_state(branch, state) }
      :call(call) => call.state == state
      :call_all(named) | :rebuild(named) => named == state
    }
  }
}

// A cell of a table. With no text, it's for the kind's texts that have no cell of their own.
pub data Case { state: Text, kind: Text, text: Text? = none }

// A state needs one rule for each case of a kind. Those are its listed texts. With no list, they're
// the texts that the state has rules for, and none, which stands for all the others.
pub spec fn has_case(rules: [Rule], state: Text, kind: Kind, text: Text?) -> Bool {
  own = text else return kind.texts.is_empty()
  if kind.texts.is_empty() { tests_text(rules, state, kind.name, own) } else { kind.texts.has(own) }
}

// Whether the state has a rule for just this kind and text.
pub spec fn tests_text(rules: [Rule], state: Text, kind: Text, text: Text) -> Bool {
  any rule in rules { is_for_text(rule, state, kind, text) }
}

pub spec fn is_for_text(rule: Rule, state: Text, kind: Text, text: Text) -> Bool {
  rule.state == state and rule.pattern is :text(named, own) and named == kind and own == text
}

// Finds a state's cases and their rules without searching the whole table. `tested` has the texts
// that each state's rules name with each kind.
pub type RuleIndex {
  groups: Map<(Text, Pattern), List<Rule>>,
  tested: Map<(Text, Text), Set<Text>>,
  pub readonly rules: ProofOnly<List<Rule>>,
}
  claim every key: (Text, Pattern) {
    group = @rules.filter(rule => (rule.state, rule.pattern) == key)
    if @groups.get(key) is some(found) {
      found == group and found.size > 0
    } else {
      group.size == 0
    }
  }
  claim has_tested_texts(@tested, @rules)

spec fn has_tested_texts(tested: Map<(Text, Text), Set<Text>>, rules: [Rule]) -> Bool {
  every state: Text {
    every kind: Text {
      every text: Text {
        tests_text(rules, state, kind, text)
          == (tested.get((state, kind)) is some(texts) and texts.has(text))
      }
    }
  }
}

pub fn RuleIndex.new(rules: [Rule]) -> RuleIndex {
  claim result.rules == rules

  groups = rules.group_by(rule => (rule.state, rule.pattern))
  var tested = Map<(Text, Text), Set<Text>>()
  for at, rule in rules {
    invariant has_tested_texts(tested, rules[..at])

    if rule.pattern is :text(kind, text) {
      tested.get_or_insert((rule.state, kind), Set()).add(text)
    }
  }

  RuleIndex { groups, tested, rules: proof_only(rules) }
}

// Returns the texts that are cases of their own in this state.
pub fn RuleIndex.texts(self, state: Text, kind: Kind) -> Set<Text> {
  claim every text: Text { result.has(text) == has_case(@rules, state, kind, text) }

  if not kind.texts.is_empty() { return Set.of(kind.texts) }
  @tested.get((state, kind.name)) else Set()
}

// Returns a case for each of these texts, and then one for any others that the kind can have.
// A refusal lists their problems in this order.
pub fn cases(texts: Set<Text>, kind: Kind) -> List<Text?> {
  claim result.size == texts.size + Int(kind.texts.is_empty())
  claim every at, text in result {
    if text is some(own) { at < texts.size and own == texts.key_at(at) } else { at == texts.size }
  }

  claim every text: Text? {
    result.has(text) == if text is some(own) { texts.has(own) } else { kind.texts.is_empty() }
  }

  var all = texts.map(text => some(text))
  if kind.texts.is_empty() { all.push(none) }
  all
}

// A table that's fit to run has exactly one such rule for each case.
pub fn RuleIndex.matching(self, state: Text, kind: Text, text: Text?) -> [Rule] {
  claim result == matching_rules(@rules, state, kind, text)

  if text is some(own) and @groups.get((state, :text(kind, own))) is some(rules) { return rules }
  if @groups.get((state, :kind(kind))) is some(rules) { return rules }
  if @groups.get((state, :otherwise)) is some(rules) { return rules }
  []
}

// A state's most exact rules for a kind and a text, or with none, for a text that no rule names.
pub spec fn matching_rules(rules: [Rule], state: Text, kind: Text, text: Text?) -> [Rule] {
  opaque

  if text is some(own) {
    exact = rules.filter(rule => is_for_text(rule, state, kind, own))
    if exact.size > 0 { return exact }
  }

  named = rules.filter(rule => (rule.state, rule.pattern) == (state, Pattern.kind(kind)))
  if named.size > 0 {
    named
  } else {
    rules.filter(rule => (rule.state, rule.pattern) == (state, Pattern.otherwise))
  }
}

pub proof fn other_texts_match_alike(rules: [Rule], state: Text, kind: Text, text: Text) {
  require not tests_text(rules, state, kind, text)
  claim matching_rules(rules, state, kind, text) == matching_rules(rules, state, kind, none)
}
