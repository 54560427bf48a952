// Which tables are refused, and with what problems.
import random { Rng }
import treefuse {
  Call, Case, Kind, Node, Output, Pattern, Problem, Refused, Rule, Table, Translation, check,
  parse_table,
}
import ./helpers { levels }
import ./model

fn problems(table: Table) -> List<Problem> {
  check(table) catch refused {
    expect not refused.problems.is_empty()
    return refused.problems
  }

  []
}

fn messages(table: Str) -> List<Text> { problems(parse_table(table)).map(problem => "{problem}") }

test messages {
  "kinds a(x) b; start s; s a => s@x; s b => b;"         => []
  "kinds; start s;"                                      => []

  "kinds a(x) b; start s; s a => s@x;"                   => ["state s has no rule for kind b"]
  "kinds a; start typo; s a => a;"                       => ["state typo has no rule for kind a"]
  "kinds a(x); start s; s a => a(b(t@x));"               => ["state t has no rule for kind a"]
  "kinds a(x); start s; s a => t@*;"                     => ["state t has no rule for kind a"]
  "kinds a(x); start s; s a => *(t);"                    => ["state t has no rule for kind a"]
  "kinds a b; start s; s else => ; unused a => ;"        => ["state unused has no rule for kind b"]

  "kinds a; start s; s a => b; s a => c;"                => ["state s has competing rules for kind a"]
  "kinds a; start s; s a => b; s a => b;"                => ["state s has competing rules for kind a"]
  "kinds a b; start s; s else => ; s a => ; s else => ;" => ["state s has competing rules for kind b"]
  "kinds a b; start s; s else => ; s a => a;"            => []

  "kinds a; start s; s else => ; s b => ;"               => ["state s has a rule for undeclared kind b"]
  "kinds a(x); start s; s a => a(s@y s@y);"              => ["state s calls branch y, which kind a doesn't have"]
  "kinds a(x) b; start s; s else => s@x;"                => ["state s calls branch x, which kind b doesn't have"]
  "kinds a a(x); start s; s a => ;"                      => ["kind a is declared more than once"]
  "kinds a(x, x); start s; s a => ;"                     => ["kind a has more than one branch named x"]
}

test "a refusal shows all of its problems" {
  expect check(parse_table("kinds a b; start s; s b => ; s b => ;")) fails Refused(refused)
    and "{refused}" == "state s has no rule for kind a; state s has competing rules for kind b"
}

test "a rule's mistakes are listed even if it competes with another" {
  expect messages("kinds a(x); start s; s a => ; s a => s@y;") == [
    "state s has competing rules for kind a",
    "state s calls branch y, which kind a doesn't have",
  ]
}

test "a text's rules compete, and the kind's other texts still need one" {
  table = `kinds code text; start s; s code "py" => a; s code "py" "sh" => b; s text => ;`
  expect messages(table)
    == [`state s has competing rules for kind code "py"`, "state s has no rule for kind code"]

  expect check(parse_table(table)) fails Refused(refused)
    and refused.problems[0] == :competing(Case { state: "s", kind: "code", text: "py" })
}

test "a mistake in a rule for a text gives the text" {
  start = "kinds a(x); start s; s else => ; "
  expect messages(start + `s a "1" "1" => ;`) == [`state s has competing rules for kind a "1"`]
  expect messages(start + `s b "1" => ;`) == [`state s has a rule for undeclared kind b "1"`]
  expect messages(start + `s a "1" => s@y;`)
    == [`state s calls branch y, which kind a "1" doesn't have`]
}

test "each listed text needs a rule, and no other may have one" {
  expect messages(levels + `s heading "1" "2" => *(s); s heading "4" => ;`) == [
    `state s has a rule for kind heading "4", which isn't listed`,
    `state s has no rule for kind heading "3"`,
  ]

  expect messages(levels + `s heading "1" "2" => *(s); s heading "3" => ;`).is_empty()
  expect messages(`kinds a "x" "" "x"; start s; s a "" => ;`)
    == [`kind a "x" is listed more than once`, `state s has no rule for kind a "x"`]
}

test "problems are given for each listed text, whatever the rule is for" {
  rule = each("s heading => ;", "s else => ;")
  expect messages(levels + `s heading "2" => *(s);` + rule + rule)
    == ["1", "3"].map(text => "state s has competing rules for kind heading \"{text}\"")
}

test "rules that are left with no case don't compete, and their branches aren't checked" {
  expect messages(`kinds a "x"; start s; s a "x" => ; s a => s@y; s a => ;`).is_empty()
}

test "a state that's only named by a rule with no case needs its rules, and is then removed" {
  table = `kinds a "x"; start s; s a "x" => y; s a => t@nope;`
  expect messages(table) == [`state t has no rule for kind a "x"`]
  expect Translation.parse(table + "t a => ;").removals == [:unreachable("t")]
}

fn declared_twice(one: Str, other: Str) -> Text {
  if each(false, true) { "kinds {one} {other}; start s;" } else { "kinds {other} {one}; start s;" }
}

const repeated = "kind h is declared more than once"

test "a text is unlisted only if no declaration of its kind allows it" {
  lists = declared_twice(`h "1"`, `h "2"`)
  expect messages(lists + `s h "1" => x; s h "2" => y;`) == [repeated]
  expect messages(lists + `s h "1" "2" "3" => x;`)
    == [repeated, `state s has a rule for kind h "3", which isn't listed`]
  expect messages(declared_twice(`h "1"`, "h") + `s h "2" => x; s h => y;`) == [repeated]
}

test "a branch is unknown only if no declaration of its kind has it" {
  branches = declared_twice("h(a)", "h(b)")
  expect messages(branches + "s h => x(s@a);") == [repeated]
  expect messages(branches + "s h => x(s@a s@c);")
    == [repeated, "state s calls branch c, which kind h doesn't have"]
}

test "each problem is listed once, where it first comes" {
  expect messages("kinds h h; start s;") == [repeated, "state s has no rule for kind h"]
  expect messages("kinds a; start s; s a => ; s z => ; s z => ;")
    == ["state s has a rule for undeclared kind z"]
  expect messages("kinds h a(x, x, x) h a h; start s;") == [
    "kind a has more than one branch named x",
    repeated,
    "kind a is declared more than once",
    "state s has no rule for kind h",
    "state s has no rule for kind a",
  ]
}

test "problems with declarations come first, then those with patterns, then each state's" {
  table = `kinds a "x" "x"(y, y) b b; start s; s z => ; s a "q" => ; s a => t@w; s b => ; s b => ;`
  expect messages(table) == [
    `kind a "x" is listed more than once`,
    "kind a has more than one branch named y",
    "kind b is declared more than once",
    "state s has a rule for undeclared kind z",
    `state s has a rule for kind a "q", which isn't listed`,
    `state s calls branch w, which kind a "x" doesn't have`,
    "state s has competing rules for kind b",
    `state t has no rule for kind a "x"`,
    "state t has no rule for kind b",
  ]
}

type StateName = p | q
type KindName = a | b

// A rule with no kind is its state's `else`.
test "just the cases without exactly one rule are named" (heads: List<(StateName, KindName?)>) {
  rules = heads.map(((state, kind)) => Rule {
    state: state.name,
    pattern: if kind is some(named) { :kind(named.name) } else { :otherwise },
    output: [:call_all("q")],
  })

  var expected = List<Problem>()
  for state in StateName.all {
    if state == :q and heads.is_empty() { continue }
    for kind in KindName.all {
      own = heads.count(head => head.0 == state and head.1 == kind)
      count = if own > 0 { own } else { heads.count(head => head.0 == state and head.1 is none) }
      case = Case { state: state.name, kind: kind.name }
      if count == 0 { expected.push(:missing(case)) }
      if count > 1 { expected.push(:competing(case)) }
    }
  }

  table = Table { kinds: [Kind { name: "a" }, Kind { name: "b" }], start: "p", rules }
  expect problems(table) == expected
}

// Its names are drawn from so few that it's likely to have several mistakes at once.
fn careless_table(edit rng: Rng) -> Table {
  kinds = List.filled_by(rng.below(4), _ => Kind {
    name: "k{rng.below(3)}",
    texts: List.filled_by(max(rng.below(5) - 2, 0), _ => "t{rng.below(3)}"),
    branches: List.filled_by(rng.below(3), _ => "b{rng.below(3)}"),
  })

  rules = List.filled_by(rng.below(8), _ => Rule {
    state: "s{rng.below(2)}",
    pattern: careless_pattern(edit rng),
    output: List.filled_by(rng.below(3), _ => {
      call = Output.call(Call { state: "s{rng.below(3)}", branch: "b{rng.below(3)}" })
      if rng.chance(0.5) { call } else { :node(Node { kind: "new", branches: [[call]] }) }
    }),
  })

  Table { kinds, start: "s0", rules }
}

fn careless_pattern(edit rng: Rng) -> Pattern {
  if rng.chance(0.2) { return :otherwise }
  kind = "k{rng.below(3)}"
  if rng.chance(0.5) { :kind(kind) } else { :text(kind, "t{rng.below(3)}") }
}

fn calls_of(outputs: [Output]) -> List<Call> {
  outputs.flat_map(output => match output {
    :node(node) => node.branches.flat_map(branch => calls_of(branch))
    :call(call) => List.filled(1, call)
    :call_all(_) | :rebuild(_) => List<Call>()
  })
}

// Looks for each sort of mistake without regard to the others.
fn mistakes_in(table: Table) -> Set<Problem> {
  var mistakes = Set<Problem>(), states = Set.of([table.start])
  for rule in table.rules {
    states.add(rule.state)
    states.extend(calls_of(rule.output).map(call => call.state))
    if rule.pattern is :kind(name) and not table.kinds.any(kind => kind.name == name) {
      mistakes.add(:unknown_kind(Case { state: rule.state, kind: name }))
    }

    if rule.pattern is :text(name, text) {
      case = Case { state: rule.state, kind: name, text }
      declared = table.kinds.filter(kind => kind.name == name)
      if declared.is_empty() {
        mistakes.add(:unknown_kind(case))
      } else if not declared.any(kind => kind.texts.is_empty() or kind.texts.has(text)) {
        mistakes.add(:unlisted_text(case))
      }
    }
  }

  for kind in table.kinds {
    if table.kinds.count(other => other.name == kind.name) > 1 {
      mistakes.add(:repeated_kind(kind.name))
    }

    for branch in kind.branches {
      if kind.branches.count(other => other == branch) > 1 {
        mistakes.add(:repeated_branch(kind.name, branch))
      }
    }

    for text in kind.texts {
      if kind.texts.count(other => other == text) > 1 {
        mistakes.add(:repeated_text(kind.name, text))
      }
    }

    for state in states {
      for text in model.cases_of(table, state, kind) {
        mistakes.extend(mistakes_in_case(table, Case { state, kind: kind.name, text }, kind))
      }
    }
  }

  mistakes
}

fn mistakes_in_case(table: Table, case: Case, kind: Kind) -> List<Problem> {
  own = table.rules.filter(rule => rule.state == case.state)
  var rules = own.filter(rule => case.text is some(text) and rule.pattern == :text(kind.name, text))
  if rules.is_empty() { rules = own.filter(rule => rule.pattern == :kind(kind.name)) }
  if rules.is_empty() { rules = own.filter(rule => rule.pattern == :otherwise) }

  var mistakes = List<Problem>()
  if rules.is_empty() { mistakes.push(:missing(case)) }
  if rules.size > 1 { mistakes.push(:competing(case)) }
  branches = table.kinds.filter(other => other.name == kind.name).flat_map(other => other.branches)
  for call in rules.flat_map(rule => calls_of(rule.output)) {
    if not branches.has(call.branch) { mistakes.push(:unknown_branch(case, call.branch)) }
  }

  mistakes
}

test "a refusal lists each of a table's mistakes once, and nothing else" (seed: u32) {
  var rng = random.new(seed)
  table = careless_table(edit rng)
  listed = problems(table)
  expect Set.of(listed) == mistakes_in(table)
  expect listed.size == mistakes_in(table).size
}
