import treefuse { Case, Kind, Problem, Refused, Rule, Table, check, parse_table }

fn refusal(table: Str) -> Text {
  check(parse_table(table)) catch Refused(refused) { return "{refused}" }
  "accepted"
}

test refusal {
  "kinds a(x) b; start s; s a => s@x; s b => b;"         => "accepted"
  "kinds; start s;"                                      => "accepted"

  "kinds a(x) b; start s; s a => s@x;"                   => "state s has no rule for kind b"
  "kinds a; start typo; s a => a;"                       => "state typo has no rule for kind a"
  "kinds a(x); start s; s a => a(b(t@x));"               => "state t has no rule for kind a"
  "kinds a(x); start s; s a => t@*;"                     => "state t has no rule for kind a"
  "kinds a(x); start s; s a => *(t);"                    => "state t has no rule for kind a"
  "kinds a b; start s; s else => ; unused a => ;"        => "state unused has no rule for kind b"

  "kinds a; start s; s a => b; s a => c;"                => "state s has competing rules for kind a"
  "kinds a; start s; s a => b; s a => b;"                => "state s has competing rules for kind a"
  "kinds a b; start s; s else => ; s a => ; s else => ;" => "state s has competing rules for kind b"
  "kinds a b; start s; s else => ; s a => a;"            => "accepted"

  "kinds a; start s; s else => ; s b => ;"               => "state s has a rule for undeclared kind b"
  "kinds a(x); start s; s a => a(s@y s@y);"              => "state s calls branch y, which kind a doesn't have"
  "kinds a(x) b; start s; s else => s@x;"                => "state s calls branch x, which kind b doesn't have"
  "kinds a a(x); start s; s a => ;"                      => "kind a is declared more than once"
  "kinds a(x, x); start s; s a => ;"                     => "kind a has more than one branch named x"
}

expect refusal("kinds a b; start s; s b => ; s b => ;")
  == "state s has no rule for kind a; state s has competing rules for kind b"

test "a rule's mistakes are listed even if it competes with another" {
  expect refusal("kinds a(x); start s; s a => ; s a => s@y;")
    == "state s has competing rules for kind a; state s calls branch y, which kind a doesn't have"
}

type StateName = p | q
type KindName = a | b

// A rule with no kind is its state's `else`.
test "just the cases without exactly one rule are named" (heads: List<(StateName, KindName?)>) {
  rules = heads.map(((state, kind)) => Rule {
    state: state.name,
    pattern: if kind is some(named) { :kind(named.name) } else { :otherwise },
    output: [:call_all("q")],
  })

  var expected = List<Problem>()
  for state in StateName.all {
    if state == :q and heads.is_empty() { continue }
    for kind in KindName.all {
      own = heads.count(head => head.0 == state and head.1 == kind)
      count = if own > 0 { own } else { heads.count(head => head.0 == state and head.1 is none) }
      case = Case { state: state.name, kind: kind.name }
      if count == 0 { expected.push(:missing(case)) }
      if count > 1 { expected.push(:competing(case)) }
    }
  }

  var problems = List<Problem>()
  check(Table { kinds: [Kind { name: "a" }, Kind { name: "b" }], start: "p", rules }) catch e {
    problems = e.problems
  }

  expect problems == expected
}
