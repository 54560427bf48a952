// Which rules are pointed out as copying or discarding a branch.
import random
import treefuse { Finding, Site, Table, Translation, format_table }
import ./helpers { fused, headings, levels, report, stage }
import ./model
import ./samples { random_kinds, random_table }

expect report(stage("s else => *(s);")).is_empty()

test "calls are counted in any state and at any depth" {
  expect report(stage("s pair => a(s@left, b(t@left)) s@left; s leaf => leaf; t else => *(t);"))
    == [
      "state s on kind pair copies branch left (3 calls)",
      "state s on kind pair discards branch right",
    ]
}

test "a call that can give nothing counts as discarding" {
  expect report(stage("s pair => s@left t@right t@left; s leaf => leaf; t else => t@*;"))
    == ["state s on kind pair discards branch right"]
}

test "a finding about one text gives it" {
  translation = Translation.parse(headings)
  expect report(translation) == [`state s on kind heading "" discards branch title`]
  expect translation.findings()
    == [:discards(Site { state: "s", kind: "heading", text: "", branch: "title" })]

  expect report(Translation.parse(`kinds a(x); start s; s a => ; s a "\"\n" => a(s@x s@x);`))
    == [`state s on kind a "\"\n" copies branch x (2 calls)`, "state s on kind a discards branch x"]
}

test "findings are given for each listed text, whatever the rule is for" {
  rule = each("s heading => ;", "s else => ;")
  table = levels + `s heading "2" => *(s);` + rule
  expect report(Translation.parse(table))
    == ["1", "3"].map(text => "state s on kind heading \"{text}\" discards branch title")
}

test "a rule that's left with no case keeps no state alive and gives no finding" {
  translation = Translation.parse(
    levels + `s heading "1" "2" => *(s); s heading "3" => ; s heading => t@title; t else => x;`
  )

  expect translation.removals == [:unreachable("t")]
  expect report(translation) == [`state s on kind heading "3" discards branch title`]
}

test "a fused translation is judged by its own rules" {
  doubled = stage("s pair => pair(s@left s@left, s@right); s leaf => leaf;")
  rightmost = stage("s pair => s@right; s leaf => leaf;")
  expect report(doubled) == ["state s on kind pair copies branch left (2 calls)"]
  expect report(doubled.then(rightmost)) == ["state s/s on kind pair discards branch left"]
  expect report(doubled.then(doubled)) == ["state s/s on kind pair copies branch left (4 calls)"]
}

test "a text that a later stage tests has its own rule and findings, even with the same output" {
  translation = fused([
    `kinds d(b); start s; s d => box "c-" + $(s@b);`,
    `kinds box(b); start t; t box "c-x" => y; t box => y;`,
  ])

  expect format_table(translation.table()).lines()[2..] == [`s/t d "x" => y;`, "s/t d => y;"]
  expect report(translation)
    == [`state s/t on kind d "x" discards branch b`, "state s/t on kind d discards branch b"]
}

// Works from a table as it was written, with the states and calls that are to be removed.
fn expected_findings(table: Table) -> List<Finding> {
  reached = model.reached_from(table, table.start)
  builders = Set.of(model.states_of(table).filter(state => model.can_build(table, state)))
  var expected = List<Finding>()
  for state in model.states_of(table) {
    if state != table.start and not (reached.has(state) and builders.has(state)) { continue }
    for kind in table.kinds {
      for text in model.cases_of(table, state, kind) {
        output = model.rule_for(table, state, kind.name, text).output
        for branch in kind.branches {
          site = Site { state, kind: kind.name, text, branch }
          times = model.states_on(branch, output).count(called => builders.has(called))
          if times == 0 { expected.push(:discards(site)) }
          if times > 1 { expected.push(:copies(site, times)) }
        }
      }
    }
  }

  expected
}

test "just the branches that aren't used once are pointed out" (seed: u32) {
  var rng = random.new(seed)
  table = random_table(edit rng, random_kinds(edit rng))
  expect Translation(table).findings() == expected_findings(table)
}

test "a fused translation's findings count no useless state or call" (seed: u32) {
  var rng = random.new(seed)
  translation = Translation(random_table(edit rng)).then(Translation(random_table(edit rng)))
  expect translation.findings() == expected_findings(translation.table())
}
