import random
import treefuse { Finding, Site, Translation }
import ./model { uses_of }
import ./samples { random_table }

fn stage(rules: Str) -> Translation {
  Translation.parse("kinds pair(left, right) leaf; start s; {rules}")
}

fn report(translation: Translation) -> List<Text> {
  translation.findings().map(finding => "{finding}")
}

expect report(stage("s else => *(s);")).is_empty()

test "calls are counted in any state and at any depth" {
  expect report(stage("s pair => a(s@left, b(t@left)) s@left; s leaf => leaf; t else => *(t);"))
    == [
      "state s on kind pair copies branch left (3 calls)",
      "state s on kind pair discards branch right",
    ]
}

test "a call that can give nothing counts as discarding" {
  expect report(stage("s pair => s@left t@right t@left; s leaf => leaf; t else => t@*;"))
    == ["state s on kind pair discards branch right"]
}

test "a fused translation is judged by its own rules" {
  doubled = stage("s pair => pair(s@left s@left, s@right); s leaf => leaf;")
  rightmost = stage("s pair => s@right; s leaf => leaf;")
  expect report(doubled) == ["state s on kind pair copies branch left (2 calls)"]
  expect report(doubled.then(rightmost)) == ["state s/s on kind pair discards branch left"]
  expect report(doubled.then(doubled)) == ["state s/s on kind pair copies branch left (4 calls)"]
}

test "just the branches that aren't used once are pointed out" (seed: u32) {
  var rng = random.new(seed)
  translation = Translation(random_table(edit rng))
  table = translation.table()
  var expected = List<Finding>()
  for rule in table.rules {
    for kind in table.kinds.filter(each_kind => rule.pattern == :kind(each_kind.name)) {
      for branch in kind.branches {
        site = Site { state: rule.state, kind: kind.name, branch }
        times = uses_of(branch, rule.output)
        if times == 0 { expected.push(:discards(site)) }
        if times > 1 { expected.push(:copies(site, times)) }
      }
    }
  }

  expect translation.findings() == expected
}
