import system { FakeLog, FakeStdout }

test "the demo converts its document" {
  var stdout = FakeStdout.new()
  code = with Console = edit stdout, Log = FakeLog.new() { main() }
  expect code == 0

  lines = stdout.out.utf8_lossy().lines().map(line => "{line}")
  expect lines[0] == "1-drafts.table: state publish on kind draft discards branch body"
  expect lines[1] == "2-contents.table: state keep on kind doc copies branch body (2 calls)"
  expect lines.has(`3-notes.table: state inline on kind note "todo" discards branch body`)
  expect lines.last()
    == [
      `article(nav(ul(li(text "Making " text "tea") li(text "Milk")))`,
      `h1(text "Making " em(text "tea"))`,
      `p(text "Boil the water" text " (" text "not for green tea" text ")")`,
      `h2(text "Milk") p(text "Last"))`,
    ].join(" ")
}
