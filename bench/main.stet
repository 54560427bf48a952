// Times the demo's five stages on a large document, one after another and then fused. Its argument
// is the number of sections, each of which has 10 nodes.
import treefuse { Translation, Tree }

const stage_files = embed "../demo/stages/"

const section = """
  section(text "A title" emph(text "with stress"),
    para(text "Some words of an ordinary length" note(text "and an aside"))
    draft(text "To do"))
  """

fn run_in_order(stages: [Translation], document: [Tree]) -> List<Tree> {
  var trees = stages[0].run(document)
  for stage in stages[1..] { trees = stage.run(trees) }
  trees
}

fn main() -> u8 {
  count = Size.of(Env.args().first()?.to_int() else 100_000) else {
    Log.line("the number of sections can't be negative")
    return 2
  }

  stages = stage_files.map(((_, bytes)) => Translation.parse(bytes.utf8_lossy()))
  document = treefuse.parse_trees("doc({section.repeat(count)})")

  start = Clock.monotonic()
  fused = treefuse.fuse(stages)
  after_fusing = Clock.monotonic()
  expected = run_in_order(stages, document)
  after_stages = Clock.monotonic()
  actual = fused.run(document)
  after_fused = Clock.monotonic()

  Console.print("fusing the stages: {after_fusing - start}")
  Console.print("stages in order:   {after_stages - after_fusing}")
  Console.print("one fused pass:    {after_fused - after_stages}")
  if actual != expected {
    Log.line("the results differ")
    return 1
  }

  0
}
