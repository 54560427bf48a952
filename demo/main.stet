// A document converter in five small stages, which run as one pass. The stages are in stages/.
import treefuse { Translation }

const stage_files = embed "stages/"

const document = """
  doc(
    section(text "Making " emph(text "tea"),
      para(text "Boil the water" note(text "not for green tea"))
      draft(section(text "Coffee", para(text "To do")))
      section(text "Milk", para(text "Last" note "todo"(text "Ask Ann")))))
  """

fn main() {
  var stages = List<Translation>()
  for (name, bytes) in stage_files {
    stage = Translation.parse(bytes.utf8_lossy())
    for finding in stage.findings() { Console.print("{name}: {finding}") }
    stages.push(stage)
  }

  converter = treefuse.fuse(stages)
  Console.print("\nThe fused table has {converter.table().rules.size} rules, and gives:")
  Console.print(treefuse.format_trees(converter.run(treefuse.parse_trees(document))))
}
