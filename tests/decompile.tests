import random
import treefuse { Translation, format_table }
import ./model
import ./samples { random_table, random_trees }

test "a translation's table spells out each rule" {
  translation = Translation.parse("kinds pair(x, y) leaf; start s; s else => *(s) s@*;")
  expect format_table(translation.table()) == """
    kinds pair(x, y) leaf;
    start s;
    s pair => pair $(s@x, s@y) s@x s@y;
    s leaf => leaf $;

    """
}

test "a translation's table means what the original did" (seed: u32) {
  var rng = random.new(seed)
  original = random_table(edit rng)
  table = Translation(original).table()
  expect Translation(table).table() == table

  trees = random_trees(edit rng, 4)
  expect model.run(table, trees) == model.run(original, trees)
}
