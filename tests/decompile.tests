// The table that a translation gives back.
import random
import treefuse { Translation, format_table, fuse }
import ./helpers { headings, reread }
import ./model
import ./samples { random_stages, random_table, random_trees }

test "a translation's table spells out each rule" {
  translation = Translation.parse("kinds pair(x, y) leaf; start s; s else => *(s) s@*;")
  expect format_table(translation.table()) == """
    kinds pair(x, y) leaf;
    start s;
    s pair => pair $(s@x, s@y) s@x s@y;
    s leaf => leaf $;

    """
}

test "a translation's table has its rules for texts" {
  expect format_table(Translation.parse(headings).table()) == """
    kinds heading(title) text;
    start s;
    s heading "1" => h1(s@title);
    s heading "2" => h2(s@title);
    s heading "3" => h2(s@title);
    s heading "" => ;
    s heading => heading $(s@title);
    s text => text $;

    """
}

test "a translation's table means what the original did" (seed: u32) {
  var rng = random.new(seed)
  original = random_table(edit rng)
  table = Translation(original).table()
  expect Translation(table).table() == table

  trees = random_trees(edit rng, 4)
  expect model.run(table, trees) == model.run(original, trees)
}

test "a fused table that's written out and read back is as it was" (seed: u32) {
  var rng = random.new(seed)
  stages = random_stages(edit rng, rng.between(2, 4)).map(table => Translation(table))
  original = fuse(stages) catch _ { return }
  kinds = stages[0].table().kinds
  input = random_trees(edit rng, 2, kinds)

  read_back = reread(original)
  expect read_back.table().kinds == kinds
  expect read_back.run(input) == original.run(input)
  expect read_back.findings() == original.findings()
}
