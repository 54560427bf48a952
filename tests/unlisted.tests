// When a refusal to fuse names one text, and when it's about any that isn't listed.
import treefuse { Translation, fuse }

fn verdict(tables: [Text]) -> Text {
  _ = fuse(tables.map(table => Translation.parse(table))) catch error { return "{error}" }
  "fits"
}

const tag = `kinds tag "h1"; start t; t tag => ok;`
const no_rule = "in the stage at position 1, state t has no rule for kind tag"
const unlisted = no_rule + " with a text that isn't listed"

test "no text is named if the state can also get the kind with any text" {
  first = each(
    `kinds a; start s; s a => tag "zz" tag $;`,
    `kinds a; start s; s a => tag $ tag "zz";`,
    `kinds a b; start s; s a => tag "zz"; s b => tag $;`,
    `kinds a(x); start s; s a => tag "zz" r@x; r a => tag "h" + $;`,
  )

  expect verdict([first, tag]) == unlisted
}

test "a text is named if the state can only get certain ones" {
  expect verdict([`kinds a; start s; s a => tag "zz" tag "h1";`, tag]) == no_rule + ` "zz"`
  expect verdict([`kinds a "h1" "q"; start s; s a => tag $;`, tag]) == no_rule + ` "q"`
}
