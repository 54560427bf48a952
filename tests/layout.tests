// Line ends, comments and byte-order marks. A text means the same however an editor saved it.
import random { Rng }
import scan { ParseError }
import treefuse { Translation, Tree, format_table, format_trees, parse_table, parse_trees }
import ./helpers { translated }

test "a comment ends at a carriage return or a line feed" {
  end = each("\r", "\n", "\r\n")
  table = ["kinds a b;", "start s;", "s else => x;", "# c", "s b => y;", ""].join(end)
  expect translated(Translation.parse(table), "a b") == "x y"
  expect format_trees(parse_trees("a # c{end}b")) == "a b"
}

test "a carriage return inside quotes is part of the text or name" {
  expect parse_trees("a \"x\r# y\" b") == [Tree { kind: "a", text: "x\r# y" }, Tree { kind: "b" }]
  expect parse_table("kinds; start 'x\r# y';").start == "x\r# y"
}

// These have every part of the notations, with a space around each token and none inside one.
const table_sample = """
  kinds a "1" "#\r" ( x , '#\n' ) 'else' ; start s ;
   s a "1" "#\r" => b "<" + $ + ">" ( s @ x , s @ * ) c $ d "t" ;
   s else => * ( s ) ;
  """

const trees_sample = "a \"#\r\n\" ( b 'c\r#' , d ( ) ) e"

// Returns a sample's tokens. One is often left out, so that errors are compared too.
fn tokens_of(sample: Str, edit rng: Rng) -> List<Text> {
  var tokens: List<Text> = sample.split(' ').map(token => token.trim())
  if rng.chance(0.5) { tokens.remove(rng.below(tokens.size)) }
  tokens
}

const line_ends: List<Text> = ["\r", "\n", "\r\n"]
const comments: List<Text> = ["", "#", "# c", "## é; \"", "#'\\"]

// Puts one or two line ends before each token and after the last, with or without comments.
fn laid_out(tokens: [Text], edit rng: Rng) -> Text {
  var text = ""
  for token in tokens + [comments[rng.below(comments.size)]] {
    for _ in 0..rng.between(1, 2) {
      text.add(comments[rng.below(comments.size)] + line_ends[rng.below(line_ends.size)])
    }

    text.add(token)
  }

  text
}

type Reading = read(Text) | refused(ParseError)

fn reading(is_table: Bool, text: Str) -> Reading {
  written = {
    if is_table { format_table(parse_table(text)) } else { format_trees(parse_trees(text)) }
  } catch ParseError(error) {
    return :refused(error)
  }

  :read(written)
}

// What's read, or what's wrong without its place.
fn meaning(is_table: Bool, text: Str) -> Text {
  match reading(is_table, text) {
    :read(written) => written
    :refused(error) => "refused: {error.message}"
  }
}

test "line ends and comments mean what a space does" (seed: u32, is_table: Bool) {
  var rng = random.new(seed)
  tokens = tokens_of(if is_table { table_sample } else { trees_sample }, edit rng)
  expect meaning(is_table, laid_out(tokens, edit rng)) == meaning(is_table, tokens.join(" "))
}

test "the samples have no mistakes" {
  expect reading(true, table_sample) is :read(_)
  expect reading(false, trees_sample) is :read(_)
}

test "an error's line counts only line feeds" {
  expect parse_trees("a # c\rb # d\r\nc\r)") fails ParseError { line: 2, column: 3, offset: 15, .. }
}

const mark = "\u{feff}"

test "a byte-order mark at the start is skipped" {
  translation = Translation.parse("{mark}kinds a; start s; s a => x;")
  expect translated(translation, "{mark}a") == "x"
  expect parse_trees(mark).is_empty()
  expect parse_table("{mark}kinds a; start s; s a => x") fails ParseError {
    line: 1,
    column: 27,
    offset: 29,
    ..,
  }
}

test "any other mark is kept inside quotes, ignored in a comment, and otherwise an error" {
  expect parse_trees("a \"{mark}x\"") == [Tree { kind: "a", text: "{mark}x" }]
  expect parse_trees("'{mark}' # {mark}") == [Tree { kind: mark }]
  expect parse_trees("a {mark}b") fails ParseError { column: 3, offset: 2, .. }
  expect parse_trees("\n{mark}b") fails ParseError { line: 2, column: 1, .. }
  expect parse_table("{mark}{mark}kinds; start s;") fails ParseError { column: 1, offset: 3, .. }
}

// Slips that between them lead to each of the errors.
const slips: List<Text> = ["", "", "else", "+", ")", "\"", `"\q"`, "é", mark]

test "a mark at the start changes nothing but an error's offset" (seed: u32, is_table: Bool) {
  var rng = random.new(seed)
  var tokens = tokens_of(if is_table { table_sample } else { trees_sample }, edit rng)
  tokens.insert(rng.between(1, tokens.size), slips[rng.below(slips.size)])
  text = if rng.chance(0.5) { tokens.join(" ") } else { laid_out(tokens, edit rng) }
  expect reading(is_table, mark + text) == match reading(is_table, text) {
    :read(written) => Reading.read(written)
    :refused(error) => :refused(ParseError { ..error, offset: error.offset + mark.size })
  }
}
