// The names and quoted texts that the notations for trees and for tables share.
import ./reader { Reader }

const word_bytes =
  ascii_set_where(c => c is 'a'..='z' | 'A'..='Z' | '0'..='9' | '_' | '-' | '.' | ':' | '/')

// Reading is recursive, so without a limit a hostile text could overflow the stack.
pub const max_nesting = 2_000

// The pattern that matches a state's other kinds. A name that's spelled this way is quoted.
pub const otherwise = "else"

pub fn is_at_name(edit input: Reader) -> Bool {
  claim input.remaining() <= (old input).remaining()

  input.skip_to_token() is some(byte) and (word_bytes.has(byte) or byte == '\'')
}

pub fn eat_keyword(edit input: Reader, keyword: Str) -> Bool {
  claim input.remaining() <= (old input).remaining()

  input.eat_keyword(keyword, word_bytes)
}

pub fn expect_keyword(edit input: Reader, keyword: Str) {
  if not eat_keyword(edit input, keyword) { fail input.error("expected {keyword}") }
}

// Reads a word, or any other name in single quotes. `what` says what was expected, for the error.
pub fn read_name(edit input: Reader, what: Str) -> Text {
  claim if succeeds { input.remaining() < (old input).remaining() }

  if input.eat_token("'") { return read_until_quote(edit input, "'") }
  word = input.eat_word(word_bytes)
  if word.is_empty() { fail input.error("expected {what}") }
  word
}

// Reads a text in double quotes, if one comes next.
pub fn read_text(edit input: Reader) -> Text? {
  claim input.remaining() <= (old input).remaining()
  claim if succeeds and result is not none { input.remaining() < (old input).remaining() }

  if input.eat_token(`"`) { read_until_quote(edit input, `"`) } else { none }
}

fn read_until_quote(edit input: Reader, quote: Str) -> Text {
  claim input.remaining() <= (old input).remaining()

  start = input.offset()
  var text = ""
  while not input.eat(quote) {
    decreases input.remaining()

    char = input.next() else fail input.error_at(start, "the closing {quote} is missing")
    text.push_char(if char == '\\' { read_escape(edit input) } else { char })
  }

  text
}

fn read_escape(edit input: Reader) -> Char {
  claim input.remaining() <= (old input).remaining()

  start = input.offset()
  match input.next() {
    some('n') => '\n'
    some('r') => '\r'
    some('t') => '\t'
    some(char) if char is '\\' | '"' | '\'' => char
    else => fail input.error_at(start, `expected n, r, t, \, " or ' after the backslash`)
  }
}

pub fn write_name(edit out: Text, name: Str) {
  if name != "" and name != otherwise and name.bytes.all(byte => word_bytes.has(byte)) {
    out.add(name)
  } else {
    write_quoted(edit out, name, '\'')
  }
}

pub fn format_name(name: Str) -> Text {
  var out = ""
  write_name(edit out, name)
  out
}

fn write_quoted(edit out: Text, text: Str, quote: Char) {
  out.push_char(quote)
  for char in text.chars {
    match char {
      '\n' => out.add(`\n`)
      '\r' => out.add(`\r`)
      '\t' => out.add(`\t`)
      else => {
        if char == quote or char == '\\' { out.push('\\') }
        out.push_char(char)
      }
    }
  }

  out.push_char(quote)
}

// Writes a text in double quotes, with a space before it.
pub fn write_text(edit out: Text, text: Str) {
  out.push(' ')
  write_quoted(edit out, text, '"')
}

// The same, for a node's own text, which is read as empty if it's left out.
pub fn write_text_unless_empty(edit out: Text, text: Str) {
  if not text.is_empty() { write_text(edit out, text) }
}
