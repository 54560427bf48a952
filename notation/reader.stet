// A position in a table or a list of trees, which knows what may come between tokens.
import scan { ParseError, Scanner }

const line_ends = ascii_set("\r\n")
const byte_order_mark = "\u{feff}"

// A Scanner's own comments would run on past a carriage return, so this one has none. It's private
// so that no token can be read without skipping them here.
pub type Reader { scanner: Scanner, mark_size: Size }

// The scanner never sees a byte-order mark at the start, so an error's column doesn't count it.
pub fn Reader.new(text: Str) -> Reader {
  rest = text.strip_prefix(byte_order_mark) else text
  Reader { scanner: scan.new(rest), mark_size: text.size - rest.size }
}

pub fn Reader.offset(self) -> Size { @scanner.offset() }
pub fn Reader.remaining(self) -> Size { @scanner.remaining() }

// Skips whitespace and comments, and returns the next byte without consuming it.
pub fn Reader.skip_to_token(edit self) -> u8? {
  claim @remaining() <= (old self).remaining()

  if @scanner.skip_to_token() == '#' { @skip_comments() }
  @scanner.peek_byte()
}

// With this loop in `skip_to_token`, a WebAssembly release runs out of stack on a table that's
// within the limit on nesting.
fn Reader.skip_comments(edit self) {
  claim @remaining() <= (old self).remaining()

  while @scanner.eat("#") {
    decreases @scanner.remaining()

    _ = @scanner.eat_until_one_of(line_ends)
    _ = @scanner.skip_to_token()
  }
}

// These skip to the next token, and then do what a Scanner's methods of the same names do.

pub fn Reader.eat_token(edit self, token: Str) -> Bool {
  claim @remaining() <= (old self).remaining() - if result { token.size } else { 0 }

  _ = @skip_to_token()
  @scanner.eat(token)
}

pub fn Reader.expect_token(edit self, token: Str) fails ParseError {
  claim @remaining() <= (old self).remaining()

  _ = @skip_to_token()
  @scanner.expect_token(token) catch error { fail @in_whole_text(error) }
}

pub fn Reader.eat_word(edit self, set: AsciiSet) -> Str {
  from self
  claim @remaining() <= (old self).remaining() - result.size

  _ = @skip_to_token()
  @scanner.eat_while(set)
}

pub fn Reader.eat_keyword(edit self, keyword: Str, set: AsciiSet) -> Bool {
  claim @remaining() <= (old self).remaining()

  _ = @skip_to_token()
  @scanner.eat_keyword(keyword, set)
}

pub fn Reader.expect_end(edit self) fails ParseError {
  _ = @skip_to_token()
  @scanner.expect_end() catch error { fail @in_whole_text(error) }
}

// These read the text exactly as it is, for use inside quotes.

pub fn Reader.eat(edit self, text: Str) -> Bool {
  claim @remaining() <= (old self).remaining()

  @scanner.eat(text)
}

pub fn Reader.next(edit self) -> Char? {
  claim @remaining() <= (old self).remaining() - if result is none { 0 } else { 1 }

  @scanner.next()
}

pub fn Reader.error(self, message: Str) -> ParseError { @error_at(@offset(), message) }

pub fn Reader.error_at(self, at: Size, message: Str) -> ParseError {
  @in_whole_text(@scanner.error_at(at, message))
}

// An error's offset is into the text that was given, so it does count the mark.
fn Reader.in_whole_text(self, take error: ParseError) -> ParseError {
  ParseError { ..error, offset: @mark_size + error.offset }
}
