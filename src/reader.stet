// Walks through STEP text a token at a time, and says where it isn't what's expected.

must only panic explicitly

import ./tokens { Class, Kind, Token, class_of, has_none }

// A run of the model's bytes.
pub data Span { start: Size, end: Size }

pub inline fn Span.of(self, text: [u8]) -> [u8] {
  text.slice(@start, @end) else panic("a span is used with the text that it was read from")
}

// Whether these bytes are one token, which is # and this number.
pub spec fn is_reference(text: [u8], span: Span, number: Int) -> Bool {
  span.start < span.end <= text.size
    and tokens.next(text, span.start)
      == Token { kind: :reference, start: span.start, end: span.end }
    and text[span.start + 1..span.end].parse_digits(10) == number
}

// Returns the line that a position is on, counted from 1. A line ends in LF, CR LF or CR.
pub inline fn line_at(text: [u8], position: Size) -> Int {
  var line = 1
  for at, byte in Span { start: 0, end: position }.of(text) {
    if byte == '\n' or (byte == '\r' and text.get(at + 1) != '\n') { line += 1 }
  }

  line
}

// `is_cut_short` is set if the text ended where more was expected.
pub data SyntaxError { line: Int, expected: Text, is_cut_short: Bool }

SyntaxError is Shown {
  fn text(self) -> Text {
    "line {@line}: expected {@expected}{if @is_cut_short { ", but the model ends" } else { "" }}"
  }
}

// `token` is the next one to be read, and `position` is the end of the one before it.
pub type Reader { pub readonly text: [u8], pub readonly token: Token, pub readonly position: Size }
  where token.start <= token.end <= text.size
  claim @position <= @text.size and @token == tokens.next(@text, @position)
  claim every method { @position >= old @position }

pub fn Reader.new(text: [u8], position: Size) -> Reader {
  if position > text.size { panic("a reader starts inside its text") }
  Reader { text, token: tokens.next(text, position), position }
}

// Only blanks come before the next token.
pub proof fn Reader.blanks_hold_nothing(self) {
  claim tokens.next(@text, @token.start) == @token
  claim every class: Class { has_none(@text, @position, @token.start, class) }

  tokens.reads_again(@text, @position)
}

spec fn Reader.has_passed(self, before: Reader) -> Bool {
  @text == before.text and @position == before.token.end and every class: Class {
    class_of(before.token.kind) == class or has_none(@text, before.position, @position, class)
  }
}

pub fn Reader.advance(edit self) {
  claim @has_passed(old self)

  @position = @token.end
  @token = tokens.next(@text, @token.end)
}

// Passes over the next token if it's of this kind.
pub fn Reader.accept(edit self, kind: Kind) -> Bool {
  claim result == (old @token.kind == kind)
  claim if result { @has_passed(old self) } else { identical(self, old self) }

  if @token.kind != kind { return false }
  @advance()
  true
}

// Passes over the next token, which has to be of this kind.
pub fn Reader.consume(edit self, kind: Kind, expected: Str) {
  claim if succeeds { old @token.kind == kind and @has_passed(old self) }

  if not @accept(kind) { fail @error(expected) }
}

// Returns the token that follows the next one.
pub fn Reader.peek(self) -> Token { tokens.next(@text, @token.end) }

pub fn Reader.is_at(self, keyword: Str) -> Bool {
  @token.kind is :keyword and @text[@token.start..@token.end].equals_no_case_ascii(keyword)
}

// Passes over a keyword and a semicolon, such as `ENDSEC;`.
pub fn Reader.consume_statement(edit self, keyword: Str) {
  claim if succeeds {
    has_none(@text, old @position, @position, :reference) and @position > old @token.start
  }

  if not @is_at(keyword) { fail @error(keyword) }
  @advance()
  @consume(:semicolon, "';'")
}

// Reads a record's number, such as #12.
pub fn Reader.number(edit self) -> Int {
  claim if succeeds { @has_passed(old self) }
  claim if succeeds {
    is_reference(@text, Span { start: old @token.start, end: @position }, result)
  }

  proof @blanks_hold_nothing()

  :reference = @token.kind else fail @error("a record's number")
  digits = Span { start: @token.start + 1, end: @token.end }.of(@text)
  number = digits.parse_digits(10) else fail @error("a record's number below 2^63")
  @advance()
  number
}

pub fn Reader.error(self, expected: Str) -> SyntaxError {
  line = line_at(@text, @token.start)
  SyntaxError { line, expected, is_cut_short: tokens.runs_out(@text, @token) }
}
