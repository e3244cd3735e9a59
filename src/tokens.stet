// Splits STEP text into tokens. A token is only a place in the text, so no value is ever converted.

must only panic explicitly

pub type Kind =
  | keyword      // IFCBEAM, !VENDOR_ENTITY or END-ISO-10303-21
  | reference    // #12
  | string       // 'W310x97'
  | number       // -1.50E3
  | enumeration  // .BEAM.
  | binary       // "0FF"
  | unset        // $
  | derived      // *
  | open
  | close
  | comma
  | equals
  | semicolon
  | invalid
  | end_of_text

pub data Token { kind: Kind, start: Size, end: Size }

const digits = ascii_set("0123456789")
const hex_digits = ascii_set("0123456789ABCDEFabcdef")
const name_letters = ascii_set_where(c => c is 'A'..='Z' | 'a'..='z' | '0'..='9' | '_' | '-')

const word_letters =
  ascii_set_where(c => name_letters.has(c) or c is '!' | '#' | '"' | '.' | '+' | '/')

const quote_or_backslash = ascii_set("'\\")

// Returns the first token at or after `from`, passing over white space and comments.
pub fn next(text: [u8], from: Size) -> Token {
  require from <= text.size
  claim from <= result.start <= result.end <= text.size
  claim result.kind is :end_of_text or result.start < result.end
  claim if result.kind is :string { result.end - result.start >= 2 }
  claim result.start == skip_blanks(text, from)
  claim never panics
  claim terminates

  start = skip_blanks(text, from)
  if start == text.size { return Token { kind: :end_of_text, start, end: start } }

  after = start + 1
  (kind, end): (Kind, Size?) = match text[start] {
    '(' => (:open, after)
    ')' => (:close, after)
    ',' => (:comma, after)
    '=' => (:equals, after)
    ';' => (:semicolon, after)
    '$' => (:unset, after)
    '*' => (:derived, after)
    '#' => (:reference, run_end(text, after, digits))
    '\'' => (:string, string_end(text, after))
    '"' => (:binary, closed_run_end(text, after, hex_digits, '"'))
    '.' => (:enumeration, closed_run_end(text, after, name_letters, '.'))
    '0'..='9' => (:number, number_end(text, start))
    '+' | '-' => (:number, number_end(text, after))
    'A'..='Z' | 'a'..='z' | '_' | '!' => (:keyword, text.skip(after, name_letters))
    else => (:invalid, none)
  }

  if end is some(found) {
    Token { kind, start, end: found }
  } else {
    Token { kind: :invalid, start, end: after }
  }
}

// Whether the text ends at this token or inside it, as it does when it has been cut short.
pub fn runs_out(text: [u8], token: Token) -> Bool {
  require token.start <= text.size

  rest = text[token.start..]
  is_never_closed = token.kind is :invalid and (rest.starts_with("'") or rest.starts_with("/*"))
  is_never_closed or rest.all(byte => word_letters.has(byte))
}

// A token reads the same from its own start as it did from the blanks before it.
pub proof fn reads_again(text: [u8], from: Size) {
  require from <= text.size
  claim next(text, next(text, from).start) == next(text, from)
}

// Measurements and identifiers are values, and so is all else that isn't a reference or
// punctuation.
pub spec type Class = reference | value | punctuation

pub spec fn class_of(kind: Kind) -> Class {
  match kind {
    :reference => :reference
    :unset | :open | :close | :comma | :equals | :semicolon | :end_of_text => :punctuation
    :keyword | :string | :number | :enumeration | :binary | :derived | :invalid => :value
  }
}

// How many tokens of a class there are from here to the end of the text.
pub spec fn count_from(text: [u8], from: Size, class: Class) -> Int {
  require from <= text.size
  decreases text.size - from

  token = next(text, from)
  if token.kind is :end_of_text { return 0 }
  count_from(text, token.end, class) + if class_of(token.kind) == class { 1 } else { 0 }
}

pub spec fn has_none(text: [u8], from: Size, to: Size, class: Class) -> Bool {
  from <= to <= text.size and count_from(text, from, class) == count_from(text, to, class)
}

// Stops at a comment that's never closed, which then reads as an invalid token.
fn skip_blanks(text: [u8], from: Size) -> Size {
  require from <= text.size
  claim from <= result <= text.size
  claim not is_blank_at(text, result)
  claim is_blank_at(text, from) or result == from

  var at = from
  while at < text.size {
    if text[at].is_space() {
      at += 1
    } else if text[at] == '/' and text.get(at + 1) == '*' {
      length = text[at + 2..].find_bytes("*/") else break
      at += length + 4
    } else {
      break
    }
  }

  at
}

spec fn is_blank_at(text: [u8], at: Size) -> Bool {
  at < text.size
    and (text[at].is_space()
      or (text[at] == '/'
        and text.get(at + 1) == '*'
        and text[at + 2..].find_bytes("*/") is not none))
}

// Returns the end of a run of one or more bytes of the set.
inline fn run_end(text: [u8], from: Size, set: AsciiSet) -> Size? {
  require from <= text.size

  end = text.skip(from, set)
  if end > from { end } else { none }
}

fn closed_run_end(text: [u8], from: Size, set: AsciiSet, closer: u8) -> Size? {
  require from <= text.size

  end = try run_end(text, from, set)
  if text.get(end) == closer { end + 1 } else { none }
}

fn number_end(text: [u8], from: Size) -> Size? {
  require from <= text.size
  claim if result is some(end) { from < end <= text.size }

  var at = try run_end(text, from, digits)
  if text.get(at) == '.' { at = text.skip(at + 1, digits) }
  if text.get(at) is not some('E' | 'e') { return at }

  has_sign = text.get(at + 1) is some('+' | '-')
  run_end(text, if has_sign { at + 2 } else { at + 1 }, digits)
}

// `from` is just after the opening quote.
fn string_end(text: [u8], from: Size) -> Size? {
  require from <= text.size
  claim if result is some(end) { from < end <= text.size }

  var at = from
  loop {
    at += try text[at..].find_in(quote_or_backslash)
    if text[at] == '\\' {
      at += escape_size(text[at..])
    } else if text.get(at + 1) == '\'' {
      at += 2
    } else {
      return at + 1
    }
  }
}

// Escapes aren't decoded, but they have to be measured, because the quote in \S\' (a section sign)
// doesn't end a string. Exporters also write lone backslashes in paths, so those are let through.
fn escape_size(rest: [u8]) -> Size {
  require rest.size >= 1
  claim 1 <= result <= rest.size

  match rest {
    [_, '\\', ..] => 2
    [_, 'S', '\\', _, ..] => 4
    [_, 'X', '\\', ..] => 3
    [_, 'X', '0' | '2' | '4', '\\', ..] | [_, 'P', 'A'..='I', '\\', ..] => 4
    else => 1
  }
}
