// Checks one record's grammar, and finds its attributes and its references.

must only panic explicitly

import ./reader { Reader, Span }

// A `reference_list` is a flat list that holds nothing else, and may be empty.
pub type Shape = unset | string | reference | reference_list | other

pub data Reference { number: Int, span: Span }

// Its references are those from `first_reference` up to `end_reference` in its outline.
pub data Attribute { shape: Shape, span: Span, first_reference: Size, end_reference: Size }

// One outline is filled again for each record, so that reading a record allocates nothing.
pub type Outline {
  // This is none for a complex record, such as (A(1)B(2)), which is of several entities at once.
  pub readonly entity: Span? = none,
  pub readonly attributes: List<Attribute> = [],
  pub readonly references: List<Reference> = [],
  pub readonly end: Size = 0,  // Just after the semicolon.
}

pub fn Outline.new() -> Outline { Outline {} }

// Reads a record into an outline of its own, or returns none if it's malformed.
pub fn Outline.of(from: Reader) -> Outline? {
  var outline = Outline.new(), reader = from
  outline.read_record(edit reader) catch _ { return none }
  outline
}

pub fn Outline.references_in(self, attribute: Attribute) -> [Reference] {
  @references.slice(attribute.first_reference, attribute.end_reference)
    else panic("an attribute is used with its own outline")
}

// Returns what's between the quotes, if this is a simple record whose first attribute is a string.
pub fn Outline.label(self) -> Span? {
  first = try @attributes.first()
  if @entity is none or first.shape is not :string { return none }
  if first.span.end <= first.span.start { panic("a string has its quotes") }
  Span { start: first.span.start + 1, end: first.span.end - 1 }
}

// Reads what follows a record's `=`, up to and including its semicolon.
pub fn Outline.fill(edit self, edit reader: Reader) {
  // Nothing is left over from the record before.
  claim if succeeds { Outline.of(old reader) == self }
  claim reader.position >= old reader.position

  @entity = none
  @attributes.clear()
  @references.clear()
  @end = 0
  @read_record(edit reader)
}

fn Outline.read_record(edit self, edit reader: Reader) {
  claim reader.position >= old reader.position

  if reader.accept(:open) {
    @read_entity(edit reader)
    while not reader.accept(:close) { @read_entity(edit reader) }
  } else {
    @entity = Span { start: reader.token.start, end: reader.token.end }
    @read_entity(edit reader)
  }

  reader.consume(:semicolon, "';'")
  @end = reader.position
}

fn Outline.read_entity(edit self, edit reader: Reader) {
  claim reader.position >= old reader.position

  reader.consume(:keyword, "an entity's name")
  reader.consume(:open, "'('")
  if reader.accept(:close) { return }

  loop {
    @attributes.push(read_attribute(edit reader, edit @references))
    if not reader.accept(:comma) { break }
  }

  reader.consume(:close, "',' or ')'")
}

// This counts parentheses and doesn't recurse, so no nesting can overflow the viewer's stack.
fn read_attribute(edit reader: Reader, edit references: List<Reference>) -> Attribute {
  claim reader.position >= old reader.position

  start = reader.token.start
  first_reference = references.size
  var shape: Shape = match reader.token.kind {
    :unset => :unset
    :string => :string
    :reference => :reference
    :open => :reference_list
    else => :other
  }

  var depth = 0
  loop {
    if depth > 0 and reader.token.kind is not :reference { shape = :other }
    match reader.token.kind {
      :string | :number | :enumeration | :binary | :unset | :derived => reader.advance()
      :reference => {
        span = Span { start: reader.token.start, end: reader.token.end }
        references.push(Reference { number: reader.number(), span })
      }
      :open | :keyword => {
        _ = reader.accept(:keyword)  // A value may name its type, as in IFCLENGTHMEASURE(2.5).
        reader.consume(:open, "'('")
        if not reader.accept(:close) {
          depth += 1
          continue
        }
      }
      else => fail reader.error("a value")
    }

    while depth > 0 and reader.accept(:close) { depth -= 1 }
    if depth == 0 { break }
    reader.consume(:comma, "',' or ')'")
  }

  span = Span { start, end: reader.position }
  Attribute { shape, span, first_reference, end_reference: references.size }
}
