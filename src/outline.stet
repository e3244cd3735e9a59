// Checks one record's grammar, and finds its attributes and its references.

must only panic explicitly

part proofs/outline

import ./reader { Reader, Span, is_reference }
import ./rules { Position }
import ./tokens { Token, has_none }

// A `reference_list` is a flat list that holds nothing else, and may be empty.
pub type Shape = unset | string | reference | reference_list | other

pub data Reference { number: Int, span: Span }

// Its references are those from `first_reference` up to `end_reference` in its outline.
pub data Attribute { shape: Shape, span: Span, first_reference: Size, end_reference: Size }

// One outline is filled again for each record, so that reading a record allocates nothing.
pub type Outline {
  // This is none for a complex record, such as (A(1)B(2)), which is of several entities at once.
  pub readonly entity: Span? = none,
  pub readonly attributes: List<Attribute> = [],
  pub readonly references: List<Reference> = [],
  pub readonly span: Span = Span { start: 0, end: 0 },  // Up to and including the semicolon.
}

// Whether the outline has each reference in its span of the text, in the attribute that holds it.
pub spec fn Outline.is_of(self, text: [u8]) -> Bool { @is_read_up_to(text, @span.end) }

// The numbers that the attribute at this position refers to.
pub spec fn Outline.targets(self, position: Int) -> [Int] {
  if not (1 <= position <= @attributes.size) { return [] }
  attribute = @attributes[position - 1]
  references = @references.slice(attribute.first_reference, attribute.end_reference) else return []
  references.map(reference => reference.number)
}

pub spec fn Outline.attributes_at(self, positions: [Int]) -> [Attribute] {
  positions.filter_map(position => @attributes.get(position - 1))
}

// Whether it has an attribute at each of these positions, which holds nothing but references.
pub spec fn Outline.can_have_ends(self, positions: [Int]) -> Bool {
  every position in positions {
    1 <= position <= @attributes.size
      and @attributes[position - 1].shape is :unset | :reference | :reference_list
  }
}

pub fn Outline.new() -> Outline { Outline {} }

// Reads a record into an outline of its own, or returns none if it's malformed.
pub fn Outline.of(from: Reader) -> Outline? {
  claim never panics
  claim terminates
  claim if result is some(outline) {
    outline.is_of(from.text) and outline.span.start == from.position
  }

  var outline = Outline.new(), reader = from
  outline.read_record(edit reader) catch _ { return none }
  outline
}

// Reads the record whose number starts here.
pub fn outline_at(text: [u8], start: Size) -> Outline? {
  claim never panics
  claim terminates
  claim if result is some(outline) {
    start <= text.size
      and outline.is_of(text)
      and has_none(text, tokens.next(text, start).end, outline.span.start, :reference)
  }

  if start > text.size { return none }
  var reader = Reader.new(text, start)
  reader.advance()  // The number.
  if reader.accept(:equals) { Outline.of(reader) } else { none }
}

pub inline fn Outline.references_in(self, attribute: Attribute) -> [Reference] {
  @references.slice(attribute.first_reference, attribute.end_reference)
    else panic("an attribute is used with its own outline")
}

// There are none if the record lacks the attribute.
pub fn Outline.references_at(self, position: Position) -> [Reference] {
  claim result.map(reference => reference.number) == @targets(position)

  @references_in(@attributes.get(position - 1) else return [])
}

// Returns what a search compares: a string's text between its quotes, or else a number, an
// enumeration or a binary. It may have one type around it, as in IFCLABEL('7').
pub fn Outline.value_at(self, position: Position, text: [u8]) -> Span? {
  proved require @is_of(text)
  claim never panics
  claim terminates
  claim if result is some(span) { span.start <= span.end <= text.size }

  attribute = try @attributes.get(position - 1)
  if attribute.shape is :string { return unquoted(attribute.span) }

  var reader = Reader.new(text, attribute.span.start)
  if reader.accept(:keyword) and not (reader.accept(:open) and reader.peek().kind is :close) {
    return none
  }

  Token { kind, start, end } = reader.token
  match kind {
    :string => unquoted(Span { start, end })
    :number | :enumeration | :binary => Span { start, end }
    else => none
  }
}

// Returns what's between the quotes, if this is a simple record whose first attribute is a string.
pub inline fn Outline.label(self) -> Span? {
  first = try @attributes.first()
  if @entity is none or first.shape is not :string { return none }
  unquoted(first.span)
}

inline fn unquoted(string: Span) -> Span {
  if string.end <= string.start { panic("a string has its quotes") }
  Span { start: string.start + 1, end: string.end - 1 }
}

// Reads what follows a record's `=`, up to and including its semicolon.
pub fn Outline.fill(edit self, edit reader: Reader) {
  // Nothing is left over from the record before.
  claim if succeeds { @is_read_from(old reader) }
  claim if succeeds { @is_of(reader.text) }
  claim if succeeds { reader.position > old reader.token.start }
  claim if succeeds and @references.is_empty() {
    has_none(reader.text, old reader.position, reader.position, :reference)
  }

  claim reader.position >= old reader.position

  @entity = none
  @attributes.clear()
  @references.clear()
  @span = Span { start: 0, end: 0 }
  @read_record(edit reader)
  prove every count in 0..@attributes.size + 1 {
    if @references.is_empty() {
      has_none(reader.text, @span.start, @end_of_attributes(count), :reference)
    }
  }
}

fn Outline.read_record(edit self, edit reader: Reader) {
  proved require @entity is none and @attributes.is_empty() and @references.is_empty()
  claim reader.position >= old reader.position
  claim if succeeds { @is_of(reader.text) and @span.start == old reader.position }
  claim if succeeds {
    @span.end == reader.position and reader.position > old reader.token.start
  }

  @span.start = reader.position
  if reader.accept(:open) {
    @read_entity(edit reader)
    while not reader.accept(:close) {
      decreases reader.text.size - reader.position

      @read_entity(edit reader)
    }
  } else {
    @entity = Span { start: reader.token.start, end: reader.token.end }
    @read_entity(edit reader)
  }

  reader.consume(:semicolon, "';'")
  @span.end = reader.position
}

fn Outline.read_entity(edit self, edit reader: Reader) {
  proved require @is_read_up_to(reader.text, reader.position)
  claim reader.position >= old reader.position
  claim if succeeds {
    @is_read_up_to(reader.text, reader.position) and reader.position > old reader.position
  }

  reader.consume(:keyword, "an entity's name")
  reader.consume(:open, "'('")
  if reader.accept(:close) { return }

  loop {
    decreases reader.text.size - reader.position
    invariant @is_read_up_to(reader.text, reader.position)

    @attributes.push(read_attribute(edit reader, edit @references))
    if not reader.accept(:comma) { break }
  }

  reader.consume(:close, "',' or ')'")
}

// This counts parentheses and doesn't recurse, so no nesting can overflow the viewer's stack.
fn read_attribute(edit reader: Reader, edit references: List<Reference>) -> Attribute {
  proved require references.size <= reader.position
  claim if succeeds {
    references.size <= reader.position and reader.position > old reader.position
  }

  claim reader.position >= old reader.position
  claim (old references).is_prefix_of(references)
  claim if succeeds {
    has_none(reader.text, old reader.position, result.span.start, :reference)
      and result.span.end == reader.position
      and is_attribute(reader.text, result, references)
  }

  proof reader.blanks_hold_nothing()
  start = reader.token.start
  first_reference = references.size
  var shape: Shape = match reader.token.kind {
    :unset => :unset
    :string => :string
    :reference => :reference
    :open => :reference_list
    else => :other
  }

  spec first_shape = shape
  var depth = 0
  loop {
    decreases reader.text.size - reader.position
    invariant depth <= reader.position and references.size <= reader.position
    invariant (old references).is_prefix_of(references)
    invariant depth >= 0 and (depth == 0) == (reader.position == old reader.position)
    invariant if depth == 0 {
      references.size == first_reference and identical(reader, old reader)
    }

    invariant if depth == 0 { shape == first_shape } else { shape is :reference_list | :other }
    invariant if depth > 0 {
      are_references_in(
        reader.text,
        Span { start, end: reader.position },
        references[first_reference..],
      ) and has_shape(reader.text, Span { start, end: reader.position }, shape, 0)
    }

    proof reader.blanks_hold_nothing()
    if depth > 0 and reader.token.kind is not :reference { shape = :other }
    match reader.token.kind {
      :string | :number | :enumeration | :binary | :unset | :derived => reader.advance()
      :reference => {
        span = Span { start: reader.token.start, end: reader.token.end }
        references.push(Reference { number: reader.number(), span })
      }
      :open | :keyword => {
        _ = reader.accept(:keyword)  // A value may name its type, as in IFCLENGTHMEASURE(2.5).
        reader.consume(:open, "'('")
        if not reader.accept(:close) {
          depth += 1
          continue
        }
      }
      else => fail reader.error("a value")
    }

    while depth > 0 and reader.accept(:close) {
      invariant depth >= 0 and reader.position > old reader.position
      invariant depth == 0 or shape is :reference_list | :other
      invariant are_references_in(
        reader.text,
        Span { start, end: reader.position },
        references[first_reference..],
      )
      invariant has_shape(
        reader.text,
        Span { start, end: reader.position },
        shape,
        references.size - first_reference,
      )

      depth -= 1
    }

    if depth == 0 { break }
    reader.consume(:comma, "',' or ')'")
  }

  span = Span { start, end: reader.position }
  Attribute { shape, span, first_reference, end_reference: references.size }
}
