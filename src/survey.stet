// Reads a model's grammar from its header to its end, and notes each record on the way.

must only panic explicitly

part proofs/survey

import ./catalog { Draft, Fact, states }
import ./model_error { Misfit, ModelError }
import ./outline { Outline, outline_at }
import ./places { Place }
import ./reader { Reader, Span, is_reference, line_at }
import ./rules { Table, rule_of }
import ./tokens { has_none }

// What one pass over the text finds, in the order that it's written.
pub data Survey {
  header: Span,
  end: Size = 0,
  sections: List<Section> = [],
  places: List<Place> = [],
  labels: List<Label> = [],
  catalog: Draft = Draft.new(),
}

// A record's first attribute, if that's a string. The span leaves out the quotes.
pub data Label { number: Int, span: Span }

// A DATA section. Its records lie between its heading and `end`.
pub data Section { heading: Span, end: Size }

pub const byte_order_mark: [u8; 3] = [0xEF, 0xBB, 0xBF]

pub fn Survey.new(text: [u8], rules: Table) -> Survey {
  claim if succeeds { result.is_of(text, rules) and result.is_in_sections() }
  claim if succeeds { result.end <= text.size }

  var reader = Reader.new(text, if text.starts_with(byte_order_mark) { 3 } else { 0 })
  var outline = Outline.new()

  proof reader.blanks_hold_nothing()
  start = reader.token.start
  reader.consume_statement("ISO-10303-21")
  reader.consume_statement("HEADER")
  while not reader.is_at("ENDSEC") {
    decreases text.size - reader.position
    invariant has_none(text, start, reader.position, :reference)

    read_heading(edit reader, edit outline)
  }

  reader.consume_statement("ENDSEC")

  var survey = Survey { header: Span { start, end: reader.position } }
  loop {
    decreases text.size - reader.position

    survey.read_section(edit reader, edit outline, rules)
    if not reader.is_at("DATA") { break }
  }

  // Without this, a download that was cut short could pass for a whole model. What comes after it,
  // such as padding or a signature, is no part of the model.
  reader.consume_statement("END-ISO-10303-21")
  survey.end = reader.position
  survey
}

fn Survey.read_section(edit self, edit reader: Reader, edit outline: Outline, rules: Table) {
  proved require @is_of(reader.text, rules) and @is_in_sections()
  claim reader.text == old reader.text
  claim if succeeds { reader.position > old reader.position }
  claim if succeeds { @is_of(reader.text, rules) and @is_in_sections() }

  proof reader.blanks_hold_nothing()
  start = reader.token.start
  if reader.is_at("DATA") and reader.peek().kind is :open {
    read_heading(edit reader, edit outline)
  } else {
    reader.consume_statement("DATA")
  }

  heading = Span { start, end: reader.position }
  while not reader.is_at("ENDSEC") {
    decreases reader.text.size - reader.position
    invariant reader.text == old reader.text and reader.position > old reader.position
    invariant @is_of(reader.text, rules)
    invariant every place in @places {
      place.start < reader.position or is_in(@sections, place.start)
    }

    proof tokens.reads_again(reader.text, reader.position)
    place = Place { start: reader.token.start, number: reader.number() }
    reader.consume(:equals, "'='")
    spec after_equals = reader
    outline.fill(edit reader)
    proof parses_again(after_equals, place.start, outline)
    @add_record(place, outline, reader.text, rules)
  }

  reader.consume_statement("ENDSEC")
  @sections.push(Section { heading, end: reader.position })
}

fn Survey.add_record(edit self, place: Place, outline: Outline, text: [u8], rules: Table) {
  proved require @is_of(text, rules)
    and outline.is_of(text)
    and is_outline_at(text, place.start, outline)
    and has_number_at(text, place)
  claim if succeeds { @is_of(text, rules) }
  claim never panics
  claim @places == old @places + [place] and @sections == old @sections

  @places.push(place)
  if outline.label() is some(span) { @labels.push(Label { number: place.number, span }) }

  rule = rule_of(outline, text, rules) else return
  if rule.misfit(outline) is some(reason) {
    fail ModelError.misfit(Misfit {
      number: place.number,
      line: line_at(text, place.start),
      reason,
    })
  }

  @catalog.add_record(place.number, outline, rule, text)
}

// An extract copies headings as they are, so a reference in one would be left dangling.
fn read_heading(edit reader: Reader, edit outline: Outline) {
  claim if succeeds {
    has_none(reader.text, old reader.position, reader.position, :reference)
  }

  claim if succeeds { reader.position > old reader.token.start }

  before = reader
  outline.fill(edit reader)
  if not outline.references.is_empty() { fail before.error("a heading without references") }
}
