// A record as an extract sees it: references, and the text between them.

must only panic explicitly

import ./outline { Attribute, Outline, Reference, are_references_in, end_of }
import ./reader { Span, is_reference }
import ./rules { Position }
import ./tokens { has_none }

// A record is hardware if only the attributes that the table's `hardware` names lead to it, and is
// firm if it has any other reason to come.
pub type Standing = firm | hardware

pub type Part =
  | text(Span)           // Bytes of the model that hold no reference.
  | need(Int, Standing)  // A reference to a record that this one depends on, even as hardware.
  | member(Int?)         // One end of a relationship, which is a reference or $.
  | members(List<Int>)   // One end of a relationship, which is a list of references.

// `start` is where it stands in the model. Its parts are all that follows its number.
// `needs_every_end` is false for a relationship that the table marks with `ends=any`.
// `needs_firm_member` is true for one that has `whole` or `hardware`.
pub data Record {
  number: Int,
  start: Size,
  parts: List<Part>,
  needs_every_end: Bool,
  needs_firm_member: Bool,
}

pub spec fn has_need(record: Record, number: Int) -> Bool {
  record.parts.has(:need(number, :firm)) or record.parts.has(:need(number, :hardware))
}

pub spec fn has_number(records: [Record], number: Int) -> Bool {
  any record in records { record.number == number }
}

pub spec fn numbers_in(records: [Record]) -> [Int] {
  claim every number: Int { result.has(number) == has_number(records, number) }

  records.map(record => record.number)
}

pub spec fn has_no_repeats(records: [Record]) -> Bool {
  every i in 0..records.size {
    every j in 0..i { records[i].number != records[j].number }
  }
}

pub spec fn has_needs_of(records: [Record], record: Record) -> Bool {
  every part in record.parts {
    if part is :need(number, _) { has_number(records, number) }
  }
}

pub spec fn is_self_contained(records: [Record]) -> Bool {
  every record in records { has_needs_of(records, record) }
}

// Whether each reference in these records is to a number from 1 to their count.
pub spec fn resolves_within(records: [Record]) -> Bool {
  every record in records {
    every part in record.parts { refers_up_to(part, records.size) }
  }
}

pub spec fn refers_up_to(part: Part, last: Int) -> Bool {
  match part {
    :text(_) | :member(none) => true
    :need(number, _) | :member(some(number)) => 1 <= number <= last
    :members(numbers) => every number in numbers { 1 <= number <= last }
  }
}

// Returns the members at every end of a relationship.
pub fn Record.members(self) -> List<Int> {
  claim every number: Int {
    result.has(number) == any part in @parts { members_of(part).has(number) }
  }

  var all = List<Int>()
  for part in @parts {
    match part {
      :member(some(number)) => all.push(number)
      :members(numbers) => all.extend(numbers)
      :text(_) | :need(_, _) | :member(none) => {}
    }
  }

  all
}

// Whether the parts account for each byte of the body. Text that holds no reference comes first and
// last, and each other part stands for just the bytes that lie between two such texts. `ends`
// are the attributes that hold a relationship's members.
pub spec fn covers(parts: [Part], text: [u8], body: Span, ends: [Attribute]) -> Bool {
  parts.size % 2 == 1
    and (parts[0] is :text(first) and first.start == body.start)
    and (parts[parts.size - 1] is :text(last) and last.end == body.end)
    and every i in 0..parts.size {
      if i % 2 == 0 {
        parts[i] is :text(span) and has_none(text, span.start, span.end, :reference)
      } else {
        parts[i - 1] is :text(before)
          and parts[i + 1] is :text(after)
          and stands_for(parts[i], text, Span { start: before.end, end: after.start }, ends)
      }
    }
}

// An extract writes these bytes anew, so they mustn't hold a measurement or an identifier. The
// part has just the references that they do, in their order. An end is one whole attribute, so
// it takes nothing from its neighbors, and it stays a list if it was one.
spec fn stands_for(part: Part, text: [u8], span: Span, ends: [Attribute]) -> Bool {
  match part {
    :text(_) => false
    :need(number, _) => is_reference(text, span, number)
    :member(_) | :members(_) => has_none(text, span.start, span.end, :value)
      and (any end in ends {
        end.span == span and (end.shape is :reference_list) == (part is :members(_))
      })
      and any references: List<Reference> {
        are_references_in(text, span, references)
          and references.map(reference => reference.number) == members_of(part)
      }
  }
}

pub spec fn is_end(part: Part) -> Bool { part is :member(_) | :members(_) }

// Whether a part is text, or is right for one of the record's attributes.
pub spec fn comes_from(
  part: Part,
  outline: Outline,
  ends: [Position],
  hardware: [Position],
) -> Bool {
  part is :text(_) or any position in 1..outline.attributes.size + 1 {
    if part is :need(to, standing) {
      not ends.has(position)
        and outline.targets(position).has(to)
        and standing == standing_at(position, hardware)
    } else {
      ends.has(position) and members_of(part) == outline.targets(position)
    }
  }
}

// Whether an attribute is among the parts: as an end if the table says so, and otherwise as needs.
pub spec fn has_attribute(
  parts: [Part],
  outline: Outline,
  ends: [Position],
  hardware: [Position],
  position: Int,
) -> Bool {
  if ends.has(position) {
    any part in parts {
      is_end(part) and members_of(part) == outline.targets(position)
    }
  } else {
    every to in outline.targets(position) { parts.has(:need(to, standing_at(position, hardware))) }
  }
}

spec fn standing_at(position: Int, hardware: [Position]) -> Standing {
  if hardware.has(position) { :hardware } else { :firm }
}

pub spec fn members_of(part: Part) -> [Int] {
  match part {
    :text(_) | :need(_, _) | :member(none) => []
    :member(some(number)) => [number]
    :members(numbers) => numbers
  }
}

// Cuts a record's body at its references. `ends` are the positions of a relationship's members,
// and `hardware` are those of its hardware.
pub fn parts_of(
  outline: Outline,
  body: Span,
  ends: [Position],
  hardware: [Position],
  text: ProofOnly<[u8]>,
) -> List<Part> {
  proved require text.size <= Size.max_items()
  proved require outline.is_of(text) and outline.can_have_ends(ends)
  proved require has_none(text, body.start, outline.span.start, :reference)
    and body.end == outline.span.end
  spec end_attributes = outline.attributes_at(ends)
  claim covers(result, text, body, end_attributes)
  claim every part in result { comes_from(part, outline, ends, hardware) }
  claim every position in 1..outline.attributes.size + 1 {
    has_attribute(result, outline, ends, hardware, position)
  }

  var parts = List<Part>(), done = body.start
  for index, attribute in outline.attributes {
    invariant has_none(text, done, outline.end_of_attributes(index), :reference)
    invariant covers_up_to(parts, text, body.start, done, end_attributes)
    invariant every part in parts { comes_from(part, outline, ends, hardware) }
    invariant every position in 1..index + 1 {
      has_attribute(parts, outline, ends, hardware, position)
    }

    references = outline.references_in(attribute)
    if ends.has(index + 1) {
      numbers = references.map(reference => reference.number)
      end: Part = if attribute.shape is :reference_list {
        :members(numbers)
      } else {
        :member(numbers.first())
      }

      prove members_of(end) == outline.targets(index + 1)
      prove are_references_in(text, attribute.span, references)
      proof covers_one_more(parts, text, body.start, done, end, attribute.span, end_attributes)
      parts.push(:text(Span { start: done, end: attribute.span.start }))
      parts.push(end)
      done = attribute.span.end
    } else {
      standing: Standing = if hardware.has(index + 1) { :hardware } else { :firm }
      for at, reference in references {
        invariant has_none(text, done, end_of(references, at, attribute.span.start), :reference)
        invariant covers_up_to(parts, text, body.start, done, end_attributes)
        invariant every part in parts { comes_from(part, outline, ends, hardware) }
        invariant every position in 1..index + 1 {
          has_attribute(parts, outline, ends, hardware, position)
        }

        invariant every i in 0..at { parts.has(:need(references[i].number, standing)) }

        need: Part = :need(reference.number, standing)
        prove outline.targets(index + 1)[at] == reference.number
        proof covers_one_more(parts, text, body.start, done, need, reference.span, end_attributes)
        parts.push(:text(Span { start: done, end: reference.span.start }))
        parts.push(need)
        done = reference.span.end
      }
    }
  }

  parts.push(:text(Span { start: done, end: body.end }))
  parts
}

// Whether the parts only lack their last text, which starts at `done`.
spec fn covers_up_to(
  parts: [Part],
  text: [u8],
  start: Size,
  done: Size,
  ends: [Attribute],
) -> Bool {
  covers(parts + [:text(Span { start: done, end: done })], text, Span { start, end: done }, ends)
}

proof fn covers_one_more(
  parts: [Part],
  text: [u8],
  start: Size,
  done: Size,
  part: Part,
  span: Span,
  ends: [Attribute],
) {
  require covers_up_to(parts, text, start, done, ends)
  require has_none(text, done, span.start, :reference) and stands_for(part, text, span, ends)
  claim covers_up_to(
    parts + [:text(Span { start: done, end: span.start }), part],
    text,
    start,
    span.end,
    ends,
  )
}
