// A record as an extract sees it: references, and the text between them.

must only panic explicitly

import ./outline { Outline }
import ./reader { Span }
import ./rules { Position }

pub type Part =
  | text(Span)          // Bytes of the model that hold no reference.
  | need(Int)           // A reference to a record that this one depends on.
  | member(Int?)        // One end of a relationship, which is a reference or $.
  | members(List<Int>)  // One end of a relationship, which is a list of references.

// `start` is where it stands in the model. Its parts are all that follows its number.
pub data Record { number: Int, start: Size, parts: List<Part> }

pub spec fn has_number(records: [Record], number: Int) -> Bool {
  any record in records { record.number == number }
}

pub spec fn has_no_repeats(records: [Record]) -> Bool {
  every i in 0..records.size {
    every j in 0..i { records[i].number != records[j].number }
  }
}

pub spec fn has_needs_of(records: [Record], record: Record) -> Bool {
  every part in record.parts {
    if part is :need(number) { has_number(records, number) }
  }
}

pub spec fn is_self_contained(records: [Record]) -> Bool {
  every record in records { has_needs_of(records, record) }
}

// Whether each reference in these records is to a number from 1 to their count.
pub spec fn resolves_within(records: [Record]) -> Bool {
  every record in records {
    every part in record.parts { refers_up_to(part, records.size) }
  }
}

pub spec fn refers_up_to(part: Part, last: Int) -> Bool {
  match part {
    :text(_) | :member(none) => true
    :need(number) | :member(some(number)) => 1 <= number <= last
    :members(numbers) => every number in numbers { 1 <= number <= last }
  }
}

// Returns the members at every end of a relationship.
pub fn Record.members(self) -> List<Int> {
  var all = List<Int>()
  for part in @parts {
    match part {
      :member(some(number)) => all.push(number)
      :members(numbers) => all.extend(numbers)
      :text(_) | :need(_) | :member(none) => {}
    }
  }

  all
}

// Cuts a record's body at its references. `ends` are the positions of a relationship's members.
pub fn parts_of(outline: Outline, body: Span, ends: [Position]) -> List<Part> {
  var parts = List<Part>(), done = body.start
  for index, attribute in outline.attributes {
    references = outline.references_in(attribute)
    if ends.has(index + 1) {
      numbers = references.map(reference => reference.number)
      parts.push(:text(Span { start: done, end: attribute.span.start }))
      parts.push(
        if attribute.shape is :reference_list {
          :members(numbers)
        } else {
          :member(numbers.first())
        }
      )
      done = attribute.span.end
    } else {
      for reference in references {
        parts.push(:text(Span { start: done, end: reference.span.start }))
        parts.push(:need(reference.number))
        done = reference.span.end
      }
    }
  }

  parts.push(:text(Span { start: done, end: body.end }))
  parts
}
