// A record as an extract sees it: references, and the text between them.

must only panic explicitly

import ./outline { Outline }
import ./reader { Span }

pub type Part =
  | text(Span)  // Bytes of the model that hold no reference.
  | need(Int)   // A reference to a record that this one depends on.

// `start` is where it stands in the model. Its parts are all that follows its number.
pub data Record { number: Int, start: Size, parts: List<Part> }

// Cuts a record's body at its references.
pub fn parts_of(outline: Outline, body: Span) -> List<Part> {
  var parts = List<Part>(), done = body.start
  for reference in outline.references {
    parts.push(:text(Span { start: done, end: reference.span.start }))
    parts.push(:need(reference.number))
    done = reference.span.end
  }

  parts.push(:text(Span { start: done, end: body.end }))
  parts
}
