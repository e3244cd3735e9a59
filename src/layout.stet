// Says what an extract's text is, for the claims. None of this is compiled, and it uses none of the
// code that renumbers or writes. `sources` are the model's numbers for the extract's records.

import ./model { Model }
import ./reader { Span }
import ./record { Part }

pub spec fn text_of(model: Model, sources: [Int]) -> [u8] {
  sections = range_list(0, model.sections.size).flat_map(i => section_text(model, sources, i))
  copied(model, model.header) + "\n" + sections + "END-ISO-10303-21;\n"
}

pub spec fn section_text(model: Model, sources: [Int], index: Int) -> [u8] {
  section = model.sections.get(index) else return []
  numbers = sources.filter(number => section_of(model, number) == index)
  lines = numbers.flat_map(number => record_text(model, sources, number))
  copied(model, section.heading) + "\n" + lines + "ENDSEC;\n"
}

pub spec fn record_text(model: Model, sources: [Int], number: Int) -> [u8] {
  record = model.record(number) else return []
  body = record.parts.flat_map(part => part_text(model, sources, part))
  reference_to(sources, number) + body + "\n"
}

// Text is copied, a reference is renumbered, and an end keeps the members that are in the extract.
pub spec fn part_text(model: Model, sources: [Int], part: Part) -> [u8] {
  match part {
    :text(span) => copied(model, span)
    :need(number, _) => reference_to(sources, number)
    :member(some(number)) if sources.has(number) => reference_to(sources, number)
    :member(_) => "$"
    :members(numbers) => {
      kept = numbers.filter(number => sources.has(number))
      "(" + kept.map(number => reference_to(sources, number)).join(",") + ")"
    }
  }
}

// A record's own line begins with this too, so a reference leads to the record that it meant.
pub spec fn reference_to(sources: [Int], number: Int) -> [u8] {
  position = sources.find(number) else return []
  "#" + signed_decimal(position + 1)
}

pub spec fn copied(model: Model, span: Span) -> [u8] {
  model.text.slice(span.start, span.end) else []
}

// Returns the index of the section that holds a record, or else the number of sections.
pub spec fn section_of(model: Model, number: Int) -> Int {
  start = model.start_of(number) else return model.sections.size
  model.sections.find_where(section => start < section.end) else model.sections.size
}
