// Writes an extract as STEP text.

must only panic explicitly

import ./model { Model }
import ./record { Part, Record, resolves_within }

// The records have been renumbered, and are in the order that the model has them.
pub fn write_file(model: Model, records: [Record]) -> List<u8> {
  proved require resolves_within(records)

  var out = List<u8>(), written = 0
  write_line(edit out, model.header.of(model.text))
  for section in model.sections {
    write_line(edit out, section.heading.of(model.text))
    while written < records.size and records[written].start < section.end {
      write_reference(edit out, written + 1)
      for part in records[written].parts { write_part(edit out, part, model.text) }
      out.push('\n')
      written += 1
    }

    write_line(edit out, "ENDSEC;")
  }

  write_line(edit out, "END-ISO-10303-21;")
  out
}

fn write_part(edit out: List<u8>, part: Part, text: [u8]) {
  match part {
    :text(span) => out.extend(span.of(text))
    :need(number) | :member(some(number)) => write_reference(edit out, number)
    :member(none) => out.push('$')
    :members(numbers) => {
      out.push('(')
      for index, number in numbers {
        if index > 0 { out.push(',') }
        write_reference(edit out, number)
      }

      out.push(')')
    }
  }
}

fn write_reference(edit out: List<u8>, number: Int) {
  out.push('#')
  out.extend_number(number, 10)
}

fn write_line(edit out: List<u8>, line: [u8]) {
  out.extend(line)
  out.push('\n')
}
