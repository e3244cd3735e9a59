// Writes an extract as STEP text.

must only panic explicitly

import ./layout { copied, record_text, section_of, section_text, text_of }
import ./model { Model }
import ./record { Part, Record, numbers_in, resolves_within }

// The records have been renumbered, and are in the order that the model has them.
pub fn write_file(model: Model, records: [Record]) -> List<u8> {
  proved require resolves_within(records)
  proved require records.sorted((a, b) => a.start < b.start)
  proved require every record in records { model.start_of(record.number) == record.start }
  proved require every i, record in records {
    printed_record(model, i + 1, record) == record_text(model, numbers_in(records), record.number)
  }

  proved require every record in records { is_within(model, record) }
  spec sources = numbers_in(records)
  claim never panics
  claim result == text_of(model, sources)

  var out = List<u8>(), written = 0
  write_line(edit out, model.header.of(model.text))
  spec header = out
  for index, section in model.sections {
    invariant out == header + range_list(0, index).flat_map(i => section_text(model, sources, i))
    invariant 0 <= written <= records.size
    invariant every i in 0..records.size {
      (i < written) == (section_of(model, sources[i]) < index)
    }

    spec earlier = out
    write_line(edit out, section.heading.of(model.text))
    spec before = out
    spec first = written
    while written < records.size and records[written].start < section.end {
      invariant first <= written <= records.size
      invariant every i in first..written { section_of(model, sources[i]) == index }
      invariant out
        == before + sources[first..written].flat_map(number => record_text(model, sources, number))

      write_record(edit out, written + 1, records[written], model)
      written += 1
    }

    prove every i in written..records.size { section_of(model, sources[i]) > index }
    proof section_is_a_run(model, sources, index, first, written)
    write_line(edit out, "ENDSEC;")
    prove out == earlier + section_text(model, sources, index)
    prove range_list(0, index + 1) == range_list(0, index) + [index]
    proof flat_map_join(range_list(0, index), [index], i => section_text(model, sources, i))
  }

  write_line(edit out, "END-ISO-10303-21;")
  out
}

pub spec fn is_within(model: Model, record: Record) -> Bool {
  every part in record.parts {
    if part is :text(span) { span.start <= span.end <= model.text.size }
  }
}

pub spec fn printed_record(model: Model, number: Int, record: Record) -> [u8] {
  printed_reference(number) + record.parts.flat_map(part => printed(model, part)) + "\n"
}

pub spec fn printed(model: Model, part: Part) -> [u8] {
  match part {
    :text(span) => copied(model, span)
    :need(number, _) | :member(some(number)) => printed_reference(number)
    :member(none) => "$"
    :members(numbers) => "(" + numbers.map(number => printed_reference(number)).join(",") + ")"
  }
}

pub spec fn printed_reference(number: Int) -> [u8] { "#" + signed_decimal(number) }

proof fn section_is_a_run(model: Model, sources: [Int], index: Int, first: Int, end: Int) {
  require 0 <= first <= end <= sources.size
  require every i, number in sources { (section_of(model, number) == index) == (first <= i < end) }
  claim sources.filter(number => section_of(model, number) == index) == sources[first..end]

  prove sources[..first].filter(number => section_of(model, number) == index).is_empty()
  prove sources[first..end].filter(number => section_of(model, number) == index)
    == sources[first..end]
}

fn write_record(edit out: List<u8>, number: Int, record: Record, model: Model) {
  proved require is_within(model, record)
  claim never panics
  claim out == old out + printed_record(model, number, record)

  write_reference(edit out, number)
  for at, part in record.parts {
    invariant out
      == old out
        + printed_reference(number)
        + record.parts[..at].flat_map(each => printed(model, each))

    write_part(edit out, part, model)
  }

  out.push('\n')
}

fn write_part(edit out: List<u8>, part: Part, model: Model) {
  proved require if part is :text(span) { span.start <= span.end <= model.text.size }
  claim never panics
  claim out == old out + printed(model, part)

  match part {
    :text(span) => out.extend(span.of(model.text))
    :need(number, _) | :member(some(number)) => write_reference(edit out, number)
    :member(none) => out.push('$')
    :members(numbers) => {
      out.push('(')
      for index, number in numbers {
        invariant out
          == old out + "(" + numbers[..index].map(each => printed_reference(each)).join(",")

        if index > 0 { out.push(',') }
        write_reference(edit out, number)
      }

      out.push(')')
    }
  }
}

fn write_reference(edit out: List<u8>, number: Int) {
  out.push('#')
  out.extend_number(number, 10)
}

fn write_line(edit out: List<u8>, line: [u8]) {
  out.extend(line)
  out.push('\n')
}
