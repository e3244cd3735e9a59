// Gives an extract's records the numbers from 1 up, and trims its relationships to them.

must only panic explicitly

import ./layout { part_text, record_text, reference_to }
import ./model { Model }
import ./writer { is_within, printed, printed_record, printed_reference }
import ./record {
  Part, Record, numbers_in, has_no_repeats, has_number, is_self_contained, refers_up_to,
  resolves_within,
}

// Each record's new number is one more than its position. Only its parts are changed, so its
// `number` still says which of the model's records it was.
pub fn renumber(records: [Record]) -> List<Record> {
  proved require is_self_contained(records) and has_no_repeats(records)
  claim result.size == records.size and resolves_within(result)
  claim every i in 0..records.size { is_same_record(records[i], result[i], records) }

  var new_numbers = Map<Int, Int>()
  for position, record in records { new_numbers[record.number] = position + 1 }

  var renumbered = List<Record>()
  for position, record in records {
    invariant renumbered.size == position
    invariant every i in 0..position { is_same_record(records[i], renumbered[i], records) }

    var parts = List<Part>()
    for at, part in record.parts {
      invariant parts.size == at

      parts.push(renumber_part(part, new_numbers, proof_only(records)))
    }

    renumbered.push(Record { ..record, parts })
  }

  renumbered
}

fn renumber_part(part: Part, new_numbers: Map<Int, Int>, records: ProofOnly<List<Record>>) -> Part {
  proved require is_numbering_of(records, new_numbers)
  proved require if part is :need(number) { has_number(records, number) }
  claim means_the_same(part, result, records)
  claim refers_up_to(result, records.size)

  match part {
    :text(_) | :member(none) => part
    :need(number) => :need(new_numbers[number])
    :member(some(number)) => :member(new_numbers.get(number))
    :members(numbers) => :members(numbers.filter_map(number => new_numbers.get(number)))
  }
}

// Printing the renumbered records as they stand gives the text that's promised for the model's.
pub proof fn prints_as_promised(model: Model, records: [Record], renumbered: [Record]) {
  require is_self_contained(records) and has_no_repeats(records)
  require every record in records { model.record(record.number) == record }
  require renumbered.size == records.size
  require every i in 0..records.size { is_same_record(records[i], renumbered[i], records) }
  require every record in records { model.is_all_of(record) }
  claim every record in renumbered { is_within(model, record) }
  claim numbers_in(renumbered) == numbers_in(records)
  claim every i, record in renumbered {
    printed_record(model, i + 1, record) == record_text(model, numbers_in(records), record.number)
  } by {
    prove every j in 0..record.parts.size {
      printed(model, record.parts[j]) == part_text(model, numbers_in(records), records[i].parts[j])
    } by {
      part_prints_as_promised(model, records[i].parts[j], record.parts[j], records)
    }

    flat_map_same(
      record.parts,
      part => printed(model, part),
      records[i].parts,
      part => part_text(model, numbers_in(records), part),
    )
    prove reference_to(numbers_in(records), record.number) == printed_reference(i + 1)
  }
}

proof fn part_prints_as_promised(model: Model, before: Part, after: Part, records: [Record]) {
  require has_no_repeats(records) and means_the_same(before, after, records)
  claim printed(model, after) == part_text(model, numbers_in(records), before)

  sources = numbers_in(records)
  prove every i in 0..records.size {
    reference_to(sources, records[i].number) == printed_reference(i + 1)
  }

  if before is :members(was) and after is :members(now) {
    kept = was.filter(number => sources.has(number))
    prove now.map(number => printed_reference(number))
      == kept.map(number => reference_to(sources, number))
  }
}

spec fn is_same_record(before: Record, after: Record, records: [Record]) -> Bool {
  after.number == before.number
    and after.start == before.start
    and after.parts.size == before.parts.size
    and every i in 0..before.parts.size { means_the_same(before.parts[i], after.parts[i], records) }
}

// Text is left as it is, and a reference leads to the record that it did before. A relationship
// keeps just those of its members that are among the records, in their order.
spec fn means_the_same(before: Part, after: Part, records: [Record]) -> Bool {
  match before {
    :text(_) | :member(none) => after == before
    :need(was) => after is :need(now) and source_of(now, records) == was
    :member(some(was)) => if has_number(records, was) {
      after is :member(some(now)) and source_of(now, records) == was
    } else {
      after is :member(none)
    }
    :members(was) => after is :members(now)
      and now.map(n => source_of(n, records))
        == was.filter(n => has_number(records, n)).map(n => some(n))
  }
}

// Returns the model's number for the record that has this new number.
spec fn source_of(new_number: Int, records: [Record]) -> Int? {
  if 1 <= new_number <= records.size { records[new_number - 1].number } else { none }
}

spec fn is_numbering_of(records: [Record], new_numbers: Map<Int, Int>) -> Bool {
  every number: Int {
    if new_numbers.get(number) is some(now) {
      source_of(now, records) == number
    } else {
      not has_number(records, number)
    }
  }
}
