// Gives an extract's records the numbers from 1 up, and trims its relationships to them.

must only panic explicitly

part proofs/renumber

import ./layout { part_text, record_text, reference_to }
import ./model { Model }
import ./writer { is_within, printed, printed_record, printed_reference }
import ./record {
  Part, Record, numbers_in, has_no_repeats, has_number, is_self_contained, refers_up_to,
  resolves_within,
}

// Each record's new number is one more than its position. Only its parts are changed, so its
// `number` still says which of the model's records it was.
pub fn renumber(records: [Record]) -> List<Record> {
  proved require is_self_contained(records) and has_no_repeats(records)
  claim result.size == records.size and resolves_within(result)
  claim every i in 0..records.size { is_same_record(records[i], result[i], records) }

  var new_numbers = Map<Int, Int>()
  for position, record in records { new_numbers[record.number] = position + 1 }

  var renumbered = List<Record>()
  for position, record in records {
    invariant renumbered.size == position
    invariant every i in 0..position { is_same_record(records[i], renumbered[i], records) }

    var parts = List<Part>()
    for part in record.parts {
      parts.push(renumber_part(part, new_numbers, proof_only(records)))
    }

    renumbered.push(Record { ..record, parts })
  }

  renumbered
}

fn renumber_part(part: Part, new_numbers: Map<Int, Int>, records: ProofOnly<List<Record>>) -> Part {
  proved require is_numbering_of(records, new_numbers)
  proved require if part is :need(number, _) { has_number(records, number) }
  claim means_the_same(part, result, records)
  claim refers_up_to(result, records.size)

  match part {
    :text(_) | :member(none) => part
    :need(number, standing) => :need(new_numbers[number], standing)
    :member(some(number)) => :member(new_numbers.get(number))
    :members(numbers) => :members(numbers.filter_map(number => new_numbers.get(number)))
  }
}

spec fn is_same_record(before: Record, after: Record, records: [Record]) -> Bool {
  after.number == before.number
    and after.start == before.start
    and after.parts.size == before.parts.size
    and every i in 0..before.parts.size { means_the_same(before.parts[i], after.parts[i], records) }
}

// Text is left as it is, and a reference leads to the record that it did before. A relationship
// keeps just those of its members that are among the records, in their order.
spec fn means_the_same(before: Part, after: Part, records: [Record]) -> Bool {
  match before {
    :text(_) | :member(none) => after == before
    :need(was, _) => after is :need(now, _) and source_of(now, records) == was
    :member(some(was)) => if has_number(records, was) {
      after is :member(some(now)) and source_of(now, records) == was
    } else {
      after is :member(none)
    }
    :members(was) => after is :members(now)
      and now.map(n => source_of(n, records))
        == was.filter(n => has_number(records, n)).map(n => some(n))
  }
}

// Returns the model's number for the record that has this new number.
spec fn source_of(new_number: Int, records: [Record]) -> Int? {
  if 1 <= new_number <= records.size { records[new_number - 1].number } else { none }
}

spec fn is_numbering_of(records: [Record], new_numbers: Map<Int, Int>) -> Bool {
  every number: Int {
    if new_numbers.get(number) is some(now) {
      source_of(now, records) == number
    } else {
      not has_number(records, number)
    }
  }
}
