// Gives an extract's records the numbers from 1 up, and trims its relationships to them.

must only panic explicitly

import ./record { Part, Record }

// Each record's new number is one more than its position. Only its parts are changed, so its
// `number` still says which of the model's records it was.
pub fn renumber(records: [Record]) -> List<Record> {
  var new_numbers = Map<Int, Int>()
  for position, record in records { new_numbers[record.number] = position + 1 }

  records.map(record => {
    Record { ..record, parts: record.parts.map(part => renumber_part(part, new_numbers)) }
  })
}

fn renumber_part(part: Part, new_numbers: Map<Int, Int>) -> Part {
  match part {
    :text(_) => part
    :need(number) => :need(new_numbers.get(number) else panic("what a record needs was gathered"))
    :member(none) => part
    :member(some(number)) => :member(new_numbers.get(number))
    :members(numbers) => :members(numbers.filter_map(number => new_numbers.get(number)))
  }
}
