// Finds all of a lift's records, starting from its pieces' names.

must only panic explicitly

import ./choose { Piece, comes_with, numbers_of, with_parts }
import ./gather { gather, is_needed }
import ./lift_error { LiftError }
import ./meaning {
  has_a_reason, has_all_chosen, has_its_parts, has_pieces, includes, is_chosen, is_closed,
  is_impossible, is_in_lift, is_part_of, names,
}
import ./model { Model }
import ./record { Record, has_no_repeats, has_number, is_end, is_self_contained, numbers_in }

// Returns a lift's records, in the order that the model has them.
pub fn records_of(model: Model, pieces: [Piece]) -> List<Record> fails LiftError {
  claim fails == is_impossible(model, pieces)
  claim if succeeds { are_sources(model, pieces, numbers_in(result)) }
  claim if succeeds { is_self_contained(result) and has_no_repeats(result) }
  claim if succeeds {
    every record in result { is_read_from(model, record) }
  }

  claim if succeeds { result.sorted((a, b) => a.start < b.start) }

  named = numbers_of(model, pieces)
  proof names_give_choice(model, pieces, named)
  chosen = with_parts(model, named)
  proof choice_gives_lift(model, pieces, named, chosen)
  var records = gather(model, chosen)
  proof gathered_are_sources(model, pieces, chosen, records)

  spec unsorted = records
  records.sort_by_int(record => record.start)
  prove every number: Int { has_number(records, number) == has_number(unsorted, number) }
  proof order_is_ignored(model, pieces, numbers_in(unsorted), numbers_in(records))
  records
}

pub spec fn are_sources(model: Model, pieces: [Piece], numbers: [Int]) -> Bool {
  has_pieces(model, pieces, numbers)
    and is_closed(model, numbers)
    and (every number: Int { numbers.has(number) == is_in_lift(model, pieces, number) })
    and every number in numbers { has_a_reason(model, pieces, numbers, number) }
}

pub spec fn is_read_from(model: Model, record: Record) -> Bool {
  model.record(record.number) == record
    and model.start_of(record.number) == record.start
    and model.is_all_of(record)
    and model.follows_table(record)
}

spec fn are_named(model: Model, pieces: [Piece], named: [Int]) -> Bool {
  named.size == pieces.size and every i, piece in pieces { names(model, piece, named[i]) }
}

proof fn names_give_choice(model: Model, pieces: [Piece], named: [Int]) {
  require are_named(model, pieces, named)
  claim every all: List<Int> { has_pieces(model, pieces, all) == includes(all, named) }
  claim every number: Int {
    is_chosen(model, pieces, number) == comes_with(model, named, number)
  }

  claim every number: Int {
    if comes_with(model, named, number) { is_in_lift(model, pieces, number) }
  }
}

// `chosen` is all that's chosen, and each of them was named or is a part of another.
spec fn is_choice(model: Model, pieces: [Piece], chosen: [Int]) -> Bool {
  has_pieces(model, pieces, chosen)
    and (every number: Int { chosen.has(number) == is_chosen(model, pieces, number) })
    and (every number: Int {
      is_in_lift(model, pieces, number) == is_needed(model, chosen, number)
    })
    and every number in chosen {
      (any piece in pieces { names(model, piece, number) })
        or any whole in chosen { is_part_of(model, number, whole) }
    }
}

proof fn choice_gives_lift(model: Model, pieces: [Piece], named: [Int], chosen: List<Int>) {
  require are_named(model, pieces, named)
    and includes(chosen, named)
    and has_its_parts(model, chosen)
  require every number in chosen { comes_with(model, named, number) }
  require every number in chosen {
    named.has(number) or any whole in chosen { is_part_of(model, number, whole) }
  }

  require chosen.size <= Size.max_items()
    and every number in chosen { Int.min_value() <= number <= Int.max_value() }
  claim is_choice(model, pieces, chosen)

  names_give_choice(model, pieces, named)
  prove every number: Int { chosen.has(number) == is_chosen(model, pieces, number) }
  prove every all: List<Int> { has_all_chosen(model, pieces, all) == includes(all, chosen) }
}

proof fn gathered_are_sources(model: Model, pieces: [Piece], chosen: [Int], records: [Record]) {
  spec numbers = numbers_in(records)

  require records.size <= Size.max_items()
  require is_choice(model, pieces, chosen)
    and includes(numbers, chosen)
    and is_closed(model, numbers)
  require every record in records {
    model.follows_table(record) and is_needed(model, chosen, record.number)
  }

  require every record in records {
    chosen.has(record.number)
      or (any part in record.parts { is_end(part) })
      or any other in records { other.parts.has(:need(record.number)) }
  }

  claim are_sources(model, pieces, numbers)

  prove every record in records { has_a_reason(model, pieces, numbers, record.number) } by {
    prove if chosen.has(record.number) { has_a_reason(model, pieces, numbers, record.number) }
    prove every other in records {
      if other.parts.has(:need(record.number)) {
        model.depends_on(other.number, record.number) and numbers.has(other.number)
      }
    }
  }
}

proof fn order_is_ignored(model: Model, pieces: [Piece], before: [Int], after: [Int]) {
  require are_sources(model, pieces, before) and includes(before, after) and includes(after, before)
  claim are_sources(model, pieces, after)

  prove is_closed(model, after)
  prove every number in before { has_a_reason(model, pieces, after, number) }
}
