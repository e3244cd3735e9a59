// Finds all of a lift's records, starting from its pieces' names.

must only panic explicitly

import ./choose { Piece, comes_with, numbers_of, with_parts }
import ./gather { gather, is_needed }
import ./lift_error { LiftError }
import ./meaning {
  has_all_chosen, has_pieces, includes, is_chosen, is_closed, is_impossible, is_in_lift,
  order_is_ignored,
}
import ./model { Model }
import ./record { Record, has_no_repeats, is_self_contained, numbers_in }

// Returns a lift's records, in the order that the model has them.
pub fn records_of(model: Model, pieces: [Piece]) -> List<Record> fails LiftError {
  claim fails == is_impossible(model, pieces)
  claim if succeeds {
    has_pieces(model, pieces, numbers_in(result)) and is_closed(model, numbers_in(result))
  }

  claim if succeeds {
    every number: Int {
      numbers_in(result).has(number) == is_in_lift(model, pieces, number)
    }
  }

  claim if succeeds { is_self_contained(result) and has_no_repeats(result) }
  claim if succeeds {
    every record in result {
      model.record(record.number) == record
        and model.start_of(record.number) == record.start
        and model.is_all_of(record)
        and model.follows_table(record)
    }
  }

  claim if succeeds { result.sorted((a, b) => a.start < b.start) }

  named = numbers_of(model, pieces)
  prove every all: List<Int> { has_pieces(model, pieces, all) == includes(all, named) }
  prove every number: Int {
    is_chosen(model, pieces, number) == comes_with(model, named, number)
  }

  prove every number: Int {
    if comes_with(model, named, number) { is_in_lift(model, pieces, number) }
  }

  chosen = with_parts(model, named)
  prove every number: Int { chosen.has(number) == is_chosen(model, pieces, number) }
  prove every all: List<Int> { has_all_chosen(model, pieces, all) == includes(all, chosen) }
  prove every number: Int {
    is_in_lift(model, pieces, number) == is_needed(model, chosen, number)
  }

  var records = gather(model, chosen)
  prove includes(numbers_in(records), chosen)
  spec unsorted = records
  records.sort_by_int(record => record.start)
  prove every number: Int {
    numbers_in(records).has(number) == numbers_in(unsorted).has(number)
  }

  proof order_is_ignored(model, numbers_in(unsorted), numbers_in(records))
  records
}
