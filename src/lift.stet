// Finds all of a lift's records, starting from its pieces' names.

must only panic explicitly

part proofs/lift

import ./choose { Piece, comes_with, numbers_of, with_parts }
import ./gather {
  firm_has_a_reason, gather, is_least, is_needed, needed_has_a_reason, stays_closed,
}
import ./leave_out { check_none_left_out, left_out_by }
import ./lift_error { LiftError }
import ./meaning {
  all_fit, are_all_there, are_names_there, comes_for, has_a_reason, has_all_chosen, has_its_parts,
  has_pieces, has_what_always_comes, includes, is_asked_for, is_chosen, is_closed, is_enough,
  is_impossible, is_in_lift, is_inside, is_left_out, is_more_than_hardware, is_named, is_named_in,
  is_nothing_chosen, is_part_of, is_why_refused, names, points_at, points_into, stops_at_hardware,
}
import ./model { Model }
import ./name { Name }
import ./record { Record, has_no_repeats, has_number, is_self_contained, numbers_in }

// Its records are in the order that the model has them. `chosen` are the pieces and their parts,
// but for those that are left out.
pub data Lift { records: List<Record>, chosen: Set<Int> }

pub fn lift_of(model: Model, pieces: [Piece], without: [Name]) -> Lift fails LiftError {
  claim fails == is_impossible(model, pieces, without)
  claim if fails :dangling(_) | :still_needed(_) {
    are_all_there(model, pieces) and all_fit(model, without)
  }

  claim if fails :still_needed(needed) {
    is_left_out(model, without, needed.number) and is_in_lift(model, pieces, without, needed.number)
  }

  claim if fails :unknown_record(number) {
    (pieces.has(:number(number)) or without.has(:number(number))) and model.start_of(number) is none
  }

  claim if fails :search(_) { are_names_there(model, pieces) and all_fit(model, without) }
  claim if fails :search(refusal) {
    pieces.has(:search(refusal.search)) and is_why_refused(model, refusal.search, refusal.reason)
  }

  claim if succeeds {
    every number: Int {
      result.chosen.has(number) == is_chosen(model, pieces, without, number)
    }
  }

  claim if succeeds {
    every number in result.chosen { has_number(result.records, number) }
  }

  claim if succeeds {
    every number in result.chosen {
      is_named(model, pieces, number)
        or any whole in result.chosen { whole != number and is_part_of(model, number, whole) }
    }
  }

  claim if succeeds {
    are_sources(model, pieces, without, numbers_in(result.records))
  }

  claim if are_all_there(model, pieces)
      and all_fit(model, without)
      and is_nothing_chosen(model, pieces, without) {
    succeeds and result.records.is_empty()
  }

  claim if succeeds {
    is_self_contained(result.records) and has_no_repeats(result.records)
  }

  claim if succeeds {
    every record in result.records { is_read_from(model, record) }
  }

  claim if succeeds { result.records.sorted((a, b) => a.start < b.start) }

  proof no_pieces_need_nothing(model, pieces, without)
  left_out = left_out_by(model, without)
  named = numbers_of(model, pieces)
  proof names_give_choice(model, pieces, without, named)
  chosen = with_parts(model, named, left_out)
  var roots = copy chosen

  // What always comes is added after the parts, or a project would bring all of its buildings.
  if not chosen.is_empty() { roots.extend(model.catalog.always) }
  proof model.has_always_cataloged()
  proof roots_give_lift(model, pieces, without, chosen, roots)
  var records = gather(model, roots)
  proof gathered_are_sources(model, pieces, without, roots, records)
  check_none_left_out(records, left_out)

  spec unsorted = records
  records.sort_by_int(record => record.start)
  prove every number: Int { has_number(records, number) == has_number(unsorted, number) }
  proof order_is_ignored(model, pieces, without, numbers_in(unsorted), numbers_in(records))
  prove if records.size > 0 { is_in_lift(model, pieces, without, records[0].number) }
  prove every number: Int {
    if is_in_lift(model, pieces, without, number) {
      model.start_of(number) is not none and not is_left_out(model, without, number)
    }
  }

  Lift { records, chosen: Set.of(chosen) }
}

pub spec fn are_sources(model: Model, pieces: [Piece], without: [Name], numbers: [Int]) -> Bool {
  has_all_chosen(model, pieces, without, numbers)
    and has_what_always_comes(model, pieces, without, numbers)
    and (any firm: List<Int> { is_enough(model, pieces, without, numbers, firm) })
    and (every number: Int {
      numbers.has(number) == is_in_lift(model, pieces, without, number)
    })
    and (every number: Int {
      if numbers.has(number) { stops_at_hardware(model, pieces, without, numbers, number) }
    })
    and every number in numbers { has_a_reason(model, pieces, without, numbers, number) }
}

pub spec fn is_read_from(model: Model, record: Record) -> Bool {
  model.record(record.number) == record
    and model.start_of(record.number) == record.start
    and model.is_all_of(record)
    and model.follows_table(record)
}
