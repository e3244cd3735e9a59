// Works out which records a lift has to do without.

must only panic explicitly

import ./lift_error { LiftError, StillNeeded }
import ./meaning { all_fit, is_left_out }
import ./model { Model }
import ./name { Name, look_up }
import ./parts { add_with_parts, has_parts_in }
import ./record { Record, has_number }

// Returns the records with these names, and their parts at any depth.
pub fn left_out_by(model: Model, without: [Name]) -> Set<Int> fails LiftError {
  claim fails == not all_fit(model, without)
  claim if fails {
    fails :unknown_record(_) | :unknown_id(_) | :ambiguous_id(_) | :id_or_mark(_)
  }

  claim if fails :unknown_record(number) {
    without.has(:number(number)) and model.start_of(number) is none
  }

  claim if succeeds {
    every number: Int { result.has(number) == is_left_out(model, without, number) }
  }

  claim if succeeds {
    every whole in result { has_parts_in(model, whole, result) }
  }

  wholes = look_up(model, without)

  // A part that the model lacks is no fault here, since the lift won't need it.
  var left_out = Set<Int>()
  _ = add_with_parts(model, wholes, edit left_out)
  left_out
}

// Refuses a lift that has gathered a record that's left out. To drop that record would leave a
// reference dangling, or lose a relationship or the units. `records` are in the order that they
// were found, so the error is about where the lift first reached what's left out.
pub fn check_none_left_out(records: [Record], left_out: Set<Int>) fails LiftError {
  claim fails == any record in records { left_out.has(record.number) }
  claim if fails { fails :still_needed(_) }
  claim if fails :still_needed(needed) {
    left_out.has(needed.number) and has_number(records, needed.number)
  }

  at = records.find_where(record => left_out.has(record.number)) else return
  number = records[at].number
  user = records[..at].first_where(record => {
    record.parts.any(part => part is :need(to, _) and to == number)
  })

  fail :still_needed(StillNeeded { number, by: user?.number })
}
