// Works out which records a lift has to do without.

must only panic explicitly

import ./choose { Piece, numbers_of }
import ./lift_error { LiftError, StillNeeded }
import ./model { Model }
import ./record { Record }

// A piece to leave out, by its record's number or its permanent identifier.
pub type Name = number(Int) | id(List<u8>)

pub fn Name.piece(self) -> Piece {
  match self {
    :number(number) => :number(number)
    :id(id) => :id(id)
  }
}

// Returns the records with these names, and their parts at any depth. A part that the model lacks
// is no fault here, since the lift won't need it.
pub fn left_out_by(model: Model, without: [Name]) -> Set<Int> fails LiftError {
  named = numbers_of(model, without.map(name => name.piece()))
  var left_out = Set.of(named), waiting = left_out.keys()
  while waiting.pop() is some(whole) {
    for link in model.catalog.parts.at(whole) {
      if left_out.add(link.item) { waiting.push(link.item) }
    }
  }

  left_out
}

// Refuses a lift that has gathered a record that's left out. To drop that record would leave a
// reference dangling, or lose a relationship or the units. `records` are in the order that they
// were found, so the error is about where the lift first reached what's left out.
pub fn check_none_left_out(records: [Record], left_out: Set<Int>) fails LiftError {
  at = records.find_where(record => left_out.has(record.number)) else return
  number = records[at].number
  user = records[..at].first_where(record => record.parts.has(:need(number)))
  fail :still_needed(StillNeeded { number, by: user?.number })
}
