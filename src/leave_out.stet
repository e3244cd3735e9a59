// Works out which records a lift has to do without.

must only panic explicitly

import ./choose { Piece, numbers_of }
import ./lift_error { LiftError }
import ./model { Model }

// A piece to leave out, by its record's number or its permanent identifier.
pub type Name = number(Int) | id(List<u8>)

pub fn Name.piece(self) -> Piece {
  match self {
    :number(number) => :number(number)
    :id(id) => :id(id)
  }
}

// Returns the records with these names, and their parts at any depth. A part that the model lacks
// is no fault here, since the lift won't need it.
pub fn left_out_by(model: Model, without: [Name]) -> Set<Int> fails LiftError {
  named = numbers_of(model, without.map(name => name.piece()))
  var left_out = Set.of(named), waiting = left_out.keys()
  while waiting.pop() is some(whole) {
    for link in model.catalog.parts.at(whole) {
      if left_out.add(link.item) { waiting.push(link.item) }
    }
  }

  left_out
}
