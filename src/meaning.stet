// Says what a lift is, for the claims. None of this is compiled, and it uses none of the code that
// finds or writes a lift. It knows the model only as the parser reads each record.

import ./choose { Piece }
import ./model { Model }

// An identifier only names a record if no other record has it.
pub spec fn names(model: Model, piece: Piece, number: Int) -> Bool {
  match piece {
    :number(chosen) => number == chosen
    :id(id) => model.has_id(number, id) and every other: Int {
      if model.has_id(other, id) { other == number }
    }
  }
}
