// Says what a lift is, for the claims. None of this is compiled, and it uses none of the code that
// finds or writes a lift. It knows the model only as the parser reads each record.

import ./choose { Piece }
import ./model { Model, Role }

// An identifier only names a record if no other record has it.
pub spec fn names(model: Model, piece: Piece, number: Int) -> Bool {
  match piece {
    :number(chosen) => number == chosen
    :id(id) => model.has_id(number, id) and every other: Int {
      if model.has_id(other, id) { other == number }
    }
  }
}

pub spec fn includes(all: [Int], numbers: [Int]) -> Bool {
  every number in numbers { all.has(number) }
}

pub spec fn points_at(model: Model, relationship: Int, role: Role, target: Int) -> Bool {
  any position in model.positions(relationship, role) {
    model.targets(relationship, position).has(target)
  }
}

// Whether each assembly among these records has all of its parts among them.
pub spec fn has_its_parts(model: Model, numbers: [Int]) -> Bool {
  every whole in numbers {
    every part: Int {
      if is_part_of(model, part, whole) { numbers.has(part) }
    }
  }
}

pub spec fn is_part_of(model: Model, part: Int, whole: Int) -> Bool {
  any relationship: Int {
    points_at(model, relationship, :whole, whole) and points_at(model, relationship, :member, part)
  }
}

// Whether these records have all that they depend on, and each relationship that points into them.
pub spec fn is_closed(model: Model, numbers: [Int]) -> Bool {
  (every from in numbers {
    every to: Int {
      if model.depends_on(from, to) { numbers.has(to) }
    }
  })
    and every relationship: Int {
      if points_into(model, relationship, numbers) { numbers.has(relationship) }
    }
}

// Whether it's a relationship that has one of these records at each of its ends.
pub spec fn points_into(model: Model, relationship: Int, numbers: [Int]) -> Bool {
  ends = model.positions(relationship, :member)
  ends.size > 0 and every end in ends {
    any target in model.targets(relationship, end) { numbers.has(target) }
  }
}
