// Decides which records a lift takes.

must only panic explicitly

import ./model { Model }
import ./record { Record }

pub data DanglingReference { from: Int, to: Int }

pub type LiftError = unknown_record(Int) | dangling(DanglingReference)

LiftError is Shown {
  fn text(self) -> Text {
    match self {
      :unknown_record(number) => "the model has no record #{number}"
      :dangling(reference) => "#{reference.from} needs #{reference.to}, which isn't in the model"
    }
  }
}

// Returns the pieces and all that they depend on, in the order that they were found.
pub fn gather(model: Model, pieces: [Int]) -> List<Record> fails LiftError {
  var kept = List<Record>(), numbers = Set<Int>()
  for piece in pieces {
    if numbers.add(piece) {
      kept.push(model.record(piece) else fail :unknown_record(piece))
    }
  }

  var done = 0
  while done < kept.size {
    record = copy kept[done]
    for part in record.parts {
      if part is :need(to) and numbers.add(to) {
        dangling = DanglingReference { from: record.number, to }
        kept.push(model.record(to) else fail :dangling(dangling))
      }
    }

    done += 1
  }

  kept
}
