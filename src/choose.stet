// Works out which records a lift's pieces are.

must only panic explicitly

import ./lift_error { AmbiguousId, DanglingReference, LiftError }
import ./meaning { names }
import ./model { Label, Model }

// A piece is named by its record's number, or by its permanent identifier. That's the string in a
// record's first attribute, such as an IFC GlobalId, exactly as it's written between the quotes.
pub type Piece = number(Int) | id(List<u8>)

// Returns each piece's number.
pub fn numbers_of(model: Model, pieces: [Piece]) -> List<Int> fails LiftError {
  claim if succeeds {
    result.size == pieces.size and every i, piece in pieces { names(model, piece, result[i]) }
  }

  claim if fails {
    any piece in pieces {
      every number: Int { not names(model, piece, number) }
    }
  }

  owners = owners_of_ids(model, pieces)
  pieces.map(piece => match piece {
    :number(number) => number
    :id(id) => owners.get(id) else fail LiftError.unknown_id(id.utf8_lossy())
  })
}

// Adds the parts of each piece that's an assembly, and their parts in turn. This comes before
// anything is gathered, so an assembly that's only in the extract for one beam's sake adds nothing.
pub fn with_parts(model: Model, pieces: [Int]) -> List<Int> fails LiftError {
  claim if succeeds {
    every piece in pieces { result.has(piece) }
  }

  var chosen = Set.of(pieces), waiting = chosen.keys()
  while waiting.pop() is some(piece) {
    invariant every first in pieces { chosen.has(first) }

    for mention in model.wholes.of(piece) {
      invariant every first in pieces { chosen.has(first) }

      from = mention.relationship
      relationship = model.record(from) else panic("a mention comes from a record")
      for to in relationship.members() {
        invariant every first in pieces { chosen.has(first) }

        if model.start_of(to) is none { fail :dangling(DanglingReference { from, to }) }
        if chosen.add(to) { waiting.push(to) }
      }
    }
  }

  chosen.keys()
}

// Finds all of a lift's identifiers in one pass over the model's.
fn owners_of_ids(model: Model, pieces: [Piece]) -> Map<List<u8>, Int> fails LiftError {
  claim if succeeds {
    every piece in pieces {
      if piece is :id(id) {
        every number: Int { model.has_id(number, id) == (result.get(id) == number) }
      }
    }
  }

  claim if fails {
    any piece in pieces {
      every number: Int { not names(model, piece, number) }
    }
  }

  proof model.labels_are_ids()
  var wanted = Set<List<u8>>(), owners = Map<List<u8>, Int>()
  for at, piece in pieces {
    invariant every id: List<u8> { wanted.has(id) == pieces[..at].has(:id(id)) }

    if piece is :id(id) { wanted.add(id) }
  }

  if wanted.is_empty() { return owners }
  for at, label in model.labels {
    invariant every id, number in owners {
      any i in 0..at {
        model.labels[i].number == number and spells(model, model.labels[i], id)
      }
    }

    invariant every i in 0..at {
      every id in wanted {
        if spells(model, model.labels[i], id) { owners.get(id) == model.labels[i].number }
      }
    }

    id = label.span.of(model.text)
    if wanted.has(id) and owners.put(copy id, label.number) is some(first) {
      prove model.has_id(first, id) and model.has_id(label.number, id) and first != label.number
      prove pieces.has(:id(id))

      // Copying a piece in a careless tool does this, and a guess could send up the wrong beam.
      fail :ambiguous_id(AmbiguousId { id: id.utf8_lossy(), first, second: label.number })
    }
  }

  owners
}

spec fn spells(model: Model, label: Label, id: [u8]) -> Bool {
  model.text.slice(label.span.start, label.span.end) == id
}
