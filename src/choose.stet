// Works out which records a lift's pieces are.

must only panic explicitly

import ./catalog { Listing }
import ./lift_error { DanglingReference, LiftError }
import ./meaning {
  are_names_there, has_its_parts, includes, is_inside, is_name_of, is_named, is_part_of,
  is_why_refused, names,
}
import ./model { Model }
import ./name { Name, look_up }
import ./parts { add_with_parts, has_parts_in }
import ./search { Matches, Search }

// A piece to choose is a `Name`, or a search that stands for every record that it finds. A name's
// two cases are spelled out here because C callers fill them in directly.
pub type Piece = number(Int) | id(List<u8>) | search(Search)

fn Piece.name(self) -> Name? {
  match self {
    :number(number) => :number(number)
    :id(id) => :id(id)
    :search(_) => none
  }
}

// Returns each named piece's number, and then those of the records that the searches find.
pub fn numbers_of(model: Model, pieces: [Piece]) -> List<Int> fails LiftError {
  claim if succeeds {
    every piece in pieces {
      any number in result { names(model, piece, number) }
    }
  }

  claim if succeeds {
    every number: Int { result.has(number) == is_named(model, pieces, number) }
  }

  claim if fails :search(_) { are_names_there(model, pieces) }
  claim if fails :search(refusal) {
    pieces.has(:search(refusal.search)) and is_why_refused(model, refusal.search, refusal.reason)
  }

  claim if succeeds {
    every number in result { model.start_of(number) is not none }
  }

  claim if fails {
    any piece in pieces {
      (every number: Int { not names(model, piece, number) })
        or (piece is :number(number) and model.start_of(number) is none)
    }
  }

  claim never fails :dangling(_) | :still_needed(_)
  claim if fails :unknown_record(number) {
    pieces.has(:number(number)) and model.start_of(number) is none
  }

  named = pieces.filter_map(piece => piece.name())
  prove every name in named {
    any piece in pieces { piece.name() == name }
  }

  prove every piece in pieces {
    every name in named {
      every number: Int {
        if piece.name() == name {
          names(model, piece, number) == is_name_of(model, name, number)
        }
      }
    }
  }

  var numbers = look_up(model, named)
  matches = Matches.new(model, pieces.flat_map(piece => {
    if piece is :search(search) { search.conditions } else { [] }
  }))

  for at, piece in pieces {
    invariant every number in numbers {
      is_named(model, pieces, number) and model.start_of(number) is not none
    }

    invariant every i, other in pieces {
      (i >= at and other is :search(_)) or has_piece(model, other, numbers)
    }

    if piece is :search(search) {
      found = matches.find(model, search)
      prove every number: Int { found.has(number) == names(model, piece, number) }
      prove names(model, piece, found[0])
      numbers.append(found)
    }
  }

  numbers
}

spec fn has_piece(model: Model, piece: Piece, numbers: [Int]) -> Bool {
  (any number in numbers { names(model, piece, number) }) and every number: Int {
    if names(model, piece, number) { numbers.has(number) }
  }
}

// Adds the parts of each piece that's an assembly, and their parts in turn. This comes before
// anything is gathered, so an assembly that's only in the extract for one beam's sake adds nothing.
// The result has none of `left_out`.
pub fn with_parts(model: Model, pieces: [Int], left_out: Set<Int>) -> List<Int> fails LiftError {
  proved require every whole in left_out { has_parts_in(model, whole, left_out) }
  claim if fails { fails :dangling(_) }
  claim if succeeds {
    every number in result { pieces.has(number) or model.start_of(number) is not none }
  }

  claim if succeeds {
    every number: Int {
      result.has(number) == (comes_with(model, pieces, number) and not left_out.has(number))
    }
  }

  claim if succeeds {
    every number in result {
      pieces.has(number)
        or any whole in result { whole != number and is_part_of(model, number, whole) }
    }
  }

  claim if fails {
    any number: Int {
      comes_with(model, pieces, number)
        and not left_out.has(number)
        and model.start_of(number) is none
    }
  }

  // What's left out counts as seen from the start, so the walk never goes into it.
  var seen = copy left_out
  listings = add_with_parts(model, pieces, edit seen)
  prove includes(seen.keys(), pieces) and has_its_parts(model, seen.keys())
  proof insides_come_too(model, pieces)
  check_none_missing(model, listings)
  seen.keys().filter(number => not left_out.has(number))
}

// An assembly that has lost a part can't be chosen, though it can be left out.
fn check_none_missing(model: Model, listings: [Listing]) fails LiftError {
  claim fails == any listing in listings { model.start_of(listing.part) is none }
  claim if fails { fails :dangling(_) }

  missing = listings.first_where(listing => model.start_of(listing.part) is none) else return
  fail :dangling(DanglingReference { from: missing.relationship, to: missing.part })
}

// Whether no list can have the pieces, and the parts of all that it has, without this record.
pub spec fn comes_with(model: Model, pieces: [Int], number: Int) -> Bool {
  every all: List<Int> {
    if includes(all, pieces) and has_its_parts(model, all) { all.has(number) }
  }
}

proof fn insides_come_too(model: Model, pieces: [Int]) {
  claim every whole in pieces {
    every number: Int {
      if is_inside(model, number, whole) { comes_with(model, pieces, number) }
    }
  }
}
