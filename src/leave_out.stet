// Works out which records a lift has to do without.

must only panic explicitly

part proofs/leave_out

import ./catalog { has_link }
import ./choose { Piece, numbers_of }
import ./index { Filed }
import ./lift_error { LiftError, StillNeeded }
import ./meaning {
  all_fit, has_its_parts, is_inside, is_left_out, is_name_of, is_named, is_named_in, is_part_of,
  names,
}
import ./model { Model }
import ./record { Record, has_number }

// A piece to leave out, by its record's number or its permanent identifier.
pub type Name = number(Int) | id(List<u8>)

pub fn Name.piece(self) -> Piece {
  match self {
    :number(number) => :number(number)
    :id(id) => :id(id)
  }
}

// Returns the records with these names, and their parts at any depth.
pub fn left_out_by(model: Model, without: [Name]) -> Set<Int> fails LiftError {
  claim fails == not all_fit(model, without)
  claim if fails {
    fails :unknown_record(_) | :unknown_id(_) | :ambiguous_id(_) | :id_or_mark(_)
  }

  claim if fails :unknown_record(number) {
    without.has(:number(number)) and model.start_of(number) is none
  }

  claim if succeeds {
    every number: Int { result.has(number) == is_left_out(model, without, number) }
  }

  pieces = without.map(name => name.piece())
  proof pieces_name_the_same(model, without, pieces)
  with_all_parts(model, numbers_of(model, pieces))
}

// A part that the model lacks is no fault here, since the lift won't need it.
fn with_all_parts(model: Model, wholes: [Int]) -> Set<Int> {
  claim every number: Int {
    result.has(number) == any whole in wholes { is_inside(model, number, whole) }
  }

  var all = Set.of(wholes), waiting = all.keys()
  while waiting.pop() is some(whole) {
    decreases links_outside(model, all) + waiting.size
    invariant every first in wholes { all.has(first) }
    invariant every number in all {
      any first in wholes { is_inside(model, number, first) }
    }

    invariant every number in waiting { all.has(number) }
    invariant every number in all {
      waiting.has(number) or every part: Int {
        if is_part_of(model, part, number) { all.has(part) }
      }
    }

    proof parts_are_inside(model, whole)
    add_all_parts(model, whole, edit all, edit waiting)
  }

  prove has_its_parts(model, all.keys())
  prove every whole in wholes {
    every number: Int {
      if is_inside(model, number, whole) { all.keys().has(number) }
    }
  }

  all
}

// Adds an assembly's own parts, and queues those that are new.
fn add_all_parts(model: Model, whole: Int, edit all: Set<Int>, edit waiting: List<Int>) {
  claim every number: Int {
    all.has(number) == ((old all).has(number) or is_part_of(model, number, whole))
  }

  claim every number: Int {
    waiting.has(number)
      == ((old waiting).has(number) or (all.has(number) and not (old all).has(number)))
  }

  claim links_outside(model, all) + waiting.size <= links_outside(model, old all) + old waiting.size

  proof model.has_parts_cataloged()
  links = model.catalog.parts.at(whole)
  for at, link in links {
    invariant every number: Int {
      all.has(number) == ((old all).has(number) or has_link(links[..at], whole, number))
    }

    spec before = all
    if all.add(link.item) {
      proof one_fewer_outside(model, before, all, link)
      waiting.push(link.item)
    }
  }

  prove every number: Int {
    has_link(links, whole, number) == is_part_of(model, number, whole)
  }
}

// Refuses a lift that has gathered a record that's left out. To drop that record would leave a
// reference dangling, or lose a relationship or the units. `records` are in the order that they
// were found, so the error is about where the lift first reached what's left out.
pub fn check_none_left_out(records: [Record], left_out: Set<Int>) fails LiftError {
  claim fails == any record in records { left_out.has(record.number) }
  claim if fails { fails :still_needed(_) }
  claim if fails :still_needed(needed) {
    left_out.has(needed.number) and has_number(records, needed.number)
  }

  at = records.find_where(record => left_out.has(record.number)) else return
  number = records[at].number
  user = records[..at].first_where(record => {
    record.parts.has(:need(number)) or record.parts.has(:hardware(number))
  })

  fail :still_needed(StillNeeded { number, by: user?.number })
}
