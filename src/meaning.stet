// Says what a lift is, for the claims. None of this is compiled, and it uses none of the code that
// finds or writes a lift. It knows the model only as the parser reads each record.

import ./choose { Piece }
import ./lift_error { DanglingReference, Refusal }
import ./model { Model, Role }
import ./name { Name }
import ./piece_list { Entry }
import ./search { Condition, Property, Search }

// A record is in a lift just if there's no way to leave it out, and still have enough.
pub spec fn is_in_lift(model: Model, pieces: [Piece], without: [Name], number: Int) -> Bool {
  every lift: List<Int>, firm: List<Int> {
    if is_enough(model, pieces, without, lift, firm) { lift.has(number) }
  }
}

// Whether a lift has what was chosen, what always comes, all that it depends on, and each
// relationship that comes for it. `firm` are those of its records that aren't hardware.
pub spec fn is_enough(
  model: Model,
  pieces: [Piece],
  without: [Name],
  lift: [Int],
  firm: [Int],
) -> Bool {
  has_all_chosen(model, pieces, without, firm)
    and has_what_always_comes(model, pieces, without, firm)
    and is_closed(model, lift, firm)
}

// These records aren't chosen, so they bring no parts. A lift of no pieces does without them.
pub spec fn has_what_always_comes(
  model: Model,
  pieces: [Piece],
  without: [Name],
  numbers: [Int],
) -> Bool {
  is_nothing_chosen(model, pieces, without) or every number: Int {
    if model.always_comes(number) { numbers.has(number) }
  }
}

pub spec fn has_all_chosen(model: Model, pieces: [Piece], without: [Name], numbers: [Int]) -> Bool {
  every number: Int {
    if is_chosen(model, pieces, without, number) { numbers.has(number) }
  }
}

pub spec fn is_chosen(model: Model, pieces: [Piece], without: [Name], number: Int) -> Bool {
  opaque

  is_asked_for(model, pieces, number) and not is_left_out(model, without, number)
}

pub spec fn is_nothing_chosen(model: Model, pieces: [Piece], without: [Name]) -> Bool {
  every number: Int { not is_chosen(model, pieces, without, number) }
}

// Whether it's a piece that's left out, or a part of one at any depth.
pub spec fn is_left_out(model: Model, without: [Name], number: Int) -> Bool {
  opaque

  any whole: Int {
    is_named_in(model, without, whole) and is_inside(model, number, whole)
  }
}

pub spec fn is_named_in(model: Model, without: [Name], number: Int) -> Bool {
  any name in without { is_name_of(model, name, number) }
}

pub spec fn is_name_of(model: Model, name: Name, number: Int) -> Bool {
  match name {
    :number(named) => number == named
    :id(id) => is_only_one_with(model, id, number)
  }
}

// Whether each of these names fits just one of the model's records.
pub spec fn all_fit(model: Model, without: [Name]) -> Bool {
  every name in without {
    any number: Int {
      is_name_of(model, name, number) and model.start_of(number) is not none
    }
  }
}

// As with a lift, what's asked for is the pieces, their parts, the parts of those, and no more.
pub spec fn is_asked_for(model: Model, pieces: [Piece], number: Int) -> Bool {
  opaque

  every chosen: List<Int> {
    if has_pieces(model, pieces, chosen) and has_its_parts(model, chosen) { chosen.has(number) }
  }
}

pub spec fn has_pieces(model: Model, pieces: [Piece], numbers: [Int]) -> Bool {
  (every piece in pieces {
    any number in numbers { names(model, piece, number) }
  })
    and every number: Int {
      if is_named(model, pieces, number) { numbers.has(number) }
    }
}

pub spec fn is_named(model: Model, pieces: [Piece], number: Int) -> Bool {
  any piece in pieces { names(model, piece, number) }
}

pub spec fn are_all_there(model: Model, pieces: [Piece]) -> Bool {
  every piece in pieces {
    any number: Int {
      names(model, piece, number) and model.start_of(number) is not none
    }
  }
}

// The same, for just the pieces that aren't searches.
pub spec fn are_names_there(model: Model, pieces: [Piece]) -> Bool {
  every piece in pieces {
    piece is :search(_) or any number: Int {
      names(model, piece, number) and model.start_of(number) is not none
    }
  }
}

// A lift can't be made if a name fits no record or several, a search is refused, or one of its
// records is missing from the model or left out.
pub spec fn is_impossible(model: Model, pieces: [Piece], without: [Name]) -> Bool {
  not are_all_there(model, pieces) or not all_fit(model, without) or any number: Int {
    is_in_lift(model, pieces, without, number)
      and (model.start_of(number) is none or is_left_out(model, without, number))
  }
}

// Whether the entries are just the chosen records, once each, in the order of their new numbers.
pub spec fn is_piece_list(
  model: Model,
  pieces: [Piece],
  without: [Name],
  sources: [Int],
  entries: [Entry],
) -> Bool {
  opaque

  entries.strictly_sorted((a, b) => a.number < b.number)
    and (every entry in entries {
      sources.get(entry.number - 1) is some(source)
        and is_chosen(model, pieces, without, source)
        and model.has_id_and_mark(source, entry.id, entry.mark)
        and entry.is_part == any whole: Int {
          whole != source
            and is_chosen(model, pieces, without, whole)
            and is_part_of(model, source, whole)
        }
    })
    and every number: Int {
      if is_chosen(model, pieces, without, number) {
        any entry in entries { sources.get(entry.number - 1) == number }
      }
    }
}

// A record was named, or is a part of a chosen assembly, or always comes, or is a relationship, or
// something in the lift depends on it. This is stated apart from `is_in_lift`, to catch a mistake
// in that.
pub spec fn has_a_reason(
  model: Model,
  pieces: [Piece],
  without: [Name],
  lift: [Int],
  number: Int,
) -> Bool {
  (any piece in pieces { names(model, piece, number) })
    or (any whole in lift {
      is_chosen(model, pieces, without, whole) and is_part_of(model, number, whole)
    })
    or model.always_comes(number)
    or model.positions(number, :member).size > 0
    or any other in lift { model.depends_on(other, number) }
}

// An assembly's relationship or a bolted joint has a member that's more than hardware, unless it
// has to come anyway. This is stated apart from `is_in_lift` too.
pub spec fn stops_at_hardware(
  model: Model,
  pieces: [Piece],
  without: [Name],
  lift: [Int],
  number: Int,
) -> Bool {
  opaque

  not model.needs_firm_member(number)
    or is_chosen(model, pieces, without, number)
    or model.always_comes(number)
    or (any other in lift { model.depends_on(other, number) })
    or any member in lift {
      points_at(model, number, :member, member)
        and is_more_than_hardware(model, pieces, without, lift, member)
    }
}

pub spec fn is_more_than_hardware(
  model: Model,
  pieces: [Piece],
  without: [Name],
  lift: [Int],
  number: Int,
) -> Bool {
  opaque

  is_chosen(model, pieces, without, number)
    or model.always_comes(number)
    or model.positions(number, :member).size > 0
    or any other in lift { model.depends_firmly_on(other, number) }
}

// A search names all that it finds, unless it's refused.
pub spec fn names(model: Model, piece: Piece, number: Int) -> Bool {
  match piece {
    :number(chosen) => is_name_of(model, :number(chosen), number)
    :id(id) => is_name_of(model, :id(id), number)
    :search(search) => finds(model, search, number) and not is_refused(model, search)
  }
}

// An identifier only names a record if no other record has it, even as its mark.
spec fn is_only_one_with(model: Model, id: [u8], number: Int) -> Bool {
  opaque

  model.has_id(number, id) and every other: Int {
    if model.has_id(other, id) or model.has_mark(other, id) { other == number }
  }
}

pub spec fn finds(model: Model, search: Search, number: Int) -> Bool {
  opaque

  model.start_of(number) is not none
    and every condition in search.conditions { meets(model, condition, number) }
}

pub spec fn meets(model: Model, condition: Condition, number: Int) -> Bool {
  match condition {
    :mark(mark) => model.has_mark(number, mark)
    :property(property) => any relationship: Int {
      gives(model, relationship, property) and points_at(model, relationship, :member, number)
    }
  }
}

pub spec fn gives(model: Model, relationship: Int, property: Property) -> Bool {
  any set: Int {
    points_at(model, relationship, :gives, set) and is_in_set(model, set, property)
  }
}

pub spec fn is_in_set(model: Model, set: Int, property: Property) -> Bool {
  opaque

  any record: Int {
    points_at(model, set, :set, record) and model.is_property(record, property)
  }
}

pub spec fn is_refused(model: Model, search: Search) -> Bool {
  opaque

  search.conditions.is_empty()
    or (every number: Int { not finds(model, search, number) })
    or (any condition in search.conditions {
      any number: Int {
        meets(model, condition, number) and model.start_of(number) is none
      }
    })
    or (trusts_every_set(search) and any from: Int, to: Int { is_gap(model, from, to) })
    or (search.expected is some(expected) and counted_by(model, search).size != expected)
}

// Whether a reason is true of a search. It leaves out which records a wrong count names.
pub spec fn is_why_refused(model: Model, search: Search, reason: Refusal) -> Bool {
  opaque

  match reason {
    :no_condition => search.conditions.is_empty()
    :nothing_found => every number: Int { not finds(model, search, number) }
    :miscount(count) => search.expected == count.expected
      and count.counted == counted_by(model, search).size
      and count.counted != count.expected
    :lost_member(lost) => any condition in search.conditions { is_lost(model, condition, lost) }
    :gap(gap) => trusts_every_set(search) and is_gap(model, gap.from, gap.to)
  }
}

// Whether it's a search for all that has a property among its conditions.
pub spec fn trusts_every_set(search: Search) -> Bool {
  search.expected is none and any condition in search.conditions { condition is :property(_) }
}

// Whether a relationship gives a set that's missing, or a set that's given lists a missing
// property.
pub spec fn is_gap(model: Model, from: Int, to: Int) -> Bool {
  opaque

  model.start_of(to) is none
    and (points_at(model, from, :gives, to)
      or (points_at(model, from, :set, to)
        and any giver: Int { points_at(model, giver, :gives, from) }))
}

pub spec fn is_lost(model: Model, condition: Condition, lost: DanglingReference) -> Bool {
  condition is :property(property)
    and gives(model, lost.from, property)
    and points_at(model, lost.from, :member, lost.to)
    and model.start_of(lost.to) is none
}

pub spec fn counted_by(model: Model, search: Search) -> [Int] {
  model.numbers().filter(number => is_counted(model, search, number))
}

// A record isn't counted if it's a part, at any depth, of another that the search finds.
pub spec fn is_counted(model: Model, search: Search, number: Int) -> Bool {
  finds(model, search, number) and every other: Int {
    if finds(model, search, other) and is_inside(model, number, other) { other == number }
  }
}

// Whether it's the whole itself, or one of its parts, or one of theirs, and so on.
pub spec fn is_inside(model: Model, number: Int, whole: Int) -> Bool {
  opaque

  every all: List<Int> {
    if all.has(whole) and has_its_parts(model, all) { all.has(number) }
  }
}

pub spec fn includes(all: [Int], numbers: [Int]) -> Bool {
  every number in numbers { all.has(number) }
}

pub spec fn points_at(model: Model, relationship: Int, role: Role, target: Int) -> Bool {
  any position in model.positions(relationship, role) {
    model.targets(relationship, position).has(target)
  }
}

// Whether each assembly among these records has all of its parts among them.
pub spec fn has_its_parts(model: Model, numbers: [Int]) -> Bool {
  every whole in numbers {
    every part: Int {
      if is_part_of(model, part, whole) { numbers.has(part) }
    }
  }
}

pub spec fn is_part_of(model: Model, part: Int, whole: Int) -> Bool {
  any relationship: Int {
    points_at(model, relationship, :whole, whole) and points_at(model, relationship, :member, part)
  }
}

// Whether these records have all that they depend on, and each relationship that comes for them.
// `firm` are those that aren't hardware, so they include all that has any other reason to come.
pub spec fn is_closed(model: Model, numbers: [Int], firm: [Int]) -> Bool {
  includes(numbers, firm)
    and (every from in numbers {
      every to: Int {
        if model.depends_on(from, to) { numbers.has(to) }
      }
    })
    and (every from in numbers {
      every to: Int {
        if model.depends_firmly_on(from, to) { firm.has(to) }
      }
    })
    and every relationship: Int {
      if comes_for(model, relationship, numbers, firm) { firm.has(relationship) }
    }
}

pub spec fn comes_for(model: Model, relationship: Int, numbers: [Int], firm: [Int]) -> Bool {
  points_into(model, relationship, numbers)
    and if model.needs_firm_member(relationship) {
      any member in firm { points_at(model, relationship, :member, member) }
    }
}

// Whether it's a relationship that has one of these records at each of its ends, or at any one of
// them if the table says `ends=any`.
pub spec fn points_into(model: Model, relationship: Int, numbers: [Int]) -> Bool {
  ends = model.positions(relationship, :member)
  if model.needs_every_end(relationship) {
    ends.size > 0 and every end in ends {
      any target in model.targets(relationship, end) { numbers.has(target) }
    }
  } else {
    any end in ends {
      any target in model.targets(relationship, end) { numbers.has(target) }
    }
  }
}
