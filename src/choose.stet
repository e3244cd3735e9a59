// Works out which records a lift's pieces are.

must only panic explicitly

import ./lift_error { AmbiguousId, DanglingReference, IdOrMark, LiftError }
import ./meaning {
  are_names_there, finds, has_its_parts, includes, is_named, is_part_of, is_why_refused, names,
  points_at,
}
import ./model { Label, Model }
import ./search { Matches, Search }

// A piece is named by its record's number, or by its permanent identifier. That's the string in a
// record's first attribute, such as an IFC GlobalId, exactly as it's written between the quotes.
// A search stands for every record that it finds.
pub type Piece = number(Int) | id(List<u8>) | search(Search)

// Returns each named piece's number, and then those of the records that the searches find.
pub fn numbers_of(model: Model, pieces: [Piece]) -> List<Int> fails LiftError {
  claim if succeeds {
    every piece in pieces {
      any number in result { names(model, piece, number) }
    }
  }

  claim if succeeds {
    every number: Int { result.has(number) == is_named(model, pieces, number) }
  }

  claim if fails :search(_) { are_names_there(model, pieces) }
  claim if fails :search(refusal) {
    pieces.has(:search(refusal.search)) and is_why_refused(model, refusal.search, refusal.reason)
  }

  claim if succeeds {
    every number in result { model.start_of(number) is not none }
  }

  claim if fails {
    any piece in pieces {
      (every number: Int { not names(model, piece, number) })
        or (piece is :number(number) and model.start_of(number) is none)
    }
  }

  claim never fails :dangling(_) | :still_needed(_)
  claim if fails :unknown_record(number) {
    pieces.has(:number(number)) and model.start_of(number) is none
  }

  owners = owners_of_ids(model, pieces)
  var numbers = List<Int>()
  for at, piece in pieces {
    invariant every number in numbers {
      is_named(model, pieces, number) and model.start_of(number) is not none
    }

    invariant every i in 0..at {
      pieces[i] is :search(_) or any number in numbers { names(model, pieces[i], number) }
    }

    match piece {
      :number(number) if model.start_of(number) is none => fail LiftError.unknown_record(number)
      :number(number) => numbers.push(number)
      :id(id) => {
        owner = owners.get(id) else fail LiftError.unknown_id(id.utf8_lossy())
        check_is_no_mark(model, id, owner)
        numbers.push(owner)
      }
      :search(_) => {}
    }
  }

  matches = Matches.new(model, pieces.flat_map(piece => {
    if piece is :search(search) { search.conditions } else { [] }
  }))

  for at, piece in pieces {
    invariant every number in numbers {
      is_named(model, pieces, number) and model.start_of(number) is not none
    }

    invariant every i, other in pieces {
      (i >= at and other is :search(_)) or has_piece(model, other, numbers)
    }

    if piece is :search(search) {
      found = matches.find(model, search)
      prove every number: Int { found.has(number) == names(model, piece, number) }
      prove names(model, piece, found[0])
      numbers.append(found)
    }
  }

  numbers
}

// A grid axis or a layer may be named like a piece's mark, and whoever gave that text probably
// meant the piece.
fn check_is_no_mark(model: Model, id: [u8], owner: Int) fails LiftError {
  claim fails == any other: Int { other != owner and model.has_mark(other, id) }
  claim if fails { fails :id_or_mark(_) }

  proof model.has_marks_cataloged()
  marked = model.catalog.marked(id, model.text).first_where(other => other != owner) else return
  fail :id_or_mark(IdOrMark { text: id.utf8_lossy(), owner, marked })
}

spec fn has_piece(model: Model, piece: Piece, numbers: [Int]) -> Bool {
  (any number in numbers { names(model, piece, number) }) and every number: Int {
    if names(model, piece, number) { numbers.has(number) }
  }
}

// Adds the parts of each piece that's an assembly, and their parts in turn. This comes before
// anything is gathered, so an assembly that's only in the extract for one beam's sake adds nothing.
// The result has none of `left_out`.
pub fn with_parts(model: Model, pieces: [Int], left_out: Set<Int>) -> List<Int> fails LiftError {
  proved require every whole in left_out {
    every part: Int {
      if is_part_of(model, part, whole) { left_out.has(part) }
    }
  }

  claim if fails { fails :dangling(_) }
  claim if succeeds {
    every number in result { pieces.has(number) or model.start_of(number) is not none }
  }

  claim if succeeds {
    every number: Int {
      result.has(number) == (comes_with(model, pieces, number) and not left_out.has(number))
    }
  }

  claim if succeeds {
    every number in result {
      pieces.has(number)
        or any whole in result { whole != number and is_part_of(model, number, whole) }
    }
  }

  claim if fails {
    any number: Int {
      comes_with(model, pieces, number)
        and not left_out.has(number)
        and model.start_of(number) is none
    }
  }

  // What's left out counts as seen from the start, so it never waits.
  var seen = copy left_out
  seen.extend(pieces)
  var waiting = seen.keys().filter(number => not left_out.has(number))
  while waiting.pop() is some(piece) {
    decreases model.count_outside(seen) + waiting.size
    invariant every first in pieces { seen.has(first) }
    invariant every number in left_out { seen.has(number) }
    invariant every number in seen { left_out.has(number) or comes_with(model, pieces, number) }
    invariant every number in seen { has_cause(model, pieces, left_out, seen, number) }
    invariant every number in seen {
      left_out.has(number) or pieces.has(number) or model.start_of(number) is not none
    }

    invariant every number in waiting { seen.has(number) and not left_out.has(number) }
    invariant every whole in seen {
      waiting.has(whole) or every part: Int {
        if is_part_of(model, part, whole) { seen.has(part) }
      }
    }

    proof parts_come_too(model, pieces, piece)
    spec before = seen
    add_parts(model, piece, edit seen, edit waiting)

    // Nothing is ever taken out, so each record keeps its reason.
    prove seen.has(piece) and every number in before { seen.has(number) }
    prove every number in before { has_cause(model, pieces, left_out, seen, number) }
  }

  prove includes(seen.keys(), pieces) and has_its_parts(model, seen.keys())
  seen.keys().filter(number => not left_out.has(number))
}

// Whether a record was seen from the start, or is a part of another that isn't left out.
spec fn has_cause(
  model: Model,
  pieces: [Int],
  left_out: Set<Int>,
  seen: Set<Int>,
  number: Int,
) -> Bool {
  left_out.has(number) or pieces.has(number) or any whole in seen {
    whole != number and not left_out.has(whole) and is_part_of(model, number, whole)
  }
}

// Whether no list can have the pieces, and the parts of all that it has, without this record.
pub spec fn comes_with(model: Model, pieces: [Int], number: Int) -> Bool {
  every all: List<Int> {
    if includes(all, pieces) and has_its_parts(model, all) { all.has(number) }
  }
}

// This is a lemma because it takes a long search among the loop's other facts.
proof fn parts_come_too(model: Model, pieces: [Int], whole: Int) {
  require comes_with(model, pieces, whole)
  claim every part: Int {
    if is_part_of(model, part, whole) { comes_with(model, pieces, part) }
  }
}

// Adds an assembly's own parts, and queues those that are new.
fn add_parts(model: Model, whole: Int, edit seen: Set<Int>, edit waiting: List<Int>)
    fails LiftError {
  claim if succeeds {
    every number: Int {
      seen.has(number) == ((old seen).has(number) or is_part_of(model, number, whole))
    }
  }

  claim every number in seen { (old seen).has(number) or model.start_of(number) is not none }

  claim if fails { fails :dangling(_) }
  claim every number: Int {
    waiting.has(number)
      == ((old waiting).has(number) or (seen.has(number) and not (old seen).has(number)))
  }

  claim if fails {
    any part: Int {
      is_part_of(model, part, whole) and not (old seen).has(part) and model.start_of(part) is none
    }
  }

  claim model.count_outside(seen) + waiting.size <= model.count_outside(old seen) + old waiting.size

  mentions = model.wholes.of(whole)
  proof model.is_indexed()
  for index, mention in mentions {
    invariant every number in old seen { seen.has(number) }
    invariant every number in seen { (old seen).has(number) or is_part_of(model, number, whole) }

    invariant every i in 0..index {
      every part: Int {
        if points_at(model, mentions[i].relationship, :member, part) { seen.has(part) }
      }
    }

    from = mention.relationship
    relationship = model.record(from) else panic("a mention comes from a record")
    parts = relationship.members()
    prove points_at(model, from, :whole, whole)
    prove every part: Int { parts.has(part) == points_at(model, from, :member, part) }
    for to in parts {
      if seen.has(to) { continue }
      if model.start_of(to) is none { fail :dangling(DanglingReference { from, to }) }

      spec before = seen
      seen.add(to)
      proof model.one_fewer_outside(before, seen, to)
      waiting.push(to)
    }
  }
}

// Finds all of a lift's identifiers in one pass over the model's.
fn owners_of_ids(model: Model, pieces: [Piece]) -> Map<List<u8>, Int> fails LiftError {
  claim if succeeds {
    every piece in pieces {
      if piece is :id(id) {
        every number: Int { model.has_id(number, id) == (result.get(id) == number) }
      }
    }
  }

  claim if fails {
    any piece in pieces {
      every number: Int { not names(model, piece, number) }
    }
  }

  claim if fails { fails :ambiguous_id(_) }

  proof model.labels_are_ids()
  var wanted = Set<List<u8>>(), owners = Map<List<u8>, Int>()
  for at, piece in pieces {
    invariant every id: List<u8> { wanted.has(id) == pieces[..at].has(:id(id)) }

    if piece is :id(id) { wanted.add(id) }
  }

  if wanted.is_empty() { return owners }
  for at, label in model.labels {
    invariant every id, number in owners {
      any i in 0..at {
        model.labels[i].number == number and spells(model, model.labels[i], id)
      }
    }

    invariant every i in 0..at {
      every id in wanted {
        if spells(model, model.labels[i], id) { owners.get(id) == model.labels[i].number }
      }
    }

    id = label.span.of(model.text)
    if wanted.has(id) and owners.put(copy id, label.number) is some(first) {
      prove model.has_id(first, id) and model.has_id(label.number, id) and first != label.number

      // Copying a piece in a careless tool does this, and a guess could send up the wrong beam.
      fail :ambiguous_id(AmbiguousId { id: id.utf8_lossy(), first, second: label.number })
    }
  }

  owners
}

spec fn spells(model: Model, label: Label, id: [u8]) -> Bool {
  model.text.slice(label.span.start, label.span.end) == id
}
