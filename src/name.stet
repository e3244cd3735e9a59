// Looks up the records that a lift names, whether to choose them or to leave them out.

must only panic explicitly

import ./lift_error { AmbiguousId, IdOrMark, LiftError }
import ./meaning { all_fit, is_name_of, is_named_in }
import ./model { Model }
import ./survey { Label }

// A piece is named by its record's number, or by its permanent identifier. That's the string in a
// record's first attribute, such as an IFC GlobalId, exactly as it's written between the quotes.
pub type Name = number(Int) | id(List<u8>)

// Returns the number of each name's record.
pub fn look_up(model: Model, names: [Name]) -> List<Int> fails LiftError {
  claim fails == not all_fit(model, names)
  claim if fails {
    fails :unknown_record(_) | :unknown_id(_) | :ambiguous_id(_) | :id_or_mark(_)
  }

  claim if fails :unknown_record(number) {
    names.has(:number(number)) and model.start_of(number) is none
  }

  claim if succeeds {
    every number: Int { result.has(number) == is_named_in(model, names, number) }
  }

  claim if succeeds {
    every number in result { model.start_of(number) is not none }
  }

  owners = owners_of_ids(model, names)
  var numbers = List<Int>()
  for at, name in names {
    invariant every number in numbers {
      is_named_in(model, names, number) and model.start_of(number) is not none
    }

    invariant every i in 0..at {
      any number in numbers { is_name_of(model, names[i], number) }
    }

    match name {
      :number(number) if model.start_of(number) is none => fail LiftError.unknown_record(number)
      :number(number) => numbers.push(number)
      :id(id) => {
        owner = owners.get(id) else fail LiftError.unknown_id(id.utf8_lossy())
        check_is_no_mark(model, id, owner)
        numbers.push(owner)
      }
    }
  }

  numbers
}

// A grid axis or a layer may be named like a piece's mark, and whoever gave that text probably
// meant the piece.
fn check_is_no_mark(model: Model, id: [u8], owner: Int) fails LiftError {
  claim fails == any other: Int { other != owner and model.has_mark(other, id) }
  claim if fails { fails :id_or_mark(_) }

  proof model.has_marks_cataloged()
  marked = model.catalog.marked(id, model.text).first_where(other => other != owner) else return
  fail :id_or_mark(IdOrMark { text: id.utf8_lossy(), owner, marked })
}

// Finds all of the identifiers in one pass over the model's.
fn owners_of_ids(model: Model, names: [Name]) -> Map<List<u8>, Int> fails LiftError {
  claim if succeeds {
    every name in names {
      if name is :id(id) {
        every number: Int { model.has_id(number, id) == (result.get(id) == number) }
      }
    }
  }

  claim if fails {
    any name in names {
      every number: Int { not is_name_of(model, name, number) }
    }
  }

  claim if fails { fails :ambiguous_id(_) }

  proof model.labels_are_ids()
  var wanted = Set<List<u8>>(), owners = Map<List<u8>, Int>()
  for at, name in names {
    invariant every id: List<u8> { wanted.has(id) == names[..at].has(:id(id)) }

    if name is :id(id) { wanted.add(id) }
  }

  if wanted.is_empty() { return owners }
  for at, label in model.labels {
    invariant every id, number in owners {
      any i in 0..at {
        model.labels[i].number == number and spells(model, model.labels[i], id)
      }
    }

    invariant every i in 0..at {
      every id in wanted {
        if spells(model, model.labels[i], id) { owners.get(id) == model.labels[i].number }
      }
    }

    id = label.span.of(model.text)
    if wanted.has(id) and owners.put(copy id, label.number) is some(first) {
      prove model.has_id(first, id) and model.has_id(label.number, id) and first != label.number

      // Copying a piece in a careless tool does this, and a guess could send up the wrong beam.
      fail :ambiguous_id(AmbiguousId { id: id.utf8_lossy(), first, second: label.number })
    }
  }

  owners
}

spec fn spells(model: Model, label: Label, id: [u8]) -> Bool {
  model.text.slice(label.span.start, label.span.end) == id
}
