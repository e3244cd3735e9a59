// Lemmas that lead from each stage's claims to the meaning of a lift.

part of lift

spec fn are_named(model: Model, pieces: [Piece], named: [Int]) -> Bool {
  (every piece in pieces {
    any number in named { names(model, piece, number) }
  }) and every number: Int { named.has(number) == is_named(model, pieces, number) }
}

proof fn names_give_choice(model: Model, pieces: [Piece], named: [Int]) {
  require are_named(model, pieces, named)
  claim every all: List<Int> { has_pieces(model, pieces, all) == includes(all, named) }
  claim every number: Int {
    is_chosen(model, pieces, number) == comes_with(model, named, number)
  }

  claim every number: Int {
    if comes_with(model, named, number) { is_in_lift(model, pieces, number) }
  }
}

// `chosen` is all that's chosen, and each of them was named or is a part of another.
spec fn is_choice(model: Model, pieces: [Piece], chosen: [Int]) -> Bool {
  has_pieces(model, pieces, chosen)
    and (every number: Int { chosen.has(number) == is_chosen(model, pieces, number) })
    and every number in chosen {
      (any piece in pieces { names(model, piece, number) })
        or any whole in chosen { is_part_of(model, number, whole) }
    }
}

// The lift is just what's needed by `roots`, and each of those has a reason of its own.
spec fn are_roots(model: Model, pieces: [Piece], roots: [Int]) -> Bool {
  has_pieces(model, pieces, roots)
    and has_what_always_comes(model, pieces, roots)
    and (every number: Int {
      is_in_lift(model, pieces, number) == is_needed(model, roots, number)
    })
    and every number in roots {
      (any piece in pieces { names(model, piece, number) })
        or (any whole in roots {
          is_chosen(model, pieces, whole) and is_part_of(model, number, whole)
        })
        or model.always_comes(number)
    }
}

proof fn roots_give_lift(model: Model, pieces: [Piece], chosen: List<Int>, roots: List<Int>) {
  require is_choice(model, pieces, chosen)
  require every number: Int {
    roots.has(number) == (chosen.has(number) or (model.always_comes(number) and pieces.size > 0))
  }

  require roots.size <= Size.max_items()
    and every number in roots { Int.min_value() <= number <= Int.max_value() }
  claim are_roots(model, pieces, roots)

  prove every all: List<Int> {
    (has_all_chosen(model, pieces, all) and has_what_always_comes(model, pieces, all))
      == includes(all, roots)
  }
}

proof fn gathered_are_sources(model: Model, pieces: [Piece], roots: [Int], records: [Record]) {
  spec numbers = numbers_in(records)

  require records.size <= Size.max_items()
  require are_roots(model, pieces, roots) and includes(numbers, roots) and is_closed(model, numbers)
  require every record in records {
    model.follows_table(record) and is_needed(model, roots, record.number)
  }

  require every record in records {
    roots.has(record.number)
      or (any part in record.parts { is_end(part) })
      or any other in records { other.parts.has(:need(record.number)) }
  }

  claim are_sources(model, pieces, numbers)

  prove every record in records { has_a_reason(model, pieces, numbers, record.number) } by {
    prove if roots.has(record.number) { has_a_reason(model, pieces, numbers, record.number) }
    prove every other in records {
      if other.parts.has(:need(record.number)) {
        model.depends_on(other.number, record.number) and numbers.has(other.number)
      }
    }
  }
}

proof fn order_is_ignored(model: Model, pieces: [Piece], before: [Int], after: [Int]) {
  require are_sources(model, pieces, before) and includes(before, after) and includes(after, before)
  claim are_sources(model, pieces, after)

  prove is_closed(model, after)
  prove every number in before { has_a_reason(model, pieces, after, number) }
}

// The empty list has all that no pieces call for, so any record could be left out.
proof fn no_pieces_need_nothing(model: Model, pieces: [Piece]) {
  claim if pieces.is_empty() {
    every number: Int { not is_in_lift(model, pieces, number) }
  }

  if pieces.is_empty() {
    nothing = List<Int>()
    prove has_pieces(model, pieces, nothing) and has_its_parts(model, nothing)
    prove has_all_chosen(model, pieces, nothing) and is_closed(model, nothing)
  }
}

pub proof fn lifts_agree(model: Model, pieces: [Piece], others: [Piece]) {
  require are_all_there(model, pieces) and are_all_there(model, others)
  require every number: Int {
    is_named(model, pieces, number) == is_named(model, others, number)
  }

  claim every number: Int {
    is_in_lift(model, pieces, number) == is_in_lift(model, others, number)
  }

  prove pieces.is_empty() == others.is_empty() by {
    prove if pieces.size > 0 {
      any number: Int { names(model, pieces[0], number) }
    }

    prove if others.size > 0 {
      any number: Int { names(model, others[0], number) }
    }
  }

  prove every all: List<Int> {
    has_pieces(model, pieces, all) == has_pieces(model, others, all)
  }

  prove every number: Int {
    is_chosen(model, pieces, number) == is_chosen(model, others, number)
  }

  prove every all: List<Int> {
    has_all_chosen(model, pieces, all) == has_all_chosen(model, others, all)
  }
}
