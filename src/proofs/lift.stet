// Lemmas that lead from each stage's claims to the meaning of a lift.

part of lift

spec fn are_named(model: Model, pieces: [Piece], named: [Int]) -> Bool {
  (every piece in pieces {
    any number in named { names(model, piece, number) }
  }) and every number: Int { named.has(number) == is_named(model, pieces, number) }
}

proof fn names_give_choice(model: Model, pieces: [Piece], without: [Name], named: [Int]) {
  require are_named(model, pieces, named)
  claim every all: List<Int> { has_pieces(model, pieces, all) == includes(all, named) }
  claim every number: Int {
    is_asked_for(model, pieces, number) == comes_with(model, named, number)
  }

  claim every number: Int {
    if is_chosen(model, pieces, without, number) { is_in_lift(model, pieces, without, number) }
  }
}

// `chosen` is all that's chosen, and each of them was named or is a part of another.
spec fn is_choice(model: Model, pieces: [Piece], without: [Name], chosen: [Int]) -> Bool {
  (every number: Int {
    chosen.has(number) == is_chosen(model, pieces, without, number)
  })
    and every number in chosen {
      (any piece in pieces { names(model, piece, number) })
        or any whole in chosen { is_part_of(model, number, whole) }
    }
}

// The lift is just what's needed by `roots`, and each of those has a reason of its own.
spec fn are_roots(model: Model, pieces: [Piece], without: [Name], roots: [Int]) -> Bool {
  has_all_chosen(model, pieces, without, roots)
    and has_what_always_comes(model, pieces, without, roots)
    and are_chosen_or_always(model, pieces, without, roots)
    and (every number: Int {
      is_in_lift(model, pieces, without, number) == is_needed(model, roots, number)
    })
    and every number in roots {
      (any piece in pieces { names(model, piece, number) })
        or (any whole in roots {
          is_chosen(model, pieces, without, whole) and is_part_of(model, number, whole)
        })
        or model.always_comes(number)
    }
}

spec fn are_chosen_or_always(model: Model, pieces: [Piece], without: [Name], roots: [Int]) -> Bool {
  every number in roots {
    is_chosen(model, pieces, without, number) or model.always_comes(number)
  }
}

proof fn roots_give_lift(
  model: Model,
  pieces: [Piece],
  without: [Name],
  chosen: List<Int>,
  roots: List<Int>,
) {
  require is_choice(model, pieces, without, chosen)
  require every number in chosen { Int.min_value() <= number <= Int.max_value() }
  require every number: Int {
    roots.has(number) == (chosen.has(number) or (model.always_comes(number) and chosen.size > 0))
  }

  require roots.size <= Size.max_items()
    and every number in roots { Int.min_value() <= number <= Int.max_value() }
  claim are_roots(model, pieces, without, roots)

  prove if chosen.size > 0 { is_chosen(model, pieces, without, chosen[0]) }
  prove every all: List<Int> {
    (has_all_chosen(model, pieces, without, all)
        and has_what_always_comes(model, pieces, without, all))
      == includes(all, roots)
  }

  prove is_nothing_chosen(model, pieces, without) == chosen.is_empty()
  prove has_all_chosen(model, pieces, without, roots)
  prove has_what_always_comes(model, pieces, without, roots)
  prove every number: Int {
    is_in_lift(model, pieces, without, number) == is_needed(model, roots, number)
  }

  prove every whole in chosen {
    roots.has(whole) and is_chosen(model, pieces, without, whole)
  }

  prove every number in chosen {
    is_named(model, pieces, number) or any whole in roots {
      is_chosen(model, pieces, without, whole) and is_part_of(model, number, whole)
    }
  } by {
    whole_is_a_root(model, pieces, without, chosen, roots, number)
  }
}

proof fn whole_is_a_root(
  model: Model,
  pieces: [Piece],
  without: [Name],
  chosen: [Int],
  roots: [Int],
  part: Int,
) {
  require every whole in chosen {
    roots.has(whole) and is_chosen(model, pieces, without, whole)
  }

  claim if any whole in chosen { is_part_of(model, part, whole) } {
    any whole in roots {
      is_chosen(model, pieces, without, whole) and is_part_of(model, part, whole)
    }
  }
}

proof fn gathered_are_sources(
  model: Model,
  pieces: [Piece],
  without: [Name],
  roots: [Int],
  records: [Record],
) {
  spec numbers = numbers_in(records)

  require records.size <= Size.max_items()
  require are_roots(model, pieces, without, roots)
    and includes(numbers, roots)
    and any firm: List<Int> { is_least(model, roots, numbers, firm) }

  claim are_sources(model, pieces, without, numbers)

  prove every firm: List<Int> {
    if is_least(model, roots, numbers, firm) { is_enough(model, pieces, without, numbers, firm) }
  }

  prove every firm: List<Int> {
    if is_least(model, roots, numbers, firm) {
      every number: Int {
        if numbers.has(number) { stops_at_hardware(model, pieces, without, numbers, number) }
      }
    }
  } by {
    all_stop_at_hardware(model, pieces, without, roots, numbers, firm)
  }

  prove every firm: List<Int> {
    if is_least(model, roots, numbers, firm) {
      every number in numbers { has_a_reason(model, pieces, without, numbers, number) }
    }
  } by {
    all_have_reasons(model, pieces, without, roots, numbers, firm)
  }
}

proof fn all_have_reasons(
  model: Model,
  pieces: [Piece],
  without: [Name],
  roots: [Int],
  numbers: [Int],
  firm: List<Int>,
) {
  require are_roots(model, pieces, without, roots) and is_least(model, roots, numbers, firm)
  claim every number in numbers { has_a_reason(model, pieces, without, numbers, number) } by {
    needed_has_a_reason(model, roots, numbers, firm, number)
    if roots.has(number) {
      root_has_a_reason(model, pieces, without, roots, numbers, number)
    }

    prove if comes_for(model, number, numbers, firm) { model.positions(number, :member).size > 0 }
  }
}

proof fn root_has_a_reason(
  model: Model,
  pieces: [Piece],
  without: [Name],
  roots: [Int],
  numbers: [Int],
  number: Int,
) {
  require are_roots(model, pieces, without, roots)
    and includes(numbers, roots)
    and roots.has(number)
  claim has_a_reason(model, pieces, without, numbers, number)

  reason_is_kept(model, pieces, without, roots, numbers, number)
}

proof fn all_stop_at_hardware(
  model: Model,
  pieces: [Piece],
  without: [Name],
  roots: [Int],
  numbers: [Int],
  firm: List<Int>,
) {
  require are_chosen_or_always(model, pieces, without, roots)
    and is_least(model, roots, numbers, firm)
  claim every number: Int {
    if numbers.has(number) { stops_at_hardware(model, pieces, without, numbers, number) }
  } by {
    prove every member in firm {
      is_more_than_hardware(model, pieces, without, numbers, member)
    } by {
      firm_is_more_than_hardware(model, pieces, without, roots, numbers, firm, member)
    }

    needed_has_a_reason(model, roots, numbers, firm, number)
    one_stops_at_hardware(model, pieces, without, numbers, firm, number)
  }
}

proof fn firm_is_more_than_hardware(
  model: Model,
  pieces: [Piece],
  without: [Name],
  roots: [Int],
  numbers: [Int],
  firm: List<Int>,
  number: Int,
) {
  require are_chosen_or_always(model, pieces, without, roots)
    and is_least(model, roots, numbers, firm)
  claim if firm.has(number) {
    is_more_than_hardware(model, pieces, without, numbers, number)
  }

  if firm.has(number) { firm_has_a_reason(model, roots, numbers, firm, number) }
}

proof fn one_stops_at_hardware(
  model: Model,
  pieces: [Piece],
  without: [Name],
  numbers: [Int],
  firm: List<Int>,
  number: Int,
) {
  require includes(numbers, firm)
  require every member in firm {
    is_more_than_hardware(model, pieces, without, numbers, member)
  }

  require is_chosen(model, pieces, without, number)
    or model.always_comes(number)
    or comes_for(model, number, numbers, firm)
    or any other in numbers { model.depends_on(other, number) }
  claim stops_at_hardware(model, pieces, without, numbers, number)
}

pub proof fn order_is_ignored(
  model: Model,
  pieces: [Piece],
  without: [Name],
  before: [Int],
  after: [Int],
) {
  require are_sources(model, pieces, without, before)
    and includes(before, after)
    and includes(after, before)
  claim are_sources(model, pieces, without, after)

  prove every firm: List<Int> {
    if is_enough(model, pieces, without, before, firm) {
      is_enough(model, pieces, without, after, firm)
    }
  } by {
    stays_closed(model, before, after, firm)
  }

  prove every number: Int {
    if before.has(number) { stops_at_hardware(model, pieces, without, after, number) }
  } by {
    stop_is_kept(model, pieces, without, before, after, number)
  }

  prove every number in before { has_a_reason(model, pieces, without, after, number) } by {
    reason_is_kept(model, pieces, without, before, after, number)
  }
}

proof fn reason_is_kept(
  model: Model,
  pieces: [Piece],
  without: [Name],
  before: [Int],
  after: [Int],
  number: Int,
) {
  require includes(after, before) and has_a_reason(model, pieces, without, before, number)
  claim has_a_reason(model, pieces, without, after, number)
}

proof fn stop_is_kept(
  model: Model,
  pieces: [Piece],
  without: [Name],
  before: [Int],
  after: [Int],
  number: Int,
) {
  require includes(after, before) and stops_at_hardware(model, pieces, without, before, number)
  claim stops_at_hardware(model, pieces, without, after, number)

  prove every member in before {
    if is_more_than_hardware(model, pieces, without, before, member) {
      is_more_than_hardware(model, pieces, without, after, member)
    }
  }
}

// If nothing is followed as hardware, a lift's firm records are enough by themselves.
pub proof fn all_are_firm(
  model: Model,
  pieces: [Piece],
  without: [Name],
  lift: [Int],
  firm: List<Int>,
) {
  require every number: Int { model.positions(number, :hardware).size == 0 }
  require is_enough(model, pieces, without, lift, firm)
  require firm.size <= Size.max_items()
    and every number in firm { Int.min_value() <= number <= Int.max_value() }
  require every number in lift { is_in_lift(model, pieces, without, number) }
  claim every relationship: Int {
    if points_into(model, relationship, lift) { lift.has(relationship) }
  }

  prove every from in firm {
    every to: Int {
      if model.depends_on(from, to) { model.depends_firmly_on(from, to) }
    }
  }

  prove every relationship: Int {
    if comes_for(model, relationship, firm, firm) { comes_for(model, relationship, lift, firm) }
  }

  prove is_enough(model, pieces, without, firm, firm)
  prove includes(firm, lift)
  prove every relationship: Int {
    if points_into(model, relationship, lift) { comes_for(model, relationship, lift, firm) }
  } by {
    points_at_one(model, relationship, lift)
  }
}

proof fn points_at_one(model: Model, relationship: Int, lift: [Int]) {
  require points_into(model, relationship, lift)
  claim any member in lift { points_at(model, relationship, :member, member) }

  if model.needs_every_end(relationship) {
    end = model.positions(relationship, :member)[0]
    prove any target in model.targets(relationship, end) { lift.has(target) }
  }
}

// The empty list has all that no pieces call for, so any record could be left out.
proof fn no_pieces_need_nothing(model: Model, pieces: [Piece], without: [Name]) {
  claim if is_nothing_chosen(model, pieces, without) {
    every number: Int { not is_in_lift(model, pieces, without, number) }
  }

  if is_nothing_chosen(model, pieces, without) {
    nothing = List<Int>()
    prove has_all_chosen(model, pieces, without, nothing) and is_closed(model, nothing, nothing)
  }
}

pub proof fn no_pieces_ask_for_nothing(model: Model, pieces: [Piece]) {
  claim if pieces.is_empty() {
    every number: Int { not is_asked_for(model, pieces, number) }
  }

  // The empty list has all that no pieces ask for.
  if pieces.is_empty() {
    nothing = List<Int>()
    prove has_pieces(model, pieces, nothing) and has_its_parts(model, nothing)
  }
}

pub proof fn all_named_are_chosen(model: Model, pieces: [Piece]) {
  claim every numbers: List<Int> {
    if are_all_there(model, pieces) and has_all_chosen(model, pieces, [], numbers) {
      has_pieces(model, pieces, numbers)
    }
  }

  prove every number: Int {
    if is_named(model, pieces, number) { is_chosen(model, pieces, [], number) }
  }
}

pub proof fn insides_are_asked_for(model: Model, pieces: [Piece]) {
  claim every whole: Int, number: Int {
    if is_named(model, pieces, whole) and is_inside(model, number, whole) {
      is_asked_for(model, pieces, number)
    }
  }
}

pub proof fn insides_are_left_out(model: Model, without: [Name]) {
  claim every whole: Int, number: Int {
    if is_named_in(model, without, whole) and (number == whole or is_inside(model, number, whole)) {
      is_left_out(model, without, number)
    }
  }
}

pub proof fn ask_for_the_same(model: Model, pieces: [Piece], others: [Piece]) {
  require are_all_there(model, pieces) and are_all_there(model, others)
  require every number: Int {
    is_named(model, pieces, number) == is_named(model, others, number)
  }

  claim every number: Int {
    is_asked_for(model, pieces, number) == is_asked_for(model, others, number)
  }

  prove every all: List<Int> {
    has_pieces(model, pieces, all) == has_pieces(model, others, all)
  }
}

pub proof fn lifts_agree(
  model: Model,
  pieces: [Piece],
  without: [Name],
  others: [Piece],
  others_without: [Name],
) {
  require every number: Int {
    is_chosen(model, pieces, without, number) == is_chosen(model, others, others_without, number)
  }

  claim every number: Int {
    is_in_lift(model, pieces, without, number) == is_in_lift(model, others, others_without, number)
  }
}
