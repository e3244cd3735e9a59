// What holds while a lift is gathered, and lemmas about it.

part of gather

spec fn are_read(model: Model, records: [Record]) -> Bool {
  every record in records {
    model.record(record.number) == record and model.follows_table(record)
  }
}

spec fn is_firm(kept: Kept, number: Int) -> Bool {
  has_number(kept.records, number) and not kept.hardware.has(number)
}

// Nothing is kept, and nothing is firm, that could be done without.
spec fn are_all_needed(model: Model, pieces: [Int], kept: Kept) -> Bool {
  every number: Int {
    (if has_number(kept.records, number) { is_needed(model, pieces, number) })
      and if is_firm(kept, number) { is_firmly_needed(model, pieces, number) }
  }
}

proof fn pieces_are_needed(model: Model, pieces: [Int], kept: Kept) {
  require every record in kept.records { pieces.has(record.number) }
  claim are_all_needed(model, pieces, kept)
}

proof fn needs_are_needed(model: Model, pieces: [Int], record: Record) {
  require is_needed(model, pieces, record.number) and model.follows_table(record)
  claim every to: Int {
    if has_need(record, to) { is_needed(model, pieces, to) }
  }

  claim every to: Int {
    if record.parts.has(:need(to, :firm)) { is_firmly_needed(model, pieces, to) }
  }
}

proof fn relationship_is_needed(model: Model, pieces: [Int], kept: Kept, relationship: Record) {
  require are_all_needed(model, pieces, kept) and model.follows_table(relationship)
  require has_its_ends_in(relationship, kept.records) and not has_no_firm_member(relationship, kept)
  claim is_needed(model, pieces, relationship.number)
  claim is_firmly_needed(model, pieces, relationship.number)

  ends_agree(model, relationship, kept.records)
  members_agree(model, relationship, kept)
  prove every all: List<Int>, firm: List<Int> {
    if includes(firm, pieces) and is_closed(model, all, firm) {
      firm.has(relationship.number) and all.has(relationship.number)
    }
  } by {
    prove includes(all, numbers_in(kept.records))
    prove every number: Int {
      if is_firm(kept, number) { firm.has(number) }
    }

    prove points_into(model, relationship.number, all)
    prove comes_for(model, relationship.number, all, firm)
  }
}

// `after` has the same records as `before`, and then more of the model's that are called for.
spec fn extends(after: [Record], before: [Record], model: Model) -> Bool {
  after.size >= before.size
    and (every i in 0..before.size { after[i] == before[i] })
    and (every i in before.size..after.size {
      model.record(after[i].number) == after[i] and model.follows_table(after[i])
    })
    and (every i in before.size..after.size { is_called_for(after[i], after[..i]) })
}

proof fn extends_by_one(model: Model, first: [Record], records: [Record], record: Record) {
  require extends(records, first, model) and is_called_for(record, records)
  require model.record(record.number) == record and model.follows_table(record)
  claim extends(records + [record], first, model)
}

spec fn stays_firm(after: Kept, before: Kept) -> Bool {
  every number: Int {
    (if has_number(before.records, number) { has_number(after.records, number) })
      and if is_firm(before, number) { is_firm(after, number) }
  }
}

// Nothing is lost, not even from the queue, and each record that's new or newly firm is queued.
spec fn has_grown(after: Kept, before: Kept) -> Bool {
  stays_firm(after, before)
    and work_left(after) <= work_left(before)
    and (every end in before.reached { after.reached.has(end) })
    and (every visit: Visit {
      if before.queue.has(visit) { after.queue.has(visit) }
    })
    and (every i in before.records.size..after.records.size { after.queue.has(:new(i)) })
    and every number in before.hardware {
      after.hardware.has(number) or after.queue.has(:made_firm(number))
    }
}

// A new record adds two visits at most, so this falls with each one, which shows that they end.
spec fn work_left(kept: Kept) -> Int {
  kept.queue.size + kept.hardware.size - 2 * kept.records.size
}

spec fn can_visit(records: [Record], visit: Visit) -> Bool {
  match visit {
    :new(at) => at < records.size
    :made_firm(number) => has_number(records, number)
  }
}

spec fn is_visited(model: Model, kept: Kept, visit: Visit) -> Bool {
  match visit {
    :new(at) => at < kept.records.size
      and has_all_needs(kept, kept.records[at])
      and is_settled(model, kept.records[at].number, kept)
    :made_firm(number) => is_settled(model, number, kept)
  }
}

// The record at this position has had its first visit, or is queued for it.
spec fn is_tended(model: Model, kept: Kept, at: Size) -> Bool {
  kept.queue.has(:new(at)) or is_visited(model, kept, :new(at))
}

// The same, while a visit that has left the queue is still to be made.
spec fn is_tended_but_for(model: Model, kept: Kept, at: Size, visit: Visit) -> Bool {
  is_tended(model, kept, at) or match visit {
    :new(other) => other == at
    :made_firm(number) => at < kept.records.size
      and kept.records[at].number == number
      and has_all_needs(kept, kept.records[at])
  }
}

proof fn one_more_visited(model: Model, before: Kept, after: Kept, visit: Visit) {
  require every i in 0..before.records.size { is_tended_but_for(model, before, i, visit) }
  require extends(after.records, before.records, model) and has_grown(after, before)
  require is_visited(model, after, visit)
  claim every i in 0..after.records.size { is_tended(model, after, i) }

  all_stays(model, before, after)
}

spec fn is_met(kept: Kept, part: Part) -> Bool {
  (if part is :need(to, :firm) { is_firm(kept, to) })
    and if part is :need(to, :hardware) { has_number(kept.records, to) }
}

spec fn has_all_needs(kept: Kept, record: Record) -> Bool {
  every part in record.parts { is_met(kept, part) }
}

// Whatever is new, or newly firm, is so because the record needs it.
spec fn has_just_needs(after: Kept, before: Kept, record: Record) -> Bool {
  every number: Int {
    (if has_number(after.records, number) {
      has_number(before.records, number) or has_need(record, number)
    })
      and if is_firm(after, number) {
        is_firm(before, number) or record.parts.has(:need(number, :firm))
      }
  }
}

// Each end was reached as it says, and a relationship is firm once the ends that it needs have
// been reached.
spec fn are_reached(model: Model, kept: Kept) -> Bool {
  (every end in kept.reached { is_true(model, end, kept) }) and every relationship: Int {
    is_firm(kept, relationship) or not has_enough_ends(model, relationship, kept.reached)
  }
}

spec fn is_true(model: Model, end: Reach, kept: Kept) -> Bool {
  any target in model.targets(end.relationship, end.position) {
    has_number(kept.records, target) and (is_firm(kept, target) or not end.is_firm)
  }
}

proof fn none_are_reached(model: Model, kept: Kept) {
  require kept.reached.is_empty()
  claim are_reached(model, kept)

  ends = kept.reached
  prove every relationship: Int { not has_enough_ends(model, relationship, ends) } by {
    prove if model.positions(relationship, :member).first() is some(first) {
      not has_end(ends, relationship, first)
    }
  }
}

proof fn one_more_reached(
  model: Model,
  before: Kept,
  after: Kept,
  reach: Reach,
  relationship: Record,
) {
  spec ends_before = before.reached
  spec ends = after.reached

  require are_reached(model, before) and is_true(model, reach, before)
  require every end: Reach { ends.has(end) == (ends_before.has(end) or end == reach) }
  require stays_firm(after, before)
  require relationship.number == reach.relationship and model.follows_table(relationship)
  require is_firm(after, relationship.number)
    or not has_its_ends_in(relationship, before.records)
    or has_no_firm_member(relationship, before)

  claim are_reached(model, after)

  ends_agree(model, relationship, before.records)
  members_agree(model, relationship, before)
  prove every end in ends { is_true(model, end, before) }
  prove every end in ends { is_true(model, end, after) }
  true_ends_point_in(model, relationship.number, ends, before)
  prove every other: Int {
    if other != relationship.number and has_enough_ends(model, other, ends) {
      has_enough_ends(model, other, ends_before)
    }
  }
}

spec fn has_end(ends: Set<Reach>, relationship: Int, position: Position) -> Bool {
  ends.has(Reach { relationship, position, is_firm: true })
    or ends.has(Reach { relationship, position, is_firm: false })
}

spec fn has_enough_ends(model: Model, relationship: Int, ends: Set<Reach>) -> Bool {
  has_its_ends(model, relationship, ends)
    and if model.needs_firm_member(relationship) { has_firm_end(model, relationship, ends) }
}

spec fn has_its_ends(model: Model, relationship: Int, ends: Set<Reach>) -> Bool {
  positions = model.positions(relationship, :member)
  if model.needs_every_end(relationship) {
    positions.size > 0 and every position in positions { has_end(ends, relationship, position) }
  } else {
    any position in positions { has_end(ends, relationship, position) }
  }
}

spec fn has_firm_end(model: Model, relationship: Int, ends: Set<Reach>) -> Bool {
  any position in model.positions(relationship, :member) {
    ends.has(Reach { relationship, position, is_firm: true })
  }
}

proof fn true_ends_point_in(model: Model, relationship: Int, ends: Set<Reach>, kept: Kept) {
  require every end in ends { is_true(model, end, kept) }
  claim if has_its_ends(model, relationship, ends) {
    points_into(model, relationship, numbers_in(kept.records))
  }

  claim if has_firm_end(model, relationship, ends) {
    any member: Int {
      points_at(model, relationship, :member, member) and is_firm(kept, member)
    }
  }

  prove every position in model.positions(relationship, :member) {
    if has_end(ends, relationship, position) {
      any target in model.targets(relationship, position) { has_number(kept.records, target) }
    }
  }
}

// The target is queued as newly firm, or else each relationship that points at it is firm or has
// that end noted.
spec fn is_settled(model: Model, target: Int, kept: Kept) -> Bool {
  kept.queue.has(:made_firm(target)) or every filed in model.catalog.mentions.all() {
    if filed.key == target { is_noted(filed.item, is_firm(kept, target), kept) }
  }
}

spec fn is_noted(mention: Mention, was_firm: Bool, kept: Kept) -> Bool {
  is_firm(kept, mention.relationship) or kept.reached.has(Reach {
    relationship: mention.relationship,
    position: mention.position,
    is_firm: was_firm,
  })
}

proof fn all_stays(model: Model, before: Kept, after: Kept) {
  require has_grown(after, before)
  claim every number: Int {
    if has_number(before.records, number) and is_settled(model, number, before) {
      is_settled(model, number, after)
    }
  }

  claim if are_reached(model, before) and identical(after.reached, before.reached) {
    are_reached(model, after)
  }
}

proof fn all_done_is_closed(model: Model, pieces: [Int], kept: Kept) {
  spec numbers = numbers_in(kept.records)

  require kept.queue.is_empty() and every piece in pieces { is_firm(kept, piece) }
  require are_read(model, kept.records)
  require are_all_needed(model, pieces, kept) and are_reached(model, kept)
  require every i in 0..kept.records.size { is_tended(model, kept, i) }

  claim any firm: List<Int> { is_least(model, pieces, numbers, firm) }

  spec firm_ones = numbers.filter(number => not kept.hardware.has(number))
  prove every number: Int { firm_ones.has(number) == is_firm(kept, number) }
  prove every relationship: Int {
    if comes_for(model, relationship, numbers, firm_ones) { firm_ones.has(relationship) }
  } by {
    all_ends_are_noted(model, relationship, kept, firm_ones)
  }

  prove every record in kept.records {
    every to: Int {
      (if model.depends_on(record.number, to) { numbers.has(to) })
        and if model.depends_firmly_on(record.number, to) { firm_ones.has(to) }
    }
  } by {
    needs_are_kept(model, kept, record)
  }

  prove is_closed(model, numbers, firm_ones) and includes(firm_ones, pieces)
  prove is_least(model, pieces, numbers, firm_ones)
}

proof fn needs_are_kept(model: Model, kept: Kept, record: Record) {
  require has_all_needs(kept, record) and model.follows_table(record)
  claim every to: Int {
    if model.depends_on(record.number, to) { has_number(kept.records, to) }
  }

  claim every to: Int {
    if model.depends_firmly_on(record.number, to) { is_firm(kept, to) }
  }
}

proof fn all_ends_are_noted(model: Model, relationship: Int, kept: Kept, firm: [Int]) {
  spec ends = kept.reached

  require kept.queue.is_empty()
  require every record in kept.records { is_settled(model, record.number, kept) }
  require every number in firm { is_firm(kept, number) }
  require comes_for(model, relationship, numbers_in(kept.records), firm)
  require Int.min_value() <= relationship <= Int.max_value()

  claim is_firm(kept, relationship) or has_enough_ends(model, relationship, ends)

  if not is_firm(kept, relationship) {
    prove every position in model.positions(relationship, :member) {
      every target in model.targets(relationship, position) {
        if has_number(kept.records, target) {
          ends.has(Reach { relationship, position, is_firm: is_firm(kept, target) })
        }
      }
    } by {
      model.has_mentions_cataloged()
      prove is_settled(model, target, kept)
      prove model.catalog.mentions.all()
        .has(Filed { key: target, item: Mention { relationship, position } })
    }

    prove has_its_ends(model, relationship, ends)
  }
}

// Only which records there are matters, and not their order.
pub proof fn stays_closed(model: Model, numbers: [Int], others: [Int], firm: [Int]) {
  require is_closed(model, numbers, firm)
    and includes(numbers, others)
    and includes(others, numbers)
  claim is_closed(model, others, firm)

  prove every relationship: Int {
    if comes_for(model, relationship, others, firm) {
      comes_for(model, relationship, numbers, firm)
    }
  }
}

pub proof fn closed_has_needed(
  model: Model,
  pieces: [Int],
  all: List<Int>,
  firm: List<Int>,
  number: Int,
) {
  require all.size <= Size.max_items() and firm.size <= Size.max_items()
  require every other in all { Int.min_value() <= other <= Int.max_value() }
  require every other in firm { Int.min_value() <= other <= Int.max_value() }
  require includes(firm, pieces) and is_closed(model, all, firm)
  claim if is_needed(model, pieces, number) { all.has(number) }
  claim if is_firmly_needed(model, pieces, number) { firm.has(number) }
}

// Otherwise the lift would be closed without it.
pub proof fn needed_has_a_reason(
  model: Model,
  pieces: [Int],
  all: [Int],
  firm: List<Int>,
  number: Int,
) {
  require is_least(model, pieces, all, firm) and all.has(number)
  claim pieces.has(number)
    or comes_for(model, number, all, firm)
    or any other in all { model.depends_on(other, number) }

  spec fewer = all.filter(other => other != number)
  spec fewer_firm = firm.filter(other => other != number)
  if not pieces.has(number)
      and not comes_for(model, number, all, firm)
      and every other in all { not model.depends_on(other, number) } {
    prove every relationship: Int {
      if comes_for(model, relationship, fewer, fewer_firm) {
        comes_for(model, relationship, all, firm)
      }
    }

    prove every other in all { not model.depends_firmly_on(other, number) }
    prove every other: Int { fewer.has(other) == (all.has(other) and other != number) }
    prove every other: Int {
      fewer_firm.has(other) == (firm.has(other) and other != number)
    }

    prove is_closed(model, fewer, fewer_firm) and includes(fewer_firm, pieces)
    closed_has_needed(model, pieces, fewer, fewer_firm, number)
  }
}

// Otherwise the lift would be closed with it as hardware.
pub proof fn firm_has_a_reason(
  model: Model,
  pieces: [Int],
  all: [Int],
  firm: List<Int>,
  number: Int,
) {
  require is_least(model, pieces, all, firm) and firm.has(number)
  claim pieces.has(number)
    or model.positions(number, :member).size > 0
    or any other in all { model.depends_firmly_on(other, number) }

  spec fewer_firm = firm.filter(other => other != number)
  if not pieces.has(number)
      and model.positions(number, :member).size == 0
      and every other in all { not model.depends_firmly_on(other, number) } {
    prove every relationship: Int {
      if comes_for(model, relationship, all, fewer_firm) {
        comes_for(model, relationship, all, firm) and relationship != number
      }
    }

    prove is_closed(model, all, fewer_firm) and includes(fewer_firm, pieces)
    closed_has_needed(model, pieces, all, fewer_firm, number)
  }
}

spec fn has_no_firm_member(relationship: Record, kept: Kept) -> Bool {
  relationship.needs_firm_member and every part in relationship.parts {
    every number in members_of(part) { not is_firm(kept, number) }
  }
}

proof fn members_agree(model: Model, relationship: Record, kept: Kept) {
  require model.follows_table(relationship)
  claim has_no_firm_member(relationship, kept)
    == (model.needs_firm_member(relationship.number) and every member: Int {
      if points_at(model, relationship.number, :member, member) { not is_firm(kept, member) }
    })
}

// A record's parts say the same as the table does about whether it points into some records.
proof fn ends_agree(model: Model, relationship: Record, records: [Record]) {
  require model.follows_table(relationship)
  claim has_its_ends_in(relationship, records)
    == points_into(model, relationship.number, numbers_in(records))

  prove every part in relationship.parts {
    (any target in members_of(part) { has_number(records, target) }) == match part {
      :text(_) | :need(_, _) => false
      :member(member) => member is some(number) and has_number(records, number)
      :members(numbers) => any number in numbers { has_number(records, number) }
    }
  }

  // So both come down to whether each end's members meet the records.
  prove if relationship.needs_every_end
      and points_into(model, relationship.number, numbers_in(records)) {
    every part in relationship.parts {
      if is_end(part) {
        any target in members_of(part) { has_number(records, target) }
      }
    }
  }
}
