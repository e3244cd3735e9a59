// What holds while a lift is gathered, and lemmas about it.

part of gather

proof fn are_all_needed(model: Model, pieces: [Int], records: [Record]) {
  require all_belong(records, pieces) and every record in records { model.follows_table(record) }
  claim every record in records { is_needed(model, pieces, record.number) }

  if records.last() is some(last) {
    earlier = records[..records.size - 1]
    are_all_needed(model, pieces, earlier)
    ends_agree(model, last, earlier)
    prove every all: List<Int> {
      if includes(all, pieces) and is_closed(model, all) { all.has(last.number) }
    } by {
      prove includes(all, numbers_in(earlier))
      prove if has_its_ends_in(last, earlier) { points_into(model, last.number, all) }
    }
  }
}

// `after` has the same records as `before`, and then more of the model's that are called for.
spec fn extends(after: [Record], before: [Record], model: Model) -> Bool {
  after.size >= before.size
    and (every i in 0..before.size { after[i] == before[i] })
    and (every i in before.size..after.size {
      model.record(after[i].number) == after[i] and model.follows_table(after[i])
    })
    and (every i in before.size..after.size { is_called_for(after[i], after[..i]) })
}

// Each of these ends has a member among the records, and a relationship is among the records once
// the ends that it needs are here.
spec fn are_reached(model: Model, ends: Set<Reach>, records: [Record]) -> Bool {
  (every end in ends {
    any target in model.targets(end.relationship, end.position) { has_number(records, target) }
  })
    and every relationship: Int {
      has_number(records, relationship) or not has_enough_ends(model, relationship, ends)
    }
}

proof fn none_are_reached(model: Model, ends: Set<Reach>, records: [Record]) {
  require ends.is_empty()
  claim are_reached(model, ends, records)

  prove every relationship: Int { not has_enough_ends(model, relationship, ends) } by {
    prove if model.positions(relationship, :member).first() is some(first) {
      not has_end(ends, relationship, first)
    }
  }
}

proof fn stay_reached(model: Model, ends: Set<Reach>, before: [Record], after: [Record]) {
  require are_reached(model, ends, before) and extends(after, before, model)
  claim are_reached(model, ends, after)
}

spec fn has_end(ends: Set<Reach>, relationship: Int, position: Position) -> Bool {
  any is_firm: Bool { ends.has(Reach { relationship, position, is_firm }) }
}

spec fn has_enough_ends(model: Model, relationship: Int, ends: Set<Reach>) -> Bool {
  positions = model.positions(relationship, :member)
  if model.needs_every_end(relationship) {
    positions.size > 0 and every position in positions { has_end(ends, relationship, position) }
  } else {
    any position in positions { has_end(ends, relationship, position) }
  }
}

// Each relationship that points at the target is among the records, or else that end is noted.
spec fn is_seen(model: Model, target: Int, ends: Set<Reach>, records: [Record]) -> Bool {
  every mention in model.members.all() {
    if mention.target == target { is_noted(mention, ends, records) }
  }
}

spec fn is_noted(mention: Mention, ends: Set<Reach>, records: [Record]) -> Bool {
  has_number(records, mention.relationship) or has_end(ends, mention.relationship, mention.position)
}

// A record's parts say the same as the table does about whether it points into some records.
proof fn ends_agree(model: Model, relationship: Record, records: [Record]) {
  require model.follows_table(relationship)
  claim has_its_ends_in(relationship, records)
    == points_into(model, relationship.number, numbers_in(records))

  prove every part in relationship.parts {
    (any target in members_of(part) { has_number(records, target) }) == match part {
      :text(_) | :need(_) | :hardware(_) => false
      :member(member) => member is some(number) and has_number(records, number)
      :members(numbers) => any number in numbers { has_number(records, number) }
    }
  }

  // So both come down to whether each end's members meet the records.
  prove if relationship.needs_every_end
      and points_into(model, relationship.number, numbers_in(records)) {
    every part in relationship.parts {
      if is_end(part) {
        any target in members_of(part) { has_number(records, target) }
      }
    }
  }
}
