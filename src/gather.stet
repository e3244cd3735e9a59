// Decides which records a lift takes.

must only panic explicitly

part proofs/gather

import ./lift_error { DanglingReference, LiftError }
import ./meaning { includes, is_closed, points_into }
import ./mentions { Mention }
import ./model { Model }
import ./record {
  Record, has_needs_of, has_no_repeats, has_number, is_end, is_self_contained, members_of,
  numbers_in,
}
import ./rules { Position }

// Returns the pieces, all that they depend on, and the relationships that point at any of those,
// in the order that they were found. A relationship's members are never followed.
pub fn gather(model: Model, pieces: [Int]) -> List<Record> fails LiftError {
  proved require every piece in pieces { model.start_of(piece) is not none }
  claim if fails { fails :dangling(_) }
  claim if succeeds {
    every piece in pieces { has_number(result, piece) }
  }

  claim if succeeds { is_self_contained(result) and has_no_repeats(result) }
  claim if succeeds {
    every record in result { model.record(record.number) == record }
  }

  claim if succeeds { all_belong(result, pieces) }
  claim if succeeds { is_closed(model, numbers_in(result)) }
  claim if succeeds {
    every record in result { is_needed(model, pieces, record.number) }
  }

  claim if fails {
    any number: Int {
      is_needed(model, pieces, number) and model.start_of(number) is none
    }
  }

  // The harm: a beam that wasn't chosen never comes just because a relationship lists it.
  claim if succeeds {
    every record in result {
      pieces.has(record.number)
        or (any part in record.parts { is_end(part) })
        or any other in result { other.depends_on(record.number) }
    }
  }

  var kept = Kept {}
  for at, piece in pieces {
    invariant every i in 0..at { kept.numbers.has(pieces[i]) }
    invariant every record in kept.records { pieces.has(record.number) }
    invariant every record in kept.records {
      model.record(record.number) == record and model.follows_table(record)
    }

    prove is_needed(model, pieces, piece)
    if not kept.has(piece) {
      kept.add(model.record(piece) else panic("each piece has been found"))
    }
  }

  var done = 0, reached_ends = Set<Reach>()
  proof none_are_reached(model, reached_ends, kept.records)
  while done < kept.records.size {
    decreases model.record_count() - done
    invariant 0 <= done <= kept.records.size

    // The list is its own queue. The records before `done` have all that they need.
    invariant every i in 0..done { has_needs_of(kept.records, kept.records[i]) }

    // Records are only added at the end, so the earlier ones keep their reasons.
    invariant all_belong(kept.records, pieces)

    invariant every record in kept.records {
      model.record(record.number) == record and model.follows_table(record)
    }

    invariant are_reached(model, reached_ends, kept.records)
    invariant every i in 0..done {
      is_seen(model, kept.records[i].number, reached_ends, kept.records)
    }

    record = copy kept.records[done]
    proof are_all_needed(model, pieces, kept.records)
    prove every to: Int {
      if model.depends_on(record.number, to) { is_needed(model, pieces, to) }
    }

    proof model.has_room_for(kept.records)
    spec before = kept.records
    kept.add_needs(model, record)
    proof stay_reached(model, reached_ends, before, kept.records)
    kept.waiting.push(record.number)
    while kept.waiting.pop() is some(target) {
      decreases kept.hardware.size + kept.waiting.size

      kept.add_relationships(model, target, edit reached_ends)
    }

    done += 1
  }

  proof are_all_needed(model, pieces, kept.records)
  proof model.is_indexed()
  prove every relationship: Int {
    if points_into(model, relationship, numbers_in(kept.records)) {
      has_number(kept.records, relationship)
    }
  }

  kept.records
}

// Whether no list that has the pieces can be closed without this record.
pub spec fn is_needed(model: Model, pieces: [Int], number: Int) -> Bool {
  every all: List<Int> {
    if includes(all, pieces) and is_closed(model, all) { all.has(number) }
  }
}

// Each record is a piece, or is called for by those before it. So none can justify itself.
spec fn all_belong(records: [Record], pieces: [Int]) -> Bool {
  every i in 0..records.size {
    pieces.has(records[i].number) or is_called_for(records[i], records[..i])
  }
}

spec fn is_called_for(record: Record, earlier: [Record]) -> Bool {
  (any other in earlier { other.depends_on(record.number) }) or has_its_ends_in(record, earlier)
}

// Whether it's a relationship that has a member among the records at each of the ends that it
// needs.
spec fn has_its_ends_in(relationship: Record, records: [Record]) -> Bool {
  if not relationship.needs_every_end {
    return any part in relationship.parts {
      any number in members_of(part) { has_number(records, number) }
    }
  }

  (any part in relationship.parts { is_end(part) }) and every part in relationship.parts {
    match part {
      :text(_) | :need(_) | :hardware(_) => true
      :member(member) => member is some(number) and has_number(records, number)
      :members(numbers) => any number in numbers { has_number(records, number) }
    }
  }
}

// A record is firm unless it's in `hardware`. Those in `waiting` have yet to bring their
// relationships, and hardware waits a second time if it turns out to be firm.
type Kept {
  records: List<Record> = [],
  numbers: Set<Int> = Set(),
  hardware: Set<Int> = Set(),
  waiting: List<Int> = [],
}
  claim every number: Int { @numbers.has(number) == has_number(@records, number) }
  claim has_no_repeats(@records)

fn Kept.has(self, number: Int) -> Bool { @numbers.has(number) }

fn Kept.is_firm(self, number: Int) -> Bool { @has(number) and not @hardware.has(number) }

fn Kept.make_firm(edit self, number: Int) {
  if @hardware.swap_remove(number) { @waiting.push(number) }
}

fn Kept.add(edit self, take record: Record) {
  proved require not @numbers.has(record.number)
  claim @records == old @records + [record]

  @numbers.add(record.number)
  @records.push(record)
}

fn Kept.add_needs(edit self, model: Model, record: Record) fails LiftError {
  proved require @records.has(record)
  claim extends(@records, old @records, model)
  claim if succeeds { has_needs_of(@records, record) }
  claim if fails { fails :dangling(_) }
  claim if fails {
    any to: Int { record.parts.has(:need(to)) and model.start_of(to) is none }
  }

  for part in record.parts {
    invariant extends(@records, old @records, model)

    :need(to) | :hardware(to) = part else continue
    if not @has(to) {
      @add(model.record(to) else fail :dangling(DanglingReference { from: record.number, to }))
      if part is :hardware(_) { @hardware.add(to) }
    } else if part is :need(_) {
      @make_firm(to)
    }
  }
}

// One of a relationship's ends has a member in the lift, which was firm or else hardware.
data Reach { relationship: Int, position: Position, is_firm: Bool }

// A relationship is only read when one of its ends is first reached by hardware, or by a firm
// record. Otherwise one with a long list that never qualifies would be read again for each member
// in the lift.
fn Kept.add_relationships(edit self, model: Model, target: Int, edit reached_ends: Set<Reach>) {
  proved require has_number(@records, target) and are_reached(model, reached_ends, @records)
  claim extends(@records, old @records, model)
  claim every end in old reached_ends { reached_ends.has(end) }
  claim are_reached(model, reached_ends, @records)
  claim is_seen(model, target, reached_ends, @records)

  is_firm = @is_firm(target)
  mentions = model.members.of(target)
  for at, mention in mentions {
    invariant are_reached(model, reached_ends, @records)
    invariant every i in 0..at { is_noted(mentions[i], reached_ends, @records) }

    prove model.targets(mention.relationship, mention.position).has(target)
      and has_number(@records, target)
    if @is_firm(mention.relationship) { continue }

    reach = Reach { relationship: mention.relationship, position: mention.position, is_firm }
    if not reached_ends.add(reach) { continue }

    relationship = model.record(mention.relationship) else panic("a mention comes from a record")
    proof ends_agree(model, relationship, @records)
    prove if has_enough_ends(model, mention.relationship, reached_ends) {
      points_into(model, mention.relationship, numbers_in(@records))
    }

    if not @reaches_its_ends(relationship) or @lacks_firm_member(relationship) { continue }
    if @has(relationship.number) { @make_firm(relationship.number) } else { @add(relationship) }
  }
}

// A joint between two beams has two ends, and so it's left out unless the lift has both.
fn Kept.reaches_its_ends(self, relationship: Record) -> Bool {
  claim result == has_its_ends_in(relationship, @records)

  if not relationship.needs_every_end { return relationship.members().any(number => @has(number)) }

  has_ends = relationship.parts.any(part => part is :member(_) | :members(_))
  has_ends and relationship.parts.all(part => match part {
    :text(_) | :need(_) | :hardware(_) => true
    :member(member) => member is some(number) and @has(number)
    :members(numbers) => numbers.any(number => @has(number))
  })
}

fn Kept.lacks_firm_member(self, relationship: Record) -> Bool {
  relationship.needs_firm_member and not relationship.members().any(number => @is_firm(number))
}
