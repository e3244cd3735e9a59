// Decides which records a lift takes.

must only panic explicitly

part proofs/gather

import ./catalog { Mention }
import ./index { Filed }
import ./lift_error { DanglingReference, LiftError }
import ./meaning { comes_for, includes, is_closed, points_at, points_into }
import ./model { Model }
import ./record {
  Part, Record, has_need, has_no_repeats, has_number, is_end, is_self_contained, members_of,
  numbers_in,
}
import ./rules { Position }

// Returns the pieces, all that they depend on, and the relationships that come for any of those,
// in the order that they were found. A relationship's members are never followed.
pub fn gather(model: Model, pieces: [Int]) -> List<Record> fails LiftError {
  proved require every piece in pieces { model.start_of(piece) is not none }
  claim if fails { fails :dangling(_) }
  claim if succeeds {
    every piece in pieces { has_number(result, piece) }
  }

  claim if succeeds { is_self_contained(result) and has_no_repeats(result) }
  claim if succeeds {
    every record in result { model.record(record.number) == record }
  }

  claim if succeeds { all_belong(result, pieces) }
  claim if succeeds {
    any firm: List<Int> { is_least(model, pieces, numbers_in(result), firm) }
  }

  claim if succeeds {
    every record in result { is_needed(model, pieces, record.number) }
  }

  claim if fails {
    any number: Int {
      is_needed(model, pieces, number) and model.start_of(number) is none
    }
  }

  // The harm: a beam that wasn't chosen never comes just because a relationship lists it.
  claim if succeeds {
    every record in result {
      pieces.has(record.number)
        or (any part in record.parts { is_end(part) })
        or any other in result { has_need(other, record.number) }
    }
  }

  var kept = Kept {}
  for piece in pieces {
    if not kept.has(piece) {
      kept.add(model.record(piece) else panic("each piece has been found"))
    }
  }

  var done = 0, reached_ends = Set<Reach>()
  proof none_are_reached(model, reached_ends, kept)
  proof pieces_are_needed(model, pieces, kept)
  while done < kept.records.size {
    decreases model.record_count() - done

    // The list is its own queue. The records before `done` have all that they need.
    invariant every i in 0..done { has_all_needs(kept, kept.records[i]) }
    invariant every i in 0..done {
      is_settled(model, kept.records[i].number, reached_ends, kept)
    }

    // Records are only added at the end, so the earlier ones keep their reasons.
    invariant all_belong(kept.records, pieces) and are_read(model, kept.records)
    invariant are_all_needed(model, pieces, kept) and are_reached(model, reached_ends, kept)

    record = copy kept.records[done]
    prove has_number(kept.records, record.number)
    proof needs_are_needed(model, pieces, record)
    proof model.has_room_for(kept.records)
    spec before = kept
    kept.add_needs(model, record)
    proof all_stays(model, reached_ends, before, reached_ends, kept)
    prove are_all_needed(model, pieces, kept)

    kept.add_all_relationships(model, record.number, edit reached_ends, proof_only(pieces))
    done += 1
  }

  proof all_done_is_closed(model, pieces, reached_ends, kept)
  kept.records
}

// Whether no lift in which the pieces are firm can be closed without this record.
pub spec fn is_needed(model: Model, pieces: [Int], number: Int) -> Bool {
  opaque

  every all: List<Int>, firm: List<Int> {
    if includes(firm, pieces) and is_closed(model, all, firm) { all.has(number) }
  }
}

// The same, if it can't be closed with this record as hardware either.
spec fn is_firmly_needed(model: Model, pieces: [Int], number: Int) -> Bool {
  opaque

  every all: List<Int>, firm: List<Int> {
    if includes(firm, pieces) and is_closed(model, all, firm) { firm.has(number) }
  }
}

// Whether the records are closed, and none of them could be done without or be hardware instead.
pub spec fn is_least(model: Model, pieces: [Int], numbers: [Int], firm: [Int]) -> Bool {
  includes(firm, pieces)
    and is_closed(model, numbers, firm)
    and max(numbers.size, firm.size) <= Size.max_items()
    and (every number in numbers {
      Int.min_value() <= number <= Int.max_value() and is_needed(model, pieces, number)
    })
    and every number in firm { is_firmly_needed(model, pieces, number) }
}

// Each record is a piece, or is called for by those before it. So none can justify itself.
spec fn all_belong(records: [Record], pieces: [Int]) -> Bool {
  every i in 0..records.size {
    pieces.has(records[i].number) or is_called_for(records[i], records[..i])
  }
}

spec fn is_called_for(record: Record, earlier: [Record]) -> Bool {
  (any other in earlier { has_need(other, record.number) }) or has_its_ends_in(record, earlier)
}

// Whether it's a relationship that has a member among the records at each of the ends that it
// needs.
spec fn has_its_ends_in(relationship: Record, records: [Record]) -> Bool {
  if not relationship.needs_every_end {
    return any part in relationship.parts {
      any number in members_of(part) { has_number(records, number) }
    }
  }

  (any part in relationship.parts { is_end(part) }) and every part in relationship.parts {
    match part {
      :text(_) | :need(_, _) => true
      :member(member) => member is some(number) and has_number(records, number)
      :members(numbers) => any number in numbers { has_number(records, number) }
    }
  }
}

// A record is firm unless it's in `hardware`. Those in `waiting` have yet to bring their
// relationships, and hardware waits a second time if it turns out to be firm.
type Kept {
  records: List<Record> = [],
  numbers: Set<Int> = Set(),
  hardware: Set<Int> = Set(),
  waiting: List<Int> = [],
}
  claim every number: Int { @numbers.has(number) == has_number(@records, number) }
  claim has_no_repeats(@records)
  claim every number in @hardware { @numbers.has(number) }
  claim every number in @waiting { @numbers.has(number) }

fn Kept.has(self, number: Int) -> Bool { @numbers.has(number) }

fn Kept.is_firm(self, number: Int) -> Bool { @has(number) and not @hardware.has(number) }

fn Kept.make_firm(edit self, number: Int) {
  proved require @has(number)
  claim @records == old @records and follows(self, old self)
  claim @numbers == old @numbers and every other: Int {
    @hardware.has(other) == ((old @hardware).has(other) and other != number)
  }

  claim @hardware.size + @waiting.size == old @hardware.size + old @waiting.size

  if @hardware.swap_remove(number) { @waiting.push(number) }
}

fn Kept.add(edit self, take record: Record) {
  proved require not @numbers.has(record.number)
  claim @records == old @records + [record] and follows(self, old self)
  claim identical(@hardware, old @hardware) and @waiting == old @waiting

  @numbers.add(record.number)
  @records.push(record)
}

fn Kept.add_needs(edit self, model: Model, record: Record) fails LiftError {
  proved require @records.has(record)
  claim extends(@records, old @records, model) and follows(self, old self)
  claim has_just_needs(self, old self, record)
  claim if succeeds { has_all_needs(self, record) }
  claim if fails { fails :dangling(_) }
  claim if fails {
    any to: Int { has_need(record, to) and model.start_of(to) is none }
  }

  for at, part in record.parts {
    invariant extends(@records, old @records, model) and follows(self, old self)
    invariant has_just_needs(self, old self, record)
    invariant every i in 0..at { is_met(self, record.parts[i]) }

    :need(to, standing) = part else continue
    prove has_need(record, to)
    if not @has(to) {
      needed = model.record(to) else fail :dangling(DanglingReference { from: record.number, to })
      proof extends_by_one(model, old @records, @records, needed)
      @add(needed)
      if standing is :hardware { @hardware.add(to) }
    } else if standing is :firm {
      @make_firm(to)
    }
  }
}

// One of a relationship's ends has a member in the lift, which was firm or else hardware.
data Reach { relationship: Int, position: Position, is_firm: Bool }

// Adds the relationships that come for one record, and for any hardware that has become firm.
fn Kept.add_all_relationships(
  edit self,
  model: Model,
  first: Int,
  edit reached_ends: Set<Reach>,
  pieces: ProofOnly<[Int]>,
) {
  proved require @has(first)
  proved require are_all_needed(model, pieces, self) and are_reached(model, reached_ends, self)
  claim extends(@records, old @records, model) and stays_firm(self, old self)
  claim are_all_needed(model, pieces, self) and are_reached(model, reached_ends, self)
  claim @waiting.is_empty() and is_settled(model, first, reached_ends, self)
  claim stay_settled(model, old reached_ends, old self, reached_ends, self)

  @waiting.push(first)
  proof all_stays(model, reached_ends, old self, reached_ends, self)
  while @waiting.pop() is some(target) {
    decreases @hardware.size + @waiting.size
    invariant extends(@records, old @records, model) and stays_firm(self, old self)
    invariant are_all_needed(model, pieces, self) and are_reached(model, reached_ends, self)
    invariant is_settled(model, first, reached_ends, self)
    invariant stay_settled(model, old reached_ends, old self, reached_ends, self)

    spec before = self
    spec ends_before = reached_ends
    @add_relationships(model, target, edit reached_ends, pieces)
    proof all_stays(model, ends_before, before, reached_ends, self)
    prove every number in old @numbers {
      if is_settled(model, number, old reached_ends, old self) {
        number == target or is_settled(model, number, ends_before, before)
      }
    }

    prove first == target or is_settled(model, first, ends_before, before)
    proof extends_twice(model, old @records, before.records, @records)
  }
}

// A relationship is only read when one of its ends is first reached by hardware, or by a firm
// record. Otherwise one with a long list that never qualifies would be read again for each member
// in the lift.
fn Kept.add_relationships(
  edit self,
  model: Model,
  target: Int,
  edit reached_ends: Set<Reach>,
  pieces: ProofOnly<[Int]>,
) {
  proved require @has(target)
  proved require are_all_needed(model, pieces, self) and are_reached(model, reached_ends, self)
  claim extends(@records, old @records, model) and follows(self, old self)
  claim every end in old reached_ends { reached_ends.has(end) }
  claim are_all_needed(model, pieces, self) and are_reached(model, reached_ends, self)
  claim is_settled(model, target, reached_ends, self)
  claim @hardware.size + @waiting.size == old @hardware.size + old @waiting.size

  is_target_firm = @is_firm(target)
  mentions = model.catalog.mentions.at(target)
  proof model.has_mentions_cataloged()
  for at, filed in mentions {
    invariant extends(@records, old @records, model) and follows(self, old self)
    invariant are_all_needed(model, pieces, self) and are_reached(model, reached_ends, self)
    invariant every i in 0..at {
      is_noted(mentions[i].item, is_target_firm, reached_ends, self)
    }

    mention = filed.item
    if @is_firm(mention.relationship) { continue }

    spec before = self
    spec ends_before = reached_ends
    reach = Reach {
      relationship: mention.relationship,
      position: mention.position,
      is_firm: is_target_firm,
    }

    if not reached_ends.add(reach) { continue }

    relationship = model.record(mention.relationship) else panic("a mention comes from a record")
    prove model.targets(reach.relationship, reach.position).has(target)
    prove has_number(@records, target) and (is_firm(self, target) or not is_target_firm)
    prove is_true(model, reach, self)
    spec record = relationship
    if @reaches_its_ends(relationship) and not @lacks_firm_member(relationship) {
      proof relationship_is_needed(model, pieces, self, relationship)
      if @has(relationship.number) {
        @make_firm(relationship.number)
      } else {
        proof extends_by_one(model, old @records, @records, relationship)
        @add(relationship)
      }
    }

    proof one_more_reached(model, ends_before, before, reached_ends, self, reach, record)
  }
}

// A joint between two beams has two ends, and so it's left out unless the lift has both.
fn Kept.reaches_its_ends(self, relationship: Record) -> Bool {
  claim result == has_its_ends_in(relationship, @records)

  if not relationship.needs_every_end { return relationship.members().any(number => @has(number)) }

  has_ends = relationship.parts.any(part => part is :member(_) | :members(_))
  has_ends and relationship.parts.all(part => match part {
    :text(_) | :need(_, _) => true
    :member(member) => member is some(number) and @has(number)
    :members(numbers) => numbers.any(number => @has(number))
  })
}

fn Kept.lacks_firm_member(self, relationship: Record) -> Bool {
  claim result == has_no_firm_member(relationship, self)

  relationship.needs_firm_member and not relationship.members().any(number => @is_firm(number))
}
