// Decides which records a lift takes. `Kept.calls_for` says when a relationship comes, and
// `Kept.visit` what each record brings, as hardware and once it's firm.

must only panic explicitly

part proofs/gather

import ./catalog { Mention }
import ./index { Filed }
import ./lift_error { DanglingReference, LiftError }
import ./meaning { comes_for, includes, is_closed, points_at, points_into }
import ./model { Model }
import ./record {
  Part, Record, Standing, has_need, has_no_repeats, has_number, is_end, is_self_contained,
  members_of, numbers_in,
}
import ./rules { Position }

// Returns the pieces, all that they depend on, and the relationships that come for any of those,
// in the order that they were found. A relationship's members are never followed.
pub fn gather(model: Model, pieces: [Int]) -> List<Record> fails LiftError {
  proved require every piece in pieces { model.start_of(piece) is not none }
  claim if fails { fails :dangling(_) }
  claim if succeeds {
    every piece in pieces { has_number(result, piece) }
  }

  claim if succeeds { is_self_contained(result) and has_no_repeats(result) }
  claim if succeeds {
    every record in result { model.record(record.number) == record }
  }

  claim if succeeds { all_belong(result, pieces) }
  claim if succeeds {
    any firm: List<Int> { is_least(model, pieces, numbers_in(result), firm) }
  }

  claim if fails {
    any number: Int {
      is_needed(model, pieces, number) and model.start_of(number) is none
    }
  }

  // The harm: a beam that wasn't chosen never comes just because a relationship lists it.
  claim if succeeds {
    every record in result {
      pieces.has(record.number)
        or (any part in record.parts { is_end(part) })
        or any other in result { has_need(other, record.number) }
    }
  }

  var kept = Kept {}
  for piece in pieces {
    invariant kept.hardware.is_empty() and kept.reached.is_empty()
    invariant every i in 0..kept.records.size { kept.queue.has(:new(i)) }

    if not kept.has(piece) {
      kept.add(model.record(piece) else panic("each piece has been found"), :firm)
    }
  }

  prove every piece in pieces { has_number(kept.records, piece) }
  prove every piece in pieces { is_firm(kept, piece) }
  proof none_are_reached(model, kept)
  proof pieces_are_needed(model, pieces, kept)
  proof model.has_room_for(kept.records)
  while kept.queue.pop_front() is some(visit) {
    decreases 2 * model.record_count() + work_left(kept)
    invariant kept.records.size <= model.record_count()
    invariant every piece in pieces { is_firm(kept, piece) }
    invariant every i in 0..kept.records.size { is_tended(model, kept, i) }

    // Records are only added at the end, so the earlier ones keep their reasons.
    invariant all_belong(kept.records, pieces) and are_read(model, kept.records)
    invariant are_all_needed(model, pieces, kept) and are_reached(model, kept)

    spec before = kept
    prove every i in 0..kept.records.size { is_tended_but_for(model, kept, i, visit) }
    kept.visit(model, visit, proof_only(pieces))
    prove stays_firm(kept, before) and every piece in pieces { is_firm(before, piece) }
    proof one_more_visited(model, before, kept, visit)
    proof model.has_room_for(kept.records)
  }

  proof all_done_is_closed(model, pieces, kept)
  kept.records
}

// A lift that's being gathered. Each of its records is firm, unless it's in `hardware`.
type Kept {
  records: List<Record> = [],
  numbers: Set<Int> = Set(),
  hardware: Set<Int> = Set(),
  reached: Set<Reach> = Set(),
  queue: Deque<Visit> = Deque(),
}
  claim every number: Int { @numbers.has(number) == has_number(@records, number) }
  claim has_no_repeats(@records)
  claim every number in @hardware { @numbers.has(number) }
  claim every visit: Visit {
    if @queue.has(visit) { can_visit(@records, visit) }
  }

// One of a relationship's ends has a member in the lift, which was firm or else hardware.
data Reach { relationship: Int, position: Position, is_firm: Bool }

// `new` holds a position in `records`, and `made_firm` a record's number.
type Visit = new(Size) | made_firm(Int)

fn Kept.has(self, number: Int) -> Bool { @numbers.has(number) }

fn Kept.is_firm(self, number: Int) -> Bool { @has(number) and not @hardware.has(number) }

// Each record is visited once, to bring what it needs and its relationships. Hardware that turns
// out to be firm is visited again, for the relationships that it wasn't enough to bring.
fn Kept.visit(edit self, model: Model, visit: Visit, pieces: ProofOnly<[Int]>) fails LiftError {
  proved require can_visit(@records, visit) and are_read(model, @records)
  proved require are_all_needed(model, pieces, self) and are_reached(model, self)
  claim if succeeds {
    extends(@records, old @records, model) and has_grown(self, old self)
  }

  claim if succeeds {
    are_all_needed(model, pieces, self) and are_reached(model, self)
  }

  claim if succeeds { is_visited(model, self, visit) }
  claim if fails { fails :dangling(_) }
  claim if fails {
    any number: Int {
      is_needed(model, pieces, number) and model.start_of(number) is none
    }
  }

  match visit {
    :new(at) => {
      record = copy @records[at]
      prove has_number(@records, record.number)
      proof needs_are_needed(model, pieces, record)
      @add_needs(model, record)
      proof all_stays(model, old self, self)
      prove are_all_needed(model, pieces, self)

      @add_relationships(model, record.number, pieces)
    }
    :made_firm(number) => @add_relationships(model, number, pieces)
  }
}

// A relationship comes once the lift reaches its ends. One that has `whole` or `hardware` also
// needs a member that's firm.
fn Kept.calls_for(self, relationship: Record) -> Bool {
  claim result
    == (has_its_ends_in(relationship, @records) and not has_no_firm_member(relationship, self))

  @reaches_its_ends(relationship)
    and (not relationship.needs_firm_member
      or relationship.members().any(number => @is_firm(number)))
}

// A joint between two beams has two ends, and so it's left out unless the lift has both.
fn Kept.reaches_its_ends(self, relationship: Record) -> Bool {
  claim result == has_its_ends_in(relationship, @records)

  if not relationship.needs_every_end { return relationship.members().any(number => @has(number)) }

  has_ends = relationship.parts.any(part => part is :member(_) | :members(_))
  has_ends and relationship.parts.all(part => match part {
    :text(_) | :need(_, _) => true
    :member(member) => member is some(number) and @has(number)
    :members(numbers) => numbers.any(number => @has(number))
  })
}

fn Kept.add(edit self, take record: Record, standing: Standing) {
  proved require not @has(record.number)
  claim @records == old @records + [record] and has_grown(self, old self)
  claim identical(@reached, old @reached) and every number: Int {
    @hardware.has(number)
      == ((old @hardware).has(number) or (number == record.number and standing is :hardware))
  }

  if standing is :hardware { @hardware.add(record.number) }
  @queue.push_back(:new(@records.size))
  @numbers.add(record.number)
  @records.push(record)
}

// Hardware stops being hardware as soon as anything else calls for it. Its second visit goes ahead
// of the new records' first, and that order decides which fault a lift's error names.
fn Kept.make_firm(edit self, number: Int) {
  proved require @has(number)
  claim @records == old @records and has_grown(self, old self)
  claim identical(@reached, old @reached) and every other: Int {
    @hardware.has(other) == ((old @hardware).has(other) and other != number)
  }

  if @hardware.swap_remove(number) { @queue.push_front(:made_firm(number)) }
}

fn Kept.add_needs(edit self, model: Model, record: Record) fails LiftError {
  proved require @records.has(record)
  claim extends(@records, old @records, model) and has_grown(self, old self)
  claim has_just_needs(self, old self, record) and identical(@reached, old @reached)
  claim if succeeds { has_all_needs(self, record) }
  claim if fails { fails :dangling(_) }
  claim if fails {
    any to: Int { has_need(record, to) and model.start_of(to) is none }
  }

  for at, part in record.parts {
    invariant extends(@records, old @records, model) and has_grown(self, old self)
    invariant every i in 0..at { is_met(self, record.parts[i]) }

    :need(to, standing) = part else continue
    prove has_need(record, to)
    if not @has(to) {
      needed = model.record(to) else fail :dangling(DanglingReference { from: record.number, to })
      proof extends_by_one(model, old @records, @records, needed)
      @add(needed, standing)
    } else if standing is :firm {
      @make_firm(to)
    }
  }
}

// Adds the relationships that point at a record, if the lift now calls for them. One is only read
// when an end is first reached by hardware, or by a firm record. Otherwise one with a long list
// that never qualifies would be read again for each member in the lift.
fn Kept.add_relationships(edit self, model: Model, target: Int, pieces: ProofOnly<[Int]>) {
  proved require @has(target)
  proved require are_all_needed(model, pieces, self) and are_reached(model, self)
  claim extends(@records, old @records, model) and has_grown(self, old self)
  claim are_all_needed(model, pieces, self) and are_reached(model, self)
  claim is_settled(model, target, self)

  is_target_firm = @is_firm(target)
  mentions = model.catalog.mentions.at(target)
  proof model.has_mentions_cataloged()
  for at, filed in mentions {
    invariant extends(@records, old @records, model) and has_grown(self, old self)
    invariant are_all_needed(model, pieces, self) and are_reached(model, self)
    invariant every i in 0..at { is_noted(mentions[i].item, is_target_firm, self) }

    Mention { relationship: number, position } = filed.item
    if @is_firm(number) { continue }

    spec before = self
    reach = Reach { relationship: number, position, is_firm: is_target_firm }
    if not @reached.add(reach) { continue }

    prove model.targets(number, position).has(target)
    relationship = model.record(number) else panic("a mention comes from a record")
    prove has_number(@records, target) and (is_firm(self, target) or not is_target_firm)
    prove is_true(model, reach, before)
    spec record = relationship
    if @calls_for(relationship) {
      proof relationship_is_needed(model, pieces, self, relationship)
      if @has(number) {
        @make_firm(number)
      } else {
        proof extends_by_one(model, old @records, @records, relationship)
        @add(relationship, :firm)
      }
    }

    proof one_more_reached(model, before, self, reach, record)
  }
}

// Whether no lift in which the pieces are firm can be closed without this record.
pub spec fn is_needed(model: Model, pieces: [Int], number: Int) -> Bool {
  opaque

  every all: List<Int>, firm: List<Int> {
    if includes(firm, pieces) and is_closed(model, all, firm) { all.has(number) }
  }
}

// The same, if it can't be closed with this record as hardware either.
spec fn is_firmly_needed(model: Model, pieces: [Int], number: Int) -> Bool {
  opaque

  every all: List<Int>, firm: List<Int> {
    if includes(firm, pieces) and is_closed(model, all, firm) { firm.has(number) }
  }
}

// Whether the records are closed, and none of them could be done without or be hardware instead.
pub spec fn is_least(model: Model, pieces: [Int], numbers: [Int], firm: [Int]) -> Bool {
  includes(firm, pieces)
    and is_closed(model, numbers, firm)
    and max(numbers.size, firm.size) <= Size.max_items()
    and (every number in numbers {
      Int.min_value() <= number <= Int.max_value() and is_needed(model, pieces, number)
    })
    and every number in firm { is_firmly_needed(model, pieces, number) }
}

// Each record is a piece, or is called for by those before it. So none can justify itself.
spec fn all_belong(records: [Record], pieces: [Int]) -> Bool {
  every i in 0..records.size {
    pieces.has(records[i].number) or is_called_for(records[i], records[..i])
  }
}

spec fn is_called_for(record: Record, earlier: [Record]) -> Bool {
  (any other in earlier { has_need(other, record.number) }) or has_its_ends_in(record, earlier)
}

// Whether it's a relationship that has a member among the records at each of the ends that it
// needs.
spec fn has_its_ends_in(relationship: Record, records: [Record]) -> Bool {
  if not relationship.needs_every_end {
    return any part in relationship.parts {
      any number in members_of(part) { has_number(records, number) }
    }
  }

  (any part in relationship.parts { is_end(part) }) and every part in relationship.parts {
    match part {
      :text(_) | :need(_, _) => true
      :member(member) => member is some(number) and has_number(records, number)
      :members(numbers) => any number in numbers { has_number(records, number) }
    }
  }
}
