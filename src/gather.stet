// Decides which records a lift takes.

must only panic explicitly

import ./lift_error { DanglingReference, LiftError }
import ./model { Model }
import ./record { Record }
import ./rules { Position }

// Returns the pieces, all that they depend on, and the relationships that point at any of those,
// in the order that they were found. A relationship's members are never followed.
pub fn gather(model: Model, pieces: [Int]) -> List<Record> fails LiftError {
  var kept = Kept {}
  for piece in pieces {
    if not kept.has(piece) {
      kept.add(model.record(piece) else fail :unknown_record(piece))
    }
  }

  var done = 0, reached_ends = Set<(Int, Position)>()
  while done < kept.records.size {
    record = copy kept.records[done]
    kept.add_needs(model, record)
    kept.add_relationships(model, record.number, edit reached_ends)
    done += 1
  }

  kept.records
}

type Kept { records: List<Record> = [], numbers: Set<Int> = Set() }

fn Kept.has(self, number: Int) -> Bool { @numbers.has(number) }

fn Kept.add(edit self, take record: Record) {
  @numbers.add(record.number)
  @records.push(record)
}

fn Kept.add_needs(edit self, model: Model, record: Record) fails LiftError {
  for part in record.parts {
    if part is :need(to) and not @has(to) {
      @add(model.record(to) else fail :dangling(DanglingReference { from: record.number, to }))
    }
  }
}

// A relationship is only read when one of its ends is first reached. Otherwise one with a long list
// that never qualifies would be read again for each member in the lift.
fn Kept.add_relationships(
  edit self,
  model: Model,
  target: Int,
  edit reached_ends: Set<(Int, Position)>,
) {
  for mention in model.members.of(target) {
    if @has(mention.relationship) { continue }
    if not reached_ends.add((mention.relationship, mention.position)) { continue }

    relationship = model.record(mention.relationship) else panic("a mention comes from a record")
    if @reaches_every_end(relationship) { @add(relationship) }
  }
}

// A joint between two beams has two ends, and so it's left out unless the lift has both.
fn Kept.reaches_every_end(self, relationship: Record) -> Bool {
  relationship.parts.all(part => match part {
    :text(_) | :need(_) => true
    :member(member) => member is some(number) and @has(number)
    :members(numbers) => numbers.any(number => @has(number))
  })
}
