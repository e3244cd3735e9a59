// Says which of the cases that matter a random lift has exercised.

import ../src/lift_error { LiftError }
import ../src/search { Search }
import ./models { File, Item, missing_number }
import ./plain { Answer, Request, ends_of, hardware_of }

pub type Topic = lifts | searches | leaving_out | marks_as_ids | hardware

pub table Case                   | topic: Topic {
  unknown_record                 | :lifts
  unknown_id                     | :lifts
  ambiguous_id                   | :lifts
  dangling                       | :lifts
  by_id                          | :lifts
  several_sections               | :lifts
  three_ends                     | :lifts
  two_of_three_ends              | :lifts
  one_of_any_ends                | :lifts
  trimmed                        | :lifts
  assembly                       | :lifts
  always                         | :lifts
  no_condition                   | :searches
  nothing_found                  | :searches
  wrong_count                    | :searches
  lost_member                    | :searches
  missing_property               | :searches
  by_mark                        | :searches
  by_property                    | :searches
  two_conditions                 | :searches
  parts_not_counted              | :searches
  left_out_but_comes             | :leaving_out
  left_out_but_needed            | :leaving_out
  left_out_all                   | :leaving_out
  left_out_none                  | :leaving_out
  left_out_a_part                | :leaving_out
  left_out_a_missing_part        | :leaving_out
  left_out_with_its_assembly     | :leaving_out
  left_out_of_a_search           | :leaving_out
  mark_as_id                     | :marks_as_ids
  mark_as_id_with_some_left_out  | :marks_as_ids
  relationship_as_hardware       | :hardware
  firm_record_listed_as_hardware | :hardware
  assembly_of_hardware_comes     | :hardware
  assembly_of_hardware_stays_out | :hardware
  joint_of_hardware_comes        | :hardware
  joint_of_hardware_stays_out    | :hardware
}

pub fn case_of_error(error: LiftError, request: Request) -> Case {
  match error {
    :unknown_record(_) => :unknown_record
    :unknown_id(_) => :unknown_id
    :ambiguous_id(_) => :ambiguous_id
    :id_or_mark(_) if request.without.is_empty() => :mark_as_id
    :id_or_mark(_) => :mark_as_id_with_some_left_out
    :dangling(_) => :dangling
    :still_needed(needed) if needed.by is none => :left_out_but_comes
    :still_needed(_) => :left_out_but_needed
    :search(refused) => match refused.reason {
      :no_condition => :no_condition
      :nothing_found => :nothing_found
      :miscount(_) => :wrong_count
      :lost_member(_) => :lost_member
      :gap(_) => :missing_property
    }
  }
}

// For a lift that isn't refused.
pub fn cases_of_lift(file: File, request: Request, answer: Answer) -> List<Case> {
  var seen = cases_of_leaving_out(request, answer)
  for at, piece in request.pieces {
    if piece is :id(_) { seen.push(:by_id) }
    if piece is :search(search) { seen.append(cases_of_search(search, answer.named[at])) }
  }

  if file.sections.count(section => section.items.any(item => answer.lift.has(item.number))) > 1 {
    seen.push(:several_sections)
  }

  seen + file.items().flat_map(item => cases_of_record(item, answer))
}

fn cases_of_leaving_out(request: Request, answer: Answer) -> List<Case> {
  Answer { named, named_out, left_out, asked_for, chosen, .. } = answer
  var seen = List<Case>()
  if chosen.is_empty() { seen.push(:left_out_all) }
  if not request.without.is_empty() and chosen == asked_for { seen.push(:left_out_none) }
  if asked_for.has(missing_number) { seen.push(:left_out_a_missing_part) }
  if chosen.is_empty() { return seen }

  for number in asked_for.intersection(left_out) {
    if not named.flatten().has(number) { seen.push(:left_out_a_part) }
    if not named_out.has(number) { seen.push(:left_out_with_its_assembly) }
    if request.pieces.last() is some(:search(_)) and named[named.size - 1].has(number) {
      seen.push(:left_out_of_a_search)
    }
  }

  seen
}

fn cases_of_search(search: Search, found: [Int]) -> List<Case> {
  var seen = List<Case>()
  if search.conditions.any(one => one is :mark(_)) { seen.push(:by_mark) }
  if search.conditions.any(one => one is :property(_)) { seen.push(:by_property) }
  if Set.of(search.conditions).size > 1 { seen.push(:two_conditions) }
  if search.expected is some(count) and count < found.size { seen.push(:parts_not_counted) }
  seen
}

fn cases_of_record(item: Item, answer: Answer) -> List<Case> {
  Answer { named, lift, hardware, .. } = answer
  ends = ends_of(item)
  reached = ends.count(end => end.any(number => lift.has(number)))
  comes = lift.has(item.number)

  var seen = List<Case>()
  if ends.size == 3 and reached == 3 { seen.push(:three_ends) }
  if ends.size == 3 and reached == 2 and not comes { seen.push(:two_of_three_ends) }
  if not item.needs_every_end and reached == 1 { seen.push(:one_of_any_ends) }
  if comes and not ends.flatten().all(number => lift.has(number)) { seen.push(:trimmed) }
  if item.whole is some(whole) and named.flatten().has(whole) { seen.push(:assembly) }
  if item.always_comes and not named.flatten().has(item.number) { seen.push(:always) }
  if hardware.has(item.number) and reached > 0 { seen.push(:relationship_as_hardware) }
  if comes and hardware_of(item).any(number => not hardware.has(number)) {
    seen.push(:firm_record_listed_as_hardware)
  }

  if reached == ends.size and ends.flatten().any(number => hardware.has(number)) {
    if item.entity is :parts | :splice {
      seen.push(if comes { :assembly_of_hardware_comes } else { :assembly_of_hardware_stays_out })
    } else if item.entity is :fixed {
      seen.push(if comes { :joint_of_hardware_comes } else { :joint_of_hardware_stays_out })
    }
  }

  seen
}
