// Finds the records that meet a search's conditions.

must only panic explicitly

part proofs/search

import ./catalog { Shortlist, linked_from, has_link, is_in_order }
import ./count { outermost }
import ./lift_error { DanglingReference, LiftError, Miscount, Refusal, RefusedSearch }
import ./meaning {
  counted_by, finds, gives, is_counted, is_in_set, is_inside, is_lost, is_refused, is_why_refused,
  meets, points_at,
}
import ./model { Model }

// Each text is compared byte for byte with the model's, without its quotes or its type.
pub type Condition = mark(List<u8>) | property(Property)
pub data Property { name: List<u8>, value: List<u8> }

// It finds every record that meets all of its conditions. `expected` is how many of those aren't a
// part of another, or none to take all that there are.
pub data Search { expected: Int?, conditions: List<Condition> }

Condition is Shown {
  fn text(self) -> Text {
    match self {
      :mark(mark) => "mark '{mark.utf8_lossy()}'"
      :property(wanted) => "property '{wanted.name.utf8_lossy()}={wanted.value.utf8_lossy()}'"
    }
  }
}

Search is Shown {
  fn text(self) -> Text {
    conditions = @conditions.map(condition => "{condition}").join(" and ")
    count = if @expected is some(expected) { "{expected}" } else { "all" }
    "the search for {count}{if conditions.is_empty() { "" } else { " with {conditions}" }}"
  }
}

// The records that meet a condition, in order of their numbers, unless one of them is missing.
type Match = records(List<Int>) | lost(DanglingReference)

// A lift's searches share this, since they may all ask for something that most of the stadium has.
pub type Matches { by_condition: Map<Condition, Match> }

pub fn Matches.new(model: Model, conditions: [Condition]) -> Matches {
  claim every condition in conditions { result.knows(model, condition) }

  shortlist = model.catalog.shortlist(
    conditions.filter_map(condition => {
      if condition is :property(property) { property } else { none }
    }),
    proof_only(model.text[..]),
  )

  var by_condition = Map<Condition, Match>()
  for condition in conditions {
    invariant every key, found in by_condition { is_match(model, key, found) }

    if not by_condition.has(condition) {
      by_condition[condition] = match_of(model, shortlist, condition)
    }
  }

  Matches { by_condition }
}

pub spec fn Matches.knows(self, model: Model, condition: Condition) -> Bool {
  @by_condition.get(condition) is some(found) and is_match(model, condition, found)
}

// Returns every record that a search finds, in order of their numbers.
pub fn Matches.find(self, model: Model, search: Search) -> List<Int> fails LiftError {
  proved require every condition in search.conditions { @knows(model, condition) }
  claim never panics
  claim fails == is_refused(model, search)
  claim if fails { fails :search(_) }
  claim if fails :search(refusal) {
    refusal.search == search and is_why_refused(model, search, refusal.reason)
  }

  claim if succeeds {
    not result.is_empty()
      and every number: Int { result.has(number) == finds(model, search, number) }
  }

  // What's missing may be just the property that's wanted, and only a count would show that.
  proof model.has_gap_noted()
  if model.gap is some(gap)
      and search.expected is none
      and search.conditions.any(condition => condition is :property(_)) {
    fail refused(search, :gap(gap))
  }

  for at, condition in search.conditions {
    invariant every i in 0..at { @by_condition.get(search.conditions[i]) is some(:records(_)) }

    if @by_condition.get(condition) is some(:lost(lost)) {
      fail refused(search, :lost_member(lost))
    }
  }

  rarest = search.conditions.min_by(condition => @of(condition).size)
    else fail refused(search, :no_condition)

  var found = copy @of(rarest)
  for at, condition in search.conditions {
    invariant is_in_order(found)
    invariant every number: Int {
      found.has(number)
        == (meets(model, rarest, number)
          and every i in 0..at { meets(model, search.conditions[i], number) })
    }

    others = @of(condition)
    found.retain(number => is_among(number, others))
  }

  prove every number: Int { found.has(number) == finds(model, search, number) }
  prove if found.size > 0 { finds(model, search, found[0]) }
  prove every condition in search.conditions {
    every number: Int {
      if meets(model, condition, number) { model.start_of(number) is not none }
    }
  }

  if found.is_empty() { fail refused(search, :nothing_found) }
  if search.expected is some(expected) {
    counted = outermost(model, found)
    proof are_counted(model, search, found, counted)
    if counted.size != expected {
      first = first_in_model(model, counted)
      fail refused(search, :miscount(Miscount { expected, counted: counted.size, first }))
    }
  }

  found
}

fn first_in_model(model: Model, numbers: [Int]) -> List<Int> {
  proved require every number in numbers { model.start_of(number) is not none }
  claim never panics

  var places = numbers.map(number => {
    (model.start_of(number) else panic("a search finds the model's records"), number)
  })

  places.sort_by_int(place => place.0)
  places.first_items(10).map(place => place.1)
}

fn Matches.of(self, condition: Condition) -> [Int] {
  some(:records(numbers)) = @by_condition.get(condition) else panic("the condition has records")
  numbers
}

fn is_among(number: Int, sorted: [Int]) -> Bool {
  claim if is_in_order(sorted) { result == sorted.has(number) }

  sorted.get(sorted.partition_point(other => other < number)) == number
}

fn match_of(model: Model, shortlist: Shortlist, condition: Condition) -> Match {
  proved require if condition is :property(wanted) {
    shortlist.covers(model.catalog, wanted, model.text)
  }

  claim is_match(model, condition, result)

  match condition {
    :mark(mark) => :records(model.catalog.marked(mark, model.text))
    :property(wanted) =>
      receivers_of(model, givers_of(model, shortlist, wanted), proof_only(wanted))
  }
}

fn givers_of(model: Model, shortlist: Shortlist, wanted: Property) -> List<Int> {
  proved require shortlist.covers(model.catalog, wanted, model.text)
  claim every number: Int { result.has(number) == gives(model, number, wanted) }

  sets = shortlist.sets_with(wanted, model.text, proof_only(model.catalog))
  prove every set: Int { sets.has(set) == is_in_set(model, set, wanted) } by {
    model.has_properties_cataloged()
  }

  proof sets_give(model, wanted, sets)
  proof model.has_givers_cataloged()

  linked_from(model.catalog.givers, sets)
}

// A member that's missing may be a piece of the lift, and nothing says what else it would meet.
fn receivers_of(model: Model, givers: [Int], wanted: ProofOnly<Property>) -> Match {
  proved require every number: Int { givers.has(number) == gives(model, number, wanted) }
  claim is_match(model, :property(wanted), result)

  proof model.has_receivers_cataloged()
  for at, from in givers {
    invariant every i in 0..at {
      every to: Int {
        if has_link(model.catalog.receivers.all(), givers[i], to) { model.start_of(to) is not none }
      }
    }

    for link in model.catalog.receivers.at(from) {
      if model.start_of(link.item) is none {
        return :lost(DanglingReference { from, to: link.item })
      }
    }
  }

  :records(linked_from(model.catalog.receivers, givers))
}

fn refused(search: Search, reason: Refusal) -> LiftError {
  :search(RefusedSearch { search, reason })
}
