// Finds the records that meet a search's conditions.

must only panic explicitly

import ./catalog { Shortlist, follow }
import ./count { outermost }
import ./lift_error { DanglingReference, LiftError, Miscount, Refusal, RefusedSearch }
import ./model { Model }

// Each text is compared byte for byte with the model's, without its quotes or its type.
pub type Condition = mark(List<u8>) | property(Property)
pub data Property { name: List<u8>, value: List<u8> }

// It finds every record that meets all of its conditions. `expected` is how many of those aren't a
// part of another, or none to take all that there are.
pub data Search { expected: Int?, conditions: List<Condition> }

Condition is Shown {
  fn text(self) -> Text {
    match self {
      :mark(mark) => "mark '{mark.utf8_lossy()}'"
      :property(wanted) => "property '{wanted.name.utf8_lossy()}={wanted.value.utf8_lossy()}'"
    }
  }
}

Search is Shown {
  fn text(self) -> Text {
    conditions = @conditions.map(condition => "{condition}").join(" and ")
    count = if @expected is some(expected) { "{expected}" } else { "all" }
    "the search for {count}{if conditions.is_empty() { "" } else { " with {conditions}" }}"
  }
}

// The records that meet a condition, in order of their numbers, unless one of them is missing.
type Match = records(List<Int>) | lost(DanglingReference)

// A lift's searches share this, since they may all ask for something that most of the stadium has.
pub type Matches { by_condition: Map<Condition, Match> }

pub fn Matches.new(model: Model, conditions: [Condition]) -> Matches {
  shortlist = model.catalog.shortlist(conditions.filter_map(condition => {
    if condition is :property(property) { property } else { none }
  }))

  var by_condition = Map<Condition, Match>()
  for condition in conditions {
    if not by_condition.has(condition) {
      by_condition[condition] = match_of(model, shortlist, condition)
    }
  }

  Matches { by_condition }
}

// Returns every record that a search finds, in order of their numbers.
pub fn Matches.find(self, model: Model, search: Search) -> List<Int> fails LiftError {
  for condition in search.conditions {
    if @by_condition.get(condition) is some(:lost(lost)) {
      fail refused(search, :lost_member(lost))
    }
  }

  rarest = search.conditions.min_by(condition => @of(condition).size)
    else fail refused(search, :no_condition)

  var found = copy @of(rarest)
  for condition in search.conditions {
    others = @of(condition)
    found.retain(number => is_among(number, others))
  }

  if found.is_empty() { fail refused(search, :nothing_found) }
  if search.expected is some(expected) {
    counted = outermost(model, found)
    if counted.size != expected {
      first = first_in_model(model, counted)
      fail refused(search, :miscount(Miscount { expected, counted: counted.size, first }))
    }
  }

  found
}

fn first_in_model(model: Model, numbers: [Int]) -> List<Int> {
  var places = numbers.map(number => {
    (model.start_of(number) else panic("a search finds the model's records"), number)
  })

  places.sort_by_int(place => place.0)
  places.first_items(10).map(place => place.1)
}

fn Matches.of(self, condition: Condition) -> [Int] {
  some(:records(numbers)) = @by_condition.get(condition) else panic("the condition has records")
  numbers
}

fn is_among(number: Int, sorted: [Int]) -> Bool {
  sorted.get(sorted.partition_point(other => other < number)) == number
}

fn match_of(model: Model, shortlist: Shortlist, condition: Condition) -> Match {
  match condition {
    :mark(mark) => :records(model.catalog.marked(mark, model.text))
    :property(wanted) =>
      receivers_of(model, follow(model.catalog.givers, shortlist.sets_with(wanted, model.text)))
  }
}

// A member that's missing may be a piece of the lift, and nothing says what else it would meet.
fn receivers_of(model: Model, relationships: [Int]) -> Match {
  for from in relationships {
    for link in model.catalog.receivers.at(from) {
      if model.start_of(link.item) is none {
        return :lost(DanglingReference { from, to: link.item })
      }
    }
  }

  :records(follow(model.catalog.receivers, relationships))
}

fn refused(search: Search, reason: Refusal) -> LiftError {
  :search(RefusedSearch { search, reason })
}
