// What a condition's match means, and lemmas about searches.

part of search

spec fn is_match(model: Model, condition: Condition, found: Match) -> Bool {
  match found {
    :records(numbers) => is_in_order(numbers)
      and (every number: Int { numbers.has(number) == meets(model, condition, number) })
      and every number in numbers { model.start_of(number) is not none }
    :lost(lost) => is_lost(model, condition, lost)
  }
}

proof fn are_counted(model: Model, search: Search, found: [Int], counted: [Int]) {
  require is_in_order(counted)
  require every number: Int { found.has(number) == finds(model, search, number) }
  require every number in counted { Int.min_value() <= number <= Int.max_value() }
  require every number in found { Int.min_value() <= number <= Int.max_value() }
  require every number: Int {
    counted.has(number)
      == (found.has(number) and every other in found {
        if is_inside(model, number, other) { other == number }
      })
  }

  claim counted == counted_by(model, search)

  model.numbers_are_records()
  prove every number: Int { counted.has(number) == is_counted(model, search, number) }
  prove every number in counted { model.numbers().has(number) }
  prove is_in_order(counted_by(model, search))
  prove every number in counted { counted_by(model, search).has(number) }
  same_members_sorted(counted, counted_by(model, search), (a, b) => a < b)
}

proof fn sets_give(model: Model, wanted: Property, sets: [Int]) {
  require every set in sets {
    Int.min_value() <= set <= Int.max_value() and is_in_set(model, set, wanted)
  }

  require every set: Int {
    if is_in_set(model, set, wanted) { sets.has(set) }
  }

  claim every number: Int {
    every set in sets {
      if points_at(model, number, :gives, set) { gives(model, number, wanted) }
    }
  }

  claim every number: Int {
    if gives(model, number, wanted) {
      any set in sets { points_at(model, number, :gives, set) }
    }
  }
}
