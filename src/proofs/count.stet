// What holds while holders are passed from assemblies to their parts.

part of count

spec fn joined(known: Holder?, holder: Holder) -> Holder {
  if known is none or known == holder { holder } else { :several }
}

spec fn allows(known: Holder?, holder: Holder) -> Bool { known == holder or known == :several }

// Each record is inside the found records that its holder says.
spec fn are_true(model: Model, found: [Int], holders: Map<Int, Holder>) -> Bool {
  every number: Int {
    if holders.get(number) is some(holder) { is_true(model, found, number, holder) }
  }
}

spec fn is_true(model: Model, found: [Int], number: Int, holder: Holder) -> Bool {
  match holder {
    :one(whole) => found.has(whole) and is_inside(model, number, whole)
    :several => any first in found {
      any second in found {
        first != second and is_inside(model, number, first) and is_inside(model, number, second)
      }
    }
  }
}

spec fn are_started(found: [Int], holders: Map<Int, Holder>) -> Bool {
  every number in found { allows(holders.get(number), :one(number)) }
}

spec fn is_passed_on(model: Model, holders: Map<Int, Holder>, whole: Int) -> Bool {
  holder = holders.get(whole) else return true
  every part: Int {
    if is_part_of(model, part, whole) { allows(holders.get(part), holder) }
  }
}

// `after` is `before`, with one assembly's holder passed to its parts.
spec fn are_passed(
  model: Model,
  whole: Int,
  before: Map<Int, Holder>,
  after: Map<Int, Holder>,
) -> Bool {
  before.get(whole) is some(holder) and every number: Int {
    known = before.get(number)
    after.get(number)
      == if is_part_of(model, number, whole) { some(joined(known, holder)) } else { known }
  }
}

proof fn stay_true(
  model: Model,
  found: [Int],
  whole: Int,
  before: Map<Int, Holder>,
  after: Map<Int, Holder>,
) {
  require are_true(model, found, before) and are_passed(model, whole, before, after)
  claim are_true(model, found, after)

  prove every outer in found {
    every part: Int {
      if is_inside(model, whole, outer) and is_part_of(model, part, whole) {
        is_inside(model, part, outer)
      }
    }
  }
}

// The records that allow a holder have their parts among them, so they're all that's inside it.
proof fn reaches_all_inside(model: Model, holders: Map<Int, Holder>, whole: Int) {
  require allows(holders.get(whole), :one(whole))
  require every number: Int { is_passed_on(model, holders, number) }
  claim every number: Int {
    if is_inside(model, number, whole) { allows(holders.get(number), :one(whole)) }
  }

  reached = holders.keys().filter(number => allows(holders.get(number), :one(whole)))
  prove every number: Int {
    reached.has(number) == allows(holders.get(number), :one(whole))
  }

  prove reached.has(whole) and has_its_parts(model, reached)
}

// No more changes of holder can be left than this.
spec fn room(model: Model, holders: Map<Int, Holder>) -> Int {
  claim result >= 0

  model.catalog.parts.all().sum(link => changes_left(holders.get(link.item.part)))
}

spec fn changes_left(known: Holder?) -> Int {
  match known {
    none => 2
    some(:one(_)) => 1
    some(:several) => 0
  }
}

proof fn leaves_less_room(
  model: Model,
  before: Map<Int, Holder>,
  after: Map<Int, Holder>,
  link: Filed<Listing>,
) {
  require model.catalog.parts.all().has(link)
  require changes_left(after.get(link.item.part)) < changes_left(before.get(link.item.part))
  require every other: Int {
    other == link.item.part or after.get(other) == before.get(other)
  }

  claim room(model, after) < room(model, before)
}
