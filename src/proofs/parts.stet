// Lemmas about the walk from assemblies to their parts.

part of parts

proof fn parts_are_inside(model: Model, whole: Int) {
  claim every outer: Int, part: Int {
    if is_inside(model, whole, outer) and is_part_of(model, part, whole) {
      is_inside(model, part, outer)
    }
  }
}

proof fn insides_are_seen(model: Model, seen: Set<Int>) {
  require every whole in seen { has_parts_in(model, whole, seen) }
  claim every whole in seen {
    every number: Int {
      if is_inside(model, number, whole) { seen.has(number) }
    }
  }

  prove every whole in seen {
    every number: Int {
      if is_inside(model, number, whole) { seen.keys().has(number) }
    }
  }
}

// How many listings are of a part that isn't among these, which shows that the walk ends.
spec fn parts_outside(model: Model, numbers: Set<Int>) -> Int {
  claim result >= 0

  model.catalog.parts.all().count(link => not numbers.has(link.item.part))
}

proof fn one_fewer_outside(model: Model, before: Set<Int>, after: Set<Int>, link: Filed<Listing>) {
  require model.catalog.parts.all().has(link) and not before.has(link.item.part)
  require every other: Int {
    after.has(other) == (before.has(other) or other == link.item.part)
  }

  claim parts_outside(model, after) < parts_outside(model, before)
}
