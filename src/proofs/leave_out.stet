// Lemmas about what's left out.

part of leave_out

proof fn pieces_name_the_same(model: Model, without: [Name], pieces: [Piece]) {
  require pieces.size == without.size and every i, name in without {
    match name {
      :number(number) => pieces[i] == :number(number)
      :id(id) => pieces[i] is :id(same) and same == id
    }
  }

  claim every i, name in without {
    every number: Int {
      names(model, pieces[i], number) == is_name_of(model, name, number)
    }
  }

  claim every number: Int {
    is_named(model, pieces, number) == is_named_in(model, without, number)
  }
}

proof fn parts_are_inside(model: Model, whole: Int) {
  claim every outer: Int, part: Int {
    if is_inside(model, whole, outer) and is_part_of(model, part, whole) {
      is_inside(model, part, outer)
    }
  }
}

pub proof fn parts_are_left_out(model: Model, without: [Name]) {
  claim every whole: Int, part: Int {
    if is_left_out(model, without, whole) and is_part_of(model, part, whole) {
      is_left_out(model, without, part)
    }
  } by {
    parts_are_inside(model, whole)
  }
}

// How many links lead to a part that isn't among these, which shows that a walk ends.
spec fn links_outside(model: Model, numbers: Set<Int>) -> Int {
  claim result >= 0

  model.catalog.parts.all().count(link => not numbers.has(link.item))
}

proof fn one_fewer_outside(model: Model, before: Set<Int>, after: Set<Int>, link: Filed<Int>) {
  require model.catalog.parts.all().has(link) and not before.has(link.item)
  require every other: Int {
    after.has(other) == (before.has(other) or other == link.item)
  }

  claim links_outside(model, after) < links_outside(model, before)
}
