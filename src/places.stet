// Finds a record in the model's text by its number.

must only panic explicitly

import ./model_error { DuplicateRecord, ModelError }
import ./reader { line_at }

// Where in the text a record starts.
pub data Place { number: Int, start: Size }

pub type Places { pub readonly all: List<Place> }
  claim @all.strictly_sorted((a, b) => a.number < b.number)

// Refuses a number that two records have. The text is only for the error's line.
pub fn Places.new(take all: List<Place>, text: [u8]) -> Places fails ModelError {
  proved require every place in all { place.start <= text.size }
  claim if succeeds { is_permutation(result.all, old all) }

  all.sort_by_int(place => place.number)
  for i in 1..all.size {
    Place { number, start } = all[i]
    if number == all[i - 1].number {
      fail :duplicate(DuplicateRecord { number, line: line_at(text, start) })
    }
  }

  Places { all }
}

pub fn Places.start_of(self, number: Int) -> Size? {
  claim every start: Size { (result == start) == @all.has(Place { number, start }) }

  place = try @all.get(@all.partition_point(place => place.number < number))
  if place.number == number { place.start } else { none }
}

pub spec fn Places.has(self, number: Int) -> Bool {
  any place in @all { place.number == number }
}
