// Looks for a set that a relationship gives, or a property of such a set, that the model lacks. A
// search for all could miss a piece because of such a gap.

must only panic explicitly

import ./catalog { Catalog, has_link }
import ./lift_error { DanglingReference }
import ./places { Places }

// Numbers can go up to 2^63, so `taken_numbers` covers only this many for each record. That's all
// of a model that skips up to three numbers in four, for a quarter of the memory that its places
// take. A higher number is searched for, so this only affects speed.
const numbers_per_record = 4

// This is done once for a model, since it would take a search many times longer than the rest of
// its work.
pub fn find_gap(catalog: Catalog, places: Places) -> DanglingReference? {
  claim is_gap_of(catalog, places, result)

  is_taken = taken_numbers(places)
  for link in catalog.givers.by_key {
    if not is_placed(places, is_taken, link.key) {
      return DanglingReference { from: link.item, to: link.key }
    }
  }

  for link in catalog.sets {
    if not is_placed(places, is_taken, link.key) and catalog.givers.at(link.item) is [giver, ..] {
      prove has_link(catalog.givers.all(), link.item, giver.item)
      return DanglingReference { from: link.item, to: link.key }
    }
  }

  none
}

// Says which of the lower numbers are a record's. Searching `places` for each property instead
// could make parsing a quarter slower.
fn taken_numbers(places: Places) -> List<Bool> {
  claim are_taken(places, result)

  var is_taken = List.filled(numbers_per_record * places.all.size, false)
  for place in places.all {
    if 0 <= place.number < is_taken.size { is_taken[place.number] = true }
  }

  is_taken
}

fn is_placed(places: Places, is_taken: [Bool], number: Int) -> Bool {
  proved require are_taken(places, is_taken)
  claim result == places.has(number)

  is_taken.get(number) == true or places.start_of(number) is not none
}

spec fn are_taken(places: Places, is_taken: [Bool]) -> Bool {
  every number in 0..is_taken.size {
    if is_taken[number] { places.has(number) }
  }
}

spec fn is_given(catalog: Catalog, set: Int) -> Bool {
  any giver: Int { has_link(catalog.givers.all(), set, giver) }
}

// Whether it's one of the catalog's gaps, or else is none and there are none.
pub spec fn is_gap_of(catalog: Catalog, places: Places, gap: DanglingReference?) -> Bool {
  opaque

  if gap is some(found) { return has_gap(catalog, places, found.from, found.to) }
  every from: Int, to: Int { not has_gap(catalog, places, from, to) }
}

pub spec fn has_gap(catalog: Catalog, places: Places, from: Int, to: Int) -> Bool {
  not places.has(to)
    and (has_link(catalog.givers.all(), to, from)
      or (has_link(catalog.sets, to, from) and is_given(catalog, from)))
}
