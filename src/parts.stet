// Walks from assemblies down to their parts, for choosing them and for leaving them out.

must only panic explicitly

part proofs/parts

import ./catalog { Listing, has_part }
import ./index { Filed }
import ./meaning { has_its_parts, is_inside, is_part_of }
import ./model { Model }

// Adds these records to `seen`, with their parts at any depth, even those that the model lacks.
// Returns where each new part was listed, in the order that they were found.
pub fn add_with_parts(model: Model, wholes: [Int], edit seen: Set<Int>) -> List<Listing> {
  proved require every whole in seen { has_parts_in(model, whole, seen) }
  claim every whole in seen { has_parts_in(model, whole, seen) }
  claim every number: Int {
    seen.has(number)
      == ((old seen).has(number) or any whole in wholes { is_inside(model, number, whole) })
  }

  claim every number in seen {
    (old seen).has(number) or wholes.has(number) or is_listed(result, number)
  }

  claim every listing in result { is_new_part(model, listing.part, old seen, seen) }

  var waiting = List<Int>(), found = List<Listing>()
  for at, whole in wholes {
    invariant every number: Int {
      seen.has(number) == ((old seen).has(number) or wholes[..at].has(number))
    }

    invariant every number: Int {
      waiting.has(number) == (seen.has(number) and not (old seen).has(number))
    }

    if seen.add(whole) { waiting.push(whole) }
  }

  while waiting.pop() is some(whole) {
    decreases parts_outside(model, seen) + waiting.size
    invariant every first in wholes { seen.has(first) }
    invariant every number in old seen { seen.has(number) }
    invariant every number in seen {
      (old seen).has(number) or any first in wholes { is_inside(model, number, first) }
    }

    invariant every number in seen {
      (old seen).has(number) or wholes.has(number) or is_listed(found, number)
    }

    invariant every listing in found { is_new_part(model, listing.part, old seen, seen) }
    invariant every number in waiting { seen.has(number) and not (old seen).has(number) }
    invariant every number in seen { waiting.has(number) or has_parts_in(model, number, seen) }

    proof parts_are_inside(model, whole)
    add_own_parts(model, whole, edit seen, edit waiting, edit found)
  }

  proof insides_are_seen(model, seen)
  found
}

// Adds an assembly's own parts, and queues those that are new.
fn add_own_parts(
  model: Model,
  whole: Int,
  edit seen: Set<Int>,
  edit waiting: List<Int>,
  edit found: List<Listing>,
) {
  claim every number: Int {
    seen.has(number) == ((old seen).has(number) or is_part_of(model, number, whole))
  }

  claim every number: Int {
    is_new = seen.has(number) and not (old seen).has(number)
    waiting.has(number) == ((old waiting).has(number) or is_new)
      and is_listed(found, number) == (is_listed(old found, number) or is_new)
  }

  claim parts_outside(model, seen) + waiting.size
    <= parts_outside(model, old seen) + old waiting.size

  proof model.has_parts_cataloged()
  links = model.catalog.parts.at(whole)
  for at, link in links {
    invariant every number: Int {
      seen.has(number) == ((old seen).has(number) or has_part(links[..at], whole, number))
    }

    spec before = seen
    if seen.add(link.item.part) {
      proof one_fewer_outside(model, before, seen, link)
      waiting.push(link.item.part)
      found.push(link.item)
    }
  }

  prove every number: Int {
    has_part(links, whole, number) == is_part_of(model, number, whole)
  }
}

pub spec fn has_parts_in(model: Model, whole: Int, numbers: Set<Int>) -> Bool {
  every part: Int {
    if is_part_of(model, part, whole) { numbers.has(part) }
  }
}

pub spec fn is_listed(listings: [Listing], part: Int) -> Bool {
  any listing in listings { listing.part == part }
}

// Whether a record is new, and is a part of another that's new.
pub spec fn is_new_part(model: Model, part: Int, before: Set<Int>, after: Set<Int>) -> Bool {
  after.has(part) and not before.has(part) and any whole in after {
    whole != part and not before.has(whole) and is_part_of(model, part, whole)
  }
}
