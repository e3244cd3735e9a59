// Works out which of the records that a search finds are counted.

must only panic explicitly

part proofs/count

import ./catalog { Listing, has_part, is_in_order }
import ./index { Filed }
import ./meaning { has_its_parts, is_inside, is_part_of }
import ./model { Model }

// Leaves out each record that's a part, at any depth, of another of these.
pub fn outermost(model: Model, found: [Int]) -> List<Int> {
  claim never panics
  claim terminates
  claim if is_in_order(found) { is_in_order(result) }
  claim every number: Int {
    result.has(number)
      == (found.has(number) and every other in found {
        if is_inside(model, number, other) { other == number }
      })
  }

  var walk = Walk { holders: Map(), waiting: copy found }
  for at, number in found {
    invariant every key: Int {
      walk.holders.get(key) == if found[..at].has(key) { some(Holder.one(key)) } else { none }
    }

    walk.holders[number] = :one(number)
  }

  while walk.waiting.pop() is some(whole) {
    decreases room(model, walk.holders) + walk.waiting.size
    invariant are_true(model, found, walk.holders) and are_started(found, walk.holders)
    invariant every number in walk.waiting { walk.holders.has(number) }
    invariant every number: Int {
      walk.waiting.has(number) or is_passed_on(model, walk.holders, number)
    }

    spec before = walk.holders
    walk.pass_to_parts(model, whole)
    proof stay_true(model, found, whole, before, walk.holders)
  }

  prove every other in found {
    every number: Int {
      if is_inside(model, number, other) { allows(walk.holders.get(number), :one(other)) }
    }
  } by {
    reaches_all_inside(model, walk.holders, other)
  }

  found.filter(number => walk.holders.get(number) == :one(number))
}

// Which of the found records a record is, or is a part of. It isn't enough to know that there is
// one, since assemblies that form a ring can lead from a record back to itself.
type Holder = one(Int) | several

// A record waits each time that its holder changes, which is at most twice.
type Walk { holders: Map<Int, Holder>, waiting: List<Int> }

fn Walk.pass_to_parts(edit self, model: Model, whole: Int) {
  proved require @holders.has(whole)
  claim are_passed(model, whole, old @holders, @holders)
  claim every number: Int {
    @waiting.has(number)
      == ((old @waiting).has(number) or @holders.get(number) != (old @holders).get(number))
  }

  claim room(model, @holders) + @waiting.size <= room(model, old @holders) + old @waiting.size

  proof model.has_parts_cataloged()
  holder = @holders.get(whole) else panic("a record that waits has a holder")
  links = model.catalog.parts.at(whole)
  for at, link in links {
    invariant every number: Int {
      known = (old @holders).get(number)
      @holders.get(number)
        == if has_part(links[..at], whole, number) { some(joined(known, holder)) } else { known }
    }

    invariant every number: Int {
      @waiting.has(number)
        == ((old @waiting).has(number) or @holders.get(number) != (old @holders).get(number))
    }

    invariant room(model, @holders) + @waiting.size <= room(model, old @holders) + old @waiting.size

    known = @holders.get(link.item.part)
    if known == holder or known == :several { continue }

    spec before = @holders
    @holders[link.item.part] = if known is none { holder } else { :several }
    proof leaves_less_room(model, before, @holders, link)
    @waiting.push(link.item.part)
  }

  prove every number: Int {
    has_part(links, whole, number) == is_part_of(model, number, whole)
  }
}
