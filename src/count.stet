// Works out which of the records that a search finds are counted.

must only panic explicitly

import ./model { Model }

// Leaves out each record that's a part, at any depth, of another of these.
pub fn outermost(model: Model, found: [Int]) -> List<Int> {
  var walk = Walk { holders: Map(), waiting: copy found }
  for number in found { walk.holders[number] = :one(number) }
  while walk.waiting.pop() is some(whole) { walk.pass_to_parts(model, whole) }

  found.filter(number => walk.holders.get(number) == :one(number))
}

// Which of the found records a record is, or is a part of. It isn't enough to know that there is
// one, since assemblies that form a ring can lead from a record back to itself.
type Holder = one(Int) | several

// A record waits each time that its holder changes, which is at most twice.
type Walk { holders: Map<Int, Holder>, waiting: List<Int> }

fn Walk.pass_to_parts(edit self, model: Model, whole: Int) {
  holder = @holders.get(whole) else panic("a record that waits has a holder")
  for link in model.catalog.parts.at(whole) { @reach(link.item, holder) }
}

fn Walk.reach(edit self, part: Int, holder: Holder) {
  known = @holders.get(part)
  if known == holder or known == :several { return }

  @holders[part] = if known is none { holder } else { :several }
  @waiting.push(part)
}
