// A slow, plain version of the library. It works on the values that a model was printed from, and
// shares no code with the library.

import ../src/choose { Piece }
import ../src/lift_error { DanglingReference, LiftError, Miscount, Refusal }
import ../src/name { Name }
import ../src/piece_list { Entry }
import ../src/search { Condition, Property, Search }
import ./helpers { piece_named }
import ./models { Chunk, File, Item, Section, missing_number }

pub data Request { pieces: List<Piece>, without: List<Name> = [] }

// What the plain version makes of a request, step by step.
pub data Answer {
  given: List<Piece>,      // The pieces to choose, and then those to leave out.
  named: List<List<Int>>,  // The records that each piece to choose names.
  named_out: List<Int>,
  left_out: Set<Int>,
  asked_for: Set<Int>,
  chosen: Set<Int>,
  lift: Set<Int>,
  hardware: Set<Int>,
  is_possible: Bool,
}

pub fn plain_answer(items: [Item], request: Request) -> Answer {
  unwanted = request.without.map(name => piece_named(name))
  given = request.pieces + unwanted
  named = request.pieces.map(piece => records_named(items, piece))
  named_out = unwanted.flat_map(piece => records_named(items, piece))
  left_out = with_parts(items, named_out)
  asked_for = with_parts(items, named.flatten())
  chosen = asked_for.difference(left_out)
  (lift, hardware) = plain_lift(items, chosen)
  is_possible = given.all(piece => is_found(items, piece))
    and not lift.has(missing_number)
    and not lift.has_any(left_out)

  Answer { given, named, named_out, left_out, asked_for, chosen, lift, hardware, is_possible }
}

fn needs_of(item: Item) -> List<Int> {
  item.chunks.filter_map(chunk => {
    if chunk is :need(number, _) | :hardware(number, _) { number } else { none }
  })
}

pub fn hardware_of(item: Item) -> List<Int> {
  item.chunks.filter_map(chunk => if chunk is :hardware(number, _) { number } else { none })
}

pub fn ends_of(item: Item) -> List<List<Int>> {
  item.chunks.filter_map(chunk => if chunk is :end(end) { end.numbers } else { none })
}

// Returns every record that answers to a piece's name.
pub fn records_named(items: [Item], piece: Piece) -> List<Int> {
  named = items.filter(item => match piece {
    :number(number) => item.number == number
    :id(id) => item.id is some(text) and text.bytes == id
    :search(search) => search.conditions.all(condition => meets(items, item, condition))
  })

  named.map(item => item.number)
}

pub fn value_of(item: Item, at: Int) -> List<u8>? { copy (try try item.values.get(at)).bytes }

pub fn mark_of(item: Item) -> List<u8>? {
  if item.entity is :marked { value_of(item, 0) } else { none }
}

// Returns the records to which this one gives a property.
fn receivers(items: [Item], giver: Item, wanted: Property) -> List<Int> {
  sets = items.filter(item => item.entity is :set and giver.links.has(item.number))
  is_given = giver.entity is :gives and items.any(item => {
    item.entity is :property
      and sets.any(set => set.links.has(item.number))
      and value_of(item, 1) == wanted.name
      and value_of(item, 0) == wanted.value
  })

  if is_given { ends_of(giver).flatten() } else { [] }
}

pub fn meets(items: [Item], item: Item, condition: Condition) -> Bool {
  match condition {
    :mark(mark) => mark_of(item) == mark
    :property(wanted) => items.any(giver => receivers(items, giver, wanted).has(item.number))
  }
}

fn is_inside_another(items: [Item], number: Int, others: [Int]) -> Bool {
  with_parts(items, others.filter(other => other != number)).has(number)
}

pub fn counted(items: [Item], search: Search) -> List<Int> {
  found = records_named(items, :search(search))
  found.filter(number => not is_inside_another(items, number, found))
}

// Returns each reason that could be given for refusing a search.
fn refusals(items: [Item], search: Search) -> List<Refusal> {
  if search.conditions.is_empty() { return [:no_condition] }

  if search.expected is none and search.conditions.any(condition => condition is :property(_)) {
    givers = items.filter(item => item.entity is :gives)
    given = items.filter(
      item => item.entity is :set and givers.any(giver => giver.links.has(item.number))
    )
    gaps = (givers + given).flat_map(item => {
      missing = item.links.filter(link => not items.any(other => other.number == link))
      missing.map(to => Refusal.gap(DanglingReference { from: item.number, to }))
    })

    if not gaps.is_empty() { return gaps }
  }

  losers = items.filter(giver => search.conditions.any(condition => {
    condition is :property(wanted) and receivers(items, giver, wanted).has(missing_number)
  }))

  if not losers.is_empty() {
    return losers.map(giver => {
      Refusal.lost_member(DanglingReference { from: giver.number, to: missing_number })
    })
  }

  if records_named(items, :search(search)).is_empty() { return [:nothing_found] }

  all = counted(items, search)
  expected = search.expected else return []
  if all.size == expected { return [] }
  [:miscount(Miscount { expected, counted: all.size, first: copy all.first_items(10) })]
}

fn is_found(items: [Item], piece: Piece) -> Bool {
  if piece is :search(search) { return refusals(items, search).is_empty() }
  [owner] = records_named(items, piece) else return false
  :id(id) = piece else return true
  items.all(item => item.number == owner or mark_of(item) != id)
}

pub fn with_parts(items: [Item], pieces: [Int]) -> Set<Int> {
  var chosen = Set.of(pieces)
  loop {
    size = chosen.size
    for item in items {
      if item.whole is some(whole) and chosen.has(whole) { chosen.extend(ends_of(item).flatten()) }
    }

    if chosen.size == size { return chosen }
  }
}

pub fn plain_list(items: [Item], chosen: Set<Int>, sources: [Int]) -> List<Entry> {
  items.filter(item => chosen.has(item.number)).map(item => Entry {
    number: (sources.find(item.number) else panic("what's chosen is in the lift")) + 1,
    id: item.id.map(id => copy id.bytes),
    mark: mark_of(item),
    is_part: is_inside_another(items, item.number, chosen.keys()),
  })
}

// Goes over the whole model again and again, until nothing more belongs in the lift. Returns the
// lift, and those of its records that are hardware.
fn plain_lift(items: [Item], chosen: Set<Int>) -> (Set<Int>, Set<Int>) {
  var firm = copy chosen, followed = Set<Int>()
  loop {
    size = firm.size + followed.size
    lift = firm.union(followed)
    for item in items {
      ends = ends_of(item)
      reached = ends.count(end => end.any(n => lift.has(n)))
      needs_firm_member = item.entity.roles.any(role => role is :whole | :hardware)
      if reached > 0
          and (reached == ends.size or not item.needs_every_end)
          and (not needs_firm_member or ends.flatten().any(n => firm.has(n))) {
        firm.add(item.number)
      }

      if item.always_comes and not chosen.is_empty() { firm.add(item.number) }
      if not lift.has(item.number) { continue }

      followed.extend(hardware_of(item))
      for chunk in item.chunks {
        if chunk is :need(number, _) { firm.add(number) }
      }
    }

    if firm.size + followed.size == size { return (lift, followed.difference(firm)) }
  }
}

pub fn plain_extract(file: File, sources: [Int]) -> File {
  sections = file.sections.map(section => {
    items = section.items.filter_map(item => Item {
      number: (try sources.find(item.number)) + 1,
      before: "",
      chunks: item.chunks.map(chunk => Chunk.text(plain_text(chunk, sources))),
    })

    Section { heading: section.heading, items }
  })

  File { header: file.header, sections }
}

fn plain_text(chunk: Chunk, sources: [Int]) -> Text {
  match chunk {
    :text(text) => text
    :need(number, _) | :hardware(number, _) => references_to([number], sources)[0]
    :end(end) if end.is_list => "({references_to(end.numbers, sources).join(",")})"
    :end(end) => references_to(end.numbers, sources).first() else "$"
  }
}

fn references_to(numbers: [Int], sources: [Int]) -> List<Text> {
  numbers.filter_map(number => sources.find(number).map(at => "#{at + 1}"))
}

// A lift may have several faults, and the library can name any of them.
pub fn Answer.allows(self, error: LiftError, items: [Item]) -> Bool {
  Answer { given: pieces, lift, left_out, .. } = self
  match error {
    :unknown_record(number) =>
      pieces.has(:number(number)) and records_named(items, :number(number)).is_empty()
    :unknown_id(id) =>
      pieces.has(:id(copy id.bytes)) and records_named(items, :id(copy id.bytes)).is_empty()
    :ambiguous_id(both) => pieces.has(:id(copy both.id.bytes))
      and records_named(items, :id(copy both.id.bytes)).starts_with([both.first, both.second])
    :id_or_mark(both) => pieces.has(:id(copy both.text.bytes))
      and records_named(items, :id(copy both.text.bytes)) == [both.owner]
      and both.marked != both.owner
      and items.any(item => item.number == both.marked and mark_of(item) == copy both.text.bytes)
    :dangling(reference) => reference.to == missing_number
      and lift.has(missing_number)
      and items.any(item => item.number == reference.from and lacks_a_record(item, lift))
    :search(refused) =>
      pieces.has(:search(refused.search)) and refusals(items, refused.search).has(refused.reason)
    :still_needed(needed) => left_out.has(needed.number)
      and lift.has(needed.number)
      and items.any(item => if needed.by is some(user) {
        item.number == user
          and lift.has(user)
          and not left_out.has(user)
          and needs_of(item).has(needed.number)
      } else {
        item.number == needed.number and (item.always_comes or not ends_of(item).is_empty())
      })
  }
}

fn lacks_a_record(item: Item, lift: Set<Int>) -> Bool {
  is_assembly = item.whole is some(whole) and lift.has(whole)
  (lift.has(item.number) and needs_of(item).has(missing_number))
    or (is_assembly and ends_of(item).flatten().has(missing_number))
}
