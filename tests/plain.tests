// Compares the library with a slow, plain version, on small random models. The plain version works
// on the values that a model was printed from, and shares no code with the library.

import random
import ../steel { extract, extract_without, parse_model, parse_table }
import ../src/choose { Piece }
import ../src/lift_error { DanglingReference, LiftError, Miscount, Refusal }
import ../src/name { Name }
import ../src/piece_list { Entry }
import ../src/search { Condition, Property, Search }
import ./models {
  Chunk, Entity, File, Item, Section, ids, jointed, missing_number, pick, random_file, random_value,
  rules, searchable,
}

fn needs_of(item: Item) -> List<Int> {
  item.chunks.filter_map(chunk => {
    if chunk is :need(number, _) | :hardware(number, _) { number } else { none }
  })
}

fn hardware_of(item: Item) -> List<Int> {
  item.chunks.filter_map(chunk => if chunk is :hardware(number, _) { number } else { none })
}

fn ends_of(item: Item) -> List<List<Int>> {
  item.chunks.filter_map(chunk => if chunk is :end(end) { end.numbers } else { none })
}

// Returns every record that answers to a piece's name.
fn records_named(items: [Item], piece: Piece) -> List<Int> {
  named = items.filter(item => match piece {
    :number(number) => item.number == number
    :id(id) => item.id is some(text) and text.bytes == id
    :search(search) => search.conditions.all(condition => meets(items, item, condition))
  })

  named.map(item => item.number)
}

fn value_of(item: Item, at: Int) -> List<u8>? { copy (try try item.values.get(at)).bytes }

fn mark_of(item: Item) -> List<u8>? {
  if item.entity is :marked { value_of(item, 0) } else { none }
}

// Returns the records to which this one gives a property.
fn receivers(items: [Item], giver: Item, wanted: Property) -> List<Int> {
  sets = items.filter(item => item.entity is :set and giver.links.has(item.number))
  is_given = giver.entity is :gives and items.any(item => {
    item.entity is :property
      and sets.any(set => set.links.has(item.number))
      and value_of(item, 1) == wanted.name
      and value_of(item, 0) == wanted.value
  })

  if is_given { ends_of(giver).flatten() } else { [] }
}

fn meets(items: [Item], item: Item, condition: Condition) -> Bool {
  match condition {
    :mark(mark) => mark_of(item) == mark
    :property(wanted) => items.any(giver => receivers(items, giver, wanted).has(item.number))
  }
}

fn is_inside_another(items: [Item], number: Int, others: [Int]) -> Bool {
  with_parts(items, others.filter(other => other != number)).has(number)
}

fn counted(items: [Item], search: Search) -> List<Int> {
  found = records_named(items, :search(search))
  found.filter(number => not is_inside_another(items, number, found))
}

// Returns each reason that could be given for refusing a search.
fn refusals(items: [Item], search: Search) -> List<Refusal> {
  if search.conditions.is_empty() { return [:no_condition] }

  if search.expected is none and search.conditions.any(condition => condition is :property(_)) {
    givers = items.filter(item => item.entity is :gives)
    given = items.filter(
      item => item.entity is :set and givers.any(giver => giver.links.has(item.number))
    )
    gaps = (givers + given).flat_map(item => {
      missing = item.links.filter(link => not items.any(other => other.number == link))
      missing.map(to => Refusal.gap(DanglingReference { from: item.number, to }))
    })

    if not gaps.is_empty() { return gaps }
  }

  losers = items.filter(giver => search.conditions.any(condition => {
    condition is :property(wanted) and receivers(items, giver, wanted).has(missing_number)
  }))

  if not losers.is_empty() {
    return losers.map(giver => {
      Refusal.lost_member(DanglingReference { from: giver.number, to: missing_number })
    })
  }

  if records_named(items, :search(search)).is_empty() { return [:nothing_found] }

  all = counted(items, search)
  expected = search.expected else return []
  if all.size == expected { return [] }
  [:miscount(Miscount { expected, counted: all.size, first: copy all.first_items(10) })]
}

fn is_found(items: [Item], piece: Piece) -> Bool {
  if piece is :search(search) { return refusals(items, search).is_empty() }
  [owner] = records_named(items, piece) else return false
  :id(id) = piece else return true
  items.all(item => item.number == owner or mark_of(item) != id)
}

fn with_parts(items: [Item], pieces: [Int]) -> Set<Int> {
  var chosen = Set.of(pieces)
  loop {
    size = chosen.size
    for item in items {
      if item.whole is some(whole) and chosen.has(whole) { chosen.extend(ends_of(item).flatten()) }
    }

    if chosen.size == size { return chosen }
  }
}

fn plain_list(items: [Item], chosen: Set<Int>, sources: [Int]) -> List<Entry> {
  items.filter(item => chosen.has(item.number)).map(item => Entry {
    number: (sources.find(item.number) else panic("what's chosen is in the lift")) + 1,
    id: item.id.map(id => copy id.bytes),
    mark: mark_of(item),
    is_part: is_inside_another(items, item.number, chosen.keys()),
  })
}

// Goes over the whole model again and again, until nothing more belongs in the lift. Returns the
// lift, and those of its records that are hardware.
fn plain_lift(items: [Item], chosen: Set<Int>) -> (Set<Int>, Set<Int>) {
  var firm = copy chosen, followed = Set<Int>()
  loop {
    size = firm.size + followed.size
    lift = firm.union(followed)
    for item in items {
      ends = ends_of(item)
      reached = ends.count(end => end.any(n => lift.has(n)))
      needs_firm_member = item.entity.roles.any(role => role is :whole | :hardware)
      if reached > 0
          and (reached == ends.size or not item.needs_every_end)
          and (not needs_firm_member or ends.flatten().any(n => firm.has(n))) {
        firm.add(item.number)
      }

      if item.always_comes and not chosen.is_empty() { firm.add(item.number) }
      if not lift.has(item.number) { continue }

      followed.extend(hardware_of(item))
      for chunk in item.chunks {
        if chunk is :need(number, _) { firm.add(number) }
      }
    }

    if firm.size + followed.size == size { return (lift, followed.difference(firm)) }
  }
}

fn plain_extract(file: File, sources: [Int]) -> File {
  sections = file.sections.map(section => {
    items = section.items.filter_map(item => Item {
      number: (try sources.find(item.number)) + 1,
      before: "",
      chunks: item.chunks.map(chunk => Chunk.text(plain_text(chunk, sources))),
    })

    Section { heading: section.heading, items }
  })

  File { header: file.header, sections }
}

fn plain_text(chunk: Chunk, sources: [Int]) -> Text {
  match chunk {
    :text(text) => text
    :need(number, _) | :hardware(number, _) => references_to([number], sources)[0]
    :end(end) if end.is_list => "({references_to(end.numbers, sources).join(",")})"
    :end(end) => references_to(end.numbers, sources).first() else "$"
  }
}

fn references_to(numbers: [Int], sources: [Int]) -> List<Text> {
  numbers.filter_map(number => sources.find(number).map(at => "#{at + 1}"))
}

fn random_piece(edit rng: random.Rng, items: [Item]) -> Piece {
  item = items[rng.below(items.size)]
  match rng.below(40) {
    0 => :number(missing_number)
    1..=3 => :id(pick(edit rng, ids).into_bytes())
    4..=21 if item.id is some(id) => :id(copy id.bytes)
    else => :number(item.number)
  }
}

fn random_text(edit rng: random.Rng) -> List<u8> {
  (written, value) = random_value(edit rng)
  (value else written).into_bytes()
}

// Most of its conditions are ones that some one record meets.
fn random_search(edit rng: random.Rng, items: [Item]) -> Search {
  known = items.filter_map(item => {
    if mark_of(item) is some(mark) { return Condition.mark(mark) }
    Condition.property(Property { name: try value_of(item, 1), value: try value_of(item, 0) })
  })

  by_item = items.map(item => known.filter(condition => meets(items, item, condition)))
  met = by_item.filter(some_met => not some_met.is_empty())
  likely = rng.choice(met) else []
  conditions = List.filled_by([0, 1, 1, 1, 1, 1, 2, 2, 3][rng.below(9)], _ => {
    if rng.below(8) > 0 and rng.choice(likely) is some(condition) { return condition }
    if rng.below(2) == 0 { return Condition.mark(random_text(edit rng)) }
    Condition.property(Property { name: random_text(edit rng), value: random_text(edit rng) })
  })

  all = Search { expected: none, conditions }
  match rng.below(4) {
    0 => all
    1 => Search { ..all, expected: rng.below(4) }
    else => Search { ..all, expected: counted(items, all).size }
  }
}

// A lift may have several faults, and the library can name any of them.
fn is_true_of(
  error: LiftError,
  items: [Item],
  pieces: [Piece],
  lift: Set<Int>,
  left_out: Set<Int>,
) -> Bool {
  match error {
    :unknown_record(number) =>
      pieces.has(:number(number)) and records_named(items, :number(number)).is_empty()
    :unknown_id(id) =>
      pieces.has(:id(copy id.bytes)) and records_named(items, :id(copy id.bytes)).is_empty()
    :ambiguous_id(both) => pieces.has(:id(copy both.id.bytes))
      and records_named(items, :id(copy both.id.bytes)).starts_with([both.first, both.second])
    :id_or_mark(both) => pieces.has(:id(copy both.text.bytes))
      and records_named(items, :id(copy both.text.bytes)) == [both.owner]
      and both.marked != both.owner
      and items.any(item => item.number == both.marked and mark_of(item) == copy both.text.bytes)
    :dangling(reference) => reference.to == missing_number
      and lift.has(missing_number)
      and items.any(item => item.number == reference.from and lacks_a_record(item, lift))
    :search(refused) =>
      pieces.has(:search(refused.search)) and refusals(items, refused.search).has(refused.reason)
    :still_needed(needed) => left_out.has(needed.number)
      and lift.has(needed.number)
      and items.any(item => if needed.by is some(user) {
        item.number == user
          and lift.has(user)
          and not left_out.has(user)
          and needs_of(item).has(needed.number)
      } else {
        item.number == needed.number and (item.always_comes or not ends_of(item).is_empty())
      })
  }
}

fn lacks_a_record(item: Item, lift: Set<Int>) -> Bool {
  is_assembly = item.whole is some(whole) and lift.has(whole)
  (lift.has(item.number) and needs_of(item).has(missing_number))
    or (is_assembly and ends_of(item).flatten().has(missing_number))
}

// Compares one random lift, and returns what it exercised.
fn compare_a_lift(edit rng: random.Rng) -> List<Text> {
  file = random_file(edit rng)
  compare(file, List.filled_by(rng.below(3) + 1, _ => random_piece(edit rng, file.items())))
}

// The same, for some lifts that have a search.
fn compare_searches(edit rng: random.Rng) -> List<Text> {
  file = random_file(edit rng, searchable)
  items = file.items()
  var seen = List<Text>()
  for _ in 0..4 {
    var pieces = [Piece.search(random_search(edit rng, items))].list()
    if rng.below(4) == 0 { pieces.push(:search(random_search(edit rng, items))) }
    if rng.below(4) == 0 { pieces.push(random_piece(edit rng, items)) }
    rng.shuffle(edit pieces)
    seen.append(compare(file, pieces))
  }

  seen
}

// The same, for some lifts that leave pieces out. Most of those are ones that would have come.
fn compare_leaving_out(edit rng: random.Rng) -> List<Text> {
  file = random_file(edit rng, if rng.below(2) == 0 { searchable } else { Entity.all.list() })
  items = file.items()
  assemblies = items.filter(item => items.any(other => other.whole == item.number))
  var seen = List<Text>()
  for _ in 0..4 {
    var pieces = List.filled_by(rng.below(3) + 1, _ => random_piece(edit rng, items))
    if not assemblies.is_empty() { pieces.push(random_piece(edit rng, assemblies)) }
    if rng.below(4) == 0 { pieces.push(:search(random_search(edit rng, items))) }

    chosen = with_parts(items, pieces.flat_map(piece => records_named(items, piece)))
    likely = items.filter(item => chosen.has(item.number))
    without = List.filled_by(rng.below(2) + 1, _ => {
      is_any = likely.is_empty() or rng.below(3) == 0
      match random_piece(edit rng, if is_any { items } else { likely }) {
        :number(number) => Name.number(number)
        :id(id) => Name.id(id)
        :search(_) => panic("a random piece is a name")
      }
    })

    seen.append(compare(file, pieces, without))
  }

  seen
}

// The same, for some lifts from a model that's mostly joints and assemblies.
fn compare_hardware(edit rng: random.Rng) -> List<Text> {
  file = random_file(edit rng, jointed)
  items = file.items()
  var seen = List<Text>()
  for _ in 0..4 { seen.append(compare(file, [random_piece(edit rng, items)])) }
  seen
}

fn compare(file: File, pieces: [Piece], without: [Name] = []) -> List<Text> {
  items = file.items()
  model = parse_model(file.text(), parse_table(rules))

  named = pieces.map(piece => records_named(items, piece))
  unwanted = without.map(name => match name {
    :number(number) => Piece.number(number)
    :id(id) => Piece.id(id)
  })

  named_out = unwanted.flat_map(piece => records_named(items, piece))
  left_out = with_parts(items, named_out)
  asked_for = with_parts(items, named.flatten())
  chosen = asked_for.difference(left_out)
  (lift, hardware) = plain_lift(items, chosen)
  is_good = (pieces + unwanted).all(piece => is_found(items, piece))
    and not lift.has(missing_number)
    and not lift.has_any(left_out)

  found = extract_without(model, pieces, without) catch error {
    expect not is_good and is_true_of(error, items, pieces + unwanted, lift, left_out)
    return [
      match error {
        :unknown_record(_) => "unknown record"
        :unknown_id(_) => "unknown id"
        :ambiguous_id(_) => "ambiguous id"
        :id_or_mark(_) => if without.is_empty() {
          "mark as an id"
        } else {
          "mark as an id, with some left out"
        }
        :dangling(_) => "dangling"
        :still_needed(needed) => if needed.by is none {
          "left out, but comes"
        } else {
          "left out, but needed"
        }
        :search(refused) => match refused.reason {
          :no_condition => "search with no condition"
          :nothing_found => "search that finds nothing"
          :miscount(_) => "search with the wrong count"
          :lost_member(_) => "search with a lost member"
          :gap(_) => "search with a missing property"
        }
      },
    ]
  }

  sources = items.map(item => item.number).filter(number => lift.has(number))
  expect is_good and found.sources == sources
  expect found.text.utf8_lossy() == plain_extract(file, sources).text()
  expect found.pieces == plain_list(items, chosen, sources)

  var seen = List<Text>()
  if chosen.is_empty() { seen.push("left out all") }
  if not without.is_empty() and chosen == asked_for { seen.push("left out none") }
  if asked_for.has(missing_number) { seen.push("left out a missing part") }
  for number in asked_for.intersection(left_out) {
    if chosen.is_empty() { break }
    if not named.flatten().has(number) { seen.push("left out a part") }
    if not named_out.has(number) { seen.push("left out with its assembly") }
    if pieces.last() is some(:search(_)) and named[named.size - 1].has(number) {
      seen.push("left out of a search")
    }
  }

  for at, piece in pieces {
    :search(search) = piece else continue
    if search.conditions.any(one => one is :mark(_)) { seen.push("search by mark") }
    if search.conditions.any(one => one is :property(_)) { seen.push("search by property") }
    if Set.of(search.conditions).size > 1 { seen.push("search with two conditions") }
    if search.expected is some(count) and count < named[at].size { seen.push("search with parts") }
  }

  if pieces.any(piece => piece is :id(_)) { seen.push("by id") }
  if file.sections.count(section => section.items.any(item => lift.has(item.number))) > 1 {
    seen.push("several sections")
  }

  for item in items {
    ends = ends_of(item)
    reached = ends.count(end => end.any(number => lift.has(number)))
    if ends.size == 3 and reached == 3 { seen.push("three ends") }
    if ends.size == 3 and not lift.has(item.number) and reached == 2 { seen.push("two of three") }
    if not item.needs_every_end and reached == 1 { seen.push("one of two") }
    if lift.has(item.number) and not ends.flatten().all(n => lift.has(n)) { seen.push("trimmed") }
    if item.whole is some(whole) and named.flatten().has(whole) { seen.push("assembly") }
    if hardware.has(item.number) and reached > 0 { seen.push("hardware that's a relationship") }
    if lift.has(item.number) and hardware_of(item).any(number => not hardware.has(number)) {
      seen.push("hardware attribute with a firm record")
    }

    if reached == ends.size and ends.flatten().any(number => hardware.has(number)) {
      outcome = if lift.has(item.number) { "comes" } else { "stays out" }
      kind = if item.entity is :parts | :splice { "an assembly" } else { item.entity.name }
      if kind is "an assembly" | "fixed" { seen.push("hardware in {kind} that {outcome}") }
    }

    if item.always_comes and not named.flatten().has(item.number) { seen.push("always") }
  }

  seen
}

test "the library agrees with the plain version" (seed: Int) {
  var rng = random.new(seed)
  for _ in 0..20 { _ = compare_a_lift(edit rng) }
}

test "the random lifts often reach each case that matters" {
  var rng = random.new(1), counts = Map<Text, Int>()
  for _ in 0..1000 {
    for case in Set.of(compare_a_lift(edit rng)) {
      if not case.starts_with("hardware") and not case.starts_with("mark") {
        counts.increment(case)
      }
    }
  }

  expect counts.size == 12 and counts.all((_, count) => count >= 20)
}

test "searches agree with the plain version" (seed: Int) {
  var rng = random.new(seed)
  for _ in 0..5 { _ = compare_searches(edit rng) }
}

test "the random searches often reach each case that matters" {
  var rng = random.new(1), counts = Map<Text, Int>()
  for _ in 0..2000 {
    for case in Set.of(compare_searches(edit rng)) {
      if case.starts_with("search") { counts.increment(case) }
    }
  }

  expect counts.size == 9 and counts.all((_, count) => count >= 20)
}

test "lifts that leave pieces out agree with the plain version" (seed: Int) {
  var rng = random.new(seed)
  for _ in 0..5 { _ = compare_leaving_out(edit rng) }
}

test "the random lifts often reach each way of leaving a piece out" {
  var rng = random.new(1), counts = Map<Text, Int>()
  for _ in 0..2000 {
    for case in Set.of(compare_leaving_out(edit rng)) {
      if case.starts_with("left out") { counts.increment(case) }
    }
  }

  expect counts.size == 8 and counts.all((_, count) => count >= 20)
}

test "the random lifts often name a record by what's also another's mark" {
  var rng = random.new(1), counts = Map<Text, Int>()
  for _ in 0..2000 {
    for case in Set.of(compare_searches(edit rng) + compare_leaving_out(edit rng)) {
      if case.starts_with("mark") { counts.increment(case) }
    }
  }

  expect counts.size == 2 and counts.all((_, count) => count >= 20)
}

test "lifts with hardware agree with the plain version" (seed: Int) {
  var rng = random.new(seed)
  for _ in 0..5 { _ = compare_hardware(edit rng) }
}

test "the random lifts often reach each thing that hardware can do" {
  var rng = random.new(1), counts = Map<Text, Int>()
  for _ in 0..2000 {
    for case in Set.of(compare_hardware(edit rng)) {
      if case.starts_with("hardware") { counts.increment(case) }
    }
  }

  expect counts.size == 6 and counts.all((_, count) => count >= 20)
}

// Returns an extract's text, or why there isn't one.
fn outcome(text: Str, table_text: Str, number: Int) -> Text {
  found = extract(parse_model(text, parse_table(table_text)), [:number(number)]) catch error {
    return "{error}"
  }

  found.text.utf8_lossy()
}

test "a search's settings change no extract of a piece that's named by number" (seed: Int) {
  var rng = random.new(seed)
  file = random_file(edit rng, searchable)
  without = rules.cut_text(" gives=").0
  for item in file.items() {
    expect outcome(file.text(), rules, item.number) == outcome(file.text(), without, item.number)
  }
}

// Returns the model's numbers for the pieces that a search lists, or none if it's refused.
fn pieces_found(file: File, search: Search) -> List<Int>? {
  found = extract(parse_model(file.text(), parse_table(rules)), [:search(search)]) catch _ {
    return none
  }

  found.pieces.map(entry => found.sources[entry.number - 1])
}

test "whichever property or set a model loses, all is still all or is refused" (seed: Int) {
  var rng = random.new(seed)
  for _ in 0..20 {
    file = random_file(edit rng, searchable)
    search = Search { ..random_search(edit rng, file.items()), expected: none }
    all = pieces_found(file, search) else continue
    for lost in file.items().filter(item => item.entity is :property | :set) {
      var damaged = copy file
      for edit section in damaged.sections {
        section.items.retain(item => item.number != lost.number)
      }

      if pieces_found(damaged, search) is some(found) { expect found == all }
    }
  }
}
