// Compares the library with a slow, plain version, on small random models. The plain version works
// on the values that a model was printed from, and shares no code with the library.

import random
import ../steel { extract, parse_model, parse_table }
import ../src/choose { Piece }
import ../src/lift_error { LiftError }
import ./models { Chunk, End, File, Item, Section, ids, missing_number, pick, random_file, rules }

fn needs_of(item: Item) -> List<Int> {
  item.chunks.filter_map(chunk => if chunk is :need(number, _) { number } else { none })
}

fn ends_of(item: Item) -> List<List<Int>> {
  item.chunks.filter_map(chunk => if chunk is :end(end) { end.numbers } else { none })
}

// Returns every record that answers to a piece's name.
fn records_named(items: [Item], piece: Piece) -> List<Int> {
  named = items.filter(item => match piece {
    :number(number) => item.number == number
    :id(id) => item.id is some(text) and text.bytes == id
    :search(_) => panic("no search is drawn")
  })

  named.map(item => item.number)
}

// Goes over the whole model again and again, until nothing more belongs in the lift.
fn plain_lift(items: [Item], pieces: [Int]) -> Set<Int> {
  var lift = Set.of(pieces)
  for _ in items {
    for item in items {
      if item.whole is some(whole) and lift.has(whole) { lift.extend(ends_of(item).flatten()) }
    }
  }

  loop {
    size = lift.size
    for item in items {
      ends = ends_of(item)
      reached = ends.count(end => end.any(n => lift.has(n)))
      if reached > 0 and (reached == ends.size or not item.needs_every_end) {
        lift.add(item.number)
      }

      if item.always_comes and not pieces.is_empty() { lift.add(item.number) }
      if lift.has(item.number) { lift.extend(needs_of(item)) }
    }

    if lift.size == size { return lift }
  }
}

fn plain_extract(file: File, sources: [Int]) -> File {
  sections = file.sections.map(section => {
    items = section.items.filter_map(item => Item {
      number: (try sources.find(item.number)) + 1,
      before: "",
      chunks: item.chunks.map(chunk => Chunk.text(plain_text(chunk, sources))),
    })

    Section { heading: section.heading, items }
  })

  File { header: file.header, sections }
}

fn plain_text(chunk: Chunk, sources: [Int]) -> Text {
  match chunk {
    :text(text) => text
    :need(number, _) => references_to([number], sources)[0]
    :end(end) if end.is_list => "({references_to(end.numbers, sources).join(",")})"
    :end(end) => references_to(end.numbers, sources).first() else "$"
  }
}

fn references_to(numbers: [Int], sources: [Int]) -> List<Text> {
  numbers.filter_map(number => sources.find(number).map(at => "#{at + 1}"))
}

fn random_piece(edit rng: random.Rng, items: [Item]) -> Piece {
  item = items[rng.below(items.size)]
  match rng.below(40) {
    0 => :number(missing_number)
    1..=3 => :id(pick(edit rng, ids).into_bytes())
    4..=21 if item.id is some(id) => :id(copy id.bytes)
    else => :number(item.number)
  }
}

// A lift may have several faults, and the library can name any of them.
fn is_true_of(error: LiftError, items: [Item], pieces: [Piece], lift: Set<Int>) -> Bool {
  match error {
    :unknown_record(number) =>
      pieces.has(:number(number)) and records_named(items, :number(number)).is_empty()
    :unknown_id(id) =>
      pieces.has(:id(copy id.bytes)) and records_named(items, :id(copy id.bytes)).is_empty()
    :ambiguous_id(both) => pieces.has(:id(copy both.id.bytes))
      and records_named(items, :id(copy both.id.bytes)).starts_with([both.first, both.second])
    :dangling(reference) => reference.to == missing_number
      and lift.has(missing_number)
      and items.any(item => item.number == reference.from and lacks_a_record(item, lift))
    :search(_) => false
  }
}

fn lacks_a_record(item: Item, lift: Set<Int>) -> Bool {
  is_assembly = item.whole is some(whole) and lift.has(whole)
  (lift.has(item.number) and needs_of(item).has(missing_number))
    or (is_assembly and ends_of(item).flatten().has(missing_number))
}

// Compares one random lift, and returns what it exercised.
fn compare_a_lift(edit rng: random.Rng) -> List<Text> {
  file = random_file(edit rng)
  items = file.items()
  pieces = List.filled_by(rng.below(3) + 1, _ => random_piece(edit rng, items))
  model = parse_model(file.text(), parse_table(rules))

  named = pieces.map(piece => records_named(items, piece))
  lift = plain_lift(items, named.flatten())
  is_good = named.all(numbers => numbers.size == 1) and not lift.has(missing_number)
  found = extract(model, pieces) catch error {
    expect not is_good and is_true_of(error, items, pieces, lift)
    return [
      match error {
        :unknown_record(_) => "unknown record"
        :unknown_id(_) => "unknown id"
        :ambiguous_id(_) => "ambiguous id"
        :dangling(_) => "dangling"
        :search(_) => "refused search"
      },
    ]
  }

  sources = items.map(item => item.number).filter(number => lift.has(number))
  expect is_good and found.sources == sources
  expect found.text.utf8_lossy() == plain_extract(file, sources).text()

  var seen = List<Text>()
  if pieces.any(piece => piece is :id(_)) { seen.push("by id") }
  if file.sections.count(section => section.items.any(item => lift.has(item.number))) > 1 {
    seen.push("several sections")
  }

  for item in items {
    ends = ends_of(item)
    reached = ends.count(end => end.any(number => lift.has(number)))
    if ends.size == 3 and reached == 3 { seen.push("three ends") }
    if ends.size == 3 and not lift.has(item.number) and reached == 2 { seen.push("two of three") }
    if not item.needs_every_end and reached == 1 { seen.push("one of two") }
    if lift.has(item.number) and not ends.flatten().all(n => lift.has(n)) { seen.push("trimmed") }
    if item.whole is some(whole) and named.flatten().has(whole) { seen.push("assembly") }
    if item.always_comes and not named.flatten().has(item.number) { seen.push("always") }
  }

  seen
}

test "the library agrees with the plain version" (seed: Int) {
  var rng = random.new(seed)
  for _ in 0..20 { _ = compare_a_lift(edit rng) }
}

test "the random lifts often reach each case that matters" {
  var rng = random.new(1), counts = Map<Text, Int>()
  for _ in 0..1000 {
    for case in Set.of(compare_a_lift(edit rng)) { counts.increment(case) }
  }

  expect counts.size == 12 and counts.all((_, count) => count >= 20)
}
