// Compares the library with a slow, plain version, on small random models. The plain version works
// on the values that a model was printed from, and shares no code with the library.

import random
import ../steel { extract, parse_model, parse_table }
import ../src/choose { Piece }
import ../src/samples { file_of }

const rules =
  "GROUP members=2\nJOINT members=2,3\nPARTS members=3 whole=2\nSTYLE members=2 follow=3"

table Entity | title: Str | ends: [Int] {
  thing      | "THING"    | []
  group      | "GROUP"    | [1]
  joint      | "JOINT"    | [1, 2]
  parts      | "PARTS"    | [2]
  style      | "STYLE"    | [1]
}

// `one` holds a single reference, or none for a $.
type Value = literal(Text) | one(List<Int>) | many(List<Int>)
data Item { number: Int, entity: Entity, values: List<Value> }

const literals: List<Text> = ["-0.", "1.50E+03", "'#3'", `'a''\S\''`, "(M(2.0),/*#1*/.T.)", "*"]
const missing_number = 404

fn Value.targets(self) -> List<Int> {
  match self {
    :literal(_) => []
    :one(numbers) | :many(numbers) => numbers
  }
}

fn random_value(edit rng: random.Rng, numbers: [Int], may_be_list: Bool) -> Value {
  is_list = may_be_list and rng.below(2) == 0
  var targets = List<Int>()
  for _ in 0..if is_list { rng.below(4) } else { min(rng.below(4), 1) } {
    targets.push(if rng.below(60) == 0 { missing_number } else { numbers[rng.below(numbers.size)] })
  }

  if is_list { :many(targets) } else { :one(targets) }
}

fn random_model(edit rng: random.Rng) -> List<Item> {
  var numbers = List.filled_by(rng.below(24) + 1, i => i * 7), items = List<Item>()
  rng.shuffle(edit numbers)
  for number in numbers {
    entity = if rng.below(2) == 0 { Entity.thing } else { Entity.all[rng.below(5)] }
    literal = Value.literal(literals[rng.below(literals.size)])
    is_leaf = entity is :thing and rng.below(3) > 0
    second = random_value(edit rng, numbers, entity is not :parts)
    third = random_value(edit rng, numbers, entity is not :group)
    items.push(Item {
      number,
      entity,
      values: if is_leaf { [literal] } else { [literal, second, third] },
    })
  }

  items
}

fn print(items: [Item]) -> Text {
  lines = items.map(item => {
    values = item.values.map(value => match value {
      :literal(text) => copy text
      :one(numbers) => if numbers.first() is some(number) { "#{number}" } else { "$" }
      :many(numbers) => "({numbers.map(number => "#{number}").join(",")})"
    })

    "#{item.number}={item.entity.title}({values.join(",")});"
  })

  file_of(lines.map(line => line[..]))
}

// Goes over the whole model again and again, until nothing more belongs in the lift.
fn plain_lift(items: [Item], pieces: [Int]) -> Set<Int> {
  var lift = Set.of(pieces)
  for _ in items {
    for item in items {
      if item.entity is :parts and item.values[1].targets().any(whole => lift.has(whole)) {
        lift.extend(item.values[2].targets())
      }
    }
  }

  loop {
    size = lift.size
    for item in items {
      ends = item.entity.ends
      if not ends.is_empty() and ends.all(end => item.values[end].targets().any(n => lift.has(n))) {
        lift.add(item.number)
      }

      for index, value in item.values {
        if lift.has(item.number) and not ends.has(index) { lift.extend(value.targets()) }
      }
    }

    if lift.size == size { return lift }
  }
}

fn plain_extract(items: [Item], sources: [Int]) -> List<Item> {
  var out = List<Item>()
  for item in items {
    position = sources.find(item.number) else continue
    values = item.values.map(value => {
      numbers = value.targets().filter_map(number => sources.find(number).map(at => at + 1))
      match value {
        :literal(_) => value
        :one(_) => Value.one(numbers)
        :many(_) => Value.many(numbers)
      }
    })

    out.push(Item { number: position + 1, entity: item.entity, values })
  }

  out
}

test "the library agrees with the plain version" (seed: Int) {
  var rng = random.new(seed)
  for _ in 0..20 {
    items = random_model(edit rng)
    pieces = List.filled_by(rng.below(3) + 1, _ => items[rng.below(items.size)].number)
    model = parse_model(print(items), parse_table(rules))
    chosen = pieces.map(number => Piece.number(number))

    lift = plain_lift(items, pieces)
    if lift.has(missing_number) {
      expect extract(model, chosen) fails :dangling(_)
    } else {
      sources = items.map(item => item.number).filter(number => lift.has(number))
      found = extract(model, chosen)
      expect found.sources == sources
      expect found.text.utf8_lossy() == print(plain_extract(items, sources))
    }
  }
}
