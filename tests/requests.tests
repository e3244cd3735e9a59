// Random requests for lifts from the random models.

import random
import ../src/choose { Piece }
import ../src/name { Name }
import ../src/search { Condition, Property, Search }
import ./helpers { piece_named }
import ./models {
  Entity, File, Item, ids, jointed, missing_number, pick, random_file, random_value, searchable,
}
import ./plain { Request, counted, mark_of, meets, records_named, value_of, with_parts }

// What the requests are mostly about.
pub type Mix = names | searches | leaving_out | hardware

// Returns a model, and some requests for lifts from it.
pub fn random_requests(edit rng: random.Rng, mix: Mix) -> (File, List<Request>) {
  file = random_file(edit rng, match mix {
    :names => Entity.all.list()
    :searches => searchable
    :leaving_out => if rng.below(2) == 0 { searchable } else { Entity.all.list() }
    :hardware => jointed
  })

  items = file.items()
  requests = List.filled_by(if mix is :names { 1 } else { 4 }, _ => match mix {
    :names => Request { pieces: random_pieces(edit rng, items) }
    :searches => with_searches(edit rng, items)
    :leaving_out => with_some_left_out(edit rng, items)
    :hardware => Request { pieces: [random_piece(edit rng, items)] }
  })

  (file, requests)
}

fn with_searches(edit rng: random.Rng, items: [Item]) -> Request {
  var pieces = [Piece.search(random_search(edit rng, items))].list()
  if rng.below(4) == 0 { pieces.push(:search(random_search(edit rng, items))) }
  if rng.below(4) == 0 { pieces.push(random_piece(edit rng, items)) }
  rng.shuffle(edit pieces)
  Request { pieces }
}

// Most of the pieces that it leaves out are ones that would have come.
fn with_some_left_out(edit rng: random.Rng, items: [Item]) -> Request {
  assemblies = items.filter(item => items.any(other => other.whole == item.number))
  var pieces = random_pieces(edit rng, items)
  if not assemblies.is_empty() { pieces.push(random_piece(edit rng, assemblies)) }
  if rng.below(4) == 0 { pieces.push(:search(random_search(edit rng, items))) }

  chosen = with_parts(items, pieces.flat_map(piece => records_named(items, piece)))
  likely = items.filter(item => chosen.has(item.number))
  without = List.filled_by(rng.below(2) + 1, _ => {
    is_any = likely.is_empty() or rng.below(3) == 0
    random_name(edit rng, if is_any { items } else { likely })
  })

  Request { pieces, without }
}

fn random_pieces(edit rng: random.Rng, items: [Item]) -> List<Piece> {
  List.filled_by(rng.below(3) + 1, _ => random_piece(edit rng, items))
}

fn random_piece(edit rng: random.Rng, items: [Item]) -> Piece {
  piece_named(random_name(edit rng, items))
}

fn random_name(edit rng: random.Rng, items: [Item]) -> Name {
  item = items[rng.below(items.size)]
  match rng.below(40) {
    0 => :number(missing_number)
    1..=3 => :id(pick(edit rng, ids).into_bytes())
    4..=21 if item.id is some(id) => :id(copy id.bytes)
    else => :number(item.number)
  }
}

fn random_text(edit rng: random.Rng) -> List<u8> {
  (written, value) = random_value(edit rng)
  (value else written).into_bytes()
}

// Most of its conditions are ones that some one record meets.
pub fn random_search(edit rng: random.Rng, items: [Item]) -> Search {
  known = items.filter_map(item => {
    if mark_of(item) is some(mark) { return Condition.mark(mark) }
    Condition.property(Property { name: try value_of(item, 1), value: try value_of(item, 0) })
  })

  by_item = items.map(item => known.filter(condition => meets(items, item, condition)))
  met = by_item.filter(some_met => not some_met.is_empty())
  likely = rng.choice(met) else []
  conditions = List.filled_by([0, 1, 1, 1, 1, 1, 2, 2, 3][rng.below(9)], _ => {
    if rng.below(8) > 0 and rng.choice(likely) is some(condition) { return condition }
    if rng.below(2) == 0 { return Condition.mark(random_text(edit rng)) }
    Condition.property(Property { name: random_text(edit rng), value: random_text(edit rng) })
  })

  all = Search { expected: none, conditions }
  match rng.below(4) {
    0 => all
    1 => Search { ..all, expected: rng.below(4) }
    else => Search { ..all, expected: counted(items, all).size }
  }
}
