// Says which of an extract's records were chosen.

must only panic explicitly

import ./model { Model }

// A record that was chosen. `number` is the one that it has in the extract, and `is_part` says
// whether it's a part of another record that was chosen.
pub data Entry { number: Int, id: List<u8>?, mark: List<u8>?, is_part: Bool }

// `sources` are the model's numbers for the extract's records, and `chosen` are some of those.
pub fn list_pieces(model: Model, sources: [Int], chosen: Set<Int>) -> List<Entry> {
  parts = parts_of_others(model, chosen)
  var entries = List<Entry>()
  for at, source in sources {
    if not chosen.has(source) { continue }

    (id, mark) = model.id_and_mark(source) else panic("an extract's records are the model's")
    entries.push(Entry { number: at + 1, id, mark, is_part: parts.has(source) })
  }

  entries
}

// A chosen record's parts are chosen too, so there's no need to look more than one level down.
fn parts_of_others(model: Model, chosen: Set<Int>) -> Set<Int> {
  var parts = Set<Int>()
  for whole in chosen {
    for link in model.catalog.parts.at(whole) {
      if link.item != whole { parts.add(link.item) }
    }
  }

  parts
}
