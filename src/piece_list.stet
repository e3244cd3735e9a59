// Says which of an extract's records were chosen.

must only panic explicitly

import ./catalog { has_part }
import ./choose { Piece }
import ./meaning { is_chosen, is_named, is_part_of, is_piece_list }
import ./model { Model }
import ./name { Name }

// A record that was chosen. `number` is the one that it has in the extract, and `is_part` says
// whether it's a part of another record that was chosen.
pub data Entry { number: Int, id: List<u8>?, mark: List<u8>?, is_part: Bool }

// `sources` are the model's numbers for the extract's records, and `chosen` are some of those.
pub fn list_pieces(
  model: Model,
  sources: [Int],
  chosen: Set<Int>,
  pieces: ProofOnly<[Piece]>,
  without: ProofOnly<[Name]>,
) -> List<Entry> {
  proved require every number in sources { model.start_of(number) is not none }
  proved require every number in chosen { sources.has(number) }
  proved require every number: Int {
    chosen.has(number) == is_chosen(model, pieces, without, number)
  }

  proved require every number in chosen {
    is_named(model, pieces, number)
      or any whole in chosen { whole != number and is_part_of(model, number, whole) }
  }

  claim never panics
  claim is_piece_list(model, pieces, without, sources, result)
  claim every entry in result {
    entry.is_part
      or (sources.get(entry.number - 1) is some(source) and is_named(model, pieces, source))
  }

  parts = parts_of_others(model, chosen)
  var entries = List<Entry>()
  for at, source in sources {
    invariant entries.strictly_sorted((a, b) => a.number < b.number)
    invariant every entry in entries {
      1 <= entry.number <= at
        and chosen.has(sources[entry.number - 1])
        and model.has_id_and_mark(sources[entry.number - 1], entry.id, entry.mark)
        and entry.is_part == parts.has(sources[entry.number - 1])
    }

    invariant every i in 0..at {
      if chosen.has(sources[i]) {
        any entry in entries { entry.number == i + 1 }
      }
    }

    if not chosen.has(source) { continue }

    (id, mark) = model.id_and_mark(source) else panic("an extract's records are the model's")
    entries.push(Entry { number: at + 1, id, mark, is_part: parts.has(source) })
  }

  prove every entry in entries {
    source = sources[entry.number - 1]
    entry.is_part == any whole: Int {
      whole != source
        and is_chosen(model, pieces, without, whole)
        and is_part_of(model, source, whole)
    }
  }

  prove every number in chosen {
    any entry in entries { sources.get(entry.number - 1) == number }
  }

  entries
}

// A chosen record's parts are chosen too, or else left out with all of theirs. So there's no need
// to look more than one level down.
fn parts_of_others(model: Model, chosen: Set<Int>) -> Set<Int> {
  claim every part: Int {
    result.has(part) == any whole in chosen { whole != part and is_part_of(model, part, whole) }
  }

  proof model.has_parts_cataloged()
  var parts = Set<Int>()
  for whole in chosen {
    invariant every part: Int {
      parts.has(part) == any done in chosen {
        not _rest.has(done) and done != part and is_part_of(model, part, done)
      }
    }

    spec before = parts
    links = model.catalog.parts.at(whole)
    for at, link in links {
      invariant every part: Int {
        parts.has(part)
          == (before.has(part) or (part != whole and has_part(links[..at], whole, part)))
      }

      if link.item.part != whole { parts.add(link.item.part) }
    }
  }

  parts
}
