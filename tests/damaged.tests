// Gives the library models and tables that were cut short, or had some bytes changed or zeroed.

import random
import ../steel { extract, parse_model, parse_table }
import ../src/choose { Piece }
import ../src/reader { SyntaxError }
import ../src/samples { idle_table }
import ./helpers { ifc_table, lift_b1, lift_records, parse, parse_error, stand }
import ./models { random_file, rules }

const meaningful: [u8] = "#$'\"\\/*(),;=. 07E"

test "a random model that's cut short is refused for that" (seed: Int) {
  var rng = random.new(seed)
  text = random_file(edit rng).text().trim_end().bytes
  for _ in 0..20 {
    cut = text[..rng.below(text.size)]
    expect parse_model(cut, parse_table(rules)) fails :syntax(SyntaxError {
      is_cut_short: true,
      ..,
    })
  }
}

// Overwrites a run of a text's bytes with NULs, and returns the line on which that begins.
fn zero_some(edit rng: random.Rng, edit text: List<u8>) -> Int {
  start = rng.below(text.size)
  size = rng.below(if rng.below(2) == 0 { 1 } else { text.size - start }) + 1
  for edit byte in text[start..start + size] { byte = 0 }
  text[..start].replace("\r\n", "\n").count(byte => byte is '\r' | '\n') + 1
}

test "a random model with zeros anywhere in it is refused at their line" (seed: Int) {
  var rng = random.new(seed)
  whole = random_file(edit rng).text()
  for _ in 0..20 {
    var text = copy whole.trim_end().bytes
    line = zero_some(edit rng, edit text)
    expect parse_model(text, parse_table(rules)) fails error
      and "{error}" == "line {line}: there's a NUL, so the model is damaged"
  }
}

test "a table with zeros anywhere in it is refused at their line" (seed: Int) {
  var rng = random.new(seed)
  var text = rules.replace("\n", " # A comment.{each("\n", "\r\n", "\r")}").into_bytes()
  line = zero_some(edit rng, edit text)
  expect parse_table(text) fails error
    and "{error}" == "line {line} of the table: there's a NUL, so the table is damaged"
}

test "whatever is lifted from a damaged model, each reference in it resolves" (seed: Int) {
  var rng = random.new(seed)
  for _ in 0..20 {
    file = random_file(edit rng)
    var text = file.text().into_bytes()
    for _ in 0..rng.below(2) + 1 {
      at = rng.below(text.size)
      if rng.below(2) == 0 { text.remove(at) }
      if rng.below(2) == 0 { text.insert(at, meaningful[rng.below(meaningful.size)]) }
    }

    model = parse_model(text, parse_table(rules)) catch _ { continue }
    for item in file.items() {
      found = extract(model, [:number(item.number)]) catch _ { continue }

      // With no relationships, nothing is trimmed, so a member that was left dangling would be
      // refused.
      all = List.filled_by(found.sources.size, at => Piece.number(at + 1))
      expect extract(parse_model(found.text, parse_table(idle_table)), all).text == found.text
    }
  }
}

fn zeroed(text: [u8], start: Int, size: Int) -> List<u8> {
  concat([text[..start], List.filled(size, u8(0)), text[start + size..]])
}

test "a model with a block of zeros in it is refused at that line" {
  expect parse_error(zeroed(stand, 2028, 512)) == "line 45: there's a NUL, so the model is damaged"
  expect parse_error(stand.replace("Beam B2", "Beam\u{0}B2"))
    == "line 32: there's a NUL, so the model is damaged"
}

test "zeros after the model are ignored" {
  expect lift_records(concat([stand, List.filled(512, u8(0))]), [100]).text == lift_b1
}

test "a table with a block of zeros in it is refused at that line" {
  start = ifc_table.find_bytes("Where a piece stands") else panic("the table has that comment")
  expect parse_error(stand, zeroed(ifc_table, start, 512))
    == "line 28 of the table: there's a NUL, so the table is damaged"
}

test "a table that names no entity is refused" {
  expect parse_error(stand, each("", "\u{FEFF}", "# Steel\r\n\n \t\n#IFCPROJECT always"))
    == "line 1 of the table: it names no entity"
}

test "a table of one line is enough" {
  model = parse(stand, "IFCPROJECT always")
  expect extract(model, [:number(300)]).sources == [10, 11, 12, 13, 14, 15, 21, 300]
}
