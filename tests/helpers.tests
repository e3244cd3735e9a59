// What the tests of the example stand and the IFC table share.

import ../steel { Extract, extract, extract_without, parse_model, parse_table }
import ../src/choose { Piece }
import ../src/model { Model }
import ../src/name { Name }
import ../src/samples { closing }
import ../src/search { Condition, Property, Search }

pub const ifc_table: Str = embed "../tables/ifc.txt"
pub const stand: Str = embed "../examples/stand.ifc"
pub const lift_b1: [u8] = embed "../examples/lift-b1.ifc"  // This was worked out by hand.

// Records to add to the stand, which have marks and lift numbers. test/hosts.sh uses them too.
pub const erection: Str = embed "erection.txt"
pub const planned: Text = stand_with(erection)

// The project, its units and the placement #21, which come for any piece that's placed there.
pub const base: List<Int> = [10, 11, 12, 13, 14, 15, 21]

// Returns the stand, with more records at the end of its DATA section.
pub fn stand_with(records: Str) -> Text { stand.replace(closing, "{records}\n{closing}") }

pub fn parse(text: [u8], rules: [u8] = ifc_table) -> Model { parse_model(text, parse_table(rules)) }

// Each word is a name, as the small caller takes it: #12, or else an identifier.
fn names(words: Str) -> List<Name> {
  words.words().map(word => {
    if word.strip_prefix("#")?.to_int() is some(number) { return Name.number(number) }
    Name.id(copy word.bytes)
  })
}

pub fn pieces(words: Str) -> List<Piece> { names(words).map(name => piece_named(name)) }

pub fn piece_named(name: Name) -> Piece {
  match name {
    :number(number) => :number(number)
    :id(id) => :id(id)
  }
}

pub fn lift(text: [u8], chosen: [Piece], without: Str = "") -> Extract {
  extract_without(parse(text), chosen, names(without))
}

pub fn lift_records(text: [u8], numbers: [Int]) -> Extract {
  extract(parse(text), numbers.map(number => Piece.number(number)))
}

// Returns the words with which a lift is refused.
pub fn lift_error(text: [u8], chosen: [Piece], without: Str = "") -> Text {
  _ = lift(text, chosen, without) catch error { return "{error}" }
  "none"
}

// The same for a model or its table.
pub fn parse_error(text: [u8], rules: [u8] = ifc_table) -> Text {
  _ = parse(text, rules) catch error { return "{error}" }
  "none"
}

pub fn find(expected: Int?, conditions: [Condition]) -> Piece {
  :search(Search { expected, conditions: copy conditions })
}

pub fn mark(text: Str) -> Condition { :mark(copy text.bytes) }

pub fn property(name: Str, value: Str) -> Condition {
  :property(Property { name: copy name.bytes, value: copy value.bytes })
}

pub fn listed(found: Extract) -> List<Text> {
  found.pieces.map(entry => {
    id = entry.id?.utf8_lossy() else "-"
    tag = entry.mark?.utf8_lossy() else "-"
    "#{entry.number} | {id} | {tag} | {if entry.is_part { "part" } else { "piece" }}"
  })
}
