// Small random models, as values that can be printed. None of this uses the library.

import random

const other_rules = """
  GROUP members=2
  JOINT members=2,3
  BOLTED members=4,2,3
  GRID members=2,3 ends=any
  PARTS members=3 whole=2
  SPLICE members=2,4 whole=3
  STYLE members=2 follow=3
  FIXED members=2,3 hardware=4
  CLIP members=3,4 hardware=2 follow=5 ends=any
  PROJECT always
  """

// The table without the four settings that are for searches.
pub const rules_without_searches = other_rules + "\n" + """
  GIVES members=2,4 follow=3
  """

pub const rules = other_rules + "\n" + """
  GIVES members=2,4 follow=3 gives=3
  MARKED mark=2
  PROPERTY property=3,2
  SET set=2
  """

// A `plain` attribute may hold anything, and a `single` one no list of references. A search
// compares a `value`, and `links` lead it to sets or to properties.
pub type Role = plain | single | end | whole | hardware | value | links

// These say what `rules` does, for each attribute after the first. A complex record has
// relationships' names in it, but isn't one.
pub table Entity | title: Str | roles: [Role] {
  thing          | "THING"    | [:plain, :plain]
  complex        | "GROUP"    | [:plain, :plain]
  leaf           | "LEAF"     | []
  group          | "GROUP"    | [:end, :single]
  joint          | "JOINT"    | [:end, :end, :single]
  bolted         | "BOLTED"   | [:end, :end, :end]
  grid           | "GRID"     | [:end, :end, :single]
  parts          | "PARTS"    | [:whole, :end]
  splice         | "SPLICE"   | [:end, :whole, :end]
  style          | "STYLE"    | [:end, :plain]
  fixed          | "FIXED"    | [:end, :end, :hardware, :single]
  clip           | "CLIP"     | [:hardware, :end, :end, :plain]
  project        | "PROJECT"  | [:plain]
  gives          | "GIVES"    | [:end, :links, :end]
  marked         | "MARKED"   | [:value, :plain]
  property       | "PROPERTY" | [:value, :value]
  set            | "SET"      | [:links, :plain]
}

// With this mix, a search often finds something.
pub const searchable: List<Entity> = [
  :marked,
  :marked,
  :marked,
  :property,
  :property,
  :set,
  :set,
  :gives,
  :gives,
  :parts,
  :splice,
]

// With this one, hardware is often a relationship's member.
pub const jointed: List<Entity> = [:fixed, :fixed, :clip, :parts, :splice, :group]

// An end's `text` is how the model spells it. If it isn't a list, it has one number, or none for $.
pub data End { numbers: List<Int>, is_list: Bool, text: Text }
pub type Chunk = text(Text) | need(Int, Text) | hardware(Int, Text) | end(End)

// `chunks` are all that follows its number, and `before` is what stands between it and the last.
// `values` are what a search sees in its `value` attributes.
pub data Item {
  number: Int,
  before: Text,
  chunks: List<Chunk> = [],
  id: Text? = none,
  whole: Int? = none,
  needs_every_end: Bool = true,
  always_comes: Bool = false,
  entity: Entity = :leaf,
  values: List<Text?> = [],
  links: List<Int> = [],
}

pub data Section { heading: Text, items: List<Item> }
pub data File { header: Text, sections: List<Section> }

pub const missing_number = 404

// Some of these are given to several records, and they differ in the ways that a lookup might miss.
// "7" and "" are also marks.
pub const ids: List<Text> = ["a", "A", "a ", "ab", "", "7", "#7", "a''b", `\X\61`, "3vB2$0", "ä"]

const blanks: List<Text> = [" ", "\r\n\t", "/* #7, 'a */", " /**/ /*);*/"]
const headings: List<Text> = ["DATA;", "data ;", "DATA('#7',('IFC4'));", "DATA /* #7 */ ();"]

const literals: List<Text> = [
  "-0.",
  "1.50E+03",
  "007",
  `"0F"`,
  ".T.",
  "*",
  "$",
  "()",
  "M(2.0)",
  "('#7','a')",
  `(('\S\''))`,
]

// How a value is written, and what a search sees in it.
const values: List<(Text, Text?)> = [
  ("'7'", "7"),
  ("7", "7"),
  ("L( /* 8 */ '7' )", "7"),
  ("I(7)", "7"),
  ("'.T.'", ".T."),
  ("B(.T.)", ".T."),
  ("''", ""),
  ("7.", "7."),
  (`"07"`, `"07"`),
  ("$", none),
  ("(7)", none),
  ("L(7,7)", none),
  ("L(I(7))", none),
]

// Most of them are 7, so that several records often share one.
pub fn random_value(edit rng: random.Rng) -> (Text, Text?) {
  values[rng.below(if rng.below(2) == 0 { 4 } else { values.size })]
}

pub fn File.items(self) -> List<Item> { @sections.flat_map(section => section.items) }

pub fn File.text(self) -> Text {
  var text = "{@header}\n"
  for section in @sections {
    text.add("{section.heading}\n")
    for item in section.items {
      chunks = item.chunks.map(chunk => match chunk {
        :text(spelling) | :need(_, spelling) | :hardware(_, spelling) => spelling
        :end(end) => end.text
      })

      text.add("{item.before}#{item.number}{chunks.join("")}\n")
    }

    text.add("ENDSEC;\n")
  }

  text + "END-ISO-10303-21;\n"
}

pub fn pick(edit rng: random.Rng, texts: [Text]) -> Text { texts[rng.below(texts.size)] }

pub fn random_file(edit rng: random.Rng, entities: [Entity] = Entity.all) -> File {
  var numbers = List.filled_by(rng.below(24) + 1, i => i * 7)
  rng.shuffle(edit numbers)

  kinds = Map.of(numbers, number => {
    (number, if rng.below(3) == 0 { Entity.leaf } else { entities[rng.below(entities.size)] })
  })

  var sections = [Section { heading: pick(edit rng, headings), items: [] }].list()
  for number in numbers {
    while rng.below(10) == 0 {
      sections.push(Section { heading: pick(edit rng, headings), items: [] })
    }

    sections[sections.size - 1].items.push(random_item(edit rng, number, kinds))
  }

  File { header: "ISO-10303-21;HEADER;{blank(edit rng)}FILE_NAME('#7');ENDSEC;", sections }
}

fn blank(edit rng: random.Rng) -> Text {
  if rng.below(4) == 0 { pick(edit rng, blanks) } else { "" }
}

fn random_item(edit rng: random.Rng, number: Int, kinds: Map<Int, Entity>) -> Item {
  entity = kinds[number]
  numbers = kinds.keys()
  var item = Item {
    number,
    before: blank(edit rng),
    needs_every_end: entity is not (:grid | :clip),
    always_comes: entity is :project,
    entity,
  }

  item.add_token(edit rng, "=")
  if entity is :complex { item.add_token(edit rng, "(") }
  item.add_token(
    edit rng,
    if rng.below(4) == 0 { entity.title.lower_ascii() } else { entity.title },
  )
  item.add_token(edit rng, "(")

  if rng.below(3) == 0 {
    item.add_token(edit rng, pick(edit rng, literals))
  } else {
    id = if rng.below(3) == 0 { pick(edit rng, ids) } else { "piece {number}" }
    item.add_token(edit rng, "'{id}'")
    if entity is not :complex { item.id = id }
  }

  for role in entity.roles {
    if entity is :marked | :property | :set and rng.below(12) == 0 { break }
    item.add_token(edit rng, if entity is :complex and rng.below(2) == 0 { ")JOINT(" } else { "," })
    match role {
      :plain => item.add_value(edit rng, numbers, 3)
      :single => item.add_value(edit rng, numbers, 0)
      :end => item.add_end(edit rng, numbers)
      :whole if rng.below(5) == 0 => item.add_token(edit rng, "$")
      :whole => item.whole = item.add_need(edit rng, numbers)
      :hardware => item.add_hardware(edit rng, numbers)
      :value => {
        (written, value) = random_value(edit rng)
        item.add_token(edit rng, written)
        item.values.push(value)
      }
      :links => {
        wanted: Entity = if entity is :set { :property } else { :set }
        item.add_links(edit rng, numbers.filter(other => kinds[other] == wanted) + [numbers[0]])
      }
    }
  }

  if entity is :complex { item.add_token(edit rng, ")") }
  item.add_token(edit rng, ")")
  item.add_token(edit rng, ";")
  item
}

// Half of the references are to the first few records, so that a lift often has a joint's ends.
fn random_reference(edit rng: random.Rng, numbers: [Int]) -> (Int, Text) {
  count = if rng.below(2) == 0 { min(numbers.size, 3) } else { numbers.size }
  number = if rng.below(40) == 0 { missing_number } else { numbers[rng.below(count)] }
  (number, "#{number.zero_pad(rng.below(4))}")
}

fn Item.add_token(edit self, edit rng: random.Rng, token: Str) {
  @chunks.push(:text(blank(edit rng) + token))
}

fn Item.add_need(edit self, edit rng: random.Rng, numbers: [Int]) -> Int {
  (number, spelling) = random_reference(edit rng, numbers)
  @add_token(edit rng, "")
  @chunks.push(:need(number, spelling))
  number
}

fn Item.add_value(edit self, edit rng: random.Rng, numbers: [Int], depth: Int) {
  match rng.below(if depth > 0 { 5 } else { 3 }) {
    0 => @add_token(edit rng, pick(edit rng, literals))
    1 => @add_token(edit rng, "'{pick(edit rng, ids)}'")
    2 => _ = @add_need(edit rng, numbers)
    else => {
      if rng.below(3) == 0 { @add_token(edit rng, "SET") }
      @add_token(edit rng, "(")
      for index in 0..rng.below(4) {
        if index > 0 { @add_token(edit rng, ",") }
        @add_value(edit rng, numbers, depth - 1)
      }

      @add_token(edit rng, ")")
    }
  }
}

fn Item.add_hardware(edit self, edit rng: random.Rng, numbers: [Int]) {
  start = @chunks.size
  if rng.below(4) == 0 { @add_value(edit rng, numbers, 3) } else { @add_links(edit rng, numbers) }
  for edit chunk in @chunks[start..] {
    if chunk is :need(number, spelling) { chunk = :hardware(number, spelling) }
  }
}

fn Item.add_links(edit self, edit rng: random.Rng, numbers: [Int]) {
  (opening, closing, count) = match rng.below(4) {
    0 => ("", "", 1)
    1 => ("SETS((", "))", rng.below(5))
    else => ("(", ")", rng.below(5))
  }

  @add_token(edit rng, opening)
  for index in 0..count {
    if index > 0 { @add_token(edit rng, ",") }
    link = @add_need(edit rng, numbers)
    @links.push(link)
  }

  @add_token(edit rng, closing)
}

fn Item.add_end(edit self, edit rng: random.Rng, numbers: [Int]) {
  is_list = rng.below(2) == 0
  count = if is_list { rng.below(5) } else { min(rng.below(6), 1) }
  references = List.filled_by(count, _ => random_reference(edit rng, numbers))
  text = if is_list {
    "({references.map(reference => blank(edit rng) + reference.1).join(",")}{blank(edit rng)})"
  } else {
    references.first()?.1 else "$"
  }

  @add_token(edit rng, "")
  @chunks.push(:end(End { numbers: references.map(reference => reference.0), is_list, text }))
}
