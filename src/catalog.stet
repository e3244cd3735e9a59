// The indexes that a search and a piece list use, so that neither reads a relationship again.

must only panic explicitly

import fnv
import ./index { Filed, Index }
import ./outline { Outline }
import ./reader { Span }
import ./rules { Position, Rule }

data Mark { number: Int, span: Span }
data Property { number: Int, name: Span, value: Span }

pub type Catalog {
  marks: Index<Mark>,                  // By the hash of the mark.
  properties: Index<Property>,         // By the hash of the value.
  sets: Index<Int>,                    // From a property to the sets that have it.
  givers: Index<Int>,                  // From a set to the relationships that give it.
  pub readonly receivers: Index<Int>,  // From such a relationship to its members.
  pub readonly parts: Index<Int>,      // From an assembly to its own parts.
}

// A catalog's entries, in the order that the model has them.
pub type Draft {
  marks: List<Filed<Mark>> = [],
  properties: List<Filed<Property>> = [],
  sets: List<Filed<Int>> = [],
  givers: List<Filed<Int>> = [],
  receivers: List<Filed<Int>> = [],
  parts: List<Filed<Int>> = [],
}

pub fn Draft.new() -> Draft { Draft {} }

pub fn Draft.add_record(edit self, number: Int, outline: Outline, rule: Rule, text: [u8]) {
  if rule.mark is some(position) and outline.value_at(position, text) is some(span) {
    @marks.push(Filed { key: key_of(span.of(text)), item: Mark { number, span } })
  }

  if rule.property is some(positions)
      and outline.value_at(positions.name, text) is some(name)
      and outline.value_at(positions.value, text) is some(value) {
    @properties.push(Filed { key: key_of(value.of(text)), item: Property { number, name, value } })
  }

  if rule.set is some(position) { link_back(edit @sets, number, outline, position) }
  if rule.gives is some(position) {
    link_back(edit @givers, number, outline, position)
    link_members(edit @receivers, number, outline, rule)
  }

  for position in rule.whole {
    for whole in outline.references_at(position) {
      link_members(edit @parts, whole.number, outline, rule)
    }
  }
}

// Files a record under each one that its attribute refers to.
fn link_back(edit links: List<Filed<Int>>, item: Int, outline: Outline, position: Position) {
  for target in outline.references_at(position) { links.push(Filed { key: target.number, item }) }
}

// Files each of a relationship's members under the key.
fn link_members(edit links: List<Filed<Int>>, key: Int, outline: Outline, rule: Rule) {
  for position in rule.members {
    for member in outline.references_at(position) { links.push(Filed { key, item: member.number }) }
  }
}

pub fn Catalog.new(take draft: Draft) -> Catalog {
  Catalog {
    marks: Index.new(take draft.marks),
    properties: Index.new(take draft.properties),
    sets: Index.new(take draft.sets),
    givers: Index.new(take draft.givers),
    receivers: Index.new(take draft.receivers),
    parts: Index.new(take draft.parts),
  }
}

// Returns the records that have a mark, in order of their numbers.
pub fn Catalog.marked(self, mark: [u8], text: [u8]) -> List<Int> {
  var numbers = List<Int>()
  for filed in @marks.at(key_of(mark)) {
    if filed.item.span.of(text) == mark { numbers.push(filed.item.number) }
  }

  in_order(numbers)
}

// Returns the relationships that give a property, in order of their numbers.
pub fn Catalog.giving(self, name: [u8], value: [u8], text: [u8]) -> List<Int> {
  var properties = List<Int>()
  for filed in @properties.at(key_of(value)) {
    if filed.item.name.of(text) == name and filed.item.value.of(text) == value {
      properties.push(filed.item.number)
    }
  }

  follow(@givers, follow(@sets, properties))
}

// Returns the records that any of these lead to, in order of their numbers.
pub fn follow(links: Index<Int>, keys: [Int]) -> List<Int> {
  var numbers = List<Int>()
  for key in keys {
    for link in links.at(key) { numbers.push(link.item) }
  }

  in_order(numbers)
}

fn key_of(value: [u8]) -> Int { fnv.hash_32(value) }

fn in_order(take numbers: List<Int>) -> List<Int> {
  numbers.sort_by_int(number => number)
  numbers.dedup()
  numbers
}
