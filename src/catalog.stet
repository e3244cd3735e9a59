// The indexes that a search and a piece list use, so that neither reads a relationship again.

must only panic explicitly

import fnv
import ./index { Filed, Index }
import ./outline { Outline }
import ./reader { Span }
import ./rules { Position, Rule }
import ./search { Property }

data MarkAt { number: Int, span: Span }
data PropertyAt { number: Int, name: Span, value: Span }

// `properties` and `sets` aren't sorted. They can be most of a model, and parsing would be far
// slower.
pub type Catalog {
  marks: Index<MarkAt>,                 // By the hash of the mark.
  properties: List<Filed<PropertyAt>>,  // By the hash of the name and the value.
  sets: List<Filed<Int>>,               // From a property to the sets that have it.
  pub readonly givers: Index<Int>,      // From a set to the relationships that give it.
  pub readonly receivers: Index<Int>,   // From such a relationship to its members.
  pub readonly parts: Index<Int>,       // From an assembly to its own parts.
}

// The entries of a catalog that one lift's searches may need.
pub type Shortlist { properties: Index<PropertyAt>, sets: Index<Int> }

// A catalog's entries, in the order that the model has them.
pub type Draft {
  marks: List<Filed<MarkAt>> = [],
  properties: List<Filed<PropertyAt>> = [],
  sets: List<Filed<Int>> = [],
  givers: List<Filed<Int>> = [],
  receivers: List<Filed<Int>> = [],
  parts: List<Filed<Int>> = [],
}

pub fn Draft.new() -> Draft { Draft {} }

pub fn Draft.add_record(edit self, number: Int, outline: Outline, rule: Rule, text: [u8]) {
  if rule.mark is some(position) and outline.value_at(position, text) is some(span) {
    @marks.push(Filed { key: mark_key(span.of(text)), item: MarkAt { number, span } })
  }

  if rule.property is some(positions)
      and outline.value_at(positions.name, text) is some(name)
      and outline.value_at(positions.value, text) is some(value) {
    key = property_key(name.of(text), value.of(text))
    @properties.push(Filed { key, item: PropertyAt { number, name, value } })
  }

  if rule.set is some(position) { link_back(edit @sets, number, outline, position) }
  if rule.gives is some(position) {
    link_back(edit @givers, number, outline, position)
    link_members(edit @receivers, number, outline, rule)
  }

  for position in rule.whole {
    for whole in outline.references_at(position) {
      link_members(edit @parts, whole.number, outline, rule)
    }
  }
}

// Files a record under each one that its attribute refers to.
fn link_back(edit links: List<Filed<Int>>, item: Int, outline: Outline, position: Position) {
  for target in outline.references_at(position) { links.push(Filed { key: target.number, item }) }
}

// Files each of a relationship's members under the key.
fn link_members(edit links: List<Filed<Int>>, key: Int, outline: Outline, rule: Rule) {
  for position in rule.members {
    for member in outline.references_at(position) { links.push(Filed { key, item: member.number }) }
  }
}

pub fn Catalog.new(take draft: Draft) -> Catalog {
  Catalog {
    marks: Index.new(take draft.marks),
    properties: take draft.properties,
    sets: take draft.sets,
    givers: Index.new(take draft.givers),
    receivers: Index.new(take draft.receivers),
    parts: Index.new(take draft.parts),
  }
}

// Returns the records that have a mark, in order of their numbers.
pub fn Catalog.marked(self, mark: [u8], text: [u8]) -> List<Int> {
  var numbers = List<Int>()
  for filed in @marks.at(mark_key(mark)) {
    if filed.item.span.of(text) == mark { numbers.push(filed.item.number) }
  }

  in_order(numbers)
}

// Looks for all of these properties in one pass over the model's, and one over its sets.
pub fn Catalog.shortlist(self, wanted: [Property]) -> Shortlist {
  if wanted.is_empty() {
    return Shortlist { properties: Index.new([]), sets: Index.new([]) }
  }

  keys = Set.of(wanted.map(property => property_key(property.name, property.value)))
  properties = @properties.filter(filed => keys.has(filed.key))
  numbers = Set.of(properties.map(filed => filed.item.number))
  sets = @sets.filter(link => numbers.has(link.key))
  Shortlist { properties: Index.new(properties), sets: Index.new(sets) }
}

// Returns the sets that have a property, in order of their numbers.
pub fn Shortlist.sets_with(self, wanted: Property, text: [u8]) -> List<Int> {
  var numbers = List<Int>()
  for filed in @properties.at(property_key(wanted.name, wanted.value)) {
    if filed.item.name.of(text) == wanted.name and filed.item.value.of(text) == wanted.value {
      numbers.push(filed.item.number)
    }
  }

  follow(@sets, numbers)
}

// Returns the records that any of these lead to, in order of their numbers.
pub fn follow(links: Index<Int>, keys: [Int]) -> List<Int> {
  var numbers = List<Int>()
  for key in keys {
    for link in links.at(key) { numbers.push(link.item) }
  }

  in_order(numbers)
}

fn mark_key(mark: [u8]) -> Int { fnv.hash_32(mark) }

fn property_key(name: [u8], value: [u8]) -> Int { fnv.hash_32(value, fnv.hash_32(name)) }

fn in_order(take numbers: List<Int>) -> List<Int> {
  numbers.sort_by_int(number => number)
  numbers.dedup()
  numbers
}
