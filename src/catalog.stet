// The indexes that the table's rules call for, so that nothing has to look through the whole model
// for them. A lift finds here its relationships, its assemblies' parts and what always comes. Parts
// are also looked up to leave them out, to count them and to list them. Marks serve searches and
// the check that an identifier is no record's mark, and the rest serve searches by property.

must only panic explicitly

part proofs/catalog

import fnv
import ./index { Filed, Index }
import ./outline { Outline }
import ./reader { Span }
import ./rules { Position, Rule }
import ./search { Property }

data MarkAt { number: Int, span: Span }
data PropertyAt { number: Int, name: Span, value: Span }

// A relationship has a record among its members, in the attribute at `position`.
pub data Mention { relationship: Int, position: Position }

// A relationship lists this part among its members.
pub data Listing { relationship: Int, part: Int }

// `properties` and `sets` aren't sorted. They can be most of a model, and parsing would be far
// slower.
pub type Catalog {
  pub readonly mentions: Index<Mention>,  // From a record to the relationships that point at it.
  pub readonly parts: Index<Listing>,     // From an assembly to its own parts.
  pub readonly always: List<Int>,         // The records that come with every lift.
  marks: Index<MarkAt>,                   // By the hash of the mark.
  properties: List<Filed<PropertyAt>>,    // By the hash of the name and the value.
  pub readonly sets: List<Filed<Int>>,    // From a property to the sets that have it.
  pub readonly givers: Index<Int>,        // From a set to the relationships that give it.
  pub readonly receivers: Index<Int>,     // From such a relationship to its members.
}

// The entries of a catalog that one lift's searches may need.
pub type Shortlist { properties: Index<PropertyAt>, sets: Index<Int> }

// A catalog's entries, in the order that the model has them.
pub type Draft {
  mentions: List<Filed<Mention>> = [],
  parts: List<Filed<Listing>> = [],
  always: List<Int> = [],
  marks: List<Filed<MarkAt>> = [],
  properties: List<Filed<PropertyAt>> = [],
  sets: List<Filed<Int>> = [],
  givers: List<Filed<Int>> = [],
  receivers: List<Filed<Int>> = [],
}

// What a catalog can know. `Link` says what its two numbers are, in the order of the fields above.
pub type Fact =
  | mention(Filed<Mention>)
  | listing(Filed<Listing>)
  | always(Int)
  | mark(Int, List<u8>)
  | property(Int, Property)
  | link(Link, Int, Int)

pub type Link = set | giver | receiver

pub fn Draft.new() -> Draft { Draft {} }

pub fn Draft.add_record(edit self, number: Int, outline: Outline, rule: Rule, text: [u8]) {
  proved require outline.is_of(text) and @is_of(text)
  claim never panics
  claim @is_of(text)
  claim every fact: Fact {
    @has(fact, text) == ((old self).has(fact, text) or states(fact, number, outline, rule, text))
  }

  add_mentions(edit @mentions, number, outline, rule)
  add_parts(edit @parts, number, outline, rule)
  if rule.always_comes { @always.push(number) }
  add_mark(edit @marks, number, outline, rule, text)
  add_property(edit @properties, number, outline, rule, text)
  if rule.set is some(position) { link_back(edit @sets, number, outline, position) }
  if rule.gives is some(position) {
    link_back(edit @givers, number, outline, position)
    link_members(edit @receivers, number, outline, rule)
  }
}

fn add_mentions(
  edit mentions: List<Filed<Mention>>,
  relationship: Int,
  outline: Outline,
  rule: Rule,
) {
  claim every filed: Filed<Mention> {
    mentions.has(filed)
      == ((old mentions).has(filed) or states_mention(filed, relationship, outline, rule))
  }

  for position in rule.members {
    for member in outline.references_at(position) {
      mentions.push(Filed { key: member.number, item: Mention { relationship, position } })
    }
  }
}

// The parts are filed in the order that they're written, whatever order the rule names their
// attributes in. That decides which missing part an error names.
fn add_parts(edit parts: List<Filed<Listing>>, relationship: Int, outline: Outline, rule: Rule) {
  claim every filed: Filed<Listing> {
    parts.has(filed) == ((old parts).has(filed) or states_part(filed, relationship, outline, rule))
  }

  for position in rule.whole {
    for whole in outline.references_at(position) {
      add_parts_of(edit parts, whole.number, relationship, outline, rule)
    }
  }
}

fn add_parts_of(
  edit parts: List<Filed<Listing>>,
  whole: Int,
  relationship: Int,
  outline: Outline,
  rule: Rule,
) {
  claim every filed: Filed<Listing> {
    parts.has(filed)
      == ((old parts).has(filed)
        or (filed.key == whole
          and filed.item.relationship == relationship
          and refers_to(outline, rule.members, filed.item.part)))
  }

  for index in 0..outline.attributes.size {
    if not rule.members.has(index + 1) { continue }
    for member in outline.references_at(index + 1) {
      parts.push(Filed { key: whole, item: Listing { relationship, part: member.number } })
    }
  }
}

fn add_mark(
  edit marks: List<Filed<MarkAt>>,
  number: Int,
  outline: Outline,
  rule: Rule,
  text: [u8],
) {
  proved require outline.is_of(text) and are_marks_in(marks, text)
  claim are_marks_in(marks, text)
  claim every other: Int, mark: List<u8> {
    has_mark(marks, other, mark, text)
      == (has_mark(old marks, other, mark, text)
        or (other == number and states_mark(outline, rule, text, mark)))
  }

  span = outline.value_at(rule.mark else return, text) else return
  marks.push(Filed { key: mark_key(span.of(text)), item: MarkAt { number, span } })
}

fn add_property(
  edit properties: List<Filed<PropertyAt>>,
  number: Int,
  outline: Outline,
  rule: Rule,
  text: [u8],
) {
  proved require outline.is_of(text) and are_properties_in(properties, text)
  claim are_properties_in(properties, text)
  claim every other: Int, wanted: Property {
    has_property(properties, other, wanted, text)
      == (has_property(old properties, other, wanted, text)
        or (other == number and states_property(outline, rule, text, wanted)))
  }

  positions = rule.property else return
  name = outline.value_at(positions.name, text) else return
  value = outline.value_at(positions.value, text) else return
  key = property_key(name.of(text), value.of(text))
  properties.push(Filed { key, item: PropertyAt { number, name, value } })
}

// Files a record under each one that its attribute refers to.
fn link_back(edit links: List<Filed<Int>>, item: Int, outline: Outline, position: Position) {
  claim every from: Int, to: Int {
    has_link(links, from, to)
      == (has_link(old links, from, to) or (to == item and outline.targets(position).has(from)))
  }

  for target in outline.references_at(position) { links.push(Filed { key: target.number, item }) }
}

// Files each of a relationship's members under the key.
fn link_members(edit links: List<Filed<Int>>, key: Int, outline: Outline, rule: Rule) {
  claim every from: Int, to: Int {
    has_link(links, from, to)
      == (has_link(old links, from, to) or (from == key and refers_to(outline, rule.members, to)))
  }

  for position in rule.members {
    for member in outline.references_at(position) { links.push(Filed { key, item: member.number }) }
  }
}

pub fn Catalog.new(take draft: Draft, text: ProofOnly<[u8]>) -> Catalog {
  proved require draft.is_of(text)
  claim result.is_of(text)
  claim every fact: Fact { result.has(fact, text) == (old draft).has(fact, text) }

  Catalog {
    mentions: Index.new(take draft.mentions),
    parts: Index.new(take draft.parts),
    always: take draft.always,
    marks: Index.new(take draft.marks),
    properties: take draft.properties,
    sets: take draft.sets,
    givers: Index.new(take draft.givers),
    receivers: Index.new(take draft.receivers),
  }
}

// Returns the records that have a mark, in order of their numbers.
pub fn Catalog.marked(self, mark: [u8], text: [u8]) -> List<Int> {
  proved require @is_of(text)
  claim is_in_order(result)
  claim every number: Int { result.has(number) == @has(:mark(number, copy mark), text) }

  var numbers = List<Int>()
  candidates = @marks.at(mark_key(mark))
  for at, filed in candidates {
    invariant every number: Int {
      numbers.has(number) == has_mark(candidates[..at], number, mark, text)
    }

    if filed.item.span.of(text) == mark { numbers.push(filed.item.number) }
  }

  in_order(numbers)
}

// Looks for all of these properties in one pass over the model's, and one over its sets.
pub fn Catalog.shortlist(self, wanted: [Property], text: ProofOnly<[u8]>) -> Shortlist {
  proved require @is_of(text)
  claim every property in wanted { result.covers(self, property, text) }

  if wanted.is_empty() {
    return Shortlist { properties: Index.new([]), sets: Index.new([]) }
  }

  keys = Set.of(wanted.map(property => property_key(property.name, property.value)))
  properties = @properties.filter(filed => keys.has(filed.key))
  numbers = Set.of(properties.map(filed => filed.item.number))
  sets = @sets.filter(link => numbers.has(link.key))
  Shortlist { properties: Index.new(properties), sets: Index.new(sets) }
}

// Returns the sets that have a property, in order of their numbers.
pub fn Shortlist.sets_with(
  self,
  wanted: Property,
  text: [u8],
  catalog: ProofOnly<Catalog>,
) -> List<Int> {
  proved require @covers(catalog, wanted, text)
  claim every set: Int {
    result.has(set) == any number: Int {
      catalog.has(:property(number, wanted), text) and catalog.has(:link(:set, number, set), text)
    }
  }

  var numbers = List<Int>()
  candidates = @properties.at(property_key(wanted.name, wanted.value))
  for at, filed in candidates {
    invariant every number: Int {
      numbers.has(number) == has_property(candidates[..at], number, wanted, text)
    }

    if filed.item.name.of(text) == wanted.name and filed.item.value.of(text) == wanted.value {
      numbers.push(filed.item.number)
    }
  }

  prove every number: Int {
    numbers.has(number) == has_property(@properties.all(), number, wanted, text)
  }

  linked_from(@sets, numbers)
}

// Returns the records that any of these lead to, in order of their numbers.
pub fn linked_from(links: Index<Int>, keys: [Int]) -> List<Int> {
  claim is_in_order(result)
  claim every item: Int {
    result.has(item) == any key in keys { has_link(links.all(), key, item) }
  }

  var numbers = List<Int>()
  for key in keys {
    spec before = numbers
    found = links.at(key)
    for index, link in found {
      invariant every item: Int {
        numbers.has(item) == (before.has(item) or has_link(found[..index], key, item))
      }

      numbers.push(link.item)
    }
  }

  in_order(numbers)
}

fn mark_key(mark: [u8]) -> Int { fnv.hash_32(mark) }

fn property_key(name: [u8], value: [u8]) -> Int { fnv.hash_32(value, fnv.hash_32(name)) }

pub spec fn is_in_order(numbers: [Int]) -> Bool { numbers.strictly_sorted((a, b) => a < b) }

fn in_order(take numbers: List<Int>) -> List<Int> {
  claim is_in_order(result)
  claim every number: Int { result.has(number) == (old numbers).has(number) }

  numbers.sort_by_int(number => number)
  numbers.dedup()
  numbers
}
