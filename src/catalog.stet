// The indexes that a search and a piece list use, so that neither reads a relationship again.

must only panic explicitly

import fnv
import ./index { Filed, Index }
import ./outline { Outline }
import ./reader { Span }
import ./rules { Rule }

data Mark { number: Int, span: Span }

pub type Catalog {
  marks: Index<Mark>,              // By the hash of the mark.
  pub readonly parts: Index<Int>,  // From an assembly to its own parts.
}

// A catalog's entries, in the order that the model has them.
pub type Draft { marks: List<Filed<Mark>> = [], parts: List<Filed<Int>> = [] }

pub fn Draft.new() -> Draft { Draft {} }

pub fn Draft.add_record(edit self, number: Int, outline: Outline, rule: Rule, text: [u8]) {
  if rule.mark is some(position) and outline.value_at(position, text) is some(span) {
    @marks.push(Filed { key: key_of(span.of(text)), item: Mark { number, span } })
  }

  for position in rule.whole {
    for whole in outline.references_at(position) {
      link_members(edit @parts, whole.number, outline, rule)
    }
  }
}

fn link_members(edit links: List<Filed<Int>>, key: Int, outline: Outline, rule: Rule) {
  for position in rule.members {
    for member in outline.references_at(position) { links.push(Filed { key, item: member.number }) }
  }
}

pub fn Catalog.new(take draft: Draft) -> Catalog {
  Catalog { marks: Index.new(take draft.marks), parts: Index.new(take draft.parts) }
}

// Returns the records that have a mark, in order of their numbers.
pub fn Catalog.marked(self, mark: [u8], text: [u8]) -> List<Int> {
  var numbers = List<Int>()
  for filed in @marks.at(key_of(mark)) {
    if filed.item.span.of(text) == mark { numbers.push(filed.item.number) }
  }

  in_order(numbers)
}

fn key_of(value: [u8]) -> Int { fnv.hash_32(value) }

fn in_order(take numbers: List<Int>) -> List<Int> {
  numbers.sort_by_int(number => number)
  numbers.dedup()
  numbers
}
