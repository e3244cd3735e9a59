// The indexes that a search and a piece list use, so that neither reads a relationship again.

must only panic explicitly

import ./index { Filed, Index }
import ./outline { Outline }
import ./rules { Rule }

pub type Catalog {
  pub readonly parts: Index<Int>,  // From an assembly to its own parts.
}

// A catalog's entries, in the order that the model has them.
pub type Draft { parts: List<Filed<Int>> = [] }

pub fn Draft.new() -> Draft { Draft {} }

pub fn Draft.add_record(edit self, outline: Outline, rule: Rule) {
  for position in rule.whole {
    for whole in outline.references_at(position) {
      link_members(edit @parts, whole.number, outline, rule)
    }
  }
}

fn link_members(edit links: List<Filed<Int>>, key: Int, outline: Outline, rule: Rule) {
  for position in rule.members {
    for member in outline.references_at(position) { links.push(Filed { key, item: member.number }) }
  }
}

pub fn Catalog.new(take draft: Draft) -> Catalog { Catalog { parts: Index.new(take draft.parts) } }
