// What a catalog's entries mean.

part of catalog

// Whether a record that has this number and this rule states a fact.
pub spec fn states(fact: Fact, number: Int, outline: Outline, rule: Rule, text: [u8]) -> Bool {
  match fact {
    :mention(filed) => states_mention(filed, number, outline, rule)
    :listing(filed) => states_part(filed, number, outline, rule)
    :always(record) => record == number and rule.always_comes
    :mark(marked, mark) => marked == number and states_mark(outline, rule, text, mark)
    :property(record, property) =>
      record == number and states_property(outline, rule, text, property)
    :link(:set, property, set) =>
      set == number and rule.set is some(position) and outline.targets(position).has(property)
    :link(:giver, set, giver) =>
      giver == number and rule.gives is some(position) and outline.targets(position).has(set)
    :link(:receiver, giver, member) =>
      giver == number and rule.gives is not none and refers_to(outline, rule.members, member)
  }
}

spec fn states_mention(filed: Filed<Mention>, number: Int, outline: Outline, rule: Rule) -> Bool {
  filed.item.relationship == number
    and rule.members.has(filed.item.position)
    and outline.targets(filed.item.position).has(filed.key)
}

spec fn states_part(filed: Filed<Listing>, number: Int, outline: Outline, rule: Rule) -> Bool {
  filed.item.relationship == number
    and refers_to(outline, rule.whole, filed.key)
    and refers_to(outline, rule.members, filed.item.part)
}

pub spec fn states_mark(outline: Outline, rule: Rule, text: [u8], mark: [u8]) -> Bool {
  opaque

  rule.mark is some(position) and holds(outline, position, text, mark)
}

pub spec fn states_property(outline: Outline, rule: Rule, text: [u8], property: Property) -> Bool {
  opaque

  rule.property is some(positions)
    and holds(outline, positions.name, text, property.name)
    and holds(outline, positions.value, text, property.value)
}

spec fn holds(outline: Outline, position: Position, text: [u8], value: [u8]) -> Bool {
  outline.is_of(text)
    and outline.value_at(position, text) is some(span)
    and spells(span, text, value)
}

spec fn spells(span: Span, text: [u8], value: [u8]) -> Bool {
  text.slice(span.start, span.end) == value
}

spec fn refers_to(outline: Outline, positions: [Position], target: Int) -> Bool {
  any position in positions { outline.targets(position).has(target) }
}

pub spec fn Draft.has(self, fact: Fact, text: [u8]) -> Bool {
  match fact {
    :mention(filed) => @mentions.has(filed)
    :listing(filed) => @parts.has(filed)
    :always(number) => @always.has(number)
    :mark(number, mark) => has_mark(@marks, number, mark, text)
    :property(number, property) => has_property(@properties, number, property, text)
    :link(:set, key, item) => has_link(@sets, key, item)
    :link(:giver, key, item) => has_link(@givers, key, item)
    :link(:receiver, key, item) => has_link(@receivers, key, item)
  }
}

pub spec fn Catalog.has(self, fact: Fact, text: [u8]) -> Bool {
  match fact {
    :mention(filed) => @mentions.all().has(filed)
    :listing(filed) => @parts.all().has(filed)
    :always(number) => @always.has(number)
    :mark(number, mark) => has_mark(@marks.all(), number, mark, text)
    :property(number, property) => has_property(@properties, number, property, text)
    :link(:set, key, item) => has_link(@sets, key, item)
    :link(:giver, key, item) => has_link(@givers.all(), key, item)
    :link(:receiver, key, item) => has_link(@receivers.all(), key, item)
  }
}

spec fn has_mark(marks: [Filed<MarkAt>], number: Int, mark: [u8], text: [u8]) -> Bool {
  any filed in marks {
    filed.item.number == number and spells(filed.item.span, text, mark)
  }
}

spec fn has_property(
  properties: [Filed<PropertyAt>],
  number: Int,
  property: Property,
  text: [u8],
) -> Bool {
  any filed in properties {
    filed.item.number == number
      and spells(filed.item.name, text, property.name)
      and spells(filed.item.value, text, property.value)
  }
}

pub spec fn has_link(links: [Filed<Int>], key: Int, item: Int) -> Bool {
  any link in links { link.key == key and link.item == item }
}

pub spec fn has_part(parts: [Filed<Listing>], whole: Int, part: Int) -> Bool {
  any filed in parts { filed.key == whole and filed.item.part == part }
}

// Whether each mark and property lies in the text, and is filed under its own hash.
pub spec fn Draft.is_of(self, text: [u8]) -> Bool {
  are_marks_in(@marks, text) and are_properties_in(@properties, text)
}

pub spec fn Catalog.is_of(self, text: [u8]) -> Bool {
  are_marks_in(@marks.all(), text) and are_properties_in(@properties, text)
}

spec fn are_marks_in(marks: [Filed<MarkAt>], text: [u8]) -> Bool {
  text.size <= Size.max_items() and every filed in marks {
    text.slice(filed.item.span.start, filed.item.span.end) is some(mark)
      and filed.key == mark_key(mark)
  }
}

spec fn are_properties_in(properties: [Filed<PropertyAt>], text: [u8]) -> Bool {
  text.size <= Size.max_items() and every filed in properties {
    text.slice(filed.item.name.start, filed.item.name.end) is some(name)
      and text.slice(filed.item.value.start, filed.item.value.end) is some(value)
      and filed.key == property_key(name, value)
  }
}

// Whether it has all that the catalog does about one property.
pub spec fn Shortlist.covers(self, catalog: Catalog, wanted: Property, text: [u8]) -> Bool {
  are_properties_in(@properties.all(), text) and every number: Int {
    is_wanted = has_property(catalog.properties, number, wanted, text)
    has_property(@properties.all(), number, wanted, text) == is_wanted and every set: Int {
      if is_wanted {
        has_link(@sets.all(), number, set) == has_link(catalog.sets, number, set)
      }
    }
  }
}
