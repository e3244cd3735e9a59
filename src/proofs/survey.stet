// What a survey holds while it's made.

part of survey

// Whether a record with this number starts here, and fits the table.
pub spec fn is_record_at(text: [u8], rules: Table, place: Place) -> Bool {
  has_number_at(text, place)
    and outline_at(text, place.start) is some(outline)
    and if rule_of(outline, text, rules) is some(rule) { outline.can_have_ends(rule.members) }
}

pub spec fn has_number_at(text: [u8], place: Place) -> Bool {
  place.start <= text.size
    and is_reference(
      text,
      Span { start: place.start, end: tokens.next(text, place.start).end },
      place.number,
    )
}

// The labels are those of all the records at these places, and of no others.
pub spec fn are_labels_of(text: [u8], places: [Place], labels: [Label]) -> Bool {
  (every label in labels {
    any place in places {
      place.number == label.number and label_at(text, place.start) == label.span
    }
  })
    and every place in places {
      if label_at(text, place.start) is some(span) {
        labels.has(Label { number: place.number, span })
      }
    }
}

// Whether any record at these places states a fact.
pub spec fn is_stated(text: [u8], rules: Table, places: [Place], fact: Fact) -> Bool {
  any place in places { is_stated_at(text, rules, place, fact) }
}

spec fn is_stated_at(text: [u8], rules: Table, place: Place, fact: Fact) -> Bool {
  outline_at(text, place.start) is some(outline)
    and rule_of(outline, text, rules) is some(rule)
    and states(fact, place.number, outline, rule, text)
}

pub spec fn is_in(sections: [Section], start: Int) -> Bool {
  any section in sections { start < section.end }
}

pub spec fn label_at(text: [u8], start: Size) -> Span? { (try outline_at(text, start)).label() }

pub spec fn Survey.is_of(self, text: [u8], rules: Table) -> Bool {
  (every place in @places { is_record_at(text, rules, place) })
    and are_plain(text, @header, @sections)
    and are_labels_of(text, @places, @labels)
    and @catalog.is_of(text)
    and (every fact: Fact {
      @catalog.has(fact, text) == is_stated(text, rules, @places, fact)
    })
    and if @places.all_distinct(place => place.number) {
      @labels.all_distinct(label => label.number)
    }
}

pub spec fn Survey.is_in_sections(self) -> Bool {
  every place in @places { is_in(@sections, place.start) }
}

pub spec fn are_plain(text: [u8], header: Span, sections: [Section]) -> Bool {
  has_none(text, header.start, header.end, :reference) and every section in sections {
    has_none(text, section.heading.start, section.heading.end, :reference)
  }
}

spec fn is_outline_at(text: [u8], start: Size, outline: Outline) -> Bool {
  outline_at(text, start) is some(found) and found == outline
}

// `reader` has just passed the number at `start`, and the equals sign.
proof fn parses_again(reader: Reader, start: Size, outline: Outline) {
  require start <= reader.text.size and outline.is_read_from(reader)

  spec equals = tokens.next(reader.text, tokens.next(reader.text, start).end)

  require equals.kind is :equals and equals.end == reader.position

  claim is_outline_at(reader.text, start, outline)
}
