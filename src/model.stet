// Checks a whole model, and indexes it. The values stay in the text, and only the records that a
// lift needs are read a second time.

must only panic explicitly

part proofs/model

import ./catalog {
  Catalog, Fact, Listing, Mention, has_link, has_part, states, states_mark, states_property,
}
import ./damage { before_any_nul, blame, refuse_second_model }
import ./gap { find_gap, has_gap, is_gap_of }
import ./index { Filed }
import ./lift_error { DanglingReference }
import ./meaning { is_gap, is_part_of, points_at }
import ./model_error { ModelError }
import ./outline { Outline, outline_at }
import ./places { Place, Places }
import ./reader { Reader, Span, SyntaxError }
import ./record { Record, covers, has_need, has_no_repeats, is_end, members_of, parts_of }
import ./rules { Position, Table, rule_of }
import ./search { Property }
import ./survey {
  Label, Section, Survey, are_labels_of, are_plain, has_number_at, is_in, is_record_at, is_stated,
  label_at,
}
import ./tokens

// A parsed model, which has its own copy of the text and the table.
pub type Model {
  pub readonly text: List<u8>,
  pub readonly header: Span,
  pub readonly sections: List<Section>,
  pub readonly labels: List<Label>,
  pub readonly catalog: Catalog,
  pub readonly gap: DanglingReference?,  // To a set or a property that's given, but is missing.
  rules: Table,
  places: Places,
}
  claim every place in @places.all { is_record_at(@text, @rules, place) }
  claim every place in @places.all { is_in(@sections, place.start) }
  claim are_plain(@text, @header, @sections)
  claim are_labels_of(@text, @places.all, @labels)
  claim @labels.all_distinct(label => label.number)
  claim is_gap_of(@catalog, @places, @gap)
  claim @catalog.is_of(@text)
  claim every fact: Fact {
    @catalog.has(fact, @text) == is_stated(@text, @rules, @places.all, fact)
  }

// What a rule says an attribute is: one of its `members`, or its `whole`, `hardware`, `set` or
// `gives`.
pub spec type Role = member | whole | hardware | set | gives

// A reference to a record that isn't there is let through. Real models have them, and they do no
// harm until a lift needs that record.
pub fn Model.new(file: [u8], rules: Table) -> Model fails ModelError {
  claim if succeeds { result.is_of(file, rules) }

  text = before_any_nul(file)
  var survey = Survey.new(text, rules) catch SyntaxError(error) { fail blame(error, file) }
  refuse_second_model(file, survey.end)
  places = Places.new(take survey.places, text)
  catalog = Catalog.new(take survey.catalog, proof_only(text))
  gap = find_gap(catalog, places)
  Model {
    text: copy text,
    header: survey.header,
    sections: take survey.sections,
    labels: take survey.labels,
    catalog,
    gap,
    rules,
    places,
  }
}

// Whether it was made from just this file, up to its first NUL, and this table.
pub spec fn Model.is_of(self, file: [u8], rules: Table) -> Bool {
  @text == file[..file.find_where(byte => byte == 0) else file.size] and identical(@rules, rules)
}

// An extract copies the header and the sections' headings, which have no reference to renumber.
pub spec fn Model.has_plain_headings(self) -> Bool { are_plain(@text, @header, @sections) }

pub fn Model.record_count(self) -> Size { @places.all.size }

// The number of each record, from the lowest up.
pub spec fn Model.numbers(self) -> [Int] { @places.all.map(place => place.number) }

// Returns where the record with this number starts.
pub fn Model.start_of(self, number: Int) -> Size? {
  claim every start: Size {
    (result == start) == @places.all.has(Place { number, start })
  }

  claim if result is some(start) { is_in(@sections, start) }

  @places.start_of(number)
}

// Whether one record is written before another.
pub spec fn Model.is_before(self, first: Int, second: Int) -> Bool {
  (@start_of(first) else @text.size) < (@start_of(second) else @text.size)
}

// Whether this is the text between the quotes of a record's first attribute.
pub spec fn Model.has_id(self, number: Int, id: [u8]) -> Bool {
  @start_of(number) is some(start)
    and label_at(@text, start) is some(span)
    and @text.slice(span.start, span.end) == id
}

// Whether this is the value of the attribute that the table's `mark` names for a record.
pub spec fn Model.has_mark(self, number: Int, mark: [u8]) -> Bool {
  @outline(number) is some(outline)
    and rule_of(outline, @text, @rules) is some(rule)
    and states_mark(outline, rule, @text, mark)
}

// The same for the two attributes that the table's `property` names.
pub spec fn Model.is_property(self, number: Int, property: Property) -> Bool {
  @outline(number) is some(outline)
    and rule_of(outline, @text, @rules) is some(rule)
    and states_property(outline, rule, @text, property)
}

// The attributes that the table gives this role, in the record with this number.
pub spec fn Model.positions(self, number: Int, role: Role) -> [Position] {
  outline = @outline(number) else return []
  positions_of(outline, @text, @rules, role)
}

// This is false just if the table's rule for the record has `ends=any`.
pub spec fn Model.needs_every_end(self, number: Int) -> Bool {
  outline = @outline(number) else return true
  rule_of(outline, @text, @rules)?.needs_every_end else true
}

// Whether the table's rule for the record has `whole` or `hardware`.
pub spec fn Model.needs_firm_member(self, number: Int) -> Bool {
  @positions(number, :whole).size > 0 or @positions(number, :hardware).size > 0
}

// Whether the model has this record, and the table's rule for it says `always`.
pub spec fn Model.always_comes(self, number: Int) -> Bool {
  @start_of(number) is some(start) and always_comes_at(@text, @rules, start)
}

// The numbers that one attribute of a record refers to.
pub spec fn Model.targets(self, number: Int, position: Int) -> [Int] {
  outline = @outline(number) else return []
  outline.targets(position)
}

// Whether a record's number and parts account for its text, from its # to its semicolon.
pub spec fn Model.is_all_of(self, record: Record) -> Bool {
  record.start <= @text.size
    and outline_at(@text, record.start) is some(outline)
    and has_number_at(@text, Place { number: record.number, start: record.start })
    and covers(
      record.parts,
      @text,
      Span { start: tokens.next(@text, record.start).end, end: outline.span.end },
      outline.attributes_at(@positions(record.number, :member)),
    )
}

// A record depends on all that it refers to, other than a relationship's members.
pub spec fn Model.depends_on(self, from: Int, to: Int) -> Bool {
  any position: Position {
    not @positions(from, :member).has(position) and @targets(from, position).has(to)
  }
}

// The same, through an attribute that doesn't hold hardware.
pub spec fn Model.depends_firmly_on(self, from: Int, to: Int) -> Bool {
  any position: Position {
    not @positions(from, :member).has(position)
      and not @positions(from, :hardware).has(position)
      and @targets(from, position).has(to)
  }
}

// Whether a record's needs are what it depends on, and its ends are those that the table names.
pub spec fn Model.follows_table(self, record: Record) -> Bool {
  ends = @positions(record.number, :member)
  record.needs_every_end == @needs_every_end(record.number)
    and record.needs_firm_member == @needs_firm_member(record.number)
    and (every to: Int { has_need(record, to) == @depends_on(record.number, to) })
    and (every to: Int {
      record.parts.has(:need(to, :firm)) == @depends_firmly_on(record.number, to)
    })
    and (every part in record.parts {
      if is_end(part) {
        any end in ends { members_of(part) == @targets(record.number, end) }
      }
    })
    and every end in ends {
      any part in record.parts {
        is_end(part) and members_of(part) == @targets(record.number, end)
      }
    }
}

pub fn Model.record(self, number: Int) -> Record? {
  claim never panics
  claim (result is not none) == (@start_of(number) is not none)
  claim if result is some(record) {
    record.number == number and @start_of(number) == record.start
  }

  claim if result is some(record) { @is_all_of(record) and @follows_table(record) }

  start = try @start_of(number)
  prove @places.all.has(Place { number, start })
  prove is_record_at(@text, @rules, Place { number, start })
  prove outline_at(@text, start) is not none
  outline = outline_at(@text, start) else panic("a record that was parsed once parses again")
  body = Span { start: Reader.new(@text, start).token.end, end: outline.span.end }
  rule = rule_of(outline, @text, @rules)
  Record {
    number,
    start,
    parts: parts_of(
      outline,
      body,
      rule?.members else [],
      rule?.hardware else [],
      proof_only(@text),
    ),
    needs_every_end: rule?.needs_every_end else true,
    needs_firm_member: rule?.needs_firm_member() else false,
  }
}

// Each is none just if the record has none.
pub spec fn Model.has_id_and_mark(self, number: Int, id: List<u8>?, mark: List<u8>?) -> Bool {
  opaque

  every text: List<u8> {
    @has_id(number, text) == (id == text) and @has_mark(number, text) == (mark == text)
  }
}

// Returns none if the model lacks the record.
pub fn Model.id_and_mark(self, number: Int) -> (List<u8>?, List<u8>?)? {
  claim never panics
  claim (result is not none) == (@start_of(number) is not none)
  claim if result is some((id, mark)) { @has_id_and_mark(number, id, mark) }

  start = try @start_of(number)
  prove is_record_at(@text, @rules, Place { number, start })
  outline = outline_at(@text, start) else panic("a record that was parsed once parses again")
  id = outline.label()
  mark = mark_of(outline, @text, @rules)
  (id.map(span => copy span.of(@text)), mark.map(span => copy span.of(@text)))
}

fn mark_of(outline: Outline, text: [u8], rules: Table) -> Span? {
  proved require outline.is_of(text)

  outline.value_at(try rule_of(outline, text, rules)?.mark, text)
}
