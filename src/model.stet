// Parses a model, and reads its records. The values stay in the text, and only the records that a
// lift needs are read a second time.

must only panic explicitly

part model_terms, proofs/model

import ./catalog {
  Catalog, Fact, Listing, Mention, has_link, has_part, states, states_mark, states_property,
}
import ./damage { before_any_nul, blame, refuse_second_model }
import ./gap { find_gap, has_gap, is_gap_of }
import ./index { Filed }
import ./lift_error { DanglingReference }
import ./meaning { is_gap, is_part_of, points_at }
import ./model_error { ModelError }
import ./outline { Outline, outline_at }
import ./places { Place, Places }
import ./reader { Reader, Span, SyntaxError }
import ./record { Record, covers, has_need, has_no_repeats, is_end, members_of, parts_of }
import ./rules { Position, Table, rule_of }
import ./search { Property }
import ./survey {
  Label, Section, Survey, are_labels_of, are_plain, has_number_at, is_in, is_record_at, is_stated,
  label_at,
}
import ./tokens

// A parsed model, which has its own copy of the text and the table.
pub type Model {
  pub readonly text: List<u8>,
  pub readonly header: Span,
  pub readonly sections: List<Section>,
  pub readonly labels: List<Label>,
  pub readonly catalog: Catalog,
  pub readonly gap: DanglingReference?,  // To a set or a property that's given, but is missing.
  rules: Table,
  places: Places,
}
  claim every place in @places.all { is_record_at(@text, @rules, place) }
  claim every place in @places.all { is_in(@sections, place.start) }
  claim are_plain(@text, @header, @sections)
  claim are_labels_of(@text, @places.all, @labels)
  claim @labels.all_distinct(label => label.number)
  claim is_gap_of(@catalog, @places, @gap)
  claim @catalog.is_of(@text)
  claim every fact: Fact {
    @catalog.has(fact, @text) == is_stated(@text, @rules, @places.all, fact)
  }

// A reference to a record that isn't there is let through. Real models have them, and they do no
// harm until a lift needs that record.
pub fn Model.new(file: [u8], rules: Table) -> Model fails ModelError {
  claim if succeeds { result.is_of(file, rules) }

  text = before_any_nul(file)
  var survey = Survey.new(text, rules) catch SyntaxError(error) { fail blame(error, file) }
  refuse_second_model(file, survey.end)
  places = Places.new(take survey.places, text)
  catalog = Catalog.new(take survey.catalog, proof_only(text))
  gap = find_gap(catalog, places)
  Model {
    text: copy text,
    header: survey.header,
    sections: take survey.sections,
    labels: take survey.labels,
    catalog,
    gap,
    rules,
    places,
  }
}

pub fn Model.record_count(self) -> Size { @places.all.size }

// Returns where the record with this number starts.
pub fn Model.start_of(self, number: Int) -> Size? {
  claim every start: Size {
    (result == start) == @places.all.has(Place { number, start })
  }

  claim if result is some(start) { is_in(@sections, start) }

  @places.start_of(number)
}

pub fn Model.record(self, number: Int) -> Record? {
  claim never panics
  claim (result is not none) == (@start_of(number) is not none)
  claim if result is some(record) {
    record.number == number and @start_of(number) == record.start
  }

  claim if result is some(record) { @is_all_of(record) and @follows_table(record) }

  start = try @start_of(number)
  prove @places.all.has(Place { number, start })
  prove is_record_at(@text, @rules, Place { number, start })
  prove outline_at(@text, start) is not none
  outline = outline_at(@text, start) else panic("a record that was parsed once parses again")
  body = Span { start: Reader.new(@text, start).token.end, end: outline.span.end }
  rule = rule_of(outline, @text, @rules)
  Record {
    number,
    start,
    parts: parts_of(
      outline,
      body,
      rule?.members else [],
      rule?.hardware else [],
      proof_only(@text),
    ),
    needs_every_end: rule?.needs_every_end else true,
    needs_firm_member: rule?.needs_firm_member() else false,
  }
}

// Returns none if the model lacks the record.
pub fn Model.id_and_mark(self, number: Int) -> (List<u8>?, List<u8>?)? {
  claim never panics
  claim (result is not none) == (@start_of(number) is not none)
  claim if result is some((id, mark)) { @has_id_and_mark(number, id, mark) }

  start = try @start_of(number)
  prove is_record_at(@text, @rules, Place { number, start })
  outline = outline_at(@text, start) else panic("a record that was parsed once parses again")
  id = outline.label()
  mark = mark_of(outline, @text, @rules)
  (id.map(span => copy span.of(@text)), mark.map(span => copy span.of(@text)))
}

fn mark_of(outline: Outline, text: [u8], rules: Table) -> Span? {
  proved require outline.is_of(text)

  outline.value_at(try rule_of(outline, text, rules)?.mark, text)
}
