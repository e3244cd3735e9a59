// Cuts the pieces of one crane lift out of a building model in STEP text (ISO 10303-21).

// A panic would take the viewer's model with it.
must only panic explicitly

import ./src/choose { Piece }
import ./src/layout { section_of, text_of }
import ./src/lift { Lift, lift_of }
import ./src/lift_error { LiftError }
import ./src/meaning {
  are_all_there, has_a_reason, has_pieces, has_what_always_comes, is_closed, is_impossible,
  is_in_lift,
}
import ./src/model { Model, ModelError }
import ./src/piece_list { Entry, list_pieces }
import ./src/renumber { prints_as_promised, renumber }
import ./src/rules { Table, TableError }
import ./src/writer { write_file }

// `text` is a whole STEP file. Its record #n was the model's record `sources[n - 1]`. `pieces`
// has all that was chosen, parts included, in the extract's order.
pub data Extract { text: List<u8>, sources: List<Int>, pieces: List<Entry> }

// Parses a table of relationships.
export fn parse_table(text: [u8]) -> Table fails TableError {
  claim never panics
  claim terminates

  Table.new(text)
}

// Parses a model, and indexes the records that the table names. It keeps a copy of both, so the
// caller's can be freed.
export fn parse_model(text: [u8], rules: Table) -> Model fails ModelError {
  claim never panics
  claim terminates
  claim if succeeds { result.is_of(text, rules) and result.has_plain_headings() }

  Model.new(text, rules)
}

// Writes the extract for a lift.
export fn extract(model: Model, pieces: [Piece]) -> Extract fails LiftError {
  claim never panics
  claim terminates
  claim fails == is_impossible(model, pieces)

  // The model is only blamed once all of the pieces are found, and a piece only if it's missing.
  claim if fails :dangling(_) { are_all_there(model, pieces) }
  claim if fails :unknown_record(number) {
    pieces.has(:number(number)) and model.start_of(number) is none
  }

  claim if succeeds {
    has_pieces(model, pieces, result.sources) and is_closed(model, result.sources)
  }

  // A lift is never without its project, and yet a lift of no pieces is empty.
  claim if succeeds { has_what_always_comes(model, pieces, result.sources) }
  claim if pieces.is_empty() { succeeds and result.sources.is_empty() }

  claim if succeeds {
    every number: Int {
      result.sources.has(number) == is_in_lift(model, pieces, number)
    }
  }

  // The harm: a beam never comes just because a relationship lists it.
  claim if succeeds {
    every number in result.sources { has_a_reason(model, pieces, result.sources, number) }
  }

  claim if succeeds { result.text == text_of(model, result.sources) }
  claim if succeeds { result.sources.all_distinct(number => number) }
  claim if succeeds {
    every number in result.sources {
      section_of(model, number) < model.sections.size
        and model.record(number) is some(record)
        and model.is_all_of(record)
        and model.follows_table(record)
    }
  }

  Lift { records, chosen } = lift_of(model, pieces)
  renumbered = renumber(records)
  proof prints_as_promised(model, records, renumbered)
  sources = records.map(record => record.number)
  listed = list_pieces(model, sources, chosen)
  Extract { text: write_file(model, renumbered), sources, pieces: listed }
}

// Says what's wrong with a table, for a person to read.
export fn describe_table_error(error: TableError) -> Text { "{error}" }

// Says what's wrong with a model, for a person to read.
export fn describe_model_error(error: ModelError) -> Text { "{error}" }

// Says why a lift was refused, for a person to read.
export fn describe_lift_error(error: LiftError) -> Text { "{error}" }
