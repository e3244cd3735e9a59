// Cuts the pieces of one crane lift out of a building model in STEP text (ISO 10303-21).

// A panic would take the viewer's model with it.
must only panic explicitly

import ./src/choose { Piece }
import ./src/layout { section_of, text_of }
import ./src/lift {
  Lift, all_are_firm, all_named_are_chosen, ask_for_the_same, insides_are_asked_for,
  insides_are_left_out, lift_of, lifts_agree, no_pieces_ask_for_nothing, order_is_ignored,
}
import ./src/lift_error { LiftError }
import ./src/meaning {
  all_fit, are_all_there, are_names_there, finds, has_a_reason, has_all_chosen, has_pieces,
  has_what_always_comes, is_enough, is_impossible, is_in_lift, is_inside, is_left_out, is_named,
  is_named_in, is_nothing_chosen, is_piece_list, is_refused, is_why_refused, points_into,
  stops_at_hardware,
}
import ./src/model { Model }
import ./src/model_error { ModelError }
import ./src/name { Name }
import ./src/piece_list { Entry, list_pieces }
import ./src/record { numbers_in }
import ./src/renumber { prints_as_promised, renumber }
import ./src/rules { Table, TableError }
import ./src/writer { write_file }

// `text` is a whole STEP file. Its record #n was the model's record `sources[n - 1]`. `pieces`
// has all that was chosen, parts included, in the extract's order.
pub data Extract { text: List<u8>, sources: List<Int>, pieces: List<Entry> }

// Parses a table of relationships.
export fn parse_table(text: [u8]) -> Table fails TableError {
  claim never panics
  claim terminates
  claim if succeeds { not text.has(0) }

  Table.new(text)
}

// Parses a model, and indexes the records that the table names. It keeps a copy of both, so the
// caller's can be freed.
export fn parse_model(text: [u8], rules: Table) -> Model fails ModelError {
  claim never panics
  claim terminates
  claim if succeeds { result.is_of(text, rules) and result.has_plain_headings() }

  // The harm: no record is ever read from among zeros, or from beyond them.
  claim if succeeds { not result.text.has(0) }

  Model.new(text, rules)
}

// Writes the extract for a lift. All that's claimed of `extract_without` holds for this too.
export fn extract(model: Model, pieces: [Piece]) -> Extract fails LiftError {
  claim never panics
  claim terminates
  claim fails == is_impossible(model, pieces, [])
  claim if succeeds {
    extract_without(model, pieces, []) returns same and same == result
  }

  claim if fails LiftError(error) {
    extract_without(model, pieces, []) fails LiftError(same) and same == error
  }

  claim if succeeds { has_pieces(model, pieces, result.sources) }
  claim if pieces.is_empty() { succeeds and result.sources.is_empty() }

  proof no_pieces_ask_for_nothing(model, pieces)
  proof all_named_are_chosen(model, pieces)
  extract_without(model, pieces, [])
}

// The same, but leaves out the pieces in `without`, their parts and all that came only for them.
export fn extract_without(model: Model, pieces: [Piece], without: [Name]) -> Extract
    fails LiftError {
  claim never panics
  claim terminates
  claim fails == is_impossible(model, pieces, without)

  // The model is only blamed once all of the pieces are found, and a piece only if it's missing.
  claim if fails :dangling(_) | :still_needed(_) {
    are_all_there(model, pieces) and all_fit(model, without)
  }

  claim if fails :still_needed(needed) {
    is_left_out(model, without, needed.number) and is_in_lift(model, pieces, without, needed.number)
  }

  claim if fails :unknown_record(number) {
    (pieces.has(:number(number)) or without.has(:number(number))) and model.start_of(number) is none
  }

  claim if fails :search(_) { are_names_there(model, pieces) and all_fit(model, without) }
  claim if fails :search(refusal) {
    pieces.has(:search(refusal.search)) and is_why_refused(model, refusal.search, refusal.reason)
  }

  // The harm: a piece's mark is never taken for another record's identifier.
  claim if succeeds {
    every id: List<u8>, owner: Int, marked: Int {
      if (pieces.has(:id(id)) or without.has(:id(id)))
          and model.has_id(owner, id)
          and model.has_mark(marked, id) {
        marked == owner
      }
    }
  }

  // The harm: a search never picks among the records that fit.
  claim if succeeds {
    every piece in pieces {
      if piece is :search(search) {
        not is_refused(model, search) and every number: Int {
          if finds(model, search, number) and not is_left_out(model, without, number) {
            result.sources.has(number)
          }
        }
      }
    }
  }

  claim if succeeds {
    is_piece_list(model, pieces, without, result.sources, result.pieces)
  }

  // The harm: a bolt or a storey that only came along is never listed as a piece.
  claim if succeeds {
    every entry in result.pieces {
      entry.is_part
        or (result.sources.get(entry.number - 1) is some(source)
          and is_named(model, pieces, source))
    }
  }

  claim if succeeds {
    has_all_chosen(model, pieces, without, result.sources)
      and any firm: List<Int> { is_enough(model, pieces, without, result.sources, firm) }
  }

  // The harm: a piece that's left out never goes up, and nor does any part of it.
  claim if succeeds {
    every whole: Int {
      if is_named_in(model, without, whole) {
        every number in result.sources { number != whole and not is_inside(model, number, whole) }
      }
    }
  }

  // The harm: it never takes another of my pieces with it, or any of their other parts.
  claim if succeeds {
    every whole: Int, number: Int {
      if is_named(model, pieces, whole) and is_inside(model, number, whole) {
        is_left_out(model, without, number)
          or any entry in result.pieces { result.sources.get(entry.number - 1) == number }
      }
    }
  }

  // A lift is never without its project, and yet a lift of no pieces is empty.
  claim if succeeds {
    has_what_always_comes(model, pieces, without, result.sources)
  }

  claim if are_all_there(model, pieces)
      and all_fit(model, without)
      and is_nothing_chosen(model, pieces, without) {
    succeeds and result.sources.is_empty()
  }

  claim if succeeds {
    every number: Int {
      result.sources.has(number) == is_in_lift(model, pieces, without, number)
    }
  }

  // The harm: a beam never comes just because a relationship lists it.
  claim if succeeds {
    every number in result.sources { has_a_reason(model, pieces, without, result.sources, number) }
  }

  // The harm: a bolt never brings what it's a part of, and two bolts never bring a bolted joint.
  claim if succeeds {
    every number: Int {
      if result.sources.has(number) {
        stops_at_hardware(model, pieces, without, result.sources, number)
      }
    }
  }

  claim if succeeds { result.text == text_of(model, result.sources) }
  claim if succeeds { result.sources.all_distinct(number => number) }
  claim if succeeds { result.sources.sorted((a, b) => model.is_before(a, b)) }
  claim if succeeds {
    every number in result.sources {
      section_of(model, number) < model.sections.size
        and model.record(number) is some(record)
        and model.is_all_of(record)
        and model.follows_table(record)
    }
  }

  Lift { records, chosen } = lift_of(model, pieces, without)
  renumbered = renumber(records)
  proof prints_as_promised(model, records, renumbered)
  sources = records.map(record => record.number)
  proof order_is_ignored(model, pieces, without, numbers_in(records), sources)
  proof insides_are_asked_for(model, pieces)
  proof insides_are_left_out(model, without)
  prove every number in sources { not is_left_out(model, without, number) }
  prove sources.sorted((a, b) => model.is_before(a, b))
  listed = list_pieces(model, sources, chosen, proof_only(pieces), proof_only(without))
  Extract { text: write_file(model, renumbered), sources, pieces: listed }
}

// How the records were named makes no difference. So a search that isn't refused gives just what
// naming each record that it finds would, whatever other pieces stand beside it.
// Nor does the order of the pieces that are left out, or how often each is.
pub proof fn naming_is_the_same(
  model: Model,
  pieces: [Piece],
  without: [Name],
  others: [Piece],
  others_without: [Name],
) {
  require are_all_there(model, pieces) and are_all_there(model, others)
  require all_fit(model, without) and all_fit(model, others_without)
  require every number: Int {
    is_named(model, pieces, number) == is_named(model, others, number)
      and is_named_in(model, without, number) == is_named_in(model, others_without, number)
  }

  claim is_impossible(model, pieces, without) == is_impossible(model, others, others_without)
  claim if extract_without(model, pieces, without) returns ours
      and extract_without(model, others, others_without) returns theirs {
    ours.sources == theirs.sources and ours.text == theirs.text
  }

  ask_for_the_same(model, pieces, others)
  lifts_agree(model, pieces, without, others, others_without)
  if extract_without(model, pieces, without) returns ours
      and extract_without(model, others, others_without) returns theirs {
    model.has_one_order(ours.sources, theirs.sources)
  }
}

// Leaving out pieces changes nothing, if neither they nor their parts would have come.
pub proof fn leaving_out_the_absent_is_the_same(model: Model, pieces: [Piece], without: [Name]) {
  require all_fit(model, without)
  require every number: Int {
    if is_in_lift(model, pieces, [], number) { not is_left_out(model, without, number) }
  }

  claim is_impossible(model, pieces, without) == is_impossible(model, pieces, [])
  claim if extract_without(model, pieces, without) returns ours
      and extract_without(model, pieces, []) returns theirs {
    ours.sources == theirs.sources and ours.text == theirs.text
  }

  lifts_agree(model, pieces, without, pieces, [])
  if extract_without(model, pieces, without) returns ours
      and extract_without(model, pieces, []) returns theirs {
    model.has_one_order(ours.sources, theirs.sources)
  }
}

// If the table gives no record `hardware`, every relationship that points into a lift comes.
pub proof fn only_hardware_holds_back(model: Model, pieces: [Piece], without: [Name]) {
  require every number: Int { model.positions(number, :hardware).size == 0 }
  claim if extract_without(model, pieces, without) returns found {
    every relationship: Int {
      if points_into(model, relationship, found.sources) { found.sources.has(relationship) }
    }
  }

  if extract_without(model, pieces, without) returns found {
    prove every firm: List<Int> {
      if is_enough(model, pieces, without, found.sources, firm) {
        every relationship: Int {
          if points_into(model, relationship, found.sources) { found.sources.has(relationship) }
        }
      }
    } by {
      all_are_firm(model, pieces, without, found.sources, firm)
    }
  }
}

// Says what's wrong with a table, for a person to read.
export fn describe_table_error(error: TableError) -> Text { "{error}" }

// Says what's wrong with a model, for a person to read.
export fn describe_model_error(error: ModelError) -> Text { "{error}" }

// Says why a lift was refused, for a person to read.
export fn describe_lift_error(error: LiftError) -> Text { "{error}" }
