// Compares the library with the plain version, on small random models.

import random
import ../steel { extract, extract_without }
import ../src/lift_error { LiftError }
import ../src/search { Search }
import ./cases { Case, Topic, case_of_error, cases_of_lift }
import ./helpers { parse }
import ./models { File, random_file, rules, rules_without_searches, searchable }
import ./plain { Answer, Request, plain_answer, plain_extract, plain_list }
import ./requests { Mix, random_requests, random_search }

// Returns the library's error, if it refuses the lift.
fn compare(file: File, request: Request, answer: Answer) -> LiftError? {
  items = file.items()
  model = parse(file.text(), rules)
  found = extract_without(model, request.pieces, request.without) catch error {
    expect not answer.is_possible and answer.allows(error, items)
    return error
  }

  sources = items.map(item => item.number).filter(number => answer.lift.has(number))
  expect answer.is_possible and found.sources == sources
  expect found.text.utf8_lossy() == plain_extract(file, sources).text()
  expect found.pieces == plain_list(items, answer.chosen, sources)
  none
}

fn compare_models(seed: Int, mix: Mix, count: Int) {
  var rng = random.new(seed)
  for _ in 0..count {
    (file, requests) = random_requests(edit rng, mix)
    for request in requests {
      _ = compare(file, request, plain_answer(file.items(), request))
    }
  }
}

test "the library agrees with the plain version" (seed: Int) { compare_models(seed, :names, 20) }

test "searches agree with the plain version" (seed: Int) { compare_models(seed, :searches, 5) }

test "lifts that leave pieces out agree with the plain version" (seed: Int) {
  compare_models(seed, :leaving_out, 5)
}

test "lifts with hardware agree with the plain version" (seed: Int) {
  compare_models(seed, :hardware, 5)
}

// Compares the lifts from one model of each mix, round after round. Returns those of a topic's
// cases that fewer than 20 rounds reached.
fn rare_cases(topic: Topic, mixes: [Mix], rounds: Int) -> List<Case> {
  var rng = random.new(1), counts = Map<Case, Int>()
  for _ in 0..rounds {
    var seen = Set<Case>()
    for mix in mixes {
      (file, requests) = random_requests(edit rng, mix)
      for request in requests {
        answer = plain_answer(file.items(), request)
        match compare(file, request, answer) {
          some(error) => seen.add(case_of_error(error, request))
          none => seen.extend(cases_of_lift(file, request, answer))
        }
      }
    }

    for case in seen { counts.increment(case) }
  }

  Case.all.filter(case => case.topic == topic and (counts.get(case) else 0) < 20)
}

test "the random lifts often reach each case that matters" {
  expect rare_cases(:lifts, [:names], 1000).is_empty()
}

test "the random searches often reach each case that matters" {
  expect rare_cases(:searches, [:searches], 2000).is_empty()
}

test "the random lifts often reach each way of leaving a piece out" {
  expect rare_cases(:leaving_out, [:leaving_out], 2000).is_empty()
}

test "the random lifts often name a record by what's also another's mark" {
  expect rare_cases(:marks_as_ids, [:searches, :leaving_out], 2000).is_empty()
}

test "the random lifts often reach each thing that hardware can do" {
  expect rare_cases(:hardware, [:hardware], 2000).is_empty()
}

// Returns an extract's text, or why there isn't one.
fn outcome(text: Str, table_text: Str, number: Int) -> Text {
  found = extract(parse(text, table_text), [:number(number)]) catch error { return "{error}" }

  found.text.utf8_lossy()
}

test "a search's settings change no extract of a piece that's named by number" (seed: Int) {
  var rng = random.new(seed)
  file = random_file(edit rng, searchable)
  for item in file.items() {
    expect outcome(file.text(), rules, item.number)
      == outcome(file.text(), rules_without_searches, item.number)
  }
}

// Returns the model's numbers for the pieces that a search lists, or none if it's refused.
fn pieces_found(file: File, search: Search) -> List<Int>? {
  found = extract(parse(file.text(), rules), [:search(search)]) catch _ { return none }

  found.pieces.map(entry => found.sources[entry.number - 1])
}

test "whichever property or set a model loses, all is still all or is refused" (seed: Int) {
  var rng = random.new(seed)
  for _ in 0..20 {
    file = random_file(edit rng, searchable)
    search = Search { ..random_search(edit rng, file.items()), expected: none }
    all = pieces_found(file, search) else continue
    for lost in file.items().filter(item => item.entity is :property | :set) {
      var damaged = copy file
      for edit section in damaged.sections {
        section.items.retain(item => item.number != lost.number)
      }

      if pieces_found(damaged, search) is some(found) { expect found == all }
    }
  }
}
