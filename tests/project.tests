// Checks that a lift has the project and its units, with the table that comes with the library.

import random
import ../steel { extract }
import ../src/lift_error { DanglingReference }
import ../src/samples { file_of }
import ./helpers { lift_records, listed, parse, stand, stand_with }

const loose_beam = "#600=IFCBEAM('loose',$,'B9',$,$,#21,#204,$,$);"

test "a piece that's in no storey or assembly has the project and its units, but no building" {
  expect lift_records(stand_with(loose_beam), [600]).sources
    == [10, 11, 12, 13, 14, 15, 16, 21, 31, 204, 205, 206, 410, 411, 412, 551, 560, 600]
}

test "a lift of no pieces doesn't even have the project" {
  expect lift_records(stand_with(loose_beam), []).sources.is_empty()
}

test "a lift is refused if the project has lost its units" {
  text = stand_with(loose_beam).replace("#11=IFCUNITASSIGNMENT((#12));", "")
  expect lift_records(text, [600]) fails :dangling(DanglingReference { from: 10, to: 11 })
}

test "a lift is made without a project if the model has none" {
  text = stand_with(loose_beam).replace("IFCPROJECT", "IFCOTHER")
  expect lift_records(text, [600]).sources
    == [13, 14, 15, 16, 21, 31, 204, 205, 206, 410, 411, 412, 551, 560, 600]
}

test "any lift has the units or says what's missing, whatever else the model lacks" (seed: Int) {
  var rng = random.new(seed)
  records = stand.lines().filter(line => line.starts_with("#")).filter(record => {
    is_lost = rng.below(if record.contains("=IFCREL") { 2 } else { 20 }) == 0
    record.contains("=IFCPROJECT") or not is_lost
  })

  numbers = records.filter_map(record => record[1..].cut('=').0.to_int())
  model = parse(file_of(records))
  for number in numbers {
    found = extract(model, [:number(number)]) catch error {
      expect error is :dangling(reference) and not numbers.has(reference.to)
      continue
    }

    expect [10, 11, 12].all(unit => found.sources.has(unit))
    expect found.text.contains(".LENGTHUNIT.,.MILLI.,.METRE.")
  }
}

test "a project that's chosen brings its building and storeys as parts, but no steel" {
  found = lift_records(stand, [10])
  expect found.sources == [10, 11, 12, 13, 14, 15, 20, 21, 22, 23, 500, 501]
  expect listed(found) == [
    "#1 | 0Project00000000000001 | - | piece",
    "#7 | 0Building0000000000001 | - | part",
    "#9 | 0Storey000000000000001 | - | part",
    "#10 | 0Storey000000000000002 | - | part",
  ]
}
