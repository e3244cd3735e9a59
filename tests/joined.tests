// Gives the library a model with something after its end.

import random
import ../steel { parse_model, parse_table }
import ./helpers { lift_b1, lift_records, parse_error, stand }
import ./models { pick, random_file, rules }

// Each filler has the number of lines that it ends. A CR has a space after it, so that it can't
// pair with the next one's LF.
const fillers: List<(Text, Int)> = [
  (" \t", 0),
  ("\u{FEFF}", 0),
  ("/**/", 0),
  ("/*\u{0}*/", 0),
  ("\n", 1),
  ("\r\n", 1),
  ("\r ", 1),
  ("/* ISO-10303-21;\n'#7 */", 1),
]

// Returns a model and any mix of fillers, and the line on which those end.
fn padded_model(edit rng: random.Rng) -> (Text, Int) {
  var text = copy random_file(edit rng).text().trim_end()
  var line = text.lines().size
  for _ in 0..rng.below(6) {
    (filler, line_ends) = fillers[rng.below(fillers.size)]
    text.add(filler)
    line += line_ends
  }

  (text, line)
}

test "two models are refused where the second begins, even if that one is cut short" (seed: Int) {
  var rng = random.new(seed)
  (first, line) = padded_model(edit rng)
  keyword = pick(edit rng, ["ISO-10303-21", "iso-10303-21", "Iso-10303-21"])
  rest = random_file(edit rng).text().bytes[keyword.size..]
  for size in [0, rng.below(rest.size), rest.size] {
    _ = parse_model(concat([first, keyword, rest[..size]]), parse_table(rules)) catch error {
      expect "{error}" == "line {line}: the file holds a second model, which begins here"
      continue
    }

    panic("a file with two models was accepted")
  }
}

test "anything else after a model's end is ignored" (seed: Int) {
  var rng = random.new(seed)
  (text, _) = padded_model(edit rng)
  count = parse_model(text, parse_table(rules)).record_count()
  others: List<Text> = [
    "\u{1A}",
    "\u{0}",
    "\u{0}ISO-10303-21;",
    "#999=A();",
    "END-ISO-10303-21;",
    "ISO-10303-2",
    "ISO-10303-210;",
    "'ISO-10303-21;'",
    "/* ISO-10303-21;",
    "Written as ISO-10303-21;",
  ]
  for other in others {
    expect parse_model(text + other, parse_table(rules)).record_count() == count
  }
}

test "a model that's followed by its revision is refused" {
  revision = stand.replace("6096.", "6100.")
  expect parse_error(stand + revision)
    == "line 64: the file holds a second model, which begins here"
  expect parse_error("{stand}/* again */\n\u{FEFF}{revision}")
    == "line 65: the file holds a second model, which begins here"
}

test "a note after the model is ignored" {
  expect lift_records(stand + "Sent by the detailer", [100]).text == lift_b1
}
