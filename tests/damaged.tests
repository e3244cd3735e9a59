// Gives the library random models that were cut short, or had a few bytes changed.

import random
import ../steel { extract, parse_model, parse_table }
import ../src/choose { Piece }
import ../src/reader { SyntaxError }
import ./models { random_file, rules }

const meaningful: [u8] = "#$'\"\\/*(),;=. 07E"

test "a random model that's cut short is refused for that" (seed: Int) {
  var rng = random.new(seed)
  text = random_file(edit rng).text().trim_end().bytes
  for _ in 0..20 {
    cut = text[..rng.below(text.size)]
    expect parse_model(cut, parse_table(rules)) fails :syntax(SyntaxError {
      is_cut_short: true,
      ..,
    })
  }
}

test "whatever is lifted from a damaged model, each reference in it resolves" (seed: Int) {
  var rng = random.new(seed)
  for _ in 0..20 {
    file = random_file(edit rng)
    var text = file.text().into_bytes()
    for _ in 0..rng.below(2) + 1 {
      at = rng.below(text.size)
      if rng.below(2) == 0 { text.remove(at) }
      if rng.below(2) == 0 { text.insert(at, meaningful[rng.below(meaningful.size)]) }
    }

    model = parse_model(text, parse_table(rules)) catch _ { continue }
    for item in file.items() {
      found = extract(model, [:number(item.number)]) catch _ { continue }

      // With no table, nothing is trimmed, so a member that was left dangling would be refused.
      all = List.filled_by(found.sources.size, at => Piece.number(at + 1))
      expect extract(parse_model(found.text, parse_table("")), all).text == found.text
    }
  }
}
