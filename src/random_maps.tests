// Makes maps for the tests.
import random

// Returns ragged rows of symbols from a palette. Many rows end at or near the end of a vector.
pub fn scribble(seed: u32, palette: Str) -> Text {
  var rng = random.new(seed), text = ""
  symbols = palette.char_list()
  usual_width = [2, 7, 32, 64, 90][rng.below(5)]
  for _ in 0..rng.below(9) {
    width = if rng.chance(0.2) { rng.below(100) } else { usual_width + rng.between(-2, 2) }
    for _ in 0..width { text.push_char(symbols[rng.below(symbols.size)]) }
    text.add(if rng.chance(0.2) { "\r\n" } else { "\n" })
  }

  if rng.chance(0.3) { _ = text.pop() }
  text
}

// Returns a map with more rows, which are mostly short. Some end near the end of a word, or are
// longer than a span.
pub fn sprawl(seed: u32, palette: Str) -> Text {
  var rng = random.new(seed), text = "", width = 0
  symbols = palette.char_list()
  for _ in 0..rng.below(50) {
    if rng.chance(0.4) {
      width = if rng.chance(0.2) { 64 * rng.between(1, 6) } else { 3 }
    }

    for _ in 0..width + rng.between(-2, 2) { text.push_char(symbols[rng.below(symbols.size)]) }
    text.push('\n')
  }

  if rng.chance(0.3) { _ = text.pop() }
  text
}
