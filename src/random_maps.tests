// Makes maps for the tests.
import random

// Returns ragged rows of symbols from a palette. Many rows end at or near the end of a vector.
pub fn scribble(seed: u32, palette: Str) -> Text {
  var rng = random.new(seed), text = ""
  symbols = palette.char_list()
  usual_width = [2, 7, 32, 64, 90][rng.below(5)]
  for _ in 0..rng.below(9) {
    width = if rng.chance(0.2) { rng.below(100) } else { usual_width + rng.between(-2, 2) }
    for _ in 0..width { text.push_char(symbols[rng.below(symbols.size)]) }
    text.add(if rng.chance(0.2) { "\r\n" } else { "\n" })
  }

  if rng.chance(0.3) { _ = text.pop() }
  text
}
