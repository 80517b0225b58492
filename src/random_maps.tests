// Makes maps for the tests.
import random
import ./plain { Legend, Meaning }

// Returns ragged rows of symbols from a palette. Many rows end at or near the end of a vector.
pub fn scribble(seed: u32, palette: Str) -> Text {
  var rng = random.new(seed), text = ""
  symbols = palette.char_list()
  usual_width = [2, 7, 32, 64, 90][rng.below(5)]
  for _ in 0..rng.below(9) {
    width = if rng.chance(0.2) { rng.below(100) } else { usual_width + rng.between(-2, 2) }
    for _ in 0..width { text.push_char(symbols[rng.below(symbols.size)]) }
    text.add(if rng.chance(0.2) { "\r\n" } else { "\n" })
  }

  if rng.chance(0.3) { _ = text.pop() }
  text
}

// Returns a map with more rows, which are mostly short. Some end near the end of a word, or are
// longer than a span.
pub fn sprawl(seed: u32, palette: Str) -> Text {
  var rng = random.new(seed), text = "", width = 0
  symbols = palette.char_list()
  for _ in 0..rng.below(50) {
    if rng.chance(0.4) {
      width = if rng.chance(0.2) { 64 * rng.between(1, 6) } else { 3 }
    }

    for _ in 0..width + rng.between(-2, 2) { text.push_char(symbols[rng.below(symbols.size)]) }
    text.push('\n')
  }

  if rng.chance(0.3) { _ = text.pop() }
  text
}

// Swaps spaces for tabs, as an editor would, at about half of the places where that looks the same.
pub fn with_tabs(seed: u32, text: Str) -> Text {
  var rng = random.new(seed), out = ""
  for y, line in text.split('\n').list() {
    if y > 0 { out.push('\n') }
    symbols = line.char_list()
    for group in symbols.chunks(8) {
      kept = (group.find_last_where(symbol => symbol != ' ') else -1) + 1
      has_tab = kept < 8 and group.size == 8 and rng.chance(0.5)
      for symbol in group.first_items(if has_tab { kept } else { 8 }) { out.push_char(symbol) }
      if has_tab { out.push('\t') }
    }
  }

  out
}

type Canvas = List<List<Char>>

// Returns a level of up to 150 rows and five words across. Scribbles only have tiny rooms, whereas
// these overlap and nest, and many have long pits that wind to the outside, or just fail to.
pub fn dungeon(seed: u32) -> Text {
  var rng = random.new(seed)
  (width, height) = (rng.between(20, 320), rng.between(9, 150))
  var rows: Canvas = List.filled(height, List.filled(width, ' '))
  for _ in 0..rng.between(1, 25) { add_room(edit rng, edit rows) }
  for _ in 0..rng.below(8) { add_crack(edit rng, edit rows) }
  for _ in 0..rng.below(30) {
    edit row = rows[rng.below(height)]
    symbol = "@@é +".char_list()[rng.below(5)]
    for edit cell in row[rng.below(width)..].first_items([1, 1, 3, 80][rng.below(4)]) {
      if cell is not '-' | '|' or rng.chance(0.1) { cell = symbol }
    }
  }

  var text = ""
  for edit row in rows {
    while row.last() == ' ' and not rng.chance(0.002) { _ = row.pop() }
    for symbol in row { text.push_char(symbol) }
    text.push('\n')
  }

  text
}

// Some are courtyards, with no floor. Many have a side at the end of a word.
fn add_room(edit rng: random.Rng, edit rows: Canvas) {
  (width, height) = (rows[0].size, rows.size)
  left = min(if rng.chance(0.3) { 62 + rng.below(4) } else { rng.below(width) }, width - 3)
  right =
    (if rng.chance(0.3) { 126 + rng.below(4) } else { rng.below(width) }).clamp(left + 2, width - 1)
  top = rng.below(height - 2)
  bottom = rng.between(top + 2, height - 1)
  inside: Char = if rng.chance(0.2) { ' ' } else { '.' }
  for y in top..=bottom {
    for x in left..=right {
      rows[y][x] = if y == top or y == bottom {
        '-'
      } else if x == left or x == right {
        '|'
      } else {
        inside
      }
    }
  }
}

// Blanks a winding path, which seldom goes through a wall.
fn add_crack(edit rng: random.Rng, edit rows: Canvas) {
  var x = rng.below(rows[0].size), y = rng.below(rows.size)
  for _ in 0..rng.below(20) {
    (dx, dy) = [(1, 0), (-1, 0), (0, 1), (0, -1)][rng.below(4)]
    for _ in 0..rng.below(70) {
      if not (0 <= y + dy < rows.size and 0 <= x + dx < rows[0].size) { break }
      if rows[y + dy][x + dx] is '-' | '|' and not rng.chance(0.15) { break }
      (x, y) = (x + dx, y + dy)
      rows[y][x] = ' '
    }
  }
}

// Returns a key that names a few symbols, or nearly all. It often has those that are usually doors
// or blank, and those that stand in for what isn't ASCII.
pub fn legend(seed: u32) -> Legend {
  var rng = random.new(seed), named: Legend = Map()
  odds = [0.0, 0.1, 0.95][rng.below(3)]
  for byte in Int('!')..=Int('~') {
    symbol = Char(u8(byte))
    if symbol is not ';' | '-' | '|' | '.'
        and rng.chance(if symbol is '#' | '?' | '+' | '/' | '@' { 0.6 } else { odds }) {
      named[symbol] = Meaning.all[rng.below(5)]
    }
  }

  for (symbol, meaning) in [('-', Meaning.wall), ('|', :wall), ('.', :floor), (' ', :blank)] {
    if rng.chance(0.3) { named[symbol] = meaning }
  }

  named
}

// Swaps most of a map's symbols for others that the key gives the same meaning.
pub fn in_own_symbols(seed: u32, text: Str, named: Legend) -> Text {
  var rng = random.new(seed), out = ""
  choices = Meaning.all.map(meaning => named.keys().filter(symbol => named[symbol] == meaning))
  for symbol in text.chars {
    own = choices[Int(plain.meaning_of(symbol, Map()))]
    is_swapped = symbol >= ' ' and symbol != ';' and not own.is_empty() and rng.chance(0.8)
    out.push_char(if is_swapped { own[rng.below(own.size)] } else { symbol })
  }

  out
}
