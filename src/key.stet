// A map's *key* says what its own symbols mean. The map is read as if it had been retyped in the
// usual ones.
import ./key_rules
import ./vectors { Block, block_at, lanes }

must only panic explicitly

pub table Meaning | usual_symbol: u8 {
  wall            | '-'
  door            | '/'
  floor           | '.'
  blank           | '#'
  thing           | '@'
}

// One use of an option, such as `--wall '#+'`.
pub data Naming { meaning: Meaning, symbols: List<u8> }

pub type KeyRefusal =
  | no_symbols(Meaning)
  | not_a_symbol(Meaning)
  | fixed_meaning(symbol: u8, named: Meaning, fixed: Meaning)
  | two_meanings(symbol: u8, first: Meaning, second: Meaning)

pub fn KeyRefusal.message(self) -> Text {
  match self {
    :no_symbols(named) => "--{named.name} needs at least one symbol"
    :not_a_symbol(named) => "--{named.name} can only name ASCII from space to ~, other than ;"
    :fixed_meaning(symbol, named, fixed) =>
      "--{named.name} can't name '{Char(symbol)}', which always means {fixed.name}"
    :two_meanings(symbol, first, second) =>
      "--{first.name} and --{second.name} can't both name '{Char(symbol)}'"
  }
}

const ascii_size = 128
const unchanged: [u8; ascii_size] = list_ascii()

fn list_ascii() -> [u8; ascii_size] {
  var symbols = [u8(0); ascii_size]
  for symbol in 0..ascii_size { symbols[symbol] = u8(symbol) }
  symbols
}

// `usual` has what each ASCII character is retyped as.
pub type Key { pub readonly usual: [u8; ascii_size] }
  claim every symbol in 0..ascii_size { key_rules.may_retype(u8(symbol), @usual[symbol]) }

pub fn Key.empty() -> Key {
  claim key_rules.is_key_for([], result)

  Key { usual: unchanged }
}

pub fn Key.changes_nothing(self) -> Bool {
  claim if result {
    every byte: u8 { key_rules.usual(self, byte) == byte }
  }

  @usual == unchanged
}

pub fn Key.new(namings: [Naming]) -> Key {
  claim succeeds == key_rules.are_allowed(namings)
  claim if succeeds { key_rules.is_key_for(namings, result) }

  if namings.first_where(naming => naming.symbols.is_empty()) is some(empty) {
    fail KeyRefusal.no_symbols(empty.meaning)
  }

  var usual = unchanged
  for byte in 0..256 {
    // The bytes so far are allowed.
    invariant every symbol: u8 {
      if symbol < byte { key_rules.is_allowed(namings, symbol) }
    }

    // They have their usual symbols, and the rest are untouched.
    invariant every symbol: u8 {
      if symbol < min(byte, ascii_size) {
        key_rules.is_usual_for(namings, symbol, usual[Int(symbol)])
      }
    }

    invariant every later in byte..ascii_size { usual[later] == later }
    invariant every at in 0..ascii_size { key_rules.may_retype(u8(at), usual[at]) }

    meaning = meaning_of(namings, u8(byte)) else continue
    if fixed_meaning(u8(byte)) is none { usual[byte] = meaning.usual_symbol }
  }

  Key { usual }
}

// Returns none if the symbol isn't named.
fn meaning_of(namings: [Naming], symbol: u8) -> Meaning? {
  claim succeeds == key_rules.is_allowed(namings, symbol)
  claim if succeeds {
    every meaning: Meaning {
      key_rules.is_named(namings, symbol, meaning) == (result == meaning)
    }
  }

  named = (try namings.first_where(naming => naming.symbols.has(symbol))).meaning
  if symbol is not ' '..='~' or symbol == ';' { fail KeyRefusal.not_a_symbol(named) }
  if fixed_meaning(symbol) is some(fixed) and fixed != named {
    fail KeyRefusal.fixed_meaning(symbol, named, fixed)
  }

  rival = namings.first_where(naming => naming.meaning != named and naming.symbols.has(symbol))
  if rival is some(other) { fail KeyRefusal.two_meanings(symbol, named, other.meaning) }
  named
}

// These are never retyped, so a bar keeps its direction and a space can still indent a comment.
table fixed_meaning(symbol: u8) -> Meaning? {
  '-' or '|' => :wall
  '.'        => :floor
  ' '        => :blank
  else       => none
}

// Writes the text in the usual symbols to the start of `buffer`, which grows if it has to.
pub fn Key.retype(self, text: [u8], edit buffer: List<u8>) {
  claim text.size <= buffer.size and buffer[..text.size] == key_rules.retyped(text, self)

  buffer.grow_to(text.size + lanes, 0)
  retype_blocks(self, text, edit buffer)
}

simd fn retype_blocks(key: Key, text: [u8], edit out: [u8]) {
  require out.size >= text.size + lanes
  claim every at in 0..text.size { out[at] == key_rules.usual(key, text[at]) }

  // A shuffle reads a table of at most one block.
  (low, high) = (block_at(key.usual, 0), block_at(key.usual, lanes))
  for at in 0..text.size by lanes {
    block = retype_block(block_at(text, at), low, high)
    for k in 0..lanes { out[at + k] = block[k] }
  }
}

inline fn retype_block(typed: Block, low: Block, high: Block) -> Block {
  var block = [u8(0); lanes]
  for k in 0..lanes {
    (if_low, if_high) = (low[Int(typed[k] & 63)], high[Int(typed[k] & 63)])
    block[k] = if typed[k] < 64 { if_low } else if typed[k] < 128 { if_high } else { typed[k] }
  }

  block
}
