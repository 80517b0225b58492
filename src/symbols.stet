// Turns UTF-8 text into one ASCII symbol for each cell, so that columns line up by character.
import masks
import ./style { Style }

// A character that isn't ASCII, or else a byte that isn't UTF-8.
pub data Special {
  size: Size,   // in bytes
  symbol: u8?,  // The ASCII that stands in for it, or none if it takes up no cell.
}

const byte_order_mark = '\u{FEFF}'
const other_thing: u8 = '?'

// The symbol for each of Unicode's box characters. Pieces count as walls, so that a tidied map can
// be edited and tidied again.
const box_symbols: [u8; 128] = list_box_symbols()

fn list_box_symbols() -> [u8; 128] {
  var symbols = [other_thing; 128]
  for known in Style.all {
    codes = known.codes()
    for code in codes { symbols[Int(code - style.first_code)] = '-' }
    symbols[Int(codes[Int(style.north | style.south)] - style.first_code)] = '|'
  }

  symbols
}

pub fn special_at(text: [u8], at: Size) -> Special {
  (char, size) = text.decode_char(at) else return Special { size: 1, symbol: other_thing }
  if char == byte_order_mark { return Special { size, symbol: none } }
  if box_symbols.get(Int(char) - style.first_box_char) is some(symbol) {
    return Special { size, symbol }
  }

  Special { size, symbol: if char.is_space() { ' ' } else { other_thing } }
}

// Returns where the run of ASCII that starts at `from` ends.
pub simd fn ascii_end(text: [u8], from: Size) -> Size {
  var at = from
  while at + 32 <= text.size {
    block = text[at..][..32]
    found = masks.bitmask_x32(k => block[k] >= 0x80)
    if found != 0 { return at + found.trailing_zeros() }
    at += 32
  }

  while at < text.size and text[at] < 0x80 { at += 1 }
  at
}

pub fn add_symbols(text: [u8], edit symbols: List<u8>) {
  var at: Size = 0
  while at < text.size {
    if text[at] < 0x80 {
      end = ascii_end(text, at)
      symbols.extend(text[at..end])
      at = end
    } else {
      special = special_at(text, at)
      if special.symbol is some(symbol) { symbols.push(symbol) }
      at += special.size
    }
  }
}

test "each character is one symbol" {
  var symbols = List<u8>()
  add_symbols(concat(["\u{FEFF}é☠🐉.┌║╳\u{A0}", [0xFF, 0xE2, 0x94]]), edit symbols)
  expect symbols == "???.-|? ???".bytes
}
