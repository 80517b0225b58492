// Turns UTF-8 text into one byte for each cell, so that columns line up by character.
//
// A cell is ASCII, or the code of a piece in any style. Pieces count as walls, so that a tidied map
// can be edited and tidied again. Any other character has an ASCII stand-in.
import masks
import ./style { Style, first_box_char, first_code }

// A character that's neither ASCII nor a piece, or else a byte that isn't UTF-8.
pub data Special {
  cell: Size,
  width: u8,  // in cells, which is 0 for a byte-order mark
  size: u8,   // in bytes
  bytes: [u8; 4],
}

const byte_order_mark = '\u{FEFF}'
const other_thing: u8 = '?'

// Says which of Unicode's box characters are pieces.
const is_piece: [Bool; 128] = list_pieces()

fn list_pieces() -> [Bool; 128] {
  var found = [false; 128]
  for known in Style.all {
    for code in known.codes() { found[Int(code - first_code)] = true }
  }

  found
}

// Returns where the run of ASCII that starts at `from` ends.
simd fn ascii_end(text: [u8], from: Size) -> Size {
  var at = from
  while at + 32 <= text.size {
    block = text[at..][..32]
    found = masks.bitmask_x32(k => block[k] >= 0x80)
    if found != 0 { return at + found.trailing_zeros() }
    at += 32
  }

  while at < text.size and text[at] < 0x80 { at += 1 }
  at
}

pub fn decode(text: [u8], edit cells: List<u8>, edit specials: List<Special>) {
  var at: Size = 0
  while at < text.size {
    if text[at] < 0x80 {
      end = ascii_end(text, at)
      cells.extend(text[at..end])
      at = end
      continue
    }

    (char, size) = text.decode_char(at) else ('\u{FFFD}', 1)
    box = Int(char) - first_box_char
    if is_piece.get(box) == true {
      cells.push(first_code + u8(box))
    } else {
      var bytes = [u8(0); 4]
      bytes[..size].copy_from(text[at..at + size])
      has_cell = char != byte_order_mark
      specials.push(Special { cell: cells.size, width: u8(Int(has_cell)), size: u8(size), bytes })
      if has_cell {
        cells.push(if char.is_space() { ' ' } else { other_thing })
      }
    }

    at += size
  }
}

test "each character is one symbol" {
  var cells = List<u8>(), specials = List<Special>()
  decode(concat(["\u{FEFF}é☠🐉.┌║╳\u{A0}", [0xFF, 0xE2, 0x94]]), edit cells, edit specials)
  expect cells == concat(["???.", [0x8C, 0xD1], "? ???"])
  expect specials.map(special => special.cell) == [0, 0, 1, 2, 6, 7, 8, 9, 10]
}
