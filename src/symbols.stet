// Turns UTF-8 text into one byte for each cell, so that columns line up by character.
//
// A cell is ASCII, or the code of a piece in any style. Pieces count as walls, so that a tidied map
// can be edited and tidied again. Any other character has an ASCII stand-in.
import masks
import cpu/filters
import ./board { Block, block_at, block_of, lanes, low_bits }
import ./style { Style, code_of, last_byte, lead_byte, middle_byte }

// A run of characters that are neither ASCII nor pieces, or of bytes that aren't UTF-8.
pub data Special {
  cell: Size,   // Where its stand-ins start among the cells.
  width: Size,  // in cells, of which a byte-order mark has none
  at: Size,     // Where it starts in the text.
  size: Size,   // in bytes
}

const byte_order_mark = '\u{FEFF}'
const other_thing: u8 = '?'

// Writes the cells to the start of `cells`, which grows if it has to, and returns how many there
// are.
pub fn decode(text: [u8], edit cells: List<u8>, edit specials: List<Special>) -> Size {
  specials.clear()
  var at: Size = 0, count: Size = 0
  while at < text.size {
    // There's never more than a cell for each byte, but there may be far fewer.
    end = min(at + 8192, text.size)
    cells.grow_to(count + (end - at) + 2 * lanes, 0)
    (at, count) = decode_usual(text, at, end, count, edit cells)

    (first_at, first_cell) = (at, count)
    while at < end and text[at] >= 0x80 and not is_piece_at(text, at) {
      (char, size) = text.decode_char(at) else ('\u{FFFD}', 1)
      cells[count] = if char.is_space() { ' ' } else { other_thing }
      count += Int(char != byte_order_mark)
      at += size
    }

    if at > first_at {
      specials.push(Special {
        cell: first_cell,
        width: count - first_cell,
        at: first_at,
        size: at - first_at,
      })
    }
  }

  count
}

// A piece's last byte looks up the middle bytes that it can follow, as a bit for each.
const middles: Block = block_of(middles_before)

fn middles_before(low_six: Int) -> u8 {
  var found: u8 = 0
  for known in Style.all {
    for code in known.codes() {
      if Int(last_byte(code) & 63) == low_six { found |= middle_bit(middle_byte(code)) }
    }
  }

  found
}

inline fn middle_bit(middle: u8) -> u8 { middle -% 0x93 }

inline fn is_piece(first: u8, middle: u8, last: u8) -> Bool {
  is_box = ((first ^ lead_byte) | ((middle ^ 0x94) & 0xFE) | ((last ^ 0x80) & 0xC0)) == 0
  is_box & ((middles[Int(last & 63)] & middle_bit(middle)) != 0)
}

inline fn is_piece_at(text: [u8], at: Size) -> Bool {
  text[at] == lead_byte and at + 3 <= text.size and is_piece(text[at], text[at + 1], text[at + 2])
}

// Decodes ASCII and pieces from `from`, until it's past `end` or comes to any other character.
// Returns where it stopped, and the new count of cells.
simd fn decode_usual(
  text: [u8],
  from: Size,
  end: Size,
  count: Size,
  edit cells: [u8],
) -> (Size, Size) {
  // `spilled` has the bytes of a piece that began in the block before.
  var at = from, size = count, spilled: u64 = 0
  stop = min(end, text.size - lanes - 1)
  while at < stop {
    text.prefetch(at + 8 * lanes)
    block = decode_block(text[at..at + lanes + 2], 0)
    if block.not_ascii != (block.piece_bytes() | spilled) { break }
    size = filters.append_selected_u8(block.symbols, block.starts, edit cells, size)
    spilled = block.spilled()
    at += lanes
  }

  at += spilled.count_ones()
  if at >= end { return (at, size) }

  // This block may have the end of the text, or a special character.
  block = decode_block(text, at)
  usual = min(masks.first_set_bit(block.not_ascii & ~block.piece_bytes()), text.size - at)
  size = filters.append_selected_u8(block.symbols, block.starts & low_bits(usual), edit cells, size)
  (at + usual + if usual == lanes { block.spilled().count_ones() } else { 0 }, size)
}

data Decoded {
  symbols: Block,  // The bytes, with each piece's code in place of its first.
  starts: u64,     // The bytes that don't continue a character.
  pieces: u64,     // The first byte of each piece.
  not_ascii: u64,
}

// Pieces never overlap, so multiplying by 7 turns the bit of each into three bits.
inline fn Decoded.piece_bytes(self) -> u64 { @pieces *% 7 }
inline fn Decoded.spilled(self) -> u64 { @pieces.mul_high(7) }

inline fn decode_block(text: [u8], at: Size) -> Decoded {
  (first, middle, last) = (block_at(text, at), block_at(text, at + 1), block_at(text, at + 2))
  var symbols = [u8(0); lanes]
  for k in 0..lanes {
    code = code_of(middle[k], last[k])
    symbols[k] = if i8.wrap(first[k]) < 0 { code } else { first[k] }
  }

  Decoded {
    symbols,
    starts: masks.bitmask_x64(k => i8.wrap(first[k]) >= i8.wrap(0xC0)),
    pieces: masks.bitmask_x64(k => is_piece(first[k], middle[k], last[k])),
    not_ascii: masks.bitmask_x64(k => i8.wrap(first[k]) < 0),
  }
}
