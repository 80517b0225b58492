// Turns UTF-8 text into one byte for each cell, so that columns line up by character.
//
// A cell is ASCII, or the code of a piece in any style. Pieces count as walls, so that a tidied map
// can be edited and tidied again. A tab becomes spaces, and any other character has an ASCII
// stand-in.
import masks
import ./rules
import ./style { Style, code_of, last_byte, lead_byte, middle_byte }
import ./vectors { Block, block_at, block_of, lanes, low_bits }

must only panic explicitly

part proofs/symbols

// A run of tabs, of characters that are neither ASCII nor pieces, and of bytes that aren't UTF-8.
pub data Special {
  cell: Size,   // Where its stand-ins start among the cells.
  width: Size,  // in cells, of which a tab has one to eight, and a byte-order mark none
  at: Size,     // Where it starts in the text.
  size: Size,   // in bytes
}

// These are the special runs before `end`, in order, and all the bytes between them are usual.
pub spec fn are_specials(text: [u8], specials: [Special], end: Int) -> Bool {
  rules.is_usual_run(text, end_of(specials, specials.size), end) and every n, special in specials {
    rules.is_usual_run(text, end_of(specials, n), special.at)
      and rules.is_unusual_run(text, special.at, special.at + special.size)
      and special.cell == rules.cells_before(text, special.at).size
      and special.cell + special.width == rules.cells_before(text, special.at + special.size).size
  }
}

// Where the first few specials end in the text.
pub spec fn end_of(specials: [Special], count: Int) -> Int {
  if 0 < count <= specials.size { specials[count - 1].at + specials[count - 1].size } else { 0 }
}

const byte_order_mark = '\u{FEFF}'
const other_thing: u8 = '?'
const other_space: u8 = '#'  // It's blank, but can't indent a comment.
pub const tab_width = 8

// Writes the cells to the start of `cells`, which grows if it has to, and returns how many there
// are.
pub fn decode(text: [u8], edit cells: List<u8>, edit specials: List<Special>) -> Size {
  claim result <= cells.size and cells[..result] == rules.cells_of(text)
  claim are_specials(text, specials, text.size)

  specials.clear()
  var at: Size = 0, count: Size = 0, last_tab_end: Size = 0
  while at < text.size {
    // The text before `at` has been decoded, and its special runs listed.
    invariant count <= cells.size and cells[..count] == rules.cells_before(text, at)
    invariant are_specials(text, specials, at)
    invariant last_tab_end <= count and is_tab_stop(rules.cells_of(text), last_tab_end)

    // No byte has more cells than a tab, and most have far fewer.
    end = min(at + 8192, text.size)
    cells.grow_to(count + tab_width * (end - at) + 2 * lanes, 0)
    (at, count) = decode_usual(text, at, end, count, edit cells)

    (first_at, first_cell) = (at, count)
    while at < end and needs_decoding(text[at]) and not is_piece_at(text, at) {
      invariant count <= cells.size and cells[..count] == rules.cells_before(text, at)
      invariant rules.is_unusual_run(text, first_at, at)
      invariant count + tab_width * (end - at) <= cells.size
      invariant last_tab_end <= count and is_tab_stop(rules.cells_of(text), last_tab_end)

      if text[at] == '\t' {
        proof tab_is_read(text, at, last_tab_end)
        cells[count..count + tab_width].fill(' ')
        count = next_tab_stop(cells[..count], last_tab_end)
        last_tab_end = count
        at += 1
        continue
      }

      (char, size) = text.decode_char(at) else ('\u{FFFD}', 1)
      proof special_char_is_read(text, at, char, size)
      cells[count] = if char.is_space() { other_space } else { other_thing }
      count += Int(char != byte_order_mark)
      at += size
    }

    if at > first_at {
      specials.push(Special {
        cell: first_cell,
        width: count - first_cell,
        at: first_at,
        size: at - first_at,
      })
    }
  }

  count
}

inline fn needs_decoding(byte: u8) -> Bool {
  claim result == (byte is '\t' | 0x80..=0xFF)

  i8.wrap(byte ^ '\t') <= 0
}

// Returns where a tab ends, if it comes after `cells`. Counting from an earlier stop keeps a long
// row from being searched again for each of its tabs.
inline fn next_tab_stop(cells: [u8], earlier_stop: Size) -> Size {
  proved require is_tab_stop(cells, earlier_stop)
  claim result == cells.size + rules.tab_after(cells).size

  stop = earlier_stop + (cells[earlier_stop..].find_last('\n') else -1) + 1
  proof rules.row_grows(cells, stop, cells.size)
  cells.size + tab_width - (cells.size - stop) % tab_width
}

// A piece's last byte looks up itself, with a bit flipped for each middle byte that it can't
// follow.
const last_bytes: Block =
  block_of(low_six => 0x80 ^ u8(low_six) ^ middles_not_before(0x80 + u8(low_six)))

fn middles_not_before(last: u8) -> u8 {
  var found: u8 = 3
  for known in Style.all {
    for code in known.codes() {
      if last_byte(code) == last { found &= ~bits_to_test(middle_byte(code)) }
    }
  }

  found
}

// The middle byte's own bit, and the two high bits, which are the same in every last byte.
inline fn bits_to_test(middle: u8) -> u8 { middle +% (0xC1 - 0x94) }

inline fn is_piece(first: u8, middle: u8, last: u8) -> Bool {
  claim result == rules.are_piece_bytes(first, middle, last)

  differences = last_bytes[Int(last & 63)] ^ last
  (first == lead_byte) & ((middle | 1) == 0x95) & ((differences & bits_to_test(middle)) == 0)
}

inline fn is_piece_at(text: [u8], at: Size) -> Bool {
  claim result == rules.is_piece_at(text, at)

  text[at] == lead_byte and at + 3 <= text.size and is_piece(text[at], text[at + 1], text[at + 2])
}

// Decodes ASCII and pieces from `from`, until it's past `end` or comes to a special character.
// It may stop sooner. Returns where it stopped, and the new count of cells.
simd fn decode_usual(
  text: [u8],
  from: Size,
  end: Size,
  count: Size,
  edit cells: [u8],
) -> (Size, Size) {
  proved require from <= text.size and rules.is_between_chars(text, from)
  proved require count <= cells.size and cells[..count] == rules.cells_before(text, from)
  proved require from <= end <= text.size and cells.size >= count + (end - from) + 2 * lanes
  claim rules.is_usual_run(text, from, result.0) and result.1 - count <= result.0 - from by {
    rules.cells_grow(text, from, result.0)
  }

  claim result.1 <= cells.size and cells[..result.1] == rules.cells_before(text, result.0)

  // `spilled` has the bytes of a piece that began in the block before.
  var at = from, size = count, spilled: u64 = 0
  stop = if from == 0 { 0 } else { min(end, text.size - lanes - 1) }
  while at < stop {
    invariant from <= at <= text.size and spilled == spilled_at(text, at)
    invariant rules.is_usual_run(text, from, read_up_to(text, at, 0))
    invariant size <= cells.size
      and cells[..size] == rules.cells_before(text, read_up_to(text, at, 0))

    text.prefetch(at + 8 * lanes)
    bytes = text[at - 1..at + lanes + 2]
    block = decode_block(block_at(bytes, 0), bytes, 1, proof_only(text), proof_only(at))
    piece_bytes = bytes_of(block.pieces) | spilled
    if block.to_decode != piece_bytes { break }
    proof whole_block_is_read(text, at, block, spilled, piece_bytes)
    size += drop_pairs(block.symbols, piece_bytes & ~block.pieces, edit cells[size..size + lanes])
    spilled = block.pieces.mul_high(7)
    at += lanes
  }

  // A piece whose last byte is all that spilled hasn't been written yet.
  spec resumed = read_up_to(text, at, 0)
  if spilled == 1 { at -= 2 } else { at += spilled.count_ones() }
  prove at == resumed
  if at >= end { return (at, size) }

  // This block has the start or the end of the text, or a special character.
  first = block_at(text, at)
  var before = [u8(0); lanes]
  for k in 0..lanes { before[k] = first[(k + lanes - 1) % lanes] }
  block = decode_block(before, text, at, proof_only(text), proof_only(at))
  whole = block.pieces & low_bits(lanes - 2)
  usual = min(masks.first_set_bit(block.to_decode & ~bytes_of(whole)), text.size - at)
  proof start_of_block_is_read(text, at, block, whole, usual)
  _ = drop_pairs(block.symbols, bytes_of(whole) & ~whole, edit cells[size..size + lanes])
  (at + usual, size + usual - 2 * (whole & low_bits(usual)).count_ones())
}

// Pieces never overlap, so multiplying by 7 turns the bit of each into three bits.
inline fn bytes_of(pieces: u64) -> u64 { pieces *% 7 }

// If a block is cut into pairs of bytes, each piece has one whole pair, and one byte left over at
// its start or its end. `symbols` has the piece's code in that byte, so only the pair has to go.
data Decoded {
  symbols: Block,
  pieces: u64,     // The first byte of each piece.
  to_decode: u64,  // Each tab, and each byte that isn't ASCII.
}

// `before` is the block that starts a byte earlier.
inline fn decode_block(
  before: Block,
  text: [u8],
  at: Size,
  whole_text: ProofOnly<List<u8>>,
  place: ProofOnly<Size>,
) -> Decoded {
  proved require at <= text.size
  proved require every k in 0..lanes + 2 { byte_at(text, at + k) == byte_at(whole_text, place + k) }
  proved require every k in 0..lanes {
    if rules.is_piece_at(whole_text, place + k - 2) {
      before[k] == byte_at(whole_text, place + k - 1)
    }
  }

  claim is_decoded(whole_text, place, result)

  (here, next, after) = (block_at(text, at), block_at(text, at + 1), block_at(text, at + 2))
  var symbols = [u8(0); lanes]
  for k in 0..lanes {
    invariant every j in 0..k { is_symbol_for(whole_text, place, j, symbols[j]) }

    symbols[k] = symbol_for(odd_lanes[k], before[k], here[k], next[k], after[k])
    prove is_symbol_for(whole_text, place, k, symbols[k]) by {
      prove odd_lanes[k] == if k % 2 == 1 { 0xFF } else { 0 }
      prove here[k] == byte_at(whole_text, place + k)
      prove next[k] == byte_at(whole_text, place + (k + 1))
      prove after[k] == byte_at(whole_text, place + (k + 2))
      lane_is_decoded(whole_text, place, k, before[k], symbols[k])
    }
  }

  prove every k in 0..lanes {
    rules.are_piece_bytes(here[k], next[k], after[k]) == rules.is_piece_at(whole_text, place + k)
  }

  Decoded {
    symbols,
    pieces: masks.bitmask_x64(k => is_piece(here[k], next[k], after[k])),
    to_decode: masks.bitmask_x64(k => needs_decoding(here[k])),
  }
}

// `is_odd` has all its bits set in an odd lane, and none in an even one.
inline fn symbol_for(is_odd: u8, before: u8, here: u8, next: u8, after: u8) -> u8 {
  middle = (before & ~is_odd) | (next & is_odd)
  last = (here & ~is_odd) | (after & is_odd)
  code = code_of(middle, last)
  if i8.wrap(here) < 0 { code } else { here }
}

const odd_lanes: Block = block_of(k => if k % 2 == 1 { 0xFF } else { 0 })

// Pairs are dropped from a group of bytes at a time, by a row of picks that's looked up by which
// pairs stay. Pair n has bit 2n of the row's number, and pair 4 + n has bit 2n + 1.
const group_size = 16

type Picks = [u8; 256 * group_size]
  where every n in 0..256 { is_row_right(it, u64(n * group_size)) }

const picks: Picks = list_picks()

fn list_picks() -> [u8; 256 * group_size] {
  var rows = [u8(0); 256 * group_size]
  for number in 0..256 {
    var at = number * group_size
    for byte in 0..group_size {
      pair = byte / 2
      if ((number >> (pair % 4 * 2 + pair / 4)) & 1) == 1 {
        rows[at] = u8(byte)
        at += 1
      }
    }
  }

  rows
}

// Writes a block without the pairs whose second byte is in `unwanted`. Returns the bytes it took.
inline fn drop_pairs(symbols: Block, unwanted: u64, edit to: [u8]) -> Int {
  require to.size == lanes
  claim 0 <= result <= lanes and to[..result] == staying_bytes(symbols, unwanted, lanes)

  staying = ~unwanted & 0xAAAA_AAAA_AAAA_AAAA
  numbers = (staying >> 1) | (staying >> 8)
  var pairs = 0
  for group in 0..lanes / group_size {
    invariant 0 <= 2 * pairs <= group * group_size
    invariant to[..2 * pairs] == staying_bytes(symbols, unwanted, group * group_size)

    // This is the group's number, times the size of a row.
    row = numbers.rotate_right((group * group_size + 64 - 4) % 64) & (0xFF << 4)
    prove is_row_for(unwanted, group, row) by { cases group }
    var source = [u8(0); group_size], kept = [u8(0); group_size]
    for k in 0..group_size { source[k] = symbols[group * group_size + k] }
    for k in 0..group_size { kept[k] = source[Int(picks[Int(row) + k] & 15)] }
    proof bytes_are_picked(symbols, unwanted, group, row, kept, group_size)
    proof ranks_add_up(row, 0)
    for k in 0..group_size { to[2 * pairs + k] = kept[k] }
    pairs += row.count_ones()
  }

  2 * pairs
}
