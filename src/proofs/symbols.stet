// The terms and lemmas that show that the vector code reads UTF-8.
part of symbols

// A byte stays if the second byte of its pair isn't unwanted.
spec fn stays(unwanted: u64, k: Int) -> Bool { not has_bit(unwanted, k - k % 2 + 1) }

spec fn staying_bytes(symbols: Block, unwanted: u64, end: Int) -> [u8] {
  require 0 <= end <= lanes
  decreases end

  if end == 0 { return [] }
  before = staying_bytes(symbols, unwanted, end - 1)
  if stays(unwanted, end - 1) { before + [symbols[end - 1]] } else { before }
}

// For each pair of a group, the bits of a row's start that stand for the pairs before it.
const pairs_before: [u64; 9] = [0x000, 0x010, 0x050, 0x150, 0x550, 0x570, 0x5F0, 0x7F0, 0xFF0]

fn is_in_row(row: u64, byte: Int) -> Bool {
  require 0 <= byte < group_size

  (row & (pairs_before[byte / 2 + 1] ^ pairs_before[byte / 2])) != 0
}

// How many of a group's bytes before this one stay.
fn rank(row: u64, byte: Int) -> Int {
  require 0 <= byte <= group_size

  2 * (row & pairs_before[byte / 2]).count_ones() + Int(byte % 2 == 1 and is_in_row(row, byte))
}

// The table is too large for a proof to read, so the build checks every row of it by this.
fn is_row_right(table: [u8], row: u64) -> Bool {
  require row <= 0xFF << 4, table.size == 256 * group_size

  every byte in 0..group_size {
    not is_in_row(row, byte) or table[Int(row) + rank(row, byte)] == byte
  }
}

spec fn is_row(row: u64) -> Bool { row <= 0xFF << 4 and row % group_size == 0 }

spec fn is_row_for(unwanted: u64, group: Int, row: u64) -> Bool {
  is_row(row) and every byte in 0..group_size {
    is_in_row(row, byte) == stays(unwanted, group * group_size + byte)
  }
}

proof fn ranks_add_up(row: u64, byte: Int) {
  require is_row(row), 0 <= byte < group_size
  claim rank(row, 0) == 0 and rank(row, group_size) == 2 * row.count_ones()
  claim rank(row, byte + 1) == rank(row, byte) + Int(is_in_row(row, byte))
  claim 0 <= rank(row, byte) and rank(row, byte + 1) <= group_size
}

proof fn bytes_are_picked(
  symbols: Block,
  unwanted: u64,
  group: Int,
  row: u64,
  kept: [u8; group_size],
  end: Int,
) {
  require 0 <= group < lanes / group_size, 0 <= end <= group_size, is_row_for(unwanted, group, row)
  require every k in 0..group_size {
    kept[k] == symbols[group * group_size + Int(picks[Int(row) + k] & 15)]
  }

  decreases end
  claim 0 <= rank(row, end) <= group_size
  claim staying_bytes(symbols, unwanted, group * group_size + end)
    == staying_bytes(symbols, unwanted, group * group_size) + kept[..rank(row, end)]

  ranks_add_up(row, max(end - 1, 0))
  if end > 0 {
    bytes_are_picked(symbols, unwanted, group, row, kept, end - 1)
    prove is_row_right(picks, u64(Int(row) / group_size * group_size))
    if is_in_row(row, end - 1) {
      prove picks[Int(row) + rank(row, end - 1)] == end - 1
      prove kept[rank(row, end - 1)] == symbols[group * group_size + end - 1]
    }
  }
}

spec fn byte_at(text: [u8], at: Int) -> u8 {
  if 0 <= at < text.size { text[at] } else { ' ' }
}

spec fn cell_of_piece(text: [u8], at: Int) -> u8 {
  rules.cell_for(rules.box_point(byte_at(text, at + 1), byte_at(text, at + 2)))
}

proof fn code_is_its_cell(middle: u8, last: u8) {
  claim if middle is 0x94 | 0x95 and last is 0x80..=0xBF {
    code_of(middle, last) == rules.cell_for(rules.box_point(middle, last))
  }
}

// A piece's code is at its first byte if that's in an odd lane, and otherwise at its last.
spec fn is_symbol_for(text: [u8], at: Int, k: Int, symbol: u8) -> Bool {
  start = if k % 2 == 1 { at + k } else { at + k - 2 }
  (byte_at(text, at + k) >= 0x80 or symbol == byte_at(text, at + k))
    and if rules.is_piece_at(text, start) { symbol == cell_of_piece(text, start) }
}

proof fn lane_is_decoded(text: [u8], at: Int, k: Int, before: u8, symbol: u8) {
  spec here = at + k

  require k >= 0, not rules.is_piece_at(text, here - 2) or before == byte_at(text, here - 1)
  require symbol == symbol_for(
    if k % 2 == 1 { 0xFF } else { 0 },
    before,
    byte_at(text, here),
    byte_at(text, here + 1),
    byte_at(text, here + 2),
  )

  claim is_symbol_for(text, at, k, symbol)

  if k % 2 == 1 {
    rules.piece_has_bytes(text, here)
    code_is_its_cell(byte_at(text, here + 1), byte_at(text, here + 2))
  } else {
    rules.piece_has_bytes(text, here - 2)
    code_is_its_cell(before, byte_at(text, here))
  }
}

spec fn is_decoded(text: [u8], at: Int, block: Decoded) -> Bool {
  (every k in 0..lanes { is_symbol_for(text, at, k, block.symbols[k]) })
    and (every k in 0..lanes { has_bit(block.pieces, k) == rules.is_piece_at(text, at + k) })
    and (every k in 0..lanes {
      has_bit(block.to_decode, k) == not rules.is_raw(byte_at(text, at + k))
    })
}

spec fn spilled_at(text: [u8], at: Int) -> u64 {
  if rules.is_piece_at(text, at - 1) { 3 } else if rules.is_piece_at(text, at - 2) { 1 } else { 0 }
}

// How much of the text has become cells, after some bytes of the block at `at`.
spec fn read_up_to(text: [u8], at: Int, bytes: Int) -> Int {
  if rules.is_piece_at(text, at + bytes - 1) {
    if bytes % 2 == 0 { at + bytes + 2 } else { at + bytes - 1 }
  } else if rules.is_piece_at(text, at + bytes - 2) {
    if bytes % 2 == 0 { at + bytes - 2 } else { at + bytes + 1 }
  } else {
    at + bytes
  }
}

proof fn nothing_spills(text: [u8], at: Int) {
  require rules.is_between_chars(text, at)
  claim not rules.is_piece_tail(text, at)
}

// The first bytes of a block are usual, and the ones to drop are those that hold no symbol.
spec fn is_readable(text: [u8], at: Int, symbols: Block, unwanted: u64, bytes: Int) -> Bool {
  0 <= bytes <= lanes
    and rules.is_between_chars(text, read_up_to(text, at, 0))
    and every k in 0..bytes {
      rules.is_usual(text, at + k)
        and is_symbol_for(text, at, k, symbols[k])
        and stays(unwanted, k) == not rules.is_piece_tail(text, at + k - k % 2 + 1)
    }
}

proof fn byte_is_read(text: [u8], at: Int, k: Int, symbol: u8) {
  require 0 <= k, rules.is_usual(text, at + k), is_symbol_for(text, at, k, symbol)

  spec from = read_up_to(text, at, k)
  spec to = read_up_to(text, at, k + 1)
  claim rules.is_usual_run(text, from, to)
  claim rules.cells_before(text, to)
    == if rules.is_piece_tail(text, at + k - k % 2 + 1) {
      rules.cells_before(text, from)
    } else {
      rules.cells_before(text, from) + [symbol]
    }

  here = at + k
  rules.piece_stands_alone(text, here - 2)
  rules.piece_stands_alone(text, here - 1)
  rules.piece_stands_alone(text, here)
  if rules.is_piece_at(text, here) { rules.one_more_piece(text, here) }
}

proof fn bytes_are_read(text: [u8], at: Int, symbols: Block, unwanted: u64, bytes: Int) {
  require is_readable(text, at, symbols, unwanted, bytes), 0 <= read_up_to(text, at, 0) <= text.size
  decreases bytes

  spec from = read_up_to(text, at, 0)
  spec to = read_up_to(text, at, bytes)
  claim rules.is_usual_run(text, from, to)
  claim rules.cells_before(text, to)
    == rules.cells_before(text, from) + staying_bytes(symbols, unwanted, bytes)

  if bytes > 0 {
    bytes_are_read(text, at, symbols, unwanted, bytes - 1)
    byte_is_read(text, at, bytes - 1, symbols[bytes - 1])
  }
}

spec fn are_apart(pieces: u64) -> Bool { (pieces & ((pieces >> 1) | (pieces >> 2))) == 0 }

proof fn pieces_are_apart(text: [u8], at: Int, pieces: u64) {
  require every k in 0..lanes {
    if has_bit(pieces, k) { rules.is_piece_at(text, at + k) }
  }

  claim are_apart(pieces)
}

proof fn times_seven(pieces: u64) {
  require are_apart(pieces)
  claim every k in 0..64 {
    has_bit(bytes_of(pieces), k)
      == (has_bit(pieces, k) or has_bit(pieces, k - 1) or has_bit(pieces, k - 2))
  }

  claim pieces.mul_high(7)
    == if has_bit(pieces, 63) { 3 } else if has_bit(pieces, 62) { 1 } else { 0 }
}

proof fn whole_block_is_read(text: [u8], at: Int, block: Decoded, spilled: u64, piece_bytes: u64) {
  spec from = read_up_to(text, at, 0)

  require 0 <= at <= text.size - lanes, is_decoded(text, at, block)
  require 0 <= from <= text.size, rules.is_between_chars(text, from)
  require spilled == spilled_at(text, at), piece_bytes == (bytes_of(block.pieces) | spilled)
  require block.to_decode == piece_bytes

  spec to = read_up_to(text, at + lanes, 0)
  claim rules.is_usual_run(text, from, to)
  claim rules.cells_before(text, to)
    == rules.cells_before(text, from)
      + staying_bytes(block.symbols, piece_bytes & ~block.pieces, lanes)
  claim block.pieces.mul_high(7) == spilled_at(text, at + lanes)

  pieces_are_apart(text, at, block.pieces)
  times_seven(block.pieces)
  prove every k in 0..lanes {
    has_bit(piece_bytes, k)
      == (rules.is_piece_at(text, at + k) or rules.is_piece_tail(text, at + k))
  }

  prove every k in 0..lanes {
    has_bit(piece_bytes & ~block.pieces, k) == rules.is_piece_tail(text, at + k)
  } by {
    rules.piece_stands_alone(text, at + k - 2)
  }

  bytes_are_read(text, at, block.symbols, piece_bytes & ~block.pieces, lanes)
}

proof fn one_more_bit(bits: u64, k: Int) {
  require 0 <= k < 64
  claim (bits & low_bits(k + 1)).count_ones()
    == (bits & low_bits(k)).count_ones() + Int(has_bit(bits, k))
}

// Each piece takes three bytes, and makes one cell.
proof fn cells_are_counted(text: [u8], at: Int, pieces: u64, bytes: Int) {
  require 0 <= bytes <= lanes, rules.is_usual_run(text, at, at + bytes)
  require every k in 0..bytes { has_bit(pieces, k) == rules.is_piece_at(text, at + k) }
  decreases bytes
  claim rules.cells_before(text, at + bytes).size
    == rules.cells_before(text, at).size + bytes - 2 * (pieces & low_bits(bytes)).count_ones()

  if bytes == 0 { return }
  end = at + bytes
  rules.last_usual_char(text, at, end)
  one_more_bit(pieces, bytes - 1)
  if text[end - 1] < 0x80 {
    cells_are_counted(text, at, pieces, bytes - 1)
  } else {
    one_more_bit(pieces, bytes - 2)
    one_more_bit(pieces, bytes - 3)
    cells_are_counted(text, at, pieces, bytes - 3)
  }
}

proof fn staying_bytes_grow(symbols: Block, unwanted: u64, fewer: Int, more: Int) {
  require 0 <= fewer <= more <= lanes
  decreases more
  claim staying_bytes(symbols, unwanted, fewer).is_prefix_of(staying_bytes(symbols, unwanted, more))

  if fewer < more { staying_bytes_grow(symbols, unwanted, fewer, more - 1) }
}

proof fn start_of_block_is_read(text: [u8], at: Int, block: Decoded, whole: u64, usual: Int) {
  require 0 <= at <= text.size, rules.is_between_chars(text, at), is_decoded(text, at, block)
  require whole == (block.pieces & low_bits(lanes - 2))
  require usual == min(masks.first_set_bit(block.to_decode & ~bytes_of(whole)), text.size - at)

  spec cells = usual - 2 * (whole & low_bits(usual)).count_ones()
  spec written = staying_bytes(block.symbols, bytes_of(whole) & ~whole, lanes)
  claim rules.is_usual_run(text, at, at + usual)
  claim 0 <= cells <= written.size
  claim rules.cells_before(text, at + usual) == rules.cells_before(text, at) + written[..cells]

  nothing_spills(text, at)

  pieces_are_apart(text, at, whole)
  times_seven(whole)
  prove every k in 0..usual { rules.is_raw(text[at + k]) or has_bit(bytes_of(whole), k) }

  prove every k in 0..usual { has_bit(whole, k) == rules.is_piece_at(text, at + k) } by {
    rules.piece_stands_alone(text, at + k - 2)
    rules.piece_stands_alone(text, at + k - 1)
  }

  prove not rules.is_piece_tail(text, at + usual) by {
    rules.piece_stands_alone(text, at + usual - 2)
    rules.piece_stands_alone(text, at + usual - 1)
  }

  unwanted = bytes_of(whole) & ~whole
  prove every k in 0..min(usual + 1, lanes) {
    has_bit(unwanted, k) == rules.is_piece_tail(text, at + k)
  } by {
    rules.piece_stands_alone(text, at + k - 2)
  }

  bytes_are_read(text, at, block.symbols, unwanted, usual)
  cells_are_counted(text, at, whole, usual)
  staying_bytes_grow(block.symbols, unwanted, usual, lanes)
}

proof fn special_char_is_read(text: [u8], at: Size, char: Char, size: Int) {
  require at < text.size, rules.is_between_chars(text, at)
  require text[at] >= 0x80, not rules.is_piece_at(text, at)
  require (char, size) == (text.decode_char(at) else ('\u{FFFD}', 1))

  spec before = rules.cells_before(text, at)
  claim rules.is_unusual_run(text, at, at + size)
  claim rules.cells_before(text, at + size)
    == if char == byte_order_mark {
      before
    } else {
      before + [if char.is_space() { other_space } else { other_thing }]
    }

  rules.one_more_char(text, at)
  prove if utf8_whole(text, at) { Int(char) == utf8_point(text, at) }
}

spec fn is_tab_stop(cells: [u8], at: Int) -> Bool {
  0 <= at <= cells.size and rules.cells_in_row(cells, at) % tab_width == 0
}

proof fn tab_is_read(text: [u8], at: Int, earlier_stop: Int) {
  spec (before, after) = (rules.cells_before(text, at), rules.cells_before(text, at + 1))

  require 0 <= at < text.size, text[at] == '\t'
  require earlier_stop <= before.size, is_tab_stop(rules.cells_of(text), earlier_stop)

  claim rules.is_unusual_run(text, at, at + 1) and after == before + rules.tab_after(before)
  claim is_tab_stop(before, earlier_stop) and is_tab_stop(rules.cells_of(text), after.size)

  rules.cells_grow(text, at + 1, text.size)
  rules.row_counts_alike(rules.cells_of(text), 0, before, earlier_stop)
  rules.row_grows(rules.cells_of(text), before.size, after.size)
}
