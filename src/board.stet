// A map laid out for vector code, with two bits for each cell: is it solid, and is it filled?
//
// A *solid* cell is a wall or a door. A *filled* one is anything but a blank. Each row starts a new
// word, and is padded with blanks to past the end of both its neighbors. So every cell's eight
// neighbors can be read with no test for an edge, and yet one long row doesn't make all rows long.
import arrays
import hint
import masks

// The number of cells in a word of bits, and in a block of bytes.
pub const lanes = 64
pub type Block = [u8; lanes]

// Rows of bits are handled a vector of words at a time.
pub const span_words = 4
pub const span_cells = span_words * lanes
pub type Span = [u64; span_words]

pub const comment_mark: u8 = ';'

pub data Row {
  start: Size = 0,     // Its first word in `solid` and `filled`.
  typed_at: Size = 0,  // Its first cell in the text.
  width: Size = 0,     // A comment has no cells.
}

// One board is laid out again for each batch, so that its lists are only allocated once.
pub type Board {
  // The first and the last are empty rows beyond the map, so a row's index is its line number.
  pub rows: List<Row> = [],
  pub solid: List<u64> = [],
  pub filled: List<u64> = [],
  // The same bits in the order of the text, before they're cut into rows.
  typed_solid: List<u64> = [],
  typed_filled: List<u64> = [],
  line_ends: List<Size> = [],
}

// `cells` has one symbol for each cell.
pub fn Board.new(cells: [u8]) -> Board {
  var board = Board {}
  board.lay_out(cells)
  board
}

pub fn Board.lay_out(edit self, cells: [u8]) {
  // The last row's span may be read from just beyond the text.
  @typed_solid.grow_to(cells.size / lanes + span_words + 1, 0)
  @typed_filled.grow_to(cells.size / lanes + span_words + 1, 0)
  newlines = classify(cells, edit @typed_solid, edit @typed_filled, edit @line_ends)
  @line_ends[newlines] = cells.size
  lines = newlines + Int(cells.last() is some(symbol) and symbol != '\n')

  resize(edit @rows, lines + 2, Row {})
  words = place_rows(cells, @line_ends[..lines], edit @rows)
  resize(edit @solid, words, 0)
  resize(edit @filled, words, 0)
  cut_into_rows(@rows, @typed_solid, @typed_filled, edit @solid, edit @filled)
}

fn resize<T: Plain>(edit items: List<T>, size: Size, filler: T) {
  items.truncate(size)
  items.grow_to(size, filler)
}

pub inline fn Board.line_count(self) -> Int { @rows.size - 2 }

// *Ground* is the floor and the things on it.
pub inline fn Board.ground(self, word: Int) -> u64 { @filled[word] & ~@solid[word] }

// `x` counts from 0. The cell can be any on the map, or a neighbor of one.
pub inline fn Board.is_solid(self, line: Int, x: Int) -> Bool {
  is_set(@solid, @rows[line].start * lanes + x)
}

pub inline fn Board.is_filled(self, line: Int, x: Int) -> Bool {
  is_set(@filled, @rows[line].start * lanes + x)
}

inline fn is_set(words: [u64], at: Size) -> Bool { ((words[at / lanes] >> (at % lanes)) & 1) == 1 }

// A word's bits, shifted so that each cell has its neighbor's. The first cell is the lowest bit.
pub inline fn to_west(before: u64, word: u64) -> u64 { (word <<% 1) | (before >> 63) }
pub inline fn to_east(word: u64, after: u64) -> u64 { (word >> 1) | (after <<% 63) }

// Returns a word whose lowest `count` bits are set. Any count is allowed.
pub inline fn low_bits(count: Int) -> u64 {
  if count >= lanes { u64.max_value() } else { (u64(1) << max(count, 0)) - 1 }
}

// For each number of cells up to a whole span, the bits of those cells.
const span_masks: List<Span> = List.filled_by(span_cells + 1, span_mask_for)

fn span_mask_for(cells: Int) -> Span { arrays.map([0, 1, 2, 3], k => low_bits(cells - k * lanes)) }

// Returns the bits that are on the map, in a span that starts `remaining` cells from its row's end.
pub inline fn span_mask(remaining: Int) -> Span { span_masks[remaining.clamp(0, span_cells)] }

// Returns the block that starts at `at`, with blanks for whatever is past the end.
pub inline fn block_at(bytes: [u8], at: Size) -> Block {
  var block = [u8(0); lanes]
  if at + lanes <= bytes.size {
    for k in 0..lanes { block[k] = bytes[at + k] }
  } else {
    hint.cold_path()
    block = padded(bytes[min(at, bytes.size)..])
  }

  block
}

fn padded(rest: [u8]) -> Block {
  var block = [u8(' '); lanes]
  block[..rest.size].copy_from(rest)
  block
}

// No two symbols that are solid or blank have the same low six bits. So those bits look up the only
// such symbol that a cell could be, with a bit flipped for the class that it isn't in.
const not_solid: u8 = 1
const not_blank: u8 = 2
const high_bits: u8 = 0xC0
const classes: Block = list_classes()

fn list_classes() -> Block {
  var entries = [u8(0); lanes]
  for low in 0..lanes { entries[low] = u8(low) ^ not_solid ^ not_blank }
  for symbol in 0..=Int(' ') { entries[symbol] = u8(symbol) ^ not_solid }
  for symbol in "#\u{7F}".bytes { entries[Int(symbol & 63)] = symbol ^ not_solid }
  for symbol in "-|+/".bytes { entries[Int(symbol & 63)] = symbol ^ not_blank }
  entries
}

inline fn class_of(symbol: u8) -> u8 { classes[Int(symbol & 63)] ^ symbol }
inline fn is_solid_class(class: u8) -> Bool { (class & (high_bits | not_solid)) == 0 }
inline fn is_filled_class(class: u8) -> Bool { (class & (high_bits | not_blank)) != 0 }

// Finds each cell's bits, and each newline. Returns how many newlines there are, and leaves room in
// `line_ends` for one more.
simd fn classify(
  cells: [u8],
  edit solid: [u64],
  edit filled: [u64],
  edit line_ends: List<Size>,
) -> Size {
  var count: Size = 0
  for word in 0..cells.size / lanes + 1 {
    at = word * lanes
    block = block_at(cells, at)
    var class = [u8(0); lanes]
    for k in 0..lanes { class[k] = class_of(block[k]) }
    solid[word] = masks.bitmask_x64(k => is_solid_class(class[k]))
    filled[word] = masks.bitmask_x64(k => is_filled_class(class[k]))

    if count + lanes >= line_ends.size {
      hint.cold_path()
      line_ends.grow_by(16 * lanes, 0)
    }

    // The first two are stored whether they're there or not, as a branch would often guess wrong.
    var newlines = masks.bitmask_x64(k => block[k] == '\n')
    edit ends = line_ends[count..][..lanes]
    found = newlines.count_ones()
    ends[0] = at + masks.first_set_bit(newlines)
    newlines = masks.clear_first_set_bit(newlines)
    ends[1] = at + masks.first_set_bit(newlines)
    for later in 2..found {
      newlines = masks.clear_first_set_bit(newlines)
      ends[later] = at + masks.first_set_bit(newlines)
    }

    count += found
  }

  count
}

// Fills in the rows, and returns the number of words that they need. A row's last bit of padding is
// also the left neighbor of the next row's first cell.
simd fn place_rows(cells: [u8], line_ends: [Size], edit rows: [Row]) -> Size {
  require rows.size == line_ends.size + 2

  // A row's start is only known once the width of the one below it is.
  var start: Size = 1, at: Size = 0, above: Size = 0, here = Row {}
  for line, end in line_ends {
    width = if cells[at] == comment_mark { 0 } else { end - at }
    rows[line] = Row { ..here, start }
    start += max(above, max(here.width, width)) / lanes + 1
    (above, here) = (here.width, Row { typed_at: at, width })
    at = end + 1
  }

  rows[rows.size - 2] = Row { ..here, start }
  start += max(above, here.width) / lanes + 1
  rows[rows.size - 1] = Row { start, typed_at: cells.size }
  start + here.width / lanes + 1 + span_words
}

// A row's last span runs on into the words of later rows, so they're done from the top down.
simd fn cut_into_rows(
  rows: [Row],
  typed_solid: [u64],
  typed_filled: [u64],
  edit solid: [u64],
  edit filled: [u64],
) {
  require typed_solid.size == typed_filled.size, solid.size == filled.size

  solid[..rows[1].start].fill(0)
  filled[..rows[1].start].fill(0)
  for line in 1..rows.size - 1 {
    row = rows[line]
    end = rows[line + 1].start
    var to = row.start, from = row.typed_at, remaining: Int = row.width
    loop {
      on_map = span_mask(remaining)
      copy_span(typed_solid, from, on_map, edit solid[to..][..span_words])
      copy_span(typed_filled, from, on_map, edit filled[to..][..span_words])
      to += span_words
      if to >= end { break }

      // What's left may be only padding, which can be longer than the rest of the text.
      remaining -= span_cells
      if remaining > 0 { from += span_cells }
    }
  }

  solid[rows[rows.size - 1].start..].fill(0)
  filled[rows[rows.size - 1].start..].fill(0)
}

// Copies a span of bits that starts at bit `from`, and keeps those that are in `mask`.
inline fn copy_span(bits: [u64], from: Size, mask: Span, edit to: [u64]) {
  require to.size == span_words

  words = bits[from / lanes..][..span_words + 1]
  shift = from % lanes
  var span = [u64(0); span_words]
  for k in 0..span_words {
    span[k] = ((words[k] >> shift) | ((words[k + 1] <<% 1) <<% (63 - shift))) & mask[k]
  }

  for k in 0..span_words { to[k] = span[k] }
}
