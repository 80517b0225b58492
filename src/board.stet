// A map laid out for vector code, with two bits for each cell: is it solid, and is it filled?
//
// A *solid* cell is a wall or a door. A *filled* one is anything but a blank. Each row starts a new
// word, and is padded with blanks to past the end of both its neighbors, so every cell's eight
// neighbors can be read with no test for an edge.
import masks
import ./rules
import ./vectors { Block, block_at, is_set, lanes, low_bits, vector_words }

must only panic explicitly

part proofs/board

// A row is copied a span at a time. One span is enough for most maps.
const span_words = 4
const span_cells = span_words * lanes
type Span = [u64; span_words]

// A place in the text, or a little past its end.
pub type Offset = Int where 0 <= it < 1 << 57

pub const comment_mark: u8 = ';'
pub const indent = ascii_set(" \t")

// Lines that all take the same number of words, so that one loop can run through them with no
// regard for where each ends. A map is usually one band. It's cut into more if that would waste too
// much room, so one long row doesn't make all the others long.
pub data Band {
  first: Size,
  end: Size,
  stride: Size,        // The words in each row.
  stride_above: Size,  // The words in the row above each.
}

// One board is laid out again for each batch, so that its lists are only allocated once.
//
// Lines count from 1, and there's an empty one beyond each end of the map. A comment is all blank.
pub type Board {
  pub solid: List<u64> = [],
  pub filled: List<u64> = [],
  pub readonly bands: List<Band> = [],
  // Each line's first word.
  pub readonly starts: List<Size> = [],
  // Each line's first cell in the text, as if every line ended with a newline.
  pub readonly typed_at: List<Offset> = [],
  // The bits in the order of the text, before they're cut into rows.
  typed_solid: List<u64> = [],
  typed_filled: List<u64> = [],
}
  claim @typed_solid.size == @typed_filled.size

// The board has the rows of these cells, and each bit says what its own cell is.
pub spec fn Board.shows(self, cells: [u8]) -> Bool {
  @has_rows_for(cells)
    and @solid[0] == 0
    and @filled[0] == 0
    and every line in 0..@starts.size { is_row_of(cells, line, @starts, @solid, @filled) }
}

pub spec fn Board.has_rows_for(self, cells: [u8]) -> Bool {
  has_line_starts(cells, @typed_at)
    and are_rows(cells, @starts, @solid.size)
    and has_margin(@starts, @solid.size)
    and @filled.size == @solid.size
    and are_bands(@bands, rules.line_count(cells) + 1)
    and every band in @bands { is_band(band, @starts) }
}

pub spec fn has_line_starts(cells: [u8], typed_at: [Offset]) -> Bool {
  typed_at.size >= rules.line_count(cells) + 3 and every line in 0..rules.line_count(cells) + 3 {
    typed_at[line] == rules.line_start(cells, line)
  }
}

// The last row has all the words that are left.
pub spec fn row_end(starts: [Size], size: Int, line: Int) -> Int {
  if 0 <= line + 1 < starts.size { starts[line + 1] } else { size }
}

// A row has room for its own line and the two next to it, and a bit to spare.
pub spec fn has_room(cells: [u8], line: Int, words: Int) -> Bool {
  max(rules.width(cells, line - 1), max(rules.width(cells, line), rules.width(cells, line + 1)))
    < words * lanes
}

pub spec fn are_rows(cells: [u8], starts: [Size], size: Int) -> Bool {
  starts.size == rules.line_count(cells) + 2 and starts[0] == 1 and every line in 0..starts.size {
    has_room(cells, line, row_end(starts, size, line) - starts[line])
  }
}

// After the map, there's room to read any row and a vector more.
pub spec fn has_margin(starts: [Size], size: Int) -> Bool {
  every line in 1..starts.size {
    starts[starts.size - 1] + (starts[line] - starts[line - 1]) + vector_words < size
  }
}

// The bands follow one another from line 1 to `end`.
pub spec fn are_bands(bands: [Band], end: Int) -> Bool {
  (bands.last()?.end else 1) == end and every n, band in bands {
    band.first == (if n == 0 { 1 } else { bands[n - 1].end })
      and 1 <= band.first < band.end <= end
      and band.stride_above == bands[max(n - 1, 0)].stride
      and (band.stride_above == band.stride or band.end == band.first + 1)
  }
}

pub spec fn is_band(band: Band, starts: [Size]) -> Bool {
  1 <= band.first < band.end < starts.size and every line in band.first..band.end {
    starts[line + 1] == starts[line] + band.stride
      and starts[line - 1] == starts[line] - band.stride_above
  }
}

pub spec fn is_row_of(cells: [u8], line: Int, starts: [Size], solid: [u64], filled: [u64]) -> Bool {
  0 <= line < starts.size and every index in starts[line]..row_end(starts, solid.size, line) {
    index < min(solid.size, filled.size)
      and is_word_of(cells, line, index - starts[line], solid[index], filled[index])
  }
}

pub spec fn is_word_of(cells: [u8], line: Int, word: Int, solid: u64, filled: u64) -> Bool {
  opaque

  every k in 0..lanes {
    has_bit(solid, k) == rules.is_solid(rules.symbol_at(cells, line, word * lanes + k))
      and has_bit(filled, k) == not rules.is_blank(rules.symbol_at(cells, line, word * lanes + k))
  }
}

// `cells` has one symbol for each cell.
pub fn Board.new(cells: [u8]) -> Board {
  claim result.shows(cells)

  var board = Board {}
  board.lay_out(cells)
  board
}

pub fn Board.lay_out(edit self, cells: [u8]) {
  claim @shows(cells)

  _ = @lay_out_if(cells, only_raw: false)
}

// *Raw* text, which is ASCII with no tabs, needs no decoding, and it costs nothing to test for that
// on the way. This returns false soon after it meets any other byte, and then the board has to be
// laid out again.
pub fn Board.lay_out_raw(edit self, text: [u8]) -> Bool {
  claim if result {
    @shows(text) and every byte in text { rules.is_raw(byte) }
  }

  @lay_out_if(text, only_raw: true)
}

fn Board.lay_out_if(edit self, cells: [u8], only_raw: Bool) -> Bool {
  claim only_raw or result
  claim if result { @shows(cells) }
  claim if only_raw and result {
    every symbol in cells { rules.is_raw(symbol) }
  }

  lines = @find_lines(cells, only_raw) else return false
  @bands.clear()
  if lines > 0 { @add_bands(1, lines + 1, proof_only(cells)) }

  words = @place_rows(lines, proof_only(cells))
  resize(edit @solid, words, 0)
  resize(edit @filled, words, 0)
  @cut_into_rows(cells)
  true
}

// Finds where each line starts, and each cell's bits. Returns the number of lines.
fn Board.find_lines(edit self, cells: [u8], only_raw: Bool) -> Size? {
  claim only_raw or result is not none
  claim if result is some(lines) {
    lines == rules.line_count(cells)
      and has_line_starts(cells, @typed_at)
      and are_classified(cells, cells.size, @typed_solid, @typed_filled)
      and has_span_after(cells.size, @typed_solid)
  }

  claim if only_raw and result is not none {
    every symbol in cells { rules.is_raw(symbol) }
  }

  var lines: Size = 0
  spec var done = 0
  for at in 0..cells.size by chunk_size {
    invariant done == min(at, cells.size) and at % chunk_size == 0
    invariant lines == rules.after_newlines(cells, done).size
    invariant every n in 0..lines {
      n + 2 < @typed_at.size and @typed_at[n + 2] == rules.after_newlines(cells, done)[n]
    }

    invariant if only_raw {
      every i in 0..done { rules.is_raw(cells[i]) }
    }

    // The last row's span may be read from just beyond the text.
    word = at / lanes
    @typed_solid.grow_to(word + chunk_words + span_words + 1, 0)
    @typed_filled.grow_to(word + chunk_words + span_words + 1, 0)
    @typed_at.grow_to(lines + chunk_size + 4, 0)
    (newlines, is_raw) = classify(
      cells[at..].first_items(chunk_size),
      at,
      edit @typed_solid[word..word + chunk_words],
      edit @typed_filled[word..word + chunk_words],
      edit @typed_at[lines + 2..lines + chunk_size + 4],
      proof_only(cells),
    )

    if only_raw and not is_raw { return none }
    lines += newlines
    spec done = min(at + chunk_size, cells.size)
  }

  @typed_at.grow_to(lines + 4, 0)
  if cells.last() is some(symbol) and symbol != '\n' {
    lines += 1
    @typed_at[lines + 1] = cells.size + 1
  }

  @typed_at[0] = 0
  @typed_at[1] = 0
  @typed_at[lines + 2] = @typed_at[lines + 1]
  prove lines == rules.line_count(cells)
  prove every line in 0..lines + 3 { @typed_at[line] == rules.line_start(cells, line) }

  lines
}

fn resize<T: Plain>(edit items: List<T>, size: Size, filler: T) {
  items.truncate(size)
  items.grow_to(size, filler)
}

pub inline fn Board.line_count(self) -> Int { @starts.size - 2 }

pub inline fn Board.width(self, line: Int) -> Int {
  max(@typed_at[line + 1] - @typed_at[line] - 1, 0)
}

// *Ground* is the floor and the things on it.
pub inline fn Board.ground(self, word: Int) -> u64 { @filled[word] & ~@solid[word] }

// `x` counts from 0. The cell can be any on the map, or a neighbor of one.
pub inline fn Board.is_solid(self, line: Int, x: Int) -> Bool {
  bit_at(@solid, @starts[line] * lanes + x)
}

pub inline fn Board.is_filled(self, line: Int, x: Int) -> Bool {
  bit_at(@filled, @starts[line] * lanes + x)
}

inline fn bit_at(words: [u64], at: Size) -> Bool { is_set(words[at / lanes], at % lanes) }

// No two ASCII symbols that are solid or blank have the same low six bits. So those bits look up
// the only such symbol that a cell could be, with a bit flipped for each class that it isn't in.
const not_solid: u8 = 1
const not_blank: u8 = 2
const not_tab: u8 = 4
const high_bits: u8 = 0xC0
const classes: Block = list_classes()

fn list_classes() -> Block {
  var entries = [u8(0); lanes]
  for low in 0..lanes { entries[low] = u8(low) ^ not_solid ^ not_blank }
  for symbol in 0..=Int(' ') { entries[symbol] = u8(symbol) ^ not_solid }
  for symbol in "#\u{7F}".bytes { entries[Int(symbol & 63)] = symbol ^ not_solid }
  for symbol in "-|+/".bytes { entries[Int(symbol & 63)] = symbol ^ not_blank }
  for edit entry in entries { entry ^= not_tab }
  entries[Int('\t')] ^= not_tab
  entries
}

inline fn class_of(symbol: u8) -> u8 {
  // Dashes, bars, doors and pieces are all that's solid.
  claim is_solid_class(result) == (symbol is '-' | '|' | '+' | '/' | 0x80..=0xFF)
  claim is_filled_class(result) == (symbol is not 0..=' ' | '#' | 0x7F)
  claim is_raw_class(result) == rules.is_raw(symbol)

  classes[Int(symbol & 63)] ^ symbol
}

// A piece's code is solid too. It's the only symbol that leaves the sign bit set.
inline fn is_solid_class(class: u8) -> Bool { i8.wrap(class & (high_bits | not_solid)) <= 0 }
inline fn is_filled_class(class: u8) -> Bool { (class & (high_bits | not_blank)) != 0 }
inline fn is_raw_class(class: u8) -> Bool { i8.wrap(class) >= i8(not_tab) }

// Text is classified a chunk at a time, with room made for each first.
const chunk_words = 32
const chunk_size = chunk_words * lanes

// Finds the bits of a chunk that starts at `offset` in the text, and the place after each of its
// newlines. Returns how many newlines there are, and whether it's all raw.
simd fn classify(
  chunk: [u8],
  offset: Size,
  edit solid: [u64],
  edit filled: [u64],
  edit line_starts: [Offset],
  text: ProofOnly<List<u8>>,
) -> (Size, Bool) {
  require chunk.size <= chunk_size, solid.size == chunk_words, filled.size == chunk_words
  require line_starts.size == chunk_size + 2
  proved require offset + chunk.size <= text.size and chunk == text[offset..offset + chunk.size]
  claim every word in 0..chunk.size.ceil_div(lanes) {
    is_classified(text, offset + word * lanes, offset + chunk.size, solid[word], filled[word])
  }

  claim result.0 <= chunk.size
  claim rules.after_newlines(text, offset + chunk.size)
    == rules.after_newlines(text, offset) + line_starts[..result.0]
  claim if result.1 {
    every i in 0..chunk.size { rules.is_raw(chunk[i]) }
  }

  var count: Size = 0, seen = [not_tab; lanes]
  for word in 0..chunk.size.ceil_div(lanes) {
    spec done = min(word * lanes, chunk.size)

    invariant count <= done
    invariant rules.after_newlines(text, offset + done)
      == rules.after_newlines(text, offset) + line_starts[..count]
    invariant every i in 0..done { rules.is_raw(chunk[i]) or not is_raw_class(seen[i % lanes]) }

    chunk.prefetch((word + 8) * lanes)
    block = block_at(chunk, word * lanes)
    spec seen_before = seen
    seen = merged(seen, block)
    (solid[word], filled[word]) = classify_block(block)
    prove is_classified(text, offset + word * lanes, offset + chunk.size, solid[word], filled[word])
    newlines = masks.bitmask_x64(k => block[k] == '\n')
    spec from = offset + word * lanes
    proof newlines_in_mask(
      text,
      from,
      from,
      offset + min(word * lanes + lanes, chunk.size),
      newlines,
    )
    count += store_places(newlines, offset + word * lanes + 1, count, edit line_starts)
  }

  (count, masks.bitmask_x64(k => not is_raw_class(seen[k])) == 0)
}

// Keeps each lane's lowest class, which is raw only if all its bytes were.
inline fn merged(seen: Block, block: Block) -> Block {
  claim every k in 0..lanes {
    is_raw_class(result[k]) == (is_raw_class(seen[k]) and rules.is_raw(block[k]))
  }

  var both = [u8(0); lanes]
  for k in 0..lanes {
    both[k] = u8.wrap(min(i8.wrap(seen[k]), i8.wrap(class_of(block[k]))))
  }

  both
}

// Returns the solid cells and the filled ones.
inline fn classify_block(block: Block) -> (u64, u64) {
  claim every k in 0..lanes { has_bit(result.0, k) == rules.is_solid(block[k]) }
  claim every k in 0..lanes { has_bit(result.1, k) == not rules.is_blank(block[k]) }

  var class = [u8(0); lanes]
  for k in 0..lanes { class[k] = class_of(block[k]) }
  (
    masks.bitmask_x64(k => is_solid_class(class[k])),
    masks.bitmask_x64(k => is_filled_class(class[k])),
  )
}

// Stores `base` plus the place of each set bit, after `count` others. Returns how many there are.
inline fn store_places(bits: u64, base: Int, count: Size, edit places: [Offset]) -> Int {
  claim result == set_bits(bits, base).size and count + result <= places.size
  claim places[..count + result] == (old places)[..count] + set_bits(bits, base)

  // The first two are stored whether they're there or not, as a branch would often guess wrong.
  var rest = bits
  found = rest.count_ones()
  places[count] = base + masks.first_set_bit(rest)
  rest = masks.clear_first_set_bit(rest)
  places[count + 1] = base + masks.first_set_bit(rest)
  proof { unfold set_bits(bits, base) 3 }
  if found > 2 {
    for later in 2..found {
      invariant places[..count + later] + set_bits(masks.clear_first_set_bit(rest), base)
        == (old places)[..count] + set_bits(bits, base)

      rest = masks.clear_first_set_bit(rest)
      places[count + later] = base + masks.first_set_bit(rest)
    }
  }

  found
}

// Adds a band for some lines, or several if one would be mostly padding.
fn Board.add_bands(edit self, first: Size, end: Size, cells: ProofOnly<List<u8>>) {
  proved require has_line_starts(cells, @typed_at), 1 <= first < end <= rules.line_count(cells) + 1
  proved require are_bands(@bands, first), are_wide_enough(cells, @bands)
  claim are_bands(@bands, end), are_wide_enough(cells, @bands)

  // A line's length counts its newline, which leaves a bit of padding for the next row's left edge.
  stride = longest_step(@typed_at[first - 1..end + 2]).ceil_div(lanes)
  words_used = (@typed_at[end] - @typed_at[first]) / lanes + (end - first)
  if end - first > 1 and stride > 2 * words_used / (end - first) {
    // allow(deep-input): each call has half as many lines, so there are at most 57 at once.
    @add_bands(first, (first + end) / 2, cells)
    @add_bands((first + end) / 2, end, cells)
    return
  }

  proof rules.lines_are_in_order(cells, first, first + 1)

  stride_above = @bands.last()?.stride else stride
  if stride_above == stride {
    @bands.push(Band { first, end, stride, stride_above })
  } else {
    @bands.push(Band { first, end: first + 1, stride, stride_above })
    if first + 1 < end {
      @bands.push(Band { first: first + 1, end, stride, stride_above: stride })
    }
  }
}

simd fn longest_step(places: [Offset]) -> Int {
  claim every n in 1..places.size { places[n] - places[n - 1] <= result }

  var longest = 0
  for n in 1..places.size { longest = max(longest, places[n] - places[n - 1]) }
  longest
}

// Sets each line's start, and returns the number of words that the board needs.
simd fn Board.place_rows(edit self, lines: Size, cells: ProofOnly<List<u8>>) -> Size {
  proved require lines == rules.line_count(cells), lines + 3 <= @typed_at.size
  proved require are_bands(@bands, lines + 1), are_wide_enough(cells, @bands)
  claim are_rows(cells, @starts, result), has_margin(@starts, result)
  claim every band in @bands { is_band(band, @starts) }

  resize(edit @starts, lines + 2, 0)
  @starts[0] = 1
  var start = fitting(1 + (@bands.first()?.stride else 1))
  widest = @bands.max_by(band => band.stride)?.stride else 1
  spec var placed = 1
  proof { rules.is_empty_beyond(cells, -1) }

  for n, band in @bands {
    invariant @starts.size == lines + 2 and @starts[0] == 1 and 0 <= start
    invariant placed == if n == 0 { 1 } else { @bands[n - 1].end }
    invariant start == @starts[placed - 1] + (@bands.get(max(n - 1, 0))?.stride else 1)
    invariant every line in 0..placed - 1 {
      has_room(cells, line, @starts[line + 1] - @starts[line])
    }

    invariant every line in 1..placed { @starts[line] - @starts[line - 1] <= widest }
    invariant every earlier in 0..n {
      @bands[earlier].end <= placed and is_placed(@bands[earlier], @starts, placed, start)
    }

    start = place_band(start, band.stride, edit @starts[band.first..band.end])

    spec placed = band.end
  }

  @starts[lines + 1] = start

  // A band's loops read a whole stride below it, however narrow the rows there are.
  fitting(start + widest + vector_words + 1)
}

inline fn fitting(words: i128) -> Size { Size.of(words) else panic("a board fits in memory") }

// Returns the word after the band.
inline fn place_band(first_word: Size, stride: Size, edit starts: [Size]) -> Size {
  claim starts.size == 0 or starts[0] == first_word and result == starts[starts.size - 1] + stride
  claim every row in 1..starts.size { starts[row] == starts[row - 1] + stride }

  end = fitting(i128(stride) * starts.size + first_word)
  var start = first_word
  for row in 0..starts.size {
    invariant row == 0 or start == starts[row - 1] + stride

    starts[row] = start
    start += stride
  }

  end
}

fn Board.cut_into_rows(edit self, cells: [u8]) {
  proved require @has_rows_for(cells),
    are_classified(cells, cells.size, @typed_solid, @typed_filled)
  proved require has_span_after(cells.size, @typed_solid)
  claim @shows(cells)

  proof rows_are_in_order(cells, @starts, @solid.size)
  @solid[..@starts[1]].fill(0)
  @filled[..@starts[1]].fill(0)
  proof blank_row(cells, 0, @starts, @solid, @filled)
  for n, band in @bands {
    invariant @solid[0] == 0 and @filled[0] == 0
    invariant every line in 0..(if n == 0 { 1 } else { @bands[n - 1].end }) {
      is_row_of(cells, line, @starts, @solid, @filled)
    }

    start = @starts[band.first]
    typed_at = @typed_at[band.first..band.end + 1]
    proof row_of_band(band, @starts, band.end)
    cut_band(
      cells,
      typed_at,
      band.stride,
      @typed_solid,
      @typed_filled,
      edit @solid[start..],
      edit @filled[start..],
      proof_only(band.first),
    )
  }

  end = @starts[@line_count() + 1]
  @solid[end..].fill(0)
  @filled[end..].fill(0)
}

// For each number of cells up to a whole span, the bits of those cells.
const span_masks: List<Span> = List.filled_by(span_cells + 1, span_mask_for)

fn span_mask_for(cells: Size) -> Span {
  var mask = [u64(0); span_words]
  for k in 0..span_words { mask[k] = low_bits(cells - k * lanes) }
  mask
}

// A row's last span runs on into the words of later rows, so they're done from the top down.
simd fn cut_band(
  cells: [u8],
  typed_at: [Offset],
  stride: Size,
  typed_solid: [u64],
  typed_filled: [u64],
  edit solid: [u64],
  edit filled: [u64],
  first: ProofOnly<Size>,
) {
  require typed_solid.size == typed_filled.size, solid.size == filled.size
  proved require are_classified(cells, cells.size, typed_solid, typed_filled)
  proved require has_span_after(cells.size, typed_solid)
  proved require (typed_at.size - 1) * stride + span_words <= solid.size
  proved require every line in first..first + typed_at.size - 1 {
    rules.width(cells, line) < stride * lanes
  }

  proved require first >= 1, first + typed_at.size - 1 <= rules.line_count(cells) + 1
  proved require every row, at in typed_at { at == rules.line_start(cells, first + row) }
  claim every line in first..first + typed_at.size - 1 {
    is_cut(cells, line, (line - first) * stride, stride, solid, filled)
  }

  // Nearly every map takes the first loop, which is the second with one span to a row.
  var start: Size = 0
  if stride <= span_words {
    for row in 1..typed_at.size {
      invariant start == (row - 1) * stride
      invariant every line in first..first + row - 1 {
        (line - first) * stride + stride <= start
          and is_cut(cells, line, (line - first) * stride, stride, solid, filled)
      }

      proof rules.line_ends_at_newline(cells, first + row - 1)
      at = typed_at[row - 1]
      mask = span_masks[typed_at[row] - at - 1]
      copy_span(typed_solid, at, mask, edit solid[start..start + span_words])
      copy_span(typed_filled, at, mask, edit filled[start..start + span_words])
      proof span_is_cut(
        cells,
        first + row - 1,
        0,
        typed_solid,
        typed_filled,
        at,
        mask,
        start,
        solid,
        filled,
      )
      end = start + span_words
      erase_if_comment(
        cells,
        at,
        edit solid[start..end],
        edit filled[start..end],
        proof_only(first + row - 1),
      )
      start += stride
    }

    return
  }

  for row in 1..typed_at.size {
    invariant start == (row - 1) * stride
    invariant every line in first..first + row - 1 {
      (line - first) * stride + stride <= start
        and is_cut(cells, line, (line - first) * stride, stride, solid, filled)
    }

    at = typed_at[row - 1]
    width = typed_at[row] - at - 1
    spec (solid_before, filled_before) = (solid, filled)
    spec var cut = 0
    proof rules.line_ends_at_newline(cells, first + row - 1)
    for word in 0..stride by span_words {
      invariant cut == word
      invariant every index in 0..min(start, solid.size) {
        solid[index] == solid_before[index] and filled[index] == filled_before[index]
      }

      invariant is_copied(cells, first + row - 1, start, cut, solid, filled)

      x = min(word * lanes, width)
      mask = span_masks[min(width - x, span_cells)]
      copy_span(typed_solid, at + x, mask, edit solid[start + word..][..span_words])
      copy_span(typed_filled, at + x, mask, edit filled[start + word..][..span_words])
      proof span_is_cut(
        cells,
        first + row - 1,
        word,
        typed_solid,
        typed_filled,
        at + x,
        mask,
        start,
        solid,
        filled,
      )
      spec cut = word + span_words
    }

    end = start + stride
    erase_if_comment(
      cells,
      at,
      edit solid[start..end],
      edit filled[start..end],
      proof_only(first + row - 1),
    )
    prove is_cut(cells, first + row - 1, start, stride, solid, filled)
    start += stride
  }
}

// `solid` and `filled` are the row of the line that starts at `at`.
inline fn erase_if_comment(
  cells: [u8],
  at: Offset,
  edit solid: [u64],
  edit filled: [u64],
  line: ProofOnly<Int>,
) {
  proved require 1 <= line <= rules.line_count(cells), at == rules.line_start(cells, line)
  proved require solid.size > 0, solid.size == filled.size
  proved require is_copied(cells, line, 0, solid.size, solid, filled)
  claim is_cut(cells, line, 0, solid.size, solid, filled)

  // Nearly every row's first filled cell is solid, which saves reading its indent.
  proof comment_starts_with_mark(cells, line, solid[0], filled[0])
  if not starts_solid(solid[0], filled[0]) and is_comment(cells, at) {
    solid.fill(0)
    filled.fill(0)
  }
}

inline fn starts_solid(solid: u64, filled: u64) -> Bool {
  (solid & filled & ~masks.clear_first_set_bit(filled)) != 0
}

pub fn is_comment(cells: [u8], line_start: Offset) -> Bool {
  proved require line_start <= cells.size
  claim result == rules.is_comment_from(cells, line_start)

  cells.get(cells.skip(line_start, indent)) == comment_mark
}

// Copies a span of bits that starts at bit `from`, and keeps those that are in `mask`.
inline fn copy_span(bits: [u64], from: Size, mask: Span, edit to: [u64]) {
  require to.size == span_words
  proved require from / lanes + span_words < bits.size
  claim is_span_of(bits, from, mask, to)

  words = bits[from / lanes..from / lanes + span_words + 1]
  shift = from % lanes
  var span = [u64(0); span_words]
  for k in 0..span_words { span[k] = word_from(words[k], words[k + 1], shift, mask[k]) }

  for k in 0..span_words { to[k] = span[k] }
}

// Returns the word that starts `shift` bits into `low`, without the bits that aren't in `mask`.
inline fn word_from(low: u64, high: u64, shift: Int, mask: u64) -> u64 {
  require 0 <= shift < lanes
  claim every k in 0..64 {
    has_bit(result, k)
      == (has_bit(mask, k) and (has_bit(low, k + shift) or has_bit(high, k + shift - 64)))
  }

  ((low >> shift) | ((high <<% 1) <<% (63 - shift))) & mask
}
