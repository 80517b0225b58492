// Chooses each wall's piece, for many cells at a time.
//
// `typed` is always the cells as they were typed, and `cells` is the same ones in the usual
// symbols. One of those, or a block of them, is `usual`. With no key, the two are equal.
import masks
import ./board { Band, Board, Offset }
import ./rules
import ./style { Style, east, north, south, west }
import ./vectors { Block, block_at, block_of, is_set, lanes, to_east, to_west, vector_words }

must only panic explicitly

part proofs/pieces

// For each word of some rows, the cells that have an arm in each direction.
data Arms {
  north: List<u64> = [],
  east: List<u64> = [],
  south: List<u64> = [],
  west: List<u64> = [],
}

// The lists that choosing needs, which are kept from one band to the next.
pub type Chooser {
  pub readonly picture: List<u8> = [],
  arms: Arms = Arms {},
  padded_cells: List<u8> = [],
}

pub fn Chooser.new() -> Chooser { Chooser {} }

// Writes the cells of a band to the start of `picture`, with each wall replaced by the code of its
// piece. Returns whether that changed any. The picture has the rest as they were typed.
//
// `keys` is 0 or 1. It's a size, so that a map with no key gets a loop of its own, with no test.
pub fn Chooser.choose<keys>(
  edit self,
  typed: [u8],
  cells: [u8],
  map: Board,
  band: Band,
  style: Style,
) -> Bool {
  spec from = rules.line_start(cells, band.first)
  spec to = rules.line_start(cells, band.end)
  proved require map.shows(cells), board.is_band(band, map.starts)
  proved require rules.are_retyped(typed, cells), keys > 0 or typed == cells
  claim rules.is_drawn(typed, cells, from, to, style, @picture)
  claim result or rules.is_tidy(typed, cells, from, to, style)

  proof {
    board.band_has_margin(cells, map, band)
    rules.line_ends_at_newline(cells, band.first)
    rules.lines_are_in_order(cells, band.first, band.end - 1)
  }

  (start, end) = (map.starts[band.first], map.starts[band.end])
  words = (end - start).round_up(vector_words)
  @arms.north.grow_to(words, 0)
  @arms.east.grow_to(words, 0)
  @arms.south.grow_to(words, 0)
  @arms.west.grow_to(words, 0)
  find_arms(
    map.solid[start - band.stride_above - 1..][..words + 2],
    map.solid[start - 1..][..words + 2],
    map.solid[start + band.stride - 1..][..words + 2],
    edit @arms,
  )

  proof board.row_of_band(band, map.starts, band.end)
  prove every line in band.first..band.end {
    is_row_ready(
      cells,
      line,
      (line - band.first) * band.stride,
      band.stride,
      map.solid[start..end],
      @arms,
    )
  } by {
    row_is_ready(cells, map, band, line, words, @arms)
  }

  // Every row is read for a whole stride, which for the last rows goes past the end of the text.
  typed_at = map.typed_at[band.first..band.end]
  size = typed_at[typed_at.size - 1] - typed_at[0] + band.stride * lanes
  rest = cells[typed_at[0]..]
  if rest.size < size {
    @padded_cells.clear()
    @padded_cells.extend(rest)
    @padded_cells.grow_to(size, ' ')
  }

  band_cells = if rest.size < size { @padded_cells[..] } else { rest[..size] }
  @picture.grow_to(size, 0)
  prove every line in band.first..band.end { rules.width(cells, line) < band.stride * lanes }
  choose_rows<keys>(
    typed,
    band_cells,
    typed_at,
    band.stride,
    map.solid[start..end],
    @arms,
    style,
    edit @picture[..size],
    proof_only(cells),
    proof_only(band.first),
  )
}

// Compares whole rows with those above and below them, and with all three shifted left and right.
// The rows have an extra word at each end.
simd fn find_arms(above: [u64], here: [u64], below: [u64], edit arms: Arms) {
  require here.size >= 2, above.size == here.size, below.size == here.size
  proved require (here.size - 2) % vector_words == 0, has_room_for(arms, here.size - 2)
  claim every word in 0..here.size - 2 { has_arms_of(above, here, below, word, arms) }

  words = here.size - 2
  edit to_north = arms.north[..words]
  edit to_east = arms.east[..words]
  edit to_south = arms.south[..words]
  edit to_west = arms.west[..words]
  var at: Size = 0
  while at + vector_words <= words {
    invariant at % vector_words == 0 and at <= words
    invariant every word in 0..at {
      (to_north[word], to_east[word], to_south[word], to_west[word])
        == arms_at(above, here, below, word)
    }

    var n = [u64(0); vector_words], e = [u64(0); vector_words]
    var s = [u64(0); vector_words], w = [u64(0); vector_words]
    for k in 0..vector_words {
      (n[k], e[k], s[k], w[k]) =
        joined_arms(shifts(above, at + k), shifts(here, at + k), shifts(below, at + k))
    }

    for k in 0..vector_words { to_north[at + k] = n[k] }
    for k in 0..vector_words { to_east[at + k] = e[k] }
    for k in 0..vector_words { to_south[at + k] = s[k] }
    for k in 0..vector_words { to_west[at + k] = w[k] }
    at += vector_words
  }
}

// A word of a row's solid cells, and the same for their neighbors on each side.
data Shifts { left: u64, middle: u64, right: u64 }

// The middle word is `row[at + 1]`.
inline fn shifts(row: [u64], at: Size) -> Shifts {
  require at + 3 <= row.size

  middle = row[at + 1]
  Shifts { left: to_west(row[at], middle), middle, right: to_east(middle, row[at + 2]) }
}

// Returns the cells that have an arm to the north, east, south and west. A cell joins each solid
// neighbor, unless the two lie side by side in walls that both run straight on.
inline fn joined_arms(above: Shifts, here: Shifts, below: Shifts) -> (u64, u64, u64, u64) {
  claim every k in 0..64 {
    has_bit(result.0, k) == joins(k, above.middle, [here.left, here.right, above.left, above.right])
      and has_bit(result.1, k)
        == joins(k, here.right, [above.middle, below.middle, above.right, below.right])
      and has_bit(result.2, k)
        == joins(k, below.middle, [here.left, here.right, below.left, below.right])
      and has_bit(result.3, k)
        == joins(k, here.left, [above.middle, below.middle, above.left, below.left])
  }

  // No arm reaches toward a cell that isn't solid.
  claim (result.0 & ~above.middle) == 0
  claim (result.1 & ~here.right) == 0
  claim (result.2 & ~below.middle) == 0
  claim (result.3 & ~here.left) == 0

  runs_across = here.left & here.right
  runs_down = above.middle & below.middle
  (
    above.middle & ~(runs_across & above.left & above.right),
    here.right & ~(runs_down & above.right & below.right),
    below.middle & ~(runs_across & below.left & below.right),
    here.left & ~(runs_down & above.left & below.left),
  )
}

// The rule for one arm of cell k. `flanks` are the cells on either side of it and of its neighbor.
spec fn joins(k: Int, neighbor: u64, flanks: [u64; 4]) -> Bool {
  has_bit(neighbor, k) and any flank in flanks { not has_bit(flank, k) }
}

// A solid cell is drawn by looking up its kind plus its arms, in its style's results.
const dash_kind: u8 = 0
const bar_kind: u8 = 16
const plus_kind: u8 = 32
const slash_kind: u8 = 48

// No two solid symbols have the same low six bits, unless they're of the same kind.
const symbol_kinds: Block = block_of(kind_of)

// Dashes, bars and doors are told apart, and so are the pieces that were drawn for them.
pub proof fn typing_is_told_apart(symbol: u8) {
  require rules.is_solid(symbol), rules.is_cell(symbol)
  claim symbol_kinds[Int(symbol & 63)] == match rules.code_point(symbol) {
    '|' | '│' | '┃' | '║' => bar_kind
    '+' => plus_kind
    '/' => slash_kind
    else => dash_kind
  }
}

fn kind_of(low_six: Int) -> u8 {
  if low_six == Int('+') { return plus_kind }
  if low_six == Int('/') { return slash_kind }
  is_piece_of_bar = Style.all.any(known => Int(known.codes()[Int(north | south)] & 63) == low_six)
  if is_piece_of_bar or low_six == (Int('|') & 63) { bar_kind } else { dash_kind }
}

const results: List<Block> = Style.all.map(known => block_of(index => result_for(known, u8(index))))

fn result_for(style: Style, index: u8) -> u8 {
  if index >= slash_kind { return '/' }
  if index >= plus_kind { return '+' }

  // A wall that joins nothing keeps its direction.
  style.codes()[Int(if index == bar_kind { north | south } else { index & 15 })]
}

// A row's last block runs on into the cells of later rows. It leaves them as they were typed, so
// the rows have to be done from the top down. `band_cells` has the band's share of `cells`.
simd fn choose_rows<keys>(
  typed: [u8],
  band_cells: [u8],
  typed_at: [Offset],
  stride: Size,
  solid: [u64],
  arms: Arms,
  style: Style,
  edit picture: [u8],
  cells: ProofOnly<List<u8>>,
  first_line: ProofOnly<Size>,
) -> Bool {
  spec end_line = first_line + typed_at.size
  spec offset = rules.line_start(cells, first_line)
  spec limit = rules.line_start(cells, end_line)
  require picture.size == band_cells.size, typed_at.size > 0
  proved require rules.are_retyped(typed, cells), keys > 0 or typed == cells
  proved require 1 <= first_line, end_line <= rules.line_count(cells) + 1
  proved require has_room_for(arms, solid.size)
  proved require band_cells.size == typed_at[typed_at.size - 1] - offset + stride * lanes
  proved require every row, at in typed_at { at == rules.line_start(cells, first_line + row) }
  proved require every i in 0..band_cells.size {
    cells.get(offset + i) is not some(symbol) or band_cells[i] == symbol
  }

  proved require every line in first_line..end_line {
    rules.width(cells, line) < stride * lanes
      and is_row_ready(cells, line, (line - first_line) * stride, stride, solid, arms)
  }

  claim rules.is_drawn(typed, cells, offset, limit, style, picture)
  claim result or rules.is_tidy(typed, cells, offset, limit, style)

  codes = results[Int(style)]
  (to_north, to_east) = (arms.north[..solid.size], arms.east[..solid.size])
  (to_south, to_west) = (arms.south[..solid.size], arms.west[..solid.size])
  first = typed_at[0]
  var word: Size = 0, changes = [u8(0); lanes]
  for row, row_at in typed_at {
    spec line = first_line + row

    invariant word == row * stride
    invariant rules.is_drawn(typed, cells, offset, rules.line_start(cells, line), style, picture)
    invariant has_any(changes)
      or rules.is_tidy(typed, cells, offset, rules.line_start(cells, line), style)

    proof rules.lines_are_in_order(cells, first_line, line)
    proof rules.lines_are_in_order(cells, line, end_line - 1)
    var at: Size = row_at - first
    end = word + stride
    prove is_row_ready(cells, line, word, stride, solid, arms)

    // This never fails, but it takes the guards out of the loop below.
    prove end <= solid.size
    if end > solid.size { panic("a band has a stride of words for each row") }
    spec row_word = word
    while word < end {
      spec done = min(offset + at, rules.line_start(cells, line + 1))

      invariant row_word <= word <= end and offset + at == row_at + (word - row_word) * lanes
      invariant rules.is_drawn(typed, cells, offset, done, style, picture)
      invariant has_any(changes) or rules.is_tidy(typed, cells, offset, done, style)

      var usual = [u8(0); lanes]
      from = band_cells[at..at + lanes]
      for k in 0..lanes { usual[k] = from[k] }
      word_arms = [to_north[word], to_east[word], to_south[word], to_west[word]]
      var block = choose_block(usual, solid[word], word_arms, codes, proof_only(style))
      spec chosen = block
      typed_block = if keys > 0 { block_at(typed, first + at) } else { usual }
      if keys > 0 {
        block = with_own_symbols(block, usual, typed_block, solid[word], word_arms)
      }

      proof block_is_drawn(
        typed,
        cells,
        line,
        word - row_word,
        usual,
        solid[word],
        word_arms,
        style,
        chosen,
        block,
      )
      for k in 0..lanes { picture[at + k] = block[k] }
      changes = with_changes(changes, block, typed_block)
      at += lanes
      word += 1
    }
  }

  masks.bitmask_x64(k => changes[k] != 0) != 0
}

// Puts back each symbol that was retyped, unless it's a wall that joins something.
inline fn with_own_symbols(
  chosen: Block,
  usual: Block,
  typed: Block,
  solid: u64,
  arms: [u64; 4],
) -> Block {
  claim every k in 0..lanes {
    result[k] == if stays_own(typed[k], usual[k], solid, arms, k) { typed[k] } else { chosen[k] }
  }

  joined = solid & (arms[0] | arms[1] | arms[2] | arms[3])
  var block = [u8(0); lanes]
  for k in 0..lanes {
    is_chosen = (typed[k] == usual[k]) | ((usual[k] == '-') & is_set(joined, k))
    block[k] = if is_chosen { chosen[k] } else { typed[k] }
  }

  block
}

inline fn with_changes(changes: Block, block: Block, typed: Block) -> Block {
  claim every k in 0..lanes {
    (result[k] != 0) == (changes[k] != 0 or block[k] != typed[k])
  }

  claim has_any(result) or (not has_any(changes) and every k in 0..lanes { block[k] == typed[k] })

  var more = [u8(0); lanes]
  for k in 0..lanes { more[k] = changes[k] | (block[k] ^ typed[k]) }
  more
}

inline fn choose_block(
  usual: Block,
  solid: u64,
  arms: [u64; 4],
  codes: Block,
  style: ProofOnly<Style>,
) -> Block {
  proved require codes == results[Int(style)]

  // Only walls change.
  claim every k in 0..lanes {
    if not has_bit(solid, k) or usual[k] is '+' | '/' { result[k] == usual[k] }
  }

  // A wall gets the piece that has its arms.
  claim has_pieces(usual, solid, arms, style, result)

  var block = [u8(0); lanes]
  for k in 0..lanes {
    code = code_for(
      usual[k],
      up: is_set(arms[0], k),
      down: is_set(arms[2], k),
      left: is_set(arms[3], k),
      right: is_set(arms[1], k),
      codes,
      style,
    )

    block[k] = if is_set(solid, k) { code } else { usual[k] }
  }

  block
}

// Looks up what a solid cell is drawn as.
inline fn code_for(
  usual: u8,
  up: Bool,
  down: Bool,
  left: Bool,
  right: Bool,
  codes: Block,
  style: ProofOnly<Style>,
) -> u8 {
  proved require codes == results[Int(style)]
  claim if usual is '+' | '/' { result == usual }
  claim if rules.is_wall(usual) and rules.is_cell(usual) {
    result == rules.piece(usual, up, down, left, right, style)
  } by {
    typing_is_told_apart(usual)
  }

  var index = symbol_kinds[Int(usual & 63)]
  index = if up { index + north } else { index }
  index = if right { index + east } else { index }
  index = if down { index + south } else { index }
  index = if left { index + west } else { index }
  codes[Int(index & 63)]
}
