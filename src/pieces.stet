// Chooses each wall's piece, for many cells at a time.
import ./board { Band, Block, Board, block_at, lanes, to_east, to_west, vector_words }
import ./style { Style, east, north, south, west }

// For each word of some rows, the cells that have an arm in each direction.
pub data Arms {
  north: List<u64> = [],
  east: List<u64> = [],
  south: List<u64> = [],
  west: List<u64> = [],
}

// Writes the cells of a band to the start of `picture`, with each wall replaced by the code of its
// piece. `arms` is only scratch space.
pub fn choose(
  cells: [u8],
  map: Board,
  band: Band,
  codes: Codes,
  edit arms: Arms,
  edit picture: List<u8>,
) {
  start = map.starts[band.first]
  words = (map.starts[band.end] - start).round_up(vector_words)
  arms.north.grow_to(words, 0)
  arms.east.grow_to(words, 0)
  arms.south.grow_to(words, 0)
  arms.west.grow_to(words, 0)
  find_arms(
    map.solid[start - band.stride_above - 1..][..words + 2],
    map.solid[start - 1..][..words + 2],
    map.solid[start + band.stride - 1..][..words + 2],
    edit arms,
  )

  typed_at = map.typed_at[band.first..band.end]
  picture.grow_to(map.typed_at[band.end] - typed_at[0] + band.stride * lanes, 0)
  choose_rows(cells, typed_at, band.stride, map.solid[start..][..words], arms, codes, edit picture)
}

// Compares whole rows with those above and below them, and with all three shifted left and right.
// The rows have an extra word at each end.
simd fn find_arms(above: [u64], here: [u64], below: [u64], edit arms: Arms) {
  require here.size >= 2, above.size == here.size, below.size == here.size

  words = here.size - 2
  edit to_north = arms.north[..words]
  edit to_east = arms.east[..words]
  edit to_south = arms.south[..words]
  edit to_west = arms.west[..words]
  var at: Size = 0
  while at + vector_words <= words {
    var n = [u64(0); vector_words], e = [u64(0); vector_words]
    var s = [u64(0); vector_words], w = [u64(0); vector_words]
    for k in 0..vector_words {
      (n[k], e[k], s[k], w[k]) =
        joined_arms(shifts(above, at + k), shifts(here, at + k), shifts(below, at + k))
    }

    for k in 0..vector_words { to_north[at + k] = n[k] }
    for k in 0..vector_words { to_east[at + k] = e[k] }
    for k in 0..vector_words { to_south[at + k] = s[k] }
    for k in 0..vector_words { to_west[at + k] = w[k] }
    at += vector_words
  }
}

// A word of a row's solid cells, and the same for their neighbors on each side.
data Shifts { left: u64, middle: u64, right: u64 }

// The middle word is `row[at + 1]`.
inline fn shifts(row: [u64], at: Size) -> Shifts {
  require at + 3 <= row.size

  middle = row[at + 1]
  Shifts { left: to_west(row[at], middle), middle, right: to_east(middle, row[at + 2]) }
}

// Returns the cells that have an arm to the north, east, south and west. A cell joins each solid
// neighbor, unless the two lie side by side in walls that both run straight on.
inline fn joined_arms(above: Shifts, here: Shifts, below: Shifts) -> (u64, u64, u64, u64) {
  tested claim every k in 0..64 {
    has_bit(result.0, k) == joins(k, above.middle, [here.left, here.right, above.left, above.right])
      and has_bit(result.1, k)
        == joins(k, here.right, [above.middle, below.middle, above.right, below.right])
      and has_bit(result.2, k)
        == joins(k, below.middle, [here.left, here.right, below.left, below.right])
      and has_bit(result.3, k)
        == joins(k, here.left, [above.middle, below.middle, above.left, below.left])
  }

  // No arm reaches toward a cell that isn't solid.
  tested claim (result.0 & ~above.middle) == 0
  tested claim (result.1 & ~here.right) == 0
  tested claim (result.2 & ~below.middle) == 0
  tested claim (result.3 & ~here.left) == 0

  runs_across = here.left & here.right
  runs_down = above.middle & below.middle
  (
    above.middle & ~(runs_across & above.left & above.right),
    here.right & ~(runs_down & above.right & below.right),
    below.middle & ~(runs_across & below.left & below.right),
    here.left & ~(runs_down & above.left & below.left),
  )
}

// The rule for one arm of cell k. `flanks` are the cells on either side of it and of its neighbor.
spec fn joins(k: Int, neighbor: u64, flanks: [u64; 4]) -> Bool {
  has_bit(neighbor, k) and any flank in flanks { not has_bit(flank, k) }
}

// A style's code for each set of arms, and then again for a wall that was typed as a bar.
pub type Codes = [u8; 32]
const typed_as_bar: u8 = 16

pub fn codes_for(style: Style) -> Codes {
  codes = style.codes()
  var both = [u8(0); 32]
  for n in 0..32 { both[n] = codes[n % 16] }

  // A wall that joins nothing keeps its direction.
  both[Int(typed_as_bar)] = codes[Int(north | south)]
  both
}

// A row's last block runs on into the cells of later rows. It leaves them as they were typed, so
// the rows have to be done from the top down.
simd fn choose_rows(
  cells: [u8],
  typed_at: [Size],
  stride: Size,
  solid: [u64],
  arms: Arms,
  style_codes: Codes,
  edit picture: [u8],
) {
  codes = style_codes
  (to_north, to_east) = (arms.north[..solid.size], arms.east[..solid.size])
  (to_south, to_west) = (arms.south[..solid.size], arms.west[..solid.size])
  from = cells[typed_at[0]..]
  first = typed_at[0]
  var start: Size = 0
  for row_at in typed_at {
    var at: Size = row_at - first
    for word in start..start + stride {
      block = choose_block(
        block_at(from, at),
        solid[word],
        [to_north[word], to_east[word], to_south[word], to_west[word]],
        codes,
      )

      edit to = picture[at..at + lanes]
      for k in 0..lanes { to[k] = block[k] }
      at += lanes
    }

    start += stride
  }
}

inline fn choose_block(typed: Block, solid: u64, arms: [u64; 4], codes: Codes) -> Block {
  // Only walls change.
  tested claim every k in 0..lanes {
    if not has_bit(solid, k) or typed[k] is '+' | '/' { result[k] == typed[k] }
  }

  var block = [u8(0); lanes]
  for k in 0..lanes {
    symbol = typed[k]
    index = (if is_bar(symbol) { typed_as_bar } else { 0 })
      | (if is_set(arms[0], k) { north } else { 0 })
      | (if is_set(arms[1], k) { east } else { 0 })
      | (if is_set(arms[2], k) { south } else { 0 })
      | (if is_set(arms[3], k) { west } else { 0 })

    code = codes[Int(index & 31)]
    block[k] = if is_set(solid, k) & (not is_door(symbol)) { code } else { symbol }
  }

  block
}

inline fn is_set(bits: u64, k: Int) -> Bool {
  require 0 <= k < lanes

  ((bits >> k) & 1) != 0
}

// `+` and `/` differ in one bit.
inline fn is_door(symbol: u8) -> Bool { (symbol | 4) == '/' }

// No two bars have the same low six bits, so those look up the only bar that a symbol could be.
const bars: Block = list_bars()

fn list_bars() -> Block {
  var entries = [u8('|'); lanes]
  for known in Style.all {
    code = known.codes()[Int(north | south)]
    entries[Int(code & 63)] = code
  }

  entries
}

inline fn is_bar(symbol: u8) -> Bool { bars[Int(symbol & 63)] == symbol }
