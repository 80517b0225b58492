// Turns cells back into UTF-8, where each is ASCII or the code of a piece.
import masks
import ./rules
import ./style { lead_byte, scramble }
import ./vectors { Block, block_at, block_of, lanes }

must only panic explicitly

part proofs/utf8

// The room that `write_cells` needs, beyond three bytes for each cell.
pub const slack = 4 * lanes

// A group of cells is repeated four times in a vector, to make each byte that a cell could need:
// itself, and a piece's first, middle and last. Each is `min((cell & kept) ^ flipped, limit)`.
const group_size = 16
const kept: Block = by_quarter([0xFF, 0x00, 0x40, 0xBF])
const flipped: Block = by_quarter([0x00, lead_byte, 0x94, scramble])
const limit: Block = by_quarter([0xFF, 0xFF, 0x95, 0xFF])

fn by_quarter(values: [u8; 4]) -> Block { block_of(k => values[k / group_size]) }

// One shuffle then picks the bytes that are needed. It's put together from a row of picks for each
// half of the group, which is looked up by which of its cells are pieces. The second half's row
// starts with zeros, so that reading it from further back moves it past the first half's picks.
const half_size = group_size / 2
const margin = 3 * half_size
type Picks = [u8; 257 * lanes]
type FirstPicks = Picks where every n in 0..256 { is_row_right(it, u64(n * lanes), 0, 0) }

type SecondPicks = Picks
  where every n in 0..256 { is_row_right(it, u64(n * lanes), margin, half_size) }

const first_picks: FirstPicks = list_picks(0, 0)
const second_picks: SecondPicks = list_picks(half_size, margin)

fn list_picks(first_cell: Int, zeros: Int) -> Picks {
  require 0 <= first_cell <= half_size, 0 <= zeros <= margin

  var picks = [u8(0); 257 * lanes]
  for piece_bits in 0..256 {
    var at = piece_bits * lanes + zeros
    for cell in 0..half_size {
      is_piece = ((piece_bits >> cell) & 1) == 1
      for quarter in Int(is_piece)..if is_piece { 4 } else { 1 } {
        picks[at] = u8(quarter * group_size + first_cell + cell)
        at += 1
      }
    }
  }

  picks
}

// Returns the number of bytes that the cells took.
pub simd fn write_cells(picture: [u8], edit out: [u8]) -> Int {
  proved require out.size >= 3 * picture.size + slack
  claim 0 <= result <= out.size and out[..result] == rules.encoded(picture)

  var at: Size = 0, size: Size = 0
  while at + lanes <= picture.size {
    invariant at <= picture.size and size <= 3 * at and out[..size] == rules.encoded(picture[..at])

    proof rules.encoded_in_parts(picture, 0, at, at + lanes)
    size += write_block(picture[at..at + lanes], edit out[size..size + slack])
    at += lanes
  }

  if at == picture.size { return size }

  // The last cells are padded with blanks, which take a byte each.
  padding = at + lanes - picture.size
  last = block_at(picture, at)
  proof {
    rules.encoded_in_parts(picture, 0, at, picture.size)
    rules.encoded_in_parts(last, 0, lanes - padding, lanes)
    rules.ascii_is_itself(last[lanes - padding..])
  }

  size + write_block(last, edit out[size..size + slack]) - padding
}

inline fn write_block(cells: [u8], edit out: [u8]) -> Int {
  require cells.size == lanes, out.size == slack
  claim 0 <= result <= 3 * lanes and out[..result] == rules.encoded(cells)

  piece_bits = masks.bitmask_x64(k => i8.wrap(cells[k]) < 0)
  var size = 0
  for group in 0..lanes / group_size {
    invariant 0 <= size <= 3 * group_size * group
    invariant out[..size] == rules.encoded(cells[..group * group_size])

    first = row_for(piece_bits, group * group_size)
    second = row_for(piece_bits, group * group_size + half_size)
    source = possible_bytes(cells[group * group_size..][..group_size])
    bytes = pick_bytes(source, first, second)
    proof group_is_written(cells[group * group_size..][..group_size], source, first, second, bytes)
    proof rules.encoded_in_parts(cells, 0, group * group_size, (group + 1) * group_size)
    for k in 0..lanes { out[size + k] = bytes[k] }
    size += group_size + 2 * (first.count_ones() + second.count_ones())
  }

  size
}

inline fn possible_bytes(group: [u8]) -> Block {
  require group.size == group_size
  claim are_possible_bytes(group, result)

  var source = [u8(0); lanes]
  for k in 0..lanes { source[k] = group[k % group_size] }
  for k in 0..lanes {
    source[k] = min((source[k] & kept[k]) ^ flipped[k], limit[k])
  }

  source
}

// `first` and `second` are where the rows of picks start.
inline fn pick_bytes(source: Block, first: u64, second: u64) -> Block {
  require first <= 0xFF << 6, second <= 0xFF << 6, first.count_ones() <= half_size
  claim are_picked(source, first, second, result)

  (first_row, second_row) =
    (Int(first), Int(second) - 2 * first.count_ones() + (margin - half_size))
  var bytes = [u8(0); lanes]
  for k in 0..lanes {
    bytes[k] = source[Int((first_picks[first_row + k] | second_picks[second_row + k]) & 63)]
  }

  bytes
}

// Returns where the row of picks starts for half a group. That has a bit set for each piece in it.
inline fn row_for(piece_bits: u64, first_cell: Int) -> u64 {
  proved require 0 <= first_cell <= lanes - half_size
  claim is_row(result)
  claim every cell in 0..half_size {
    has_bit(result, cell + 6) == has_bit(piece_bits, first_cell + cell)
  }

  piece_bits.rotate_right((first_cell + 64 - 6) % 64) & (0xFF << 6)
}
