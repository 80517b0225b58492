// Turns cells back into UTF-8, where each is ASCII or the code of a piece.
import masks
import ./board { Block, block_at, block_of, lanes }
import ./style { lead_byte, scramble }

// The room that `write_cells` needs, beyond three bytes for each cell.
pub const slack = 4 * lanes

// A group of cells is repeated four times in a vector, to make each byte that a cell could need:
// itself, and a piece's first, middle and last. Each is `min((cell & kept) ^ flipped, limit)`.
const group_size = 16
const kept: Block = by_quarter([0xFF, 0x00, 0x40, 0xBF])
const flipped: Block = by_quarter([0x00, lead_byte, 0x94, scramble])
const limit: Block = by_quarter([0xFF, 0xFF, 0x95, 0xFF])

fn by_quarter(values: [u8; 4]) -> Block { block_of(k => values[k / group_size]) }

// One shuffle then picks the bytes that are needed. It's put together from a row of picks for each
// half of the group, which is looked up by which of its cells are pieces. The second half's row
// starts with zeros, so that reading it from further back moves it past the first half's picks.
const half_size = group_size / 2
const margin = 3 * half_size
type Picks = [u8; 257 * lanes]
const first_picks: Picks = list_picks(0, 0)
const second_picks: Picks = list_picks(half_size, margin)

fn list_picks(first_cell: Int, zeros: Int) -> Picks {
  var picks = [u8(0); 257 * lanes]
  for piece_bits in 0..256 {
    var at = piece_bits * lanes + zeros
    for cell in 0..half_size {
      is_piece = ((piece_bits >> cell) & 1) == 1
      for quarter in Int(is_piece)..if is_piece { 4 } else { 1 } {
        picks[at] = u8(quarter * group_size + first_cell + cell)
        at += 1
      }
    }
  }

  picks
}

// Returns the number of bytes that the cells took.
pub simd fn write_cells(picture: [u8], edit out: [u8]) -> Int {
  var at: Size = 0, size: Size = 0
  while at + lanes <= picture.size {
    size += write_block(picture[at..at + lanes], edit out[size..size + slack])
    at += lanes
  }

  if at == picture.size { return size }

  // The last cells are padded with blanks, which take a byte each.
  padding = at + lanes - picture.size
  size + write_block(block_at(picture, at), edit out[size..size + slack]) - padding
}

inline fn write_block(cells: [u8], edit out: [u8]) -> Int {
  require cells.size == lanes, out.size == slack

  piece_bits = masks.bitmask_x64(k => i8.wrap(cells[k]) < 0)
  var size = 0
  for group in 0..lanes / group_size {
    invariant 0 <= size <= 3 * group_size * group

    var source = [u8(0); lanes], bytes = [u8(0); lanes]
    for k in 0..lanes { source[k] = cells[group * group_size + k % group_size] }
    for k in 0..lanes {
      source[k] = min((source[k] & kept[k]) ^ flipped[k], limit[k])
    }

    first = row_for(piece_bits, group * group_size)
    second = row_for(piece_bits, group * group_size + half_size)
    (first_row, second_row) =
      (Int(first), Int(second) - 2 * first.count_ones() + (margin - half_size))
    for k in 0..lanes {
      bytes[k] = source[Int((first_picks[first_row + k] | second_picks[second_row + k]) & 63)]
    }

    for k in 0..lanes { out[size + k] = bytes[k] }
    size += group_size + 2 * (first.count_ones() + second.count_ones())
  }

  size
}

// Returns where the row of picks starts for half a group. That has a bit set for each piece in it.
inline fn row_for(piece_bits: u64, first_cell: Int) -> u64 {
  piece_bits.rotate_right((first_cell + 64 - 6) % 64) & (0xFF << 6)
}
