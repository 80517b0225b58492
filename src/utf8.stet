// Turns cells back into UTF-8, where each is ASCII or the code of a piece.
import masks
import ./style { first_code, last_byte, lead_byte, middle_byte }

const lanes = 32

// How far `write_cells` may scribble past the bytes that it writes.
pub const slack = 64

// Returns the number of bytes that the cell took.
inline fn write_cell(code: u8, edit out: [u8]) -> Int {
  if code < first_code {
    out[0] = code
    return 1
  }

  out[..3].copy_from([lead_byte, middle_byte(code), last_byte(code)])
  3
}

// Cells are turned into bytes a group at a time, by a shuffle that depends on which are pieces. It
// picks from the group's last bytes, followed by their middle bytes.
const group_size = 8
const shuffles: List<[u8; lanes]> = List.filled_by(1 << group_size, shuffle_for)

// Stands in a shuffle for a piece's first byte, which is always the same.
const pick_lead: u8 = 0x80

fn shuffle_for(piece_bits: Int) -> [u8; lanes] {
  var picks = [u8(0); lanes], size = 0
  for cell in 0..group_size {
    if ((piece_bits >> cell) & 1) == 1 {
      picks[size] = pick_lead
      picks[size + 1] = u8(group_size + cell)
      size += 2
    }

    picks[size] = u8(cell)
    size += 1
  }

  picks
}

// Returns the number of bytes that the cells took.
pub simd fn write_cells(picture: [u8], edit out: [u8]) -> Int {
  var at: Size = 0, size: Size = 0
  var lasts = [u8(0); lanes], middles = [u8(0); lanes]
  while at + lanes <= picture.size {
    block = picture[at..][..lanes]
    piece_bits = masks.bitmask_x32(k => block[k] >= first_code)
    for k in 0..lanes {
      code = block[k]
      lasts[k] = if code >= first_code { last_byte(code) } else { code }
      middles[k] = middle_byte(code)
    }

    for group in 0..lanes / group_size {
      first = group * group_size
      var source = [u8(0); 2 * group_size]
      for k in 0..group_size { source[k] = lasts[first + k] }
      for k in 0..group_size { source[group_size + k] = middles[first + k] }

      group_bits = u8.wrap(piece_bits >> first)
      picks = shuffles[Int(group_bits)]
      var bytes = [u8(0); lanes]
      for k in 0..lanes {
        bytes[k] = if picks[k] >= pick_lead { lead_byte } else { source[Int(picks[k] & 15)] }
      }

      edit to = out[size..size + lanes]
      for k in 0..lanes { to[k] = bytes[k] }
      size += group_size + 2 * group_bits.count_ones()
    }

    at += lanes
  }

  for code in picture[at..] { size += write_cell(code, edit out[size..]) }
  size
}
