// Turns cells back into UTF-8, where each is ASCII or the code of a piece.
import chip { VectorWidth }
import masks
import cpu/simd512
import ./board { Block, block_at, block_of, lanes, low_bits }
import ./style { first_code, last_byte, lead_byte, middle_byte, scramble }

// How far `write_cells` may scribble past the bytes that it writes.
pub const slack = lanes

// Returns the number of bytes that the cells took.
pub fn write_cells(picture: [u8], width: VectorWidth, edit out: [u8]) -> Int {
  if width is :bytes64 {
    write_by_packing(picture, edit out)
  } else {
    write_by_table(picture, edit out)
  }
}

// With AVX-512, each cell gets three lanes, and one instruction packs together those that it needs.
const triples = lanes / 3
const each_cell_thrice: Block = block_of(k => u8(k / 3))

// A lane is needed if its cell is a piece, or if it's the cell's first. The one left over never is.
const first_lanes: Block =
  block_of(k => if k % 3 == 0 and k < 3 * triples { first_code } else { 0 })

const whole_triples: Block = block_of(k => if k < 3 * triples { first_code } else { 0 })

// A piece's three bytes are all `min((code & kept) ^ flipped, limit)`, for these values.
const kept: Block = repeated([0x00, 0x40, 0xBF])
const flipped: Block = repeated([lead_byte, 0x94, scramble])
const limit: Block = repeated([0xFF, 0x95, 0xFF])

fn repeated(triple: [u8; 3]) -> Block { block_of(k => triple[k % 3]) }

simd fn write_by_packing(picture: [u8], edit out: [u8]) -> Int {
  var at: Size = 0, size: Size = 0
  while at + lanes <= picture.size {
    size += write_triples(block_at(picture, at), u64.max_value(), edit out[size..size + lanes])
    at += triples
  }

  while at < picture.size {
    wanted = low_bits(3 * (picture.size - at))
    size += write_triples(block_at(picture, at), wanted, edit out[size..size + lanes])
    at += triples
  }

  size
}

// Writes the cells whose lanes are `wanted`, and returns the number of bytes that they took.
inline fn write_triples(cells: Block, wanted: u64, edit to: [u8]) -> Int {
  require to.size == lanes

  codes = simd512.permute_u8x64(cells, each_cell_thrice)
  var bytes = [u8(0); lanes]
  for k in 0..lanes {
    of_piece = min((codes[k] & kept[k]) ^ flipped[k], limit[k])
    bytes[k] = if i8.wrap(codes[k]) < 0 { of_piece } else { codes[k] }
  }

  needed =
    wanted & masks.bitmask_x64(k => i8.wrap((codes[k] & whole_triples[k]) | first_lanes[k]) < 0)
  packed = simd512.compress_u8x64(bytes, needed)
  for k in 0..lanes { to[k] = packed[k] }
  needed.count_ones()
}

// Returns the number of bytes that the cell took.
inline fn write_cell(code: u8, edit out: [u8]) -> Int {
  if code < first_code {
    out[0] = code
    return 1
  }

  out[..3].copy_from([lead_byte, middle_byte(code), last_byte(code)])
  3
}

// Without AVX-512, cells are turned into bytes a group at a time, by a shuffle that depends on
// which are pieces. It picks from the group's last bytes, followed by their middle bytes.
const table_lanes = 32
const group_size = 8
const shuffles: List<[u8; table_lanes]> = List.filled_by(1 << group_size, shuffle_for)

// Stands in a shuffle for a piece's first byte, which is always the same.
const pick_lead: u8 = 0x80

fn shuffle_for(piece_bits: Int) -> [u8; table_lanes] {
  var picks = [u8(0); table_lanes], size = 0
  for cell in 0..group_size {
    if ((piece_bits >> cell) & 1) == 1 {
      picks[size] = pick_lead
      picks[size + 1] = u8(group_size + cell)
      size += 2
    }

    picks[size] = u8(cell)
    size += 1
  }

  picks
}

simd fn write_by_table(picture: [u8], edit out: [u8]) -> Int {
  var at: Size = 0, size: Size = 0
  var lasts = [u8(0); table_lanes], middles = [u8(0); table_lanes]
  while at + table_lanes <= picture.size {
    block = picture[at..][..table_lanes]
    piece_bits = masks.bitmask_x32(k => block[k] >= first_code)
    for k in 0..table_lanes {
      code = block[k]
      lasts[k] = if code >= first_code { last_byte(code) } else { code }
      middles[k] = middle_byte(code)
    }

    for group in 0..table_lanes / group_size {
      first = group * group_size
      var source = [u8(0); 2 * group_size]
      for k in 0..group_size { source[k] = lasts[first + k] }
      for k in 0..group_size { source[group_size + k] = middles[first + k] }

      group_bits = u8.wrap(piece_bits >> first)
      picks = shuffles[Int(group_bits)]
      var bytes = [u8(0); table_lanes]
      for k in 0..table_lanes {
        bytes[k] = if picks[k] >= pick_lead { lead_byte } else { source[Int(picks[k] & 15)] }
      }

      edit to = out[size..size + table_lanes]
      for k in 0..table_lanes { to[k] = bytes[k] }
      size += group_size + 2 * group_bits.count_ones()
    }

    at += table_lanes
  }

  for code in picture[at..] { size += write_cell(code, edit out[size..]) }
  size
}
