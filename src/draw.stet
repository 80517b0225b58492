// Redraws a map's walls as UTF-8 text.
import masks
import ./grid { Grid, lanes }
import ./pieces
import ./style { Style, first_code, last_byte, lead_byte, middle_byte }
import ./symbols

// `map` has to have been made from `text`.
pub fn redraw(text: [u8], map: Grid, style: Style) -> List<u8> {
  picture = pieces.choose(map, style)

  // A wall grows by at most two bytes, and the last store may be a whole vector.
  var out = List.filled(text.size + 2 * count_pieces(picture) + lanes, u8(0))
  var at: Size = 0, cell: Size = 0, size = 0
  while at < text.size {
    if text[at] < 0x80 {
      run = symbols.ascii_end(text, at) - at
      size += write_cells(picture[cell..cell + run], edit out[size..])
      at += run
      cell += run
    } else {
      // The picture only has a stand-in for this, so it's copied from the text unless it's a wall.
      special = symbols.special_at(text, at)
      has_cell = special.symbol is not none
      if has_cell and picture[cell] >= first_code {
        size += write_cell(picture[cell], edit out[size..])
      } else {
        out[size..size + special.size].copy_from(text[at..at + special.size])
        size += special.size
      }

      at += special.size
      cell += Int(has_cell)
    }
  }

  out.truncate(size)
  out
}

simd fn count_pieces(picture: [u8]) -> Int { picture.count(code => code >= first_code) }

// Returns the number of bytes that the cell took.
inline fn write_cell(code: u8, edit out: [u8]) -> Int {
  if code < first_code {
    out[0] = code
    return 1
  }

  out[..3].copy_from([lead_byte, middle_byte(code), last_byte(code)])
  3
}

// Cells are turned into bytes a group at a time, by a shuffle that depends on which are pieces. It
// picks from the group's last bytes, followed by their middle bytes.
const group_size = 8
const shuffles: List<[u8; lanes]> = List.filled_by(1 << group_size, shuffle_for)

// Stands in a shuffle for a piece's first byte, which is always the same.
const pick_lead: u8 = 0x80

fn shuffle_for(piece_bits: Int) -> [u8; lanes] {
  var picks = [u8(0); lanes], size = 0
  for cell in 0..group_size {
    if ((piece_bits >> cell) & 1) == 1 {
      picks[size] = pick_lead
      picks[size + 1] = u8(group_size + cell)
      size += 2
    }

    picks[size] = u8(cell)
    size += 1
  }

  picks
}

// Returns the number of bytes that the cells took. It may scribble on `lanes` more.
simd fn write_cells(picture: [u8], edit out: [u8]) -> Int {
  var at: Size = 0, size: Size = 0
  var lasts = [u8(0); lanes], middles = [u8(0); lanes]
  while at + lanes <= picture.size {
    block = picture[at..][..lanes]
    piece_bits = masks.bitmask_x32(k => block[k] >= first_code)
    for k in 0..lanes {
      code = block[k]
      lasts[k] = if code >= first_code { last_byte(code) } else { code }
      middles[k] = middle_byte(code)
    }

    for group in 0..lanes / group_size {
      first = group * group_size
      var source = [u8(0); 2 * group_size]
      for k in 0..group_size { source[k] = lasts[first + k] }
      for k in 0..group_size { source[group_size + k] = middles[first + k] }

      group_bits = u8.wrap(piece_bits >> first)
      picks = shuffles[Int(group_bits)]
      var bytes = [u8(0); lanes]
      for k in 0..lanes {
        bytes[k] = if picks[k] >= pick_lead { lead_byte } else { source[Int(picks[k] & 15)] }
      }

      edit to = out[size..size + lanes]
      for k in 0..lanes { to[k] = bytes[k] }
      size += group_size + 2 * group_bits.count_ones()
    }

    at += lanes
  }

  for code in picture[at..] { size += write_cell(code, edit out[size..]) }
  size
}
