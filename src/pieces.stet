// Chooses each wall's piece, for a vector of cells at a time.
import ./grid { Grid, bar, dash, lanes }
import ./style { Style, east, north, south, west }

// Returns the map's symbols, with each wall replaced by the code of its piece.
pub fn choose(map: Grid, style: Style) -> List<u8> {
  var picture = copy map.symbols
  choose_rows(map, style.codes(), edit picture)
  picture.truncate(picture.size - lanes)
  picture
}

// A row's last vector runs on into the symbols of later rows. It leaves them as they were typed, so
// the rows have to be done from the top down.
simd fn choose_rows(map: Grid, style_codes: [u8; 16], edit picture: [u8]) {
  codes = style_codes
  for line in 1..map.rows.size - 1 {
    row = map.rows[line]
    above_start = map.rows[line - 1].start
    below_start = map.rows[line + 1].start
    for x in 0..row.width by lanes {
      // These have one more cell at each end. So `k + 1` is in line with lane k, while `k` and
      // `k + 2` are the row shifted by one each way.
      above = map.kinds[above_start + x - 1..][..lanes + 2]
      here = map.kinds[row.start + x - 1..][..lanes + 2]
      below = map.kinds[below_start + x - 1..][..lanes + 2]
      typed = map.symbols[row.typed_at + x..][..lanes]

      var block = [u8(0); lanes]
      for k in 0..lanes {
        joined = joined_arms(above, here, below, k)
        kind = here[k + 1]
        arms = if (joined == 0) & (kind == bar) { north | south } else { joined }
        code = codes[Int(arms & 15)]
        symbol = typed[k]
        block[k] = if (kind == dash) | (kind == bar) { code } else { symbol }
      }

      edit to = picture[row.typed_at + x..][..lanes]
      for k in 0..lanes { to[k] = block[k] }
    }
  }
}

// Returns the arms of the cell at `here[k + 1]`. It joins each solid neighbor, unless the two lie
// side by side in walls that both run straight on.
inline fn joined_arms(above: [u8], here: [u8], below: [u8], k: Int) -> u8 {
  (up_left, up, up_right) = (above[k], above[k + 1], above[k + 2])
  (left, right) = (here[k], here[k + 2])
  (down_left, down, down_right) = (below[k], below[k + 1], below[k + 2])
  runs_across = left & right
  runs_down = up & down

  to_north = up & ~(runs_across & up_left & up_right)
  to_south = down & ~(runs_across & down_left & down_right)
  to_west = left & ~(runs_down & up_left & down_left)
  to_east = right & ~(runs_down & up_right & down_right)
  (to_north & north) | (to_east & east) | (to_south & south) | (to_west & west)
}
