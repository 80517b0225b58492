// Chooses each wall's piece, for a vector of cells at a time.
import ./grid { Grid, bar, dash, lanes, solid }
import ./style { Style, east, north, south, west }

// Returns the map's symbols, with each wall replaced by the code of its piece.
pub fn choose(map: Grid, style: Style) -> List<u8> {
  var picture = copy map.symbols
  choose_rows(map, style.codes(), edit picture)
  picture.truncate(picture.size - lanes)
  picture
}

// A row's last vector runs on into the symbols of later rows. It leaves them as they were typed, so
// the rows have to be done from the top down.
simd fn choose_rows(map: Grid, style_codes: [u8; 16], edit picture: [u8]) {
  codes = style_codes
  for line in 1..map.rows.size - 1 {
    row = map.rows[line]
    above_start = map.rows[line - 1].start
    below_start = map.rows[line + 1].start
    for x in 0..row.width by lanes {
      above = map.kinds[above_start + x - 1..][..lanes + 2]
      here = map.kinds[row.start + x - 1..][..lanes + 2]
      below = map.kinds[below_start + x - 1..][..lanes + 2]
      typed = map.symbols[row.typed_at + x..][..lanes]

      block = choose_block(above, here, below, typed, codes)
      edit to = picture[row.typed_at + x..][..lanes]
      for k in 0..lanes { to[k] = block[k] }
    }
  }
}

// The three rows of kinds have one more cell at each end than `typed`. So `k + 1` is in line with
// lane k, while `k` and `k + 2` are the row shifted by one each way.
inline fn choose_block(
  above: [u8],
  here: [u8],
  below: [u8],
  typed: [u8],
  codes: [u8; 16],
) -> [u8; lanes] {
  require above.size == lanes + 2, here.size == lanes + 2, below.size == lanes + 2
  require typed.size == lanes

  // Only walls change.
  claim every k in 0..lanes {
    if here[k + 1] != dash and here[k + 1] != bar { result[k] == typed[k] }
  }

  var block = [u8(0); lanes]
  for k in 0..lanes {
    joined = joined_arms(above, here, below, k)
    kind = here[k + 1]
    arms = if (joined == 0) & (kind == bar) { north | south } else { joined }
    code = codes[Int(arms & 15)]
    symbol = typed[k]
    block[k] = if (kind == dash) | (kind == bar) { code } else { symbol }
  }

  block
}

// Returns the arms of the cell at `here[k + 1]`. It joins each solid neighbor, unless the two lie
// side by side in walls that both run straight on.
inline fn joined_arms(above: [u8], here: [u8], below: [u8], k: Int) -> u8 {
  claim if are_kinds(above[k..k + 3]) and are_kinds(here[k..k + 3]) and are_kinds(below[k..k + 3]) {
    ((result & north) != 0) == joins(above[k + 1], [here[k], here[k + 2], above[k], above[k + 2]])
      and ((result & south) != 0)
        == joins(below[k + 1], [here[k], here[k + 2], below[k], below[k + 2]])
      and ((result & west) != 0) == joins(here[k], [above[k + 1], below[k + 1], above[k], below[k]])
      and ((result & east) != 0)
        == joins(here[k + 2], [above[k + 1], below[k + 1], above[k + 2], below[k + 2]])
  }

  // No arm reaches toward a cell that isn't solid.
  claim if (above[k + 1] & solid) == 0 { (result & north) == 0 }
  claim if (here[k + 2] & solid) == 0 { (result & east) == 0 }
  claim if (below[k + 1] & solid) == 0 { (result & south) == 0 }
  claim if (here[k] & solid) == 0 { (result & west) == 0 }

  (up_left, up, up_right) = (above[k], above[k + 1], above[k + 2])
  (left, right) = (here[k], here[k + 2])
  (down_left, down, down_right) = (below[k], below[k + 1], below[k + 2])
  runs_across = left & right
  runs_down = up & down

  to_north = up & ~(runs_across & up_left & up_right)
  to_south = down & ~(runs_across & down_left & down_right)
  to_west = left & ~(runs_down & up_left & down_left)
  to_east = right & ~(runs_down & up_right & down_right)
  (to_north & north) | (to_east & east) | (to_south & south) | (to_west & west)
}

spec fn is_solid(kind: u8) -> Bool { (kind & solid) == solid }

// Every kind of cell has all the bits of `solid`, or none.
spec fn are_kinds(cells: [u8]) -> Bool {
  every kind in cells { is_solid(kind) or (kind & solid) == 0 }
}

// The rule for one arm. `flanks` are the cells on either side of the wall and of its neighbor.
spec fn joins(neighbor: u8, flanks: [u8; 4]) -> Bool {
  is_solid(neighbor) and any kind in flanks { not is_solid(kind) }
}
