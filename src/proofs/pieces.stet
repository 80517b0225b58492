// The terms and lemmas that tie a word's arms and pieces to the cells of the map.
part of pieces

spec fn has_any(changes: Block) -> Bool {
  any k in 0..lanes { changes[k] != 0 }
}

spec fn has_room_for(arms: Arms, words: Int) -> Bool {
  words <= min(min(arms.north.size, arms.east.size), min(arms.south.size, arms.west.size))
}

spec fn has_pieces(usual: Block, solid: u64, arms: [u64; 4], style: Style, block: Block) -> Bool {
  every k in 0..lanes {
    if has_bit(solid, k) and rules.is_wall(usual[k]) and rules.is_cell(usual[k]) {
      block[k] == rules.piece(
        usual[k],
        up: has_bit(arms[0], k),
        down: has_bit(arms[2], k),
        left: has_bit(arms[3], k),
        right: has_bit(arms[1], k),
        style,
      )
    }
  }
}

spec fn arms_at(above: [u64], here: [u64], below: [u64], word: Int) -> (u64, u64, u64, u64) {
  require 0 <= word, word + 3 <= min(here.size, min(above.size, below.size))

  joined_arms(
    shifts_of(above[word], above[word + 1], above[word + 2]),
    shifts_of(here[word], here[word + 1], here[word + 2]),
    shifts_of(below[word], below[word + 1], below[word + 2]),
  )
}

spec fn shifts_of(before: u64, middle: u64, after: u64) -> Shifts {
  Shifts { left: to_west(before, middle), middle, right: to_east(middle, after) }
}

spec fn has_arms_of(above: [u64], here: [u64], below: [u64], word: Int, arms: Arms) -> Bool {
  0 <= word
    and word + 3 <= min(here.size, min(above.size, below.size))
    and has_room_for(arms, word + 1)
    and (arms.north[word], arms.east[word], arms.south[word], arms.west[word])
      == arms_at(above, here, below, word)
}

// These are the solid cells in one word of a line, and their arms.
spec fn is_word_ready(cells: [u8], line: Int, word: Int, solid: u64, arms: [u64; 4]) -> Bool {
  opaque

  every k in 0..lanes {
    x = word * lanes + k
    has_bit(solid, k) == rules.is_solid_at(cells, line, x)
      and if has_bit(solid, k) {
        has_bit(arms[0], k) == rules.joins(cells, line, x, -1, 0)
          and has_bit(arms[1], k) == rules.joins(cells, line, x, 0, 1)
          and has_bit(arms[2], k) == rules.joins(cells, line, x, 1, 0)
          and has_bit(arms[3], k) == rules.joins(cells, line, x, 0, -1)
      }
  }
}

spec fn is_row_ready(
  cells: [u8],
  line: Int,
  start: Int,
  words: Int,
  solid: [u64],
  arms: Arms,
) -> Bool {
  every at in start..start + words {
    0 <= at < solid.size
      and has_room_for(arms, at + 1)
      and is_word_ready(cells, line, at - start, solid[at], [
        arms.north[at],
        arms.east[at],
        arms.south[at],
        arms.west[at],
      ])
  }
}

spec fn shifts_in(map: Board, index: Int) -> Shifts {
  require 1 <= index < map.solid.size - 1

  shifts_of(map.solid[index - 1], map.solid[index], map.solid[index + 1])
}

// The shifted rows hold a cell's real neighbors. `near` is the cell's own line, or one next to it.
proof fn shifts_are_neighbors(cells: [u8], map: Board, line: Int, near: Int, word: Int, k: Int) {
  spec x = word * lanes + k

  require map.shows(cells), 1 <= line <= rules.line_count(cells), line - 1 <= near <= line + 1
  require 0 <= k < lanes, rules.is_on_map(cells, line, x)
  require 1 <= map.starts[near] + word < map.solid.size - 1

  spec row = shifts_in(map, map.starts[near] + word)
  claim has_bit(row.left, k) == rules.is_solid_at(cells, near, x - 1)
  claim has_bit(row.middle, k) == rules.is_solid_at(cells, near, x)
  claim has_bit(row.right, k) == rules.is_solid_at(cells, near, x + 1)

  board.cell_is_shown(cells, map, near, x - 1)
  board.cell_is_shown(cells, map, near, x)
  board.cell_is_shown(cells, map, near, x + 1)
}

proof fn row_is_ready(cells: [u8], map: Board, band: Band, line: Int, words: Int, arms: Arms) {
  require map.shows(cells), board.is_band(band, map.starts), band.first <= line < band.end

  spec (start, end) = (map.starts[band.first], map.starts[band.end])

  require 0 <= end - start <= words,
    start > band.stride_above,
    start + band.stride + words < map.solid.size

  spec above = map.solid[start - band.stride_above - 1..][..words + 2]
  spec here = map.solid[start - 1..][..words + 2]
  spec below = map.solid[start + band.stride - 1..][..words + 2]

  require every word in 0..words { has_arms_of(above, here, below, word, arms) }

  claim is_row_ready(
    cells,
    line,
    (line - band.first) * band.stride,
    band.stride,
    map.solid[start..end],
    arms,
  )

  board.row_of_band(band, map.starts, line)
  board.rows_are_in_order(cells, map.starts, map.solid.size)
  row = map.starts[line] - start
  prove 0 <= row and row + band.stride <= end - start
  prove every at in row..row + band.stride {
    has_arms_of(above, here, below, at, arms)
      and is_word_ready(cells, line, at - row, map.solid[start + at], [
        arms.north[at],
        arms.east[at],
        arms.south[at],
        arms.west[at],
      ])
  } by {
    prove has_arms_of(above, here, below, at, arms)
    word_is_ready(cells, map, line, at - row, [
      arms.north[at],
      arms.east[at],
      arms.south[at],
      arms.west[at],
    ])
  }
}

proof fn word_is_ready(cells: [u8], map: Board, line: Int, word: Int, arms: [u64; 4]) {
  require map.shows(cells), 1 <= line <= rules.line_count(cells)
  require 0 <= word < map.starts[line + 1] - map.starts[line]

  spec (above, here, below) =
    (map.starts[line - 1] + word, map.starts[line] + word, map.starts[line + 1] + word)

  require 1 <= above <= here <= below < map.solid.size - 1
  require (arms[0], arms[1], arms[2], arms[3])
    == joined_arms(shifts_in(map, above), shifts_in(map, here), shifts_in(map, below))

  claim is_word_ready(cells, line, word, map.solid[here], arms)

  prove every k in 0..lanes {
    has_bit(map.solid[here], k) == rules.is_solid_at(cells, line, word * lanes + k)
  } by {
    board.cell_is_shown(cells, map, line, word * lanes + k)
  }

  prove every k in 0..lanes {
    if has_bit(map.solid[here], k) {
      has_bit(arms[0], k) == rules.joins(cells, line, word * lanes + k, -1, 0)
        and has_bit(arms[1], k) == rules.joins(cells, line, word * lanes + k, 0, 1)
        and has_bit(arms[2], k) == rules.joins(cells, line, word * lanes + k, 1, 0)
        and has_bit(arms[3], k) == rules.joins(cells, line, word * lanes + k, 0, -1)
    }
  } by {
    shifts_are_neighbors(cells, map, line, line - 1, word, k)
    shifts_are_neighbors(cells, map, line, line, word, k)
    shifts_are_neighbors(cells, map, line, line + 1, word, k)
  }
}

// Cell k was retyped, and isn't a wall that has an arm.
spec fn stays_own(typed: u8, usual: u8, solid: u64, arms: [u64; 4], k: Int) -> Bool {
  has_arm = has_bit(arms[0], k) or has_bit(arms[1], k) or has_bit(arms[2], k) or has_bit(arms[3], k)
  typed != usual and not (usual == '-' and has_bit(solid, k) and has_arm)
}

proof fn block_is_drawn(
  typed: [u8],
  cells: [u8],
  line: Int,
  word: Int,
  usual: Block,
  solid: u64,
  arms: [u64; 4],
  style: Style,
  chosen: Block,
  block: Block,
) {
  spec from = rules.line_start(cells, line) + word * lanes
  spec to = min(min(from + lanes, rules.line_start(cells, line + 1)), cells.size)

  require word >= 0, from >= 0, is_word_ready(cells, line, word, solid, arms)
  require every at in from..to { usual[at - from] == cells[at] }
  require has_pieces(usual, solid, arms, style, chosen)
  require every k in 0..lanes {
    if not has_bit(solid, k) or usual[k] is '+' | '/' { chosen[k] == usual[k] }
  }

  require rules.are_retyped(typed, cells)
  require every at in from..to {
    is_own = stays_own(typed[at], cells[at], solid, arms, at - from)
    block[at - from] == if is_own { typed[at] } else { chosen[at - from] }
  }

  claim every at in from..to {
    if rules.is_cell(cells[at]) { block[at - from] == rules.drawn(typed[at], cells, at, style) }
  } by {
    rules.line_has_cell(cells, line, at)
  }
}
