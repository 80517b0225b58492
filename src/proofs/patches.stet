// Reads the board's words and the tracer's patches as sets of cells, which the other proofs about
// leaks are in terms of.
part of leaks

spec fn has_word(starts: [Size], size: Int, line: Int, word: Int) -> Bool {
  0 <= line < starts.size
    and 0 <= word
    and starts[line] + word < min(board.row_end(starts, size, line), size)
}

spec fn has_place(starts: [Size], size: Int, cell: Cell) -> Bool {
  has_word(starts, size, cell.line, cell.x.floor_div(lanes))
}

// The cell's bit is set.
spec fn has(words: [u64], starts: [Size], cell: Cell) -> Bool {
  opaque

  has_place(starts, words.size, cell)
    and has_bit(words[starts[cell.line] + cell.x / lanes], cell.x % lanes)
}

spec fn Patch.has(self, cell: Cell) -> Bool {
  cell.line == @line and has_bit(@bits, cell.x - @word * lanes)
}

spec fn Patch.spans(self, cell: Cell) -> Bool {
  cell.line == @line and 0 <= cell.x - @word * lanes < lanes
}

spec fn Patch.cell(self, k: Int) -> Cell { Cell { line: @line, x: @word * lanes + k } }
spec fn Patch.with_bits(self, bits: u64) -> Patch { Patch { ..self, bits } }

spec fn Patch.is_in(self, starts: [Size], size: Int) -> Bool {
  has_word(starts, size, @line, @word)
}

// It's in the row of one of the map's own lines.
spec fn Patch.is_on(self, map: Board) -> Bool {
  @is_in(map.starts, map.solid.size) and 1 <= @line < map.starts.size - 1
}

spec fn covers(patches: [Patch], cell: Cell) -> Bool {
  any patch in patches { patch.has(cell) }
}

spec fn is_filled(map: Board, cell: Cell) -> Bool { has(map.filled, map.starts, cell) }

spec fn is_ground(cells: [u8], map: Board, cell: Cell) -> Bool {
  is_filled(map, cell) and not room_rules.is_solid(cells, cell)
}

spec fn is_open(cells: [u8], map: Board, cell: Cell, side: Side) -> Bool {
  is_ground(cells, map, cell) and not is_filled(map, cell.step(side))
}

// What tracing leaves alone.
spec fn has_walls_of(cells: [u8], map: Board) -> Bool {
  map.has_rows_for(cells) and every cell: Cell {
    has(map.solid, map.starts, cell) == room_rules.is_solid(cells, cell)
  }
}

// Whatever has been erased or filled, the filled cells are on the map, and the others are void.
spec fn is_map_of(cells: [u8], map: Board) -> Bool {
  has_walls_of(cells, map) and every cell: Cell {
    if is_filled(map, cell) { is_on_map(cells, cell) } else { is_void(cells, cell) }
  }
}

proof fn word_is_read(words: [u64], starts: [Size], patch: Patch) {
  require patch.is_in(starts, words.size)
  claim every cell: Cell {
    if patch.spans(cell) {
      has(words, starts, cell)
        == has_bit(words[starts[patch.line] + patch.word], cell.x - patch.word * lanes)
    }
  }
}

// No two cells share a bit.
proof fn word_is_written(cells: [u8], before: [u64], after: [u64], starts: [Size], patch: Patch) {
  require board.are_rows(cells, starts, before.size), patch.is_in(starts, before.size)

  spec index = starts[patch.line] + patch.word

  require after.size == before.size, after == before.with_item_at(index, after[index])

  claim every cell: Cell {
    has(after, starts, cell)
      == if patch.spans(cell) {
        has_bit(after[index], cell.x - patch.word * lanes)
      } else {
        has(before, starts, cell)
      }
  } by {
    board.rows_are_in_order(cells, starts, before.size)
  }
}

proof fn patch_is_set(cells: [u8], before: [u64], after: [u64], starts: [Size], patch: Patch) {
  require board.are_rows(cells, starts, before.size), patch.is_in(starts, before.size)

  spec index = starts[patch.line] + patch.word

  require after == before.with_item_at(index, before[index] | patch.bits)

  claim every cell: Cell {
    has(after, starts, cell) == (has(before, starts, cell) or patch.has(cell))
  }

  word_is_written(cells, before, after, starts, patch)
}

proof fn patch_is_cleared(cells: [u8], before: [u64], after: [u64], starts: [Size], patch: Patch) {
  require board.are_rows(cells, starts, before.size), patch.is_in(starts, before.size)

  spec index = starts[patch.line] + patch.word

  require after == before.with_item_at(index, before[index] & ~patch.bits)

  claim every cell: Cell {
    has(after, starts, cell) == (has(before, starts, cell) and not patch.has(cell))
  }

  word_is_written(cells, before, after, starts, patch)
}

// The rows have a bit for this cell, even if it's the blank before a row's first.
spec fn is_readable(map: Board, cell: Cell) -> Bool {
  has_place(map.starts, map.solid.size, cell) or (cell.x == -1 and 1 <= cell.line < map.starts.size)
}

proof fn neighbors_have_places(cells: [u8], starts: [Size], size: Int, cell: Cell) {
  require board.are_rows(cells, starts, size), is_on_map(cells, cell)
  claim 1 <= cell.line < starts.size - 1 and has_place(starts, size, cell)
  claim has_place(starts, size, cell.step(:north)) and has_place(starts, size, cell.step(:south))
  claim has_place(starts, size, cell.step(:east))
    and (cell.x == 0 or has_place(starts, size, cell.step(:west)))

  board.rows_are_in_order(cells, starts, size)
}

proof fn cell_is_read(cells: [u8], map: Board, cell: Cell) {
  require is_map_of(cells, map), is_readable(map, cell)

  spec index = map.starts[cell.line] + cell.x.floor_div(lanes)
  claim 0 <= index < map.solid.size
  claim has_bit(map.filled[index], cell.x.floor_mod(lanes)) == is_filled(map, cell)
  claim has_bit(map.solid[index], cell.x.floor_mod(lanes)) == room_rules.is_solid(cells, cell)

  board.rows_are_in_order(cells, map.starts, map.solid.size)
  own = if cell.x >= 0 {
    cell
  } else {
    Cell { line: cell.line - 1, x: (map.starts[cell.line] - map.starts[cell.line - 1]) * lanes - 1 }
  }

  prove board.has_room(
    cells,
    own.line,
    board.row_end(map.starts, map.solid.size, own.line) - map.starts[own.line],
  )
  prove cell.x >= 0 or not (is_on_map(cells, own) or is_on_map(cells, cell))
}

proof fn board_is_read(cells: [u8], map: Board) {
  require map.shows(cells)
  claim has_walls_of(cells, map)
  claim every cell: Cell {
    is_filled(map, cell) == not rules.is_blank(room_rules.symbol(cells, cell))
  }

  prove every cell: Cell {
    has(map.solid, map.starts, cell) == room_rules.is_solid(cells, cell)
      and is_filled(map, cell) == not rules.is_blank(room_rules.symbol(cells, cell))
  } by {
    unfold has(map.filled, map.starts, cell)
  }
}

// The filled bits of the neighbors on one side of a word's cells.
spec fn neighbors_in(map: Board, patch: Patch, side: Side) -> u64 {
  require patch.is_on(map)

  index = map.starts[patch.line] + patch.word
  match side {
    :north => map.filled.get(map.starts[patch.line - 1] + patch.word) else 0
    :south => map.filled.get(map.starts[patch.line + 1] + patch.word) else 0
    :east => to_east(map.filled.get(index) else 0, map.filled.get(index + 1) else 0)
    :west => to_west(map.filled.get(index - 1) else 0, map.filled.get(index) else 0)
  }
}

spec fn open_bits(map: Board, patch: Patch, side: Side) -> u64 {
  require patch.is_on(map), map.filled.size == map.solid.size

  index = map.starts[patch.line] + patch.word
  map.filled[index] & ~map.solid[index] & ~neighbors_in(map, patch, side)
}

proof fn open_cells_are_found(cells: [u8], map: Board, patch: Patch, side: Side) {
  require is_map_of(cells, map), patch.is_on(map)
  claim every cell: Cell {
    if patch.spans(cell) {
      has_bit(open_bits(map, patch, side), cell.x - patch.word * lanes)
        == is_open(cells, map, cell, side)
    }
  } by {
    cell_is_read(cells, map, cell)
    if is_filled(map, cell) {
      neighbors_have_places(cells, map.starts, map.solid.size, cell)
      cell_is_read(cells, map, cell.step(side))
      prove has_bit(neighbors_in(map, patch, side), cell.x - patch.word * lanes)
          == is_filled(map, cell.step(side)) by {
        cases side
      }
    }
  }
}

spec fn is_exposed(cells: [u8], map: Board, cell: Cell) -> Bool {
  is_open(cells, map, cell, :north)
    or is_open(cells, map, cell, :east)
    or is_open(cells, map, cell, :south)
    or is_open(cells, map, cell, :west)
}

// No ground in this word of a band is next to a blank.
spec fn is_covered_word(map: Board, band: Band, index: Int) -> Bool {
  max(band.stride_above, 1) <= index < min(map.solid.size, map.filled.size - max(band.stride, 1))
    and exposed_bits(
      map.filled[index - band.stride_above],
      map.filled[index - 1],
      map.filled[index],
      map.filled[index + 1],
      map.filled[index + band.stride],
      map.solid[index],
    ) == 0
}

spec fn index_of(map: Board, cell: Cell) -> Int {
  (map.starts.get(cell.line) else 0) + cell.x / lanes
}

proof fn covered_words_are_skipped(cells: [u8], map: Board, band: Band, from: Int, to: Int) {
  require is_map_of(cells, map), board.is_band(band, map.starts)
  require every index in from..to { is_covered_word(map, band, index) }
  claim every cell: Cell {
    if band.first <= cell.line < band.end and from <= index_of(map, cell) < to {
      not is_exposed(cells, map, cell)
    }
  } by {
    neighbors_have_places(cells, map.starts, map.solid.size, cell)
    prove is_covered_word(map, band, index_of(map, cell))
    cell_is_read(cells, map, cell)
    cell_is_read(cells, map, cell.step(:north))
    cell_is_read(cells, map, cell.step(:east))
    cell_is_read(cells, map, cell.step(:west))
    index = index_of(map, cell)
    prove not has_bit(
      exposed_bits(
        map.filled[index - band.stride_above],
        map.filled[index - 1],
        map.filled[index],
        map.filled[index + 1],
        map.filled[index + band.stride],
        map.solid[index],
      ),
      cell.x % lanes,
    )
  }
}

// A word of a band is in the row that dividing by its stride gives, and in no other.
proof fn word_is_in_row(cells: [u8], map: Board, band: Band, index: Int, patch: Patch) {
  require map.has_rows_for(cells), board.is_band(band, map.starts), band.stride > 0

  spec start = map.starts[band.first]

  require start <= index < map.starts[band.end]
  require patch.line == band.first + (index - start) / band.stride,
    patch.word == (index - start) % band.stride

  claim patch.is_on(map)
  claim every cell: Cell {
    if is_on_map(cells, cell) and index_of(map, cell) == index { patch.spans(cell) }
  } by {
    neighbors_have_places(cells, map.starts, map.solid.size, cell)
  }

  board.row_of_band(band, map.starts, band.end)
  prove patch.line < band.end
  board.row_of_band(band, map.starts, patch.line)
  board.rows_are_in_order(cells, map.starts, map.solid.size)
}

spec fn are_on(patches: [Patch], map: Board) -> Bool {
  every patch in patches { patch.is_on(map) }
}

// The words on all four sides of a patch can be read.
proof fn patch_has_margin(cells: [u8], map: Board, patch: Patch) {
  require map.has_rows_for(cells), patch.is_on(map)
  claim map.starts[patch.line] > 0
  claim map.starts[patch.line - 1] < map.starts[patch.line] < map.starts[patch.line + 1]
  claim map.starts[patch.line + 1] + patch.word < map.solid.size

  board.rows_are_in_order(cells, map.starts, map.solid.size)
}
