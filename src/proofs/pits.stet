// The terms and lemmas that show that a blank is filled only if it's closed in.
part of leaks

// Nothing leads out of a blank that has been filled.
spec fn has_closed_pits(cells: [u8], map: Board) -> Bool {
  opaque

  every cell: Cell, side: Side {
    if is_filled(map, cell) and is_void(cells, cell) { is_filled(map, cell.step(side)) }
  }
}

spec fn are_outside(cells: [u8], map: Board, marked: [u64]) -> Bool {
  marked.size == map.solid.size and every cell: Cell {
    if has(marked, map.starts, cell) { is_outside(cells, cell) }
  }
}

spec fn is_filling(cells: [u8], map: Board, marked: [u64]) -> Bool {
  is_map_of(cells, map) and has_closed_pits(cells, map) and are_outside(cells, map, marked)
}

spec fn is_settled(cells: [u8], map: Board, cell: Cell) -> Bool {
  is_filled(map, cell) or is_outside(cells, cell)
}

spec fn has_grown(before: Board, after: Board) -> Bool {
  every cell: Cell {
    if is_filled(before, cell) { is_filled(after, cell) }
  }
}

spec fn Patch.is_one_cell(self) -> Bool { @bits != 0 and masks.clear_first_set_bit(@bits) == 0 }
spec fn Patch.start(self) -> Cell { @cell(masks.first_set_bit(@bits)) }

proof fn patch_has_one_cell(patch: Patch) {
  require patch.is_one_cell()
  claim every cell: Cell { patch.has(cell) == (cell == patch.start()) }
}

spec fn are_flipped(words: [u64], flipped: [u64]) -> Bool {
  flipped.size == words.size and every index in 0..words.size { flipped[index] == ~words[index] }
}

proof fn flipped_words_are_read(words: [u64], flipped: [u64], starts: [Size]) {
  require are_flipped(words, flipped)
  claim every cell: Cell {
    has(flipped, starts, cell)
      == (has_place(starts, words.size, cell) and not has(words, starts, cell))
  }
}

proof fn flipped_word_is_written(words: [u64], flipped: [u64], index: Int, bits: u64) {
  require are_flipped(words, flipped), 0 <= index < words.size
  claim are_flipped(
    words.with_item_at(index, words[index] | bits),
    flipped.with_item_at(index, flipped[index] & ~bits),
  )
}

spec fn flood_of_blanks(cells: [u8], map: Board, start: Patch) -> Flood {
  Flood {
    cells,
    starts: map.starts,
    terrain: :void,
    start: start.start(),
    open: map.filled.map(word => ~word),
  }
}

// A patch of blanks is outside if it has a cell that's marked or off the map, or is at the left
// edge.
proof fn patch_is_at_edge(cells: [u8], map: Board, marked: [u64], patch: Patch, on_map: u64) {
  require are_outside(cells, map, marked), patch.is_in(map.starts, marked.size), patch.bits != 0
  require every cell: Cell {
    if patch.has(cell) { is_void(cells, cell) }
  }

  require every cell: Cell {
    if patch.spans(cell) { patch.with_bits(on_map).has(cell) == is_on_map(cells, cell) }
  }

  spec known = patch.bits & (word_at(marked, map.starts, patch) | ~on_map)
  claim if known != 0 or patch.start().x == 0 {
    any cell: Cell { patch.has(cell) and is_outside(cells, cell) }
  } else {
    every cell: Cell {
      if patch.has(cell) { is_on_map(cells, cell) and cell.x > 0 }
    }
  }

  word_is_read(marked, map.starts, patch)
  if known != 0 {
    cell = patch.with_bits(known).start()
    room_rules.outside_is_void(cells, cell)
    prove patch.has(cell) and is_outside(cells, cell)
  } else if patch.start().x == 0 {
    room_rules.outside_is_void(cells, patch.start().step(:west))
    room_rules.outside_spreads(cells, patch.start(), :west)
  }
}

proof fn pit_is_closed(cells: [u8], before: Board, after: Board, flood: Flood, open: [u64]) {
  require is_map_of(cells, before), has_closed_pits(cells, before), flood.is_at(open, [])
  require flood.starts == before.starts,
    after.starts == before.starts,
    after.filled.size == before.filled.size
  require are_flipped(before.filled, flood.open), are_flipped(after.filled, open)
  require every cell: Cell {
    is_filled(after, cell) == (is_filled(before, cell) or flood.took(open, cell))
  }

  require every cell: Cell {
    if flood.took(open, cell) { is_on_map(cells, cell) and cell.x > 0 }
  }

  claim has_closed_pits(cells, after)

  flipped_words_are_read(after.filled, open, after.starts)
  prove every cell: Cell, side: Side {
    if flood.took(open, cell) { is_filled(after, cell.step(side)) }
  } by {
    neighbors_have_places(cells, before.starts, before.solid.size, cell)
  }
}
