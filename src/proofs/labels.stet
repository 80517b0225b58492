// The terms and lemmas that show that just the labels are erased.
part of leaks

spec fn label_start(cells: [u8], cell: Cell) -> Cell {
  Cell { line: cell.line, x: room_rules.word_start(cells, cell.line, cell.x) }
}

// Only labels have been erased, and each is either all there or all gone.
spec fn has_whole_labels(cells: [u8], map: Board) -> Bool {
  every cell: Cell {
    if is_label(cells, cell) {
      is_filled(map, cell) == is_filled(map, label_start(cells, cell))
    } else {
      is_filled(map, cell) == not rules.is_blank(room_rules.symbol(cells, cell))
    }
  }
}

// Any ground that's next to a blank is a suspect, unless it's going to be erased.
spec fn are_all_suspected(cells: [u8], map: Board, suspects: [Patch]) -> Bool {
  opaque

  every cell: Cell {
    if is_exposed(cells, map, cell) and not is_label(cells, cell) { covers(suspects, cell) }
  }
}

proof fn word_has_things(cells: [u8], line: Int, x: Int) {
  decreases max(x, 0)

  spec start = room_rules.word_start(cells, line, x)
  claim start <= x and not room_rules.is_thing(cells, line, start - 1)
  claim every other in start..x { room_rules.is_thing(cells, line, other) }

  if room_rules.is_thing(cells, line, x - 1) { word_has_things(cells, line, x - 1) }
}

proof fn word_ends_at(cells: [u8], line: Int, x: Int, end: Int) {
  require x <= end, not room_rules.is_thing(cells, line, end)
  require every other in x..end { room_rules.is_thing(cells, line, other) }
  decreases end - x
  claim room_rules.word_end(cells, line, x) == end

  if x < end { word_ends_at(cells, line, x + 1, end) }
}

proof fn label_has_start(cells: [u8], cell: Cell) {
  require is_label(cells, cell)

  spec start = label_start(cells, cell)
  claim is_label(cells, start) and label_start(cells, start) == start
  claim rules.is_blank(room_rules.symbol(cells, start.step(:west)))

  word_has_things(cells, cell.line, cell.x)
}

// Beside a label there's only more of it, or a blank.
proof fn label_has_no_floor_beside_it(cells: [u8], cell: Cell, side: Side) {
  require is_label(cells, cell), side is :east | :west

  spec next = cell.step(side)
  claim rules.is_blank(room_rules.symbol(cells, next))
    or (is_label(cells, next) and label_start(cells, next) == label_start(cells, cell))
}

// A word that starts after a blank is a label, unless something follows it.
proof fn word_is_measured(cells: [u8], map: Board, start: Cell, end: Int) {
  spec typed_at = rules.line_start(cells, start.line)

  require has_whole_labels(cells, map), is_open(cells, map, start, :west)
  require 0 <= typed_at + start.x <= cells.size,
    end == cells.skip(typed_at + start.x, things) - typed_at

  spec is_erased = not is_filled(map, Cell { line: start.line, x: end })
  claim 0 <= start.x <= end <= rules.width(cells, start.line)
  claim every cell: Cell {
    (is_label(cells, cell) and label_start(cells, cell) == start)
      == (is_erased and cell.line == start.line and start.x <= cell.x < end)
  } by {
    word_has_things(cells, cell.line, cell.x)
    if cell.line == start.line and start.x <= cell.x < end {
      word_ends_at(cells, cell.line, cell.x, end)
    }
  }

  if is_label(cells, start.step(:west)) {
    label_has_no_floor_beside_it(cells, start.step(:west), :east)
  }

  rules.line_ends_at_newline(cells, start.line)
}

proof fn covered_ground_is_suspected(
  cells: [u8],
  before: Board,
  after: Board,
  patch: Patch,
  suspects: [Patch],
  more: [Patch],
) {
  require every cell: Cell {
    is_filled(after, cell) == (is_filled(before, cell) and not patch.has(cell))
  }

  require every cell: Cell {
    if is_filled(before, cell) { not rules.is_blank(room_rules.symbol(cells, cell)) }
  }

  require every cell: Cell {
    if patch.has(cell) { is_label(cells, cell) }
  }

  require are_all_suspected(cells, before, suspects), suspects.is_prefix_of(more)
  require every cell: Cell {
    if is_ground(cells, after, cell)
        and (patch.has(cell.step(:north)) or patch.has(cell.step(:south))) {
      covers(more, cell)
    }
  }

  claim are_all_suspected(cells, after, more)

  prove every cell: Cell {
    if is_exposed(cells, after, cell) and not is_label(cells, cell) { covers(more, cell) }
  } by {
    if patch.has(cell.step(:east)) { label_has_no_floor_beside_it(cells, cell.step(:east), :west) }
    if patch.has(cell.step(:west)) { label_has_no_floor_beside_it(cells, cell.step(:west), :east) }
  }
}

// No blank has been filled yet.
spec fn has_no_pits(cells: [u8], map: Board) -> Bool {
  every cell: Cell {
    if is_filled(map, cell) { not rules.is_blank(room_rules.symbol(cells, cell)) }
  }
}

// The labels are gone, and the floor that's next to a blank or a label is all suspected.
spec fn are_suspects_for(cells: [u8], suspects: [Patch]) -> Bool {
  opaque

  every cell: Cell, side: Side {
    if not is_void(cells, cell)
        and not room_rules.is_solid(cells, cell)
        and is_void(cells, cell.step(side)) {
      covers(suspects, cell)
    }
  }
}
