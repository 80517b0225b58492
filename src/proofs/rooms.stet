// The terms and lemmas that show that each leaking room is traced whole, with all its gaps.
part of leaks

// With labels erased and pits filled, any blank that's next to ground is outside.
spec fn is_traceable(cells: [u8], map: Board) -> Bool {
  is_map_of(cells, map) and has_rooms_as_ground(cells, map)
}

spec fn has_rooms_as_ground(cells: [u8], map: Board) -> Bool {
  opaque

  (every cell: Cell {
    if is_filled(map, cell) { not is_outside(cells, cell) }
  })
    and every cell: Cell, side: Side {
      if is_open(cells, map, cell, side) { is_outside(cells, cell.step(side)) }
    }
}

proof fn pits_are_filled(cells: [u8], map: Board, suspects: [Patch]) {
  require is_map_of(cells, map), has_closed_pits(cells, map), are_suspects_for(cells, suspects)
  require every cell: Cell, side: Side {
    if covers(suspects, cell) { is_settled(cells, map, cell.step(side)) }
  }

  claim has_rooms_as_ground(cells, map)
  claim every cell: Cell {
    if is_exposed(cells, map, cell) { covers(suspects, cell) }
  }

  prove every cell: Cell {
    if is_filled(map, cell) { not is_outside(cells, cell) }
  } by {
    room_rules.closed_set_isnt_outside(cells, other => is_filled(map, other), cell)
  }
}

spec fn is_traced(cells: [u8], map: Board, marked: [u64], cell: Cell) -> Bool {
  is_ground(cells, map, cell) and has(marked, map.starts, cell)
}

spec fn has_whole_rooms(cells: [u8], map: Board, marked: [u64]) -> Bool {
  opaque

  every cell: Cell, side: Side {
    if is_traced(cells, map, marked, cell) and is_ground(cells, map, cell.step(side)) {
      has(marked, map.starts, cell.step(side))
    }
  }
}

spec fn is_untraced_ground(map: Board, marked: [u64], open: [u64]) -> Bool {
  map.filled.size == open.size
    and map.solid.size == open.size
    and marked.size == open.size
    and every index in 0..open.size {
      open[index] == (map.filled[index] & ~map.solid[index] & ~marked[index])
    }
}

spec fn flood_of_room(cells: [u8], map: Board, marked: [u64], start: Patch) -> Flood {
  open = range_list(0, marked.size).map(index => {
    (map.filled.get(index) else 0) & ~(map.solid.get(index) else 0) & ~(marked.get(index) else 0)
  })

  Flood { cells, starts: map.starts, terrain: :room, start: start.start(), open }
}

proof fn untraced_ground_is_read(cells: [u8], map: Board, marked: [u64], open: [u64]) {
  require is_traceable(cells, map), is_untraced_ground(map, marked, open)
  claim every cell: Cell {
    has(open, map.starts, cell)
      == (is_ground(cells, map, cell) and not has(marked, map.starts, cell))
  }

  claim every cell: Cell {
    if is_ground(cells, map, cell) { room_rules.is_indoors(cells, cell) }
  }
}

proof fn untraced_word_is_written(map: Board, marked: [u64], open: [u64], index: Int, bits: u64) {
  require is_untraced_ground(map, marked, open), 0 <= index < open.size
  claim is_untraced_ground(
    map,
    marked.with_item_at(index, marked[index] | bits),
    open.with_item_at(index, open[index] & ~bits),
  )
}

// The bit before a row's first is padding, so a room can't run on into the row above.
proof fn room_stops_at_left_edge(
  cells: [u8],
  map: Board,
  marked: [u64],
  open: [u64],
  patch: Patch,
) {
  require is_map_of(cells, map), is_untraced_ground(map, marked, open), patch.is_on(map)
  claim patch.word > 0 or (patch.before().bits & word_at(open, map.starts, patch.before())) == 0

  cell_is_read(cells, map, Cell { line: patch.line, x: -1 })
  prove not has_bit(open[map.starts[patch.line] - 1], 63)
}

spec fn is_dot(cells: [u8], cell: Cell) -> Bool { room_rules.symbol(cells, cell) == '.' }

// A cell of a room isn't in a comment, so it's a dot if it's typed as one.
proof fn dot_is_typed(cells: [u8], cell: Cell) {
  require room_rules.is_indoors(cells, cell)
  claim is_dot(cells, cell) == (cells.get(rules.line_start(cells, cell.line) + cell.x) == '.')

  if rules.is_comment(cells, cell.line) { room_rules.comment_is_outside(cells, cell) }
}

// The cell that's some steps further along a gap on this side.
spec fn along(cell: Cell, side: Side, steps: Int) -> Cell {
  if side is :north | :south {
    Cell { line: cell.line, x: cell.x + steps }
  } else {
    Cell { line: cell.line + steps, x: cell.x }
  }
}

spec fn forward(side: Side) -> Side {
  if side is :north | :south { :east } else { :south }
}

// The gap is open all along, and no further.
spec fn is_run(cells: [u8], map: Board, gap: Gap) -> Bool {
  gap.width >= 1
    and (every cell: Cell {
      if room_rules.is_in_gap(gap, cell) { is_open(cells, map, cell, gap.side) }
    })
    and not is_open(cells, map, along(cell_at(gap.start), gap.side, gap.width), gap.side)
}

spec fn are_runs_of(cells: [u8], map: Board, room: Cell, gaps: [Gap]) -> Bool {
  every gap in gaps {
    is_run(cells, map, gap) and share_room(cells, room, cell_at(gap.start))
  }
}

spec fn needs_gap(cells: [u8], map: Board, cell: Cell, side: Side) -> Bool {
  is_open(cells, map, cell, side) and not is_open(cells, map, along(cell, side, -1), side)
}

spec fn starts_gap(gaps: [Gap], cell: Cell, side: Side) -> Bool {
  any gap in gaps { gap.side == side and cell_at(gap.start) == cell }
}

proof fn one_more_gap(gaps: [Gap], gap: Gap) {
  claim every cell: Cell, side: Side {
    starts_gap(gaps + [gap], cell, side)
      == (starts_gap(gaps, cell, side) or (gap.side == side and cell_at(gap.start) == cell))
  }
}

proof fn run_is_in_room(cells: [u8], map: Board, room: Cell, gap: Gap, steps: Int) {
  require is_traceable(cells, map),
    is_run(cells, map, gap),
    share_room(cells, room, cell_at(gap.start))
  require 0 <= steps < gap.width
  decreases steps

  spec cell = along(cell_at(gap.start), gap.side, steps)
  claim share_room(cells, room, cell) and is_outside(cells, cell.step(gap.side))

  if steps > 0 {
    run_is_in_room(cells, map, room, gap, steps - 1)
    room_rules.room_spreads(cells, room, cell, room_rules.opposite(forward(gap.side)))
  }
}

proof fn run_is_real(cells: [u8], map: Board, room: Cell, gap: Gap) {
  require is_traceable(cells, map),
    is_run(cells, map, gap),
    share_room(cells, room, cell_at(gap.start))
  claim room_rules.is_real_gap(cells, room, gap)

  start = cell_at(gap.start)
  prove every cell: Cell {
    if room_rules.is_in_gap(gap, cell) {
      share_room(cells, room, cell) and is_outside(cells, cell.step(gap.side))
    }
  } by {
    run_is_in_room(cells, map, room, gap, cell.x - start.x + cell.line - start.line)
  }
}

// All the ground next to what the flood took is taken too, and each run of it has a gap.
spec fn Flood.has_gaps(self, map: Board, open: [u64], gaps: [Gap]) -> Bool {
  every cell: Cell, side: Side {
    if @took(open, cell) and needs_gap(@cells, map, cell, side) { starts_gap(gaps, cell, side) }
  }
}

spec fn Flood.is_whole_room(self, map: Board, open: [u64]) -> Bool {
  every cell: Cell, side: Side {
    if @took(open, cell) and is_ground(@cells, map, cell.step(side)) {
      @took(open, cell.step(side))
    }
  }
}

proof fn opening_is_in_gap(
  flood: Flood,
  map: Board,
  open: [u64],
  gaps: [Gap],
  cell: Cell,
  side: Side,
) {
  require is_map_of(flood.cells, map),
    flood.is_whole_room(map, open),
    flood.has_gaps(map, open, gaps)
  require every gap in gaps { is_run(flood.cells, map, gap) }
  require flood.took(open, cell), is_open(flood.cells, map, cell, side)
  decreases max(cell.line + cell.x, 0)
  claim room_rules.has_gap_at(gaps, cell, side)

  before = along(cell, side, -1)
  if is_open(flood.cells, map, before, side) {
    opening_is_in_gap(flood, map, open, gaps, before, side)
  }
}

// The flood has ended, and `marked` is `before` plus what it took.
spec fn Flood.has_traced(self, map: Board, open: [u64], before: [u64], marked: [u64]) -> Bool {
  @starts == map.starts
    and is_traceable(@cells, map)
    and has_whole_rooms(@cells, map, before)
    and @is_at(open, [])
    and is_untraced_ground(map, before, @open)
    and is_untraced_ground(map, marked, open)
    and every cell: Cell {
      has(marked, @starts, cell) == (has(before, @starts, cell) or @took(open, cell))
    }
}

proof fn room_is_traced(flood: Flood, map: Board, open: [u64], before: [u64], marked: [u64]) {
  require flood.has_traced(map, open, before, marked)
  claim flood.is_whole_room(map, open) and has_whole_rooms(flood.cells, map, marked)
  claim not has(open, map.starts, flood.start)
  claim every cell: Cell {
    flood.took(open, cell)
      == (is_traced(flood.cells, map, marked, cell) and not has(before, map.starts, cell))
  }

  flood_is_over(flood, open)
  untraced_ground_is_read(flood.cells, map, before, flood.open)
  unfold has_whole_rooms(flood.cells, map, before)
  prove every cell: Cell, side: Side {
    if flood.took(open, cell) and is_ground(flood.cells, map, cell.step(side)) {
      flood.took(open, cell.step(side))
    }
  } by {
    prove cell.step(side).step(room_rules.opposite(side)) == cell
  }
}

proof fn room_has_no_other_cell(flood: Flood, map: Board, open: [u64], dot: Cell, cell: Cell) {
  require is_traceable(flood.cells, map), flood.is_whole_room(map, open)
  require every other: Cell {
    if flood.took(open, other) { is_ground(flood.cells, map, other) }
  }

  require flood.took(open, cell), share_room(flood.cells, dot, cell)
  claim flood.took(open, dot)

  room_rules.holds_in_whole_room(flood.cells, other => flood.took(open, other), dot, cell)
}

proof fn leak_is_real(cells: [u8], map: Board, start: Cell, leak: Leak) {
  spec room = cell_at(leak.room)

  require is_traceable(cells, map), are_runs_of(cells, map, start, leak.gaps), leak.gaps.size > 0
  require is_dot(cells, room), share_room(cells, start, room)

  claim room_rules.is_real_leak(cells, leak)

  prove every gap in leak.gaps { room_rules.is_real_gap(cells, room, gap) } by {
    room_rules.room_is_shared(cells, start, room, cell_at(gap.start))
    run_is_real(cells, map, room, gap)
  }
}

spec fn has_no_dot(cells: [u8], cell: Cell) -> Bool {
  opaque

  every dot: Cell {
    if is_dot(cells, dot) { not share_room(cells, dot, cell) }
  }
}

// Each opening of the traced ground is reported, unless its area isn't a room.
spec fn are_all_reported(cells: [u8], map: Board, marked: [u64], leaks: [Leak]) -> Bool {
  every cell: Cell, side: Side {
    if has(marked, map.starts, cell) and is_open(cells, map, cell, side) {
      has_no_dot(cells, cell) or room_rules.is_reported(leaks, cell, side)
    }
  }
}

proof fn no_gap_is_missed(cells: [u8], map: Board, marked: [u64], leaks: [Leak]) {
  require is_traceable(cells, map), are_all_reported(cells, map, marked, leaks)
  require every cell: Cell {
    if is_exposed(cells, map, cell) { has(marked, map.starts, cell) }
  }

  claim room_rules.has_every_gap(cells, leaks)

  prove every dot: Cell, cell: Cell, side: Side {
    if is_dot(cells, dot) and share_room(cells, dot, cell) and is_outside(cells, cell.step(side)) {
      room_rules.is_reported(leaks, cell, side)
    }
  } by {
    room_rules.holds_in_whole_room(cells, other => is_ground(cells, map, other), dot, cell)
  }
}
