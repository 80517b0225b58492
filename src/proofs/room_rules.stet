// What follows from the definitions of a room and the outside.
part of room_rules

pub spec fn opposite(side: Side) -> Side {
  match side {
    :north => :south
    :east => :west
    :south => :north
    :west => :east
  }
}

proof fn reaches_outside(cells: [u8], cell: Cell, steps: Steps) {
  require is_outside_within(cells, cell, steps.count)
  claim is_outside(cells, cell)
}

pub proof fn outside_is_void(cells: [u8], cell: Cell) {
  claim if is_outside(cells, cell) { is_void(cells, cell) }
  claim is_on_map(cells, cell) or is_outside(cells, cell)
}

pub proof fn outside_spreads(cells: [u8], cell: Cell, side: Side) {
  require is_void(cells, cell), is_outside(cells, cell.step(side))
  claim is_outside(cells, cell)

  unfold is_outside(cells, cell.step(side))
  prove every steps: Steps {
    if is_outside_within(cells, cell.step(side), steps.count) { is_outside(cells, cell) }
  } by {
    more = max(steps.count, 0)
    if steps.count < 0 {
      unfold is_outside_within(cells, cell.step(side), steps.count)
      unfold is_outside_within(cells, cell.step(side), 0)
    }

    prove is_outside_within(cells, cell.step(side), more)
    unfold is_outside_within(cells, cell, more + 1)
    reaches_outside(cells, cell, Steps { count: more + 1 })
  }
}

// No part of a set of cells is outside, if they're all on the map and no void cell leads out of it.
pub proof fn closed_set_isnt_outside(cells: [u8], is_in: fn(Cell) -> Bool, cell: Cell) {
  require is_closed_in(cells, is_in), is_in(cell)
  claim not is_outside(cells, cell)

  prove every steps: Steps { not is_outside_within(cells, cell, steps.count) } by {
    stays_closed_in(cells, is_in, cell, steps.count)
  }
}

pub spec fn is_closed_in(cells: [u8], is_in: fn(Cell) -> Bool) -> Bool {
  (every cell: Cell {
    if is_in(cell) { is_on_map(cells, cell) }
  })
    and every cell: Cell, side: Side {
      if is_in(cell) and is_void(cells, cell) { is_in(cell.step(side)) }
    }
}

proof fn stays_closed_in(cells: [u8], is_in: fn(Cell) -> Bool, cell: Cell, steps: Int) {
  require is_closed_in(cells, is_in), is_in(cell)
  decreases max(steps, 0)
  claim not is_outside_within(cells, cell, steps)

  if steps > 0 and is_void(cells, cell) {
    prove every side: Side { not is_outside_within(cells, cell.step(side), steps - 1) } by {
      stays_closed_in(cells, is_in, cell.step(side), steps - 1)
    }
  }
}

pub proof fn comment_is_outside(cells: [u8], cell: Cell) {
  require rules.is_comment(cells, cell.line)
  decreases max(cell.x + 1, 0)
  claim is_outside(cells, cell)

  if cell.x >= 0 {
    comment_is_outside(cells, cell.step(:west))
    outside_spreads(cells, cell, :west)
  }
}

proof fn reaches_room(cells: [u8], from: Cell, to: Cell, steps: Steps) {
  require share_room_within(cells, from, to, steps.count)
  claim share_room(cells, from, to)
}

pub proof fn shares_own_room(cells: [u8], cell: Cell) {
  require is_indoors(cells, cell)
  claim share_room(cells, cell, cell)
}

pub proof fn room_spreads(cells: [u8], from: Cell, cell: Cell, side: Side) {
  require is_indoors(cells, cell), share_room(cells, from, cell.step(side))
  claim share_room(cells, from, cell)

  unfold share_room(cells, from, cell.step(side))
  prove every steps: Steps {
    if share_room_within(cells, from, cell.step(side), steps.count) {
      share_room(cells, from, cell)
    }
  } by {
    more = max(steps.count, 0)
    if steps.count < 0 {
      unfold share_room_within(cells, from, cell.step(side), steps.count)
      unfold share_room_within(cells, from, cell.step(side), 0)
    }

    prove share_room_within(cells, from, cell.step(side), more)
    unfold share_room_within(cells, from, cell, more + 1)
    reaches_room(cells, from, cell, Steps { count: more + 1 })
  }
}

// Two cells that are indoors, and next to each other, agree on this.
pub spec fn is_same_in_rooms(cells: [u8], holds: fn(Cell) -> Bool) -> Bool {
  every cell: Cell, side: Side {
    if holds(cell) and is_indoors(cells, cell) and is_indoors(cells, cell.step(side)) {
      holds(cell.step(side))
    }
  }
}

pub proof fn holds_in_whole_room(cells: [u8], holds: fn(Cell) -> Bool, from: Cell, to: Cell) {
  require is_same_in_rooms(cells, holds), share_room(cells, from, to)
  claim holds(from) == holds(to) and is_indoors(cells, from) and is_indoors(cells, to)

  prove every steps: Steps {
    if share_room_within(cells, from, to, steps.count) {
      holds(from) == holds(to) and is_indoors(cells, from) and is_indoors(cells, to)
    }
  } by {
    holds_along_walk(cells, holds, from, to, steps.count)
  }
}

proof fn holds_along_walk(cells: [u8], holds: fn(Cell) -> Bool, from: Cell, to: Cell, steps: Int) {
  require is_same_in_rooms(cells, holds), share_room_within(cells, from, to, steps)
  decreases max(steps, 0)
  claim holds(from) == holds(to) and is_indoors(cells, from) and is_indoors(cells, to)

  if to == from { return }
  prove every side: Side {
    if share_room_within(cells, from, to.step(side), steps - 1) {
      holds(from) == holds(to) and is_indoors(cells, from)
    }
  } by {
    holds_along_walk(cells, holds, from, to.step(side), steps - 1)
    prove to.step(side).step(opposite(side)) == to
  }
}

pub proof fn room_is_indoors(cells: [u8], from: Cell, to: Cell) {
  require share_room(cells, from, to)
  claim is_indoors(cells, from) and is_indoors(cells, to)

  holds_in_whole_room(cells, _ => true, from, to)
}

// Two cells that share a room with a third share it with each other.
pub proof fn room_is_shared(cells: [u8], third: Cell, from: Cell, to: Cell) {
  require share_room(cells, third, from), share_room(cells, third, to)
  claim share_room(cells, from, to)

  prove every cell: Cell, side: Side {
    if share_room(cells, from, cell) and is_indoors(cells, cell.step(side)) {
      share_room(cells, from, cell.step(side))
    }
  } by {
    room_spreads(cells, from, cell.step(side), opposite(side))
  }

  holds_in_whole_room(cells, cell => share_room(cells, from, cell), third, from)
}

proof fn has_escaped(cells: [u8], cell: Cell, steps: Steps) {
  require escapes(cells, [], cell, steps.count)
  claim can_escape(cells, [], cell)
}

proof fn neighbor_escapes(cells: [u8], cell: Cell, side: Side) {
  require not is_solid(cells, cell), can_escape(cells, [], cell.step(side))
  claim can_escape(cells, [], cell)

  unfold can_escape(cells, [], cell.step(side))
  prove every steps: Steps {
    if escapes(cells, [], cell.step(side), steps.count) { can_escape(cells, [], cell) }
  } by {
    more = max(steps.count, 0)
    if steps.count < 0 {
      unfold escapes(cells, [], cell.step(side), steps.count)
      unfold escapes(cells, [], cell.step(side), 0)
    }

    prove escapes(cells, [], cell.step(side), more)
    unfold escapes(cells, [], cell, more + 1)
    has_escaped(cells, cell, Steps { count: more + 1 })
  }
}

proof fn outside_escapes(cells: [u8], cell: Cell) {
  require is_outside(cells, cell)
  claim can_escape(cells, [], cell)

  prove every other: Cell, side: Side {
    if is_void(cells, other) and can_escape(cells, [], other.step(side)) {
      can_escape(cells, [], other)
    }
  } by {
    neighbor_escapes(cells, other, side)
  }

  if not can_escape(cells, [], cell) {
    closed_set_isnt_outside(cells, other => not can_escape(cells, [], other), cell)
  }
}

proof fn whole_room_escapes(cells: [u8], from: Cell, to: Cell) {
  require share_room(cells, from, to), can_escape(cells, [], to)
  claim can_escape(cells, [], from)

  prove every cell: Cell, side: Side {
    if can_escape(cells, [], cell) and is_indoors(cells, cell.step(side)) {
      can_escape(cells, [], cell.step(side))
    }
  } by {
    neighbor_escapes(cells, cell.step(side), opposite(side))
  }

  holds_in_whole_room(cells, cell => can_escape(cells, [], cell), from, to)
}

proof fn room_is_sealed(cells: [u8], leaks: [Leak], dot: Cell, cell: Cell, steps: Int) {
  require has_every_gap(cells, leaks), symbol(cells, dot) == '.', share_room(cells, dot, cell)
  decreases max(steps, 0)
  claim not escapes(cells, leaks, cell, steps)

  room_is_indoors(cells, dot, cell)
  if steps <= 0 { return }
  prove every side: Side {
    is_reported(leaks, cell, side) or not escapes(cells, leaks, cell.step(side), steps - 1)
  } by {
    if is_indoors(cells, cell.step(side)) {
      room_spreads(cells, dot, cell.step(side), opposite(side))
      room_is_sealed(cells, leaks, dot, cell.step(side), steps - 1)
    }
  }
}
