// What the claims mean by a room, the outside and a gap. As with src/rules.stet, none of this is
// compiled, and it calls none of the program's code.
import ./leaks { Gap, Leak, Place, Side }
import ./rules

part proofs/room_rules

// A place on the map or off it. `x` counts from 0.
pub spec data Cell { line: Int, x: Int }
pub spec data Steps { count: Int }

pub spec fn cell_at(place: Place) -> Cell { Cell { line: place.line, x: place.column - 1 } }

pub spec fn Cell.step(self, side: Side) -> Cell {
  match side {
    :north => Cell { line: @line - 1, x: @x }
    :east => Cell { line: @line, x: @x + 1 }
    :south => Cell { line: @line + 1, x: @x }
    :west => Cell { line: @line, x: @x - 1 }
  }
}

pub spec fn symbol(cells: [u8], cell: Cell) -> u8 { rules.symbol_at(cells, cell.line, cell.x) }
pub spec fn is_solid(cells: [u8], cell: Cell) -> Bool { rules.is_solid(symbol(cells, cell)) }
pub spec fn is_on_map(cells: [u8], cell: Cell) -> Bool { rules.is_on_map(cells, cell.line, cell.x) }

pub spec fn has_wall(cells: [u8]) -> Bool {
  any cell: Cell { rules.is_wall(symbol(cells, cell)) }
}

pub spec fn has_floor(cells: [u8]) -> Bool {
  any cell: Cell { symbol(cells, cell) == '.' }
}

pub spec fn is_thing(cells: [u8], line: Int, x: Int) -> Bool {
  usual = rules.symbol_at(cells, line, x)
  not rules.is_solid(usual) and not rules.is_blank(usual) and usual != '.'
}

// Where the run of things around `x` starts and ends.
pub spec fn word_start(cells: [u8], line: Int, x: Int) -> Int {
  opaque

  decreases max(x, 0)

  if is_thing(cells, line, x - 1) { word_start(cells, line, x - 1) } else { x }
}

pub spec fn word_end(cells: [u8], line: Int, x: Int) -> Int {
  opaque

  decreases max(rules.width(cells, line) - x, 0)

  if is_thing(cells, line, x) { word_end(cells, line, x + 1) } else { x }
}

// A label is a run of things that has a blank at each end.
pub spec fn is_label(cells: [u8], cell: Cell) -> Bool {
  is_thing(cells, cell.line, cell.x)
    and rules.is_blank(rules.symbol_at(cells, cell.line, word_start(cells, cell.line, cell.x) - 1))
    and rules.is_blank(rules.symbol_at(cells, cell.line, word_end(cells, cell.line, cell.x)))
}

pub spec fn is_void(cells: [u8], cell: Cell) -> Bool {
  rules.is_blank(symbol(cells, cell)) or is_label(cells, cell)
}

// The outside is what can be reached from beyond the map's edge, through blanks and labels.
pub spec fn is_outside(cells: [u8], cell: Cell) -> Bool {
  opaque

  any steps: Steps { is_outside_within(cells, cell, steps.count) }
}

spec fn is_outside_within(cells: [u8], cell: Cell, steps: Int) -> Bool {
  opaque

  decreases max(steps, 0)

  if not is_on_map(cells, cell) { return true }
  steps > 0
    and is_void(cells, cell)
    and any side: Side { is_outside_within(cells, cell.step(side), steps - 1) }
}

pub spec fn is_indoors(cells: [u8], cell: Cell) -> Bool {
  not is_solid(cells, cell) and not is_outside(cells, cell)
}

// One can walk between these, without crossing a wall or a door, or going outside.
pub spec fn share_room(cells: [u8], from: Cell, to: Cell) -> Bool {
  opaque

  any steps: Steps { share_room_within(cells, from, to, steps.count) }
}

spec fn share_room_within(cells: [u8], from: Cell, to: Cell, steps: Int) -> Bool {
  opaque

  decreases max(steps, 0)

  is_indoors(cells, to)
    and (to == from
      or (steps > 0
        and any side: Side { share_room_within(cells, from, to.step(side), steps - 1) }))
}

// A gap runs east from its start if it's open to the north or the south, and otherwise south.
pub spec fn is_in_gap(gap: Gap, cell: Cell) -> Bool {
  start = cell_at(gap.start)
  if gap.side is :north | :south {
    cell.line == start.line and start.x <= cell.x < start.x + gap.width
  } else {
    cell.x == start.x and start.line <= cell.line < start.line + gap.width
  }
}

// Each cell of the gap is in the room, and has the outside on the side that's named.
pub spec fn is_real_gap(cells: [u8], room: Cell, gap: Gap) -> Bool {
  gap.width >= 1 and every cell: Cell {
    if is_in_gap(gap, cell) {
      share_room(cells, room, cell) and is_outside(cells, cell.step(gap.side))
    }
  }
}

pub spec fn is_real_leak(cells: [u8], leak: Leak) -> Bool {
  opaque

  symbol(cells, cell_at(leak.room)) == '.'
    and leak.gaps.size > 0
    and every gap in leak.gaps { is_real_gap(cells, cell_at(leak.room), gap) }
}

pub spec fn has_gap_at(gaps: [Gap], cell: Cell, side: Side) -> Bool {
  any gap in gaps { gap.side == side and is_in_gap(gap, cell) }
}

pub spec fn is_reported(leaks: [Leak], cell: Cell, side: Side) -> Bool {
  any leak in leaks { has_gap_at(leak.gaps, cell, side) }
}

// Wherever a room that has a dot touches the outside, that's reported.
pub spec fn has_every_gap(cells: [u8], leaks: [Leak]) -> Bool {
  opaque

  every dot: Cell, cell: Cell, side: Side {
    if symbol(cells, dot) == '.'
        and share_room(cells, dot, cell)
        and is_outside(cells, cell.step(side)) {
      is_reported(leaks, cell, side)
    }
  }
}

// The rest knows nothing of rooms, labels or the outside, but only how to walk off the map.

// One can leave the map from here in so many steps, without crossing a wall, a door or a closed
// gap.
pub spec fn escapes(cells: [u8], closed: [Leak], cell: Cell, steps: Int) -> Bool {
  opaque

  decreases max(steps, 0)

  if not is_on_map(cells, cell) { return true }
  steps > 0 and not is_solid(cells, cell) and any side: Side {
    not is_reported(closed, cell, side) and escapes(cells, closed, cell.step(side), steps - 1)
  }
}

pub spec fn can_escape(cells: [u8], closed: [Leak], cell: Cell) -> Bool {
  opaque

  any steps: Steps { escapes(cells, closed, cell, steps.count) }
}

// Rule 4: a sealed room is never flagged, since one can walk off the map from any that is.
pub proof fn sealed_room_is_never_flagged(cells: [u8], leak: Leak) {
  require is_real_leak(cells, leak)
  claim can_escape(cells, [], cell_at(leak.room))

  gap = leak.gaps[0]
  start = cell_at(gap.start)
  outside_escapes(cells, start.step(gap.side))
  neighbor_escapes(cells, start, gap.side)
  whole_room_escapes(cells, cell_at(leak.room), start)
}

// Rule 5: no leak is missed, since with the reported gaps closed, one can't walk off the map from
// any floor symbol.
pub proof fn closing_the_gaps_seals_the_map(cells: [u8], leaks: [Leak], dot: Cell) {
  require has_every_gap(cells, leaks), symbol(cells, dot) == '.'
  claim not can_escape(cells, leaks, dot)

  prove every steps: Steps { not escapes(cells, leaks, dot, steps.count) } by {
    room_is_sealed(cells, leaks, dot, dot, steps.count)
  }
}
