// Pits and rooms are found by the same flood fill, so it's proved once. It has a bit for each cell
// that's open to it, which it clears when it takes that cell.
part of leaks

spec type Terrain = void | room

// `open` has the cells that were open to it when it started.
spec data Flood { cells: [u8], starts: [Size], terrain: Terrain, start: Cell, open: [u64] }

spec fn Flood.may_enter(self, cell: Cell) -> Bool {
  match @terrain {
    :void => is_void(@cells, cell)
    :room => room_rules.is_indoors(@cells, cell)
  }
}

// What's true of each cell that it can get to.
spec fn Flood.belongs(self, cell: Cell) -> Bool {
  match @terrain {
    :void => is_outside(@cells, cell) == is_outside(@cells, @start)
    :room => room_rules.share_room(@cells, @start, cell)
  }
}

spec fn Flood.is_sound(self) -> Bool {
  board.are_rows(@cells, @starts, @open.size) and every cell: Cell {
    if has(@open, @starts, cell) { @may_enter(cell) }
  }
}

spec fn Flood.took(self, open: [u64], cell: Cell) -> Bool {
  has(@open, @starts, cell) and not has(open, @starts, cell)
}

// All that it has taken or may take next belongs, and every open neighbor is still to be tried.
spec fn Flood.is_at(self, open: [u64], pending: [Patch]) -> Bool {
  opaque

  @is_sound()
    and open.size == @open.size
    and (every patch in pending { patch.is_in(@starts, @open.size) })
    and (every cell: Cell {
      if has(open, @starts, cell) { has(@open, @starts, cell) }
    })
    and (every cell: Cell {
      if has(@open, @starts, cell) and (@took(open, cell) or covers(pending, cell)) {
        @belongs(cell)
      }
    })
    and (not has(open, @starts, @start) or covers(pending, @start))
    and every cell: Cell, side: Side {
      if @took(open, cell) and has(open, @starts, cell.step(side)) {
        covers(pending, cell.step(side))
      }
    }
}

proof fn neighbor_belongs(flood: Flood, cell: Cell, side: Side) {
  require flood.belongs(cell), flood.may_enter(cell), flood.may_enter(cell.step(side))
  claim flood.belongs(cell.step(side))

  (next, back) = (cell.step(side), room_rules.opposite(side))
  if flood.terrain is :room {
    room_rules.room_spreads(flood.cells, flood.start, next, back)
  } else {
    if is_outside(flood.cells, cell) { room_rules.outside_spreads(flood.cells, next, back) }
  }
}

proof fn flood_starts(flood: Flood, start: Patch) {
  require flood.is_sound(), start.is_in(flood.starts, flood.open.size), flood.belongs(flood.start)
  require start.has(flood.start),
    every cell: Cell {
      if start.has(cell) { cell == flood.start }
    }

  claim flood.is_at(flood.open, [start])
}

// The first step of `spread`, which only goes up.
spec fn spread_up(seeds: u64, open: u64) -> u64 {
  (((open +% (seeds & open)) ^ open) & open) | (seeds & open)
}

// These are the runs of open bits that have a seed. Each bit was reached from the one below it,
// or else from the one above.
spec fn is_spread(seeds: u64, open: u64, bits: u64) -> Bool {
  up = spread_up(seeds, open)
  (bits & ~open) == 0
    and (up & ~open) == 0
    and (seeds & open & ~bits) == 0
    and (((bits <<% 1) | (bits >> 1)) & open & ~bits) == 0
    and (up & ~(seeds | (up <<% 1))) == 0
    and (bits & ~(up | (bits >> 1))) == 0
}

spec fn word_at(words: [u64], starts: [Size], patch: Patch) -> u64 {
  words.get((starts.get(patch.line) else 0) + patch.word) else 0
}

spec fn do_seeds_belong(flood: Flood, seeds: Patch, open: u64) -> Bool {
  every k in 0..lanes {
    if has_bit(open, k) {
      flood.may_enter(seeds.cell(k))
        and (not has_bit(seeds.bits, k) or flood.belongs(seeds.cell(k)))
    }
  }
}

proof fn run_belongs_upward(flood: Flood, seeds: Patch, open: u64, bits: u64, k: Int) {
  require is_spread(seeds.bits, open, bits), do_seeds_belong(flood, seeds, open)
  require has_bit(spread_up(seeds.bits, open), k)
  decreases k
  claim flood.belongs(seeds.cell(k))

  if not has_bit(seeds.bits, k) {
    run_belongs_upward(flood, seeds, open, bits, k - 1)
    neighbor_belongs(flood, seeds.cell(k - 1), :east)
  }
}

proof fn run_belongs(flood: Flood, seeds: Patch, open: u64, bits: u64, k: Int) {
  require is_spread(seeds.bits, open, bits), do_seeds_belong(flood, seeds, open), has_bit(bits, k)
  decreases lanes - k
  claim flood.belongs(seeds.cell(k))

  if has_bit(spread_up(seeds.bits, open), k) {
    run_belongs_upward(flood, seeds, open, bits, k)
  } else {
    prove has_bit(bits, k + 1) and has_bit(open, k) and has_bit(open, k + 1)
    run_belongs(flood, seeds, open, bits, k + 1)
    neighbor_belongs(flood, seeds.cell(k + 1), :west)
  }
}

// `patch` is what spreads from the last of the pending seeds.
spec fn Flood.is_next(self, open: [u64], pending: [Patch], seeds: Patch, patch: Patch) -> Bool {
  @is_at(open, pending + [seeds])
    and patch == seeds.with_bits(patch.bits)
    and is_spread(seeds.bits, word_at(open, @starts, seeds), patch.bits)
}

proof fn seeds_are_in_rows(flood: Flood, open: [u64], pending: [Patch], seeds: Patch) {
  require flood.is_at(open, pending + [seeds])
  claim seeds.is_in(flood.starts, open.size)
}

proof fn patch_is_reached(flood: Flood, open: [u64], pending: [Patch], seeds: Patch, patch: Patch) {
  require flood.is_next(open, pending, seeds, patch)
  claim patch.is_in(flood.starts, open.size) and open.size == flood.open.size
  claim every cell: Cell {
    if patch.has(cell) {
      has(open, flood.starts, cell) and has(flood.open, flood.starts, cell) and flood.belongs(cell)
    }
  }

  claim every cell: Cell {
    if seeds.has(cell) and has(open, flood.starts, cell) { patch.has(cell) }
  }

  claim if patch.bits == 0 { flood.is_at(open, pending) }

  unfold flood.is_at(open, pending + [seeds])
  word_is_read(open, flood.starts, seeds)
  word = word_at(open, flood.starts, seeds)
  prove do_seeds_belong(flood, seeds, word) by {
    prove every k in 0..lanes {
      if has_bit(word, k) { has(open, flood.starts, seeds.cell(k)) }
    }
  }

  prove every cell: Cell {
    if patch.has(cell) { has(open, flood.starts, cell) and flood.belongs(cell) }
  } by {
    run_belongs(flood, seeds, word, patch.bits, cell.x - seeds.word * lanes)
  }

  one_more_covers(pending, seeds)
}

proof fn one_more_covers(patches: [Patch], patch: Patch) {
  claim every cell: Cell {
    covers(patches + [patch], cell) == (covers(patches, cell) or patch.has(cell))
  }
}

spec fn with_open(pending: [Patch], starts: [Size], open: [u64], near: Patch) -> [Patch] {
  if (near.bits & word_at(open, starts, near)) != 0 { pending + [near] } else { pending }
}

spec fn with_neighbors(pending: [Patch], starts: [Size], open: [u64], patch: Patch) -> [Patch] {
  down = with_open(with_open(pending, starts, open, patch.below()), starts, open, patch.above())
  with_open(with_open(down, starts, open, patch.before()), starts, open, patch.after())
}

// Adding a patch that has an open cell covers each of its open cells, and no cell but its own.
proof fn open_patch_is_added(pending: [Patch], starts: [Size], open: [u64], near: Patch) {
  require every patch in pending { patch.is_in(starts, open.size) }
  require (near.bits & word_at(open, starts, near)) == 0 or near.is_in(starts, open.size)

  spec more = with_open(pending, starts, open, near)
  claim every patch in more { patch.is_in(starts, open.size) }
  claim every cell: Cell {
    if has(open, starts, cell) {
      covers(more, cell) == (covers(pending, cell) or near.has(cell))
    }
  }

  claim every cell: Cell {
    if covers(more, cell) { covers(pending, cell) or near.has(cell) }
  }
}

spec fn Patch.touches(self, cell: Cell) -> Bool {
  @has(cell.step(:north))
    or @has(cell.step(:east))
    or @has(cell.step(:south))
    or @has(cell.step(:west))
}

spec fn Patch.has_in_next_word(self, cell: Cell) -> Bool {
  @below().has(cell) or @above().has(cell) or @before().has(cell) or @after().has(cell)
}

proof fn neighbors_are_in_next_words(patch: Patch, cell: Cell) {
  require 1 <= patch.line < 1 << 57, 0 <= patch.word < 1 << 57
  claim patch.has_in_next_word(cell) == (patch.touches(cell) and not patch.spans(cell))
}

proof fn neighbors_are_added(
  cells: [u8],
  pending: [Patch],
  starts: [Size],
  open: [u64],
  patch: Patch,
) {
  require board.are_rows(cells, starts, open.size),
    patch.bits != 0,
    starts.size < 1 << 57,
    open.size < 1 << 57
  require every other in pending { other.is_in(starts, open.size) }
  require every cell: Cell {
    if patch.has(cell) { is_on_map(cells, cell) }
  }

  require 1 <= patch.line < 1 << 57, 0 <= patch.word < 1 << 57
  require patch.word > 0 or (patch.before().bits & word_at(open, starts, patch.before())) == 0

  spec more = with_neighbors(pending, starts, open, patch)
  claim every other in more { other.is_in(starts, open.size) }
  claim every cell: Cell {
    if has(open, starts, cell) {
      covers(more, cell)
        == (covers(pending, cell) or (patch.touches(cell) and not patch.spans(cell)))
    }
  }

  claim every cell: Cell {
    if covers(more, cell) { covers(pending, cell) or patch.touches(cell) }
  }

  neighbors_have_places(cells, starts, open.size, patch.cell(masks.first_set_bit(patch.bits)))
  if has_bit(patch.bits, 63) {
    neighbors_have_places(cells, starts, open.size, patch.cell(63))
  }

  below = with_open(pending, starts, open, patch.below())
  above = with_open(below, starts, open, patch.above())
  before = with_open(above, starts, open, patch.before())

  // Each of the four neighbors is added in turn.
  open_patch_is_added(pending, starts, open, patch.below())
  open_patch_is_added(below, starts, open, patch.above())
  open_patch_is_added(above, starts, open, patch.before())
  open_patch_is_added(before, starts, open, patch.after())
}

spec fn without(open: [u64], starts: [Size], patch: Patch) -> [u64] {
  require patch.is_in(starts, open.size)

  index = starts[patch.line] + patch.word
  open.with_item_at(index, open[index] & ~patch.bits)
}

proof fn flood_goes_on(flood: Flood, open: [u64], pending: [Patch], seeds: Patch, patch: Patch) {
  require flood.is_next(open, pending, seeds, patch),
    patch.bits != 0,
    patch.is_in(flood.starts, open.size)
  require flood.starts.size < 1 << 57, open.size < 1 << 57, patch.line >= 1
  require every cell: Cell {
    if patch.has(cell) { is_on_map(flood.cells, cell) }
  }

  spec rest = without(open, flood.starts, patch)

  require patch.word > 0 or (patch.before().bits & word_at(rest, flood.starts, patch.before())) == 0

  spec more = with_neighbors(pending, flood.starts, rest, patch)
  claim flood.is_at(rest, more)
  claim every cell: Cell {
    flood.took(rest, cell) == (flood.took(open, cell) or patch.has(cell))
  }

  patch_is_reached(flood, open, pending, seeds, patch)
  one_more_covers(pending, seeds)
  patch_is_cleared(flood.cells, open, rest, flood.starts, patch)
  neighbors_are_added(flood.cells, pending, flood.starts, rest, patch)
  word_is_read(open, flood.starts, patch)
  prove every cell: Cell {
    if patch.spans(cell) and patch.touches(cell) { not has(rest, flood.starts, cell) }
  }

  prove every cell: Cell, side: Side {
    if patch.has(cell.step(side)) and has(flood.open, flood.starts, cell) { flood.belongs(cell) }
  } by {
    neighbor_belongs(flood, cell.step(side), room_rules.opposite(side))
  }
}

proof fn flood_is_over(flood: Flood, open: [u64]) {
  require flood.is_at(open, [])
  claim not has(open, flood.starts, flood.start)
  claim every cell: Cell {
    if has(open, flood.starts, cell) { has(flood.open, flood.starts, cell) }
  }

  claim every cell: Cell, side: Side {
    if flood.took(open, cell) { not has(open, flood.starts, cell.step(side)) }
  }
}
