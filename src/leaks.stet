// Finds the rooms whose floor reaches the outside without crossing a wall or a door.
//
// A room can only leak where its ground is next to a blank. That's rare, so all tracing starts from
// those places:
// 1. Labels are erased, since they aren't ground.
// 2. Blanks that are closed in are filled, so that a pit in a room isn't mistaken for its gap.
// 3. Any ground that's still next to a blank is next to the outside, and its room is traced.
import masks
import ./board { Band, Board, block_at, lanes, low_bits, to_east, to_west, vector_words }
import ./room_rules

// Both count from 1.
pub data Place { line: Int, column: Int }
Place is Ordered

pub table Side | down: Int | right: Int {
  north        | -1        | 0
  east         | 0         | 1
  south        | 1         | 0
  west         | 0         | -1
}

// A straight run of a room's cells that have the outside on one side. `start` is its top or left
// end.
pub data Gap { start: Place, side: Side, width: Int }

// A room is known by its first dot, in reading order.
pub data Leak { room: Place, gaps: List<Gap> }

// Some of the cells in one word of a row.
data Patch { line: Int, word: Int, bits: u64 }

inline fn Patch.x(self) -> Int { @word * lanes + masks.first_set_bit(@bits) }
inline fn Patch.first_place(self) -> Place { Place { line: @line, column: @x() + 1 } }
inline fn Patch.index(self, map: Board) -> Int { map.starts[@line] + @word }

inline fn Patch.first_cell(self) -> Patch {
  Patch { ..self, bits: @bits & ~masks.clear_first_set_bit(@bits) }
}

// The cells that are next to a patch, in each of the four words around it.
inline fn Patch.above(self) -> Patch { Patch { ..self, line: @line - 1 } }
inline fn Patch.below(self) -> Patch { Patch { ..self, line: @line + 1 } }
inline fn Patch.before(self) -> Patch { Patch { ..self, word: @word - 1, bits: @bits <<% 63 } }
inline fn Patch.after(self) -> Patch { Patch { ..self, word: @word + 1, bits: @bits >> 63 } }

// The lists that tracing needs, which are kept from one batch to the next.
pub type Tracer {
  // A bit for each blank that's known to be outside, and for ground that has been traced.
  marked: List<u64> = [],
  suspects: List<Patch> = [],
  pending: List<Patch> = [],
  visited: List<Patch> = [],
}

pub fn Tracer.new() -> Tracer { Tracer {} }

// Returns the leaking rooms, and each one's gaps, in reading order. `map` has to have been laid out
// from `cells`, and is spoiled.
pub fn Tracer.find(edit self, edit map: Board, cells: [u8]) -> List<Leak> {
  @marked.clear()
  @marked.grow_to(map.filled.size, 0)
  @suspects.clear()
  for band in map.bands { find_suspects(map, band, edit @suspects) }
  for n in 0..@suspects.size { @erase_labels(edit map, cells, @suspects[n]) }
  for n in 0..@suspects.size { @fill_pits(edit map, @suspects[n]) }

  var leaks = List<Leak>()
  for n in 0..@suspects.size {
    var start = exposed(map, @suspects[n])
    loop {
      start.bits &= ~@marked[start.index(map)]
      if start.bits == 0 { break }
      if @trace_room(map, cells, start.first_cell()) is some(leak) { leaks.push(leak) }
    }
  }

  leaks.sort_by(leak => leak.room)
  leaks
}

// Adds all the ground in a band that's next to a blank, or to the map's edge.
fn find_suspects(map: Board, band: Band, edit suspects: List<Patch>) {
  (start, end) = (map.starts[band.first], map.starts[band.end])
  var at = start
  while next_exposed(map, band, at, end) is some(found) {
    (row, word) = ((found - start) / band.stride, (found - start) % band.stride)
    suspects.push(exposed(map, Patch { line: band.first + row, word, bits: u64.max_value() }))
    at = found + 1
  }
}

// Returns the first word from `from` to `end` that has ground next to a blank.
simd fn next_exposed(map: Board, band: Band, from: Size, end: Size) -> Size? {
  size = max(end - from, 0) + vector_words
  above = map.filled[from - band.stride_above..][..size]
  here = map.filled[from - 1..][..size + 2]
  below = map.filled[from + band.stride..][..size]
  solid = map.solid[from..][..size]
  var at: Size = 0
  while at + vector_words < size {
    var open = [u64(0); vector_words]
    for k in 0..vector_words {
      filled = here[at + k + 1]
      beside = to_west(here[at + k], filled) & to_east(filled, here[at + k + 2])
      open[k] = filled & ~solid[at + k] & ~(above[at + k] & below[at + k] & beside)
    }

    var found: u8 = 0
    for k in 0..vector_words {
      found |= if open[k] != 0 { u8(1) << k } else { 0 }
    }

    if found != 0 {
      word = from + at + found.trailing_zeros()
      return if word < end { word } else { none }
    }

    at += vector_words
  }

  none
}

// Returns those of a patch's cells that are ground, and have a blank on `side`.
inline fn open_to(map: Board, patch: Patch, side: Side) -> u64 {
  index = patch.index(map)
  neighbors = match side {
    :north | :south => map.filled[map.starts[patch.line + side.down] + patch.word]
    :east => to_east(map.filled[index], map.filled[index + 1])
    :west => to_west(map.filled[index - 1], map.filled[index])
  }

  patch.bits & map.ground(index) & ~neighbors
}

// Returns those of a patch's cells that are ground, and have a blank on any side.
inline fn exposed(map: Board, patch: Patch) -> Patch {
  down = open_to(map, patch, :north) | open_to(map, patch, :south)
  Patch { ..patch, bits: down | open_to(map, patch, :east) | open_to(map, patch, :west) }
}

const things = ascii_set_where(symbol => symbol > ' ' and not "#\u{7F}.-|+/".bytes.has(symbol))

// Things count as floor, except for a word that has a blank at each end. If a title above a gap
// were floor, the gap would seem to be around the title.
fn Tracer.erase_labels(edit self, edit map: Board, cells: [u8], suspect: Patch) {
  (line, typed_at) = (suspect.line, map.typed_at[suspect.line])
  var starts = Patch { ..suspect, bits: open_to(map, suspect, :west) }
  var labels = Patch { ..suspect, bits: 0 }
  while starts.bits != 0 {
    from = starts.x()
    starts.bits = masks.clear_first_set_bit(starts.bits)
    end = cells.skip(typed_at + from, things) - typed_at
    if map.is_filled(line, end) { continue }

    labels.bits |= low_bits(end - suspect.word * lanes) & ~low_bits(from % lanes)
    for word in suspect.word + 1..end.ceil_div(lanes) {
      @erase(edit map, Patch { line, word, bits: low_bits(end - word * lanes) })
    }
  }

  if labels.bits != 0 { @erase(edit map, labels) }
}

fn Tracer.erase(edit self, edit map: Board, patch: Patch) {
  map.filled[patch.index(map)] &= ~patch.bits

  // A label may have been all that covered some ground.
  for covered in [patch.above(), patch.below()] {
    if (covered.bits & map.ground(covered.index(map))) != 0 { @suspects.push(covered) }
  }
}

// Fills each area of blanks that's beside the suspect, unless it's outside.
fn Tracer.fill_pits(edit self, edit map: Board, suspect: Patch) {
  sideways = Patch { ..suspect, bits: (suspect.bits <<% 1) | (suspect.bits >> 1) }
  for near in [sideways, suspect.below(), suspect.above(), suspect.before(), suspect.after()] {
    var unknown = Patch { ..near, bits: near.bits & on_map(map, near) }
    while unknown.bits != 0 {
      index = near.index(map)
      unknown.bits &= ~(map.filled[index] | @marked[index])
      if unknown.bits != 0 { @fill_if_closed_in(edit map, unknown.first_cell()) }
    }
  }
}

// Returns the bits of a patch's word that aren't beyond either end of its row.
inline fn on_map(map: Board, patch: Patch) -> u64 {
  if patch.word < 0 { 0 } else { low_bits(map.width(patch.line) - patch.word * lanes) }
}

// Fills the area of blanks around one cell. As soon as that turns out to be the outside, it stops,
// and marks what it had filled instead, so no blank is visited twice.
fn Tracer.fill_if_closed_in(edit self, edit map: Board, start: Patch) {
  @visited.clear()
  @pending.push(start)
  while @pending.pop() is some(seeds) {
    index = seeds.index(map)
    patch = Patch { ..seeds, bits: spread(seeds.bits, ~map.filled[index]) }
    if patch.bits == 0 { continue }
    map.filled[index] |= patch.bits
    @visited.push(patch)

    if (patch.bits & (@marked[index] | ~on_map(map, patch))) != 0 or patch.x() == 0 {
      for part in @visited {
        map.filled[part.index(map)] &= ~part.bits
        @marked[part.index(map)] |= part.bits
      }

      @pending.clear()
      return
    }

    add_neighbors(map, patch, near => ~map.filled[near], edit @pending)
  }
}

// Returns none if the area around `start` has no floor, and so isn't a room.
fn Tracer.trace_room(edit self, map: Board, cells: [u8], start: Patch) -> Leak? {
  var first_dot: Place? = none, gaps = List<Gap>()
  @pending.push(start)
  while @pending.pop() is some(seeds) {
    index = seeds.index(map)
    patch = Patch { ..seeds, bits: spread(seeds.bits, map.ground(index) & ~@marked[index]) }
    if patch.bits == 0 { continue }
    @marked[index] |= patch.bits

    if first_dot is not some(earlier) or patch.first_place() < earlier {
      typed_at = map.typed_at[patch.line] + patch.word * lanes
      dots = Patch { ..patch, bits: patch.bits & dots_at(cells, typed_at) }
      if dots.bits != 0 and (first_dot is not some(dot) or dots.first_place() < dot) {
        first_dot = dots.first_place()
      }
    }

    if exposed(map, patch).bits != 0 { add_gaps(map, patch, edit gaps) }
    add_neighbors(map, patch, near => map.ground(near) & ~@marked[near], edit @pending)
  }

  gaps.sort_by(gap => (gap.start, Int(gap.side)))
  Leak { room: try first_dot, gaps }
}

simd fn dots_at(cells: [u8], at: Size) -> u64 {
  block = block_at(cells, at)
  masks.bitmask_x64(k => block[k] == '.')
}

// Adds the gaps that start in a patch of a room.
fn add_gaps(map: Board, patch: Patch, edit gaps: List<Gap>) {
  for side in Side.all {
    var open = Patch { ..patch, bits: open_to(map, patch, side) }

    // Only a gap's left end starts it.
    if side is :north | :south { open.bits &= ~(open.bits <<% 1) }
    while open.bits != 0 {
      start = open.first_place()
      open.bits = masks.clear_first_set_bit(open.bits)
      if is_gap_at(map, start, side, -1) { continue }
      var width = 1
      while is_gap_at(map, start, side, width) { width += 1 }
      gaps.push(Gap { start, side, width })
    }
  }
}

// Says whether the cell that's `steps` along from `start` is ground, and has a blank on `side`.
inline fn is_gap_at(map: Board, start: Place, side: Side, steps: Int) -> Bool {
  line = start.line + steps * side.right.abs()
  x = start.column - 1 + steps * side.down.abs()
  map.is_filled(line, x)
    and not map.is_solid(line, x)
    and not map.is_filled(line + side.down, x + side.right)
}

// Adds the open cells that are next to a patch, in other words. `open_at` takes a word's index.
inline fn add_neighbors(
  map: Board,
  patch: Patch,
  open_at: fn(Int) -> u64,
  edit pending: List<Patch>,
) {
  add_open(map, patch.below(), open_at, edit pending)
  add_open(map, patch.above(), open_at, edit pending)
  add_open(map, patch.before(), open_at, edit pending)
  add_open(map, patch.after(), open_at, edit pending)
}

inline fn add_open(map: Board, patch: Patch, open_at: fn(Int) -> u64, edit pending: List<Patch>) {
  if (patch.bits & open_at(patch.index(map))) != 0 { pending.push(patch) }
}

// Returns the runs of `open` bits that have a seed in them.
inline fn spread(seeds: u64, open: u64) -> u64 {
  // A carry runs up from each seed, and doubling steps then run down.
  start = seeds & open
  var reached = (((open +% start) ^ open) & open) | start, passable = open
  for step in [1, 2, 4, 8, 16, 32] {
    reached |= (reached >> step) & passable
    passable &= passable >> step
  }

  reached
}
