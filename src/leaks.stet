// Finds the rooms whose floor reaches the outside without crossing a wall or a door.
//
// A room can only leak where its ground is next to a blank. That's rare, so all tracing starts from
// those places:
// 1. Labels are erased, since they aren't ground.
// 2. Blanks that are closed in are filled, so that a pit in a room isn't mistaken for its gap.
// 3. Any ground that's still next to a blank is next to the outside, and its room is traced.
import masks
import ./board { Band, Board }
import ./room_rules { Cell, cell_at, is_label, is_on_map, is_outside, is_void, share_room }
import ./rules
import ./vectors { block_at, lanes, low_bits, to_east, to_west, vector_words }

must only panic explicitly

part proofs/patches, proofs/labels, proofs/flood, proofs/pits, proofs/rooms

// Both count from 1.
pub data Place { line: Int, column: Int }
Place is Ordered

pub table Side | down: Int | right: Int {
  north        | -1        | 0
  east         | 0         | 1
  south        | 1         | 0
  west         | 0         | -1
}

// A straight run of a room's cells that have the outside on one side. `start` is its top or left
// end.
pub data Gap { start: Place, side: Side, width: Int }

// A room is known by its first dot, in reading order.
pub data Leak { room: Place, gaps: List<Gap> }

// Some of the cells in one word of a row.
data Patch { line: Int, word: Int, bits: u64 }

inline fn Patch.x(self) -> Int { @word * lanes + masks.first_set_bit(@bits) }
inline fn Patch.first_place(self) -> Place { Place { line: @line, column: @x() + 1 } }
inline fn Patch.index(self, map: Board) -> Int { map.starts[@line] + @word }

inline fn Patch.first_cell(self) -> Patch {
  claim result == @with_bits(result.bits)
  claim if @bits != 0 { result.is_one_cell() and result.start() == @start() }

  Patch { ..self, bits: @bits & ~masks.clear_first_set_bit(@bits) }
}

// The cells that are next to a patch, in each of the four words around it.
inline fn Patch.above(self) -> Patch { Patch { ..self, line: @line - 1 } }
inline fn Patch.below(self) -> Patch { Patch { ..self, line: @line + 1 } }
inline fn Patch.before(self) -> Patch { Patch { ..self, word: @word - 1, bits: @bits <<% 63 } }
inline fn Patch.after(self) -> Patch { Patch { ..self, word: @word + 1, bits: @bits >> 63 } }

// The lists that tracing needs, which are kept from one batch to the next.
pub type Tracer {
  // A bit for each blank that's known to be outside, and for ground that has been traced.
  marked: List<u64> = [],
  suspects: List<Patch> = [],
  pending: List<Patch> = [],
  visited: List<Patch> = [],
}
  claim @pending.is_empty()

pub fn Tracer.new() -> Tracer { Tracer {} }

// Returns the leaking rooms, and each one's gaps, in reading order. `map` has to have been laid out
// from `cells`, and is spoiled.
pub fn Tracer.find(edit self, edit map: Board, cells: [u8]) -> List<Leak> {
  proved require map.shows(cells)
  claim every leak in result { room_rules.is_real_leak(cells, leak) }
  claim room_rules.has_every_gap(cells, result)

  @marked.clear()
  @marked.grow_to(map.filled.size, 0)
  @list_suspects(edit map, cells)
  @fill_all_pits(edit map, proof_only(cells))

  proof pits_are_filled(cells, map, @suspects)

  var leaks = List<Leak>()
  for n in 0..@suspects.size {
    // A room is traced whole or not at all, and then all its gaps are reported.
    invariant has_whole_rooms(cells, map, @marked) and are_all_reported(cells, map, @marked, leaks)
    invariant every earlier in 0..n {
      every cell: Cell {
        if @suspects[earlier].has(cell) and is_exposed(cells, map, cell) {
          has(@marked, map.starts, cell)
        }
      }
    }

    @trace_rooms(map, cells, @suspects[n], edit leaks)
  }

  spec unsorted = leaks
  leaks.sort_by(leak => leak.room)
  prove every cell: Cell, side: Side {
    if room_rules.is_reported(unsorted, cell, side) { room_rules.is_reported(leaks, cell, side) }
  }

  proof no_gap_is_missed(cells, map, @marked, leaks)
  leaks
}

// Erases the labels, and lists all the ground that's then next to a blank.
fn Tracer.list_suspects(edit self, edit map: Board, cells: [u8]) {
  proved require map.shows(cells)
  claim is_map_of(cells, map), every cell: Cell { is_filled(map, cell) == not is_void(cells, cell) }
  claim are_on(@suspects, map), are_suspects_for(cells, @suspects)

  @suspects.clear()
  proof board_is_read(cells, map)
  for n, band in map.bands {
    invariant every cell: Cell {
      if cell.line < (if n == 0 { 1 } else { map.bands[n - 1].end })
          and is_exposed(cells, map, cell) {
        covers(@suspects, cell)
      }
    }

    find_suspects(map, band, edit @suspects, proof_only(cells))
  }

  spec found = @suspects
  prove every cell: Cell {
    if is_exposed(cells, map, cell) { covers(found, cell) }
  }

  prove every cell: Cell {
    if is_label(cells, cell) {
      is_filled(map, label_start(cells, cell)) and covers(found, label_start(cells, cell))
    }
  } by {
    label_has_start(cells, cell)
    prove is_open(cells, map, label_start(cells, cell), :west)
  }

  for n in 0..@suspects.size {
    invariant are_all_suspected(cells, map, @suspects)
    invariant every cell: Cell {
      if is_label(cells, cell) and is_filled(map, cell) {
        every earlier in 0..n { not found[earlier].has(label_start(cells, cell)) }
      }
    }

    @erase_labels(edit map, cells, @suspects[n])
  }
}

// Adds all the ground in a band that's next to a blank, or to the map's edge.
fn find_suspects(map: Board, band: Band, edit suspects: List<Patch>, cells: ProofOnly<List<u8>>) {
  proved require is_map_of(cells, map), board.is_band(band, map.starts), are_on(suspects, map)
  claim are_on(suspects, map)
  claim every cell: Cell {
    if covers(old suspects, cell)
        or (band.first <= cell.line < band.end and is_exposed(cells, map, cell)) {
      covers(suspects, cell)
    }
  }

  (start, end) = (map.starts[band.first], map.starts[band.end])
  var at = start
  proof board.rows_are_in_order(cells, map.starts, map.solid.size)

  while next_exposed(map, band, at, end) is some(found) {
    invariant every cell: Cell {
      if covers(old suspects, cell)
          or (band.first <= cell.line < band.end
            and index_of(map, cell) < at
            and is_exposed(cells, map, cell)) {
        covers(suspects, cell)
      }
    }

    (row, word) = ((found - start) / band.stride, (found - start) % band.stride)
    whole = Patch { line: band.first + row, word, bits: u64.max_value() }
    proof covered_words_are_skipped(cells, map, band, at, found)
    proof word_is_in_row(cells, map, band, found, whole)
    suspects.push(exposed(map, whole, cells))
    at = found + 1
  }

  proof covered_words_are_skipped(cells, map, band, at, end)
}

// Returns the first word from `from` to `end` that has ground next to a blank.
simd fn next_exposed(map: Board, band: Band, from: Size, end: Size) -> Size? {
  proved require max(band.stride_above, 1) <= from <= end, band.stride > 0
  proved require end + band.stride + vector_words < map.solid.size,
    map.filled.size == map.solid.size
  claim if result is some(word) { from <= word < end }
  claim every index in from..(result else end) { is_covered_word(map, band, index) }

  size = max(end - from, 0) + vector_words
  above = map.filled[from - band.stride_above..][..size]
  here = map.filled[from - 1..][..size + 2]
  below = map.filled[from + band.stride..][..size]
  solid = map.solid[from..][..size]
  var at: Size = 0
  while at + vector_words < size {
    invariant every index in from..min(from + at, end) { is_covered_word(map, band, index) }

    var open = [u64(0); vector_words]
    for k in 0..vector_words {
      invariant every j in 0..k {
        open[j] != 0 or from + at + j >= end or is_covered_word(map, band, from + at + j)
      }

      n = at + k
      open[k] = exposed_bits(above[n], here[n], here[n + 1], here[n + 2], below[n], solid[n])
    }

    var found: u8 = 0
    for k in 0..vector_words {
      invariant every j in 0..vector_words { has_bit(found, j) == (j < k and open[j] != 0) }

      found |= if open[k] != 0 { u8(1) << k } else { 0 }
    }

    if found != 0 {
      word = from + at + found.trailing_zeros()
      return if word < end { word } else { none }
    }

    at += vector_words
  }

  none
}

// Returns the ground in a word that's next to a blank, given the filled bits of the words around
// it.
inline fn exposed_bits(
  above: u64,
  before: u64,
  filled: u64,
  after: u64,
  below: u64,
  solid: u64,
) -> u64 {
  filled & ~solid & ~(above & below & to_west(before, filled) & to_east(filled, after))
}

// Returns those of a patch's cells that are ground, and have a blank on `side`.
inline fn open_to(map: Board, patch: Patch, side: Side, cells: ProofOnly<List<u8>>) -> u64 {
  proved require is_map_of(cells, map), patch.is_on(map)
  claim every cell: Cell {
    patch.with_bits(result).has(cell) == (patch.has(cell) and is_open(cells, map, cell, side))
  }

  proof patch_has_margin(cells, map, patch)
  index = patch.index(map)
  neighbors = match side {
    :north | :south => map.filled[map.starts[patch.line + side.down] + patch.word]
    :east => to_east(map.filled[index], map.filled[index + 1])
    :west => to_west(map.filled[index - 1], map.filled[index])
  }

  proof open_cells_are_found(cells, map, patch, side)
  prove neighbors == neighbors_in(map, patch, side)
  patch.bits & map.ground(index) & ~neighbors
}

// Returns those of a patch's cells that are ground, and have a blank on any side.
inline fn exposed(map: Board, patch: Patch, cells: ProofOnly<List<u8>>) -> Patch {
  proved require is_map_of(cells, map), patch.is_on(map)
  claim result.line == patch.line and result.word == patch.word
  claim every cell: Cell {
    result.has(cell) == (patch.has(cell) and is_exposed(cells, map, cell))
  }

  down = open_to(map, patch, :north, cells) | open_to(map, patch, :south, cells)
  Patch {
    ..patch,
    bits: down | open_to(map, patch, :east, cells) | open_to(map, patch, :west, cells),
  }
}

const things = ascii_set_where(symbol => symbol > ' ' and not "#\u{7F}.-|+/".bytes.has(symbol))

// Things count as floor, except for a word that has a blank at each end. If a title above a gap
// were floor, the gap would seem to be around the title.
fn Tracer.erase_labels(edit self, edit map: Board, cells: [u8], suspect: Patch) {
  proved require is_map_of(cells, map), has_whole_labels(cells, map), suspect.is_on(map)
  proved require are_on(@suspects, map), are_all_suspected(cells, map, @suspects)
  claim is_map_of(cells, map), has_whole_labels(cells, map)
  claim (old @suspects).is_prefix_of(@suspects),
    are_on(@suspects, map),
    are_all_suspected(cells, map, @suspects)
  claim every cell: Cell {
    is_filled(map, cell)
      == (is_filled(old map, cell)
        and not (is_label(cells, cell) and suspect.has(label_start(cells, cell))))
  }

  (line, typed_at) = (suspect.line, map.typed_at[suspect.line])
  var starts = Patch { ..suspect, bits: open_to(map, suspect, :west, proof_only(cells)) }
  var labels = Patch { ..suspect, bits: 0 }
  spec all_starts = starts
  while starts.bits != 0 {
    invariant every cell: Cell {
      if starts.has(cell) { all_starts.has(cell) }
    }

    invariant every cell: Cell {
      if labels.has(cell) { is_label(cells, cell) }
    }

    invariant every cell: Cell {
      is_erased = is_label(cells, cell)
        and all_starts.has(label_start(cells, cell))
        and not starts.has(label_start(cells, cell))
      (is_filled(map, cell) and not labels.has(cell))
        == (is_filled(old map, cell) and not is_erased)
    }

    invariant is_map_of(cells, map) and has_no_pits(cells, map)

    from = starts.x()
    spec start = Cell { line, x: from }
    starts.bits = masks.clear_first_set_bit(starts.bits)

    prove all_starts.has(start) and is_open(cells, old map, start, :west)
    end = cells.skip(typed_at + from, things) - typed_at
    proof {
      word_is_measured(cells, old map, start, end)
      neighbors_have_places(cells, map.starts, map.solid.size, start)
      if end > 0 {
        neighbors_have_places(cells, map.starts, map.solid.size, Cell { line, x: end - 1 })
      }

      cell_is_read(cells, map, Cell { line, x: end })
      prove is_filled(map, Cell { line, x: end }) == is_filled(old map, Cell { line, x: end })
    }

    if map.is_filled(line, end) { continue }

    spec (labels_before, before) = (labels, map)
    labels.bits |= low_bits(end - suspect.word * lanes) & ~low_bits(from % lanes)
    prove every cell: Cell {
      labels.has(cell)
        == (labels_before.has(cell) or (suspect.spans(cell) and from <= cell.x < end))
    }

    for word in suspect.word + 1..end.ceil_div(lanes) {
      invariant every cell: Cell {
        is_erased =
          cell.line == line and (suspect.word + 1) * lanes <= cell.x < min(word * lanes, end)
        is_filled(map, cell) == (is_filled(before, cell) and not is_erased)
      }

      invariant is_map_of(cells, map) and has_no_pits(cells, map)
      invariant (old @suspects).is_prefix_of(@suspects)
        and are_on(@suspects, map)
        and are_all_suspected(cells, map, @suspects)

      @erase(edit map, Patch { line, word, bits: low_bits(end - word * lanes) }, proof_only(cells))
    }
  }

  if labels.bits != 0 { @erase(edit map, labels, proof_only(cells)) }
  prove every cell: Cell {
    is_filled(map, cell)
      == (is_filled(old map, cell)
        and not (is_label(cells, cell) and suspect.has(label_start(cells, cell))))
  } by {
    if is_label(cells, cell) { label_has_start(cells, cell) }
  }

  prove every cell: Cell {
    if is_label(cells, cell) {
      is_filled(map, cell) == is_filled(map, label_start(cells, cell))
    }
  }
}

fn Tracer.erase(edit self, edit map: Board, patch: Patch, cells: ProofOnly<List<u8>>) {
  proved require is_map_of(cells, map), has_no_pits(cells, map), patch.is_on(map)
  proved require every cell: Cell {
    if patch.has(cell) { is_label(cells, cell) }
  }

  proved require are_on(@suspects, map), are_all_suspected(cells, map, @suspects)
  claim is_map_of(cells, map)
  claim every cell: Cell {
    is_filled(map, cell) == (is_filled(old map, cell) and not patch.has(cell))
  }

  claim (old @suspects).is_prefix_of(@suspects),
    are_on(@suspects, map),
    are_all_suspected(cells, map, @suspects)

  map.filled[patch.index(map)] &= ~patch.bits
  proof patch_is_cleared(cells, (old map).filled, map.filled, map.starts, patch)

  prove every cell: Cell {
    if patch.has(cell.step(:north)) or patch.has(cell.step(:south)) {
      has_place(map.starts, map.solid.size, cell)
    }
  } by {
    neighbors_have_places(
      cells,
      map.starts,
      map.solid.size,
      cell.step(if patch.has(cell.step(:north)) { :north } else { :south }),
    )
  }

  proof patch_has_margin(cells, map, patch)

  // A label may have been all that covered some ground.
  @suspect_ground(map, patch.above(), cells)
  @suspect_ground(map, patch.below(), cells)
  proof covered_ground_is_suspected(cells, old map, map, patch, old @suspects, @suspects)
}

inline fn Tracer.suspect_ground(edit self, map: Board, patch: Patch, cells: ProofOnly<List<u8>>) {
  proved require is_map_of(cells, map), are_on(@suspects, map)
  proved require 0 <= patch.line < map.starts.size,
    0 <= map.starts[patch.line] + patch.word < map.solid.size
  proved require every cell: Cell {
    if patch.has(cell) { has_place(map.starts, map.solid.size, cell) }
  }

  claim (old @suspects).is_prefix_of(@suspects), are_on(@suspects, map)
  claim every cell: Cell {
    if covers(old @suspects, cell) or (patch.has(cell) and is_ground(cells, map, cell)) {
      covers(@suspects, cell)
    }
  }

  ground = patch.bits & map.ground(patch.index(map))

  if ground != 0 {
    proof neighbors_have_places(
      cells,
      map.starts,
      map.solid.size,
      patch.cell(masks.first_set_bit(ground)),
    )
    @suspects.push(patch)
  }
}

fn Tracer.fill_all_pits(edit self, edit map: Board, cells: ProofOnly<List<u8>>) {
  proved require is_map_of(cells, map),
    every cell: Cell { is_filled(map, cell) == not is_void(cells, cell) }
  proved require are_on(@suspects, map),
    @marked.size == map.solid.size,
    every word in @marked { word == 0 }
  claim is_filling(cells, map, @marked)
  claim every cell: Cell, side: Side {
    if covers(@suspects, cell) { is_settled(cells, map, cell.step(side)) }
  }

  prove every cell: Cell { not has(@marked, map.starts, cell) }

  for n in 0..@suspects.size {
    // Each cell next to an earlier suspect is filled, or else it's outside.
    invariant every earlier in 0..n {
      every cell: Cell {
        if @suspects[earlier].touches(cell) { is_settled(cells, map, cell) }
      }
    }

    @fill_pits(edit map, @suspects[n], cells)
  }

  prove every cell: Cell, side: Side {
    if covers(@suspects, cell) { is_settled(cells, map, cell.step(side)) }
  } by {
    prove every suspect in @suspects {
      if suspect.has(cell) { suspect.touches(cell.step(side)) }
    }
  }
}

// Fills each area of blanks that's beside the suspect, unless it's outside.
fn Tracer.fill_pits(edit self, edit map: Board, suspect: Patch, cells: ProofOnly<List<u8>>) {
  proved require is_filling(cells, map, @marked), suspect.is_on(map)
  claim is_filling(cells, map, @marked), has_grown(old map, map)
  claim every cell: Cell {
    if suspect.touches(cell) { is_settled(cells, map, cell) }
  }

  sideways = Patch { ..suspect, bits: (suspect.bits <<% 1) | (suspect.bits >> 1) }
  nearby = [sideways, suspect.below(), suspect.above(), suspect.before(), suspect.after()]
  for n, near in nearby {
    invariant every earlier in 0..n {
      every cell: Cell {
        if nearby[earlier].has(cell) { is_settled(cells, map, cell) }
      }
    }

    spec before = map
    var unknown = Patch { ..near, bits: near.bits & on_map(map, near, cells) }
    prove every cell: Cell { is_on_map(cells, cell) or is_outside(cells, cell) } by {
      room_rules.outside_is_void(cells, cell)
    }

    while unknown.bits != 0 {
      invariant is_filling(cells, map, @marked) and has_grown(before, map)
      invariant unknown == near.with_bits(unknown.bits)
      invariant every cell: Cell {
        if unknown.has(cell) { is_on_map(cells, cell) }
      }

      invariant every cell: Cell {
        if near.has(cell) { unknown.has(cell) or is_settled(cells, map, cell) }
      }

      proof {
        neighbors_have_places(cells, map.starts, map.solid.size, unknown.start())
        word_is_read(map.filled, map.starts, near)
        word_is_read(@marked, map.starts, near)
      }

      index = near.index(map)
      unknown.bits &= ~(map.filled[index] | @marked[index])
      if unknown.bits != 0 { @fill_if_closed_in(edit map, unknown.first_cell(), cells) }
    }
  }

  prove every cell: Cell {
    if suspect.touches(cell) { is_settled(cells, map, cell) }
  } by {
    neighbors_are_in_next_words(suspect, cell)
    prove nearby[0].has(cell)
      or nearby[1].has(cell)
      or nearby[2].has(cell)
      or nearby[3].has(cell)
      or nearby[4].has(cell)
  }
}

// Returns the bits of a patch's word that aren't beyond either end of its row.
inline fn on_map(map: Board, patch: Patch, cells: ProofOnly<List<u8>>) -> u64 {
  proved require map.has_rows_for(cells),
    0 <= patch.line < map.starts.size,
    patch.word <= map.solid.size
  claim every cell: Cell {
    if patch.spans(cell) { patch.with_bits(result).has(cell) == is_on_map(cells, cell) }
  }

  if patch.word < 0 { 0 } else { low_bits(map.width(patch.line) - patch.word * lanes) }
}

// Fills the area of blanks around one cell. As soon as that turns out to be the outside, it stops,
// and marks what it had filled instead, so no blank is visited twice.
fn Tracer.fill_if_closed_in(edit self, edit map: Board, start: Patch, cells: ProofOnly<List<u8>>) {
  proved require is_filling(cells, map, @marked),
    start.is_one_cell(),
    start.is_in(map.starts, map.solid.size)
  claim is_filling(cells, map, @marked), has_grown(old map, map)

  spec flood = flood_of_blanks(cells, map, start)
  spec var open = flood.open
  proof flipped_words_are_read(map.filled, flood.open, map.starts)

  @visited.clear()
  @pending.push(start)
  spec var waiting = @pending
  while @pending.pop() is some(seeds) {
    invariant waiting == @pending and flood.is_at(open, @pending)
    invariant map.filled.size == map.solid.size
      and are_flipped(map.filled, open)
      and @marked == old @marked
    invariant every cell: Cell { covers(@visited, cell) == flood.took(open, cell) }

    invariant every cell: Cell {
      if flood.took(open, cell) {
        is_on_map(cells, cell) and cell.x > 0 and flood.belongs(cell)
      }
    }

    spec waiting = @pending
    index = seeds.index(map)
    patch = Patch { ..seeds, bits: spread(seeds.bits, ~map.filled[index]) }
    proof patch_is_reached(flood, open, @pending, seeds, patch)
    if patch.bits == 0 { continue }
    spec filled_before = map.filled
    map.filled[index] |= patch.bits
    proof patch_is_set(cells, filled_before, map.filled, map.starts, patch)
    proof one_more_covers(@visited, patch)
    @visited.push(patch)

    inside = on_map(map, patch, cells)
    proof patch_is_at_edge(cells, map, @marked, patch, inside)
    if (patch.bits & (@marked[index] | ~inside)) != 0 or patch.x() == 0 {
      prove is_outside(cells, flood.start)
      mark_as_outside(@visited, edit map, edit @marked, cells)
      prove every cell: Cell { is_filled(map, cell) == is_filled(old map, cell) }

      @pending.clear()
      return
    }

    proof {
      neighbors_have_places(cells, map.starts, map.solid.size, patch.start())
      prove patch.word > 0 or not patch.has(patch.cell(0))
      flood_goes_on(flood, open, @pending, seeds, patch)
    }

    proof flipped_word_is_written(filled_before, open, index, patch.bits)
    spec open = without(open, map.starts, patch)
    add_neighbors(map, patch, near => ~map.filled[near], edit @pending)
    spec waiting = @pending
  }

  proof pit_is_closed(cells, old map, map, flood, open)
}

fn mark_as_outside(
  parts: [Patch],
  edit map: Board,
  edit marked: List<u64>,
  cells: ProofOnly<List<u8>>,
) {
  proved require map.has_rows_for(cells), marked.size == map.solid.size
  proved require every part in parts { part.is_in(map.starts, map.solid.size) }
  claim map.filled.size == map.solid.size and marked.size == map.solid.size
  claim every cell: Cell {
    is_filled(map, cell) == (is_filled(old map, cell) and not covers(parts, cell))
  }

  claim every cell: Cell {
    has(marked, map.starts, cell) == (has(old marked, map.starts, cell) or covers(parts, cell))
  }

  for part in parts {
    spec (filled_before, marked_before) = (map.filled, marked)
    map.filled[part.index(map)] &= ~part.bits
    marked[part.index(map)] |= part.bits
    proof {
      patch_is_cleared(cells, filled_before, map.filled, map.starts, part)
      patch_is_set(cells, marked_before, marked, map.starts, part)
    }
  }
}

// Traces each room that has an exposed cell in the suspect, unless it has been traced already.
fn Tracer.trace_rooms(edit self, map: Board, cells: [u8], suspect: Patch, edit leaks: List<Leak>) {
  proved require is_traceable(cells, map), suspect.is_on(map)
  proved require @marked.size == map.solid.size, has_whole_rooms(cells, map, @marked)
  proved require are_all_reported(cells, map, @marked, leaks),
    every leak in leaks { room_rules.is_real_leak(cells, leak) }
  claim @marked.size == map.solid.size, has_whole_rooms(cells, map, @marked)
  claim are_all_reported(cells, map, @marked, leaks),
    every leak in leaks { room_rules.is_real_leak(cells, leak) }
  claim every cell: Cell {
    if has(old @marked, map.starts, cell) or (suspect.has(cell) and is_exposed(cells, map, cell)) {
      has(@marked, map.starts, cell)
    }
  }

  var start = exposed(map, suspect, proof_only(cells))
  loop {
    invariant every cell: Cell {
      if start.has(cell) { is_exposed(cells, map, cell) }
    }

    invariant every cell: Cell {
      if has(old @marked, map.starts, cell) { has(@marked, map.starts, cell) }
    }

    invariant every cell: Cell {
      if suspect.has(cell) and is_exposed(cells, map, cell) {
        start.has(cell) or has(@marked, map.starts, cell)
      }
    }

    proof word_is_read(@marked, map.starts, suspect)
    start.bits &= ~@marked[start.index(map)]
    if start.bits == 0 { break }
    if @trace_room(map, cells, start.first_cell()) is some(leak) { leaks.push(leak) }
  }
}

// Returns none if the area around `start` has no floor, and so isn't a room.
fn Tracer.trace_room(edit self, map: Board, cells: [u8], start: Patch) -> Leak? {
  proved require is_traceable(cells, map),
    @marked.size == map.solid.size,
    has_whole_rooms(cells, map, @marked)
  proved require start.is_one_cell(), start.is_on(map)
  proved require is_exposed(cells, map, start.start()), not has(@marked, map.starts, start.start())
  claim @marked.size == map.solid.size, has_whole_rooms(cells, map, @marked)
  claim every cell: Cell {
    if has(old @marked, map.starts, cell) { has(@marked, map.starts, cell) }
  }

  claim if result is some(leak) { room_rules.is_real_leak(cells, leak) }
  claim every cell: Cell, side: Side {
    if has(@marked, map.starts, cell)
        and not has(old @marked, map.starts, cell)
        and is_open(cells, map, cell, side) {
      if result is some(leak) {
        room_rules.has_gap_at(leak.gaps, cell, side)
      } else {
        has_no_dot(cells, cell)
      }
    }
  }

  spec flood = flood_of_room(cells, map, @marked, start)
  spec var open = flood.open
  proof {
    untraced_ground_is_read(cells, map, @marked, flood.open)
    room_rules.shares_own_room(cells, flood.start)
    patch_has_one_cell(start)
    flood_starts(flood, start)
  }

  var first_dot: Place? = none, gaps = List<Gap>()
  @pending.push(start)
  spec var waiting = @pending
  while @pending.pop() is some(seeds) {
    invariant waiting == @pending
      and flood.is_at(open, @pending)
      and is_untraced_ground(map, @marked, open)
    invariant every cell: Cell {
      has(@marked, map.starts, cell)
        == (has(old @marked, map.starts, cell) or flood.took(open, cell))
    }

    invariant are_runs_of(cells, map, flood.start, gaps) and flood.has_gaps(map, open, gaps)
    invariant if first_dot is some(dot) {
      is_dot(cells, cell_at(dot)) and share_room(cells, flood.start, cell_at(dot))
    } else {
      every cell: Cell {
        if flood.took(open, cell) { not is_dot(cells, cell) }
      }
    }

    prove waiting == @pending + [seeds]
    spec waiting = @pending
    proof seeds_are_in_rows(flood, open, @pending, seeds)
    index = seeds.index(map)
    patch = Patch { ..seeds, bits: spread(seeds.bits, map.ground(index) & ~@marked[index]) }
    proof patch_is_reached(flood, open, @pending, seeds, patch)
    if patch.bits == 0 { continue }
    spec marked_before = @marked
    @marked[index] |= patch.bits
    proof {
      patch_is_set(cells, marked_before, @marked, map.starts, patch)
      untraced_word_is_written(map, marked_before, open, index, patch.bits)
      prove patch.has(patch.start())
      neighbors_have_places(cells, map.starts, map.solid.size, patch.start())
      room_stops_at_left_edge(cells, map, @marked, without(open, map.starts, patch), patch)
      flood_goes_on(flood, open, @pending, seeds, patch)
    }

    spec open = without(open, map.starts, patch)
    first_dot = earlier_dot(first_dot, map, cells, patch)
    if exposed(map, patch, proof_only(cells)).bits != 0 {
      add_gaps(map, patch, edit gaps, proof_only(cells), proof_only(flood.start))
    }

    prove flood.has_gaps(map, open, gaps)
    proof patch_has_margin(cells, map, patch)
    add_neighbors(map, patch, near => map.ground(near) & ~@marked[near], edit @pending)
    spec waiting = @pending
  }

  proof room_is_traced(flood, map, open, old @marked, @marked)
  spec unsorted = gaps
  gaps.sort_by(gap => (gap.start, Int(gap.side)))
  prove every cell: Cell, side: Side {
    if flood.took(open, cell) and is_open(cells, map, cell, side) {
      room_rules.has_gap_at(gaps, cell, side)
    }
  } by {
    opening_is_in_gap(flood, map, open, unsorted, cell, side)
  }

  proof if first_dot is some(room) {
    prove flood.took(open, flood.start)
    leak_is_real(cells, map, flood.start, Leak { room, gaps })
  } else {
    prove every cell: Cell {
      if flood.took(open, cell) { has_no_dot(cells, cell) }
    } by {
      prove every dot: Cell {
        if share_room(cells, dot, cell) { flood.took(open, dot) }
      } by {
        room_has_no_other_cell(flood, map, open, dot, cell)
      }
    }
  }

  Leak { room: try first_dot, gaps }
}

// Returns the first dot in a patch of a room, unless the one that's `known` comes before it.
inline fn earlier_dot(known: Place?, map: Board, cells: [u8], patch: Patch) -> Place? {
  proved require map.has_rows_for(cells), patch.is_on(map), patch.bits != 0
  proved require every cell: Cell {
    if patch.has(cell) { room_rules.is_indoors(cells, cell) }
  }

  claim if result is some(dot) {
    known == dot or (patch.has(cell_at(dot)) and is_dot(cells, cell_at(dot)))
  } else {
    known is none and every cell: Cell {
      if patch.has(cell) { not is_dot(cells, cell) }
    }
  }

  if known is some(earlier) and earlier <= patch.first_place() { return known }
  prove patch.has(patch.start())
  proof {
    room_rules.outside_is_void(cells, patch.start())
    rules.line_ends_at_newline(cells, patch.line)
  }

  typed_at = map.typed_at[patch.line] + patch.word * lanes
  dots = Patch { ..patch, bits: patch.bits & dots_at(cells, typed_at) }
  prove every cell: Cell { dots.has(cell) == (patch.has(cell) and is_dot(cells, cell)) } by {
    if patch.has(cell) { dot_is_typed(cells, cell) }
  }

  if dots.bits == 0 or (known is some(dot) and dot <= dots.first_place()) { return known }
  prove dots.has(dots.start())
  dots.first_place()
}

simd fn dots_at(cells: [u8], at: Size) -> u64 {
  claim every k in 0..lanes { has_bit(result, k) == (cells.get(at + k) == '.') }

  block = block_at(cells, at)
  masks.bitmask_x64(k => block[k] == '.')
}

// Adds the gaps that start in a patch of a room.
fn add_gaps(
  map: Board,
  patch: Patch,
  edit gaps: List<Gap>,
  cells: ProofOnly<List<u8>>,
  room: ProofOnly<Cell>,
) {
  proved require is_map_of(cells, map), patch.is_on(map), are_runs_of(cells, map, room, gaps)
  proved require every cell: Cell {
    if patch.has(cell) { share_room(cells, room, cell) }
  }

  claim are_runs_of(cells, map, room, gaps)
  claim every cell: Cell, side: Side {
    if starts_gap(old gaps, cell, side) or (patch.has(cell) and needs_gap(cells, map, cell, side)) {
      starts_gap(gaps, cell, side)
    }
  }

  for n, side in Side.all {
    invariant are_runs_of(cells, map, room, gaps)
    invariant every cell: Cell, other: Side {
      if starts_gap(old gaps, cell, other)
          or (Int(other) < n and patch.has(cell) and needs_gap(cells, map, cell, other)) {
        starts_gap(gaps, cell, other)
      }
    }

    var open = Patch { ..patch, bits: open_to(map, patch, side, cells) }
    spec (all_open, before) = (open, gaps)

    // Only a gap's left end starts it.
    if side is :north | :south { open.bits &= ~(open.bits <<% 1) }
    prove every cell: Cell {
      if all_open.has(cell) and needs_gap(cells, map, cell, side) { open.has(cell) }
    } by {
      prove not all_open.has(along(cell, side, -1))
    }

    while open.bits != 0 {
      invariant are_runs_of(cells, map, room, gaps) and open == patch.with_bits(open.bits)
      invariant every cell: Cell {
        if open.has(cell) { all_open.has(cell) }
      }

      invariant every cell: Cell, other: Side {
        if starts_gap(before, cell, other) { starts_gap(gaps, cell, other) }
      }

      invariant every cell: Cell {
        if all_open.has(cell) and needs_gap(cells, map, cell, side) {
          open.has(cell) or starts_gap(gaps, cell, side)
        }
      }

      start = open.first_place()
      spec open_before = open
      prove open.has(cell_at(start))
      open.bits = masks.clear_first_set_bit(open.bits)
      prove every cell: Cell {
        open.has(cell) == (open_before.has(cell) and cell != cell_at(start))
      }

      if is_gap_at(map, start, side, -1, cells) { continue }
      gap = measure_gap(map, start, side, cells)
      proof one_more_gap(gaps, gap)
      gaps.push(gap)
    }
  }
}

inline fn measure_gap(map: Board, start: Place, side: Side, cells: ProofOnly<List<u8>>) -> Gap {
  proved require is_map_of(cells, map), is_open(cells, map, cell_at(start), side)
  claim result.start == start and result.side == side and is_run(cells, map, result)

  var width = 1
  while is_gap_at(map, start, side, width, cells) { width += 1 }

  Gap { start, side, width }
}

// Says whether the cell that's `steps` along from `start` is ground, and has a blank on `side`.
inline fn is_gap_at(
  map: Board,
  start: Place,
  side: Side,
  steps: Int,
  cells: ProofOnly<List<u8>>,
) -> Bool {
  spec cell = along(cell_at(start), side, steps)
  proved require is_map_of(cells, map)
  proved require is_filled(map, along(cell, side, -1)) or is_filled(map, along(cell, side, 1))
  claim result == is_open(cells, map, cell, side)

  proof {
    neighbors_have_places(
      cells,
      map.starts,
      map.solid.size,
      along(cell, side, if is_filled(map, along(cell, side, 1)) { 1 } else { -1 }),
    )
    cell_is_read(cells, map, cell)
    if is_filled(map, cell) {
      neighbors_have_places(cells, map.starts, map.solid.size, cell)
      cell_is_read(cells, map, cell.step(side))
    }
  }

  line = start.line + steps * side.right.abs()
  x = start.column - 1 + steps * side.down.abs()

  map.is_filled(line, x)
    and not map.is_solid(line, x)
    and not map.is_filled(line + side.down, x + side.right)
}

// Adds the open cells that are next to a patch, in other words. `open_at` takes a word's index.
inline fn add_neighbors(
  map: Board,
  patch: Patch,
  open_at: fn(Int) -> u64,
  edit pending: List<Patch>,
) {
  add_open(map, patch.below(), open_at, edit pending)
  add_open(map, patch.above(), open_at, edit pending)
  add_open(map, patch.before(), open_at, edit pending)
  add_open(map, patch.after(), open_at, edit pending)
}

inline fn add_open(map: Board, patch: Patch, open_at: fn(Int) -> u64, edit pending: List<Patch>) {
  if (patch.bits & open_at(patch.index(map))) != 0 { pending.push(patch) }
}

// Returns the runs of `open` bits that have a seed in them.
inline fn spread(seeds: u64, open: u64) -> u64 {
  claim is_spread(seeds, open, result)

  // A carry runs up from each seed, and doubling steps then run down.
  start = seeds & open
  var reached = (((open +% start) ^ open) & open) | start, passable = open
  for step in [1, 2, 4, 8, 16, 32] {
    reached |= (reached >> step) & passable
    passable &= passable >> step
  }

  reached
}
