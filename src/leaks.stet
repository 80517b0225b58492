// Finds the rooms whose floor reaches the outside without crossing a wall or a door.
//
// The outside is flooded first, inward from the map's edge and through blanks alone. Whatever is
// still open after that is inside, so a pit in a leaking room isn't mistaken for its gap.
import masks
import ./grid { Grid, blank, floor, lanes, outside, solid, thing }

// Both count from 1.
pub data Place { line: Int, column: Int }
Place is Ordered

pub table Side | down: Int | right: Int {
  north        | -1        | 0
  east         | 0         | 1
  south        | 1         | 0
  west         | 0         | -1
}

// A straight run of a room's cells that have the outside on one side. `start` is its top or left
// end.
pub data Gap { start: Place, side: Side, width: Int }

// A room is known by its first dot, in reading order.
pub data Leak { room: Place, gaps: List<Gap> }

// The kind that a cell gets once its room has been traced.
const traced: u8 = 0x40

const blanks = ascii_set_where(kind => kind == blank)
const spaces = ascii_set_where(kind => kind == blank or kind == outside)
const things = ascii_set_where(kind => kind == thing)
const untraced = ascii_set_where(kind => kind == blank or kind == thing or kind == floor)

// Returns the leaking rooms, and each one's gaps, in reading order.
pub fn find(take map: Grid) -> List<Leak> {
  var pending = List<Place>(), leaks = List<Leak>()
  erase_labels(edit map.kinds)
  flood_outside(edit map, edit pending)
  for line in 1..=map.line_count() {
    for x in 0..map.rows[line].width by lanes {
      var exposed = exposed_cells(map, line, x)
      while exposed != 0 {
        start = Place { line, column: x + masks.first_set_bit(exposed) + 1 }
        if trace_room(edit map, start, edit pending) is some(leak) { leaks.push(leak) }
        exposed = masks.clear_first_set_bit(exposed)
      }
    }
  }

  leaks.sort_by(leak => leak.room)
  leaks
}

// Things count as floor, except for a word that has a blank at each end. If a title above a gap
// were floor, the gap would seem to be around the title.
fn erase_labels(edit kinds: [u8]) {
  var end = 0
  while kinds[end..].find(thing) is some(distance) {
    start = end + distance
    end = kinds.skip(start, things)
    if spaces.has(kinds[start - 1]) and spaces.has(kinds[end]) { kinds[start..end].fill(blank) }
  }
}

fn flood_outside(edit map: Grid, edit pending: List<Place>) {
  for line in 1..=map.line_count() {
    row = map.rows[line]
    if row.width == 0 { continue }

    // A row meets the edge at both ends, and wherever it sticks out past a neighbor.
    covered = min(row.width - 1, min(map.rows[line - 1].width, map.rows[line + 1].width))
    add_runs(map, line, 0, 1, blanks, edit pending)
    add_runs(map, line, covered, row.width, blanks, edit pending)
    flood(edit map, edit pending, blanks, outside, (_, _, _) => {})
  }
}

// Returns a bit for each untraced floor or thing that's next to the outside, in a vector of cells.
simd fn exposed_cells(map: Grid, line: Int, x: Int) -> u64 {
  above = map.kinds[map.rows[line - 1].start + x..][..lanes]
  here = map.kinds[map.rows[line].start + x - 1..][..lanes + 2]
  below = map.kinds[map.rows[line + 1].start + x..][..lanes]
  masks.bitmask_x32(k => {
    is_ground = (here[k + 1] == floor) | (here[k + 1] == thing)
    is_open_across = (here[k] == outside) | (here[k + 2] == outside)
    is_ground & (is_open_across | (above[k] == outside) | (below[k] == outside))
  })
}

// Returns none if the area around `start` was traced already, or has no floor and so isn't a room.
fn trace_room(edit map: Grid, start: Place, edit pending: List<Place>) -> Leak? {
  var first_dot: Place? = none, gaps = List<Gap>()
  pending.push(start)
  flood(edit map, edit pending, untraced, traced, (seen, first, width) => {
    if seen.kinds[seen.rows[first.line].start + first.column - 1..][..width].find(floor)
        is some(x) {
      dot = Place { ..first, column: first.column + x }
      if first_dot is not some(earlier) or dot < earlier { first_dot = dot }
    }

    add_gaps(seen, first, width, edit gaps)
  })

  gaps.sort_by(gap => (gap.start, Int(gap.side)))
  Leak { room: try first_dot, gaps }
}

// Adds the gaps that start in a run of a room's cells, which is `width` long from `first`.
fn add_gaps(map: Grid, first: Place, width: Int, edit gaps: List<Gap>) {
  for column in first.column..first.column + width {
    add_gap(map, Place { ..first, column }, :north, edit gaps)
    add_gap(map, Place { ..first, column }, :south, edit gaps)
  }

  add_gap(map, first, :west, edit gaps)
  add_gap(map, Place { ..first, column: first.column + width - 1 }, :east, edit gaps)
}

// Adds the gap on one side of a room's cell, if there's one that starts there.
inline fn add_gap(map: Grid, start: Place, side: Side, edit gaps: List<Gap>) {
  if not is_gap_at(map, start, side, 0) or is_gap_at(map, start, side, -1) { return }
  var width = 1
  while is_gap_at(map, start, side, width) { width += 1 }
  gaps.push(Gap { start, side, width })
}

// Says whether the cell that's `steps` along from `start` is inside, and has the outside on `side`.
inline fn is_gap_at(map: Grid, start: Place, side: Side, steps: Int) -> Bool {
  line = start.line + steps * side.right.abs()
  x = start.column - 1 + steps * side.down.abs()
  kind = map.kind(line, x)
  kind != outside and (kind & solid) == 0 and map.kind(line + side.down, x + side.right) == outside
}

// Spreads from the pending places through cells of the `open` kinds, and turns those into `mark`.
// It goes a run of a row at a time, and first shows `visit` the run's first cell and its width.
inline fn flood(
  edit map: Grid,
  edit pending: List<Place>,
  open: AsciiSet,
  mark: u8,
  visit: fn(Grid, Place, Int),
) {
  while pending.pop() is some(place) {
    if not open.has(map.kind(place.line, place.column - 1)) { continue }

    // The padding at each end of a row is never open, so it stops these searches.
    start = map.rows[place.line].start
    var from = place.column - 1
    end = map.kinds.skip(start + from, open) - start
    while open.has(map.kinds[start + from - 1]) { from -= 1 }

    visit(map, Place { line: place.line, column: from + 1 }, end - from)
    map.kinds[start + from..start + end].fill(mark)
    add_runs(map, place.line - 1, from, end, open, edit pending)
    add_runs(map, place.line + 1, from, end, open, edit pending)
  }
}

// Adds a place in each run of `open` cells between `from` and `end`, which count from 0.
inline fn add_runs(
  map: Grid,
  line: Int,
  from: Int,
  end: Int,
  open: AsciiSet,
  edit pending: List<Place>,
) {
  cells = map.kinds[map.rows[line].start..][..end]
  var x = from
  while cells[x..].find_in(open) is some(distance) {
    pending.push(Place { line, column: x + distance + 1 })
    x = cells.skip(x + distance, open)
  }
}
