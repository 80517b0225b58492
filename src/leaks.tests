import ./plain { Plan, Step }
import ./random_maps
import ./symbols

fn find(text: Str) -> List<Leak> {
  var cells = List<u8>(), specials = List<symbols.Special>()
  count = symbols.decode(text, edit cells, edit specials)
  cells.truncate(count)
  var map = Board.new(cells), tracer = Tracer.new()
  tracer.find(edit map, cells)
}

// Lists the program's gaps in the form that the plain version does, so that they can be compared.
pub fn as_plain_gaps(leaks: [Leak]) -> List<plain.Gap> {
  leaks.flat_map(leak => leak.gaps.map(gap => plain.Gap {
    room: (leak.room.line, leak.room.column),
    start: (gap.start.line, gap.start.column),
    side: gap.side.name,
    width: gap.width,
  }))
}

// Describes each gap as "ROOM START SIDE WIDTH", which is short enough to write out in a test.
fn gaps_in(text: Str) -> List<Text> {
  as_plain_gaps(find(text)).map(gap => {
    "{gap.room.0}:{gap.room.1} {gap.start.0}:{gap.start.1} {gap.side} {gap.width}"
  })
}

test "doors seal a room" { expect gaps_in("-+--\n|../\n----") == [] }
test "a missing corner doesn't leak" { expect gaps_in(" --\n|..|\n --") == [] }
test "a pit isn't the outside" { expect gaps_in("-----\n|. .|\n-----") == [] }
test "a label or a corridor isn't a room" { expect gaps_in("Crypt ###\n; Fig. 1") == [] }
test "a courtyard isn't the outside" { expect gaps_in("-----\n|.  |\n|-| |\n-----") == [] }

test "a blank in a wall" { expect gaps_in("--  -\n|...|\n-----") == ["2:2 2:3 north 2"] }

test "a dot in a wall" {
  expect gaps_in("----\n...|\n...|\n----") == ["2:1 2:1 west 2"]
}

test "a short row" { expect gaps_in("----\n|..\r\n----") == ["2:2 2:3 east 1"] }
test "a missing last row" { expect gaps_in("----\n|..|") == ["2:2 2:2 south 2"] }
test "a monster in a gap" { expect gaps_in("-D--\n|..|\n----") == ["2:2 1:2 north 1"] }
test "a corridor with no door" { expect gaps_in("---\n|.##\n---") == ["2:2 2:2 east 1"] }

test "a pit in a leaking room isn't its gap" {
  expect gaps_in("-----\n|. ..\n-----") == ["2:2 2:5 east 1"]
}

test "a title above a gap isn't part of the room" {
  expect gaps_in("Crypt\n-- --\n|...|\n-----") == ["3:2 3:3 north 1"]
  expect gaps_in("Crypt\n--.--\n|...|\n-----") == ["2:3 2:3 north 1"]
}

test "a label can run across words of the board" {
  margin = " ".repeat(each(0, 60))
  label = "x".repeat(140)
  text = "{margin}{label} y\n{margin}|{".".repeat(138)}|\n{margin}{"-".repeat(140)}"
  expect gaps_in(text) == ["2:{margin.size + 2} 2:{margin.size + 2} north 138"]
}

test "a monster just inside a gap doesn't move it" {
  expect gaps_in("-- --\n|.D.|\n|...|\n-----") == ["2:2 2:3 north 1"]
}

test "a door keeps a leak from the next room" {
  expect gaps_in("-----\n|.+. \n-----") == ["2:4 2:4 east 1"]
}

test "each kind of blank is a gap in a wall, and nothing else is" {
  symbol =
    Char.of(u32(each(0..0x100) + each(0, 0x1600, 0x2000, 0x3000))) else panic("no such symbol")
  text = "-{symbol}-\n|.|\n---"
  expect as_plain_gaps(find(text)) == plain.leaks(text)
}

test "a byte-order mark isn't a gap, and doesn't hide a comment" {
  expect gaps_in("\u{FEFF}; Fig. 1\n-\u{FEFF}--\n|.\u{FEFF}|\n---") == []
}

table Palette   | symbols: Str {
  mostly_sealed | "---|||+.. "
  open          | "-|-|...   "
  cluttered     | "---|||+/...  #@é;\t"
  invisible     | "---|||...@;\u{0}\u{7F}\u{A0}\u{3000}\u{FEFF}\u{200B}"
}

test "ragged maps match the plain version" (seed: u32, palette: Palette) {
  text = random_maps.scribble(seed, palette.symbols)
  expect as_plain_gaps(find(text)) == plain.leaks(text)
}

test "a map of several bands matches the plain version" (seed: u32, palette: Palette) {
  text = random_maps.sprawl(seed, palette.symbols)
  expect as_plain_gaps(find(text)) == plain.leaks(text)
}

test "a large dungeon matches the plain version" (seed: u32) {
  text = random_maps.dungeon(seed)
  expect as_plain_gaps(find(text)) == plain.leaks(text)
}

// The next tests know nothing of rooms, labels or pits, but only how to walk off the map.

type MapKind = scribble(Palette) | sprawl(Palette) | dungeon

fn any_map(kind: MapKind, seed: u32) -> Text {
  match kind {
    :scribble(palette) => random_maps.scribble(seed, palette.symbols)
    :sprawl(palette) => random_maps.sprawl(seed, palette.symbols)
    :dungeon => random_maps.dungeon(seed)
  }
}

fn coordinates(place: Place) -> plain.Cell { (place.column - 1, place.line - 1) }

// The steps out through a gap, by the name that the report gives its side.
fn openings(gap: Gap) -> List<Step> {
  (x, y) = coordinates(gap.start)
  (_, dx, dy) = plain.sides.first_where(side => side.0 == gap.side.name) else panic("no such side")
  List.filled_by(gap.width, n => {
    from = (x + n * dy.abs(), y + n * dx.abs())
    (from, (from.0 + dx, from.1 + dy))
  })
}

// Returns where one can walk to from `starts`, if the `closed` steps can't be taken either way.
fn walk_around(plan: Plan, starts: [plain.Cell], closed: Set<Step>) -> Set<plain.Cell> {
  plan.walk(starts, (from, to) => not closed.has((from, to)) and not closed.has((to, from)))
}

fn all_openings(leaks: [Leak]) -> Set<Step> {
  Set.of(leaks.flat_map(leak => leak.gaps.flat_map(openings)))
}

test "closing the reported gaps seals the map" (seed: u32, kind: MapKind) {
  text = any_map(kind, seed)
  plan = Plan.new(text)
  reached = walk_around(plan, plan.dots(), all_openings(find(text)))
  expect not reached.any(cell => plan.is_off_map(cell))
}

test "a flagged room leaks through each of its gaps, even with the rest closed" (
  seed: u32,
  kind: MapKind,
) {
  text = any_map(kind, seed)
  (plan, leaks) = (Plan.new(text), find(text))
  closed = all_openings(leaks)
  outside = walk_around(plan, plan.beyond_edge(), closed)
  for leak in leaks {
    (x, y) = coordinates(leak.room)
    expect plan.rows[y][x] == '.' and not leak.gaps.is_empty()
    inside = walk_around(plan, [(x, y)], closed)
    for (from, to) in all_openings([leak]) { expect inside.has(from) and outside.has(to) }
  }
}
