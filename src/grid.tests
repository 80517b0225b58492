test "each symbol has its kind" {
  grid = Grid.new("-|+/.@ #\t\r\n")
  expect List.filled_by(10, x => grid.kind(1, x))
    == [dash, bar, door, door, floor, thing, blank, blank, blank, blank]
}

test "a comment is an empty row" {
  grid = Grid.new("..\n; -.\n.;")
  expect grid.rows.map(row => row.width) == [0, 2, 0, 2, 0]
  expect grid.kind(2, 0) == outside
}

expect Grid.new("").line_count() == 0

test "every neighbor that's off the map is outside" (widths: [u8; 4]) {
  grid = Grid.new(widths.map(width => ".".repeat(width) + "\n").join(""))
  for y, width in widths {
    for x in 0..Int(width) {
      for near_y in y - 1..=y + 1 {
        for near_x in x - 1..=x + 1 {
          is_on_map = widths.get(near_y) is some(end) and 0 <= near_x < end
          expect grid.kind(near_y + 1, near_x) == if is_on_map { floor } else { outside }
        }
      }
    }
  }
}

test "one long row doesn't pad all the others" {
  expect Grid.new("-".repeat(5000) + "\n|".repeat(5000)).kinds.size < 200_000
}
