type Class = solid | ground | blank

fn Board.class(self, line: Int, x: Int) -> Class {
  match (@is_solid(line, x), @is_filled(line, x)) {
    (true, true) => :solid
    (false, true) => :ground
    (false, false) => :blank
    (true, false) => panic("a solid cell isn't filled")
  }
}

test "each symbol has its class" {
  board = Board.new("-|+/.@ #\t\r\n")
  expect List.filled_by(10, x => board.class(1, x))
    == [:solid, :solid, :solid, :solid, :ground, :ground, :blank, :blank, :blank, :blank]
}

test "a comment is all blank" {
  board = Board.new("..\n; -.\n.;")
  expect List.filled_by(5, line => board.width(line)) == [0, 2, 4, 2, 0]
  for x in 0..4 { expect board.class(2, x) == :blank }
  expect board.class(3, 1) == :ground
}

test "a comment's indent can end anywhere in a word or a span" {
  indent = " ".repeat(each(0, 62, 126, 254) + each(0..4))
  board = Board.new("{indent};.\n{indent}\n{indent}.;\n{indent}")
  expect board.class(1, indent.size + 1) == :blank
  expect board.class(3, indent.size) == :ground
}

expect Board.new("").line_count() == 0

test "every neighbor that's off the map is blank, whatever was there before" (
  drawn: [(u16, u8); 9],
) {
  widths = drawn.map(((width, scale)) => Int(width) % [3, 3, 70, 700][Int(scale % 4)])
  var board = Board.new("-".repeat(3000))
  board.lay_out(widths.map(width => ".".repeat(width) + "\n").join(""))
  for y, width in widths {
    if width == 0 { continue }
    for near_y in y - 1..=y + 1 {
      for near_x in -1..=width {
        is_on_map = widths.get(near_y) is some(end) and 0 <= near_x < end
        expect board.class(near_y + 1, near_x) == if is_on_map { :ground } else { :blank }
      }
    }
  }
}

test "one long row doesn't pad all the others" {
  expect Board.new("-".repeat(5000) + "\n|".repeat(5000)).solid.size < 6000
}

test "one tab, or one byte that isn't ASCII, is noticed, wherever it is" {
  var text = copy "..\n".repeat(1500).bytes, board = Board {}
  expect board.lay_out_raw(text) and board.line_count() == 1500
  text[each(0, 63, 2047, 2048, 4499)] = each(0x80, '\t')
  expect not board.lay_out_raw(text)
}

test "a chunk can be all newlines" {
  board = Board.new("\n".repeat(each(2047, 2048, 4096)) + ".")
  expect board.class(board.line_count(), 0) == :ground
}
