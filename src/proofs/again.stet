// Shows that what's printed is read back as it was drawn, and is then drawn the same way.
part of rules

// How many bytes have been printed for the text before `end`.
spec fn printed_size(text: [u8], key: Key, picture: [u8], end: Int) -> Int {
  with_walls(text, key, picture, end).size
}

proof fn printed_text_grows(text: [u8], key: Key, picture: [u8], from: Int, to: Int) {
  require 0 <= from <= to <= text.size
  decreases to
  claim with_walls(text, key, picture, from).is_prefix_of(with_walls(text, key, picture, to))

  if from < to { printed_text_grows(text, key, picture, from, to - 1) }
}

spec fn is_wall_byte(text: [u8], key: Key, at: Int) -> Bool {
  0 <= at < text.size and (is_piece_at(text, at) or key_rules.usual(key, text[at]) is '-' | '|')
}

// A wall never starts with a byte that could continue the character before it.
proof fn next_byte_is_alike(text: [u8], key: Key, picture: [u8], at: Int) {
  require 0 <= at <= text.size

  spec out = with_walls(text, key, picture, text.size)
  spec place = printed_size(text, key, picture, at)
  claim if at == text.size {
    place == out.size
  } else if not is_piece_tail(text, at) {
    place < out.size
      and if is_wall_byte(text, key, at) {
        out[place] is not 0x80..=0xBF and text[at] is not 0x80..=0xBF
      } else {
        out[place] == text[at] and printed_size(text, key, picture, at + 1) == place + 1
      }
  }

  if at == text.size { return }
  printed_text_grows(text, key, picture, at + 1, text.size)
}

proof fn other_char_is_kept(text: [u8], key: Key, picture: [u8], at: Int) {
  require 0 <= at < text.size, is_between_chars(text, at)
  require text[at] >= 0x80, not is_piece_at(text, at)

  spec out = with_walls(text, key, picture, text.size)
  spec place = printed_size(text, key, picture, at)
  claim place < out.size and out[place] == text[at]
  claim char_size(out, place) == char_size(text, at)
  claim printed_size(text, key, picture, at + char_size(text, at)) == place + char_size(text, at)
  claim if is_between_chars(out, place) { cells_at(out, place) == cells_at(text, at) }

  next_byte_is_alike(text, key, picture, at)
  next_byte_is_alike(text, key, picture, at + 1)
  next_byte_is_alike(text, key, picture, min(at + 2, text.size))
  next_byte_is_alike(text, key, picture, min(at + 3, text.size))
  prove utf8_whole(out, place) == utf8_whole(text, at)
  prove if utf8_whole(text, at) { utf8_point(out, place) == utf8_point(text, at) }
}

// Each cell is as it was typed, or else is a piece in place of a wall.
spec fn is_picture_for(text: [u8], key: Key, picture: [u8]) -> Bool {
  (typed, cells) = (cells_of(text), read_as(text, key))
  picture.size == typed.size and are_retyped(typed, cells) and every at in 0..typed.size {
    picture[at] == typed[at]
      or (is_wall(cells[at]) and is_solid(picture[at]) and is_cell(picture[at]))
  }
}

// What's printed for the text before `end` has the picture's cells. A new piece is read by the key,
// and every other cell has the meaning that it had.
spec fn is_read_back(text: [u8], key: Key, picture: [u8], end: Int) -> Bool {
  (out, place) = (with_walls(text, key, picture, text.size), printed_size(text, key, picture, end))
  (typed, cells) = (cells_before(text, end), cells_before(retyped(text, key), end))
  again = cells_before(retyped(out, key), place)
  is_between_chars(out, place)
    and place <= out.size
    and cells.size == typed.size <= picture.size
    and again.size == typed.size
    and cells_before(out, place) == picture[..typed.size]
    and every at in 0..typed.size {
      again[at]
        == if picture[at] == typed[at] { cells[at] } else { key_rules.usual(key, picture[at]) }
    }
}

proof fn char_is_read_back(text: [u8], key: Key, picture: [u8], at: Int) {
  require 0 <= at < text.size, is_between_chars(text, at), is_picture_for(text, key, picture)
  require is_read_back(text, key, picture, at)
  claim is_read_back(text, key, picture, at + char_size(text, at))

  (out, place) = (with_walls(text, key, picture, text.size), printed_size(text, key, picture, at))
  (usual, usual_out) = (retyped(text, key), retyped(out, key))
  (end, count) = (at + char_size(text, at), cells_before(text, at).size)
  cells_grow(text, end, text.size)
  cells_grow(usual, end, text.size)
  cells_stay_in_place(text, key, end)
  printed_text_grows(text, key, picture, end, text.size)
  if is_wall_byte(text, key, at) {
    wall_is_printed(text, key, picture, at)
    cell_is_read_back(out, key, place, picture[count])
  } else if text[at] < 0x80 {
    next_byte_is_alike(text, key, picture, at)
    one_more_ascii(text, at)
    one_more_ascii(usual, at)
    one_more_ascii(out, place)
    one_more_ascii(usual_out, place)
    cells_stay_in_place(text, key, at)
    cells_stay_in_place(out, key, place)
    rows_are_alike(cells_before(text, at), cells_before(out, place), count)
    rows_are_alike(cells_before(text, at), cells_before(usual, at), count)
    rows_are_alike(cells_before(out, place), cells_before(usual_out, place), count)
  } else {
    other_char_is_kept(text, key, picture, at)
    one_more_other(text, key, at)
    one_more_other(out, key, place)
  }
}

// A character that isn't ASCII has the same cells with any key.
proof fn one_more_other(text: [u8], key: Key, at: Int) {
  require 0 <= at < text.size, is_between_chars(text, at), text[at] >= 0x80

  spec (usual, end) = (retyped(text, key), at + char_size(text, at))
  claim end <= text.size and is_between_chars(text, end)
  claim cells_before(text, end) == cells_before(text, at) + cells_at(text, at)
  claim cells_before(usual, end) == cells_before(usual, at) + cells_at(text, at)

  char_is_retyped_alike(text, key, at)
  char_is_retyped_alike(text, key, at - 1)
  char_is_retyped_alike(text, key, at - 2)
  char_is_retyped_alike(text, key, at - 3)
  one_more_char(text, at)
  one_more_char(usual, at)
}

proof fn cell_is_read_back(text: [u8], key: Key, at: Int, cell: u8) {
  spec end = at + bytes_of(cell).size

  require is_cell(cell), cell != '\t', 0 <= at, end <= text.size, text[at..end] == bytes_of(cell)

  spec usual = retyped(text, key)
  claim is_between_chars(text, end) and end == at + char_size(text, at)
  claim cells_before(text, end) == cells_before(text, at) + [cell]
  claim cells_before(usual, end) == cells_before(usual, at) + [key_rules.usual(key, cell)]

  if cell < 0x80 {
    one_more_ascii(text, at)
    one_more_ascii(usual, at)
  } else {
    piece_has_bytes(text, at)
    piece_has_bytes(usual, at)
    prove is_piece_at(text, at) and is_piece_at(usual, at)
    piece_stands_alone(text, at)
    one_more_piece(text, at)
    one_more_piece(usual, at)
  }
}

proof fn wall_is_printed(text: [u8], key: Key, picture: [u8], at: Int) {
  require is_wall_byte(text, key, at), picture.size == cells_of(text).size

  spec (end, before) = (at + char_size(text, at), cells_before(text, at))
  spec (typed, usual) = (cells_before(text, end), retyped(text, key))
  claim before.size < picture.size and typed.size == before.size + 1
  claim typed == before + [typed[before.size]] and typed[before.size] != '\t'
  claim cells_before(usual, end)
    == cells_before(usual, at) + [key_rules.usual(key, typed[before.size])]
  claim with_walls(text, key, picture, end)
    == with_walls(text, key, picture, at) + bytes_of(picture[before.size])

  piece_stands_alone(text, at - 2)
  piece_stands_alone(text, at - 1)
  piece_stands_alone(text, at)
  usual_char_has_cell(text, at)
  if text[at] < 0x80 {
    one_more_ascii(text, at)
    one_more_ascii(usual, at)
  } else {
    one_more_piece(text, at)
    one_more_other(text, key, at)
    unfold with_walls(text, key, picture, at + 3) 3
  }
}

proof fn rest_is_read_back(text: [u8], key: Key, picture: [u8], at: Int) {
  require 0 <= at <= text.size, is_between_chars(text, at), is_picture_for(text, key, picture)
  require is_read_back(text, key, picture, at)
  decreases text.size - at
  claim is_read_back(text, key, picture, text.size)

  if at == text.size { return }
  char_is_read_back(text, key, picture, at)
  rest_is_read_back(text, key, picture, at + char_size(text, at))
}

// A wall may have become a door, if it was drawn as `+`.
spec fn have_same_walls(cells: [u8], again: [u8]) -> Bool {
  again.size == cells.size and every at in 0..cells.size {
    again[at] == cells[at] or (is_wall(cells[at]) and is_solid(again[at]))
  }
}

proof fn wall_stays_in_place(cells: [u8], again: [u8], line: Int, x: Int) {
  require have_same_walls(cells, again)
  claim line_start(again, line) == line_start(cells, line)
  claim is_solid_at(again, line, x) == is_solid_at(cells, line, x)
  claim if is_wall(symbol_at(again, line, x)) { is_wall(symbol_at(cells, line, x)) }
}

proof fn join_stays(cells: [u8], again: [u8], line: Int, x: Int, down: Int, right: Int) {
  require have_same_walls(cells, again)
  claim joins(again, line, x, down, right) == joins(cells, line, x, down, right)

  wall_stays_in_place(cells, again, line + down, x + right)
  wall_stays_in_place(cells, again, line + right, x + down)
  wall_stays_in_place(cells, again, line - right, x - down)
  wall_stays_in_place(cells, again, line + down + right, x + right + down)
  wall_stays_in_place(cells, again, line + down - right, x + right - down)
}

proof fn piece_is_kept(usual: u8, up: Bool, down: Bool, left: Bool, right: Bool, style: Style) {
  spec once = piece(usual, up, down, left, right, style)
  claim piece(once, up, down, left, right, style) == once

  // With `--wall +`, a corner is read back as a dash.
  claim if once == '+' {
    (up or down or left or right) and piece('-', up, down, left, right, style) == once
  }
}

proof fn cell_is_drawn_again(typed: u8, key: Key, cells: [u8], again: [u8], at: Int, style: Style) {
  require have_same_walls(cells, again), 0 <= at < cells.size

  spec once = drawn(typed, cells, at, style)

  require again[at] == if once == typed { cells[at] } else { key_rules.usual(key, once) }

  claim drawn(once, again, at, style) == once

  newlines_are_alike(cells, again, at)
  line = line_of(cells, at)
  x = at - line_start(cells, line)
  (up, down) = (joins(cells, line, x, -1, 0), joins(cells, line, x, 1, 0))
  (left, right) = (joins(cells, line, x, 0, -1), joins(cells, line, x, 0, 1))
  wall_stays_in_place(cells, again, line, x)
  join_stays(cells, again, line, x, -1, 0)
  join_stays(cells, again, line, x, 1, 0)
  join_stays(cells, again, line, x, 0, -1)
  join_stays(cells, again, line, x, 0, 1)
  piece_is_kept(cells[at], up, down, left, right, style)
}
