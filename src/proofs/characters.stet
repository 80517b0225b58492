// What follows from the definition of a text's cells.
part of rules

// The second or third byte of a piece.
pub spec fn is_piece_tail(text: [u8], at: Int) -> Bool {
  is_piece_at(text, at - 1) or is_piece_at(text, at - 2)
}

// A *raw* byte is a cell as it is.
pub spec fn is_raw(byte: u8) -> Bool { byte < 0x80 and byte != '\t' }

// A *usual* byte is raw, or part of a piece.
pub spec fn is_usual(text: [u8], at: Int) -> Bool {
  0 <= at < text.size and (is_raw(text[at]) or is_piece_at(text, at) or is_piece_tail(text, at))
}

pub spec fn is_between_chars(text: [u8], at: Int) -> Bool {
  opaque

  0 <= at <= text.size and not is_inside_char(text, at)
}

pub spec fn is_usual_run(text: [u8], from: Int, to: Int) -> Bool {
  0 <= from <= to <= text.size
    and is_between_chars(text, from)
    and is_between_chars(text, to)
    and every at in from..to { is_usual(text, at) }
}

pub spec fn is_unusual_run(text: [u8], from: Int, to: Int) -> Bool {
  0 <= from <= to <= text.size
    and is_between_chars(text, from)
    and is_between_chars(text, to)
    and every at in from..to { not is_raw(text[at]) and not is_piece_at(text, at) }
}

pub spec fn are_piece_bytes(first: u8, middle: u8, last: u8) -> Bool {
  first == 0xE2
    and middle is 0x94 | 0x95
    and last is 0x80..=0xBF
    and is_piece(box_point(middle, last))
}

pub spec fn box_point(middle: u8, last: u8) -> Int {
  0x2500 + (Int(middle) - 0x94) * 64 + (Int(last) - 0x80)
}

pub proof fn piece_has_bytes(text: [u8], at: Int) {
  claim is_piece_at(text, at)
    == (0 <= at < text.size - 2 and are_piece_bytes(text[at], text[at + 1], text[at + 2]))
  claim if is_piece_at(text, at) {
    utf8_point(text, at) == box_point(text[at + 1], text[at + 2])
  }
}

// Pieces never overlap, and only their first bytes start a character.
pub proof fn piece_stands_alone(text: [u8], at: Int) {
  claim if is_piece_at(text, at) {
    0 <= at < text.size - 2
      and text[at] >= 0x80
      and text[at + 1] >= 0x80
      and text[at + 2] >= 0x80
      and not is_piece_at(text, at + 1)
      and not is_piece_at(text, at + 2)
      and is_between_chars(text, at)
      and not is_between_chars(text, at + 1)
      and not is_between_chars(text, at + 2)
      and is_between_chars(text, at + 3)
  }
}

pub proof fn one_more_char(text: [u8], at: Int) {
  require is_between_chars(text, at), 0 <= at < text.size, text[at] != '\t'

  spec end = at + char_size(text, at)
  claim end <= text.size and is_between_chars(text, end)
  claim cells_before(text, end) == cells_before(text, at) + cells_at(text, at)
  claim every later in at + 1..end { 0x80 <= text[later] < 0xC0 }
}

pub proof fn one_more_ascii(text: [u8], at: Int) {
  require 0 <= at < text.size, text[at] < 0x80
  claim is_between_chars(text, at) and is_between_chars(text, at + 1)

  spec before = cells_before(text, at)
  claim cells_before(text, at + 1)
    == before + if text[at] == '\t' { tab_after(before) } else { [text[at]] }
}

pub proof fn one_more_piece(text: [u8], at: Int) {
  require is_piece_at(text, at), 0 <= at < text.size - 2
  claim cells_before(text, at + 3)
    == cells_before(text, at) + [cell_for(box_point(text[at + 1], text[at + 2]))]
}

pub proof fn text_starts_empty(text: [u8]) {
  claim is_between_chars(text, 0) and cells_before(text, 0) == []
}

// A run of usual bytes ends with ASCII or with a whole piece, which is one cell.
pub proof fn last_usual_char(text: [u8], from: Int, to: Int) {
  require is_usual_run(text, from, to), from < to

  spec start = if text[to - 1] < 0x80 { to - 1 } else { to - 3 }
  spec cells = cells_before(text, to)
  claim is_usual_run(text, from, start)
  claim is_piece_at(text, start) == (text[to - 1] >= 0x80)
  claim not is_piece_tail(text, start) and every at in start + 1..to { not is_piece_at(text, at) }
  claim cells.size > 0 and cells[..cells.size - 1] == cells_before(text, start)
  claim bytes_of(cells[cells.size - 1]) == text[start..to]
  claim is_wall(cells[cells.size - 1]) == (is_piece_at(text, start) or text[start] is '-' | '|')

  if text[to - 1] < 0x80 {} else {
    one_more_piece(text, to - 3)
    piece_has_bytes(text, to - 3)
  }
}

pub proof fn cells_grow(text: [u8], from: Int, to: Int) {
  require 0 <= from <= to <= text.size
  decreases to
  claim cells_before(text, from).is_prefix_of(cells_before(text, to))
  claim cells_before(text, to).size <= cells_before(text, from).size + 8 * (to - from)
  claim if every at in from..to { is_usual(text, at) } {
    cells_before(text, to).size <= cells_before(text, from).size + to - from
  }

  if from < to { cells_grow(text, from, to - 1) }
}

pub proof fn raw_text_is_its_cells(text: [u8], end: Int) {
  require 0 <= end <= text.size, every byte in text { is_raw(byte) }
  decreases end
  claim cells_before(text, end) == text[..end] and is_usual_run(text, 0, end)

  if end > 0 { raw_text_is_its_cells(text, end - 1) }
}

pub spec fn has_only_walls_changed(cells: [u8], key: Key, picture: [u8]) -> Bool {
  picture.size == cells.size and every at in 0..cells.size {
    picture[at] == cells[at] or is_wall(key_rules.usual(key, cells[at]))
  }
}

// Usual characters are written back from their cells.
pub proof fn usual_run_is_encoded(text: [u8], key: Key, picture: [u8], from: Int, to: Int) {
  require is_usual_run(text, from, to), has_only_walls_changed(cells_of(text), key, picture)
  decreases to

  spec first = cells_before(text, from).size
  spec end = cells_before(text, to).size
  claim first <= end <= picture.size
  claim with_walls(text, key, picture, to)
    == with_walls(text, key, picture, from) + encoded(picture[first..end])

  cells_grow(text, to, text.size)
  if from == to { return }

  last_usual_char(text, from, to)
  start = if text[to - 1] < 0x80 { to - 1 } else { to - 3 }
  usual_run_is_encoded(text, key, picture, from, start)
  one_more_encoded(picture, first, end - 1)
  prove cells_of(text)[end - 1] == cells_before(text, to)[end - 1]
  prove with_walls(text, key, picture, to)
      == with_walls(text, key, picture, start) + bytes_of(picture[end - 1]) by {
    unfold with_walls(text, key, picture, to)
  }
}

// Other characters are copied from the text, and none of their cells is a newline.
pub proof fn unusual_run_is_copied(text: [u8], key: Key, picture: [u8], from: Int, to: Int) {
  require 0 <= from <= to <= text.size, is_between_chars(text, from)
  require every at in from..to { not is_raw(text[at]) and not is_piece_at(text, at) }
  decreases to

  spec cells = cells_before(text, to)
  claim with_walls(text, key, picture, to) == with_walls(text, key, picture, from) + text[from..to]
  claim cells_before(text, from).size <= cells.size
  claim every at in cells_before(text, from).size..cells.size { cells[at] != '\n' }

  if from == to { return }
  unusual_run_is_copied(text, key, picture, from, to - 1)
}

// With its own cells as the picture, a text stays as it is.
pub proof fn own_walls_change_nothing(text: [u8], key: Key, end: Int) {
  require 0 <= end <= text.size, not is_piece_tail(text, end)
  decreases end
  claim with_walls(text, key, cells_of(text), end) == text[..end]

  unfold with_walls(text, key, cells_of(text), end)
  if end == 0 { return }
  cells_grow(text, end, text.size)
  piece_stands_alone(text, end - 3)
  piece_stands_alone(text, end - 4)
  if is_piece_at(text, end - 3) {
    own_walls_change_nothing(text, key, end - 3)
    last_usual_char(text, end - 3, end)
  } else {
    own_walls_change_nothing(text, key, end - 1)
  }
}

pub proof fn usual_char_has_cell(text: [u8], at: Int) {
  require 0 <= at < text.size, is_raw(text[at]) or is_piece_at(text, at)

  spec place = cells_before(text, at).size
  claim place < cells_of(text).size and (text[at] >= 0x80 or cells_of(text)[place] == text[at])

  if text[at] < 0x80 { one_more_ascii(text, at) } else { one_more_piece(text, at) }
}

// If some bytes are all spaces, tabs or `other`, then their cells are all spaces or `other`.
pub proof fn spaces_stay_spaces(text: [u8], from: Int, to: Int, other: u8) {
  require 0 <= from <= to <= text.size, is_raw(other)
  require every at in from..to { text[at] is ' ' | '\t' or text[at] == other }
  decreases to

  spec (first, cells) = (cells_before(text, from).size, cells_before(text, to))
  claim first <= cells.size
  claim every at in first..cells.size { cells[at] == ' ' or cells[at] == other }

  if from < to { spaces_stay_spaces(text, from, to - 1, other) }
}

// Each newline in the text is one among its cells, and there are no others.
pub proof fn cells_have_same_lines(text: [u8], at: Int) {
  require 0 <= at <= text.size
  decreases at

  spec cells = cells_of(text)
  spec place = cells_before(text, at).size
  claim place <= cells.size and line_of(cells, place) == line_of(text, at)
  claim if at == 0 {
    place == 0
  } else if text[at - 1] == '\n' {
    place > 0 and cells[place - 1] == '\n'
  }

  cells_grow(text, at, text.size)
  if at == 0 { return }
  cells_have_same_lines(text, at - 1)
  if text[at - 1] == '\t' {
    one_more_ascii(text, at - 1)
    no_newline_between(cells, cells_before(text, at - 1).size, place)
  }
}
