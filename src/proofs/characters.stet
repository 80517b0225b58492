// What follows from the definition of a text's cells.
part of rules

// The second or third byte of a piece.
pub spec fn is_piece_tail(text: [u8], at: Int) -> Bool {
  is_piece_at(text, at - 1) or is_piece_at(text, at - 2)
}

// A *usual* byte is ASCII, or part of a piece.
pub spec fn is_usual(text: [u8], at: Int) -> Bool {
  0 <= at < text.size and (text[at] < 0x80 or is_piece_at(text, at) or is_piece_tail(text, at))
}

pub spec fn is_between_chars(text: [u8], at: Int) -> Bool {
  opaque

  0 <= at <= text.size and not is_inside_char(text, at)
}

pub spec fn is_usual_run(text: [u8], from: Int, to: Int) -> Bool {
  0 <= from <= to <= text.size
    and is_between_chars(text, from)
    and is_between_chars(text, to)
    and every at in from..to { is_usual(text, at) }
}

pub spec fn is_unusual_run(text: [u8], from: Int, to: Int) -> Bool {
  0 <= from <= to <= text.size
    and is_between_chars(text, from)
    and is_between_chars(text, to)
    and every at in from..to { text[at] >= 0x80 and not is_piece_at(text, at) }
}

pub spec fn are_piece_bytes(first: u8, middle: u8, last: u8) -> Bool {
  first == 0xE2
    and middle is 0x94 | 0x95
    and last is 0x80..=0xBF
    and is_piece(box_point(middle, last))
}

pub spec fn box_point(middle: u8, last: u8) -> Int {
  0x2500 + (Int(middle) - 0x94) * 64 + (Int(last) - 0x80)
}

pub proof fn piece_has_bytes(text: [u8], at: Int) {
  claim is_piece_at(text, at)
    == (0 <= at < text.size - 2 and are_piece_bytes(text[at], text[at + 1], text[at + 2]))
  claim if is_piece_at(text, at) {
    utf8_point(text, at) == box_point(text[at + 1], text[at + 2])
  }

  unfold is_piece_at(text, at)
}

// Pieces never overlap, and only their first bytes start a character.
pub proof fn piece_stands_alone(text: [u8], at: Int) {
  claim if is_piece_at(text, at) {
    0 <= at < text.size - 2
      and text[at] >= 0x80
      and text[at + 1] >= 0x80
      and text[at + 2] >= 0x80
      and not is_piece_at(text, at + 1)
      and not is_piece_at(text, at + 2)
      and is_between_chars(text, at)
      and not is_between_chars(text, at + 1)
      and not is_between_chars(text, at + 2)
      and is_between_chars(text, at + 3)
  }

  piece_has_bytes(text, at)
  piece_has_bytes(text, at + 1)
  piece_has_bytes(text, at + 2)
  unfold is_between_chars(text, at)
  unfold is_between_chars(text, at + 1)
  unfold is_between_chars(text, at + 2)
  unfold is_between_chars(text, at + 3)
}

pub proof fn one_more_char(text: [u8], at: Int) {
  require is_between_chars(text, at), 0 <= at < text.size

  spec end = at + char_size(text, at)
  claim end <= text.size and is_between_chars(text, end)
  claim cells_before(text, end) == cells_before(text, at) + cells_at(text, at)
  claim every later in at + 1..end { 0x80 <= text[later] < 0xC0 }

  unfold is_between_chars(text, at)
  unfold is_between_chars(text, end)
  prove end <= text.size
  prove every later in at + 1..end { cells_at(text, later) == [] } by {
    unfold cells_at(text, later)
  }

  unfold cells_before(text, at + 1)
  if end >= at + 2 { unfold cells_before(text, at + 2) }
  if end >= at + 3 { unfold cells_before(text, at + 3) }
  if end >= at + 4 { unfold cells_before(text, at + 4) }
}

pub proof fn one_more_ascii(text: [u8], at: Int) {
  require 0 <= at < text.size, text[at] < 0x80
  claim is_between_chars(text, at) and is_between_chars(text, at + 1)
  claim cells_before(text, at + 1) == cells_before(text, at) + [text[at]]

  unfold is_between_chars(text, at)
  one_more_char(text, at)
  unfold cells_at(text, at)
}

pub proof fn one_more_piece(text: [u8], at: Int) {
  require is_piece_at(text, at), 0 <= at < text.size - 2
  claim cells_before(text, at + 3)
    == cells_before(text, at) + [cell_for(box_point(text[at + 1], text[at + 2]))]

  piece_stands_alone(text, at)
  piece_has_bytes(text, at)
  one_more_char(text, at)
  unfold is_between_chars(text, at)
  unfold cells_at(text, at)
}

pub proof fn text_starts_empty(text: [u8]) {
  claim is_between_chars(text, 0) and cells_before(text, 0) == []

  unfold is_between_chars(text, 0)
  unfold cells_before(text, 0)
}

// A run of usual bytes ends with ASCII or with a whole piece, which is one cell.
pub proof fn last_usual_char(text: [u8], from: Int, to: Int) {
  require is_usual_run(text, from, to), from < to

  spec start = if text[to - 1] < 0x80 { to - 1 } else { to - 3 }
  spec cells = cells_before(text, to)
  claim is_usual_run(text, from, start)
  claim is_piece_at(text, start) == (text[to - 1] >= 0x80)
  claim not is_piece_tail(text, start) and every at in start + 1..to { not is_piece_at(text, at) }
  claim cells.size > 0 and cells[..cells.size - 1] == cells_before(text, start)
  claim bytes_of(cells[cells.size - 1]) == text[start..to]
  claim is_wall(cells[cells.size - 1]) == (is_piece_at(text, start) or text[start] is '-' | '|')

  prove is_usual(text, to - 1)
  piece_stands_alone(text, to - 1)
  piece_stands_alone(text, to - 2)
  piece_stands_alone(text, to - 3)
  piece_stands_alone(text, to - 4)
  piece_stands_alone(text, to - 5)
  if text[to - 1] < 0x80 {
    one_more_ascii(text, to - 1)
  } else {
    one_more_piece(text, to - 3)
    piece_has_bytes(text, to - 3)
    prove code_point(cells[cells.size - 1]) == box_point(text[to - 2], text[to - 1])
  }
}
