// Shows that retyping a text in the usual symbols moves none of its cells.
part of rules

// ASCII stays ASCII, and no other byte changes.
proof fn char_is_retyped_alike(text: [u8], key: Key, at: Int) {
  spec usual = retyped(text, key)
  claim char_size(usual, at) == char_size(text, at)
  claim if 0 <= at < text.size and text[at] >= 0x80 {
    utf8_whole(usual, at) == utf8_whole(text, at)
      and if utf8_whole(text, at) { utf8_point(usual, at) == utf8_point(text, at) }
  }
}

proof fn cell_is_retyped_alike(text: [u8], key: Key, at: Int) {
  require 0 <= at < text.size, text[at] >= 0x80
  claim cells_at(retyped(text, key), at) == cells_at(text, at)

  char_is_retyped_alike(text, key, at)
}

spec fn have_same_newlines(a: [u8], b: [u8]) -> Bool {
  a.size == b.size and every at in 0..a.size { (a[at] == '\n') == (b[at] == '\n') }
}

proof fn rows_are_alike(typed: [u8], cells: [u8], end: Int) {
  require have_same_newlines(typed, cells), 0 <= end <= cells.size
  decreases end
  claim cells_in_row(cells, end) == cells_in_row(typed, end)

  if end > 0 { rows_are_alike(typed, cells, end - 1) }
}

proof fn newlines_are_alike(typed: [u8], cells: [u8], end: Int) {
  require have_same_newlines(typed, cells), 0 <= end <= cells.size
  decreases end
  claim after_newlines(cells, end) == after_newlines(typed, end)

  if end > 0 { newlines_are_alike(typed, cells, end - 1) }
}

pub proof fn cells_stay_in_place(text: [u8], key: Key, end: Int) {
  require 0 <= end <= text.size
  decreases end

  spec (typed, cells) = (cells_before(text, end), cells_before(retyped(text, key), end))
  claim are_retyped(typed, cells)

  // The key doesn't apply to a stand-in.
  claim every at in 0..cells.size {
    cells[at] == typed[at] or cells[at] == key_rules.usual(key, typed[at])
  }

  if end == 0 { return }
  cells_stay_in_place(text, key, end - 1)
  before = cells_before(text, end - 1)
  rows_are_alike(before, cells_before(retyped(text, key), end - 1), before.size)
  if text[end - 1] < 0x80 {
    one_more_ascii(text, end - 1)
    one_more_ascii(retyped(text, key), end - 1)
  } else {
    cell_is_retyped_alike(text, key, end - 1)
  }
}

pub proof fn no_key_retypes_nothing(text: [u8], key: Key) {
  claim if every byte: u8 { key_rules.usual(key, byte) == byte } { retyped(text, key) == text }
}

pub proof fn picture_has_only_walls_changed(text: [u8], key: Key, style: Style) {
  spec (typed, cells) = (cells_of(text), read_as(text, key))
  claim are_retyped(typed, cells)
  claim has_only_walls_changed(typed, key, picture_of(typed, cells, style))

  cells_stay_in_place(text, key, text.size)
}

// It doesn't matter whether the tabs are typed out before or after the text is retyped.
proof fn tabs_are_retyped_alike(text: [u8], key: Key, end: Int) {
  require 0 <= end <= text.size
  decreases end
  claim retyped(typed_out(text, end), key) == typed_out(retyped(text, key), end)

  if end == 0 { return }
  if text[end - 1] == '\t' {
    before = cells_before(text, end - 1)
    cells_stay_in_place(text, key, end - 1)
    rows_are_alike(before, cells_before(retyped(text, key), end - 1), before.size)
    prove retyped(with_spaces_at(text, end - 1), key) == with_spaces_at(retyped(text, key), end - 1)
    tabs_are_retyped_alike(with_spaces_at(text, end - 1), key, end - 1)
  } else {
    tabs_are_retyped_alike(text, key, end - 1)
  }
}
