// Shows that typing out a text's tabs doesn't change its cells.
part of rules

// A character's cell depends on no bytes beyond the nearest ASCII one on each side.
spec fn is_fenced(text: [u8], from: Int, to: Int) -> Bool {
  0 <= from <= to <= text.size
    and (from == 0 or text[from - 1] < 0x80)
    and (to == text.size or text[to] < 0x80)
}

proof fn fenced_char_is_alike(text: [u8], from: Int, own: [u8], at: Int) {
  require is_fenced(text, from, from + own.size), own == text[from..from + own.size]
  require -3 <= at < own.size
  claim if at >= 0 {
    char_size(text, from + at) == char_size(own, at)
      and utf8_whole(text, from + at) == utf8_whole(own, at)
      and if utf8_whole(own, at) { utf8_point(text, from + at) == utf8_point(own, at) }
  } else {
    char_size(text, from + at) <= -at
  }
}

proof fn fenced_cell_is_alike(text: [u8], from: Int, own: [u8], at: Int) {
  require is_fenced(text, from, from + own.size), own == text[from..from + own.size]
  require 0 <= at < own.size
  claim cells_at(text, from + at) == cells_at(own, at)

  fenced_char_is_alike(text, from, own, at)
}

// If two texts have had the same cells so far, and go on with the same run, they still have.
proof fn cells_stay_alike(a: [u8], a_from: Int, b: [u8], b_from: Int, run: [u8], size: Int) {
  require is_fenced(a, a_from, a_from + run.size), run == a[a_from..a_from + run.size]
  require is_fenced(b, b_from, b_from + run.size), run == b[b_from..b_from + run.size]
  require cells_before(a, a_from) == cells_before(b, b_from), 0 <= size <= run.size
  decreases size
  claim cells_before(a, a_from + size) == cells_before(b, b_from + size)

  if size == 0 { return }
  cells_stay_alike(a, a_from, b, b_from, run, size - 1)
  fenced_cell_is_alike(a, a_from, run, size - 1)
  fenced_cell_is_alike(b, b_from, run, size - 1)
}

proof fn one_tab_is_spaces(text: [u8], at: Int) {
  require 0 <= at < text.size, text[at] == '\t'
  claim cells_of(with_spaces_at(text, at)) == cells_of(text)

  spaced = with_spaces_at(text, at)
  end = at + tab_after(cells_before(text, at)).size
  cells_stay_alike(text, 0, spaced, 0, text[..at], at)
  raw_run_is_its_cells(spaced, at, end)
  cells_stay_alike(text, at + 1, spaced, end, text[at + 1..], text.size - at - 1)
}

proof fn raw_run_is_its_cells(text: [u8], from: Int, to: Int) {
  require 0 <= from <= to <= text.size, every at in from..to { is_raw(text[at]) }
  decreases to
  claim cells_before(text, to) == cells_before(text, from) + text[from..to]

  if from < to { raw_run_is_its_cells(text, from, to - 1) }
}

proof fn earlier_tabs_are_spaces(text: [u8], end: Int) {
  require 0 <= end <= text.size, every at in end..text.size { text[at] != '\t' }
  decreases end
  claim cells_of(typed_out(text, end)) == cells_of(text)
  claim every byte in typed_out(text, end) { byte != '\t' }

  if end == 0 { return }
  if text[end - 1] == '\t' {
    one_tab_is_spaces(text, end - 1)
    earlier_tabs_are_spaces(with_spaces_at(text, end - 1), end - 1)
  } else {
    earlier_tabs_are_spaces(text, end - 1)
  }
}
