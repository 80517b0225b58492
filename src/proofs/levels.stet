// Shows that nothing in some levels depends on the text around them.
part of level_rules

// Whole lines of `whole`, which start at `first`.
spec fn are_lines_of(whole: [u8], first: Int, own: [u8]) -> Bool {
  0 <= first
    and first + own.size <= whole.size
    and own == whole[first..first + own.size]
    and (first == 0 or whole[first - 1] == '\n')
    and (first + own.size == whole.size or (own.size > 0 and own[own.size - 1] == '\n'))
}

spec fn is_blank_line(cells: [u8], line: Int) -> Bool {
  every x in 0..rules.width(cells, line) { rules.is_blank(rules.symbol_at(cells, line, x)) }
}

spec fn has_blank_line_at(cells: [u8], line: Int) -> Bool {
  is_blank_line(cells, line) or is_blank_line(cells, line + 1)
}

// `own` has the lines after the first `skipped`, and there's a blank line at each of its ends.
spec fn stands_apart(whole: [u8], own: [u8], skipped: Int) -> Bool {
  has_blank_line_at(whole, skipped)
    and has_blank_line_at(whole, skipped + rules.line_count(own))
    and has_same_lines(whole, own, skipped)
}

spec fn has_same_lines(whole: [u8], own: [u8], skipped: Int) -> Bool {
  opaque

  every line in 1..rules.line_count(own) + 1 { is_same_line(whole, skipped + line, own, line) }
}

spec fn is_same_line(whole: [u8], whole_line: Int, own: [u8], line: Int) -> Bool {
  rules.width(whole, whole_line) == rules.width(own, line)
    and every x in 0..rules.width(own, line) {
      rules.symbol_at(whole, whole_line, x) == rules.symbol_at(own, line, x)
    }
}

proof fn newlines_are_alike(whole: [u8], first: Int, own: [u8], end: Int) {
  require are_lines_of(whole, first, own), 0 <= end <= own.size
  decreases end

  spec before = rules.after_newlines(whole, first)
  spec all = rules.after_newlines(whole, first + end)
  spec places = rules.after_newlines(own, end)
  claim all.size == before.size + places.size
  claim every n in 0..places.size { all[before.size + n] == first + places[n] }

  if end > 0 { newlines_are_alike(whole, first, own, end - 1) }
}

proof fn line_starts_alike(whole: [u8], first: Int, own: [u8], line: Int) {
  require are_lines_of(whole, first, own), own.size > 0, 1 <= line <= rules.line_count(own) + 1

  spec skipped = rules.line_of(whole, first) - 1
  claim rules.line_start(whole, skipped + line) == first + rules.line_start(own, line)

  newlines_are_alike(whole, first, own, own.size)
  rules.newlines_grow(whole, first + own.size, whole.size)
  rules.line_starts_after_newline(whole, first)
}

proof fn lines_are_alike(whole: [u8], first: Int, own: [u8]) {
  require are_lines_of(whole, first, own)

  spec skipped = rules.line_of(whole, first) - 1
  claim has_same_lines(whole, own, skipped)

  prove every line in 1..rules.line_count(own) + 1 {
    is_same_line(whole, skipped + line, own, line)
  } by {
    rules.line_ends_at_newline(own, line)
    line_starts_alike(whole, first, own, line)
  }
}

proof fn line_is_alike(whole: [u8], own: [u8], skipped: Int, line: Int, x: Int) {
  require has_same_lines(whole, own, skipped)
  claim if 1 <= line <= rules.line_count(own) {
    rules.symbol_at(whole, skipped + line, x) == rules.symbol_at(own, line, x)
      and rules.is_on_map(whole, skipped + line, x) == rules.is_on_map(own, line, x)
  } else {
    not rules.is_on_map(own, line, x)
  }
}

// A wall's own line isn't blank, so if it's at either end of the levels then the next one is.
proof fn neighbor_is_alike(
  whole: [u8],
  own: [u8],
  skipped: Int,
  line: Int,
  x: Int,
  near: Int,
  near_x: Int,
) {
  require stands_apart(whole, own, skipped),
    rules.is_solid_at(own, line, x),
    line - 1 <= near <= line + 1
  claim rules.is_solid_at(whole, skipped + near, near_x) == rules.is_solid_at(own, near, near_x)
}

proof fn cell_is_drawn_alike(typed: u8, whole: [u8], own: [u8], first: Int, at: Int, style: Style) {
  spec skipped = rules.line_of(whole, first) - 1

  require are_lines_of(whole, first, own), stands_apart(whole, own, skipped), 0 <= at < own.size

  claim rules.drawn(typed, whole, first + at, style) == rules.drawn(typed, own, at, style)

  line = rules.line_of(own, at)
  x = at - rules.line_start(own, line)
  newlines_are_alike(whole, first, own, at)
  rules.cell_has_line(own, at)
  line_starts_alike(whole, first, own, line)
  line_is_alike(whole, own, skipped, line, x)
  if rules.is_solid_at(own, line, x) {
    neighbor_is_alike(whole, own, skipped, line, x, line - 1, x)
    neighbor_is_alike(whole, own, skipped, line, x, line - 1, x + 1)
    neighbor_is_alike(whole, own, skipped, line, x, line, x - 1)
    neighbor_is_alike(whole, own, skipped, line, x, line, x + 1)
    neighbor_is_alike(whole, own, skipped, line, x, line + 1, x)
    neighbor_is_alike(whole, own, skipped, line, x, line + 1, x + 1)
  }
}

// No character has a newline in it, so none crosses either end of some lines.
proof fn char_is_alike(text: [u8], from: Int, own: [u8], at: Int) {
  require are_lines_of(text, from, own), -3 <= at < own.size
  claim if at >= 0 {
    rules.char_size(text, from + at) == rules.char_size(own, at)
  } else {
    rules.char_size(text, from + at) <= -at
  }

  claim if at >= 0 {
    utf8_whole(text, from + at) == utf8_whole(own, at)
      and if utf8_whole(own, at) { utf8_point(text, from + at) == utf8_point(own, at) }
  }

  claim if at >= -2 {
    rules.is_piece_at(text, from + at) == rules.is_piece_at(own, at)
  }
}

proof fn cells_are_alike(text: [u8], from: Int, own: [u8], end: Int) {
  require are_lines_of(text, from, own), 0 <= end <= own.size
  decreases end
  claim rules.cells_before(text, from + end)
    == rules.cells_before(text, from) + rules.cells_before(own, end)

  if end == 0 { return }
  cells_are_alike(text, from, own, end - 1)
  (before, own_before) =
    (rules.cells_before(text, from + end - 1), rules.cells_before(own, end - 1))
  prove rules.tab_after(before) == rules.tab_after(own_before) by {
    if from > 0 { rules.one_more_ascii(text, from - 1) }
    rules.row_counts_alike(before, rules.cells_before(text, from).size, own_before, own_before.size)
  }

  prove rules.cells_at(text, from + end - 1) == rules.cells_at(own, end - 1) by {
    char_is_alike(text, from, own, end - 1)
  }
}

proof fn walls_are_alike(
  text: [u8],
  key: Key,
  from: Int,
  to: Int,
  picture: [u8],
  own_picture: [u8],
  end: Int,
) {
  require 0 <= from <= end <= to <= text.size

  spec own = text[from..to]
  spec first = rules.cells_before(text, from).size

  require are_lines_of(text, from, own), own_picture.size == rules.cells_of(own).size
  require first + own_picture.size <= picture.size,
    every at in 0..own_picture.size { own_picture[at] == picture[first + at] }
  decreases end

  claim rules.with_walls(text, key, picture, end)
    == rules.with_walls(text, key, picture, from)
      + rules.with_walls(own, key, own_picture, end - from)

  if end == from { return }
  walls_are_alike(text, key, from, to, picture, own_picture, end - 1)
  at = end - 1 - from
  cells_are_alike(text, from, own, at)
  char_is_alike(text, from, own, at)
  char_is_alike(text, from, own, at - 1)
  char_is_alike(text, from, own, at - 2)
  if rules.is_raw(own[at]) or rules.is_piece_at(own, at) { rules.usual_char_has_cell(own, at) }
}

proof fn break_is_blank(text: [u8], at: Int) {
  require is_break(text, at)
  claim is_blank_line(rules.cells_of(text), rules.line_of(text, at))

  (cells, line) = (rules.cells_of(text), rules.line_of(text, at))
  first = rules.cells_before(text, at).size
  rules.cells_have_same_lines(text, at)
  rules.line_starts_after_newline(cells, first)
  prove every mark in at..text.size {
    if text[mark] == ';' and rules.is_indent(text, at, mark) { rules.is_comment(cells, line) }
  } by {
    rules.spaces_stay_spaces(text, at, mark, ' ')
    rules.cells_grow(text, mark, text.size)
    rules.usual_char_has_cell(text, mark)
  }

  prove every end in at..text.size {
    if text[end] == '\n' and are_spaces(text, at, end) { is_blank_line(cells, line) }
  } by {
    rules.spaces_stay_spaces(text, at, end, '\r')
    rules.cells_grow(text, end + 1, text.size)

    rules.line_ends_at_newline(cells, line)
  }
}

proof fn has_blank_line_between(text: [u8], at: Int) {
  require is_between_levels(text, at), 0 <= at < text.size
  claim has_blank_line_at(rules.cells_of(text), rules.line_of(text, at) - 1)

  if at == 0 {} else if is_break(text, at) {
    break_is_blank(text, at)
  } else {
    line = rules.line_of(text, at - 1)
    rules.cell_has_line(text, at - 1)
    rules.line_has_cell(text, line, rules.line_start(text, line))
  }
}

proof fn levels_stand_apart(text: [u8], from: Int, to: Int) {
  require are_levels(text, from, to)

  spec cells = rules.cells_of(text)
  spec own = rules.cells_of(text[from..to])
  spec first = rules.cells_before(text, from).size
  spec skipped = rules.line_of(text, from) - 1
  claim are_lines_of(text, from, text[from..to]) and are_lines_of(cells, first, own)
  claim skipped == rules.line_of(cells, first) - 1 and stands_apart(cells, own, skipped)

  cells_are_alike(text, from, text[from..to], to - from)
  rules.cells_grow(text, to, text.size)
  rules.cells_have_same_lines(text, from)
  rules.cells_have_same_lines(text, to)
  lines_are_alike(cells, first, own)
  has_blank_line_between(text, from)
  newlines_are_alike(cells, first, own, own.size)
  if to < text.size {} else {
    rules.is_empty_beyond(cells, skipped + rules.line_count(own) + 1)
  }
}

proof fn break_is_retyped_alike(text: [u8], key: Key, at: Int) {
  claim if is_break(text, at) { is_break(retyped(text, key), at) }
}

// A key can't name anything that a break is made of.
proof fn cut_is_retyped_alike(text: [u8], key: Key, at: Int) {
  require is_between_levels(text, at), 0 <= at <= text.size

  spec usual = retyped(text, key)
  claim is_between_levels(usual, at) and rules.line_of(usual, at) == rules.line_of(text, at)

  // The break is the line after the cut, or the one before it.
  break_is_retyped_alike(text, key, at)
  break_is_retyped_alike(text, key, rules.line_start(text, rules.line_of(text, at - 1)))
}

proof fn levels_are_retyped_alike(text: [u8], key: Key, from: Int, to: Int) {
  require are_levels(text, from, to)

  spec usual = retyped(text, key)
  claim are_levels(usual, from, to) and rules.line_of(usual, from) == rules.line_of(text, from)
  claim retyped(text[from..to], key) == usual[from..to]

  cut_is_retyped_alike(text, key, from)
  cut_is_retyped_alike(text, key, to)  // The same goes for the other end.
}

spec fn moved(cell: Cell, lines: Int) -> Cell { Cell { line: cell.line + lines, x: cell.x } }
spec fn is_in_lines(own: [u8], cell: Cell) -> Bool { 1 <= cell.line <= rules.line_count(own) }

proof fn word_starts_alike(whole: [u8], own: [u8], skipped: Int, line: Int, x: Int) {
  require has_same_lines(whole, own, skipped), 1 <= line <= rules.line_count(own)
  decreases max(x, 0)
  claim room_rules.word_start(whole, skipped + line, x) == room_rules.word_start(own, line, x)

  if room_rules.is_thing(own, line, x - 1) { word_starts_alike(whole, own, skipped, line, x - 1) }
}

proof fn word_ends_alike(whole: [u8], own: [u8], skipped: Int, line: Int, x: Int) {
  require has_same_lines(whole, own, skipped), 1 <= line <= rules.line_count(own)
  decreases max(rules.width(own, line) - x, 0)
  claim room_rules.word_end(whole, skipped + line, x) == room_rules.word_end(own, line, x)

  if room_rules.is_thing(own, line, x) { word_ends_alike(whole, own, skipped, line, x + 1) }
}

proof fn void_is_alike(whole: [u8], own: [u8], skipped: Int, cell: Cell) {
  require has_same_lines(whole, own, skipped), is_in_lines(own, cell)
  claim room_rules.is_void(whole, moved(cell, skipped)) == room_rules.is_void(own, cell)
  claim room_rules.is_on_map(whole, moved(cell, skipped)) == room_rules.is_on_map(own, cell)

  word_starts_alike(whole, own, skipped, cell.line, cell.x)
  word_ends_alike(whole, own, skipped, cell.line, cell.x)
}

proof fn blank_line_is_outside(cells: [u8], cell: Cell) {
  require is_blank_line(cells, cell.line)
  decreases max(cell.x + 1, 0)
  claim room_rules.is_outside(cells, cell)

  if cell.x >= 0 {
    blank_line_is_outside(cells, cell.step(:west))
    room_rules.outside_spreads(cells, cell, :west)
  }
}

// A step out of the levels is a step outside, unless it starts outside.
proof fn levels_end_outside(whole: [u8], own: [u8], skipped: Int, cell: Cell, side: Side) {
  require stands_apart(whole, own, skipped),
    is_in_lines(own, cell),
    not is_in_lines(own, cell.step(side))

  spec here = moved(cell, skipped)
  claim room_rules.is_outside(whole, here) or room_rules.is_outside(whole, here.step(side))

  if is_blank_line(whole, here.line) { blank_line_is_outside(whole, here) }
}

proof fn beyond_is_outside(own: [u8], cell: Cell) {
  claim is_in_lines(own, cell) or room_rules.is_outside(own, cell)
}

proof fn inside_alone_is_inside(whole: [u8], own: [u8], skipped: Int, cell: Cell) {
  require has_same_lines(whole, own, skipped), not room_rules.is_outside(own, cell)
  claim not room_rules.is_outside(whole, moved(cell, skipped))

  prove every other: Cell {
    room_rules.is_outside(own, moved(other, -skipped)) or room_rules.is_on_map(whole, other)
  } by {
    void_is_alike(whole, own, skipped, moved(other, -skipped))
  }

  prove every other: Cell, side: Side {
    if room_rules.is_void(whole, other)
        and room_rules.is_outside(own, moved(other.step(side), -skipped)) {
      room_rules.is_outside(own, moved(other, -skipped))
    }
  } by {
    room_rules.outside_spreads(own, moved(other, -skipped), side)
  }

  room_rules.closed_set_isnt_outside(
    whole,
    other => not room_rules.is_outside(own, moved(other, -skipped)),
    moved(cell, skipped),
  )
}

spec fn is_inside_whole(whole: [u8], own: [u8], skipped: Int, cell: Cell) -> Bool {
  is_in_lines(own, cell) and not room_rules.is_outside(whole, moved(cell, skipped))
}

proof fn outside_is_alike(whole: [u8], own: [u8], skipped: Int, cell: Cell) {
  require stands_apart(whole, own, skipped)
  claim is_inside_whole(whole, own, skipped, cell) == not room_rules.is_outside(own, cell)

  if not room_rules.is_outside(own, cell) { inside_alone_is_inside(whole, own, skipped, cell) }
  if not is_inside_whole(whole, own, skipped, cell) { return }
  prove every other: Cell {
    if is_inside_whole(whole, own, skipped, other) { room_rules.is_on_map(own, other) }
  } by {
    room_rules.outside_is_void(whole, moved(other, skipped))
    void_is_alike(whole, own, skipped, other)
  }

  prove every other: Cell, side: Side {
    if is_inside_whole(whole, own, skipped, other) and room_rules.is_void(own, other) {
      is_inside_whole(whole, own, skipped, other.step(side))
    }
  } by {
    if not is_in_lines(own, other.step(side)) {
      levels_end_outside(whole, own, skipped, other, side)
    }

    room_rules.outside_spreads(whole, moved(other, skipped), side)
  }

  room_rules.closed_set_isnt_outside(
    own,
    other => is_inside_whole(whole, own, skipped, other),
    cell,
  )
}

proof fn indoors_is_alike(whole: [u8], own: [u8], skipped: Int, cell: Cell) {
  require stands_apart(whole, own, skipped)
  claim room_rules.is_indoors(own, cell)
    == (is_in_lines(own, cell) and room_rules.is_indoors(whole, moved(cell, skipped)))

  outside_is_alike(whole, own, skipped, cell)
}

proof fn step_is_alike(whole: [u8], own: [u8], skipped: Int, cell: Cell, side: Side) {
  require stands_apart(whole, own, skipped), room_rules.is_indoors(own, cell)

  spec next = moved(cell, skipped).step(side)
  claim room_rules.is_indoors(own, cell.step(side)) == room_rules.is_indoors(whole, next)
  claim room_rules.is_outside(own, cell.step(side)) == room_rules.is_outside(whole, next)

  prove next == moved(cell.step(side), skipped)
  indoors_is_alike(whole, own, skipped, cell)
  if not is_in_lines(own, cell.step(side)) { levels_end_outside(whole, own, skipped, cell, side) }
}

proof fn room_is_in_whole(whole: [u8], own: [u8], skipped: Int, dot: Cell, cell: Cell) {
  require stands_apart(whole, own, skipped), room_rules.share_room(own, dot, cell)
  claim room_rules.share_room(whole, moved(dot, skipped), moved(cell, skipped))

  start = moved(dot, skipped)
  indoors_is_alike(whole, own, skipped, dot)
  prove every other: Cell, side: Side {
    if room_rules.share_room(whole, start, moved(other, skipped))
        and room_rules.is_indoors(own, other.step(side)) {
      room_rules.share_room(whole, start, moved(other.step(side), skipped))
    }
  } by {
    room_rules.room_spreads(
      whole,
      start,
      moved(other.step(side), skipped),
      room_rules.opposite(side),
    )
  }

  room_rules.holds_in_whole_room(
    own,
    other => room_rules.share_room(whole, start, moved(other, skipped)),
    dot,
    cell,
  )
}

proof fn room_is_in_levels(whole: [u8], own: [u8], skipped: Int, dot: Cell, cell: Cell) {
  require stands_apart(whole, own, skipped),
    is_in_lines(own, cell),
    room_rules.share_room(whole, dot, moved(cell, skipped))
  claim room_rules.share_room(own, moved(dot, -skipped), cell)

  indoors_is_alike(whole, own, skipped, cell)
  prove every other: Cell, side: Side {
    if room_rules.share_room(own, cell, moved(other, -skipped))
        and room_rules.is_indoors(whole, other.step(side)) {
      room_rules.share_room(own, cell, moved(other.step(side), -skipped))
    }
  } by {
    step_is_alike(whole, own, skipped, moved(other, -skipped), side)
    room_rules.room_spreads(own, cell, moved(other.step(side), -skipped), room_rules.opposite(side))
  }

  room_rules.holds_in_whole_room(
    whole,
    other => room_rules.share_room(own, cell, moved(other, -skipped)),
    dot,
    moved(cell, skipped),
  )
  room_rules.room_is_shared(own, cell, moved(dot, -skipped), cell)
}

proof fn reports_are_alike(
  whole: [u8],
  own: [u8],
  skipped: Int,
  all: [Leak],
  found: [Leak],
  cell: Cell,
  side: Side,
) {
  require stands_apart(whole, own, skipped),
    is_right_report(whole, all),
    is_right_report(own, found),
    is_in_lines(own, cell)

  spec there = moved(cell, skipped)
  claim room_rules.is_reported(found, cell, side) == room_rules.is_reported(all, there, side)

  prove every leak in found {
    if room_rules.has_gap_at(leak.gaps, cell, side) { room_rules.is_reported(all, there, side) }
  } by {
    dot = room_rules.cell_at(leak.room)
    room_is_in_whole(whole, own, skipped, dot, cell)
    step_is_alike(whole, own, skipped, cell, side)
    line_is_alike(whole, own, skipped, dot.line, dot.x)
  }

  prove every leak in all {
    if room_rules.has_gap_at(leak.gaps, there, side) { room_rules.is_reported(found, cell, side) }
  } by {
    dot = moved(room_rules.cell_at(leak.room), -skipped)
    room_is_in_levels(whole, own, skipped, room_rules.cell_at(leak.room), cell)
    room_rules.room_is_indoors(own, dot, cell)
    beyond_is_outside(own, dot)
    step_is_alike(whole, own, skipped, cell, side)
  }
}
