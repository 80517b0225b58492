// What the claims mean by a level, and where a collection may be cut. As with src/rules.stet, none
// of this is compiled.
import ./key { Key }
import ./key_rules { retyped }
import ./leaks { Leak, Side }
import ./room_rules { Cell }
import ./rules
import ./style { Style }

part proofs/levels

// A *break* is a line that's a comment, or has only spaces.
pub spec fn is_break(text: [u8], at: Int) -> Bool {
  0 <= at < text.size
    and (at == 0 or text[at - 1] == '\n')
    and (rules.is_comment_from(text, at)
      or any end in at..text.size { text[end] == '\n' and are_spaces(text, at, end) })
}

pub spec fn are_spaces(text: [u8], from: Int, to: Int) -> Bool {
  every at in from..to { 0 <= at < text.size and text[at] is ' ' | '\t' | '\r' }
}

// Levels start and end at each end of the text, and before or after each break.
pub spec fn is_between_levels(text: [u8], at: Int) -> Bool {
  at == 0
    or at == text.size
    or is_break(text, at)
    or (0 < at < text.size
      and text[at - 1] == '\n'
      and is_break(text, rules.line_start(text, rules.line_of(text, at - 1))))
}

pub spec fn are_levels(text: [u8], from: Int, to: Int) -> Bool {
  0 <= from < to <= text.size and is_between_levels(text, from) and is_between_levels(text, to)
}

// Rule 6, for the maps: what's printed for some levels alone is their share of what's printed for
// the whole text.
pub proof fn levels_are_drawn_alike(text: [u8], key: Key, from: Int, to: Int, style: Style) {
  require are_levels(text, from, to)

  spec picture = rules.picture_of(rules.cells_of(text), rules.read_as(text, key), style)
  claim rules.with_walls(text, key, picture, to)
    == rules.with_walls(text, key, picture, from) + rules.tidied(text[from..to], key, style)

  (cells, own) = (rules.read_as(text, key), rules.read_as(text[from..to], key))
  own_picture = rules.picture_of(rules.cells_of(text[from..to]), own, style)
  first = rules.cells_before(text, from).size
  levels_stand_apart(text, from, to)
  levels_are_retyped_alike(text, key, from, to)
  levels_stand_apart(retyped(text, key), from, to)
  rules.cells_stay_in_place(text, key, from)
  rules.cells_stay_in_place(text[from..to], key, to - from)
  prove every at in 0..own.size { own_picture[at] == picture[first + at] } by {
    cell_is_drawn_alike(rules.cells_of(text)[first + at], cells, own, first, at, style)
  }

  walls_are_alike(text, key, from, to, picture, own_picture, to)
}

pub spec fn is_right_report(cells: [u8], leaks: [Leak]) -> Bool {
  room_rules.has_every_gap(cells, leaks)
    and every leak in leaks { room_rules.is_real_leak(cells, leak) }
}

// Rule 6, for the report: the same openings are reported in those levels, some lines further down.
pub proof fn levels_leak_alike(
  text: [u8],
  key: Key,
  from: Int,
  to: Int,
  all: [Leak],
  own: [Leak],
  cell: Cell,
  side: Side,
) {
  require are_levels(text, from, to)
  require is_right_report(rules.read_as(text, key), all),
    is_right_report(rules.read_as(text[from..to], key), own)
  require 1 <= cell.line <= rules.line_count(rules.read_as(text[from..to], key))

  spec lines_before = rules.line_of(text, from) - 1
  claim room_rules.is_reported(own, cell, side)
    == room_rules.is_reported(all, Cell { line: lines_before + cell.line, x: cell.x }, side)

  levels_are_retyped_alike(text, key, from, to)
  levels_stand_apart(retyped(text, key), from, to)
  reports_are_alike(
    rules.read_as(text, key),
    rules.read_as(text[from..to], key),
    lines_before,
    all,
    own,
    cell,
    side,
  )
}
