// The rules that the claims hold the program to, a cell at a time. None of this is compiled, and it
// calls none of the program's code, so that one slip can't change both.
import ./key { Key }
import ./key_rules { retyped }
import ./style { Style }

part proofs/again, proofs/characters, proofs/keys, proofs/rules, proofs/tabs

// A cell is a byte: ASCII, or a code for one of Unicode's 128 characters for drawing boxes.
pub spec fn code_point(cell: u8) -> Int {
  if cell < 0x80 { cell } else { 0x2500 + ((cell ^ 0x0A) - 0x80) }
}

pub spec fn cell_for(point: Int) -> u8 {
  claim if 0 <= point < 0x80 or is_piece(point) { code_point(result) == point }

  if point < 0x80 { u8(max(point, 0)) } else { u8(0x80 + point % 0x80) ^ 0x0A }
}

// A cell in UTF-8.
pub spec fn bytes_of(cell: u8) -> [u8] {
  point = code_point(cell)
  if point < 0x80 { return [cell] }
  [u8(0xE0 + point / 4096), u8(0x80 + point / 64 % 64), u8(0x80 + point % 64)]
}

pub spec fn encoded(cells: [u8]) -> [u8] {
  opaque

  last = cells.last() else return []
  encoded(cells[..cells.size - 1]) + bytes_of(last)
}

// The pieces of all the box styles.
pub spec fn is_piece(point: Int) -> Bool {
  point is '─' | '│' | '┌' | '┐' | '└' | '┘' | '├' | '┤' | '┬' | '┴' | '┼' | '╭' | '╮' | '╰' | '╯'
    or point is '━' | '┃' | '┏' | '┓' | '┗' | '┛' | '┣' | '┫' | '┳' | '┻' | '╋'
    or point is '═' | '║' | '╔' | '╗' | '╚' | '╝' | '╠' | '╣' | '╦' | '╩' | '╬'
}

// The codes of the other box characters are never used.
pub spec fn is_cell(symbol: u8) -> Bool { symbol < 0x80 or is_piece(code_point(symbol)) }

pub spec fn is_wall(symbol: u8) -> Bool { symbol is '-' | '|' | 0x80..=0xFF }
pub spec fn is_solid(symbol: u8) -> Bool { is_wall(symbol) or symbol is '+' | '/' }
pub spec fn is_blank(symbol: u8) -> Bool { symbol is 0..=' ' | '#' | 0x7F }

// Says whether a byte is in a character that started before it.
pub spec fn is_inside_char(text: [u8], at: Int) -> Bool {
  char_size(text, at - 1) > 1 or char_size(text, at - 2) > 2 or char_size(text, at - 3) > 3
}

// A byte that isn't UTF-8 counts as a character.
pub spec fn char_size(text: [u8], at: Int) -> Int {
  if 0 <= at < text.size and utf8_whole(text, at) { utf8_width(text[at]) } else { 1 }
}

pub spec fn is_piece_at(text: [u8], at: Int) -> Bool {
  opaque

  char_size(text, at) == 3 and is_piece(utf8_point(text, at))
}

spec fn is_unicode_space(point: Int) -> Bool {
  point is 0x85 | 0xA0 | 0x1680 | 0x2000..=0x200A | 0x2028 | 0x2029 | 0x202F | 0x205F | 0x3000
}

// The cell for the character that starts at a byte, if one does. A byte-order mark has none. A
// Unicode space is blank, but can't indent a comment.
pub spec fn cells_at(text: [u8], at: Int) -> [u8] {
  opaque

  require 0 <= at < text.size
  claim result.size <= 1 and every symbol in result { is_cell(symbol) }

  if is_inside_char(text, at) { return [] }
  if not utf8_whole(text, at) { return ['?'] }
  point = utf8_point(text, at)
  if point < 0x80 or is_piece(point) { return [cell_for(point)] }
  if point == 0xFEFF { [] } else if is_unicode_space(point) { ['#'] } else { ['?'] }
}

// How many of the cells before `end` come after the last newline.
pub spec fn cells_in_row(cells: [u8], end: Int) -> Int {
  opaque

  decreases max(end, 0)
  claim result >= 0

  if end <= 0 or cells.get(end - 1) == '\n' { 0 } else { cells_in_row(cells, end - 1) + 1 }
}

// The spaces that a tab stands for after some cells. The next is in column 9, 17, 25 and so on.
pub spec fn tab_after(cells: [u8]) -> [u8] {
  opaque

  claim result.size == 8 - cells_in_row(cells, cells.size) % 8
  claim every symbol in result { symbol == ' ' }

  range_list(cells_in_row(cells, cells.size) % 8, 8).map(_ => u8(' '))
}

// The cells of the characters that start before `end`.
pub spec fn cells_before(text: [u8], end: Int) -> [u8] {
  opaque

  decreases max(end, 0)
  claim every symbol in result { is_cell(symbol) }

  if not (0 < end <= text.size) { return [] }
  before = cells_before(text, end - 1)
  before + if text[end - 1] == '\t' { tab_after(before) } else { cells_at(text, end - 1) }
}

pub spec fn cells_of(text: [u8]) -> [u8] { cells_before(text, text.size) }

// The cells that the pieces and the leaks go by, which are those of the text in the usual symbols.
pub spec fn read_as(text: [u8], key: Key) -> [u8] { cells_of(retyped(text, key)) }

// Each cell is the one that was typed, or a usual symbol in place of one of the map's own.
pub spec fn are_retyped(typed: [u8], cells: [u8]) -> Bool {
  typed.size == cells.size
    and every at in 0..cells.size { key_rules.may_retype(typed[at], cells[at]) }
}

// The text with each tab that's before `end` typed out as spaces.
pub spec fn typed_out(text: [u8], end: Int) -> [u8] {
  opaque

  decreases max(end, 0)

  if not (0 < end <= text.size) { return text }
  typed_out(if text[end - 1] == '\t' { with_spaces_at(text, end - 1) } else { text }, end - 1)
}

spec fn with_spaces_at(text: [u8], at: Int) -> [u8] {
  require 0 <= at < text.size

  text[..at] + tab_after(cells_before(text, at)) + text[at + 1..]
}

// Rule 7: a map with tabs is read as it would be with them typed out as spaces. That's enough,
// since the pieces and the leaks are defined by the cells alone.
pub proof fn tabs_are_read_as_spaces(text: [u8], key: Key) {
  spec spaced = typed_out(text, text.size)
  claim cells_of(spaced) == cells_of(text) and read_as(spaced, key) == read_as(text, key)
  claim every byte in spaced { byte != '\t' }

  earlier_tabs_are_spaces(text, text.size)
  earlier_tabs_are_spaces(retyped(text, key), text.size)
  tabs_are_retyped_alike(text, key, text.size)
}

// The place after each newline that's before `end`.
pub spec fn after_newlines(cells: [u8], end: Int) -> [Int] {
  decreases max(end, 0)

  if end <= 0 { return [] }
  before = after_newlines(cells, end - 1)
  if cells.get(end - 1) == '\n' { before + [end] } else { before }
}

pub spec fn lacks_newline(cells: [u8]) -> Bool { cells.size > 0 and cells[cells.size - 1] != '\n' }

pub spec fn line_count(cells: [u8]) -> Int {
  opaque

  claim result >= 0

  after_newlines(cells, cells.size).size + Int(lacks_newline(cells))
}

// Lines count from 1, and the last one counts as having a newline.
pub spec fn line_start(cells: [u8], line: Int) -> Int {
  opaque

  if line <= 1 { return 0 }
  after_newlines(cells, cells.size).get(line - 2) else (cells.size + Int(lacks_newline(cells)))
}

pub spec fn line_of(cells: [u8], at: Int) -> Int { after_newlines(cells, at).size + 1 }

pub spec fn width(cells: [u8], line: Int) -> Int {
  max(line_start(cells, line + 1) - line_start(cells, line) - 1, 0)
}

// `x` counts from 0.
pub spec fn is_on_map(cells: [u8], line: Int, x: Int) -> Bool { 0 <= x < width(cells, line) }

// Only spaces and tabs come between `start` and a `;`.
pub spec fn is_comment_from(text: [u8], start: Int) -> Bool {
  any mark in max(start, 0)..text.size { text[mark] == ';' and is_indent(text, start, mark) }
}

pub spec fn is_indent(text: [u8], from: Int, to: Int) -> Bool {
  every at in from..to { 0 <= at < text.size and text[at] is ' ' | '\t' }
}

pub spec fn is_comment(cells: [u8], line: Int) -> Bool {
  opaque

  is_comment_from(cells, line_start(cells, line))
}

// A comment is all blank, and so is everything off the map.
pub spec fn symbol_at(cells: [u8], line: Int, x: Int) -> u8 {
  start = line_start(cells, line)
  if is_on_map(cells, line, x) and not is_comment(cells, line) {
    cells.get(start + x) else ' '
  } else {
    ' '
  }
}

// A piece in the light, rounded, heavy, double and ascii styles.
spec fn shape(up: Bool, down: Bool, left: Bool, right: Bool) -> (Char, Char, Char, Char, Char) {
  match (up, down, left, right) {
    (false, false, _, _) => ('─', '─', '━', '═', '-')
    (_, _, false, false) => ('│', '│', '┃', '║', '|')
    (false, true, false, true) => ('┌', '╭', '┏', '╔', '+')
    (false, true, true, false) => ('┐', '╮', '┓', '╗', '+')
    (true, false, false, true) => ('└', '╰', '┗', '╚', '+')
    (true, false, true, false) => ('┘', '╯', '┛', '╝', '+')
    (true, true, false, true) => ('├', '├', '┣', '╠', '+')
    (true, true, true, false) => ('┤', '┤', '┫', '╣', '+')
    (false, true, true, true) => ('┬', '┬', '┳', '╦', '+')
    (true, false, true, true) => ('┴', '┴', '┻', '╩', '+')
    (true, true, true, true) => ('┼', '┼', '╋', '╬', '+')
  }
}

// The piece for a wall that has these arms. One that has none keeps its direction.
pub spec fn piece(usual: u8, up: Bool, down: Bool, left: Bool, right: Bool, style: Style) -> u8 {
  opaque

  claim if style is :ascii {
    result is '-' | '|' | '+'
  } else {
    is_wall(result) and is_piece(code_point(result))
  }

  is_lone_bar = not (up or down or left or right) and code_point(usual) is '|' | '│' | '┃' | '║'
  (light, rounded, heavy, double, ascii) = shape(up or is_lone_bar, down, left, right)
  cell_for(Int(match style {
    :light => light
    :rounded => rounded
    :heavy => heavy
    :double => double
    :ascii => ascii
  }))
}

pub spec fn is_solid_at(cells: [u8], line: Int, x: Int) -> Bool {
  is_solid(symbol_at(cells, line, x))
}

// A wall joins a solid neighbor, unless the two lie side by side in walls that both run straight
// on.
pub spec fn joins(cells: [u8], line: Int, x: Int, down: Int, right: Int) -> Bool {
  is_side_by_side = is_solid_at(cells, line + right, x + down)
    and is_solid_at(cells, line - right, x - down)
    and is_solid_at(cells, line + down + right, x + right + down)
    and is_solid_at(cells, line + down - right, x + right - down)

  is_solid_at(cells, line + down, x + right) and not is_side_by_side
}

// What the cell at place `at` is drawn as, if it was typed as `typed`.
pub spec fn drawn(typed: u8, cells: [u8], at: Int, style: Style) -> u8 {
  opaque

  require 0 <= at < cells.size

  // Only walls change, and they're still walls, or else the ascii style's corners.
  claim result == typed or (is_wall(cells[at]) and is_cell(result))
  claim result == typed or is_wall(result) or (style is :ascii and result == '+')

  line = line_of(cells, at)
  x = at - line_start(cells, line)
  if not is_wall(symbol_at(cells, line, x)) { return typed }
  (up, down) = (joins(cells, line, x, -1, 0), joins(cells, line, x, 1, 0))
  (left, right) = (joins(cells, line, x, 0, -1), joins(cells, line, x, 0, 1))

  // One of the map's own symbols has no direction, so it stays if it joins nothing.
  if not (up or down or left or right or is_wall(typed)) { return typed }
  piece(cells[at], up, down, left, right, style)
}

// `picture` starts with the cells from `from` to `to`, as they're drawn.
pub spec fn is_drawn(
  typed: [u8],
  cells: [u8],
  from: Int,
  to: Int,
  style: Style,
  picture: [u8],
) -> Bool {
  every at in max(from, 0)..min(to, cells.size) {
    at - from < picture.size
      and at < typed.size
      and if is_cell(cells[at]) { picture[at - from] == drawn(typed[at], cells, at, style) }
  }
}

pub spec fn is_tidy(typed: [u8], cells: [u8], from: Int, to: Int, style: Style) -> Bool {
  every at in max(from, 0)..min(to, cells.size) {
    at < typed.size and if is_cell(cells[at]) { drawn(typed[at], cells, at, style) == typed[at] }
  }
}

pub spec fn picture_of(typed: [u8], cells: [u8], style: Style) -> [u8] {
  opaque

  claim result.size == min(typed.size, cells.size)
  claim every at in 0..result.size { result[at] == drawn(typed[at], cells, at, style) }

  size = min(typed.size, cells.size)
  range_list(0, size).map(at => if 0 <= at < size { drawn(typed[at], cells, at, style) } else { 0 })
}

// The text before `end`, with each wall as it is in the picture. Every other byte is kept.
pub spec fn with_walls(text: [u8], key: Key, picture: [u8], end: Int) -> [u8] {
  opaque

  decreases max(end, 0)

  if not (0 < end <= text.size) { return [] }
  at = end - 1
  before = with_walls(text, key, picture, at)
  if is_piece_at(text, at - 1) or is_piece_at(text, at - 2) { return before }
  if not is_piece_at(text, at) and key_rules.usual(key, text[at]) is not '-' | '|' {
    return before + [text[at]]
  }

  before + bytes_of(picture.get(cells_before(text, at).size) else ' ')
}

// What's printed for a text.
pub spec fn tidied(text: [u8], key: Key, style: Style) -> [u8] {
  with_walls(text, key, picture_of(cells_of(text), read_as(text, key), style), text.size)
}

// Rule 8: with a key, a map is read as it would be in the usual symbols, so it has the same leaks,
// and each wall that joins something gets the same piece.
pub proof fn own_symbols_are_read_as_usual(
  text: [u8],
  key: Key,
  no_key: Key,
  at: Int,
  style: Style,
) {
  spec (usual, cells) = (retyped(text, key), read_as(text, key))

  require key_rules.is_key_for([], no_key), 0 <= at < cells.size

  spec line = line_of(cells, at)
  spec x = at - line_start(cells, line)
  spec is_joined = joins(cells, line, x, -1, 0)
    or joins(cells, line, x, 1, 0)
    or joins(cells, line, x, 0, -1)
    or joins(cells, line, x, 0, 1)
  claim read_as(usual, no_key) == cells
  claim if is_wall(symbol_at(cells, line, x)) and is_joined {
    picture_of(cells_of(text), cells, style)[at] == picture_of(cells_of(usual), cells, style)[at]
  }

  no_key_retypes_nothing(retyped(text, key), no_key)
  cells_stay_in_place(text, key, text.size)
}

// Whatever the style draws is read back as a wall or a door.
pub spec fn is_read_as_solid(key: Key, style: Style) -> Bool {
  style is not :ascii or is_solid(key_rules.usual(key, '+'))
}

// Rule 9: tidying a result again changes nothing, if its walls are read back as solid. With any
// other key and style, `Tidier.would_change` has to be asked.
pub proof fn tidying_again_changes_nothing(text: [u8], key: Key, style: Style) {
  require is_read_as_solid(key, style)

  spec once = tidied(text, key, style)
  claim tidied(once, key, style) == once

  (typed, cells) = (cells_of(text), read_as(text, key))
  (picture, again) = (picture_of(typed, cells, style), read_as(once, key))
  cells_stay_in_place(text, key, text.size)
  rest_is_read_back(text, key, picture, 0)
  prove every at in 0..picture.size { picture_of(picture, again, style)[at] == picture[at] } by {
    cell_is_drawn_again(typed[at], key, cells, again, at, style)
  }

  prove picture_of(cells_of(once), again, style) == cells_of(once)
  own_walls_change_nothing(once, key, once.size)
}

// Rule 10: in the ascii style, each wall comes out as one ASCII character. What's printed for a
// wall is its cell in the picture.
pub proof fn walls_are_drawn_in_ascii(text: [u8], key: Key, at: Int) {
  spec cells = read_as(text, key)

  require 0 <= at < cells.size

  spec line = line_of(cells, at)
  spec printed = bytes_of(picture_of(cells_of(text), cells, :ascii)[at])
  claim if is_wall(symbol_at(cells, line, at - line_start(cells, line))) {
    printed.size == 1 and ' ' < printed[0] <= '~'
  }

  cells_stay_in_place(text, key, text.size)
}
