// The rules that the claims hold the program to, a cell at a time. None of this is compiled, and it
// calls none of the program's code, so that one slip can't change both.
import ./style { Style }

// A cell is a byte: ASCII, or a code for one of Unicode's 128 characters for drawing boxes.
pub spec fn code_point(cell: u8) -> Int {
  if cell < 0x80 { cell } else { 0x2500 + ((cell ^ 0x0A) - 0x80) }
}

// The pieces of all the styles.
pub spec fn is_piece(point: Int) -> Bool {
  point is '─' | '│' | '┌' | '┐' | '└' | '┘' | '├' | '┤' | '┬' | '┴' | '┼' | '╭' | '╮' | '╰' | '╯'
    or point is '━' | '┃' | '┏' | '┓' | '┗' | '┛' | '┣' | '┫' | '┳' | '┻' | '╋'
    or point is '═' | '║' | '╔' | '╗' | '╚' | '╝' | '╠' | '╣' | '╦' | '╩' | '╬'
}

// The codes of the other box characters are never used.
pub spec fn is_cell(symbol: u8) -> Bool { symbol < 0x80 or is_piece(code_point(symbol)) }

pub spec fn is_wall(symbol: u8) -> Bool { symbol is '-' | '|' | 0x80..=0xFF }
pub spec fn is_solid(symbol: u8) -> Bool { is_wall(symbol) or symbol is '+' | '/' }
pub spec fn is_blank(symbol: u8) -> Bool { symbol is 0..=' ' | '#' | 0x7F }

// A piece in the light, rounded, heavy and double styles.
spec fn shape(up: Bool, down: Bool, left: Bool, right: Bool) -> (Char, Char, Char, Char) {
  match (up, down, left, right) {
    (false, false, _, _) => ('─', '─', '━', '═')
    (_, _, false, false) => ('│', '│', '┃', '║')
    (false, true, false, true) => ('┌', '╭', '┏', '╔')
    (false, true, true, false) => ('┐', '╮', '┓', '╗')
    (true, false, false, true) => ('└', '╰', '┗', '╚')
    (true, false, true, false) => ('┘', '╯', '┛', '╝')
    (true, true, false, true) => ('├', '├', '┣', '╠')
    (true, true, true, false) => ('┤', '┤', '┫', '╣')
    (false, true, true, true) => ('┬', '┬', '┳', '╦')
    (true, false, true, true) => ('┴', '┴', '┻', '╩')
    (true, true, true, true) => ('┼', '┼', '╋', '╬')
  }
}

// The code point for a wall that has these arms. One that has none keeps its direction.
pub spec fn piece(typed: u8, up: Bool, down: Bool, left: Bool, right: Bool, style: Style) -> Int {
  opaque

  is_lone_bar = not (up or down or left or right) and code_point(typed) is '|' | '│' | '┃' | '║'
  (light, rounded, heavy, double) = shape(up or is_lone_bar, down, left, right)
  Int(match style {
    :light => light
    :rounded => rounded
    :heavy => heavy
    :double => double
  })
}
