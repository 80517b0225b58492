// A map laid out for vector code, with one byte for each cell.
//
// Rows keep their own lengths. Each is padded with `outside` to past the end of both its neighbors,
// so every cell's eight neighbors can be read with no test for an edge, and yet one long row
// doesn't make all the others long.
import ./symbols { add_symbols }

// The number of cells that vector code handles at once.
pub const lanes = 32

// The kinds of cell. Those that walls join up with have all the bits of `solid`, and the others
// have none of them, so a neighbor's kind can be used as a mask of arms.
pub const solid: u8 = 0x0F
pub const outside: u8 = 0x00
pub const blank: u8 = 0x10
pub const thing: u8 = 0x20
pub const floor: u8 = 0x30
pub const door: u8 = 0x0F
pub const dash: u8 = 0x1F
pub const bar: u8 = 0x2F

pub const comment_mark: u8 = ';'

pub data Row {
  start: Size,     // Where its cells start in `kinds`.
  typed_at: Size,  // Where they start in `symbols`.
  width: Size,     // A comment has no cells.
}

pub data Grid {
  // The map as it was typed, in ASCII, and then `lanes` spare bytes.
  symbols: List<u8>,
  kinds: List<u8>,
  // The first and the last are empty rows beyond the map, so a row's index is its line number.
  rows: List<Row>,
}

pub fn Grid.new(text: [u8]) -> Grid {
  var symbols = List<u8>()
  symbols.reserve(text.size + lanes)
  add_symbols(text, edit symbols)
  var rows = find_rows(symbols)
  symbols.grow_by(lanes, ' ')

  var kinds = List.filled(place_rows(edit rows), outside)
  classify(symbols, rows, edit kinds)
  Grid { symbols, kinds, rows }
}

pub inline fn Grid.line_count(self) -> Int { @rows.size - 2 }

// `x` counts from 0. The cell can be any on the map, or a neighbor of one.
pub inline fn Grid.kind(self, line: Int, x: Int) -> u8 { @kinds[@rows[line].start + x] }

fn find_rows(text: [u8]) -> List<Row> {
  beyond = Row { start: 0, typed_at: 0, width: 0 }
  var rows: List<Row> = [beyond], at: Size = 0
  while at < text.size {
    size = text[at..].find_or_end('\n')
    rows.push(Row {
      start: 0,
      typed_at: at,
      width: if text[at] == comment_mark { 0 } else { size },
    })

    at += size + 1
  }

  rows.push(beyond)
  rows
}

// Sets each row's start, and returns the room that they need. A row's last byte of padding is also
// the left neighbor of the next row's first cell.
fn place_rows(edit rows: [Row]) -> Size {
  var end: Size = lanes
  for line in 0..rows.size {
    above = if line > 0 { rows[line - 1].width } else { 0 }
    below = if line + 1 < rows.size { rows[line + 1].width } else { 0 }
    rows[line].start = end
    end += (max(rows[line].width, max(above, below)) + 1).round_up(lanes)
  }

  end + lanes
}

inline fn kind_of(symbol: u8) -> u8 {
  // Dashes and bars are the only walls, and they and doors are all that's solid.
  claim (result == dash) == (symbol == '-') and (result == bar) == (symbol == '|')
  claim (result & solid) == if symbol is '-' | '|' | '+' | '/' { solid } else { 0 }

  var kind = thing
  kind = if (symbol <= ' ') | (symbol == '#') | (symbol == 0x7F) { blank } else { kind }
  kind = if symbol == '.' { floor } else { kind }
  kind = if (symbol == '+') | (symbol == '/') { door } else { kind }
  kind = if symbol == '-' { dash } else { kind }
  if symbol == '|' { bar } else { kind }
}

simd fn classify(symbols: [u8], rows: [Row], edit kinds: [u8]) {
  for row in rows {
    for x in 0..row.width by lanes {
      typed = symbols[row.typed_at + x..][..lanes]
      remaining = u8(min(row.width - x, lanes))
      var block = [outside; lanes]
      for k in 0..lanes { block[k] = kind_of(typed[k]) }

      edit to = kinds[row.start + x..][..lanes]
      for k in 0..lanes {
        to[k] = if u8(k) < remaining { block[k] } else { outside }
      }
    }
  }
}
