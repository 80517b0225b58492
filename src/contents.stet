// Finds out whether some maps have any floor, or failing that, any wall.
import masks
import ./board { Board }
import ./room_rules
import ./rules
import ./vectors { block_at, lanes }

must only panic explicitly

// With floor, it doesn't matter whether there are walls.
pub type Contents = neither | only_walls | floor

pub spec fn contents_for(has_wall: Bool, has_floor: Bool) -> Contents {
  if has_floor { :floor } else if has_wall { :only_walls } else { :neither }
}

// `map` has to have been laid out from `cells`.
pub fn Contents.of(map: Board, cells: [u8]) -> Contents {
  proved require map.shows(cells)
  claim result == contents_for(room_rules.has_wall(cells), room_rules.has_floor(cells))

  if has(map, cells, :floor) { return :floor }
  if has(map, cells, :wall) { :only_walls } else { :neither }
}

// Returns the contents of two batches together.
pub fn Contents.plus(self, other: Contents) -> Contents {
  claim every walls: (Bool, Bool), floors: (Bool, Bool) {
    if self == contents_for(walls.0, floors.0) and other == contents_for(walls.1, floors.1) {
      result == contents_for(walls.0 or walls.1, floors.0 or floors.1)
    }
  }

  if self is :floor or other is :neither { self } else { other }
}

type Sought = floor | wall

inline fn Sought.matches(self, symbol: u8) -> Bool {
  match self {
    :floor => symbol == '.'
    :wall => (symbol == '-') | (symbol == '|') | (symbol >= 0x80)
  }
}

// Says whether there's such a symbol outside the comments. It's usually in the first few lines.
fn has(map: Board, cells: [u8], sought: Sought) -> Bool {
  proved require map.shows(cells)
  claim result == any cell: room_rules.Cell { sought.matches(room_rules.symbol(cells, cell)) }

  var next = find(cells, 0, sought) else return false
  for line in 1..map.line_count() + 1 {
    invariant is_first(cells, rules.line_start(cells, line), sought, next)
    invariant every cell: room_rules.Cell {
      if cell.line < line { not sought.matches(room_rules.symbol(cells, cell)) }
    }

    proof rules.line_ends_at_newline(cells, line)
    end = map.typed_at[line + 1]
    if next >= end { continue }
    spec first = room_rules.Cell { line, x: next - rules.line_start(cells, line) }
    prove rules.is_comment(cells, line) or sought.matches(room_rules.symbol(cells, first))
    if not board.is_comment(cells, map.typed_at[line]) { return true }
    prove every cell: room_rules.Cell {
      if cell.line > line { rules.line_start(cells, cell.line) >= end }
    } by {
      rules.lines_are_in_order(cells, line + 1, cell.line)
    }

    next = find(cells, end, sought) else return false
  }

  false
}

spec fn is_first(cells: [u8], from: Int, sought: Sought, found: Int?) -> Bool {
  (found is not some(at) or (0 <= from <= at < cells.size and sought.matches(cells[at])))
    and every at in max(from, 0)..(found else cells.size) { not sought.matches(cells[at]) }
}

simd fn find(cells: [u8], from: board.Offset, sought: Sought) -> Size? {
  claim is_first(cells, from, sought, result)

  for at in from..cells.size by lanes {
    block = block_at(cells, at)
    found = match sought {
      :floor => masks.bitmask_x64(k => Sought.floor.matches(block[k]))
      :wall => masks.bitmask_x64(k => Sought.wall.matches(block[k]))
    }

    if found != 0 { return at + masks.first_set_bit(found) }
  }

  none
}
