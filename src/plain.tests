// The plain cell-by-cell version, which the tests compare the program with. It's slow and obvious,
// and shares no code with the program.

const walls = "-|─│┌┐└┘├┤┬┴┼╭╮╰╯━┃┏┓┗┛┣┫┳┻╋═║╔╗╚╝╠╣╦╩╬"

pub type Plan { rows: List<List<Char>> }

pub fn Plan.new(text: Str) -> Plan {
  Plan {
    rows: text.split('\n').map(line => if line.starts_with(";") { [] } else { line.char_list() }),
  }
}

// `x` and `y` count from 0. This is none off the map.
fn Plan.at(self, x: Int, y: Int) -> Char? {
  row = try @rows.get(y)
  if 0 <= x < row.size { row[x] } else { none }
}

fn Plan.is_wall(self, x: Int, y: Int) -> Bool {
  @at(x, y) is some(symbol) and walls.char_list().has(symbol)
}

fn Plan.is_solid(self, x: Int, y: Int) -> Bool { @is_wall(x, y) or @at(x, y) is some('+' | '/') }

// Says whether a wall joins the neighbor that's a step of (dx, dy) away.
fn Plan.joins(self, x: Int, y: Int, dx: Int, dy: Int) -> Bool {
  is_side_by_side = @is_solid(x + dy, y + dx)
    and @is_solid(x - dy, y - dx)
    and @is_solid(x + dx + dy, y + dy + dx)
    and @is_solid(x + dx - dy, y + dy - dx)

  @is_solid(x + dx, y + dy) and not is_side_by_side
}

// Each row lists a piece in the light, rounded, heavy and double styles.
table piece_for(up: Bool, down: Bool, left: Bool, right: Bool) -> Str {
  false | false | _     | _     => "──━═"
  _     | _     | false | false => "││┃║"
  false | true  | false | true  => "┌╭┏╔"
  false | true  | true  | false => "┐╮┓╗"
  true  | false | false | true  => "└╰┗╚"
  true  | false | true  | false => "┘╯┛╝"
  true  | true  | false | true  => "├├┣╠"
  true  | true  | true  | false => "┤┤┫╣"
  false | true  | true  | true  => "┬┬┳╦"
  true  | false | true  | true  => "┴┴┻╩"
  true  | true  | true  | true  => "┼┼╋╬"
}

fn Plan.piece(self, x: Int, y: Int, style: Str) -> Char {
  (up, down) = (@joins(x, y, 0, -1), @joins(x, y, 0, 1))
  (left, right) = (@joins(x, y, -1, 0), @joins(x, y, 1, 0))
  is_lone_bar = not (up or down or left or right) and @at(x, y) is some('|' | '│' | '┃' | '║')
  column = ["light", "rounded", "heavy", "double"].find(style) else panic("no such style")
  piece_for(up or is_lone_bar, down, left, right).char_list()[column]
}

pub fn redraw(text: Str, style: Str) -> Text {
  plan = Plan.new(text)
  var out = ""
  for y, line in text.split('\n').list() {
    if y > 0 { out.push('\n') }
    for x, symbol in line.char_list() {
      out.push_char(if plan.is_wall(x, y) { plan.piece(x, y, style) } else { symbol })
    }
  }

  out
}
