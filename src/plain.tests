// The plain cell-by-cell version, which the tests compare the program with. It's slow and obvious,
// and shares no code with the program.

const walls = "-|─│┌┐└┘├┤┬┴┼╭╮╰╯━┃┏┓┗┛┣┫┳┻╋═║╔╗╚╝╠╣╦╩╬".char_list()
const byte_order_mark = '\u{FEFF}'

pub type Meaning = wall | door | floor | blank | thing

// The symbols that the key names.
pub type Legend = Map<Char, Meaning>

pub fn meaning_of(symbol: Char, legend: Legend) -> Meaning {
  if legend.get(symbol) is some(named) { return named }
  if walls.has(symbol) { return :wall }
  if symbol <= ' ' or symbol is '#' | '\u{7F}' or is_unicode_space(symbol) { return :blank }
  if symbol is '+' | '/' { :door } else if symbol == '.' { :floor } else { :thing }
}

pub data Plan { rows: List<List<Char>>, meanings: List<List<Meaning>> }

pub fn Plan.new(text: Str, legend: Legend = Map()) -> Plan {
  rows = text.split('\n').map(cells_of)
  Plan { meanings: rows.map(row => row.map(symbol => meaning_of(symbol, legend))), rows }
}

// Where the next character goes, after one at `x`.
fn next_x(x: Int, symbol: Char) -> Int {
  if symbol == '\t' { (x / 8 + 1) * 8 } else if symbol == byte_order_mark { x } else { x + 1 }
}

// Returns the text with each tab typed out as spaces.
pub fn without_tabs(text: Str) -> Text {
  var out = "", x = 0
  for symbol in text.chars {
    if symbol == '\t' { out.add(" ".repeat(next_x(x, symbol) - x)) } else { out.push_char(symbol) }
    x = if symbol == '\n' { 0 } else { next_x(x, symbol) }
  }

  out
}

fn cells_of(line: Str) -> List<Char> {
  cells = without_tabs(line).char_list().filter(symbol => symbol != byte_order_mark)
  if cells.first_where(symbol => symbol != ' ') is some(';') { [] } else { cells }
}

// `x` and `y` count from 0. This is none off the map.
fn Plan.at(self, x: Int, y: Int) -> Char? {
  row = try @rows.get(y)
  if 0 <= x < row.size { row[x] } else { none }
}

// Places off the map count as spaces.
fn Plan.meaning(self, x: Int, y: Int) -> Meaning {
  if @at(x, y) is none { :blank } else { @meanings[y][x] }
}

fn Plan.is_wall(self, x: Int, y: Int) -> Bool { @meaning(x, y) is :wall }
fn Plan.is_solid(self, x: Int, y: Int) -> Bool { @meaning(x, y) is :wall | :door }

// Says whether a wall joins the neighbor that's a step of (dx, dy) away.
fn Plan.joins(self, x: Int, y: Int, dx: Int, dy: Int) -> Bool {
  is_side_by_side = @is_solid(x + dy, y + dx)
    and @is_solid(x - dy, y - dx)
    and @is_solid(x + dx + dy, y + dy + dx)
    and @is_solid(x + dx - dy, y + dy - dx)

  @is_solid(x + dx, y + dy) and not is_side_by_side
}

// Each row lists a piece in the light, rounded, heavy, double and ascii styles.
table piece_for(up: Bool, down: Bool, left: Bool, right: Bool) -> Str {
  false | false | _     | _     => "──━═-"
  _     | _     | false | false => "││┃║|"
  false | true  | false | true  => "┌╭┏╔+"
  false | true  | true  | false => "┐╮┓╗+"
  true  | false | false | true  => "└╰┗╚+"
  true  | false | true  | false => "┘╯┛╝+"
  true  | true  | false | true  => "├├┣╠+"
  true  | true  | true  | false => "┤┤┫╣+"
  false | true  | true  | true  => "┬┬┳╦+"
  true  | false | true  | true  => "┴┴┻╩+"
  true  | true  | true  | true  => "┼┼╋╬+"
}

fn Plan.piece(self, x: Int, y: Int, style: Str) -> Char {
  (up, down) = (@joins(x, y, 0, -1), @joins(x, y, 0, 1))
  (left, right) = (@joins(x, y, -1, 0), @joins(x, y, 1, 0))
  (typed, is_lone) = (@rows[y][x], not (up or down or left or right))
  if is_lone and not walls.has(typed) { return typed }
  is_lone_bar = is_lone and typed is '|' | '│' | '┃' | '║'
  column = ["light", "rounded", "heavy", "double", "ascii"].find(style) else panic("no such style")
  piece_for(up or is_lone_bar, down, left, right).char_list()[column]
}

pub fn redraw(text: Str, style: Str, legend: Legend = Map()) -> Text {
  plan = Plan.new(text, legend)
  var out = ""
  for y, line in text.split('\n').list() {
    if y > 0 { out.push('\n') }
    var x = 0
    for symbol in line.chars {
      is_cell = symbol != byte_order_mark
      out.push_char(if is_cell and plan.is_wall(x, y) { plan.piece(x, y, style) } else { symbol })
      x = next_x(x, symbol)
    }
  }

  out
}

pub const sides: List<(Text, Int, Int)> = [
  ("north", 0, -1),
  ("east", 1, 0),
  ("south", 0, 1),
  ("west", -1, 0),
]

fn Plan.is_space(self, x: Int, y: Int) -> Bool { @meaning(x, y) is :blank }

fn is_unicode_space(symbol: Char) -> Bool {
  Int(symbol) is 0x85 | 0xA0 | 0x1680 | 0x2000..=0x200A | 0x2028 | 0x2029 | 0x202F | 0x205F | 0x3000
}

fn Plan.is_thing(self, x: Int, y: Int) -> Bool { @meaning(x, y) is :thing }

// A word with a space at each end is a label, which counts as blank.
fn Plan.is_blank(self, x: Int, y: Int) -> Bool {
  var before = x, after = x
  while @is_thing(before, y) { before -= 1 }
  while @is_thing(after, y) { after += 1 }
  @is_space(before, y) and @is_space(after, y)
}

pub type Cell = (Int, Int)

// A step from one cell to the next.
pub type Step = (Cell, Cell)

// Returns the cells that can be walked to from `starts`, by the steps that `may_step` allows. A
// walk never crosses a wall or a door, and ends where it leaves the map.
pub fn Plan.walk(self, starts: [Cell], may_step: fn(Cell, Cell) -> Bool) -> Set<Cell> {
  var seen = Set.of(starts), pending = copy starts
  while pending.pop() is some(from) {
    for (_, dx, dy) in sides {
      to = (from.0 + dx, from.1 + dy)
      if not seen.has(to) and not @is_solid(to.0, to.1) and may_step(from, to) {
        seen.add(to)
        if not @is_off_map(to) { pending.push(to) }
      }
    }
  }

  seen
}

pub fn Plan.is_off_map(self, cell: Cell) -> Bool { @at(cell.0, cell.1) is none }

// Returns the places that are just off the map.
pub fn Plan.beyond_edge(self) -> List<Cell> {
  var found = Set<Cell>()
  for y, row in @rows {
    for x in 0..row.size {
      for (_, dx, dy) in sides {
        if @is_off_map((x + dx, y + dy)) { found.add((x + dx, y + dy)) }
      }
    }
  }

  found.keys()
}

pub fn Plan.dots(self) -> List<Cell> {
  var dots = List<Cell>()
  for y, row in @rows {
    for x in 0..row.size {
      if @meaning(x, y) is :floor { dots.push((x, y)) }
    }
  }

  dots
}

pub fn Plan.has(self, meaning: Meaning) -> Bool { @meanings.any(row => row.has(meaning)) }

// Says whether a file has to get the warning that no room was checked.
pub fn lacks_floor(text: Str, legend: Legend = Map()) -> Bool {
  plan = Plan.new(text, legend)
  plan.has(:wall) and not plan.has(:floor)
}

// `room` and `start` are a line and a column, which count from 1.
pub data Gap { room: (Int, Int), start: (Int, Int), side: Text, width: Int }

// Returns each gap, with the rooms and their gaps in reading order.
pub fn leaks(text: Str, legend: Legend = Map()) -> List<Gap> {
  plan = Plan.new(text, legend)
  outside = plan.walk(plan.beyond_edge(), (_, to) => plan.is_blank(to.0, to.1))
  var done = Set<Cell>(), found = List<Gap>()
  for (dot_x, dot_y) in plan.dots() {
    if done.has((dot_x, dot_y)) { continue }
    room = plan.walk([(dot_x, dot_y)], (_, to) => not outside.has(to))
    done.add_all(room)
    for (x, y) in room.keys().sorted_by(cell => (cell.1, cell.0)) {
      for (side, dx, dy) in sides {
        (along_x, along_y) = (dy.abs(), dx.abs())
        if plan.is_open(room, x - along_x, y - along_y, dx, dy) { continue }
        var width = 0
        while plan.is_open(room, x + width * along_x, y + width * along_y, dx, dy) { width += 1 }
        if width > 0 {
          found.push(Gap { room: (dot_y + 1, dot_x + 1), start: (y + 1, x + 1), side, width })
        }
      }
    }
  }

  found
}

// Says whether (x, y) is in the room, and a step of (dx, dy) leaves it with nothing in the way.
fn Plan.is_open(self, room: Set<Cell>, x: Int, y: Int, dx: Int, dy: Int) -> Bool {
  room.has((x, y)) and not room.has((x + dx, y + dy)) and not @is_solid(x + dx, y + dy)
}

// Returns what a file's refusal has to mention, or none if the file is read.
pub fn refusal(file: [u8]) -> Text? {
  (line, _) = file.cut('\n')
  if line.starts_with([0xFF, 0xFE]) or line.starts_with([0xFE, 0xFF]) or line.has(0) {
    return "UTF-8"
  }

  after_cr = try line.cut('\r').1
  if after_cr.any(byte => byte != '\r') { "CR" } else { none }
}
