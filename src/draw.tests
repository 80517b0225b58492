import ./plain
import ./random_maps

fn redraw(text: [u8], style: Style) -> List<u8> {
  var cells = List<u8>(), specials = List<Special>(), out = List<u8>(), painter = Painter.new()
  count = symbols.decode(text, edit cells, edit specials)
  cells.truncate(count)
  size = painter.redraw(
    text,
    Key.empty(),
    cells,
    specials,
    cells,
    Board.new(cells),
    style,
    edit out,
  ) else return copy text
  copy out[..size]
}

fn tidy(text: Str, style: Style = :light) -> Text {
  redraw(text, style).into_text() else panic("the result isn't UTF-8")
}

test "corners, junctions and doors" {
  typed = """
    -------
    |..|..|
    |-----|
    |..+.@/
    -------
    """

  expect tidy(typed) == """
    ┌──┬──┐
    │..│..│
    ├──┼──┤
    │..+.@/
    └──┴──┘
    """
}

test "walls that lie side by side aren't drawn as a ladder" {
  typed = """
    --------
    |..||..|
    |..||..|
    --------
    ----
    |..|
    ----
    """

  expect tidy(typed) == """
    ┌──┬┬──┐
    │..││..│
    │..││..│
    ├──┼┴──┘
    ├──┤
    │..│
    └──┘
    """
}

test "a cave's stepped wall" {
  expect tidy(" ---\n--.|\n|..|\n----") == " ┌─┐\n┌┘.│\n│..│\n└──┘"
}

test "a lone wall keeps its direction" { expect tidy("- |") == "─ │" }
test "a row doesn't join the next one's start" { expect tidy(" |\n|") == " │\n│" }
test "a comment is left alone, and joins nothing" { expect tidy("; a-b\n   -") == "; a-b\n   ─" }
test "a comment keeps its pieces" { expect tidy("; ╔═╳\n═") == "; ╔═╳\n─" }
test "a byte-order mark alone" { expect tidy("\u{FEFF}") == "\u{FEFF}" }

test "a long row above a few short ones" {
  expect tidy(".".repeat(5000) + "\n|".repeat(6)) == ".".repeat(5000) + "\n│".repeat(6)
}

test "an empty map" { expect tidy("") == "" }

test "every three by three map matches the plain version" {
  walls = each(0..512)
  margin = " ".repeat(each(30, 62))  // This puts the middle cell at the end of a vector.
  var text = copy margin
  for cell in 0..9 {
    text.push(if ((walls >> cell) & 1) == 1 { '|' } else { '.' })
    if cell % 3 == 2 { text.add("\n" + margin) }
  }

  expect tidy(text) == plain.redraw(text, "light")
}

table Palette  | symbols: Str {
  solid        | "-|"
  dense        | "---|||+. "
  sparse       | "-|........    "
  cluttered    | "--||+/. #@;\t\r"
  beyond_ascii | "--||..  é🐉┼║╭━╳"
  invisible    | "--||.; \u{7F}\u{A0}\u{FEFF}\u{FEFF}"
}

test "ragged maps match the plain version" (seed: u32, palette: Palette, style: Style) {
  text = random_maps.scribble(seed, palette.symbols)
  expect tidy(text, style) == plain.redraw(text, style.name)
}

test "only walls change, and everything stays where it was typed" (seed: u32, palette: Palette) {
  text = random_maps.scribble(seed, palette.symbols)
  (typed, drawn) = (text.char_list(), tidy(text).char_list())
  expect drawn.size == typed.size
  for at, symbol in typed {
    expect drawn[at] == symbol or ("-|┼║╭━".char_list().has(symbol) and drawn[at] is '─'..='┼')
  }
}

test "columns are counted in characters" { expect tidy("----\n|é🐉|\n----") == "┌──┐\n│é🐉│\n└──┘" }

test "a byte-order mark is kept, and takes up no cell" {
  expect tidy("\u{FEFF}--\n|") == "\u{FEFF}┌─\n│"
}

test "a byte that isn't UTF-8 is kept, and takes up one cell" {
  text = concat([[0xE9], "--\n |"])
  expect redraw(text, :light) == concat([[0xE9], "┌─\n │"])
}

test "bytes with no walls come out as they went in" (text: List<u8>) {
  no_walls = text.filter(byte => byte is not '-' | '|' | 0x94 | 0x95)
  expect redraw(no_walls, :light) == no_walls
}

test "a tidied map can be tidied again, in any style" (seed: u32, first: Style, second: Style) {
  text = random_maps.scribble(seed, "---|||+. é")
  once = tidy(text, first)

  // The ascii style's corners are read back as doors, and so they stay.
  var expected = ""
  (drawn, direct) = (once.char_list(), tidy(text, second).char_list())
  for at, symbol in direct {
    expected.push_char(if first is :ascii and drawn[at] == '+' { '+' } else { symbol })
  }

  expect tidy(once, second) == expected
}

test "every pattern of walls in a group is written out in order" {
  walls = each(0..256)
  group = List.filled_by(8, x => if ((walls >> x) & 1) == 1 { "-" } else { "{x}" }).join("")
  expect tidy(group.repeat(12), :double) == group.repeat(12).replace("-", "═")
}

test "a map of several slabs and bands matches the plain version" (seed: u32, palette: Palette) {
  text = random_maps.sprawl(seed, palette.symbols)
  expect tidy(text) == plain.redraw(text, "light")
}

test "a large dungeon matches the plain version" (seed: u32) {
  text = random_maps.dungeon(seed)
  expect tidy(text) == plain.redraw(text, "light")
}

test "an edit far into a tidied map is drawn, with all that came before it" {
  tidied = "\u{FEFF}" + "│é.│\n".repeat(each(1, 127, 128, 300))
  expect tidy(tidied) == tidied
  expect tidy(tidied + "----\u{FEFF}") == tidied + "└──┘\u{FEFF}"
}

test "each piece but + is read back as a wall, and only a bar as a bar" {
  style = each(Style.all)
  piece = style.pieces.char_list()[each(0..16)]
  expect tidy("{piece}") == match piece {
    '+' => "+"
    '|' | '│' | '┃' | '║' => "│"
    else => "─"
  }
}
