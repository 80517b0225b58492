import ./batches { Splitter }
import ./key { Meaning, Naming }
import ./leaks { as_plain_gaps }
import ./plain { Legend }
import ./random_maps
import ./report

fn split(text: [u8], chunk_size: Int) -> List<List<u8>> {
  var splitter = Splitter.new(1)
  var found = text.chunks(chunk_size).list().filter_map(chunk => splitter.add(chunk))
  if splitter.finish() is some(last) { found.push(last) }
  found
}

// Cuts a file into parts, as the cores do.
fn parts(text: [u8], part_size: Int) -> List<List<u8>> {
  var buffer = List<u8>(), found = List<List<u8>>()
  for number in 0..text.size.ceil_div(part_size) {
    (start, end) = batches.read_part(number, part_size, text.size, edit buffer, (at, edit into) => {
      into.copy_from(text[at..at + into.size])
    })

    if start < end { found.push(copy buffer[start..end]) }
  }

  found
}

// Returns the maps and the report. One tidier and one buffer are used for all the batches.
fn tidy_all(texts: [List<u8>], key: Key = Key.empty(), style: Style = :light) -> (List<u8>, Text) {
  var tidier = Tidier.new(), out = List<u8>(), maps = List<u8>(), described = "", lines = 0
  for text in texts {
    tidied = tidier.tidy(text, key, :redraw(style), edit out)
    maps.extend(if tidied.maps is :redrawn(size) { out[..size] } else { text[..] })
    described.add(report.describe("map", lines, tidied.leaks))
    lines += tidied.lines
  }

  (maps, described)
}

test "a byte that isn't UTF-8 is drawn around and traced as any other thing is" (seed: u32) {
  text = random_maps.scribble(seed, "---|||+...  ┼??")
  stray = u8(each(0x80, 0xE2, 0xFF))

  // The stray bytes can't make a character together, since they're all the same.
  (maps, described) = tidy_all([text.bytes.replace("?", [stray])])
  expect maps == plain.redraw(text, "light").bytes.replace("?", [stray])
  expect described == tidy_all([copy text.bytes]).1
}

test "swapping spaces for tabs changes no piece and no report, and the tabs are kept" (seed: u32) {
  spaced = each(
    random_maps.dungeon(seed),
    random_maps.sprawl(seed, "--||+...     "),
    random_maps.scribble(seed, "--||..     é🐉┼"),
  )

  tabbed = random_maps.with_tabs(seed, spaced)
  (maps, described) = tidy_all([copy spaced.bytes])
  expected = random_maps.with_tabs(seed, maps.utf8_lossy())
  expect tidy_all([copy tabbed.bytes]) == (copy expected.bytes, described)
}

test "a comment is left alone after any indent, and after nothing else" (runs: List<(u8, u8)>) {
  indent = runs.first_items(4)
    .map(((pick, length)) => { [" ", "\t", "\u{FEFF}"][Int(pick % 3)].repeat(Int(length)) })
    .join("")

  (maps, described) = tidy_all([concat(["|\n{indent}; a-b.\n|"])])
  expect maps == "│\n{indent}; a-b.\n│".bytes and described == ""

  other = each("\r", "\u{0}", "#", "\u{A0}", "\u{3000}", "x")
  (as_map, as_room) = tidy_all([concat(["{indent}{other} ; a-b."])])
  expect as_map == "{indent}{other} ; a─b.".bytes and as_room != ""
}

test "whatever a title holds, with a ; it changes no piece and no gap" (seeds: (u32, u32)) {
  legend = random_maps.legend(seeds.0)
  map = own_map(seeds.1, legend)
  symbols = random_maps.scribble(seeds.0, "-|+/.#@ ;é┼").replace("\n", "")
  title = "; {random_maps.in_own_symbols(seeds.0, symbols, legend)}"
  (maps, described) = tidy_with(legend, "\n" + map)
  expect tidy_with(legend, "{title}\n{map}") == (title + maps, described)
}

table Separator | text: Str {
  empty_line    | "\n\n"
  windows       | "\r\n\r\n"
  spaces        | "\n  \t  \n"
  comment       | "\n; -|.\n"
  indented      | "\n \t; -|.\n"
}

test "levels are cut apart at each kind of separator" {
  separator = each(Separator.all)
  expect split("-{separator.text}|", 100).map(batch => batch.count(byte => byte == '\n')) == [1, 1]
  expect parts("{"-".repeat(10)}{separator.text}|", 10).size == 2
}

test "levels that each fill a part of a file are cut apart" {
  rows = "|.|\n".repeat(16)
  level = each("; a\n" + rows, " \t; a\n" + rows, "   \n" + rows, rows + "\n")

  // The first batch has two, since it runs to the first break after the second part starts.
  expect parts(level.repeat(5), level.size).count(batch => batch.has('.')) == 4
}

test "a level isn't cut, wherever its chunks end" {
  expect split("  -;\n  |;\n  -", each(1..12)).size == 1
}

test "a level isn't cut, wherever a file's parts end" {
  expect parts("  -;\n  |;\n  -", each(1..12)).size == 1
}

test "batches give the same result as the whole" (levels: [(u32, Separator); 3], chunk_size: u8) {
  var text = ""
  for (seed, separator) in levels {
    text.add(random_maps.scribble(seed, "---|||+...   é;\u{FEFF}\u{A0}┼") + separator.text)
  }

  whole = tidy_all([copy text.bytes])
  expect tidy_all(split(text, Int(chunk_size) + 1)) == whole
  expect tidy_all(parts(text, Int(chunk_size) + 1)) == whole
}

test "a file's parts have each byte once" (picks: List<u8>, part_size: u8) {
  text = picks.map(pick => "\n\n ;.".bytes[Int(pick % 5)])
  expect parts(text, Int(part_size % 40) + 1).flatten() == text
}

fn key_for(legend: Legend) -> Key {
  Key.new(legend.map((symbol, named) => Naming {
    meaning: Meaning.from_name(named.name) else panic("no such meaning"),
    symbols: [u8(Int(symbol))],
  }))
}

// Returns the maps and the report.
fn tidy_with(legend: Legend, text: Str, style: Style = :light) -> (Text, Text) {
  (maps, described) = tidy_all([copy text.bytes], key_for(legend), style)
  (maps.into_text() else panic("the result isn't UTF-8"), described)
}

// Returns maps of each kind in a key's symbols. Some need no decoding.
fn own_map(seed: u32, legend: Legend) -> Text {
  random_maps.in_own_symbols(
    seed,
    match seed % 5 {
      0 => random_maps.scribble(seed, "-----|||+.")
      1 => random_maps.scribble(seed, "--||+/...   #?@kS;")
      2 => random_maps.scribble(seed, "--||+...  #?;;\t\r\u{A0}\u{FEFF}é🐉┼║")
      3 => random_maps.sprawl(seed, "---||+...   @")
      else => random_maps.dungeon(seed)
    },
    legend,
  )
}

test "with any key, the maps and the gaps match the plain version" (
  seeds: (u32, u32),
  style: Style,
) {
  legend = random_maps.legend(seeds.0)
  text = own_map(seeds.1, legend)
  expect tidy_with(legend, text, style).0 == plain.redraw(text, style.name, legend)

  var tidier = Tidier.new(), out = List<u8>()
  mode = each(Mode.check_only, :redraw(style))
  found = tidier.tidy(text, key_for(legend), mode, edit out).leaks
  expect as_plain_gaps(found) == plain.leaks(text, legend)
}

test "with any key, floor and walls are found just where the plain version has them" (
  seeds: (u32, u32),
) {
  // Many rows are comments, and few cells are floor or wall.
  legend = random_maps.legend(seeds.0)
  rare = each(".", "-", "|┼", ".|", "é╤+")
  usual = random_maps.scribble(seeds.1, rare + ";;;;  \t@".repeat(12))
  text = random_maps.in_own_symbols(seeds.1, usual, legend)
  plan = plain.Plan.new(text, legend)
  var tidier = Tidier.new(), out = List<u8>()
  mode = each(Mode.check_only, :redraw(:light))
  found = tidier.tidy(text, key_for(legend), mode, edit out).contents
  expect (found is :floor) == plan.has(:floor)
  expect (found is :only_walls) == plain.lacks_floor(text, legend)
}

test "a map gets the report and the pieces that it would in the usual symbols, and keeps the rest" (
  seeds: (u32, u32),
) {
  legend = random_maps.legend(seeds.0)
  text = own_map(seeds.1, legend)
  typed = text.char_list()

  // These aren't the usual symbols that the program retypes a map in.
  var usual = ""
  for symbol in typed {
    usual.push_char(match legend.get(symbol) {
      some(:wall) if symbol != '-' => '|'
      some(:door) => '+'
      some(:floor) => '.'
      some(:blank) if symbol != ' ' => '\u{7F}'
      some(:thing) => 'k'
      else => symbol
    })
  }

  (maps, described) = tidy_with(legend, text)
  (usual_maps, usual_described) = tidy_with(Map(), usual)
  expect described == usual_described

  // In the usual symbols, a wall that joins nothing is the only one whose direction matters.
  (drawn, as_bars) = (maps.char_list(), usual_maps.char_list())
  as_dashes = tidy_with(Map(), usual.replace("|", "-")).0.char_list()
  expect drawn.size == typed.size
  for at, symbol in typed {
    is_own_wall = legend.get(symbol) == :wall and symbol is not '-' | '|'
    is_piece = as_bars[at] is '─'..='╬' and not (is_own_wall and as_bars[at] != as_dashes[at])
    expect drawn[at] == if is_piece { as_bars[at] } else { symbol }
  }
}

test "tidying again changes nothing, or else that's foreseen" (seeds: (u32, u32), style: Style) {
  legend = random_maps.legend(seeds.0)
  stray: List<u8> = each([0xC3, 0xA9], [0x80], [0xE2, 0x94])
  text = own_map(seeds.1, legend).bytes.replace("é", stray)
  once = tidy_all([text], key_for(legend), style)
  again = tidy_all([copy once.0], key_for(legend), style)
  var tidier = Tidier.new()
  expect tidier.would_change(once.0, key_for(legend), style) == (again.0 != once.0)
  if style is not :ascii or plain.meaning_of('+', legend) is :wall | :door { expect again == once }
}

test "if the key makes + neither a wall nor a door, an ascii result can change again" {
  legend: Legend = Map.of_pairs([('+', each(plain.Meaning.floor, :blank, :thing))])
  once = tidy_with(legend, "--------\n|..||..|\n--------\n", :ascii).0
  expect once == "+--++--+\n|..||..|\n+--++--+\n"
  expect tidy_with(legend, once, :ascii).0 == "+--++--+\n|..--..|\n+--++--+\n"
}

test "the ascii style makes each wall one ASCII character, and changes no report" (
  seeds: (u32, u32),
) {
  legend = random_maps.legend(seeds.0)
  text = own_map(seeds.1, legend)
  ((ascii, described), (light, light_described)) =
    (tidy_with(legend, text, :ascii), tidy_with(legend, text))
  expect described == light_described

  // A wall that's redrawn is a light piece in one of these, and a heavy one in the other.
  (drawn, as_light) = (ascii.char_list(), light.char_list())
  as_heavy = tidy_with(legend, text, :heavy).0.char_list()
  expect drawn.size == as_light.size
  for at, symbol in text.char_list() {
    expect drawn[at] == match as_light[at] {
      _ if as_light[at] == as_heavy[at] => symbol
      '─' => '-'
      '│' => '|'
      else => '+'
    }
  }
}

test "with any key, batches give the same result as the whole" (seeds: [u32; 4], size: u8) {
  legend = random_maps.legend(seeds[0])
  text = seeds.map(seed => own_map(seed, legend) + Separator.all[Int(seed / 5 % 5)].text).join("")
  key = key_for(legend)
  expect tidy_all(split(text, Int(size) + 1), key) == tidy_all([copy text.bytes], key)
}

test "naming # or ? doesn't change what's beyond ASCII" {
  meaning = each(plain.Meaning.all)
  text = "-\u{A0}-é-\n|...|\n-----"
  expect tidy_with(Map.of_pairs([('#', meaning), ('?', meaning)]), text) == tidy_with(Map(), text)
}

test "an edit far into a tidied map is drawn, and the symbols before it are kept" {
  legend: Legend = Map.of_pairs([('#', :wall), ('S', :door), (',', :floor)])
  tidied = each("│,#,S\n│,,,│\n", "│é#,S\t~\n│,,,│\n").repeat(each(1, 64, 150))
  expect tidy_with(legend, "│,,,│\n" + tidied).0 == "│,,,│\n" + tidied
  expect tidy_with(legend, "│,,,│\n" + tidied + "#####").0 == "│,,,│\n" + tidied + "└───┘"
}
