import ./batches { Splitter }
import ./plain
import ./random_maps
import ./report

fn split(text: [u8], chunk_size: Int) -> List<List<u8>> {
  var splitter = Splitter.new(1)
  var found = text.chunks(chunk_size).list().filter_map(chunk => splitter.add(chunk))
  if splitter.finish() is some(last) { found.push(last) }
  found
}

// Cuts a file into parts, as the cores do.
fn parts(text: [u8], part_size: Int) -> List<List<u8>> {
  var buffer = List<u8>(), found = List<List<u8>>()
  for number in 0..text.size.ceil_div(part_size) {
    (start, end) = batches.read_part(number, part_size, text.size, edit buffer, (at, edit into) => {
      into.copy_from(text[at..at + into.size])
    })

    if start < end { found.push(copy buffer[start..end]) }
  }

  found
}

// Returns the maps and the report. One tidier and one buffer are used for all the batches.
fn tidy_all(texts: [List<u8>]) -> (List<u8>, Text) {
  var tidier = Tidier.new(), out = List<u8>(), maps = List<u8>(), described = "", lines = 0
  for text in texts {
    tidied = tidier.tidy(text, :light, edit out)
    maps.extend(if tidied.maps is :redrawn(size) { out[..size] } else { text[..] })
    described.add(report.describe("map", lines, tidied.leaks))
    lines += tidied.lines
  }

  (maps, described)
}

test "a byte that isn't UTF-8 is drawn around and traced as any other thing is" (seed: u32) {
  text = random_maps.scribble(seed, "---|||+...  ┼??")
  stray = u8(each(0x80, 0xE2, 0xFF))

  // The stray bytes can't make a character together, since they're all the same.
  (maps, described) = tidy_all([text.bytes.replace("?", [stray])])
  expect maps == plain.redraw(text, "light").bytes.replace("?", [stray])
  expect described == tidy_all([copy text.bytes]).1
}

test "swapping spaces for tabs changes no piece and no report, and the tabs are kept" (seed: u32) {
  spaced = each(
    random_maps.dungeon(seed),
    random_maps.sprawl(seed, "--||+...     "),
    random_maps.scribble(seed, "--||..     é🐉┼"),
  )

  tabbed = random_maps.with_tabs(seed, spaced)
  (maps, described) = tidy_all([copy spaced.bytes])
  expected = random_maps.with_tabs(seed, maps.utf8_lossy())
  expect tidy_all([copy tabbed.bytes]) == (copy expected.bytes, described)
}

test "a comment is left alone after any indent, and after nothing else" (runs: List<(u8, u8)>) {
  indent = runs.first_items(4)
    .map(((pick, length)) => { [" ", "\t", "\u{FEFF}"][Int(pick % 3)].repeat(Int(length)) })
    .join("")

  (maps, described) = tidy_all([concat(["|\n{indent}; a-b.\n|"])])
  expect maps == "│\n{indent}; a-b.\n│".bytes and described == ""

  other = each("\r", "\u{0}", "#", "\u{A0}", "\u{3000}", "x")
  (as_map, as_room) = tidy_all([concat(["{indent}{other} ; a-b."])])
  expect as_map == "{indent}{other} ; a─b.".bytes and as_room != ""
}

table Separator | text: Str {
  empty_line    | "\n\n"
  windows       | "\r\n\r\n"
  spaces        | "\n  \t  \n"
  comment       | "\n; -|.\n"
  indented      | "\n \t; -|.\n"
}

test "levels are cut apart at each kind of separator" {
  separator = each(Separator.all)
  expect split("-{separator.text}|", 100).map(batch => batch.count(byte => byte == '\n')) == [1, 1]
  expect parts("{"-".repeat(10)}{separator.text}|", 10).size == 2
}

test "levels that each fill a part of a file are cut apart" {
  rows = "|.|\n".repeat(16)
  level = each("; a\n" + rows, " \t; a\n" + rows, "   \n" + rows, rows + "\n")

  // The first batch has two, since it runs to the first break after the second part starts.
  expect parts(level.repeat(5), level.size).count(batch => batch.has('.')) == 4
}

test "a level isn't cut, wherever its chunks end" {
  expect split("  -;\n  |;\n  -", each(1..12)).size == 1
}

test "a level isn't cut, wherever a file's parts end" {
  expect parts("  -;\n  |;\n  -", each(1..12)).size == 1
}

test "batches give the same result as the whole" (levels: [(u32, Separator); 3], chunk_size: u8) {
  var text = ""
  for (seed, separator) in levels {
    text.add(random_maps.scribble(seed, "---|||+...   é;\u{FEFF}\u{A0}┼") + separator.text)
  }

  whole = tidy_all([copy text.bytes])
  expect tidy_all(split(text, Int(chunk_size) + 1)) == whole
  expect tidy_all(parts(text, Int(chunk_size) + 1)) == whole
}

test "a file's parts have each byte once" (picks: List<u8>, part_size: u8) {
  text = picks.map(pick => "\n\n ;.".bytes[Int(pick % 5)])
  expect parts(text, Int(part_size % 40) + 1).flatten() == text
}
