import ./batches { Splitter }
import ./random_maps

fn split(text: [u8], chunk_size: Int) -> List<Batch> {
  var splitter = Splitter.new(1)
  var found = text.chunks(chunk_size).list().filter_map(chunk => splitter.add(chunk))
  if splitter.finish() is some(last) { found.push(last) }
  found
}

table Separator | text: Str {
  empty_line    | "\n\n"
  windows       | "\r\n\r\n"
  spaces        | "\n  \t  \n"
  comment       | "\n; -|.\n"
}

test "levels are cut apart at each kind of separator" {
  separator = each(Separator.all)
  expect split("-{separator.text}|", 100).map(batch => batch.lines_before) == [0, 1]
}

test "a level isn't cut, wherever its chunks end" {
  expect split("  -;\n  |;\n  -", each(1..12)).size == 1
}

test "batches give the same result as the whole" (levels: [(u32, Separator); 3], chunk_size: u8) {
  var text = ""
  for (seed, separator) in levels {
    text.add(random_maps.scribble(seed, "---|||+...   é;") + separator.text)
  }

  var joined = Tidied { maps: [], report: "", leaking_rooms: 0 }
  for batch in split(text, Int(chunk_size) + 1) {
    part = tidy(batch, "map", :light)
    joined.maps.extend(part.maps)
    joined.report.add(part.report)
    joined.leaking_rooms += part.leaking_rooms
  }

  expect joined == tidy(Batch { text: copy text.bytes }, "map", :light)
}
