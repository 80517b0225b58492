// Does all the work on one batch of levels.
import ./batches { Batch }
import ./board { Board }
import ./draw { Painter }
import ./leaks { Tracer }
import ./report
import ./style { Style }
import ./symbols { Special }

pub data Tidied { maps: List<u8>, report: Text, leaking_rooms: Int }

// With no style, it only checks for leaks.
pub fn tidy(batch: Batch, file_name: Str, style: Style?) -> Tidied {
  var cells = List<u8>(), specials = List<Special>(), maps = List<u8>()
  symbols.decode(batch.text, edit cells, edit specials)
  var map = Board.new(cells), painter = Painter.new(), tracer = Tracer.new()
  if style is some(chosen) {
    size = painter.redraw(cells, specials, map, chosen, edit maps)
    maps.truncate(size)
  }

  found = tracer.find(edit map, cells)
  Tidied {
    maps,
    report: report.describe(file_name, batch.lines_before, found),
    leaking_rooms: found.size,
  }
}
