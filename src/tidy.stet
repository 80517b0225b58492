// Does all the work on one batch of levels.
import ./batches { Batch }
import ./draw
import ./grid { Grid }
import ./leaks { Tracer }
import ./symbols
import ./board { Board }
import ./report
import ./style { Style }

pub data Tidied { maps: List<u8>, report: Text, leaking_rooms: Int }

// With no style, it only checks for leaks.
pub fn tidy(batch: Batch, file_name: Str, style: Style?) -> Tidied {
  maps = if style is some(chosen) {
    draw.redraw(batch.text, Grid.new(batch.text), chosen)
  } else {
    List<u8>()
  }

  var cells = List<u8>(), tracer = Tracer.new()
  symbols.add_symbols(batch.text, edit cells)
  var map = Board.new(cells)
  found = tracer.find(edit map, cells)
  Tidied {
    maps,
    report: report.describe(file_name, batch.lines_before, found),
    leaking_rooms: found.size,
  }
}
