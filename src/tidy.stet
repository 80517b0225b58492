// Does all the work on one batch of levels.
import ./batches { Batch }
import ./draw
import ./grid { Grid }
import ./leaks
import ./report
import ./style { Style }

pub data Tidied { maps: List<u8>, report: Text, leaking_rooms: Int }

// With no style, it only checks for leaks.
pub fn tidy(batch: Batch, file_name: Str, style: Style?) -> Tidied {
  map = Grid.new(batch.text)
  maps = if style is some(chosen) { draw.redraw(batch.text, map, chosen) } else { List<u8>() }
  found = leaks.find(map)
  Tidied {
    maps,
    report: report.describe(file_name, batch.lines_before, found),
    leaking_rooms: found.size,
  }
}
