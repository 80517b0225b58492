// Redraws a map's walls as UTF-8 text.
import ./board { Band, Board }
import ./pieces { Chooser }
import ./style { Style }
import ./symbols { Special }
import ./utf8

// Rows are drawn and written out about this many words at a time, which fit in the nearest cache.
const slab_words = 128

// The lists that drawing needs, which are kept from one batch to the next.
pub type Painter { chooser: Chooser }

pub fn Painter.new() -> Painter { Painter { chooser: Chooser.new() } }

// Writes the map to the start of `out`, which grows if it has to, and returns its size in bytes.
// Returns none if the map is tidy already. `cells` and `specials` have to have been decoded from
// `text`, and `map` laid out from `cells`.
pub fn Painter.redraw(
  edit self,
  text: [u8],
  cells: [u8],
  specials: [Special],
  map: Board,
  style: Style,
  edit out: List<u8>,
) -> Size? {
  proved require map.shows(cells)

  // Nothing is written until a wall changes.
  var progress = Progress { text, specials }, is_tidy = true
  for band in map.bands {
    slab_lines = slab_words.ceil_div(band.stride)
    for first in band.first..band.end by slab_lines {
      slab = Band { ..band, first, end: min(first + slab_lines, band.end) }
      has_changed = @chooser.choose(cells, map, slab, style)
      (start, end) = (map.typed_at[first], min(map.typed_at[slab.end], cells.size))
      if is_tidy {
        if not has_changed { continue }
        progress.write(cells[..start], edit out)
        is_tidy = false
      }

      progress.write(@chooser.picture[..end - start], edit out)
    }
  }

  if is_tidy { none } else { progress.bytes }
}

// How much has been written. `specials` has those that are still to come.
type Progress { text: [u8], specials: [Special], cells: Size = 0, bytes: Size = 0 }

// Writes the next cells, and puts back the special characters in place of their stand-ins.
fn Progress.write(edit self, picture: [u8], edit out: List<u8>) {
  (first, end) = (@cells, @cells + picture.size)
  while @specials.first() is some(special) and special.cell + special.width <= end {
    if @cells < special.cell {
      @write_run(picture[@cells - first..special.cell - first], edit out)
    }

    out.grow_to(@bytes + special.size, 0)
    out[@bytes..][..special.size].copy_from(@text[special.at..][..special.size])
    @bytes += special.size
    @cells += special.width
    @specials = @specials[1..]
  }

  @write_run(picture[@cells - first..], edit out)
}

fn Progress.write_run(edit self, run: [u8], edit out: List<u8>) {
  // A cell takes at most three bytes, but most take one, so room is made for a part at a time.
  for part in run.chunks(slab_words * board.lanes) {
    out.grow_to(@bytes + 3 * part.size + utf8.slack, 0)
    @bytes += utf8.write_cells(part, edit out[@bytes..])
  }

  @cells += run.size
}
