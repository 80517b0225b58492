// Redraws a map's walls as UTF-8 text.
import ./board { Band, Board }
import ./key { Key }
import ./pieces { Chooser }
import ./rules
import ./style { Style }
import ./symbols { Special }
import ./utf8
import ./vectors { lanes }

must only panic explicitly

part proofs/draw

// Rows are drawn and written out about this many words at a time, which fit in the nearest cache.
const slab_words = 128
const part_size = slab_words * lanes

// The lists that drawing needs, which are kept from one batch to the next.
pub type Painter { chooser: Chooser }

pub fn Painter.new() -> Painter { Painter { chooser: Chooser.new() } }

// Writes the map to the start of `out`, which grows if it has to, and returns its size in bytes.
// Returns none if the map is tidy already. `typed` and `specials` have to have been decoded from
// `text`, and `cells` from the text in the usual symbols. `map` has to be laid out from `cells`.
pub fn Painter.redraw(
  edit self,
  text: [u8],
  key: Key,
  typed: [u8],
  specials: [Special],
  cells: [u8],
  map: Board,
  style: Style,
  edit out: List<u8>,
) -> Size? {
  proved require typed == rules.cells_of(text), symbols.are_specials(text, specials, text.size)
  proved require cells == rules.read_as(text, key), map.shows(cells)
  claim if result is some(size) {
    size <= out.size and out[..size] == rules.tidied(text, key, style)
  }

  claim if result is none { text == rules.tidied(text, key, style) }

  has_key = not key.changes_nothing()
  proof rules.no_key_retypes_nothing(text, key)
  proof rules.picture_has_only_walls_changed(text, key, style)

  // Nothing is written until a wall changes.
  spec picture = rules.picture_of(typed, cells, style)
  var is_tidy = true
  var progress = Progress {
    text,
    specials,
    key: proof_only(key),
    all_specials: proof_only(specials),
    picture: proof_only(picture),
  }

  spec fresh = progress
  proof rules.cells_grow(text, 0, text.size)
  spec var line = 1
  proof rules.line_is_beyond(cells, 1)
  for n, band in map.bands {
    invariant line == if n == 0 { 1 } else { map.bands[n - 1].end }
    invariant is_done(fresh, progress, is_tidy, line, out)

    slab_lines = slab_words.ceil_div(band.stride)
    for first in band.first..band.end by slab_lines {
      invariant line == min(first, band.end)
      invariant is_done(fresh, progress, is_tidy, line, out)

      slab = Band { ..band, first, end: min(first + slab_lines, band.end) }
      has_changed = if has_key {
        @chooser.choose<1>(typed, cells, map, slab, style)
      } else {
        @chooser.choose<0>(typed, cells, map, slab, style)
      }

      (start, end) = (map.typed_at[first], min(map.typed_at[slab.end], cells.size))
      proof {
        rules.line_ends_at_newline(cells, first)
        rules.lines_are_in_order(cells, first, slab.end)
        no_special_crosses(text, key, specials, first)
        no_special_crosses(text, key, specials, slab.end)
      }

      spec line = slab.end
      if is_tidy {
        if not has_changed { continue }
        proof nothing_is_written(progress, out)
        prove typed[..start] == picture[..start]
        progress.write(typed[..start], edit out)
        is_tidy = false
      }

      prove end - start <= @chooser.picture.size
        and @chooser.picture[..end - start] == picture[start..end]
      progress.write(@chooser.picture[..end - start], edit out)
    }
  }

  proof if is_tidy {
    tidy_text_is_unchanged(text, key, picture)
  } else {
    all_is_written(progress, out)
  }

  if is_tidy { none } else { progress.bytes }
}

// How much has been written. `specials` has those that are still to come.
type Progress {
  text: [u8],
  specials: [Special],
  cells: Size = 0,
  bytes: Size = 0,
  key: ProofOnly<Key>,
  all_specials: ProofOnly<List<Special>>,
  picture: ProofOnly<List<u8>>,
}

// Writes the next cells, and puts back the special characters in place of their stand-ins.
fn Progress.write(edit self, picture: [u8], edit out: List<u8>) {
  proved require @has_written(out), @cells + picture.size <= @picture.size
  proved require picture == @picture[@cells..@cells + picture.size]
  proved require is_outside_specials(@all_specials, @cells + picture.size)
  claim @is_for_same(old self), @cells == old @cells + picture.size
  claim @has_written(out), @is_past_specials()

  (first, end) = (@cells, @cells + picture.size)
  while @specials.first() is some(special) and special.cell + special.width <= end {
    invariant @is_for_same(old self) and first <= @cells <= end and @has_written(out)

    proof special_is_next(self, out)
    if @cells < special.cell {
      @write_run(picture[@cells - first..special.cell - first], edit out)
    }

    out.grow_to(@bytes + special.size, 0)
    out[@bytes..][..special.size].copy_from(@text[special.at..][..special.size])
    @bytes += special.size
    @cells += special.width
    @specials = @specials[1..]
  }

  proof rules.encoded_in_parts(@picture, @cells_to_last_special(), @cells, end)
  prove picture[@cells - first..] == @picture[@cells..end]
  @write_run(picture[@cells - first..], edit out)
}

fn Progress.write_run(edit self, run: [u8], edit out: List<u8>) {
  proved require @bytes <= out.size, @cells + run.size <= symbols.tab_width * @text.size
  claim @bytes <= out.size and out[..@bytes] == (old out)[..old @bytes] + rules.encoded(run)
  claim @cells == old @cells + run.size

  // A cell takes at most three bytes, but most take one, so room is made for a part at a time.
  spec var done = 0
  for at in 0..run.size by part_size {
    invariant done == min(at, run.size)
    invariant @bytes <= out.size
      and out[..@bytes] == (old out)[..old @bytes] + rules.encoded(run[..done])

    part = run[at..].first_items(part_size)
    out.grow_to(@bytes + 3 * part.size + utf8.slack, 0)
    @bytes += utf8.write_cells(part, edit out[@bytes..])
    spec done = at + part.size
  }

  @cells += run.size
}
