// Does all the work on one batch of levels.
import ./board { Board }
import ./draw { Painter }
import ./leaks { Leak, Tracer }
import ./room_rules
import ./rules
import ./style { Style }
import ./symbols { Special }

must only panic explicitly

pub type Maps = not_drawn | unchanged | redrawn(size: Size)

// The leaks' lines count from the start of the batch.
pub data Tidied { maps: Maps, lines: Size, leaks: List<Leak> }

// All the memory that the work needs. Using it for one batch after another saves clearing it.
pub type Tidier {
  cells: List<u8> = [],
  specials: List<Special> = [],
  map: Board,
  painter: Painter,
  tracer: Tracer,
}

pub fn Tidier.new() -> Tidier {
  Tidier { map: Board.new(""), painter: Painter.new(), tracer: Tracer.new() }
}

// Writes any redrawn maps to the start of `out`. With no style, it only checks for leaks.
pub fn Tidier.tidy(edit self, text: [u8], style: Style?, edit out: List<u8>) -> Tidied {
  // Each wall gets the piece that the plain rule gives it, and every other byte is kept.
  claim match (style, result.maps) {
    (none, :not_drawn) => true
    (some(chosen), :unchanged) => text == rules.tidied(text, chosen)
    (some(chosen), :redrawn(size)) => size <= out.size and out[..size] == rules.tidied(text, chosen)
    else => false
  }

  // Each leak that's reported points to real gaps, and no gap is missed.
  claim every leak in result.leaks { room_rules.is_real_leak(rules.cells_of(text), leak) }
  claim room_rules.has_every_gap(rules.cells_of(text), result.leaks)

  // A sealed room is never flagged, and closing the reported gaps seals the map.
  claim every leak in result.leaks {
    room_rules.can_escape(rules.cells_of(text), [], room_rules.cell_at(leak.room))
  } by {
    room_rules.sealed_room_is_never_flagged(rules.cells_of(text), leak)
  }

  claim every dot: room_rules.Cell {
    if room_rules.symbol(rules.cells_of(text), dot) == '.' {
      not room_rules.can_escape(rules.cells_of(text), result.leaks, dot)
    }
  } by {
    room_rules.closing_the_gaps_seals_the_map(rules.cells_of(text), result.leaks, dot)
  }

  claim result.lines == rules.line_count(rules.cells_of(text))

  @specials.clear()
  is_raw = @map.lay_out_raw(text)
  count = if is_raw { 0 } else { symbols.decode(text, edit @cells, edit @specials) }
  cells = if is_raw { text } else { @cells[..count] }
  if not is_raw { @map.lay_out(cells) }
  proof if is_raw { rules.raw_text_is_its_cells(text, text.size) }

  var maps = Maps.not_drawn
  if style is some(chosen) {
    drawn = @painter.redraw(text, cells, @specials, @map, chosen, edit out)
    maps = if drawn is some(size) { :redrawn(size) } else { :unchanged }
  }

  leaks = @tracer.find(edit @map, cells)
  Tidied { maps, lines: @map.line_count(), leaks }
}
