// Does all the work on one batch of levels.
import ./board { Board }
import ./contents { Contents, contents_for }
import ./draw { Painter }
import ./key { Key }
import ./leaks { Leak, Tracer }
import ./room_rules
import ./rules
import ./style { Style }
import ./symbols { Special }

must only panic explicitly

// Leaks are found in either mode.
pub type Mode = check_only | redraw(Style)

pub type Maps = not_drawn | unchanged | redrawn(size: Size)

// The leaks' lines count from the start of the batch.
pub data Tidied { maps: Maps, lines: Size, contents: Contents, leaks: List<Leak> }

// All the memory that the work needs. Using it for one batch after another saves clearing it.
pub type Tidier {
  retyped: List<u8> = [],
  cells: List<u8> = [],
  typed_cells: List<u8> = [],
  specials: List<Special> = [],
  map: Board,
  painter: Painter,
  tracer: Tracer,
}

pub fn Tidier.new() -> Tidier {
  Tidier { map: Board.new(""), painter: Painter.new(), tracer: Tracer.new() }
}

// Writes any redrawn maps to the start of `out`.
pub fn Tidier.tidy(edit self, text: [u8], key: Key, mode: Mode, edit out: List<u8>) -> Tidied {
  spec map = rules.read_as(text, key)

  // Each wall gets the piece that the plain rule gives it, and every other byte is kept.
  claim match (mode, result.maps) {
    (:check_only, :not_drawn) => true
    (:redraw(style), :unchanged) => text == rules.tidied(text, key, style)
    (:redraw(style), :redrawn(size)) =>
      size <= out.size and out[..size] == rules.tidied(text, key, style)
    else => false
  }

  // Each leak that's reported points to real gaps, and no gap is missed.
  claim every leak in result.leaks { room_rules.is_real_leak(map, leak) }
  claim room_rules.has_every_gap(map, result.leaks)

  // A sealed room is never flagged, and closing the reported gaps seals the map.
  claim every leak in result.leaks {
    room_rules.can_escape(map, [], room_rules.cell_at(leak.room))
  } by {
    room_rules.sealed_room_is_never_flagged(map, leak)
  }

  claim every dot: room_rules.Cell {
    if room_rules.symbol(map, dot) == '.' { not room_rules.can_escape(map, result.leaks, dot) }
  } by {
    room_rules.closing_the_gaps_seals_the_map(map, result.leaks, dot)
  }

  // Any floor is found, and if there's none, so is any wall. Comments have neither.
  claim result.contents == contents_for(room_rules.has_wall(map), room_rules.has_floor(map))
  claim result.lines == rules.line_count(map)

  // The text is retyped before it's decoded, so that the key can't change a stand-in's meaning.
  has_key = not key.changes_nothing()
  if has_key { key.retype(text, edit @retyped) }
  usual = if has_key { @retyped[..text.size] } else { text }
  proof rules.no_key_retypes_nothing(text, key)

  @specials.clear()
  is_raw = @map.lay_out_raw(usual)
  count = if is_raw { 0 } else { symbols.decode(usual, edit @cells, edit @specials) }
  cells = if is_raw { usual } else { @cells[..count] }
  if not is_raw { @map.lay_out(cells) }
  proof if is_raw { rules.raw_text_is_its_cells(usual, text.size) }

  var maps = Maps.not_drawn
  if mode is :redraw(style) {
    if has_key and not is_raw { _ = symbols.decode(text, edit @typed_cells, edit @specials) }
    proof rules.cells_stay_in_place(text, key, text.size)
    proof if is_raw { rules.raw_text_is_its_cells(text, text.size) }
    typed = if is_raw { text } else if has_key { @typed_cells[..count] } else { cells }
    drawn = @painter.redraw(text, key, typed, @specials, cells, @map, style, edit out)
    maps = if drawn is some(size) { :redrawn(size) } else { :unchanged }
  }

  found = Contents.of(@map, cells)
  leaks = @tracer.find(edit @map, cells)
  Tidied { maps, lines: @map.line_count(), contents: found, leaks }
}

// The ascii style's corners are read back as gaps if the key makes `+` neither a wall nor a door.
pub fn misreads_corners(key: Key, style: Style) -> Bool {
  claim result == not rules.is_read_as_solid(key, style)

  style is :ascii and key.usual[Int('+')] is not '-' | '+' | '/'
}

// Says whether tidying a result again would change it.
pub fn Tidier.would_change(edit self, maps: [u8], key: Key, style: Style) -> Bool {
  claim every text: List<u8> {
    if maps == rules.tidied(text, key, style) { result == (rules.tidied(maps, key, style) != maps) }
  } by {
    if rules.is_read_as_solid(key, style) { rules.tidying_again_changes_nothing(text, key, style) }
  }

  if not misreads_corners(key, style) { return false }
  var again = List<u8>()
  @tidy(maps, key, :redraw(style), edit again).maps is :redrawn(size) and again[..size] != maps
}
