// Does all the work on one batch of levels. The rules are numbered as in README.md and NOTES.md.
import ./board { Board }
import ./contents { Contents, contents_for }
import ./draw { Painter }
import ./key { Key }
import ./leaks { Leak, Tracer }
import ./reading { CellReader }
import ./room_rules
import ./rules
import ./style { Style }

must only panic explicitly

// Leaks are found in either mode.
pub type Mode = check_only | redraw(Style)

pub type Maps = not_drawn | unchanged | redrawn(size: Size)

// The leaks' lines count from the start of the batch.
pub data Tidied { maps: Maps, lines: Size, contents: Contents, leaks: List<Leak> }

// All the memory that the work needs. Using it for one batch after another saves clearing it.
pub type Tidier { reader: CellReader, map: Board, painter: Painter, tracer: Tracer }

pub fn Tidier.new() -> Tidier {
  Tidier {
    reader: CellReader.new(),
    map: Board.new(""),
    painter: Painter.new(),
    tracer: Tracer.new(),
  }
}

// Writes any redrawn maps to the start of `out`.
pub fn Tidier.tidy(edit self, text: [u8], key: Key, mode: Mode, edit out: List<u8>) -> Tidied {
  spec cells = rules.read_as(text, key)

  // Rules 1 and 2: each wall gets the piece that the plain rule gives it, and every other byte is
  // kept.
  claim match (mode, result.maps) {
    (:check_only, :not_drawn) => true
    (:redraw(style), :unchanged) => text == rules.tidied(text, key, style)
    (:redraw(style), :redrawn(size)) =>
      size <= out.size and out[..size] == rules.tidied(text, key, style)
    else => false
  }

  // Rule 3: each leak that's reported points to real gaps. No gap is missed either, so the gaps
  // depend on the cells alone, and are the same in every style, as rule 10 says.
  claim every leak in result.leaks { room_rules.is_real_leak(cells, leak) }
  claim room_rules.has_every_gap(cells, result.leaks)

  // Rule 4: a sealed room is never flagged.
  claim every leak in result.leaks {
    room_rules.can_escape(cells, [], room_rules.cell_at(leak.room))
  } by {
    room_rules.sealed_room_is_never_flagged(cells, leak)
  }

  // Rule 5: closing the reported gaps seals the map.
  claim every dot: room_rules.Cell {
    if room_rules.symbol(cells, dot) == '.' { not room_rules.can_escape(cells, result.leaks, dot) }
  } by {
    room_rules.closing_the_gaps_seals_the_map(cells, result.leaks, dot)
  }

  // For rule 12: any floor is found, and if there's none, so is any wall. Comments have neither.
  claim result.contents == contents_for(room_rules.has_wall(cells), room_rules.has_floor(cells))
  claim result.lines == rules.line_count(cells)

  @reader.read(text, key, edit @map)
  maps = match mode {
    :check_only => Maps.not_drawn
    :redraw(style) => {
      @reader.read_as_typed(text)
      drawn = @painter.redraw(
        text,
        key,
        @reader.typed(text),
        @reader.specials,
        @reader.cells(text),
        @map,
        style,
        edit out,
      )
      if drawn is some(size) { :redrawn(size) } else { :unchanged }
    }
  }

  // Tracing spoils the board, so it comes last.
  contents = Contents.of(@map, @reader.cells(text))
  leaks = @tracer.find(edit @map, @reader.cells(text))
  Tidied { maps, lines: @map.line_count(), contents, leaks }
}

// The ascii style's corners are read back as gaps if the key makes `+` neither a wall nor a door.
pub fn misreads_corners(key: Key, style: Style) -> Bool {
  claim result == not rules.is_read_as_solid(key, style)

  style is :ascii and key.usual[Int('+')] is not '-' | '+' | '/'
}

// Says whether tidying a result again would change it, which rule 9 forbids.
pub fn Tidier.would_change(edit self, maps: [u8], key: Key, style: Style) -> Bool {
  claim every text: List<u8> {
    if maps == rules.tidied(text, key, style) { result == (rules.tidied(maps, key, style) != maps) }
  } by {
    if rules.is_read_as_solid(key, style) { rules.tidying_again_changes_nothing(text, key, style) }
  }

  if not misreads_corners(key, style) { return false }
  var again = List<u8>()
  @tidy(maps, key, :redraw(style), edit again).maps is :redrawn(size) and again[..size] != maps
}
