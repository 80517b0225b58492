// Turns a batch's text into cells, and lays them out on a board.
//
// There are two sets of cells. `typed` has them as they were typed, and only redrawing needs those.
// `cells` has them in the usual symbols, which the pieces and the leaks go by.
import ./board { Board }
import ./key { Key }
import ./key_rules
import ./rules
import ./symbols { Special }

must only panic explicitly

// What had to be done to the text. It's only retyped if there's a key, and only decoded if it isn't
// raw, so where its cells are depends on this.
type Route = untouched | retyped | decoded | retyped_and_decoded

// The lists that reading needs, which are kept from one batch to the next.
pub type CellReader {
  route: Route = :untouched,
  retyped: Buffer = Buffer {},
  decoded: Buffer = Buffer {},
  decoded_as_typed: Buffer = Buffer {},
  pub readonly specials: List<Special> = [],
}

pub fn CellReader.new() -> CellReader { CellReader {} }

// `text` has to be what was last read.
pub fn CellReader.cells(self, text: [u8]) -> [u8] {
  match @route {
    :untouched => text
    :retyped => @retyped.used()
    :decoded | :retyped_and_decoded => @decoded.used()
  }
}

// `text` has to be what was last read, by `read` and then `read_as_typed`.
pub fn CellReader.typed(self, text: [u8]) -> [u8] {
  match @route {
    :untouched | :retyped => text
    :decoded => @decoded.used()
    :retyped_and_decoded => @decoded_as_typed.used()
  }
}

// Finds the cells in the usual symbols, and lays them out on `map`.
pub fn CellReader.read(edit self, text: [u8], key: Key, edit map: Board) {
  claim @cells(text) == rules.read_as(text, key), map.shows(rules.read_as(text, key))
  claim @lacks_typed() or @has_typed(text)

  // The text is retyped before it's decoded, so that the key can't change a stand-in's meaning.
  has_key = not key.changes_nothing()
  if has_key { @retyped.retype(text, key) }
  usual = if has_key { @retyped.used() } else { text }
  proof rules.no_key_retypes_nothing(text, key)

  if map.lay_out_raw(usual) {
    // Both texts are raw, so each is its own cells.
    proof rules.raw_text_is_its_cells(usual, text.size)
    proof rules.raw_text_is_its_cells(text, text.size)
    @specials.clear()
    @route = if has_key { :retyped } else { :untouched }
  } else {
    @decoded.decode(usual, edit @specials)
    map.lay_out(@decoded.used())
    @route = if has_key { :retyped_and_decoded } else { :decoded }
  }
}

// Finds the cells as they were typed, and their specials, unless `read` has found those already.
pub fn CellReader.read_as_typed(edit self, text: [u8]) {
  proved require @lacks_typed() or @has_typed(text)
  claim @has_typed(text), @cells(text) == (old self).cells(text)

  // This replaces the specials of the retyped text. The painter copies each special out of the text
  // as it was typed, so the list has to be the one that was made from that.
  if @lacks_typed() { @decoded_as_typed.decode(text, edit @specials) }
}

pub fn CellReader.lacks_typed(self) -> Bool { @route is :retyped_and_decoded }

pub spec fn CellReader.has_typed(self, text: [u8]) -> Bool {
  @typed(text) == rules.cells_of(text) and symbols.are_specials(text, @specials, text.size)
}

// The list never shrinks, so that it needn't be cleared for the next batch.
type Buffer { bytes: List<u8> = [], size: Size = 0 }
  claim @size <= @bytes.size

fn Buffer.used(self) -> [u8] { @bytes[..@size] }

fn Buffer.retype(edit self, text: [u8], key: Key) {
  claim @used() == key_rules.retyped(text, key)

  key.retype(text, edit @bytes)
  @size = text.size
}

fn Buffer.decode(edit self, text: [u8], edit specials: List<Special>) {
  claim @used() == rules.cells_of(text), symbols.are_specials(text, specials, text.size)

  @size = symbols.decode(text, edit @bytes, edit specials)
}
