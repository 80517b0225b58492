// Redraws a map's walls as UTF-8 text.
import ./grid { Grid }
import ./pieces
import ./style { Style, first_code, last_byte, lead_byte, middle_byte }
import ./symbols

// `map` has to have been made from `text`.
pub fn redraw(text: [u8], map: Grid, style: Style) -> List<u8> {
  picture = pieces.choose(map, style)
  var out = List<u8>(), at: Size = 0, cell: Size = 0
  while at < text.size {
    if text[at] < 0x80 {
      run = symbols.ascii_end(text, at) - at
      for code in picture[cell..cell + run] { add_cell(code, edit out) }
      at += run
      cell += run
    } else {
      // The picture only has a stand-in for this, so it's copied from the text unless it's a wall.
      special = symbols.special_at(text, at)
      has_cell = special.symbol is not none
      if has_cell and picture[cell] >= first_code {
        add_cell(picture[cell], edit out)
      } else {
        out.extend(text[at..at + special.size])
      }

      at += special.size
      cell += Int(has_cell)
    }
  }

  out
}

fn add_cell(code: u8, edit out: List<u8>) {
  if code >= first_code {
    out.extend([lead_byte, middle_byte(code), last_byte(code)])
  } else {
    out.push(code)
  }
}
