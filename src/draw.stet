// Redraws a map's walls as UTF-8 text.
import ./grid { Grid }
import ./pieces
import ./style { Style, first_code, last_byte, lead_byte, middle_byte }

pub fn redraw(map: Grid, style: Style) -> List<u8> {
  var out = List<u8>()
  for code in pieces.choose(map, style) {
    if code >= first_code {
      out.extend([lead_byte, middle_byte(code), last_byte(code)])
    } else {
      out.push(code)
    }
  }

  out
}
