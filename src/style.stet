// The pieces that walls are drawn with.

// The directions that a piece reaches out in, as a bit for each.
pub const north: u8 = 1
pub const east: u8 = 2
pub const south: u8 = 4
pub const west: u8 = 8

// Each style has a piece for each set of arms, in the order of those bits.
pub table Style | pieces: Str {
  light         | "─│─└││┌├─┘─┴┐┤┬┼"
  rounded       | "─│─╰││╭├─╯─┴╮┤┬┼"
  heavy         | "━┃━┗┃┃┏┣━┛━┻┓┫┳╋"
  double        | "═║═╚║║╔╠═╝═╩╗╣╦╬"
  ascii         | "-|-+||++-+-+++++"
}

// Unicode has 128 characters for drawing boxes, so a piece fits in a byte that's not ASCII. That's
// its *code*: `first_code` plus its place among them, with the bits of `scramble` flipped. That
// keeps its low six bits from being a door's or a bar's, so they're enough to tell what's been
// typed. A piece that's ASCII is its own code.
pub const first_code: u8 = 0x80
pub const scramble: u8 = 0x0A
const first_box_char = 0x2500

pub fn Style.codes(self) -> [u8; 16] {
  var codes = [first_code; 16]
  for arms, piece in @pieces.char_list() {
    point = Int(piece)
    codes[arms] = if point < first_code {
      u8(point)
    } else {
      first_code + (u8(point - first_box_char) ^ scramble)
    }
  }

  codes
}

// The three bytes of a box piece in UTF-8.
pub const lead_byte: u8 = 0xE2

pub inline fn middle_byte(code: u8) -> u8 {
  if (code & 0x40) == 0 { 0x94 } else { 0x95 }
}

pub inline fn last_byte(code: u8) -> u8 { (code & 0xBF) ^ scramble }

pub inline fn code_of(middle: u8, last: u8) -> u8 { (middle <<% 6) ^ last ^ scramble }

test "a code gives its piece's bytes" {
  style = each(Style.all)
  var bytes = List<u8>()
  for code in style.codes() {
    if code < first_code {
      bytes.push(code)
    } else {
      bytes.extend([lead_byte, middle_byte(code), last_byte(code)])
    }
  }

  expect bytes == style.pieces.bytes
}
