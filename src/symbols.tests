import random

// Returns the cells, and the place of each byte that's in a special character.
fn decoded(text: [u8]) -> (List<u8>, List<Int>) {
  var cells = List<u8>(), specials = List<Special>()
  count = decode(text, edit cells, edit specials)
  (copy cells[..count], specials.flat_map(run => List.filled_by(run.size, n => run.at + n)))
}

const all_pieces = "─│┌┐└┘├┤┬┴┼╭╮╰╯━┃┏┓┗┛┣┫┳┻╋═║╔╗╚╝╠╣╦╩╬"

// The same, a character at a time.
fn plainly_decoded(text: [u8]) -> (List<u8>, List<Int>) {
  var cells = List<u8>(), specials = List<Int>(), at = 0
  pieces = all_pieces.char_list()
  while at < text.size {
    (char, size) = text.decode_char(at) else ('\u{FFFD}', 1)
    at += size
    if char == '\t' {
      specials.push(at - 1)
      row_start = (cells.find_last('\n') else -1) + 1
      cells.push(' ')
      while (cells.size - row_start) % 8 != 0 { cells.push(' ') }
    } else if Int(char) < 0x80 {
      cells.push(u8(Int(char)))
    } else if pieces.has(char) {
      cells.push(u8(Int(char) - 0x2500 + 0x80) ^ style.scramble)
    } else {
      for place in at - size..at { specials.push(place) }
      if char != '\u{FEFF}' {
        cells.push(if char.is_space() { '#' } else { '?' })
      }
    }
  }

  (cells, specials)
}

test "each character is one symbol" {
  (cells, specials) = decoded(concat(["\u{FEFF}é☠🐉.┌║╳\u{A0}", [0xFF, 0xE2, 0x94]]))
  expect cells == concat(["???.", [code_of(0x94, 0x8C), code_of(0x95, 0x91)], "?#???"])
  expect specials == List.filled_by(12, n => n) + List.filled_by(8, n => 19 + n)
}

test "only the styles' own box characters are pieces" {
  var text = List<u8>()
  middle = each(0x92..0x98)
  for last in 0..256 { text.extend([0xE2, u8(middle), u8(last)]) }
  expect decoded(text) == plainly_decoded(text)
}

test "a piece can cross the end of a block, or of what there's room for" {
  text = ".".repeat(each(0, 64, 8128) + each(60..66))
    + each("┼", "┼é", "é┼")
    + ".".repeat(each(0, 70, 140))
  expect decoded(text) == plainly_decoded(text)
}

test "a tab's column is counted from its own row's start, however far back that is" {
  text = each("", "\t.\n", "é\t")
    + ".".repeat(each(0, 60, 8185) + each(0..9))
    + each("\t", "┼\t", "\u{FEFF}\t\t", "\n.\t")
    + "."
  expect decoded(text) == plainly_decoded(text)
}

test "there's room for a row that's all tabs" {
  expect decoded("\t".repeat(20_000)).0 == " ".repeat(160_000).bytes
}

test "pieces among broken characters match the plain version" (seed: u32) {
  var rng = random.new(seed), text = List<u8>()
  oddities = concat(["╳é🐉\u{FEFF}\u{2003}─═", [0xFF]])
  odds = [0.0, 0.01, 0.5][rng.below(3)]
  for _ in 0..rng.below(300) {
    if rng.chance(odds) {
      text.extend(oddities[rng.below(oddities.size)..].first_items(rng.between(1, 6)))
    } else if rng.chance(0.5) {
      text.extend(all_pieces.bytes.chunk(rng.below(all_pieces.size / 3), 3))
    } else {
      text.push(u8(rng.below(0x80)))
    }
  }

  expect decoded(text) == plainly_decoded(text)
}
