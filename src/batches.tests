// Returns a comment of a little over `size` bytes. Other modules' tests work the size out from
// `usual_size`, to spread a few small levels over several batches.
pub fn long_title(size: Size) -> Text { "; {"x".repeat(size)}\n" }

// Does what `find_break` does, a line at a time.
fn plainly_find_break(chunk: [u8]) -> Int? {
  var start = 0
  while chunk[start..].find('\n') is some(distance) {
    start += distance + 1
    is_comment = chunk[start..].first_where(byte => byte is not ' ' | '\t') is some(';')
    if is_comment or chunk.get(chunk.skip(start, spaces)) == '\n' { return start }
  }

  none
}

test "the first break matches the plain version" (runs: List<(u8, u8)>) {
  chunk = runs.flat_map(((pick, length)) => {
    symbol = "\n\n\n  \t\r;..\u{1}".bytes[Int(pick % 11)]
    List.filled(if symbol != '\n' and length > 200 { Int(length) - 180 } else { 1 }, symbol)
  })

  expect find_break(chunk) == plainly_find_break(chunk)
}
