// The terms and lemmas that show that every core cuts a file in the same places.
part of batches

// A break starts at `at`, and the byte at `end` shows that it's one.
spec fn is_break_to(chunk: [u8], at: Int, end: Int) -> Bool {
  1 <= at <= end < chunk.size
    and chunk[at - 1] == '\n'
    and ((chunk[end] == ';' and rules.is_indent(chunk, at, end))
      or (chunk[end] == '\n' and level_rules.are_spaces(chunk, at, end)))
}

spec fn has_no_break_before(chunk: [u8], limit: Int) -> Bool {
  every end in 1..limit {
    every at in 1..end + 1 { not is_break_to(chunk, at, end) }
  }
}

spec fn is_suspect(chunk: [u8], at: Int) -> Bool {
  1 <= at < chunk.size and chunk[at] is '\n' | ';' and chunk[at - 1] <= ' '
}

proof fn others_are_skipped(chunk: [u8], base: Int, suspects: u64, from: Int, to: Int) {
  require base <= from, to == base + masks.first_set_bit(suspects), has_no_break_before(chunk, from)
  require every k in 0..lanes {
    has_bit(suspects, k) == (base + k >= from and is_suspect(chunk, base + k))
  }

  claim has_no_break_before(chunk, to)
}

proof fn suspect_is_tested(chunk: [u8], place: Int) {
  require is_suspect(chunk, place), has_no_break_before(chunk, place)

  spec start =
    chunk[..place].trim_end_chars(if chunk[place] == '\n' { spaces } else { indent }).size
  claim if start > 0 and chunk[start - 1] == '\n' {
    first_break(chunk) == start
  } else {
    has_no_break_before(chunk, place + 1)
  }
}

spec fn is_batch(
  file: [u8],
  part_size: Size,
  offset: Int,
  buffer: [u8],
  found: (Size, Size),
) -> Bool {
  require part_size > 0, offset >= 0

  (start, end) =
    (batch_start(file, part_size, offset), batch_start(file, part_size, offset + part_size))
  found.0 <= found.1 <= buffer.size
    and start <= end
    and buffer[found.0..found.1] == file[start..end]
}

// `bytes` have been read from `offset`, and the batch runs from `start` to `later` or beyond.
spec fn is_searched(
  file: [u8],
  part_size: Size,
  offset: Int,
  bytes: [u8],
  start: Int,
  later: Int,
) -> Bool {
  part_size > 0
    and offset >= 0
    and 0 <= start <= bytes.size
    and offset + bytes.size <= file.size
    and bytes == file[offset..offset + bytes.size]
    and batch_start(file, part_size, offset) == offset + start
    and batch_start(file, part_size, offset + part_size)
      == batch_start(file, part_size, offset + later)
}

proof fn later_part_is_searched(
  bytes: [u8],
  part_size: Size,
  offset: Int,
  file_size: Int,
  start: Int,
  later: Int,
) {
  spec later_end = min(later + part_size + overlap(part_size), file_size - offset)

  require part_size > 0, offset >= 0, 0 < later < later_end, later <= bytes.size <= later_end

  claim every file: List<u8> {
    if file.size == file_size and is_searched(file, part_size, offset, bytes, start, later) {
      if first_break(bytes[later..]) is some(at) {
        batch_start(file, part_size, offset + part_size) == offset + later + at
      } else {
        bytes.size < later_end
          or is_searched(file, part_size, offset, bytes, start, later + part_size)
      }
    }
  }
}
