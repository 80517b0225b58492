// The terms and lemmas that show that every core cuts a file in the same places.
part of batches

proof fn break_is_in_whole(text: [u8], from: Int, to: Int, at: Int) {
  require 0 <= from <= to <= text.size, at >= 1, level_rules.is_break(text[from..to], at)
  claim level_rules.is_break(text, from + at)

  prove every end in at..to - from {
    if level_rules.are_spaces(text[from..to], at, end) {
      level_rules.are_spaces(text, from + at, from + end)
    }
  } by {
    prove every i in from + at..from + end { text[i] == text[from..to][i - from] }
  }
}

// A break starts at `at`, and the byte at `end` shows that it's one.
spec fn is_break_to(chunk: [u8], at: Int, end: Int) -> Bool {
  1 <= at <= end < chunk.size
    and chunk[at - 1] == '\n'
    and ((end == at and chunk[at] == ';')
      or (chunk[end] == '\n' and level_rules.are_spaces(chunk, at, end)))
}

spec fn has_no_break_before(chunk: [u8], limit: Int) -> Bool {
  every end in 1..limit {
    every at in 1..end + 1 { not is_break_to(chunk, at, end) }
  }
}

spec fn is_suspect(chunk: [u8], at: Int) -> Bool {
  1 <= at < chunk.size
    and ((chunk[at] == '\n' and chunk[at - 1] <= ' ')
      or (chunk[at] == ';' and chunk[at - 1] == '\n'))
}

proof fn others_are_skipped(chunk: [u8], base: Int, suspects: u64, from: Int, to: Int) {
  require base <= from, to == base + masks.first_set_bit(suspects), has_no_break_before(chunk, from)
  require every k in 0..lanes {
    has_bit(suspects, k) == (base + k >= from and is_suspect(chunk, base + k))
  }

  claim has_no_break_before(chunk, to)

  prove every end in from..to { not is_suspect(chunk, end) } by {
    prove not has_bit(suspects, end - base)
  }

  prove every end in from..to {
    every at in 1..end + 1 { not is_break_to(chunk, at, end) }
  } by {
    prove not is_suspect(chunk, end)
  }
}

// A line that starts before `start` ends before it too.
proof fn no_break_before(chunk: [u8], searched: Int, start: Int) {
  require has_no_break_before(chunk, searched), 0 <= start <= min(searched, chunk.size)
  require start == chunk.size or (start > 0 and chunk[start - 1] == '\n')
  claim every at in 1..start { not level_rules.is_break(chunk, at) } by {
    prove not is_break_to(chunk, at, at)
    prove every end in at..chunk.size { not is_break_to(chunk, at, end) }
  }
}

proof fn suspect_is_tested(chunk: [u8], place: Int) {
  require is_suspect(chunk, place), has_no_break_before(chunk, place)

  spec start = if chunk[place] == ';' { place } else { chunk[..place].trim_end_chars(spaces).size }
  claim if start > 0 and chunk[start - 1] == '\n' {
    first_break(chunk) == start
  } else {
    has_no_break_before(chunk, place + 1)
  }

  prove every byte: u8 { spaces.has(byte) == (byte is ' ' | '\t' | '\r') }
  prove level_rules.are_spaces(chunk, start, place)
  prove chunk[place] == ';' or start == 0 or not spaces.has(chunk[start - 1])
  if start > 0 and chunk[start - 1] == '\n' {
    prove level_rules.is_break(chunk, start)
    no_break_before(chunk, place, start)
  } else {
    prove every at in 1..place + 1 { not is_break_to(chunk, at, place) }
  }
}

// Reading more of a chunk doesn't change its first break.
proof fn first_break_stays(chunk: [u8], end: Int) {
  require 0 <= end <= chunk.size
  claim if first_break(chunk[..end]) is some(at) { first_break(chunk) == at }

  if first_break(chunk[..end]) is some(at) {
    break_is_in_whole(chunk, 0, end, at)
    prove every earlier in 1..at { not level_rules.is_break(chunk, earlier) } by {
      prove not level_rules.is_break(chunk[..end], earlier)
      prove every last in earlier..chunk.size {
        if is_break_to(chunk, earlier, last) { is_break_to(chunk[..end], earlier, last) }
      }
    }
  }
}

spec fn is_batch(
  file: [u8],
  part_size: Int,
  offset: Int,
  buffer: [u8],
  found: (Size, Size),
) -> Bool {
  require part_size > 0, offset >= 0

  (start, end) =
    (batch_start(file, part_size, offset), batch_start(file, part_size, offset + part_size))
  found.0 <= found.1 <= buffer.size
    and start <= end
    and buffer[found.0..found.1] == file[start..end]
}

// `bytes` have been read from `offset`, and the batch runs from `start` to `later` or beyond.
spec fn is_searched(
  file: [u8],
  part_size: Int,
  offset: Int,
  bytes: [u8],
  start: Int,
  later: Int,
) -> Bool {
  part_size > 0
    and offset >= 0
    and 0 <= start <= min(later, bytes.size)
    and offset + bytes.size <= file.size
    and bytes == file[offset..offset + bytes.size]
    and batch_start(file, part_size, offset) == offset + start
    and batch_start(file, part_size, offset + part_size)
      == batch_start(file, part_size, offset + later)
}

proof fn first_part_is_searched(bytes: [u8], part_size: Int, offset: Int, file_size: Int) {
  require part_size > 0, 0 <= offset < file_size, bytes.size == min(part_size, file_size - offset)
  claim every file: List<u8> {
    if file.size == file_size and bytes == file[offset..offset + bytes.size] {
      batch_start(file, part_size, offset)
        == if offset == 0 {
          0
        } else if first_break(bytes) is some(at) {
          offset + at
        } else {
          batch_start(file, part_size, offset + part_size)
        }
    }
  } by {
    unfold batch_start(file, part_size, offset)
  }
}

proof fn later_part_is_searched(
  bytes: [u8],
  part_size: Int,
  offset: Int,
  file_size: Int,
  start: Int,
  later: Int,
) {
  spec later_end = min(later + part_size, file_size - offset)

  require part_size > 0, offset >= 0, 0 < later < later_end, later <= bytes.size <= later_end

  claim every file: List<u8> {
    if file.size == file_size and is_searched(file, part_size, offset, bytes, start, later) {
      if first_break(bytes[later..]) is some(at) {
        batch_start(file, part_size, offset + part_size) == offset + later + at
      } else {
        bytes.size < later_end
          or is_searched(file, part_size, offset, bytes, start, later + part_size)
      }
    }
  } by {
    whole_part = file[offset + later..offset + later_end]
    prove bytes[later..] == whole_part[..bytes.size - later]
    first_break_stays(whole_part, bytes.size - later)
    unfold batch_start(file, part_size, offset + later)
  }
}
