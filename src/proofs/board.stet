// The terms and lemmas that the proof of a board's layout needs.
part of board

// These words have the bits of the cells from `start` on, as far as `end`.
spec fn is_classified(text: [u8], start: Int, end: Int, solid: u64, filled: u64) -> Bool {
  every k in 0..lanes {
    if 0 <= start + k < min(end, text.size) {
      has_bit(solid, k) == rules.is_solid(text[start + k])
        and has_bit(filled, k) == not rules.is_blank(text[start + k])
    }
  }
}

spec fn are_classified(text: [u8], end: Int, solid: [u64], filled: [u64]) -> Bool {
  every word in 0..end.ceil_div(lanes) {
    word < min(solid.size, filled.size)
      and is_classified(text, word * lanes, end, solid[word], filled[word])
  }
}

spec fn has_span_after(cells: Int, bits: [u64]) -> Bool {
  cells == 0 or cells / lanes + span_words < bits.size
}

// The place of each set bit, plus `base`.
spec fn set_bits(bits: u64, base: Int) -> [Int] {
  decreases bits
  claim result.size == bits.count_ones()

  if bits == 0 { return [] }
  [base + masks.first_set_bit(bits)] + set_bits(masks.clear_first_set_bit(bits), base)
}

proof fn newlines_in_mask(text: [u8], start: Int, from: Int, end: Int, bits: u64) {
  require 0 <= start <= from <= end <= min(start + lanes, text.size)
  require every k in 0..lanes {
    has_bit(bits, k) == (from <= start + k < end and text[start + k] == '\n')
  }

  decreases bits
  claim rules.after_newlines(text, end)
    == rules.after_newlines(text, from) + set_bits(bits, start + 1)
  claim set_bits(bits, start + 1).size <= end - from

  first = start + masks.first_set_bit(bits)

  rules.no_newline_between(text, from, min(first, end))
  if bits != 0 {
    prove rules.after_newlines(text, first + 1) == rules.after_newlines(text, from) + [first + 1]
    newlines_in_mask(text, start, first + 1, end, masks.clear_first_set_bit(bits))
  }
}

spec fn are_wide_enough(cells: [u8], bands: [Band]) -> Bool {
  every band in bands {
    every line in band.first - 1..band.end + 1 { rules.width(cells, line) < band.stride * lanes }
  }
}

// As `is_band`, while only the lines before `placed` have a start, and `next` will be the next one.
spec fn is_placed(band: Band, starts: [Size], placed: Int, next: Int) -> Bool {
  1 <= band.first < band.end < starts.size and every line in band.first..band.end {
    (if line + 1 == placed { next } else { starts[line + 1] }) == starts[line] + band.stride
      and starts[line - 1] == starts[line] - band.stride_above
  }
}

pub proof fn rows_are_in_order(cells: [u8], starts: [Size], size: Int) {
  require are_rows(cells, starts, size)
  claim every b in 0..starts.size, a in 0..b { starts[a] < row_end(starts, size, a) <= starts[b] }
  claim every line in 0..starts.size { 1 <= starts[line] < row_end(starts, size, line) <= size }
}

pub proof fn row_of_band(band: Band, starts: [Size], line: Int) {
  require is_band(band, starts), band.first <= line <= band.end
  decreases line
  claim starts[line] == starts[band.first] + (line - band.first) * band.stride

  if line > band.first { row_of_band(band, starts, line - 1) }
}

proof fn blank_row(cells: [u8], line: Int, starts: [Size], solid: [u64], filled: [u64]) {
  require 0 <= line < starts.size, line == 0 or line > rules.line_count(cells)
  require every index in starts[line]..row_end(starts, solid.size, line) {
    index < min(solid.size, filled.size) and solid[index] == 0 and filled[index] == 0
  }

  claim is_row_of(cells, line, starts, solid, filled)
}

// The first words of a line's row are at `start`.
spec fn is_cut(
  cells: [u8],
  line: Int,
  start: Int,
  words: Int,
  solid: [u64],
  filled: [u64],
) -> Bool {
  every index in start..start + words {
    0 <= index < min(solid.size, filled.size)
      and is_word_of(cells, line, index - start, solid[index], filled[index])
  }
}

spec fn is_span_of(bits: [u64], from: Int, mask: Span, span: [u64]) -> Bool {
  (word, shift) = (from / lanes, from % lanes)
  span.size == span_words
    and 0 <= from
    and word + span_words < bits.size
    and every j in 0..span_words, k in 0..lanes {
      has_bit(span[j], k)
        == (has_bit(mask[j], k)
          and (has_bit(bits[word + j], k + shift)
            or has_bit(bits[word + j + 1], k + shift - lanes)))
    }
}

// These three are like `rules.symbol_at`, `is_word_of` and `is_cut`, before comments are erased.
spec fn typed_symbol(cells: [u8], line: Int, x: Int) -> u8 {
  if rules.is_on_map(cells, line, x) {
    cells.get(rules.line_start(cells, line) + x) else ' '
  } else {
    ' '
  }
}

spec fn is_typed_word(cells: [u8], line: Int, word: Int, solid: u64, filled: u64) -> Bool {
  opaque

  every k in 0..lanes {
    has_bit(solid, k) == rules.is_solid(typed_symbol(cells, line, word * lanes + k))
      and has_bit(filled, k) == not rules.is_blank(typed_symbol(cells, line, word * lanes + k))
  }
}

spec fn is_copied(
  cells: [u8],
  line: Int,
  start: Int,
  words: Int,
  solid: [u64],
  filled: [u64],
) -> Bool {
  every index in start..start + words {
    0 <= index < min(solid.size, filled.size)
      and is_typed_word(cells, line, index - start, solid[index], filled[index])
  }
}

proof fn comment_starts_with_mark(cells: [u8], line: Int, solid: u64, filled: u64) {
  require 1 <= line <= rules.line_count(cells), is_typed_word(cells, line, 0, solid, filled)
  claim not (rules.is_comment(cells, line) and starts_solid(solid, filled))

  if not starts_solid(solid, filled) { return }
  (start, x) = (rules.line_start(cells, line), masks.first_set_bit(filled))
  rules.line_ends_at_newline(cells, line)
  unfold is_typed_word(cells, line, 0, solid, filled)
  prove x < lanes and has_bit(solid, x)
  prove start + x < cells.size and rules.is_solid(cells[start + x])
  prove every at in start..start + x { cells[at] != ';' }
}

proof fn span_is_cut(
  cells: [u8],
  line: Int,
  word: Int,
  typed_solid: [u64],
  typed_filled: [u64],
  from: Int,
  mask: Span,
  start: Int,
  solid: [u64],
  filled: [u64],
) {
  spec x = min(word * lanes, rules.width(cells, line))

  require 1 <= line <= rules.line_count(cells), word >= 0, start >= 0
  require are_classified(cells, cells.size, typed_solid, typed_filled)
  require from == rules.line_start(cells, line) + x
  require mask == span_masks[min(rules.width(cells, line) - x, span_cells)]
  require start + word + span_words <= min(solid.size, filled.size)
  require is_span_of(typed_solid, from, mask, solid[start + word..start + word + span_words])
  require is_span_of(typed_filled, from, mask, filled[start + word..start + word + span_words])

  claim every index in start + word..start + word + span_words {
    is_typed_word(cells, line, index - start, solid[index], filled[index])
  } by {
    j = index - start - word
    rules.line_ends_at_newline(cells, line)
    prove mask[j] == low_bits(min(rules.width(cells, line) - x, span_cells) - j * lanes)
    prove every k in 0..lanes {
      has_bit(solid[index], k) == rules.is_solid(typed_symbol(cells, line, (word + j) * lanes + k))
        and has_bit(filled[index], k)
          == not rules.is_blank(typed_symbol(cells, line, (word + j) * lanes + k))
    }
  }
}

// Each cell of a row has its own bit, and so does the blank before its first.
pub proof fn cell_is_shown(cells: [u8], map: Board, line: Int, x: Int) {
  require map.shows(cells), 0 <= line < map.starts.size
  require -1 <= x < (row_end(map.starts, map.solid.size, line) - map.starts[line]) * lanes

  spec (index, k) = (map.starts[line] + x.floor_div(lanes), x.floor_mod(lanes))
  claim 0 <= index < map.solid.size
  claim has_bit(map.solid[index], k) == rules.is_solid_at(cells, line, x)
  claim has_bit(map.filled[index], k) == not rules.is_blank(rules.symbol_at(cells, line, x))

  rows_are_in_order(cells, map.starts, map.solid.size)
  if x >= 0 or line > 0 {
    own = if x >= 0 { line } else { line - 1 }
    prove is_word_of(cells, own, index - map.starts[own], map.solid[index], map.filled[index])
  }
}

pub proof fn band_has_margin(cells: [u8], map: Board, band: Band) {
  require map.has_rows_for(cells), is_band(band, map.starts)
  claim band.stride > 0 and band.stride_above < map.starts[band.first] < map.starts[band.end]
  claim map.starts[band.end] + band.stride + vector_words < map.solid.size

  rows_are_in_order(cells, map.starts, map.solid.size)
}
