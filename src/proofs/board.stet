// The terms and lemmas that the proof of a board's layout needs.
part of board

// These words have the bits of the cells from `start` on, as far as `end`.
spec fn is_classified(text: [u8], start: Int, end: Int, solid: u64, filled: u64) -> Bool {
  every k in 0..lanes {
    if 0 <= start + k < min(end, text.size) {
      has_bit(solid, k) == rules.is_solid(text[start + k])
        and has_bit(filled, k) == not rules.is_blank(text[start + k])
    }
  }
}

spec fn are_classified(text: [u8], end: Int, solid: [u64], filled: [u64]) -> Bool {
  every word in 0..end.ceil_div(lanes) {
    word < min(solid.size, filled.size)
      and is_classified(text, word * lanes, end, solid[word], filled[word])
  }
}

spec fn has_line_starts(cells: [u8], typed_at: [Offset]) -> Bool {
  typed_at.size >= rules.line_count(cells) + 3 and every line in 0..rules.line_count(cells) + 3 {
    typed_at[line] == rules.line_start(cells, line)
  }
}

// The place of each set bit, plus `base`.
spec fn set_bits(bits: u64, base: Int) -> [Int] {
  decreases bits
  claim result.size == bits.count_ones()

  if bits == 0 { return [] }
  [base + masks.first_set_bit(bits)] + set_bits(masks.clear_first_set_bit(bits), base)
}

proof fn newlines_in_mask(text: [u8], start: Int, from: Int, end: Int, bits: u64) {
  require 0 <= start <= from <= end <= min(start + lanes, text.size)
  require every k in 0..lanes {
    has_bit(bits, k) == (from <= start + k < end and text[start + k] == '\n')
  }

  decreases bits
  claim rules.after_newlines(text, end)
    == rules.after_newlines(text, from) + set_bits(bits, start + 1)
  claim set_bits(bits, start + 1).size <= end - from

  first = start + masks.first_set_bit(bits)
  prove every i in from..min(first, end) { text[i] != '\n' } by {
    prove not has_bit(bits, i - start)
  }

  rules.no_newline_between(text, from, min(first, end))
  if bits != 0 {
    prove rules.after_newlines(text, first + 1) == rules.after_newlines(text, from) + [first + 1]
    newlines_in_mask(text, start, first + 1, end, masks.clear_first_set_bit(bits))
  }
}
