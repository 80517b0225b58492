// The terms and lemmas that show that the shuffles write UTF-8.
part of utf8

spec fn is_row(row: u64) -> Bool {
  row <= 0xFF << 6 and row % lanes == 0 and row.count_ones() <= half_size
}

spec fn are_possible_bytes(group: [u8], source: Block) -> Bool {
  group.size == group_size and every cell in 0..group_size {
    if group[cell] < 0x80 {
      source[cell] == group[cell]
    } else {
      source[16 + cell] == rules.bytes_of(group[cell])[0]
        and source[32 + cell] == rules.bytes_of(group[cell])[1]
        and source[48 + cell] == rules.bytes_of(group[cell])[2]
    }
  }
}

spec fn are_picked(source: Block, first: u64, second: u64, bytes: Block) -> Bool {
  second_row = Int(second) - 2 * first.count_ones() + (margin - half_size)
  first <= 0xFF << 6
    and second <= 0xFF << 6
    and first.count_ones() <= half_size
    and every k in 0..lanes {
      bytes[k] == source[Int((first_picks[Int(first) + k] | second_picks[second_row + k]) & 63)]
    }
}

// The bytes that the first cells of half a group take.
fn size_of(row: u64, cells: Int) -> Int {
  require 0 <= cells <= half_size

  cells + 2 * (row & ((u64(1) << (cells + 6)) - 1)).count_ones()
}

// The tables are too large for a proof to read, so the build checks every row of them by this.
fn is_row_right(picks: [u8], row: u64, zeros: Int, first_cell: Int) -> Bool {
  require row <= 0xFF << 6, picks.size == 257 * lanes
  require 0 <= zeros <= margin, 0 <= first_cell <= half_size

  (every k in 0..zeros { picks[Int(row) + k] == 0 })
    and (every cell in 0..half_size { has_picks_for(picks, row, zeros, first_cell, cell) })
    and (every k in zeros + size_of(row, half_size)..lanes { picks[Int(row) + k] == 0 })
}

fn has_picks_for(picks: [u8], row: u64, zeros: Int, first_cell: Int, cell: Int) -> Bool {
  require row <= 0xFF << 6, picks.size == 257 * lanes
  require 0 <= zeros <= margin, 0 <= first_cell <= half_size, 0 <= cell < half_size

  (at, own) = (Int(row) + zeros + size_of(row, cell), first_cell + cell)
  if ((row >> (cell + 6)) & 1) == 0 { return picks[at] == own }
  picks[at] == 16 + own and picks[at + 1] == 32 + own and picks[at + 2] == 48 + own
}

proof fn row_is_right(row: u64) {
  require is_row(row)
  claim is_row_right(first_picks, row, 0, 0) and is_row_right(second_picks, row, margin, half_size)
}

proof fn picks_are_right(row: u64, cell: Int) {
  require is_row(row), 0 <= cell < half_size
  claim has_picks_for(first_picks, row, 0, 0, cell)
  claim has_picks_for(second_picks, row, margin, half_size, cell)

  row_is_right(row)
}

proof fn other_picks_are_zero(row: u64, k: Int) {
  require is_row(row), 0 <= k < lanes
  claim if k >= size_of(row, half_size) { first_picks[Int(row) + k] == 0 }
  claim if k < margin { second_picks[Int(row) + k] == 0 }

  row_is_right(row)
}

proof fn sizes_add_up(row: u64, cell: Int) {
  require is_row(row), 0 <= cell < half_size
  claim size_of(row, 0) == 0 and size_of(row, half_size) == half_size + 2 * row.count_ones()
  claim size_of(row, cell + 1) == size_of(row, cell) + if has_bit(row, cell + 6) { 3 } else { 1 }
  claim 0 <= size_of(row, cell) and size_of(row, cell + 1) <= size_of(row, half_size)
}

// The bytes that the first cells of a group take.
spec fn group_size_of(first: u64, second: u64, cells: Int) -> Int {
  require 0 <= cells <= group_size

  if cells <= half_size {
    size_of(first, cells)
  } else {
    size_of(first, half_size) + size_of(second, cells - half_size)
  }
}

spec fn is_written_from(group: [u8], source: Block, first: u64, second: u64, bytes: Block) -> Bool {
  are_possible_bytes(group, source)
    and are_picked(source, first, second, bytes)
    and is_row(first)
    and is_row(second)
    and every cell in 0..half_size {
      has_bit(first, cell + 6) == (group[cell] >= 0x80)
        and has_bit(second, cell + 6) == (group[half_size + cell] >= 0x80)
    }
}

proof fn cell_is_written(
  group: [u8],
  source: Block,
  first: u64,
  second: u64,
  bytes: Block,
  cell: Int,
) {
  require is_written_from(group, source, first, second, bytes), 0 <= cell < group_size

  spec at = group_size_of(first, second, cell)
  spec end = group_size_of(first, second, cell + 1)
  claim 0 <= at <= end <= lanes and bytes[at..end] == rules.bytes_of(group[cell])

  sizes_add_up(first, cell % half_size)
  sizes_add_up(second, cell % half_size)
  middle = size_of(first, half_size)
  prove end == at + if group[cell] >= 0x80 { 3 } else { 1 }
  if cell < half_size {
    picks_are_right(first, cell)
    prove every k in at..end { bytes[k] == source[Int(first_picks[Int(first) + k] & 63)] } by {
      other_picks_are_zero(second, k + margin - middle)
    }
  } else {
    picks_are_right(second, cell - half_size)
    prove every k in at..end {
      bytes[k] == source[Int(second_picks[Int(second) + k + margin - middle] & 63)]
    } by {
      other_picks_are_zero(first, k)
    }
  }

  if group[cell] < 0x80 {
    prove bytes[at] == source[cell]
  } else {
    prove bytes[at] == source[16 + cell],
      bytes[at + 1] == source[32 + cell],
      bytes[at + 2] == source[48 + cell]
  }
}

proof fn cells_are_written(
  group: [u8],
  source: Block,
  first: u64,
  second: u64,
  bytes: Block,
  cells: Int,
) {
  require is_written_from(group, source, first, second, bytes), 0 <= cells <= group_size
  decreases cells

  spec end = group_size_of(first, second, cells)
  claim 0 <= end <= lanes and bytes[..end] == rules.encoded(group[..cells])

  if cells == 0 {} else {
    cells_are_written(group, source, first, second, bytes, cells - 1)
    cell_is_written(group, source, first, second, bytes, cells - 1)
  }
}

proof fn group_is_written(group: [u8], source: Block, first: u64, second: u64, bytes: Block) {
  require is_written_from(group, source, first, second, bytes)
  claim bytes[..group_size + 2 * (first.count_ones() + second.count_ones())] == rules.encoded(group)

  cells_are_written(group, source, first, second, bytes, group_size)
  sizes_add_up(first, 0)
}
