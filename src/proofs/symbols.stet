// The terms and lemmas that show that the vector code reads UTF-8.
part of symbols

// A byte stays if the second byte of its pair isn't unwanted.
spec fn stays(unwanted: u64, k: Int) -> Bool { not has_bit(unwanted, k - k % 2 + 1) }

spec fn staying_bytes(symbols: Block, unwanted: u64, end: Int) -> [u8] {
  require 0 <= end <= lanes
  decreases end

  if end == 0 { return [] }
  before = staying_bytes(symbols, unwanted, end - 1)
  if stays(unwanted, end - 1) { before + [symbols[end - 1]] } else { before }
}

// For each pair of a group, the bits of a row's start that stand for the pairs before it.
const pairs_before: [u64; 9] = [0x000, 0x010, 0x050, 0x150, 0x550, 0x570, 0x5F0, 0x7F0, 0xFF0]

fn is_in_row(row: u64, byte: Int) -> Bool {
  require 0 <= byte < group_size

  (row & (pairs_before[byte / 2 + 1] ^ pairs_before[byte / 2])) != 0
}

// How many of a group's bytes before this one stay.
fn rank(row: u64, byte: Int) -> Int {
  require 0 <= byte <= group_size

  2 * (row & pairs_before[byte / 2]).count_ones() + Int(byte % 2 == 1 and is_in_row(row, byte))
}

// The table is too large for a proof to read, so the build checks every row of it by this.
fn is_row_right(table: [u8], row: u64) -> Bool {
  require row <= 0xFF << 4, table.size == 256 * group_size

  every byte in 0..group_size {
    not is_in_row(row, byte) or table[Int(row) + rank(row, byte)] == byte
  }
}

spec fn is_row(row: u64) -> Bool { row <= 0xFF << 4 and row % group_size == 0 }

spec fn is_row_for(unwanted: u64, group: Int, row: u64) -> Bool {
  is_row(row) and every byte in 0..group_size {
    is_in_row(row, byte) == stays(unwanted, group * group_size + byte)
  }
}

proof fn ranks_add_up(row: u64, byte: Int) {
  require is_row(row), 0 <= byte < group_size
  claim rank(row, 0) == 0 and rank(row, group_size) == 2 * row.count_ones()
  claim rank(row, byte + 1) == rank(row, byte) + Int(is_in_row(row, byte)) by { cases byte }
  claim 0 <= rank(row, byte) and rank(row, byte + 1) <= group_size by { cases byte }
}

proof fn bytes_are_picked(
  symbols: Block,
  unwanted: u64,
  group: Int,
  row: u64,
  kept: [u8; group_size],
  end: Int,
) {
  require 0 <= group < lanes / group_size, 0 <= end <= group_size, is_row_for(unwanted, group, row)
  require every k in 0..group_size {
    kept[k] == symbols[group * group_size + Int(picks[Int(row) + k] & 15)]
  }

  decreases end
  claim 0 <= rank(row, end) <= group_size
  claim staying_bytes(symbols, unwanted, group * group_size + end)
    == staying_bytes(symbols, unwanted, group * group_size) + kept[..rank(row, end)]

  ranks_add_up(row, max(end - 1, 0))
  if end > 0 {
    bytes_are_picked(symbols, unwanted, group, row, kept, end - 1)
    prove is_row_right(picks, u64(Int(row) / group_size * group_size))
    if is_in_row(row, end - 1) {
      prove picks[Int(row) + rank(row, end - 1)] == end - 1
      prove kept[rank(row, end - 1)] == symbols[group * group_size + end - 1]
    }
  }
}
