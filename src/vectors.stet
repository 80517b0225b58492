// Helpers for vector code, which works on *blocks* of bytes and *words* of bits.

must only panic explicitly

// The number of cells in a word of bits, and in a block of bytes.
pub const lanes = 64
pub type Block = [u8; lanes]

// The number of words in a vector.
pub const vector_words = 8

pub inline fn is_set(bits: u64, k: Int) -> Bool {
  require 0 <= k < lanes

  ((bits >> k) & 1) != 0
}

// A word's bits, shifted so that each cell has its neighbor's. The first cell is the lowest bit.
pub inline fn to_west(before: u64, word: u64) -> u64 {
  claim every k in 0..64 {
    has_bit(result, k) == if k == 0 { has_bit(before, 63) } else { has_bit(word, k - 1) }
  }

  (word <<% 1) | (before >> 63)
}

pub inline fn to_east(word: u64, after: u64) -> u64 {
  claim every k in 0..64 {
    has_bit(result, k) == if k == 63 { has_bit(after, 0) } else { has_bit(word, k + 1) }
  }

  (word >> 1) | (after <<% 63)
}

// Returns a word whose lowest `count` bits are set. Any count is allowed.
pub inline fn low_bits(count: Int) -> u64 {
  claim every k in 0..64 { has_bit(result, k) == (k < count) }

  if count >= lanes { u64.max_value() } else { (u64(1) << max(count, 0)) - 1 }
}

pub fn block_of(byte_for: fn(Int) -> u8) -> Block {
  var block = [u8(0); lanes]
  for k in 0..lanes { block[k] = byte_for(k) }
  block
}

// Returns the block that starts at `at`, with blanks for whatever is past the end.
pub inline fn block_at(bytes: [u8], at: Size) -> Block {
  claim every k in 0..lanes {
    result[k] == if at + k < bytes.size { bytes[at + k] } else { ' ' }
  }

  var block = [u8(0); lanes]
  if at + lanes <= bytes.size {
    for k in 0..lanes { block[k] = bytes[at + k] }
  } else {
    block = padded(bytes[min(at, bytes.size)..])
  }

  block
}

fn padded(rest: [u8]) -> Block {
  require rest.size <= lanes

  var block = [u8(' '); lanes]
  block[..rest.size].copy_from(rest)
  block
}
