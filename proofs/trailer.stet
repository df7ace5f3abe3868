// Ties the trailer's loads, shifts and counts to its single bits.

part of trailer

proof fn word_has_its_bits(bytes: [u8], at: Int) {
  require 0 <= at, at + 4 <= bytes.size <= 1 << 48

  claim every bit in 8 * at..8 * at + 32 {
    is_set(bytes, bit) == has_bit32(bytes.load_le32(at), bit - 8 * at)
  }
}

proof fn shift_moves_bits(word: u32, flips: u32, shift: Int, checks: Int) {
  require 0 <= shift, 1 <= checks, shift + checks <= 32, flips >> (checks - 1) <= 1

  claim flips << shift < 1 << 32
  claim every k in 0..32 {
    has_bit32(word ^ (flips <<% shift), k)
      == (has_bit32(word, k) != (shift <= k < shift + checks and has_bit32(flips, k - shift)))
  } by bits
}

proof fn counts_differences(a: u32, b: u32, width: Int) {
  require 1 <= width <= 32, a >> (width - 1) <= 1, b >> (width - 1) <= 1

  claim (a ^ b).count_ones() == range_list(0, width).count(k => has_bit32(a, k) != has_bit32(b, k))

  counts_low_differences(a, b, width)
}

spec fn low_bits(word: u32, width: Int) -> u32 {
  require 0 <= width <= 32

  if width == 32 { word } else { word & ((u32(1) <<% width) -% 1) }
}

proof fn counts_low_differences(a: u32, b: u32, width: Int) {
  require 0 <= width <= 32
  decreases width

  claim low_bits(a ^ b, width).count_ones()
    == range_list(0, width).count(k => has_bit32(a, k) != has_bit32(b, k))

  if width > 0 {
    counts_low_differences(a, b, width - 1)
    counts_one_more_bit(a ^ b, width - 1)
  }
}

proof fn counts_one_more_bit(word: u32, width: Int) {
  require 0 <= width < 32

  claim low_bits(word, width + 1).count_ones()
      == low_bits(word, width).count_ones() + Int(has_bit32(word, width)) by {
    cases width
  }
}
