// The bytes after a payload. They hold each level's checks in turn, starting with the smallest
// groups and with the low bit of the first byte. Any bits left over in the last byte are sent as
// those of 0x55, and aren't checked.

part proofs/trailer

import ./groups { is_set }
import ./layout { ChecksPerLevel, Layout, max_levels }
import ./sampler { Parities }

// Every other check is sent inverted. Otherwise a dead receiver that puts out only zeros would pass
// every check, and read as a perfect link.
const inverted: u8 = 0b0101_0101

// Room for the longest trailer.
pub type Buffer = [u8; 4 * max_levels]

// Which bit of a trailer holds a check.
pub spec fn bit_for(checks: Int, level: Int, check: Int) -> Int { level * checks + check }

pub spec fn is_inverted(bit: Int) -> Bool { bit % 2 == 0 }

// Whether no parity has been put in this bit or any later one.
pub spec fn is_blank_from(bytes: Buffer, first_bit: Int) -> Bool {
  every bit in first_bit..32 * max_levels { is_set(bytes, bit) == is_inverted(bit) }
}

pub fn pack(layout: Layout, parities: Parities) -> Buffer {
  spec checks = layout.checks_per_level

  proved require every level in 0..layout.levels { parities[level] >> (checks - 1) <= 1 }

  claim every level in 0..layout.levels {
    every check in 0..checks {
      bit = bit_for(checks, level, check)
      is_set(result, bit) == (has_bit32(parities[level], check) != is_inverted(bit))
    }
  }

  claim is_blank_from(result, layout.levels * checks)

  var bytes = [inverted; 4 * max_levels]
  for level in 0..layout.levels {
    first_bit = level * layout.checks_per_level
    flip_bits(edit bytes, first_bit, parities[level], proof_only(layout.checks_per_level))
  }

  bytes
}

// Flips those of a level's bits that are set in `flips`. A level never straddles two words.
inline fn flip_bits(
  edit bytes: Buffer,
  first_bit: Size,
  flips: u32,
  checks: ProofOnly<ChecksPerLevel>,
) {
  proved require first_bit < 32 * max_levels,
    first_bit % 32 + checks <= 32,
    flips >> (checks - 1) <= 1

  claim every bit in 0..32 * max_levels {
    is_set(bytes, bit)
      == (is_set(old bytes, bit)
        != (first_bit <= bit < first_bit + checks and has_bit32(flips, bit - first_bit)))
  }

  at = first_bit / 32 * 4
  bytes.store_le32(at, bytes.load_le32(at) ^ (flips << (first_bit % 32)))
  proof word_has_its_bits(old bytes, at)
  proof shift_moves_bits((old bytes).load_le32(at), flips, first_bit % 32, checks)
}

// Flips the bits of a packet's trailer on which two others disagree.
pub fn flip_differences(edit bytes: [u8], a: Buffer, b: Buffer) {
  require bytes.size <= a.size

  claim every bit in 0..8 * bytes.size {
    is_set(bytes, bit) == (is_set(old bytes, bit) != (is_set(a, bit) != is_set(b, bit)))
  }

  for at in 0..bytes.size { bytes[at] ^= a[at] ^ b[at] }
}

// The number of a level's checks on which two trailers disagree.
pub spec fn differences(a: [u8], b: [u8], checks: Int, level: Int) -> Int {
  range_list(0, checks).count(check => {
    is_set(a, bit_for(checks, level, check)) != is_set(b, bit_for(checks, level, check))
  })
}

pub fn count_differences(a: [u8], b: [u8], checks: ChecksPerLevel, level: Size) -> Int {
  proved require (level + 1) * checks <= 8 * min(a.size, b.size)

  claim 0 <= result <= checks
  claim result == differences(a, b, checks, level)

  proof counts_differences(checks_at(a, checks, level), checks_at(b, checks, level), checks)
  (checks_at(a, checks, level) ^ checks_at(b, checks, level)).count_ones()
}

fn checks_at(bytes: [u8], checks: ChecksPerLevel, level: Size) -> u32 {
  proved require (level + 1) * checks <= 8 * bytes.size

  claim result >> (checks - 1) <= 1
  claim every check in 0..checks {
    has_bit32(result, check) == is_set(bytes, bit_for(checks, level, check))
  }

  first_bit = level * checks
  match checks {
    32 => bytes.load_le32(first_bit / 8)
    16 => bytes.load_le16(first_bit / 8)
    else => (u32(bytes[first_bit / 8]) >> (first_bit % 8)) & ((u32(1) << checks) - 1)
  }
}
