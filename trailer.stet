// The bytes after a payload. They hold each level's checks in turn, starting with the smallest
// groups and with the low bit of the first byte. Any bits left over in the last byte mean nothing.

import ./layout { ChecksPerLevel, Layout, max_levels }
import ./sampler { Parities }

// Every other check is sent inverted. Otherwise a dead receiver that puts out only zeros would pass
// every check, and read as a perfect link.
const inverted: u8 = 0b0101_0101

// Room for the longest trailer.
pub type Buffer = [u8; 4 * max_levels]

pub fn pack(layout: Layout, parities: Parities) -> Buffer {
  var bytes = [inverted; 4 * max_levels]
  for level in 0..layout.levels {
    first_bit = level * layout.checks_per_level
    at = first_bit / 32 * 4
    bytes.store_le32(at, bytes.load_le32(at) ^ (parities[level] << (first_bit % 32)))
  }

  bytes
}

// Counts the checks of one level on which two trailers disagree.
pub fn count_differences(a: [u8], b: [u8], checks: ChecksPerLevel, level: Size) -> Int {
  claim 0 <= result <= checks

  (checks_at(a, checks, level) ^ checks_at(b, checks, level)).count_ones()
}

fn checks_at(bytes: [u8], checks: ChecksPerLevel, level: Size) -> u32 {
  first_bit = level * checks
  match checks {
    32 => bytes.load_le32(first_bit / 8)
    16 => bytes.load_le16(first_bit / 8)
    else => (u32(bytes[first_bit / 8]) >> (first_bit % 8)) & ((u32(1) << checks) - 1)
  }
}
