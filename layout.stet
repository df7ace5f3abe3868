// Decides how many checks a packet gets, and how many bits each of them covers.
//
// The checks come in levels, one for each group size. A payload is thinned into ever smaller
// samples, each a quarter of the one before, and a level covers the bits that are in one sample but
// not in the next smaller. So every bit is in exactly one group.

// The upper limit is the most that a list can hold.
pub type PayloadSize = Int where 1 <= it <= 1 << 48

// The largest payload needs this many.
pub const max_levels = 24
const max_checks_per_level = 32
const max_overhead_percent = 4

pub type LevelCount = Int where 2 <= it <= max_levels

// This is a power of two, so that a word folds evenly into one bit for each check.
pub type ChecksPerLevel = Int
  where 1 <= it <= max_checks_per_level and it is 1 | 2 | 4 | 8 | 16 | 32

pub type Layout {
  pub readonly payload_size: PayloadSize,
  pub readonly levels: LevelCount,
  pub readonly checks_per_level: ChecksPerLevel,
}
  // A payload size has only one layout.
  claim @checks_per_level == checks_for(@payload_size)
  claim @levels == levels_for(@payload_size, @checks_per_level)
  // The largest sample takes no more than half of the payload.
  claim 2 * (@checks_per_level << (2 * (@levels - 2))) <= 8 * @payload_size

pub fn Layout.new(payload_size: PayloadSize) -> Layout {
  claim result.payload_size == payload_size
  claim result.trailer_size() == 1 or 100 * result.trailer_size() <= 4 * payload_size

  checks_per_level = checks_for(payload_size)
  Layout { payload_size, levels: levels_for(payload_size, checks_per_level), checks_per_level }
}

// Gives each level as many checks as the overhead allows, and at least one.
fn checks_for(payload_size: PayloadSize) -> ChecksPerLevel {
  for checks in [32, 16, 8, 4, 2] {
    trailer_size = bytes_for(levels_for(payload_size, checks) * checks)
    if trailer_size * 100 <= payload_size * max_overhead_percent { return checks }
  }

  1
}

// The largest sample is the last one that takes no more than half of the payload.
fn levels_for(payload_size: PayloadSize, checks_per_level: ChecksPerLevel) -> LevelCount {
  claim result == 2 or 2 * (checks_per_level << (2 * (result - 2))) <= 8 * payload_size

  bits_per_check = 8 * payload_size / checks_per_level
  var levels: LevelCount = 2, next_sample = 4
  while levels < max_levels and 2 * next_sample <= bits_per_check {
    invariant next_sample == 1 << (2 * (levels - 1))

    levels += 1
    next_sample *= 4
  }

  levels
}

fn bytes_for(bits: Size) -> Size { (bits + 7) / 8 }

// The bytes that follow the payload.
pub fn Layout.trailer_size(self) -> Size {
  claim 0 <= 8 * result - @levels * @checks_per_level < 8

  bytes_for(@levels * @checks_per_level)
}

pub fn Layout.packet_size(self) -> Size { @payload_size + @trailer_size() }

// The payload bits that this level and the smaller ones cover between them.
internal fn Layout.sample_bits(self, level: Size) -> Size {
  require level < @levels

  if level == @levels - 1 { 8 * @payload_size } else { @checks_per_level << (2 * level) }
}

// The bits in each of a level's groups. That includes the check bit, which the link can damage too.
// The last level's groups may differ by one bit, and then this is their mean.
pub fn Layout.group_bits(self, level: Size) -> F64 {
  require level < @levels

  smaller = if level == 0 { 0 } else { @sample_bits(level - 1) }
  F64(@sample_bits(level) - smaller) / F64(@checks_per_level) + 1.0
}
