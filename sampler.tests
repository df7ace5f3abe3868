import random
import ./layout { PayloadSize }
import ./tests/helpers { TestedSize }

// The plain version follows each bit by its number, and uses no masks. It returns the payload bits
// in each group, by level and then by check.
fn plain_groups(layout: Layout, seed: u64) -> List<List<List<Int>>> {
  var rng = random.new(seed), source = List.filled_by(8 * layout.payload_size, bit => bit)
  for word in 0..layout.payload_size / 8 {
    turn = rng.below(64)
    for bit in 0..64 { source[64 * word + (bit + turn) % 64] = 64 * word + bit }
  }

  checks = layout.checks_per_level
  var groups = List.filled(layout.levels, List.filled(checks, List<Int>()))
  for level in reverse 0..layout.levels {
    sample_bits = if level == 0 { 0 } else { checks * Int(4).pow(level - 1) }
    var sample = List<Int>(), is_picked = List.filled(source.size, false)
    for position in 0..sample_bits {
      var candidates = List<Int>()
      for at in position..source.size by max(sample_bits, 64) { candidates.push(at) }
      picked = candidates[rng.below(candidates.size)]
      sample.push(source[picked])
      is_picked[picked] = true
    }

    for at, bit in source {
      if not is_picked[at] { groups[level][at % checks].push(bit) }
    }

    source = sample
  }

  groups
}

fn expect_plain_answers(payload_size: PayloadSize, seed: u64) {
  layout = Layout(payload_size)
  var rng = random.stream(seed, 1)
  payload = rng.bytes(payload_size)
  parities = Sampler(layout, seed).parities(payload)
  for level, groups in plain_groups(layout, seed) {
    var expected: u32 = 0
    for check, group in groups {
      ones = group.count(bit => (payload[bit / 8] >> (bit % 8)) & 1 == 1)
      expected |= u32(ones % 2) << check

      // The estimate relies on the layout for each group's size.
      expect (F64(group.size + 1) - layout.group_bits(level)).abs() < 1.0
    }

    expect parities[level] == expected
    expect F64(groups.sum(group => group.size + 1)) / F64(groups.size) == layout.group_bits(level)
  }
}

test "every small payload size gives the plain version's parities" {
  for payload_size in 1..=300 { expect_plain_answers(payload_size, u64(payload_size)) }
}

test "payload sizes on each side of a change of layout give the plain version's parities" {
  expect_plain_answers(each(499, 500, 511, 512, 1500, 2047, 2048, 8191, 8192, 9001, 65536), 7)
}

test "any payload size and seed give the plain version's parities" (
  payload_size: TestedSize,
  seed: u64,
) {
  expect_plain_answers(payload_size, seed)
}

test "the smallest groups are drawn evenly from the whole payload" {
  var tenths = [0; 10]
  for seed in 0..100 {
    for group in plain_groups(Layout(1500), u64(seed))[0] { tenths[group[0] / 1200] += 1 }
  }

  expect tenths.all(count => 260 < count < 380)
}
