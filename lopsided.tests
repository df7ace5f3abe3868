import ./layout { Layout }

type Share = F64 where 0.0 <= it <= 1.0

type Packets = Int where 1 <= it <= 1 << 50

test "a discounted size keeps its share of failures, and never gains checks" (
  packets: Packets,
  share: Share,
) {
  checks = 32 * packets
  failed = (share * F64(checks)).to_int_clamped(0, checks)
  size = Evidence { group_bits: Layout(1500).group_bits(each(0..5)), checks, failed }
  found = discount([size], 1500)[0]
  expect found.checks <= checks and (found.failed == 0) == (failed == 0)
  expect (F64(found.failed) - F64(found.checks) * F64(failed) / F64(checks)).abs()
    <= 0.5 + 1e-15 * F64(found.failed)
}

test "a size with only a few failures isn't discounted" {
  size = Evidence { group_bits: 2.0, checks: each(32, 1 << 55), failed: each(0, 1, 10) }
  expect discount([size], 1500) == [size]
}

// Their 32 payload bits can have a rate that's off by 7%, which is the luck in about 214 failures.
test "the smallest groups are only ever worth a few hundred failures" {
  size = Evidence { group_bits: 2.0, checks: 1 << 55, failed: each(1 << 20, 1 << 45) }
  expect 210 < discount([size], 1500)[0].failed < 220
}
