// Decides which group sizes say something about the error rate.
//
// A check fails when an odd number of its bits are flipped. Once a group usually has several flips,
// that's a coin toss, whether the link is bad or far worse.

// What the checks of one group size showed.
pub data Evidence { group_bits: F64, checks: Size, failed: Size } where failed <= checks

// Whether this size fails about half the time, which is taken to be 40% or more.
pub fn Evidence.is_saturated(self) -> Bool { 5 * @failed >= 2 * @checks }

// Returns the sizes that go into the estimate. They have to be given smallest first.
//
// Every size above a saturated one is left out too. If it fails less often, that's most likely
// luck, and trusting it would make a dead link look good.
pub fn usable(sizes: [Evidence]) -> [Evidence] {
  claim result.size <= sizes.size and identical(result, sizes[..result.size])
  claim every size in result { 100 * size.failed < 40 * size.checks }
  claim if sizes.get(result.size) is some(next) { 100 * next.failed >= 40 * next.checks }

  sizes[..(sizes.find_where(size => size.is_saturated()) else sizes.size)]
}
