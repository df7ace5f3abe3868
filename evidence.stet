// Decides which group sizes say something about the error rate.
//
// A check fails when an odd number of its bits are flipped. Once a group usually has several flips,
// that's a coin toss, whether the link is bad or far worse.

// What the checks of one group size showed.
pub data Evidence { group_bits: F64, checks: Size, failed: Size } where failed <= checks

// "About half the time" is 40% or more. This is negative for a size that fails less often.
fn Evidence.excess(self) -> Int { 5 * @failed - 2 * @checks }

pub fn Evidence.is_saturated(self) -> Bool {
  claim result == (100 * @failed >= 40 * @checks)

  @excess() >= 0
}

// Returns the sizes that go into the estimate. They have to be given smallest first.
//
// A size is left out if it's saturated. But with few packets, a saturated size often dips under 40%
// by luck, and a large one would then make a dead link look good. So the sizes from some point up
// are all left out if they're saturated when taken together.
pub fn usable(sizes: [Evidence]) -> List<Evidence> {
  claim every size in result { sizes.has(size) and 100 * size.failed < 40 * size.checks }
  claim if sizes.all(size => 100 * size.failed < 40 * size.checks) { result == sizes }

  sizes[..saturation_point(sizes)].filter(size => not size.is_saturated())
}

// Finds the cut that leaves the most excess above it, and the lowest if there's a tie.
fn saturation_point(sizes: [Evidence]) -> Size {
  var cut: Size = 0, excess_since_cut: i128 = 0
  for index, size in sizes {
    excess_since_cut += size.excess()
    if excess_since_cut < 0 {
      cut = index + 1
      excess_since_cut = 0
    }
  }

  cut
}
