// Reads a link by each group size's total of failed checks. Every reading starts here.

import ./evidence { Evidence }
import ./fade_by_totals { estimate_allowing_fades }
import ./fit
import ./reading { Reading }
import ./uneven

// With fewer checks of each size than this, a saturated size passes for a good one too often.
const min_checks = 32

// The sizes have to be given smallest first.
pub fn judge_totals(sizes: [Evidence], packets: Size) -> Reading {
  claim if sizes.any(size => size.checks > 0)
      and sizes.all(size => 100 * size.failed >= 40 * size.checks) {
    result is :beyond_measurement
  }

  claim if sizes.size > 0
      and sizes.all(size => size.checks >= 32)
      and 100 * sizes[0].failed >= 75 * sizes[0].checks {
    result is :beyond_measurement
  }

  claim if result is :beyond_measurement { 100 * sizes[0].failed >= 40 * sizes[0].checks }
  claim if result is :too_few_packets { sizes.is_empty() or sizes.any(size => size.checks < 32) }
  claim if result is :measured(_) | :uneven(_) { sizes.all(size => size.checks >= 32) }
  claim if result is :measured(_) { 100 * sizes[0].failed < 40 * sizes[0].checks }

  // A measurement never comes from clean sizes alone when another size has seen damage.
  claim if result is :measured(_) and sizes.any(size => size.failed > 0) {
    evidence.usable(sizes).any(size => size.failed > 0)
  }

  claim if result is :measured(found) {
    identical(found, estimate_allowing_fades(evidence.usable(sizes), packets))
  }

  claim if result is :uneven(found) {
    uneven.is_uneven_estimate(found, sizes, uneven.trusted_rate(evidence.usable(sizes)))
  }

  if sizes.all(size => size.checks == 0) { return :too_few_packets }
  if sizes.all(size => size.is_saturated()) { return :beyond_measurement }
  if sizes.any(size => size.checks < min_checks) { return :too_few_packets }
  if shows_stuck_receiver(sizes[0]) { return :beyond_measurement }

  usable = evidence.usable(sizes)
  if not fit.agree(sizes) or would_hide_damage(usable, sizes) {
    return :uneven(uneven.estimate(sizes))
  }

  if usable.is_empty() { return :beyond_measurement }

  :measured(estimate_allowing_fades(usable, packets))
}

// No error rate fails the smallest groups more than half the time. But with one check of each size,
// a receiver that's stuck on one level fails those every time, and passes some of the other sizes.
fn shows_stuck_receiver(smallest: Evidence) -> Bool { 4 * smallest.failed >= 3 * smallest.checks }

// Whether the usable sizes would report no errors, though checks of another size have failed.
fn would_hide_damage(usable: [Evidence], sizes: [Evidence]) -> Bool {
  0 < usable.size < sizes.size and usable.all(size => size.failed == 0)
}
