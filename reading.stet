// Turns what each group size showed into what the crew is told.

import ./evidence { Evidence }
import ./fade_by_spread
import ./fade_by_totals { estimate_allowing_fades }
import ./fit { Estimate }
import ./inversions
import ./layout { PayloadSize }
import ./lopsided
import ./spread { Spread }
import ./steadiness
import ./uneven

// With fewer checks of each size than this, a saturated size passes for a good one too often.
const min_checks = 32

// A link that's beyond measurement is taken to have at least this rate.
const least_unmeasured_rate = 0.2

// `uneven` means that no single rate explains the counts, as when the link fades, or loses or
// inverts a packet. Its estimate is a rough one of the mean rate, with wide bounds.
pub type Reading = too_few_packets | measured(Estimate) | uneven(Estimate) | beyond_measurement

Reading is Shown {
  fn text(self) -> Text {
    match self {
      :too_few_packets => "too few packets"
      :measured(estimate) => describe(estimate)
      :uneven(estimate) => "uneven, roughly {describe(estimate)}"
      :beyond_measurement => "beyond measurement"
    }
  }
}

pub type Comparison = better | worse | unclear

// The estimate of a measured or an uneven reading.
pub fn Reading.estimate(self) -> Estimate? {
  match self {
    :measured(found) | :uneven(found) => found
    :too_few_packets | :beyond_measurement => none
  }
}

// Whether this reading shows a clearly better or worse link than the other does.
pub fn Reading.compare(self, other: Reading) -> Comparison {
  claim (result is :better) == (is_clear_of(self, other) and not is_clear_of(other, self))
  claim (result is :worse) == (is_clear_of(other, self) and not is_clear_of(self, other))

  match (@is_under(other), other.is_under(self)) {
    (true, false) => :better
    (false, true) => :worse

    // Each is only under the other if a caller has made an estimate with its bounds out of order.
    (false, false) | (true, true) => :unclear
  }
}

pub spec fn is_clear_of(lower: Reading, higher: Reading) -> Bool {
  match (lower, higher) {
    (:measured(a) | :uneven(a), :measured(b) | :uneven(b)) => a.high < b.low
    (:measured(a) | :uneven(a), :beyond_measurement) => a.high < 0.2
    else => false
  }
}

fn Reading.is_under(self, other: Reading) -> Bool {
  found = @estimate() else return false
  match other {
    :measured(theirs) | :uneven(theirs) => found.high < theirs.low
    :beyond_measurement => found.high < least_unmeasured_rate
    :too_few_packets => false
  }
}

// The sizes have to be given smallest first.
pub fn from_evidence(sizes: [Evidence], packets: Size) -> Reading {
  claim if sizes.any(size => size.checks > 0)
      and sizes.all(size => 100 * size.failed >= 40 * size.checks) {
    result is :beyond_measurement
  }

  claim if sizes.size > 0
      and sizes.all(size => size.checks >= 32)
      and 100 * sizes[0].failed >= 75 * sizes[0].checks {
    result is :beyond_measurement
  }

  claim if result is :beyond_measurement { 100 * sizes[0].failed >= 40 * sizes[0].checks }
  claim if result is :too_few_packets { sizes.is_empty() or sizes.any(size => size.checks < 32) }
  claim if result is :measured(_) | :uneven(_) { sizes.all(size => size.checks >= 32) }
  claim if result is :measured(_) { 100 * sizes[0].failed < 40 * sizes[0].checks }

  // A measurement never comes from clean sizes alone when another size has seen damage.
  claim if result is :measured(_) and sizes.any(size => size.failed > 0) {
    evidence.usable(sizes).any(size => size.failed > 0)
  }

  claim if result is :measured(found) {
    identical(found, estimate_allowing_fades(evidence.usable(sizes), packets))
  }

  claim if result is :uneven(found) {
    uneven.is_uneven_estimate(found, sizes, uneven.trusted_rate(evidence.usable(sizes)))
  }

  if sizes.all(size => size.checks == 0) { return :too_few_packets }
  if sizes.all(size => size.is_saturated()) { return :beyond_measurement }
  if sizes.any(size => size.checks < min_checks) { return :too_few_packets }
  if shows_stuck_receiver(sizes[0]) { return :beyond_measurement }

  usable = evidence.usable(sizes)
  if not fit.agree(sizes) or would_hide_damage(usable, sizes) {
    return :uneven(uneven.estimate(sizes))
  }

  if usable.is_empty() { return :beyond_measurement }

  :measured(estimate_allowing_fades(usable, packets))
}

// Corrects the reading that the totals gave, by how the failures were spread over the packets, and
// allows for a lopsided link.
pub fn refine(
  by_totals: Reading,
  sizes: [Spread],
  worst_pair: u8,
  payload_size: PayloadSize,
  packets: Size,
) -> Reading {
  claim is_refinement(result, by_totals)
  claim if result is :measured(found) { is_bounded(found, by_totals, sizes, payload_size, packets) }

  var estimate = by_totals.estimate() else return by_totals
  is_steady = steadiness.packets_are_alike(sizes, worst_pair)
  if is_steady and by_totals is :measured(_) {
    return :measured(bound_steady(estimate, usable_spreads(sizes), payload_size))
  }

  totals = sizes.map(size => size.total)
  usable = evidence.usable(totals)
  if lopsided.could_explain(totals, payload_size) {
    if is_steady {
      fitted = estimate_allowing_fades(usable, packets)
      return :measured(bound_steady(fitted, usable_spreads(sizes), payload_size))
    }

    estimate =
      widen(estimate, estimate_allowing_fades(lopsided.discount(usable, payload_size), packets))
  }

  // A lopsided link that fades can have totals that seem to rule out a fade.
  if not is_steady {
    highest = uneven.greatest_likely_rate(lopsided.discount(totals, payload_size))
    estimate.high = min(estimate.high, max(highest, estimate.rate))
  }

  // Those bounds allow for any fade, but an inverted packet has more flips than that.
  :uneven(Estimate { ..estimate, high: min(estimate.high + inversions.inverted_share(sizes), 1.0) })
}

// The bounds hold the worst fade that the spread could hide, and the mean of a lopsided link.
// Adding the two allowances together would put a steady link's bounds past 15%.
fn bound_steady(found: Estimate, usable: [Spread], payload_size: PayloadSize) -> Estimate {
  close = Estimate { ..found, high: min(found.high, fade_by_spread.highest_mean_rate(usable)) }
  widen(close, fit.estimate_steady(lopsided.discount(usable.map(size => size.total), payload_size)))
}

// Keeps the rate, and moves the bounds out to hold the other's.
fn widen(found: Estimate, other: Estimate) -> Estimate {
  Estimate { ..found, low: min(found.low, other.low), high: max(found.high, other.high) }
}

// A whole tally can move the upper bound, lower the lower one, and make a measured link uneven. It
// changes nothing else, unless it makes an uneven link measured, which `is_bounded` covers.
pub spec fn is_refinement(refined: Reading, by_totals: Reading) -> Bool {
  match (by_totals, refined) {
    (:measured(before), :measured(after))
        | (:measured(before), :uneven(after))
        | (:uneven(before), :uneven(after)) => {
      identical(after.rate, before.rate) and not (after.low > before.low)
    }
    (:uneven(_), :measured(_)) => true
    else => identical(refined, by_totals)
  }
}

// The sizes that are left out have no say in a measured link's rate or bounds.
pub spec fn is_bounded(
  found: Estimate,
  by_totals: Reading,
  sizes: [Spread],
  payload_size: PayloadSize,
  packets: Size,
) -> Bool {
  usable = evidence.usable(sizes.map(size => size.total))
  fitted = if by_totals is :measured(before) {
    before
  } else {
    estimate_allowing_fades(usable, packets)
  }

  identical(found, bound_steady(fitted, usable_spreads(sizes), payload_size))
}

pub fn usable_spreads(sizes: [Spread]) -> [Spread] {
  claim result.size <= sizes.size and identical(result, sizes[..result.size])
  claim every size in result { 100 * size.total.failed < 40 * size.total.checks }

  sizes[..evidence.usable(sizes.map(size => size.total)).size]
}

// No error rate fails the smallest groups more than half the time. But with one check of each size,
// a receiver that's stuck on one level fails those every time, and passes some of the other sizes.
fn shows_stuck_receiver(smallest: Evidence) -> Bool { 4 * smallest.failed >= 3 * smallest.checks }

// Whether the usable sizes would report no errors, though checks of another size have failed.
fn would_hide_damage(usable: [Evidence], sizes: [Evidence]) -> Bool {
  0 < usable.size < sizes.size and usable.all(size => size.failed == 0)
}

fn describe(estimate: Estimate) -> Text {
  if estimate.rate == 0.0 { return "no errors seen (under {scientific(estimate.high)})" }

  "{scientific(estimate.rate)} ({scientific(estimate.low)} to {scientific(estimate.high)})"
}

// Writes a rate with three digits, as in 1.25e-4.
fn scientific(rate: F64) -> Text {
  if rate <= 0.0 or not rate.is_finite() { return "{rate}" }

  exponent = rate.log10().floor()
  digits = (rate / F64(10).pow(exponent)).to_fixed(2)
  if digits == "10.00" { "1.00e{exponent + 1.0}" } else { "{digits}e{exponent}" }
}
