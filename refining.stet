// Corrects the reading that the totals gave, by how the failures were spread over the packets, and
// allows for a lopsided link.

import ./evidence { Evidence }
import ./fade_by_spread
import ./fade_by_totals { estimate_allowing_fades }
import ./fit { Estimate }
import ./inversions
import ./layout { PayloadSize }
import ./lopsided
import ./reading { Reading }
import ./spread { Spread }
import ./steadiness
import ./uneven

// What a whole tally shows of its packets. The spreads are by group size, smallest first.
pub data Batch { payload_size: PayloadSize, packets: Size, spreads: List<Spread>, worst_pair: u8 }
  where spreads.size > 0

pub fn Batch.totals(self) -> List<Evidence> { @spreads.map(size => size.total) }

fn Batch.usable_spreads(self) -> [Spread] {
  claim result.size <= @spreads.size and identical(result, @spreads[..result.size])
  claim every size in result { 100 * size.total.failed < 40 * size.total.checks }

  @spreads[..evidence.usable(@totals()).size]
}

// A link is `steady` if its packets are alike and one mean rate explains its sizes, though it may
// be lopsided. Its `packets_differ` if it fades, or loses or inverts some of them. If the packets
// are alike but the `sizes_disagree`, each is damaged in some other way, such as by a burst.
type LinkKind = steady | packets_differ | sizes_disagree

fn kind_of_link(by_totals: Reading, batch: Batch) -> LinkKind {
  if not steadiness.packets_are_alike(batch.spreads, batch.worst_pair) { return :packets_differ }
  if by_totals is :measured(_) or lopsided.could_explain(batch.totals(), batch.payload_size) {
    return :steady
  }

  :sizes_disagree
}

pub fn refine(by_totals: Reading, batch: Batch) -> Reading {
  claim is_refinement(result, by_totals)
  claim if result is :measured(found) { is_bounded(found, by_totals, batch) }
  claim if result is :measured(_) and by_totals is :uneven(_) {
    evidence.usable(batch.totals()).any(size => size.failed > 0)
  }

  estimate = by_totals.estimate() else return by_totals
  match kind_of_link(by_totals, batch) {
    :steady => {
      :measured(
        bound_steady(fit_one_rate(by_totals, batch), batch.usable_spreads(), batch.payload_size)
      )
    }
    :packets_differ => :uneven(allow_for_inversions(bound_fading(estimate, batch), batch))
    :sizes_disagree => :uneven(allow_for_inversions(estimate, batch))
  }
}

// The totals have already done this, unless they took a lopsided link for an uneven one.
fn fit_one_rate(by_totals: Reading, batch: Batch) -> Estimate {
  if by_totals is :measured(found) { return found }

  estimate_allowing_fades(evidence.usable(batch.totals()), batch.packets)
}

// The bounds hold the worst fade that could hide in both the totals and the spread, and the mean of
// a lopsided link. Adding the two allowances together would put a steady link's bounds past 15%.
fn bound_steady(found: Estimate, usable_spreads: [Spread], payload_size: PayloadSize) -> Estimate {
  high = min(found.high, fade_by_spread.highest_mean_rate(usable_spreads))
  discounted = lopsided.discount(usable_spreads.map(size => size.total), payload_size)
  widen(Estimate { ..found, high }, fit.estimate_steady(discounted))
}

// The bounds hold the mean of any fade, even on a lopsided link. Such a link's totals can seem to
// rule out a fade, which puts their upper bound far too high, so the discounted totals cap it.
fn bound_fading(found: Estimate, batch: Batch) -> Estimate {
  wide = allow_for_lopsided(found, batch)
  cap = uneven.greatest_likely_rate(lopsided.discount(batch.totals(), batch.payload_size))
  Estimate { ..wide, high: min(wide.high, max(cap, wide.rate)) }
}

// If a lopsided link could have given these totals, the bounds have to hold its mean too.
fn allow_for_lopsided(found: Estimate, batch: Batch) -> Estimate {
  totals = batch.totals()
  if not lopsided.could_explain(totals, batch.payload_size) { return found }

  discounted = lopsided.discount(evidence.usable(totals), batch.payload_size)
  widen(found, estimate_allowing_fades(discounted, batch.packets))
}

// An uneven link's bounds allow for any fade, but an inverted packet has more flips than that.
fn allow_for_inversions(found: Estimate, batch: Batch) -> Estimate {
  Estimate { ..found, high: min(found.high + inversions.inverted_share(batch.spreads), 1.0) }
}

// Keeps the rate, and moves the bounds out to hold the other's.
fn widen(found: Estimate, other: Estimate) -> Estimate {
  Estimate { ..found, low: min(found.low, other.low), high: max(found.high, other.high) }
}

// A whole tally can move the upper bound, lower the lower one, and make a measured link uneven. It
// changes nothing else, unless it makes an uneven link measured, which `is_bounded` covers.
pub spec fn is_refinement(refined: Reading, by_totals: Reading) -> Bool {
  match (by_totals, refined) {
    (:measured(before), :measured(after))
        | (:measured(before), :uneven(after))
        | (:uneven(before), :uneven(after)) => {
      identical(after.rate, before.rate) and not (after.low > before.low)
    }
    (:uneven(_), :measured(_)) => true
    else => identical(refined, by_totals)
  }
}

// The sizes that are left out have no say in a measured link's rate or bounds.
pub spec fn is_bounded(found: Estimate, by_totals: Reading, batch: Batch) -> Bool {
  usable_totals = evidence.usable(batch.spreads.map(size => size.total))
  fitted = if by_totals is :measured(before) {
    before
  } else {
    estimate_allowing_fades(usable_totals, batch.packets)
  }

  identical(found, bound_steady(fitted, batch.usable_spreads(), batch.payload_size))
}
