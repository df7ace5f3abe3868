// Finds where the link changed, in a run of ticks.
//
// It splits the run in many places, and asks of each group size whether the older and the newer
// packets failed it equally often.

import ./fit
import ./layout { Layout }
import ./spread
import ./tally { Tally }
import ./ticks { can_sum, max_tick_packets }

// It takes this much contrast to show a move. On a steady link a contrast is about chi-squared, and
// one in 65 million is this high, but 600 ticks try over 100,000 of them. With a much higher limit,
// the meter would lag behind a slow turn.
const move_contrast = 32.0

// The gap between splits is about the distance to the nearer end of the run, divided by this.
const split_spacing = 8

// How many of the oldest ticks to drop because the link has moved, or 0 if there's no sign that it
// has. They have to be given oldest first.
//
// A good tick too few does little harm, but an old one that looks new, by luck or by a lost packet,
// could stay for as long as the memory. So this goes by the newest split that shows the move, not
// the clearest, and also drops the earlier half of the ticks since then.
pub fn ticks_to_drop(layout: Layout, ticks: [Tally]) -> Size {
  proved require can_sum(layout, ticks)

  claim result == 0 or result < ticks.size

  before_move = find_newest_move(layout, ticks) else return 0
  before_move + (ticks.size - before_move) / 2
}

// The position of the newest split whose two sides differ.
//
// A worst count can't be taken back out of a tally, so neither side can be had from the other. The
// older sides are added up first, going forward, and the newer ones on the way back.
fn find_newest_move(layout: Layout, ticks: [Tally]) -> Size? {
  proved require can_sum(layout, ticks)

  claim if result is some(at) { at < ticks.size }

  var splits = splits_of(layout, ticks), newer = Tally(layout.payload_size)
  for at, tick in reverse ticks {
    invariant newer.layout == layout and newer.packets <= (ticks.size - at) * max_tick_packets
    invariant splits.all(split => split.older.layout == layout)

    newer.add(tick) catch _ { panic("a full memory fits in a tally") }
    if splits.last() is some(split) and split.at == at {
      if contrast(split.older, newer) > move_contrast { return at }
      splits.pop()
    }
  }

  none
}

// A place to look for a move, and the sum of the ticks before it.
data Split { at: Size, older: Tally }

// They come oldest first, and are closest together near the ends of the run.
fn splits_of(layout: Layout, ticks: [Tally]) -> List<Split> {
  proved require can_sum(layout, ticks)

  claim result.all(split => split.older.layout == layout)

  var older = Tally(layout.payload_size), splits = List<Split>(), next = 1
  for at, tick in ticks {
    invariant older.layout == layout and older.packets <= at * max_tick_packets
    invariant splits.all(split => split.older.layout == layout)

    if at == next {
      splits.push(Split { at, older })
      next += max(min(at, ticks.size - at) / split_spacing, 1)
    }

    older.add(tick) catch _ { panic("a full memory fits in a tally") }
  }

  splits
}

// How strongly any one group size says that two batches came from different links.
fn contrast(a: Tally, b: Tally) -> F64 {
  proved require a.layout == b.layout

  // There's no telling whether a lone packet is a stray.
  if min(a.packets, b.packets) < 2 { return 0.0 }

  var most = 0.0
  seconds = b.evidence()
  for level, first in a.evidence() {
    second = seconds[level]
    pooled = F64(first.failed + second.failed) / F64(first.checks + second.checks)
    misfit = fit.deviance(first, pooled) + fit.deviance(second, pooled)
    most = max(most, misfit / max(dispersion(a, level), dispersion(b, level)))
  }

  most
}

// How many times more scattered the packets' counts are than a steady link's, and at least 1.
//
// A lost or inverted packet fails many checks at once. Dividing by this makes them count as about
// one piece of evidence, so it takes many such packets to show a move.
fn dispersion(batch: Tally, level: Size) -> F64 {
  proved require level < batch.layout.levels

  if not batch.has_spread { return 1.0 }

  failed = batch.failed[level]
  packets = F64(batch.packets)
  variance = spread.scatter_of(packets, failed, batch.squares[level]) / (packets - 1.0)
  steady = F64(failed) / packets * F64(batch.checks() - failed) / F64(batch.checks())
  if variance > steady { variance / steady } else { 1.0 }
}
