// Adds up runs of ticks. A tick is the tally of the packets that came in one beat of a clock.

import ./layout { Layout, max_levels }
import ./tally { Tally }

// Between them, these keep the sum of a full memory under a tally's 2^50 packets.
pub const max_memory = 10_000
pub const max_tick_packets = 1 << 36

pub spec fn can_sum(layout: Layout, ticks: [Tally]) -> Bool {
  ticks.size <= max_memory
    and every tick in ticks { tick.layout == layout and tick.packets <= max_tick_packets }
}

// This fixes everything that a tally keeps, since one without a spread has just its totals.
pub spec fn is_sum_of(total: Tally, ticks: [Tally]) -> Bool {
  total.packets == ticks.sum(tick => tick.packets)
    and total.has_spread == ticks.all(tick => tick.has_spread)
    and every level in 0..max_levels {
      total.failed[level] == ticks.sum(tick => tick.failed[level])
    }
    and (not total.has_spread or has_spread_of(total, ticks))
}

spec fn has_spread_of(total: Tally, ticks: [Tally]) -> Bool {
  total.worst_pair == largest(ticks.map(tick => Int(tick.worst_pair)))
    and every level in 0..max_levels {
      total.squares[level] == ticks.sum(tick => tick.squares[level])
        and total.worst[level] == largest(ticks.map(tick => Int(tick.worst[level])))
    }
}

spec fn largest(counts: [Int]) -> Int {
  last = counts.last() else return 0
  max(largest(counts[..counts.size - 1]), last)
}

pub fn sum(layout: Layout, ticks: [Tally]) -> Tally {
  proved require can_sum(layout, ticks)

  claim result.layout == layout and is_sum_of(result, ticks)

  var total = Tally(layout.payload_size)
  for at, tick in ticks {
    invariant total.layout == layout and total.packets <= at * max_tick_packets
    invariant is_sum_of(total, ticks[..at])

    total.add(tick) catch _ { panic("a full memory fits in a tally") }
  }

  total
}
