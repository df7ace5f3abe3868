// A live reading, from the ticks of a clock since the link last changed.

import ./layout { Layout, PayloadSize }
import ./moves
import ./reading { Comparison, Reading }
import ./tally { Tally }
import ./ticks { can_sum, is_sum_of, max_memory, max_tick_packets }

// After this many empty ticks in a row, the link is silent, and earlier ticks say nothing about it.
const silent_ticks = 3

// The most ticks that a meter uses.
pub type Memory = Int where 1 <= it <= max_memory

pub type TickError = different_payload_size | too_many_packets

TickError is Shown {
  fn text(self) -> Text {
    match self {
      :different_payload_size => "the tick and the meter are for payloads of different sizes"
      :too_many_packets => "a tick holds at most 2^36 packets"
    }
  }
}

// A reading with an estimate, and the number of the tick after which the meter gave it.
pub data Best { tick: Int, reading: Reading }

pub type Meter {
  pub readonly memory: Memory,

  // The number of the newest tick, or 0 before the first.
  pub readonly last_tick: Int,

  // The ticks in the span, oldest first.
  kept: List<Tally>,

  // Their sum, and its reading.
  pub readonly tally: Tally,
  pub readonly reading: Reading,

  // Of all its readings with an estimate, the first to have the lowest upper bound.
  pub readonly best: Best?,
}
  claim @kept.size <= min(@memory, @last_tick) and can_sum(@tally.layout, @kept)
  claim is_sum_of(@tally, @kept)
  claim identical(@reading, @tally.reading())
  claim if @best is some(best) { best.reading is :measured(_) | :uneven(_) }

  // Whenever there's an estimate, there's a best, and its upper bound is no higher.
  claim not beats(@reading, @best)

Meter is Equal

pub fn Meter.new(payload_size: PayloadSize, memory: Memory) -> Meter {
  claim result.tally.layout.payload_size == payload_size and result.memory == memory
  claim result.last_tick == 0 and result.span() == 0 and result.tally.packets == 0
  claim result.best is none

  empty = Tally(payload_size)
  Meter { memory, last_tick: 0, kept: [], tally: empty, reading: empty.reading(), best: none }
}

// How many of the newest ticks the meter uses.
pub fn Meter.span(self) -> Size { @kept.size }

// How the present reading compares with the best. It's unclear while the best's tick is in the
// span, since the meter has found no move since then.
pub fn Meter.comparison(self) -> Comparison {
  spec first_tick = @last_tick - @span() + 1

  claim result
    == if @best is some(best) and best.tick < first_tick {
      @reading.compare(best.reading)
    } else {
      :unclear
    }

  // The crew is never sent back to a tick that the present reading is still made from.
  claim if result is :worse { @best is some(best) and @last_tick - best.tick >= @span() }

  best = @best else return :unclear
  if best.tick > @last_tick - @span() { return :unclear }

  @reading.compare(best.reading)
}

// Takes the tally of the packets that came since the last tick, if any did.
pub fn Meter.tick(edit self, newest: Tally) fails TickError {
  require @last_tick < Int.max_value()

  spec offered = old @kept + [newest]

  claim terminates
  claim fails
    == (newest.layout.payload_size != old @tally.layout.payload_size or newest.packets > 1 << 36)
  claim if fails { identical(self, old self) }
  claim @memory == old @memory and @tally.layout == old @tally.layout
  claim if succeeds { @last_tick == old @last_tick + 1 }
  claim if succeeds {
    1 <= @span() <= offered.size and @kept == offered[offered.size - @span()..]
  }

  claim if succeeds {
    present = Best { tick: @last_tick, reading: @reading }
    identical(@best, if beats(@reading, old @best) { present } else { old @best })
  }

  // A silent link doesn't keep its last good rate.
  claim if succeeds
      and offered.size >= 3
      and every tick in offered[offered.size - 3..] { tick.packets == 0 } {
    @span() <= 3 and @tally.packets == 0 and @reading is :too_few_packets
  }

  if newest.layout != @tally.layout { fail :different_payload_size }
  if newest.packets > max_tick_packets { fail :too_many_packets }

  @last_tick += 1
  if @kept.size == @memory { @kept.remove(0) }
  @kept.push(newest)
  @kept.remove_range(0, count_stale(@tally.layout, @kept))

  // A worst count can't be taken back out of a tally, so the span is added up afresh.
  @tally = ticks.sum(@tally.layout, @kept)
  @reading = @tally.reading()
  if is_new_best(@reading, @best) { @best = Best { tick: @last_tick, reading: @reading } }
}

spec fn beats(reading: Reading, best: Best?) -> Bool {
  :measured(found) | :uneven(found) = reading else return false
  record = best else return true
  record.reading is :measured(lowest) | :uneven(lowest) and found.high < lowest.high
}

fn is_new_best(reading: Reading, best: Best?) -> Bool {
  found = reading.estimate() else return false
  lowest = best?.reading.estimate() else return true
  found.high < lowest.high
}

// How many of the oldest ticks no longer describe the link.
fn count_stale(layout: Layout, kept: [Tally]) -> Size {
  proved require can_sum(layout, kept)

  latest = kept.last_items(silent_ticks)
  if latest.all(tick => tick.packets == 0) { return kept.size - latest.size }

  moves.ticks_to_drop(layout, kept)
}
