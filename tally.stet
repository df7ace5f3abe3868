// Counts the checks that failed, for each group size, over any number of packets.

import ./evidence { Evidence }
import ./fade_by_totals { estimate_allowing_fades }
import ./layout { Layout, PayloadSize, max_levels }
import ./reading { Reading }
import ./refining { Batch }
import ./spread { Spread }
import ./totals { judge_totals }
import ./trailer
import ./uneven

// This keeps every count, and every sum of them or their squares, inside an Int. It's over three
// years of ten million packets a second.
pub const max_packets = 1 << 50

// A whole tally's list starts with its payload size, `packets`, `has_spread` and `worst_pair`.
pub const list_header_size = 4

pub type PacketCount = Int where 0 <= it <= max_packets

pub type TallyError = different_payload_sizes | too_many_packets | impossible_counts

TallyError is Shown {
  fn text(self) -> Text {
    match self {
      :different_payload_sizes => "the tallies are for payloads of different sizes"
      :too_many_packets => "a tally holds at most 2^50 packets"
      :impossible_counts => "no packets could give those counts"
    }
  }
}

// A tally owns no memory, so making one for each packet is cheap.
pub type Tally {
  pub readonly layout: Layout,
  pub readonly packets: PacketCount,

  // By level, from the smallest groups up. The levels that the layout doesn't have stay at 0.
  pub readonly failed: [Int; max_levels],

  // Whether it's known how the failures were spread over the packets. It isn't once the tally has
  // any packets from `from_counts`, and the fields below are then all 0.
  pub readonly has_spread: Bool,

  // By level, the sum of the square of each packet's count.
  pub readonly squares: [Int; max_levels],

  // By level, the largest count of any one packet.
  pub readonly worst: [u8; max_levels],

  // The same for the first two levels together.
  pub readonly worst_pair: u8,
}
  claim every level in 0..max_levels { 0 <= @failed[level] <= @packets * @layout.checks_per_level }
  claim every level in @layout.levels..max_levels { @failed[level] == 0 }
  claim @has_spread or @packets > 0
  claim max(@worst[0], @worst[1]) <= @worst_pair <= @worst[0] + @worst[1]
  claim every level in 0..max_levels {
    known = if @has_spread { @failed[level] } else { 0 }
    is_spread_in_range(@layout, @packets, known, @squares[level], @worst[level])
  }

// The limits that a level's numbers put on each other.
pub spec fn is_spread_in_range(
  layout: Layout,
  packets: Int,
  failed: Int,
  squares: Int,
  worst: Int,
) -> Bool {
  0 <= worst <= layout.checks_per_level
    and worst <= failed <= packets * worst
    and max(failed, worst * worst) <= squares <= worst * failed
}

Tally is Equal

pub fn Tally.new(payload_size: PayloadSize) -> Tally {
  claim result.layout.payload_size == payload_size and result.packets == 0 and result.is_clean()

  from_totals(Layout(payload_size), 0, [0; max_levels])
}

// Makes a tally from `packets` and `counts()` alone, which don't say how the failures were spread.
pub fn Tally.from_counts(payload_size: PayloadSize, packets: Int, counts: [Int]) -> Tally
    fails TallyError {
  spec shape = Layout(payload_size)

  claim succeeds
    == (0 <= packets <= max_packets
      and counts.size == shape.levels
      and every count in counts { 0 <= count <= packets * shape.checks_per_level })

  claim if succeeds {
    result.layout == shape and result.packets == packets and result.counts() == counts
  }

  claim if succeeds { result.has_spread == (packets == 0) }

  layout = Layout(payload_size)
  if packets > max_packets { fail :too_many_packets }
  if packets < 0 or counts.size != layout.levels { fail :impossible_counts }

  var failed = [0; max_levels]
  for level, count in counts {
    if not (0 <= count <= packets * layout.checks_per_level) { fail :impossible_counts }
    failed[level] = count
  }

  from_totals(layout, packets, failed)
}

// With no packets, nothing is unknown, so adding such a tally to another changes nothing.
fn from_totals(layout: Layout, packets: PacketCount, failed: [Int; max_levels]) -> Tally {
  proved require every count in failed { 0 <= count <= packets * layout.checks_per_level }
  proved require every level in layout.levels..max_levels { failed[level] == 0 }

  Tally {
    layout,
    packets,
    failed,
    has_spread: packets == 0,
    squares: [0; max_levels],
    worst: [0; max_levels],
    worst_pair: 0,
  }
}

// The whole tally, for `from_list` to rebuild. After the header come each level's `failed`, then
// each one's `squares`, and then each one's `worst`.
pub fn Tally.to_list(self) -> List<Int> {
  claim @is_listed_as(result)

  levels = @layout.levels
  var numbers: List<Int> = [@layout.payload_size, @packets, Int(@has_spread), @worst_pair]
  numbers.extend(@failed[..levels])
  numbers.extend(@squares[..levels])
  numbers.append(@worst[..levels].map(worst => Int(worst)))
  numbers
}

// Rebuilds a tally from its `to_list()`, such as one that the far end has sent.
pub fn Tally.from_list(numbers: [Int]) -> Tally fails TallyError {
  claim if succeeds { result.is_listed_as(numbers) }

  [size, packets, has_spread, worst_pair, ..] = numbers else fail :impossible_counts
  payload_size = PayloadSize.of(size) else fail :impossible_counts
  levels = Layout(payload_size).levels
  body = numbers[list_header_size..]
  if body.size != 3 * levels { fail :impossible_counts }

  totals = Tally.from_counts(payload_size, packets, body[..levels])
  match has_spread {
    0 if packets > 0 and worst_pair == 0 and body[levels..].all(number => number == 0) => totals
    1 => totals.with_spread(body[levels..2 * levels], body[2 * levels..], worst_pair)
    else => fail :impossible_counts
  }
}

pub spec fn Tally.is_listed_as(self, numbers: [Int]) -> Bool {
  levels = @layout.levels
  numbers.size == list_header_size + 3 * levels
    and numbers[0] == @layout.payload_size
    and numbers[1] == @packets
    and numbers[2] == Int(@has_spread)
    and numbers[3] == @worst_pair
    and every level in 0..levels {
      numbers[list_header_size + level] == @failed[level]
        and numbers[list_header_size + levels + level] == @squares[level]
        and numbers[list_header_size + 2 * levels + level] == @worst[level]
    }
}

fn Tally.with_spread(self, given_squares: [Int], given_worst: [Int], worst_pair: Int) -> Tally
    fails TallyError {
  require given_squares.size == given_worst.size == @layout.levels

  var squares = [0; max_levels], worst = [u8(0); max_levels]
  for level, most in given_worst {
    failed = @failed[level]
    is_in_range = 0 <= most <= @layout.checks_per_level
      and most <= failed <= @packets * most
      and max(failed, most * most) <= given_squares[level] <= most * failed
    if not is_in_range { fail :impossible_counts }

    squares[level] = given_squares[level]
    worst[level] = u8(most)
  }

  if not (max(worst[0], worst[1]) <= worst_pair <= Int(worst[0]) + worst[1]) {
    fail :impossible_counts
  }

  Tally { ..self, has_spread: true, squares, worst, worst_pair: u8(worst_pair) }
}

// The tally of one packet, from the trailer that its payload calls for and the one that it has.
pub fn compare_trailers(layout: Layout, expected: [u8], received: [u8]) -> Tally {
  spec checks = layout.checks_per_level

  proved require min(expected.size, received.size) >= layout.trailer_size()

  claim result.layout == layout and result.packets == 1
  claim every level in 0..layout.levels {
    result.failed[level] == trailer.differences(expected, received, checks, level)
  }

  claim result.is_one_packet()

  var failed = [0; max_levels], squares = [0; max_levels], worst = [u8(0); max_levels]
  for level in 0..layout.levels {
    count = trailer.count_differences(expected, received, layout.checks_per_level, level)
    failed[level] = count
    squares[level] = count * count
    worst[level] = u8(count)
  }

  worst_pair = worst[0] + worst[1]
  Tally { layout, packets: 1, failed, has_spread: true, squares, worst, worst_pair }
}

pub spec fn Tally.is_one_packet(self) -> Bool {
  @packets == 1
    and @has_spread
    and @worst_pair == @failed[0] + @failed[1]
    and every level in 0..max_levels {
      @worst[level] == @failed[level] and @squares[level] == @failed[level] * @failed[level]
    }
}

// Adds another batch of packets. They may have had a different seed.
pub fn Tally.add(edit self, other: Tally) fails TallyError {
  claim fails
    == (old @layout.payload_size != other.layout.payload_size
      or old @packets + other.packets > max_packets)
  claim if fails { self == old self }
  claim if succeeds {
    @layout == old @layout and @packets == old @packets + other.packets
  }

  claim if succeeds {
    every level in 0..max_levels { @failed[level] == (old @failed)[level] + other.failed[level] }
  }

  claim if succeeds { @has_spread == (old @has_spread and other.has_spread) }
  claim if succeeds and @has_spread { @worst_pair == max(old @worst_pair, other.worst_pair) }
  claim if succeeds and @has_spread {
    every level in 0..max_levels {
      @squares[level] == (old @squares)[level] + other.squares[level]
        and @worst[level] == max((old @worst)[level], other.worst[level])
    }
  }

  if @layout != other.layout { fail :different_payload_sizes }
  if @packets + other.packets > max_packets { fail :too_many_packets }

  @packets += other.packets
  for level in 0..max_levels { @failed[level] += other.failed[level] }
  if not (@has_spread and other.has_spread) {
    self = from_totals(@layout, @packets, @failed)
    return
  }

  @worst_pair = max(@worst_pair, other.worst_pair)
  for level in 0..max_levels {
    @squares[level] += other.squares[level]
    @worst[level] = max(@worst[level], other.worst[level])
  }
}

// The checks that failed for each group size, smallest first.
pub fn Tally.counts(self) -> [Int] { @failed[..@layout.levels] }

// The checks that were made for each group size.
pub fn Tally.checks(self) -> Size { @packets * @layout.checks_per_level }

// What each group size showed, smallest first.
pub fn Tally.evidence(self) -> List<Evidence> {
  claim result.size == @layout.levels
  claim every level, size in result {
    size.failed == @failed[level]
      and size.checks == @packets * @layout.checks_per_level
      and identical(size.group_bits, @layout.group_bits(level))
  }

  List.filled_by(@layout.levels, level => {
    Evidence { group_bits: @layout.group_bits(level), checks: @checks(), failed: @failed[level] }
  })
}

// Estimates the link's bit error rate over all of these packets.
pub fn Tally.reading(self) -> Reading {
  claim terminates
  claim if @packets > 0 and @counts().all(count => 100 * count >= 40 * @checks()) {
    result is :beyond_measurement
  }

  claim if @checks() >= 32 and 100 * @failed[0] >= 75 * @checks() { result is :beyond_measurement }
  claim if result is :beyond_measurement { 100 * @failed[0] >= 40 * @checks() }
  claim if result is :too_few_packets { @checks() < 32 }
  claim if result is :measured(_) | :uneven(_) { @checks() >= 32 }
  claim if result is :measured(_) { 100 * @failed[0] < 40 * @checks() }
  claim if result is :measured(_) and not @is_clean() {
    evidence.usable(@evidence()).any(size => size.failed > 0)
  }

  claim refining.is_refinement(result, @reading_by_totals())
  claim if not @has_spread { identical(result, @reading_by_totals()) }
  claim if result is :measured(found) {
    identical(result, @reading_by_totals())
      or refining.is_bounded(found, @reading_by_totals(), @batch())
  }

  by_totals = @reading_by_totals()
  if @has_useful_spread() { refining.refine(by_totals, @batch()) } else { by_totals }
}

// Payloads of under 400 bytes are read by their totals alone. They have fewer checks of each size,
// so one packet says too little about its own rate.
fn Tally.has_useful_spread(self) -> Bool {
  @has_spread and @layout.checks_per_level == spread.checks_per_size
}

internal fn Tally.reading_by_totals(self) -> Reading {
  claim if result is :measured(found) {
    identical(found, estimate_allowing_fades(evidence.usable(@evidence()), @packets))
  }

  claim if result is :uneven(found) {
    uneven.is_uneven_estimate(found, @evidence(), uneven.trusted_rate(evidence.usable(@evidence())))
  }

  judge_totals(@evidence(), @packets)
}

internal fn Tally.batch(self) -> Batch {
  claim identical(result.totals(), @evidence())

  sizes = @evidence()
  spreads = List.filled_by(sizes.size, level => {
    Spread { total: sizes[level], squares: @squares[level], worst: @worst[level] }
  })

  Batch { payload_size: @layout.payload_size, packets: @packets, spreads, worst_pair: @worst_pair }
}

// Whether no check has failed.
pub fn Tally.is_clean(self) -> Bool {
  claim result == every level in 0..max_levels { @failed[level] == 0 }

  @failed.all(count => count == 0)
}
