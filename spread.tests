import random
import ./demo/link
import ./eec { Code, Layout, PayloadSize, Tally }
import ./simulation/tallies { Level }

// One size's spread, from each packet's count of failed checks.
fn spread_of(counts: [Int], group_bits: F64 = 13.0) -> Spread {
  Spread {
    total: Evidence { group_bits, checks: 32 * counts.size, failed: counts.sum() },
    squares: counts.sum(count => count * count),
    worst: u8(counts.max() else 0),
  }
}

test "the chance of so many failures is that of adding the checks one by one" {
  chance = each(0.0, 1e-9, 0.115, 0.5, 1.0)
  var exactly = [0.0; 34]
  exactly[0] = 1.0
  for _ in 0..32 {
    for count in reverse 0..33 {
      exactly[count + 1] += exactly[count] * chance
      exactly[count] *= 1.0 - chance
    }
  }

  for count in 0..34 {
    expected = exactly[count..].sum()
    expect (chance_of_at_least(count, chance) - expected).abs() <= 1e-12 * expected
  }
}

test "packets that all have the same count are steady" {
  expect is_steady([spread_of(List.filled(each(1, 2, 1000), each(0, 1, 16, 32)))], 0)
}

test "one packet can stand out without adding much scatter" {
  size = spread_of(List.filled(999, 4) + [24])
  expect size.has_outlier() and not size.is_too_scattered() and not is_steady([size], 0)
}

test "counts can be too scattered though none stands out" {
  size = spread_of(List.filled(500, 1) + List.filled(500, 7))
  expect size.is_too_scattered() and not size.has_outlier() and not is_steady([size], 0)
}

type Count = Int where 0 <= it <= 32

test "the inverted share covers every packet that failed enough of its checks" (others: [Count]) {
  counts = others.map(count => Int(count)) + [32]
  clean = spread_of(List.filled(counts.size, 0))
  share = F64(counts.count(count => count >= 24)) / F64(counts.size)
  expect share <= inverted_share([clean, clean, spread_of(counts)]) <= 1.0
}

// The tally of a steady link, whose worst counts are as high as they get in 95 runs of 100.
fn long_steady_run(payload_size: PayloadSize, packets: Int, rate: F64) -> Tally {
  layout = Layout(payload_size)
  chances = List.filled_by(layout.levels, level => {
    (1.0 - (1.0 - 2.0 * rate).pow(layout.group_bits(level))) / 2.0
  })

  levels = chances.map(chance => {
    Level {
      failed: for_all(packets, 32.0 * chance),
      squares: for_all(packets, 32.0 * chance * (1.0 + 31.0 * chance)),
      worst: unluckiest(packets, 32, chance),
    }
  })

  worst_pair = unluckiest(packets, 64, (chances[0] + chances[1]) / 2.0)
  tallies.from_levels(payload_size, packets, levels, worst_pair)
}

fn unluckiest(packets: Int, checks: Size, chance: F64) -> Int {
  var count = checks
  while F64(packets) * chance_of_at_least(count, chance, checks) < 0.05 { count -= 1 }
  count
}

fn for_all(packets: Int, mean: F64) -> Int {
  (F64(packets) * mean).round().to_int() else panic("too large")
}

test "one lost or inverted packet shows in the longest run, but its unluckiest packets don't" {
  set_time_limit(120s)
  code = Code(each(500, 1500), 1)
  packets = each(1_000_000, 1 << 40, (1 << 50) - 1)
  rate = each(1e-4, 1e-2)
  worst_rate = each(0.5, 1.0 - rate)
  steady = long_steady_run(code.payload_size(), packets, rate)
  expect steady.reading() is :measured(_)

  truth = (F64(packets) * rate + worst_rate) / F64(packets + 1)
  var rng = random.new(1), shown = 0
  for _ in 0..1000 {
    var packet = code.encode(rng.bytes(code.payload_size()))
    _ = link.add_noise(edit rng, edit packet, worst_rate)
    var tally = code.inspect(packet)
    tally.add(steady)
    if tally.reading() is :uneven(found) and found.low <= truth <= found.high { shown += 1 }
  }

  expect shown >= 950
}
