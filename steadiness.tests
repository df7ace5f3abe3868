import ./demo/link
import ./eec { Code, Layout, PayloadSize, Tally }
import ./simulation/spreads { spread_of }
import ./simulation/tallies { Level }
import ./tests/helpers { bounds_hold, count_tries }

test "packets that all have the same count are alike" {
  expect packets_are_alike([spread_of(List.filled(each(1, 2, 1000), each(0, 1, 16, 32)))], 0)
}

test "one packet can stand out without adding much scatter" {
  size = spread_of(List.filled(999, 4) + [24])
  expect has_outlier([size], 0) and not is_too_scattered(size) and not packets_are_alike([size], 0)
}

test "counts can be too scattered though none stands out" {
  size = spread_of(List.filled(500, 1) + List.filled(500, 7))
  expect is_too_scattered(size) and not has_outlier([size], 0) and not packets_are_alike([size], 0)
}

// The tally of a steady link, whose worst counts are as high as they get in 95 runs of 100.
fn long_steady_run(payload_size: PayloadSize, packets: Int, rate: F64) -> Tally {
  layout = Layout(payload_size)
  chances = List.filled_by(layout.levels, level => {
    (1.0 - (1.0 - 2.0 * rate).pow(layout.group_bits(level))) / 2.0
  })

  levels = chances.map(chance => {
    Level {
      failed: for_all(packets, 32.0 * chance),
      squares: for_all(packets, 32.0 * chance * (1.0 + 31.0 * chance)),
      worst: unluckiest(packets, 32, chance),
    }
  })

  worst_pair = unluckiest(packets, 64, (chances[0] + chances[1]) / 2.0)
  tallies.from_levels(payload_size, packets, levels, worst_pair)
}

fn unluckiest(packets: Int, checks: Size, chance: F64) -> Int {
  var count = checks
  while F64(packets) * chance_of_at_least(count, chance, checks) < 0.05 { count -= 1 }
  count
}

fn for_all(packets: Int, mean: F64) -> Int {
  (F64(packets) * mean).round().to_int() else panic("too large")
}

test "one lost or inverted packet shows in the longest run, but its unluckiest packets don't" {
  set_time_limit(120s)
  code = Code(each(500, 1500), 1)
  packets = each(1_000_000, 1 << 40, (1 << 50) - 1)
  rate = each(1e-4, 1e-2)
  worst_rate = each(0.5, 1.0 - rate)
  steady = long_steady_run(code.payload_size(), packets, rate)
  expect steady.reading() is :measured(_)

  truth = (F64(packets) * rate + worst_rate) / F64(packets + 1)
  shown = count_tries(1000, (edit rng) => {
    var packet = code.encode(rng.bytes(code.payload_size()))
    _ = link.add_noise(edit rng, edit packet, worst_rate)
    var tally = code.inspect(packet)
    tally.add(steady)
    tally.reading() is :uneven(found) and bounds_hold(found, truth)
  })

  expect shown >= 950
}
