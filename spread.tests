// One size's spread, from each packet's count of failed checks.
fn spread_of(counts: [Int], group_bits: F64 = 13.0) -> Spread {
  Spread {
    total: Evidence { group_bits, checks: 32 * counts.size, failed: counts.sum() },
    squares: counts.sum(count => count * count),
    worst: u8(counts.max() else 0),
  }
}

test "the chance of so many failures is that of adding the checks one by one" {
  chance = each(0.0, 1e-9, 0.115, 0.5, 1.0)
  var exactly = [0.0; 34]
  exactly[0] = 1.0
  for _ in 0..32 {
    for count in reverse 0..33 {
      exactly[count + 1] += exactly[count] * chance
      exactly[count] *= 1.0 - chance
    }
  }

  for count in 0..34 {
    expected = exactly[count..].sum()
    expect (chance_of_at_least(count, chance) - expected).abs() <= 1e-12 * expected
  }
}

test "packets that all have the same count are steady" {
  expect is_steady([spread_of(List.filled(each(1, 2, 1000), each(0, 1, 16, 32)))])
}

test "one packet can stand out without adding much scatter" {
  size = spread_of(List.filled(999, 4) + [24])
  expect size.has_outlier() and not size.is_too_scattered() and not is_steady([size])
}

test "counts can be too scattered though none stands out" {
  size = spread_of(List.filled(500, 1) + List.filled(500, 7))
  expect size.is_too_scattered() and not size.has_outlier() and not is_steady([size])
}

type Count = Int where 0 <= it <= 32

test "the inverted share covers every packet that failed enough of its checks" (others: [Count]) {
  counts = others.map(count => Int(count)) + [32]
  clean = spread_of(List.filled(counts.size, 0))
  share = F64(counts.count(count => count >= 24)) / F64(counts.size)
  expect share <= inverted_share([clean, clean, spread_of(counts)]) <= 1.0
}
