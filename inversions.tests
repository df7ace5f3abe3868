import ./simulation/spreads { spread_of }

type Count = Int where 0 <= it <= 32

test "the inverted share covers every packet that failed enough of its checks" (others: [Count]) {
  counts = others.map(count => Int(count)) + [32]
  clean = spread_of(List.filled(counts.size, 0))
  share = F64(counts.count(count => count >= 24)) / F64(counts.size)
  expect share <= inverted_share([clean, clean, spread_of(counts)]) <= 1.0
}
