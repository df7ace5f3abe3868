import ./runs { Ratios, Run }

test "a drawn run fails as many checks as real packets do, and with as much scatter" {
  (payload_size, seed) = each((402, u64(1)), (1500, u64(2027)))
  run = Run { packets: 20_000, usual_rate: each(1e-4, 1e-2), ratios: each(Ratios.all) }
  var rng = random.new(1)
  real = run.send(edit rng, Code(payload_size, seed)).tally
  groups = Groups.dealt(payload_size, seed)
  drawn = List.filled_by(200, _ => run.draw(edit rng, groups))
  for level in 0..real.layout.levels {
    expect is_typical(real.failed[level], drawn.map(tally => tally.failed[level]))
    expect is_typical(real.squares[level], drawn.map(tally => tally.squares[level]))
  }
}

// Whether a number is within four standard deviations of the others' mean.
fn is_typical(number: Int, others: [Int]) -> Bool {
  mean = F64(others.sum()) / F64(others.size)
  variance = others.sum(other => (F64(other) - mean).powi(2)) / F64(others.size)
  (F64(number) - mean).powi(2) <= 16.0 * variance
}

test "groups that are only sized have the sizes of those that are dealt" {
  payload_size = each(1, 67, 201, 399, 402, 1500, 1502)
  sizes = Groups.sized(payload_size).bits.map(group => group.sum())
  expect sizes.sorted() == Groups.dealt(payload_size, 1).bits.map(group => group.sum()).sorted()
}
