test "the chance of so many failures is that of adding the checks one by one" {
  chance = each(0.0, 1e-9, 0.115, 0.5, 1.0)
  var exactly = [0.0; 34]
  exactly[0] = 1.0
  for _ in 0..32 {
    for count in reverse 0..33 {
      exactly[count + 1] += exactly[count] * chance
      exactly[count] *= 1.0 - chance
    }
  }

  for count in 0..34 {
    expected = exactly[count..].sum()
    expect (chance_of_at_least(count, chance) - expected).abs() <= 1e-12 * expected
  }
}
