// Each size is named by its position, and has 100 checks.
fn usable_of(failures: [Size]) -> List<Int> {
  sizes = List.filled_by(failures.size, index => {
    Evidence { group_bits: F64(index), checks: 100, failed: failures[index] }
  })

  usable(sizes).map(size => size.group_bits.to_int() else panic("not a position"))
}

test usable_of {
  [0, 0, 0, 0]     => [0, 1, 2, 3]
  [3, 12, 39, 50]  => [0, 1, 2]
  [3, 12, 40, 50]  => [0, 1]
  [40, 50, 47, 55] => []
  [100, 100]       => []
}

test "a large size that dips by luck is left out with its neighbors" {
  expect usable_of([20, 45, 52, 36]) == [0]
  expect usable_of([48, 51, 35, 50]) == []
  expect usable_of([41, 41, 25, 50]) == []
}
