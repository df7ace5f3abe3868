fn group_sizes(layout: Layout) -> List<F64> {
  List.filled_by(layout.levels, level => layout.group_bits(level))
}

fn trailer_size_for(payload_size: PayloadSize) -> Size { Layout(payload_size).trailer_size() }

test trailer_size_for {
  1     => 1
  64    => 2
  256   => 10
  1500  => 20
  9000  => 28
  65536 => 32
}

expect group_sizes(Layout(1)) == [2.0, 4.0, 5.0]
expect group_sizes(Layout(1500)) == [2.0, 4.0, 13.0, 49.0, 312.0]
expect group_sizes(Layout(1501)) == [2.0, 4.0, 13.0, 49.0, 312.25]

fn expect_sound(payload_size: PayloadSize) {
  layout = Layout(payload_size)
  expect layout.trailer_size() == 1 or layout.trailer_size() * 25 <= payload_size

  // A wide gap between two sizes would leave some error rates with no size that suits them.
  sizes = group_sizes(layout)
  expect sizes[0] == 2.0
  for level in 1..sizes.size {
    expect sizes[level - 1] < sizes[level] < 10.0 * sizes[level - 1]
  }
}

test "every usual payload gets a small trailer, and sizes that rise in steps" {
  for payload_size in 1..=10_000 { expect_sound(payload_size) }
}

test "a payload of any size gets a small trailer, and sizes that rise in steps" (
  payload_size: PayloadSize,
) {
  expect_sound(payload_size)
  expect_sound(1 << 48)
}
