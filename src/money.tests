test format {
  0        => "0.00"
  5        => "0.05"
  -5       => "-0.05"
  123_456  => "1,234.56"
  -100_000 => "-1,000.00"
}

test "a split loses no cent, and gives none to a weight of 0" {
  expect split(100, [1, 1, 1]) == [33, 33, 34]
  expect split(1, [1, 0, 1, 0]) == [0, 0, 1, 0]
  expect split(0, [3, 4]) == [0, 0]
}

test "the largest amounts don't overflow" {
  most = 10_000_000_000_000
  expect split(most, [most, most]) == [most / 2, most / 2]
}

test "amounts are only scaled down if they don't fit" {
  expect fit([30, 10], 50) == [30, 10]
  expect fit([30, 10], 20) == [15, 5]
  expect fit([30, 10], 0) == [0, 0]
  expect fit([], 0).is_empty()
}
