test format {
  0        => "0.00"
  5        => "0.05"
  -5       => "-0.05"
  123_456  => "1,234.56"
  -100_000 => "-1,000.00"
}

test "a split loses no cent, and gives none to a weight of 0" {
  expect split(100, [1, 1, 1]) == [33, 33, 34]
  expect split(1, [1, 0, 1, 0]) == [0, 0, 1, 0]
  expect split(0, [3, 4]) == [0, 0]
}

test "the largest amounts don't overflow" {
  most = 10_000_000_000_000
  expect split(most, [most, most]) == [most / 2, most / 2]
}

test "amounts are only scaled down if they don't fit" {
  expect fit([30, 10], 50) == [30, 10]
  expect fit([30, 10], 20) == [15, 5]
  expect fit([30, 10], 0) == [0, 0]
  expect fit([], 0).is_empty()
}

test "a part is held at its limit, and the rest is divided again as often as needed" {
  expect split_within(1000, [5, 3, 2], [1000, 1000, 1000]) == [500, 300, 200]
  expect split_within(1000, [5, 3, 2], [1000, 1000, 60]) == [587, 353, 60]
  expect split_within(1000, [5, 3, 2], [1000, 320, 60]) == [620, 320, 60]
  expect split_within(1000, [5, 3, 2], [400, 320, 60]) == [400, 320, 60]
}

test "a weight of 0 gets nothing, even of what nobody else can take" {
  expect split_within(100, [0, 1], [100, 10]) == [0, 10]
  expect split_within(100, [0, 0], [100, 100]) == [0, 0]
  expect split_within(100, [], []).is_empty()
}

test "the largest limits don't overflow" {
  most = 10_000_000_000_000
  expect split_within(most, [1_000_000, 1_000_000], [31 * most, 1]) == [most - 1, 1]
}

// The exact parts, as numerators over one denominator, in the ticket's words.
fn exact_parts(total: Int, weights: [Int], limits: [Int]) -> (List<Int>, Int) {
  places = List.filled_by(weights.size, at => at)
  var at_limit = List<Int>()
  loop {
    remainder = total - at_limit.sum(at => limits[at])
    others = places.filter(at => not at_limit.has(at))
    whole = max(others.sum(at => weights[at]), 1)
    passing = others.filter(at => remainder * weights[at] > limits[at] * whole)
    if passing.is_empty() {
      parts = places.map(at => if at_limit.has(at) {
        limits[at] * whole
      } else {
        remainder * weights[at]
      })

      return (parts, whole)
    }

    at_limit.extend(passing)
  }
}

type Small = Int where 0 <= it <= 300
type Light = Int where 0 <= it <= 9

test "parts are within a cent of exact, and add up" (total: Small, takers: List<(Light, Small)>) {
  (exact, whole) = exact_parts(total, takers.map(t => Int(t.0)), takers.map(t => Int(t.1)))
  parts = split_within(total, takers.map(t => Amount(t.0)), takers.map(t => Amount(t.1)))
  expect parts.sum() * whole == exact.sum()
  for at, part in parts { expect (part * whole - exact[at]).abs() < whole }
}
