test format {
  0        => "0.00"
  5        => "0.05"
  -5       => "-0.05"
  123_456  => "1,234.56"
  -100_000 => "-1,000.00"
}

test "a split loses no cent, and gives none to a weight of 0" {
  expect split(100, [1, 1, 1]) == [33, 33, 34]
  expect split(1, [1, 0, 1, 0]) == [0, 0, 1, 0]
  expect split(0, [3, 4]) == [0, 0]
}

test "the largest amounts don't overflow" {
  most = 10_000_000_000_000
  expect split(most, [most, most]) == [most / 2, most / 2]
}

test "amounts are only scaled down if they don't fit" {
  expect fit([30, 10], 50) == [30, 10]
  expect fit([30, 10], 20) == [15, 5]
  expect fit([30, 10], 0) == [0, 0]
  expect fit([], 0).is_empty()
}

test "a part is held at its limit, and the rest is divided again as often as needed" {
  expect split_within(1000, [5, 3, 2], [1000, 1000, 1000]) == [500, 300, 200]
  expect split_within(1000, [5, 3, 2], [1000, 1000, 60]) == [587, 353, 60]
  expect split_within(1000, [5, 3, 2], [1000, 320, 60]) == [620, 320, 60]
  expect split_within(1000, [5, 3, 2], [400, 320, 60]) == [400, 320, 60]
}

test "a weight of 0 gets nothing, even of what nobody else can take" {
  expect split_within(100, [0, 1], [100, 10]) == [0, 10]
  expect split_within(100, [0, 0], [100, 100]) == [0, 0]
  expect split_within(100, [], []).is_empty()
}

test "the largest limits don't overflow" {
  most = 10_000_000_000_000
  expect split_within(most, [1_000_000, 1_000_000], [31 * most, 1]) == [most - 1, 1]
}

// A slow model of `split_within`. It returns the exact parts, as numerators over one denominator.
fn exact_parts(total: Int, weights: [Int], limits: [Int]) -> (List<Int>, Int) {
  places = List.filled_by(weights.size, at => at)
  var at_limit = List<Int>()
  loop {
    remainder = total - at_limit.sum(at => limits[at])
    others = places.filter(at => not at_limit.has(at))
    whole = max(others.sum(at => weights[at]), 1)
    passing = others.filter(at => remainder * weights[at] > limits[at] * whole)
    if passing.is_empty() {
      parts = places.map(at => if at_limit.has(at) {
        limits[at] * whole
      } else {
        remainder * weights[at]
      })

      return (parts, whole)
    }

    at_limit.extend(passing)
  }
}

type Small = Int where 0 <= it <= 300
type Light = Int where 0 <= it <= 9

test "parts are within a cent of exact, and add up" (total: Small, takers: List<(Light, Small)>) {
  (exact, whole) = exact_parts(total, takers.map(t => Int(t.0)), takers.map(t => Int(t.1)))
  parts = split_within(total, takers.map(t => Amount(t.0)), takers.map(t => Amount(t.1)))
  expect parts.sum() * whole == exact.sum()
  for at, part in parts { expect (part * whole - exact[at]).abs() < whole }
}

test "a part is raised to its floor, and the others make room as often as needed" {
  expect split_between(1000, [5, 3, 2], [0, 0, 150], [1000, 1000, 1000]) == [500, 300, 200]
  expect split_between(1000, [5, 3, 2], [0, 0, 280], [1000, 1000, 1000]) == [450, 270, 280]
  expect split_between(1000, [5, 3, 2], [0, 290, 280], [1000, 1000, 1000]) == [430, 290, 280]
  expect split_between(1000, [5, 3, 2], [0, 720, 280], [1000, 1000, 1000]) == [0, 720, 280]
}

test "a limit can lift another part off its floor, and a floor can take one off its limit" {
  expect split_between(1000, [5, 3, 2], [0, 0, 280], [400, 1000, 1000]) == [400, 320, 280]
  expect split_between(1000, [5, 3, 2], [0, 0, 280], [200, 1000, 1000]) == [200, 480, 320]
  expect split_between(1000, [5, 3, 2], [0, 0, 280], [480, 1000, 1000]) == [450, 270, 280]
  expect split_between(1000, [5, 3, 2], [0, 0, 280], [400, 100, 280]) == [400, 100, 280]
}

test "the largest floors don't overflow" {
  most = 10_000_000_000_000
  expect split_between(most, [most, most], [0, most - 1], [most, most]) == [1, most - 1]
}

// A slow model of `split_between`. Each part is one common rate times its weight, kept between its
// floor and its limit. The rate is found by halving.
fn parts_at_one_rate(
  total: Int,
  weights: [Amount],
  floors: [Amount],
  limits: [Amount],
) -> List<F64> {
  var low = 0.0, high = 1000.0, parts = List<F64>()
  for _ in 0..60 {
    rate = (low + high) / 2.0
    parts = List.filled_by(
      weights.size,
      at => (rate * F64(weights[at])).clamp(F64(floors[at]), F64(limits[at])),
    )
    if parts.sum() < F64(total) { low = rate } else { high = rate }
  }

  parts
}

test "parts with floors are within a cent of exact, and add up" (
  spare: Small,
  takers: List<(Light, Small, Small)>,
) {
  weights = takers.map(t => Amount(t.0))
  floors = takers.map(t => Amount(if t.0 == 0 { 0 } else { min(t.1, t.2) }))
  limits = takers.map(t => Amount(max(t.1, t.2)))
  total = floors.sum() + spare
  exact = parts_at_one_rate(total, weights, floors, limits)
  parts = split_between(total, weights, floors, limits)
  expect (F64(parts.sum()) - exact.sum()).abs() < 0.001
  for at, part in parts { expect (F64(part) - exact[at]).abs() < 0.999_999 }
}
