import time

fn hour(n: Int) -> Moment { Moment.epoch() + 1h * n }

fn first_day() -> Day {
  Day { date: time.date(hour(0)), start: hour(0), end: hour(24) }
}

fn History.estimate(self, confirmed: Cents, through: Int, now: Int) -> Amount {
  @unreported(first_day(), confirmed, hour(through), hour(now))
}

test "what's left of the cap is spread over the rest of the day" {
  history = History.new(hour(0), 2400)
  expect history.estimate(confirmed: 0, through: -5, now: 6) == 600
  expect history.estimate(confirmed: 1200, through: 12, now: 15) == 300
  expect history.estimate(confirmed: 0, through: 12, now: 15) == 600
  expect history.estimate(confirmed: 500, through: 12, now: 90) == 1900
}

test "nothing is estimated once the cap is reached, or outside the unreported time" {
  history = History.new(hour(0), 2400)
  expect history.estimate(confirmed: 2500, through: 12, now: 15) == 0
  expect history.estimate(confirmed: 0, through: 24, now: 30) == 0
  expect history.estimate(confirmed: 0, through: 15, now: 12) == 0
  expect history.estimate(confirmed: 0, through: -9, now: -1) == 0
}

test "a pause counts from when it's seen, and a resume from when the pause was last seen" {
  var history = History.new(hour(0), 2400)
  history.update(hour(2), 0)
  history.update(hour(5), 0)
  history.update(hour(8), 2400)

  // From 5 o'clock, the platform has 19 hours in which to spend the other 22.00.
  expect history.estimate(confirmed: 0, through: 0, now: 10) == 200 + (2200 * 5).ceil_div(19)
}

test "once a day is over, it may have spent any cap that it had for an hour" {
  var history = History.new(hour(0), 2400)
  history.update(hour(2), 0)
  expect history.estimate(confirmed: 0, through: 0, now: 23) == 200
  expect history.estimate(confirmed: 0, through: 0, now: 24) == 2400
}

test "that hour counts even if the cap changed during it, or it came in pieces" {
  var history = History.new(hour(0), 2500)
  history.update(hour(0) + 30m, 2400)
  history.update(hour(1), 0)
  expect history.estimate(confirmed: 0, through: 0, now: 24) == 2400

  history = History.new(hour(0), 2400)
  history.update(hour(0) + 30m, 0)
  history.update(hour(5), 0)
  history.update(hour(5) + 1m, 2400)
  history.update(hour(5) + 30m, 0)
  expect history.estimate(confirmed: 0, through: 0, now: 24) == 2400
}

test "the most that today may have cost is a whole cap for each unreported hour, even in pieces" {
  var history = History.new(hour(0), 2400)
  history.update(hour(0) + 30m, 0)
  expect history.most_spent(first_day(), 0, hour(0), now: hour(5)) == 1200

  history.update(hour(5), 0)
  history.update(hour(5) + 1m, 2400)
  history.update(hour(5) + 30m, 0)
  expect history.most_spent(first_day(), 0, hour(0), now: hour(9)) == 2400
  expect history.most_spent(first_day(), 700, hour(1), now: hour(9)) == 1900
  expect history.most_spent(first_day(), 750, hour(6), now: hour(9)) == 750
}

test "yesterday's cap hardly counts if it's cut just after midnight" {
  var history = History.new(hour(0), 36_000)
  history.update(hour(0) + 1s, 0)
  expect history.estimate(confirmed: 0, through: 0, now: 30) == 10
}

test "a change that the clock put in the future is forgotten when the clock is set back" {
  var history = History.new(hour(0), 0)
  history.update(hour(900), 0)
  history.update(hour(901), 2400)
  history.update(hour(1), 2400)
  expect history.estimate(confirmed: 0, through: 1, now: 2) > 0
}

test "setting the clock back just after a pause doesn't lose the hours before it" {
  var history = History.new(hour(0), 2400)
  history.update(hour(10) + 1s, 0)
  history.update(hour(10), 0)
  expect history.estimate(confirmed: 0, through: 0, now: 12) == 1000
}

type HourOfDay = Int where 0 <= it <= 23
type SmallCap = Int where 0 <= it <= 5000

test "matches an hour-by-hour model" (
  caps: [SmallCap; 25],
  confirmed: SmallCap,
  through: HourOfDay,
) {
  var history = History.new(hour(0), caps[0])
  for n in 1..=24 { history.update(hour(n), caps[n]) }
  history.forget_before(hour(through))

  // Where the cap stays the same, the code rounds up once and this does so each hour.
  var total = 0, highest = 0
  for n in through..24 {
    cap = max(caps[n], caps[n + 1])
    highest = max(highest, cap)
    total += max(cap - confirmed - total, 0).ceil_div(24 - n)
    if n < 23 {
      expect 0 <= total - history.estimate(confirmed, through, now: n + 1) <= n - through
    }
  }

  expect history.estimate(confirmed, through, now: 24) == max(highest - confirmed, 0)
}
