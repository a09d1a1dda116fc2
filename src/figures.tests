fn march(day: Int) -> Date { Date.of(2027, 3, day) else panic("March has that day") }

fn all_of_march() -> List<Date> { march(1).through(march(31)) }

test "a revised figure replaces the earlier one, upward or downward" {
  var figures = Figures.new()
  figures.record(march(1), Figure { cents: 500, revision: 1 })
  figures.record(march(2), Figure { cents: 70, revision: 1 })
  figures.record(march(1), Figure { cents: 800, revision: 2 })
  expect figures.total(all_of_march()) == 870

  figures.record(march(1), Figure { cents: 300, revision: 3 })
  expect figures.total(all_of_march()) == 370
}

test "an old revision that comes late is ignored, and the later arrival wins a tie" {
  var figures = Figures.new()
  figures.record(march(1), Figure { cents: 800, revision: 2 })
  figures.record(march(1), Figure { cents: 500, revision: 1 })
  expect figures.on(march(1)) == 800

  figures.record(march(1), Figure { cents: 600, revision: 2 })
  expect figures.on(march(1)) == 600
}

test "a new month forgets the old one's figures" {
  var figures = Figures.new()
  last_of_february = Date.of(2027, 2, 28) else panic("that's a date")
  figures.record(last_of_february, Figure { cents: 800, revision: 1 })
  figures.record(march(1), Figure { cents: 5, revision: 1 })
  figures.forget_before(march(1).year_month())
  expect figures.on(last_of_february) == 0 and figures.on(march(1)) == 5
}

// There are few days and revisions, so that they often repeat.
type Few = Int where 1 <= it <= 3

test "the total is that of each day's newest figure" (arrivals: List<(Few, Few, Cents)>) {
  var figures = Figures.new()
  for (day, revision, cents) in arrivals { figures.record(march(day), Figure { cents, revision }) }

  var expected = 0
  for day in 1..=3 {
    by_revision = arrivals.filter(arrival => arrival.0 == day).sorted_by(arrival => arrival.1)
    if by_revision.last() is some(newest) { expected += newest.2 }
  }

  expect figures.total(all_of_march()) == expected
}
