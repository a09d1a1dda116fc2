import zone { Zone }

// Takes a time in 2027, such as "03-02T12:00".
fn moment(text: Str) -> Moment { time.parse("2027-{text}:00Z") else panic("that's a time") }

fn at(text: Str) -> Calendar { Calendar.at(moment(text), Zone.new_utc()) }

// Makes a report from the cents and the revision of each day, starting with March 1.
fn report(through: Str, figures: [(Cents, Int)]) -> Report {
  var days = List<ReportedDay>()
  for index, (cents, revision) in figures {
    date = Date.of(2027, 3, index + 1) else panic("March has that day")
    days.push(ReportedDay { date, cents, revision })
  }

  Report { reported_through: moment(through), days }
}

fn running_account() -> Account {
  Account.new(moment("03-01T00:00"), State { status: :running, cap: 2400 })
}

test "a report takes the place of the estimate for the time that it covers" {
  var account = running_account()
  now = at("03-02T06:00")
  expect account.spending(now) == Spending { confirmed: 0, estimated: 3000, today: 600 }

  account.record(now, report("03-01T12:00", [(1000, 1)]))
  expect account.spending(now) == Spending { confirmed: 1000, estimated: 2000, today: 600 }

  account.record(now, report("03-02T06:00", [(2100, 2), (450, 1)]))
  expect account.spending(now) == Spending { confirmed: 2550, estimated: 0, today: 450 }
}

test "a repeated or stale report changes nothing" {
  var account = running_account()
  now = at("03-02T06:00")
  for _ in 0..2 { account.record(now, report("03-02T00:00", [(2100, 2)])) }
  account.record(now, report("03-01T12:00", [(1000, 1)]))
  expect account.spending(now) == Spending { confirmed: 2100, estimated: 600, today: 600 }
}

test "a report that's dated in the future doesn't stop later estimates" {
  var account = running_account()
  account.record(at("03-01T12:00"), report("12-31T00:00", [(1200, 1)]))
  expect account.spending(at("03-01T18:00")).estimated == 600
}

test "a campaign that's first seen paused may have been running until then" {
  var account = Account.new(moment("03-01T12:00"), State { status: :paused_by_person, cap: 2400 })
  account.record(at("03-01T12:00"), report("03-01T00:00", []))
  expect account.spending(at("03-01T18:00")) == Spending { estimated: 1200, today: 1200 }
  expect account.spending(at("03-05T00:00")) == Spending { estimated: 2400 }
}

test "last month's spending doesn't count in this one" {
  var account = running_account()
  account.record(at("03-31T20:00"), report("03-31T12:00", [(2100, 1)]))
  expect account.spending(at("04-01T01:00")) == Spending { estimated: 100, today: 100 }
}

test "a clock that jumps to next month and back doesn't lose this month's figures" {
  var account = running_account()
  account.record(at("03-02T06:00"), report("03-02T00:00", [(2100, 1)]))
  account.record(at("04-02T06:00"), report("03-02T00:00", []))
  expect account.spending(at("03-02T06:00"))
    == Spending { confirmed: 2100, estimated: 600, today: 600 }
}

test "a month's figures are dropped once the platform has reported beyond it" {
  var account = running_account()
  account.record(at("03-31T20:00"), report("03-31T12:00", [(2100, 1)]))
  account.record(at("04-01T06:00"), report("04-01T03:00", []))
  expect account.figures == Figures.new()
}
