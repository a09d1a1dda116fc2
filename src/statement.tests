import time
import ./account { Report, ReportedDay }

fn march_first(hour: Int) -> Moment {
  (time.parse("2027-03-01T00:00:00Z") else panic("that's a time")) + 1h * hour
}

fn reported_account(calendar: Calendar, state: State, cents: money.Cents) -> Account {
  var known = Account.new(march_first(0), state)
  days: List<ReportedDay> = [ReportedDay { date: calendar.today.date, cents, revision: 1 }]
  known.record(calendar, Report { reported_through: march_first(12), days })
  known
}

test "it shows confirmed, estimated and remaining money for each campaign" {
  calendar = Calendar.at(march_first(18), Zone.new_utc())
  spring = reported_account(calendar, State { status: :running, cap: 10_000 }, 4000)
  retired = reported_account(calendar, State { status: :paused_by_person, cap: 0 }, 1234)
  entries = [
    Entry { name: "spring", share: 2, account: spring },
    Entry { name: "retired", share: 0, account: retired },
    Entry { name: "new", share: 1, account: none },
  ]
  expect Statement.new(calendar, 400_000, entries).format(Zone.new_utc()) == """
    Statement for March 2027, as of Mar 1 18:00 UTC
    Campaign    Budget  Confirmed  Estimated  Remaining  Daily cap  Reported     Status
    spring    2,666.66      40.00      30.00   2,596.66     100.00  Mar 1 12:00  running
    retired       0.00      12.34       0.00     -12.34       0.00  Mar 1 12:00  paused by a person
    new       1,333.34       0.00       0.00   1,333.34          -  never        not reached yet
    Total     4,000.00      52.34      30.00   3,917.66

    """
}
