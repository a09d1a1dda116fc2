import time
import ./account { Report, ReportedDay }
import ./calendar { Weight, flat_curve }
import ./config { Page }

fn march_first(hour: Int) -> Moment {
  (time.parse("2027-03-01T00:00:00Z") else panic("that's a time")) + 1h * hour
}

fn reported_account(calendar: Calendar, state: State, cents: money.Cents) -> Account {
  var known = Account.new(march_first(0), state)
  days: List<ReportedDay> = [ReportedDay { date: calendar.today.date, cents, revision: 1 }]
  known.record(calendar, Report { reported_through: march_first(12), days })
  known
}

fn listed(name: Str, share: Weight, ceiling: Cents? = none) -> Campaign {
  page = Page { url: "https://site.example/", must_contain: "" }
  Campaign { name, platform: "ads", id: name, share, minimum: 0, ceiling, page }
}

test "it shows confirmed, estimated and remaining money for each campaign" {
  calendar = Calendar.at(march_first(18), Zone.new_utc())
  spring = reported_account(calendar, State { status: :running, cap: 10_000 }, 4000)
  retired = reported_account(calendar, State { status: :paused_by_person, cap: 0 }, 1234)
  accounts: Map<Text, Account> = Map.of_pairs([("ads/spring", spring), ("ads/retired", retired)])
  campaigns = [listed("spring", share: 2), listed("retired", share: 0), listed("new", share: 1)]
  statement = Statement.new(calendar, 400_000, campaigns, accounts)
  expect statement.format(Zone.new_utc(), flat_curve) == """
    Statement for March 2027, as of Mar 1 18:00 UTC
    Campaign    Budget  Confirmed  Estimated  Remaining  Daily cap  Reported     Status
    spring    2,666.66      40.00      30.00   2,596.66     100.00  Mar 1 12:00  running
    retired       0.00      12.34       0.00     -12.34       0.00  Mar 1 12:00  paused by a person
    new       1,333.34       0.00       0.00   1,333.34          -  never        not reached yet
    Total     4,000.00      52.34      30.00   3,917.66

    """
}

// Spring has a ceiling of 100.00, and March has 27 days that aren't Sundays.
fn pooled_statement(retired_spent: money.Cents) -> Text {
  calendar = Calendar.at(march_first(18), Zone.new_utc())
  spring = reported_account(calendar, State { status: :running, cap: 10_000 }, 4000)
  retired = reported_account(calendar, State { status: :paused_by_person, cap: 0 }, retired_spent)
  accounts: Map<Text, Account> = Map.of_pairs([("ads/spring", spring), ("ads/retired", retired)])
  campaigns = [
    listed("spring", share: 2, ceiling: 10_000),
    listed("retired", share: 1),
    listed("new", share: 1, ceiling: 1),
  ]
  statement = Statement.new(calendar, 400_000, campaigns, accounts, is_pooled: true)
  statement.format(Zone.new_utc(), Curve { ..flat_curve, sun: 0 })
}

test "pooled money that nobody can take is unassigned" {
  expect pooled_statement(retired_spent: 1234) == """
    Statement for March 2027, as of Mar 1 18:00 UTC
    Campaign      Budget  Confirmed  Estimated  Remaining  Daily cap  Reported     Status
    spring      2,700.00      40.00      30.00   2,630.00     100.00  Mar 1 12:00  running
    retired        12.34      12.34       0.00       0.00       0.00  Mar 1 12:00  paused by a person
    new         1,000.00       0.00       0.00   1,000.00          -  never        not reached yet
    Unassigned    287.66       0.00       0.00     287.66
    Total       4,000.00      52.34      30.00   3,917.66

    """
}

test "an overspend of the pool is unassigned, and takes nothing from a campaign outside it" {
  expect pooled_statement(retired_spent: 300_000) == """
    Statement for March 2027, as of Mar 1 18:00 UTC
    Campaign      Budget  Confirmed  Estimated  Remaining  Daily cap  Reported     Status
    spring         70.00      40.00      30.00       0.00     100.00  Mar 1 12:00  running
    retired     3,000.00   3,000.00       0.00       0.00       0.00  Mar 1 12:00  paused by a person
    new         1,000.00       0.00       0.00   1,000.00          -  never        not reached yet
    Unassigned    -70.00       0.00       0.00     -70.00
    Total       4,000.00   3,040.00      30.00     930.00

    """
}
