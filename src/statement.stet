// Where the month's budget stands, campaign by campaign.
import unicode
import zone { Zone }
import ./account { Account, Reason, Spending, State }
import ./calendar { Calendar, Curve }
import ./config { Campaign }
import ./money { Amount, Cents }
import ./pool

pub data Line {
  name: Text = "",
  share: Amount = 0,
  allowance: Amount,       // What its share of the budget comes to.
  minimum: Cents = 0,      // Its lowest daily cap, where `pool.minimum_of` says that it applies.
  ceiling: Cents? = none,  // The highest daily cap that it may have.
  spending: Spending = Spending {},
  most_today: Cents = 0,  // What today has cost, if its unreported time was spent fast.
  state: State? = none,
  pause_reason: Reason = :page_broken,
  reported_through: Moment? = none,
  unconfirmed_cap: Cents = 0,     // It was asked for, and may have been set.
  has_todays_cap: Bool = false,   // Today's has been put in place, so it isn't an earlier day's.
  has_unmet_raise: Bool = false,  // Today's latest raise hasn't been taken.
  is_stuck: Bool = false,         // Its cap can't be changed at the moment.
}

// This is negative if the campaign has overspent.
pub fn Line.remaining(self) -> Int {
  claim @spending.confirmed + @spending.estimated + result == @allowance

  @allowance - @spending.total()
}

// The line has what this account says, and nothing if there's no account.
pub spec fn Line.is_from(self, account: read Account?, calendar: Calendar) -> Bool {
  known =
    account else return @spending == Spending {} and @state is none and @reported_through is none
  @spending == known.spending(calendar)
    and @most_today == known.most_today(calendar)
    and @state == known.state
    and @pause_reason == known.pause_reason
    and @reported_through == known.reported_through
    and @unconfirmed_cap == known.unconfirmed_cap
    and @has_unmet_raise == (known.unmet_raise?.date == calendar.today.date)
    and @has_todays_cap == (known.settled_on == calendar.today.date)
}

pub data Statement { calendar: Calendar, lines: List<Line>, is_pooled: Bool = false }

// `accounts` are found by `Campaign.key`. A campaign has none until its platform has answered.
pub fn Statement.new(
  calendar: Calendar,
  budget: Amount,
  campaigns: [Campaign],
  accounts: Map<Text, Account>,
  is_pooled: Bool = false,
) -> Statement {
  require campaigns.sum(campaign => campaign.share) > 0
  claim result.calendar == calendar and result.lines.size == campaigns.size
  claim every at, line in result.lines {
    line.name == campaigns[at].name and line.is_from(accounts.get(campaigns[at].key()), calendar)
  }

  claim result.is_pooled == is_pooled and every at, line in result.lines {
    line.share == campaigns[at].share
      and line.minimum == campaigns[at].minimum
      and line.ceiling == campaigns[at].ceiling
  }

  // Each allowance is within a cent of its share, and no cent of the budget is lost.
  spec shares = campaigns.sum(campaign => campaign.share)
  claim every at, line in result.lines {
    (line.allowance * shares - budget * campaigns[at].share).abs() < shares
  }

  claim result.lines.sum(line => line.allowance) == budget

  allowances = money.split(budget, campaigns.map(campaign => campaign.share))
  var lines = List<Line>()
  for at, campaign in campaigns {
    var line = Line {
      name: campaign.name,
      share: campaign.share,
      allowance: allowances[at],
      minimum: campaign.minimum,
      ceiling: campaign.ceiling,
    }

    if accounts.get(campaign.key()) is some(known) {
      line.spending = known.spending(calendar)
      line.most_today = known.most_today(calendar)
      line.state = known.state
      line.pause_reason = known.pause_reason
      line.reported_through = known.reported_through
      line.unconfirmed_cap = known.unconfirmed_cap
      line.has_unmet_raise = known.unmet_raise?.date == calendar.today.date
      line.has_todays_cap = known.settled_on == calendar.today.date
    }

    lines.push(line)
  }

  Statement { calendar, lines, is_pooled }
}

pub fn Statement.total(self) -> Line {
  claim result.allowance == @lines.sum(line => line.allowance)
  claim result.spending.confirmed == @lines.sum(line => line.spending.confirmed)
  claim result.spending.estimated == @lines.sum(line => line.spending.estimated)

  Line {
    name: "Total",
    allowance: @lines.sum(line => line.allowance),
    spending: Spending {
      confirmed: @lines.sum(line => line.spending.confirmed),
      estimated: @lines.sum(line => line.spending.estimated),
      today: @lines.sum(line => line.spending.today),
    },
  }
}

// The lines as they're printed, and the part of the budget that's on none of them.
pub data Budgets { lines: List<Line>, unassigned: Int = 0 }

// Only the lines' budgets differ from the statement's, and no cent of the whole is made or lost.
pub spec fn Budgets.is_from(self, statement: Statement) -> Bool {
  @lines.size == statement.lines.size
    and @lines.sum(line => line.allowance) + @unassigned
      == statement.lines.sum(line => line.allowance)
    and every at, line in @lines {
      line == Line { ..statement.lines[at], allowance: line.allowance }
    }
}

fn Statement.budgets(self, curve: Curve) -> Budgets {
  claim result.is_from(self)
  claim @is_pooled or (result.lines == @lines and result.unassigned == 0)

  if @is_pooled { pool.budgets(self, curve) } else { Budgets { lines: @lines } }
}

fn unassigned_cells(cents: Int) -> List<Text> {
  amounts: [Int] = [cents, 0, 0, cents]
  ["Unassigned"] + amounts.map(money.format)
}

fn Line.money_cells(self) -> List<Text> {
  claim result.size == 5 and result[0] == @name and result[1] == money.format(@allowance)
  claim result[2] == money.format(@spending.confirmed)
    and result[3] == money.format(@spending.estimated)
  claim result[4] == money.format(@remaining())

  amounts: [Int] = [@allowance, @spending.confirmed, @spending.estimated, @remaining()]
  [copy @name] + amounts.map(money.format)
}

fn Line.platform_cells(self, time_zone: Zone) -> List<Text> {
  state = @state else return ["-", "never", "not reached yet"]
  reported = @reported_through.map(through => time_zone.format("%b %-d %H:%M", through))
  [money.format(state.cap), reported else "never", account.label(state.status, @pause_reason)]
}

pub fn Statement.format(self, time_zone: Zone, curve: Curve) -> Text {
  var rows: List<List<Text>> = [
    [
      "Campaign", "Budget", "Confirmed", "Estimated", "Remaining", "Daily cap", "Reported",
      "Status",
    ],
  ]
  Budgets { lines, unassigned } = @budgets(curve)
  for line in lines {
    rows.push(line.money_cells() + line.platform_cells(time_zone))
  }

  if unassigned != 0 { rows.push(unassigned_cells(unassigned)) }
  rows.push(@total().money_cells())

  title = time_zone.format("Statement for %B %Y, as of %b %-d %H:%M %Z", @calendar.now)
  "{title}\n{unicode.format_table(rows, [:left, :right, :right, :right, :right, :right])}"
}
