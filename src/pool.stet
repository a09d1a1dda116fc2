// Divides a pooled budget among the campaigns that can spend it. A campaign that has never been
// reached isn't in the pool, and nor is its share of the budget.
import ./calendar { Curve }
import ./money { Amount }
import ./statement { Budgets, Line, Statement }

fn is_in_pool(line: Line) -> Bool { line.state is not none }

// A campaign that's paused for a refused cap has spent its part, so it doesn't sit out.
fn sits_out(line: Line) -> Bool {
  match line.state?.status {
    some(:paused_by_person) => true
    some(:paused_by_pacer) => line.pause_reason is :page_broken
    some(:running) | none => false
  }
}

fn weight_of(line: Line) -> Amount {
  if is_in_pool(line) and not sits_out(line) { line.share } else { 0 }
}

// This is negative if the pool is overspent.
fn left_in_pool(lines: [Line]) -> Int {
  lines.sum(line => if is_in_pool(line) { line.remaining() } else { 0 })
}

// Today's money, less what those sitting out have spent of it.
fn money_to_divide(statement: Statement, curve: Curve) -> Amount {
  lines = statement.lines
  this_morning = left_in_pool(lines) + lines.sum(line => line.spending.today)
  todays_money = curve.part_for(statement.calendar.today.date, max(this_morning, 0))
  max(todays_money - lines.sum(line => if sits_out(line) { line.spending.today } else { 0 }), 0)
}

// Returns each campaign's part of today's money. One that's stuck has a part like any other, which
// nobody else gets.
pub fn todays_parts(statement: Statement, curve: Curve) -> List<Amount> {
  amount = money_to_divide(statement, curve)
  limits: List<Amount> = statement.lines.map(line => line.ceiling else amount)
  money.split_within(amount, statement.lines.map(weight_of), limits)
}

// What a campaign can still spend this month, or none if it has no ceiling.
fn month_limit(line: Line, spending_days: Size) -> Amount? {
  line.ceiling.map(ceiling => Amount(max(ceiling * spending_days - line.spending.today, 0)))
}

// Divides the pool's money left. Each campaign in the pool gets a budget of what it has spent and
// its part of that. What nobody can take is unassigned, and so is an overspend.
pub fn budgets(statement: Statement, curve: Curve) -> Budgets {
  left = left_in_pool(statement.lines)
  amount = max(left, 0)
  days = curve.spending_days_from(statement.calendar.today.date)
  limits: List<Amount> = statement.lines.map(line => month_limit(line, days) else amount)
  parts = money.split_within(amount, statement.lines.map(weight_of), limits)

  var lines = List<Line>()
  for at, line in statement.lines {
    allowance = if is_in_pool(line) { line.spending.total() + parts[at] } else { line.allowance }
    lines.push(Line { ..line, allowance })
  }

  Budgets { lines, unassigned: left - parts.sum() }
}
