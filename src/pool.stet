// Divides a pooled budget among the campaigns that can spend it. A campaign that has never been
// reached isn't in the pool, and nor is its share of the budget.
import ./calendar { Curve }
import ./money { Amount }
import ./statement { Budgets, Line, Statement }

fn is_in_pool(line: Line) -> Bool { line.state is not none }

// A campaign that's paused for a refused cap has spent its part, so it doesn't sit out.
pub fn sits_out(line: Line) -> Bool {
  claim result
    == (line.state is some(state)
      and (state.status is :paused_by_person
        or (state.status is :paused_by_pacer and line.pause_reason is not :cap_refused)))

  match line.state?.status {
    some(:paused_by_person) => true
    some(:paused_by_pacer) => line.pause_reason is :page_broken
    some(:running) | none => false
  }
}

fn weight_of(line: Line) -> Amount {
  claim result == if line.state is none or sits_out(line) { 0 } else { line.share }

  if is_in_pool(line) and not sits_out(line) { line.share } else { 0 }
}

// With or without pooling, a minimum only applies to a campaign that would have a part of a pool.
pub fn minimum_of(line: Line) -> Amount {
  claim result
    == if line.state is none or sits_out(line) or line.share == 0 { 0 } else { line.minimum }

  if weight_of(line) > 0 { line.minimum } else { 0 }
}

spec fn unspent(lines: [Line]) -> Int {
  lines.sum(line => if line.state is none {
    0
  } else {
    line.allowance - line.spending.confirmed - line.spending.estimated
  })
}

// This is negative if the pool is overspent.
fn left_in_pool(lines: [Line]) -> Int {
  claim result == unspent(lines)

  lines.sum(line => if is_in_pool(line) { line.remaining() } else { 0 })
}

fn left_this_morning(lines: [Line]) -> Amount {
  claim result == max(
    lines.sum(line => if line.state is none {
      0
    } else {
      line.allowance - (line.spending.confirmed + line.spending.estimated - line.spending.today)
    }),
    0,
  )

  max(
    lines.sum(line => if is_in_pool(line) { line.remaining() + line.spending.today } else { 0 }),
    0,
  )
}

// What the others spend can't be taken back, so a campaign that sits out is supposed to have spent
// fast, until its reports say otherwise.
fn withheld_for(line: Line) -> Amount {
  if sits_out(line) { max(line.spending.today, line.most_today) } else { 0 }
}

// Supposes that each campaign has spent only what the statement says, so that no more is withheld.
pub fn as_stated(statement: Statement) -> Statement {
  claim result == Statement { ..statement, lines: result.lines }
  claim result.lines.size == statement.lines.size
  claim every at, line in result.lines { line == Line { ..statement.lines[at], most_today: 0 } }

  Statement { ..statement, lines: statement.lines.map(line => Line { ..line, most_today: 0 }) }
}

// Today's money, less what those sitting out may have spent of it.
pub fn money_to_divide(statement: Statement, curve: Curve) -> Amount {
  claim result == max(
    curve.part_for(statement.calendar.today.date, left_this_morning(statement.lines))
      - statement.lines.sum(line => if sits_out(line) {
        max(line.spending.today, line.most_today)
      } else {
        0
      }),
    0,
  )

  lines = statement.lines
  todays_money = curve.part_for(statement.calendar.today.date, left_this_morning(lines))
  max(todays_money - lines.sum(withheld_for), 0)
}

// Returns what each campaign is due of today's money. One that's stuck is counted like any other,
// so nobody else gets its money. Minimums that total more than there is are scaled down.
pub fn due_today(statement: Statement, curve: Curve) -> List<Amount> {
  claim result.size == statement.lines.size and result.sum() <= money_to_divide(statement, curve)
  claim every at, line in statement.lines { weight_of(line) > 0 or result[at] == 0 }

  claim if statement.lines.sum(minimum_of) <= money_to_divide(statement, curve) {
    every at, line in statement.lines { result[at] >= minimum_of(line) }
  }

  // With no minimums, it's just divided by the shares, within the ceilings.
  spec all = money_to_divide(statement, curve)
  spec ceilings = statement.lines.map(line => Amount(line.ceiling else all))
  claim if statement.lines.all(line => line.minimum == 0) {
    if money.split_within(all, statement.lines.map(weight_of), ceilings) returns plain {
      result == plain
    }
  }

  // No money is stranded while a campaign could take more.
  claim result.sum() == money_to_divide(statement, curve)
    or every at, line in statement.lines { weight_of(line) == 0 or line.ceiling == result[at] }

  amount = money_to_divide(statement, curve)
  floors = money.fit(statement.lines.map(minimum_of), amount)
  limits: List<Amount> = statement.lines.map(line => line.ceiling else amount)
  prove if statement.lines.all(line => line.minimum == 0) { floors.sum() == 0 }
  prove limits == ceilings
  money.split_between(amount, statement.lines.map(weight_of), floors, limits)
}

// What a campaign can still spend this month, or none if it has no ceiling.
fn month_limit(line: Line, spending_days: Size) -> Amount? {
  line.ceiling.map(ceiling => Amount(max(ceiling * spending_days - line.spending.today, 0)))
}

// Divides the pool's money left. Each campaign in the pool gets a budget of what it has spent and
// its part of that. What nobody can take is unassigned, and so is an overspend.
pub fn budgets(statement: Statement, curve: Curve) -> Budgets {
  claim result.is_from(statement)

  // A campaign is never shown as overspent, nor as having money while it sits out.
  claim every at, line in statement.lines {
    remaining = result.lines[at].allowance - line.spending.confirmed - line.spending.estimated
    if line.state is none {
      result.lines[at] == line
    } else if weight_of(line) == 0 {
      remaining == 0
    } else {
      remaining >= 0
    }
  }

  left = left_in_pool(statement.lines)
  amount = max(left, 0)
  days = curve.spending_days_from(statement.calendar.today.date)
  limits: List<Amount> = statement.lines.map(line => month_limit(line, days) else amount)
  parts = money.split_within(amount, statement.lines.map(weight_of), limits)

  var lines = List<Line>()
  for at, line in statement.lines {
    invariant lines.sum(done => done.allowance) + unspent(statement.lines[..at])
      == statement.lines[..at].sum(done => done.allowance) + parts[..at].sum()

    allowance = if is_in_pool(line) { line.spending.total() + parts[at] } else { line.allowance }
    lines.push(Line { ..line, allowance })
  }

  Budgets { lines, unassigned: left - parts.sum() }
}
