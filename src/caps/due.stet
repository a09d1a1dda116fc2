// The cap that each campaign is due today. That's the one it gets, if a round replaces all the caps
// and has room for them.
import ../calendar { Curve }
import ../money { Amount }
import ../pool
import ../statement { Line, Statement }
import ./room
import ./standing { standing_cap }
import ./terms { can_afford_minimums, is_within, may_have_minimum, money_left, room_for_new_caps }

// No cap is above its ceiling. And until a campaign has had a report, nothing says how much of its
// money is gone, so its cap may be cut, but not raised.
fn allowed_cap(line: Line, amount: Amount) -> Amount {
  cap = min(amount, line.ceiling else amount)
  if line.reported_through is none { min(cap, standing_cap(line)) } else { cap }
}

// Spreads the money that each campaign had left this morning over the curve, and returns today's.
// What one campaign has overspent is taken from the others.
pub fn due_by_curve(statement: Statement, curve: Curve) -> List<Amount> {
  claim result.size == statement.lines.size
  claim result.sum() <= max(statement.lines.sum(line => line.remaining() + line.spending.today), 0)

  this_morning = statement.lines.map(line => line.remaining() + line.spending.today)
  own = this_morning.map(left => Amount(max(left, 0)))
  affordable = money.fit(own, max(this_morning.sum(), 0))
  by_curve = affordable.map(amount => curve.part_for(statement.calendar.today.date, amount))
  prove every at, cents in by_curve { cents <= affordable[at] }
  prove by_curve.sum() <= affordable.sum()
  prove this_morning.sum() == statement.lines.sum(line => line.remaining() + line.spending.today)
  by_curve
}

// What's due by the curve is raised to its campaign's minimum, unless the day has no weight. The
// others only make room if the caps would total more than was left this morning.
fn due_without_pooling(statement: Statement, curve: Curve) -> List<Amount> {
  claim if can_afford_minimums(statement, curve) {
    every at, line in statement.lines {
      if may_have_minimum(line) { result[at] >= pool.minimum_of(line) }
    }
  }

  // With no minimums, each campaign just has what's due by the curve.
  claim if statement.lines.all(line => line.minimum == 0) {
    every at, line in statement.lines {
      result[at] == allowed_cap(line, due_by_curve(statement, curve)[at])
    }
  }

  is_spending_day = curve.is_spending_day(statement.calendar.today.date)
  by_curve = due_by_curve(statement, curve)
  raised = List.filled_by(by_curve.size, at => {
    line = statement.lines[at]
    allowed_cap(
      line,
      if is_spending_day { max(by_curve[at], pool.minimum_of(line)) } else { by_curve[at] },
    )
  })

  this_morning = statement.lines.sum(line => line.remaining() + line.spending.today)
  prove if statement.lines.all(line => line.minimum == 0) { raised.sum() <= by_curve.sum() }
  prove by_curve.sum() <= max(this_morning, 0)
  prove money_left(statement.lines) <= max(this_morning, 0)
  prove room_for_new_caps(statement.lines) <= money_left(statement.lines)
  room.scale_to(max(this_morning, 0), statement.lines, raised)
}

// Returns a cap for each line, even one that's stuck.
pub fn due_caps(statement: Statement, curve: Curve) -> List<Amount> {
  claim result.size == statement.lines.size
  claim every at, line in statement.lines { is_within(result[at], line.ceiling) }
  claim if statement.is_pooled { result.sum() <= pool.money_to_divide(statement, curve) }
  claim if can_afford_minimums(statement, curve) {
    every at, line in statement.lines {
      if may_have_minimum(line) { result[at] >= pool.minimum_of(line) }
    }
  }

  claim curve.is_spending_day(statement.calendar.today.date) or every cap in result { cap == 0 }
  claim every at, line in statement.lines {
    if line.share == 0 or pool.sits_out(line) {
      result[at] <= if statement.is_pooled { 0 } else { due_by_curve(statement, curve)[at] }
    }
  }

  claim every at, line in statement.lines {
    if line.reported_through is none { result[at] <= standing_cap(line) }
  }

  if not statement.is_pooled { return due_without_pooling(statement, curve) }
  from_pool = pool.due_today(statement, curve)
  List.filled_by(from_pool.size, at => allowed_cap(statement.lines[at], from_pool[at]))
}
