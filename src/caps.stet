// Decides today's daily caps from a statement.
import ./calendar { Curve }
import ./money { Amount }
import ./statement { Line, Statement }

// The estimated money left, in SPEC.md's words.
pub spec fn money_left(lines: [Line]) -> Int {
  spent = lines.sum(line => line.spending.confirmed) + lines.sum(line => line.spending.estimated)
  max(lines.sum(line => line.allowance) - spent, 0)
}

// What a campaign can still spend today under the cap that it has. A paused one may be resumed.
spec fn can_still_spend(line: Line) -> Int {
  if line.state is some(state) { max(state.cap - line.spending.today, 0) } else { 0 }
}

fn standing_cap(line: Line) -> Amount { line.state?.cap else 0 }

fn unspent_cap(line: Line) -> Amount {
  claim result == can_still_spend(line)

  max(standing_cap(line) - line.spending.today, 0)
}

// Returns each campaign's part, by the curve, of the money that it had left this morning. What one
// campaign has overspent is taken from the others.
fn targets(statement: Statement, curve: Curve) -> List<Amount> {
  claim result.size == statement.lines.size

  this_morning = statement.lines.map(line => line.remaining() + line.spending.today)
  own = this_morning.map(left => Amount(max(left, 0)))
  affordable = money.fit(own, max(this_morning.sum(), 0))
  affordable.map(amount => curve.part_for(statement.calendar.today.date, amount))
}

// Returns a new cap for each line, or none if the standing caps should stay. A line that `is_stuck`
// keeps its cap, and its place in the result is 0.
pub fn assign(statement: Statement, curve: Curve) -> List<Amount>? {
  spec lines = statement.lines
  claim if result is some(caps) { caps.size == lines.size and caps.sum() <= money_left(lines) }

  // The new caps don't hand out money that a stuck campaign may spend too.
  spec at_risk = lines.sum(line => if line.is_stuck { can_still_spend(line) } else { 0 })
  claim if result is some(caps) { caps.sum() <= max(money_left(lines) - at_risk, 0) }

  // Caps only stay as they are if spending up to them keeps within the budget.
  claim if result is none {
    lines.sum(line => if line.is_stuck { 0 } else { can_still_spend(line) })
      <= max(money_left(lines) - at_risk, 0)
  }

  reserved = statement.lines.sum(line => if line.is_stuck { unspent_cap(line) } else { 0 })
  room = max(statement.total().remaining() - reserved, 0)
  var wanted = targets(statement, curve)
  for at, line in statement.lines {
    if line.is_stuck { wanted[at] = 0 }
  }

  caps = money.fit(wanted, room)
  if should_stay(statement.lines, wanted, room) { none } else { caps }
}

// A cap covers the whole day, but a new one has to fit in what's left now. So on the month's last
// day, assigning caps again and again would cut them further each time. They stay instead, as long
// as they're affordable, none is above its target, and new ones would total no more.
fn should_stay(lines: [Line], wanted: [Amount], room: Amount) -> Bool {
  require wanted.size == lines.size
  claim if result {
    lines.sum(line => if line.is_stuck { 0 } else { can_still_spend(line) }) <= room
  }

  unspent = lines.sum(line => if line.is_stuck { 0 } else { unspent_cap(line) })
  standing = lines.map(line => if line.is_stuck { 0 } else { standing_cap(line) })
  is_on_target = every at in 0..lines.size { standing[at] <= wanted[at] }
  unspent <= room and is_on_target and standing.sum() >= min(wanted.sum(), room)
}
