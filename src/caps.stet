// Decides today's daily caps from a statement.
import ./calendar { Curve }
import ./money { Amount }
import ./statement { Line, Statement }

// The estimated money left, in SPEC.md's words.
pub spec fn money_left(lines: [Line]) -> Int {
  spent = lines.sum(line => line.spending.confirmed) + lines.sum(line => line.spending.estimated)
  max(lines.sum(line => line.allowance) - spent, 0)
}

// What a campaign can still spend today under the cap that it has. A paused one may be resumed.
spec fn can_still_spend(line: Line) -> Int {
  if line.state is some(state) { max(state.cap - line.spending.today, 0) } else { 0 }
}

// The money left, less what a stuck campaign may spend. A cap that it was asked for and hasn't
// confirmed may be a newly assigned one, so all of that is held back.
pub spec fn room_left(lines: [Line]) -> Int {
  held_back = lines.sum(line => if line.is_stuck {
    max(can_still_spend(line), line.unconfirmed_cap)
  } else {
    0
  })

  max(money_left(lines) - held_back, 0)
}

fn standing_cap(line: Line) -> Amount { line.state?.cap else 0 }

fn unspent_cap(line: Line) -> Amount {
  claim result == can_still_spend(line)

  max(standing_cap(line) - line.spending.today, 0)
}

// Until a campaign has had a report, nothing says how much of its money is gone. So its cap may be
// cut, but not raised.
fn allowed_cap(line: Line, wanted: Amount) -> Amount {
  if line.reported_through is none { min(wanted, standing_cap(line)) } else { wanted }
}

// Returns each campaign's part, by the curve, of the money that it had left this morning. What one
// campaign has overspent is taken from the others.
fn targets(statement: Statement, curve: Curve) -> List<Amount> {
  claim result.size == statement.lines.size

  this_morning = statement.lines.map(line => line.remaining() + line.spending.today)
  own = this_morning.map(left => Amount(max(left, 0)))
  affordable = money.fit(own, max(this_morning.sum(), 0))
  parts = affordable.map(amount => curve.part_for(statement.calendar.today.date, amount))
  List.filled_by(parts.size, at => allowed_cap(statement.lines[at], parts[at]))
}

// Returns a new cap for each line, or none if the standing caps should stay. A line that `is_stuck`
// keeps its cap, and its place in the result is 0.
pub fn assign(statement: Statement, curve: Curve) -> List<Amount>? {
  spec lines = statement.lines
  claim if result is some(caps) { caps.size == lines.size and caps.sum() <= money_left(lines) }

  // The new caps don't hand out money that a stuck campaign may spend too.
  claim if result is some(caps) { caps.sum() <= room_left(lines) }

  // Caps only stay as they are if spending up to them keeps within the budget.
  claim if result is none {
    lines.sum(line => if line.is_stuck { 0 } else { can_still_spend(line) }) <= room_left(lines)
  }

  wanted = without_stuck(statement.lines, targets(statement, curve))
  room = room_in(statement)
  if should_stay(statement.lines, wanted, room) { none } else { money.fit(wanted, room) }
}

// Scales caps down, if need be, to fit beside those of the campaigns that are stuck.
pub fn trim(statement: Statement, caps: [Amount]) -> List<Amount> {
  require caps.size == statement.lines.size
  claim result.size == caps.size and result.sum() <= room_left(statement.lines)
  claim every at, cap in result { cap <= caps[at] }

  money.fit(without_stuck(statement.lines, caps), room_in(statement))
}

fn without_stuck(lines: [Line], caps: [Amount]) -> List<Amount> {
  List.filled_by(lines.size, at => if lines[at].is_stuck { 0 } else { caps[at] })
}

fn room_in(statement: Statement) -> Amount {
  claim result == room_left(statement.lines)

  held_back = statement.lines.sum(line => if line.is_stuck {
    max(unspent_cap(line), line.unconfirmed_cap)
  } else {
    0
  })

  max(statement.total().remaining() - held_back, 0)
}

// A cap covers the whole day, but a new one has to fit in what's left now. So on the month's last
// day, assigning caps again and again would cut them further each time. They stay instead, as long
// as they're affordable, none is above its target, and new ones would total no more.
fn should_stay(lines: [Line], wanted: [Amount], room: Amount) -> Bool {
  require wanted.size == lines.size
  claim if result {
    lines.sum(line => if line.is_stuck { 0 } else { can_still_spend(line) }) <= room
  }

  unspent = lines.sum(line => if line.is_stuck { 0 } else { unspent_cap(line) })
  standing = lines.map(line => if line.is_stuck { 0 } else { standing_cap(line) })
  is_on_target = every at in 0..lines.size { standing[at] <= wanted[at] }
  unspent <= room and is_on_target and standing.sum() >= min(wanted.sum(), room)
}
