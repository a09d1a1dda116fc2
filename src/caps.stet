// Decides today's daily caps from a statement.
import ./account { State }
import ./calendar { Curve }
import ./money { Amount, Cents }
import ./pool
import ./statement { Line, Statement }

// The estimated money left, in SPEC.md's words.
pub spec fn money_left(lines: [Line]) -> Int {
  spent = lines.sum(line => line.spending.confirmed) + lines.sum(line => line.spending.estimated)
  max(lines.sum(line => line.allowance) - spent, 0)
}

// What a campaign can still spend today under the cap that it has. A paused one may be resumed.
spec fn can_still_spend(line: Line) -> Int {
  if line.state is some(state) { max(state.cap - line.spending.today, 0) } else { 0 }
}

// The money left, less what a stuck campaign may spend. A cap that it was asked for and hasn't
// confirmed may be a newly assigned one, so all of that is held back.
pub spec fn room_left(lines: [Line]) -> Int {
  held_back = lines.sum(line => if line.is_stuck {
    max(can_still_spend(line), line.unconfirmed_cap)
  } else {
    0
  })

  max(money_left(lines) - held_back, 0)
}

fn standing_cap(line: Line) -> Amount { line.state?.cap else 0 }

fn unspent_cap(line: Line) -> Amount {
  claim result == can_still_spend(line)

  max(standing_cap(line) - line.spending.today, 0)
}

fn unspent_caps(lines: [Line]) -> Amount {
  claim result == still_to_spend(lines)

  lines.sum(line => if line.is_stuck { 0 } else { unspent_cap(line) })
}

// No cap is above its ceiling. And until a campaign has had a report, nothing says how much of its
// money is gone, so its cap may be cut, but not raised.
fn allowed_cap(line: Line, wanted: Amount) -> Amount {
  cap = min(wanted, line.ceiling else wanted)
  if line.reported_through is none { min(cap, standing_cap(line)) } else { cap }
}

// Returns each campaign's part, by the curve, of the money that it had left this morning. What one
// campaign has overspent is taken from the others.
fn own_parts(statement: Statement, curve: Curve) -> List<Amount> {
  claim result.size == statement.lines.size

  this_morning = statement.lines.map(line => line.remaining() + line.spending.today)
  own = this_morning.map(left => Amount(max(left, 0)))
  affordable = money.fit(own, max(this_morning.sum(), 0))
  affordable.map(amount => curve.part_for(statement.calendar.today.date, amount))
}

fn targets(statement: Statement, curve: Curve) -> List<Amount> {
  claim result.size == statement.lines.size

  parts = if statement.is_pooled {
    pool.todays_parts(statement, curve)
  } else {
    own_parts(statement, curve)
  }

  List.filled_by(parts.size, at => allowed_cap(statement.lines[at], parts[at]))
}

// A new cap for each line, or `only` for some. A line that keeps its cap has 0 in `caps`.
pub data Assignment { caps: List<Amount>, only: List<Size>? = none }

// What the campaigns that aren't stuck can still spend today, under the caps that they have.
pub spec fn still_to_spend(lines: [Line]) -> Int {
  lines.sum(line => if line.is_stuck { 0 } else { can_still_spend(line) })
}

// The same, once one of them has a new cap.
spec fn still_to_spend_with(lines: [Line], at: Int, cap: Int) -> Int {
  still_to_spend(lines) - can_still_spend(lines[at]) + max(cap - lines[at].spending.today, 0)
}

// The same, once the lines that are `changed` have their new caps.
pub spec fn still_to_spend_after(lines: [Line], caps: [Amount], changed: [Size]) -> Int {
  range_list(0, lines.size).sum(at => {
    cap = if changed.has(at) { caps[at] } else { lines[at].state?.cap else 0 }
    if lines[at].is_stuck { 0 } else { max(cap - lines[at].spending.today, 0) }
  })
}

// Its cap has to be cut, whatever the others' are, and can be.
fn is_above_ceiling(line: Line) -> Bool {
  not line.is_stuck and line.ceiling is some(ceiling) and standing_cap(line) > ceiling
}

// Returns none if the standing caps should stay. A line that `is_stuck` keeps its cap.
pub fn assign(statement: Statement, curve: Curve) -> Assignment? {
  spec lines = statement.lines
  claim if result is some(new) {
    new.caps.size == lines.size and new.caps.sum() <= money_left(lines)
  }

  // The new caps don't hand out money that a stuck campaign may spend too.
  claim if result is some(new) { new.caps.sum() <= room_left(lines) }

  // Caps only stay as they are if spending up to them keeps within the budget.
  claim if result is none { still_to_spend(lines) <= room_left(lines) }
  claim if result is some(new) and new.only is some(changed) {
    still_to_spend_after(lines, new.caps, changed) <= room_left(lines) and every at in changed {
      at < lines.size and not lines[at].is_stuck and new.caps[at] < standing_cap(lines[at])
    }
  }

  // Once the day's caps are in place, they aren't all replaced by a lower total to make that fit,
  // unless they're unaffordable and no one campaign can make up for it.
  spec is_squeezed = lines.all(line => line.is_stuck or line.has_todays_cap)
    and without_stuck(lines, targets(statement, curve)).sum() > room_left(lines)
    and lines.sum(line => if line.is_stuck { 0 } else { standing_cap(line) }) >= room_left(lines)
    and statement.total().remaining() >= 0
  claim if is_squeezed and result is some(new) {
    (still_to_spend(lines) > room_left(lines) or lines.any(is_above_ceiling))
      and match cut_few(lines, without_stuck(lines, targets(statement, curve)), room_left(lines)) {
        some(few) => new == few
        none => new.only is none
      }
  }

  claim if result is some(new) and new.only is not none { is_squeezed }

  wanted = without_stuck(statement.lines, targets(statement, curve))
  standing = without_stuck(statement.lines, statement.lines.map(standing_cap))
  room = room_in(statement)
  may_stand = unspent_caps(statement.lines) <= room and not statement.lines.any(is_above_ceiling)

  // A cap covers the whole day, but a new one has to fit in what's left now. So on the month's last
  // day, new caps would stop campaigns that the standing ones leave running.
  is_raise = min(wanted.sum(), room) > standing.sum()
  is_in_place = statement.lines.all(line => line.is_stuck or line.has_todays_cap)
  is_overspent = statement.total().remaining() < 0  // Then no cut is enough.
  should_spare = is_in_place and wanted.sum() > room and not is_raise and not is_overspent
  is_on_target = every at in 0..wanted.size { standing[at] <= wanted[at] }
  if may_stand and (should_spare or (is_on_target and not is_raise)) { return none }
  if should_spare and cut_few(statement.lines, wanted, room) is some(cuts) { return cuts }
  Assignment { caps: money.fit(wanted, room) }
}

fn with_cap(line: Line, cap: Cents) -> Line {
  Line { ..line, state: line.state.map(state => State { ..state, cap }) }
}

// Replaces the caps that are above their ceilings, and takes any shortfall that's left from one
// campaign. Returns none if no one campaign can cover it.
fn cut_few(lines: [Line], wanted: [Amount], room: Amount) -> Assignment? {
  is_above = lines.map(is_above_ceiling)
  due: List<Amount> = List.filled_by(lines.size, at => if is_above[at] { wanted[at] } else { 0 })
  var caps = money.fit(due, room), only = List<Size>(), lowered = List<Line>()
  for at, line in lines {
    if is_above[at] { only.push(at) }
    lowered.push(if is_above[at] { with_cap(line, caps[at]) } else { line })
  }

  shortfall = unspent_caps(lowered) - room
  if shortfall > 0 {
    cut = try cut_one(lowered, shortfall, room - caps.sum())
    caps[cut.at] = cut.cap
    only.push_unique(cut.at)
  }

  Assignment { caps, only }
}

// `loss` is how much less the campaign on line `at` can spend today under `cap`.
data Cut { at: Size, cap: Amount, loss: Int }

// Takes the shortfall from the campaign that loses the least by it, if any has that much unspent.
fn cut_one(lines: [Line], shortfall: Amount, room: Amount) -> Cut? {
  claim (result is none) == lines.all(line => line.is_stuck or can_still_spend(line) < shortfall)
  claim if result is some(cut) {
    cut.at < lines.size
      and not lines[cut.at].is_stuck
      and can_still_spend(lines[cut.at]) >= shortfall
      and cut.cap == min(standing_cap(lines[cut.at]) - shortfall, room)
  }

  // No other campaign's cut would let more be spent, nor would an earlier one's let as much.
  claim if result is some(cut) {
    every other, line in lines {
      if not line.is_stuck and can_still_spend(line) >= shortfall {
        ours = still_to_spend_with(lines, cut.at, cut.cap)
        theirs = still_to_spend_with(lines, other, min(standing_cap(line) - shortfall, room))
        theirs < ours or (theirs == ours and other >= cut.at)
      }
    }
  }

  var best: Cut? = none
  for at, line in lines {
    invariant if best is some(held) {
      held.at < at
        and held.loss == still_to_spend(lines) - still_to_spend_with(lines, held.at, held.cap)
    }

    if line.is_stuck or unspent_cap(line) < shortfall { continue }

    // A new cap counts whole, so it can't be above the room, however much of it is already spent.
    cap = min(standing_cap(line) - shortfall, room)
    loss = unspent_cap(line) - max(cap - line.spending.today, 0)
    if best is some(held) and held.loss <= loss { continue }
    best = Cut { at, cap, loss }
  }

  best
}

// Scales caps down, if need be, to fit beside those of the campaigns that are stuck.
pub fn trim(statement: Statement, caps: [Amount]) -> List<Amount> {
  require caps.size == statement.lines.size
  claim result.size == caps.size and result.sum() <= room_left(statement.lines)
  claim every at, cap in result { cap <= caps[at] }

  money.fit(without_stuck(statement.lines, caps), room_in(statement))
}

fn without_stuck(lines: [Line], caps: [Amount]) -> List<Amount> {
  List.filled_by(lines.size, at => if lines[at].is_stuck { 0 } else { caps[at] })
}

fn room_in(statement: Statement) -> Amount {
  claim result == room_left(statement.lines)

  held_back = statement.lines.sum(line => if line.is_stuck {
    max(unspent_cap(line), line.unconfirmed_cap)
  } else {
    0
  })

  max(statement.total().remaining() - held_back, 0)
}
