// The terms in which the claims about caps are written. Each is spelled out here apart from the
// code that it checks, so that one slip can't change both.
import ../calendar { Curve }
import ../money { Amount, Cents }
import ../pool
import ../statement { Line, Statement }
import ./assignment { Assignment, gets_new_cap }

// The estimated money left, in SPEC.md's words.
pub spec fn money_left(lines: [Line]) -> Int {
  spent = lines.sum(line => line.spending.confirmed) + lines.sum(line => line.spending.estimated)
  max(lines.sum(line => line.allowance) - spent, 0)
}

// What a campaign can still spend today under the cap that it has. A paused one may be resumed.
pub spec fn can_still_spend(line: Line) -> Int {
  if line.state is some(state) { max(state.cap - line.spending.today, 0) } else { 0 }
}

// The money left, less what a stuck campaign may spend. A cap that it was asked for and hasn't
// confirmed may be a newly assigned one, so all of that is held back.
pub spec fn room_for_new_caps(lines: [Line]) -> Int {
  held_back = lines.sum(line => if line.is_stuck {
    max(can_still_spend(line), line.unconfirmed_cap)
  } else {
    0
  })

  max(money_left(lines) - held_back, 0)
}

// The same, for caps that stand. They only have to be affordable with an unmet raise taken, so
// what's already spent of that raise isn't held back.
pub spec fn room_for_standing_caps(lines: [Line]) -> Int {
  held_back = lines.sum(line => if line.is_stuck {
    max(
      can_still_spend(line),
      line.unconfirmed_cap - if line.has_unmet_raise { line.spending.today } else { 0 },
    )
  } else {
    0
  })

  max(money_left(lines) - held_back, 0)
}

pub spec fn is_within(cap: Int, ceiling: Cents?) -> Bool { cap <= (ceiling else cap) }

// The day has a weight, and there's money for all the minimums that apply.
pub spec fn can_afford_minimums(statement: Statement, curve: Curve) -> Bool {
  minimums = statement.lines.sum(pool.minimum_of)
  curve.is_spending_day(statement.calendar.today.date)
    and minimums <= room_for_new_caps(statement.lines)
    and (not statement.is_pooled or minimums <= pool.money_to_divide(statement, curve))
}

// Its cap may be raised to its minimum. The config sees to the ceiling.
pub spec fn may_have_minimum(line: Line) -> Bool {
  line.reported_through is not none and is_within(line.minimum, line.ceiling)
}

// The round doesn't replace all the caps, and raises none.
pub spec fn only_cuts_some(lines: [Line], new: Assignment) -> Bool {
  new.only is not none
    and new.caps.size == lines.size
    and every at, line in lines { new.caps[at] <= (line.state?.cap else 0) }
}

// What the campaigns that aren't stuck can still spend today, under the caps that they have.
pub spec fn still_to_spend(lines: [Line]) -> Int {
  lines.sum(line => if line.is_stuck { 0 } else { can_still_spend(line) })
}

// The same, once one of them has a new cap.
pub spec fn still_to_spend_with(lines: [Line], at: Int, cap: Int) -> Int {
  still_to_spend(lines) - can_still_spend(lines[at]) + max(cap - lines[at].spending.today, 0)
}

pub spec fn can_spend_after(lines: [Line], new: Assignment, at: Int) -> Int {
  cap = if gets_new_cap(new, at) { new.caps[at] } else { lines[at].state?.cap else 0 }
  if lines[at].is_stuck { 0 } else { max(cap - lines[at].spending.today, 0) }
}

// What they can still spend once these new caps are set.
pub spec fn still_to_spend_after(lines: [Line], new: Assignment) -> Int {
  range_list(0, lines.size).sum(at => can_spend_after(lines, new, at))
}

pub proof fn sum_is_still_to_spend(lines: [Line], new: Assignment, unspent: [Amount], count: Int) {
  require 0 <= count <= lines.size and lines.size == new.caps.size == unspent.size
  require every at, cents in unspent { cents == can_spend_after(lines, new, at) }
  claim unspent[..count].sum() == range_list(0, count).sum(at => can_spend_after(lines, new, at))

  if count > 0 { sum_is_still_to_spend(lines, new, unspent, count - 1) }
}
