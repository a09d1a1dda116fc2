// Gives a round its new caps. The claims on `assign` are the rules about caps, and the modules in
// caps/ do the work: `decision` says whether the standing caps stay, `due` what each campaign is
// due, and `room` how much money there is. `cuts` and `retries` change just some of the caps.
import ./calendar { Curve }
import ./caps/assignment { Assignment, gets_new_cap }
import ./caps/cuts { cut_few }
import ./caps/decision {
  are_as_due, are_in_place, decide, due_as_stated, have_caps, is_retry_due, is_squeezed, needs_cut,
}
import ./caps/due { due_by_curve, due_caps }
import ./caps/retries
import ./caps/room
import ./caps/standing { standing_cap, without_stuck }
import ./caps/terms {
  can_afford_minimums, may_have_minimum, is_within, money_left, only_cuts_some, room_for_new_caps,
  room_for_standing_caps, still_to_spend, still_to_spend_after,
}
import ./money { Amount }
import ./pool
import ./statement { Line, Statement }

// Returns none if the standing caps should stay. A line that `is_stuck` keeps its cap.
pub fn assign(statement: Statement, curve: Curve) -> Assignment? {
  spec lines = statement.lines
  claim if result is some(new) {
    new.caps.size == lines.size and new.caps.sum() <= money_left(lines)
  }

  // The new caps don't hand out money that a stuck campaign may spend too.
  claim if result is some(new) { new.caps.sum() <= room_for_new_caps(lines) }

  // Pooled money isn't given out twice. A cut for a shortfall divides nothing, so the cap that it
  // leaves may include what's withheld for its own campaign.
  claim if statement.is_pooled and result is some(new) {
    new.caps.sum() <= pool.money_to_divide(statement, curve)
      or (only_cuts_some(lines, new)
        and new.caps.sum() <= pool.money_to_divide(pool.as_stated(statement), curve))
  }

  // No cap is raised above what's due, so none gets what a campaign sitting out may have spent.
  claim if result is some(new) {
    every at, line in lines {
      new.caps[at] <= max(standing_cap(line), due_caps(statement, curve)[at])
    }
  }

  // No cap is above its ceiling, whether it's new or left standing.
  claim every at, line in lines {
    may_stand = line.is_stuck or is_within(standing_cap(line), line.ceiling)
    match result {
      some(new) => is_within(new.caps[at], line.ceiling) and (may_stand or gets_new_cap(new, at))
      none => may_stand
    }
  }

  // A round that replaces all the caps gives every minimum, if they can be afforded.
  claim if result is some(new) and new.only is none and can_afford_minimums(statement, curve) {
    every at, line in lines {
      if not line.is_stuck and may_have_minimum(line) { new.caps[at] >= pool.minimum_of(line) }
    }
  }

  // Whatever its minimum, a campaign that sits out or has no share gets no more than the curve
  // gives it, and in a pool gets nothing. One with no report isn't raised.
  claim if result is some(new) and new.only is none {
    every at, line in lines {
      if line.share == 0 or pool.sits_out(line) {
        new.caps[at] <= if statement.is_pooled { 0 } else { due_by_curve(statement, curve)[at] }
      }
    }
  }

  claim if result is some(new) {
    every at, line in lines {
      if line.reported_through is none { new.caps[at] <= standing_cap(line) }
    }
  }

  // On a day with no weight, no cap above 0 is assigned or left standing.
  claim curve.is_spending_day(statement.calendar.today.date) or match result {
    some(new) => new.only is none and every cap in new.caps { cap == 0 }
    none => every line in lines { line.is_stuck or standing_cap(line) == 0 }
  }

  // Caps only stay as they are if spending up to them keeps within the budget.
  claim if result is none { still_to_spend(lines) <= room_for_standing_caps(lines) }
  claim if result is some(new) and new.only is some(only) {
    still_to_spend_after(lines, new) <= room_for_standing_caps(lines) and every at in only {
      at < lines.size
        and not lines[at].is_stuck
        and new.caps[at] != standing_cap(lines[at])
        and (new.caps[at] < standing_cap(lines[at]) or is_retry_due(statement, curve))
    }
  }

  // Once the day's caps are in place, they aren't all replaced by a lower total to make that fit,
  // unless they're unaffordable and no one campaign can make up for it.
  spec caps_due = without_stuck(lines, due_caps(statement, curve))
  claim if is_squeezed(statement, curve) and needs_cut(lines) and result is some(new) {
    match cut_few(lines, caps_due, room_for_new_caps(lines), room_for_standing_caps(lines)) {
      some(cuts) => new == cuts
      none => new.only is none
    }
  }

  // Otherwise they only change to try a raise again. That takes no cap below what it's due, and
  // cuts none at all if they're affordable with the raises taken. Nor does it cut one merely
  // because of what's withheld for a campaign that sits out.
  spec caps_due_as_stated = due_as_stated(statement, curve)
  claim if is_squeezed(statement, curve) and not needs_cut(lines) and result is some(new) {
    is_retry_due(statement, curve) and new.only is some(only) and every at in only {
      new.caps[at] > standing_cap(lines[at])
        or (new.caps[at] == caps_due[at]
          and standing_cap(lines[at]) > caps_due_as_stated[at]
          and not retries.can_afford_raises(statement, caps_due)
          and not retries.can_afford_raises(statement, caps_due_as_stated))
    }
  }

  claim if result is some(new) and new.only is not none { is_squeezed(statement, curve) }

  // Even if new caps would fit, those in place stand if they're just what the statement calls for.
  claim if are_in_place(lines)
      and not is_squeezed(statement, curve)
      and not needs_cut(lines)
      and have_caps(lines, caps_due_as_stated) {
    result is none
  }

  decided = decide(statement, curve)
  if decided is :stand | :spare { return none }

  // Unlike the decision, new caps hold back what a campaign that sits out may have spent.
  due = without_stuck(statement.lines, due_caps(statement, curve))
  prove every at, line in lines { is_within(due[at], line.ceiling) }
  prove if statement.is_pooled { due.sum() <= pool.money_to_divide(statement, curve) }
  prove curve.is_spending_day(statement.calendar.today.date) or due.sum() == 0
  if decided is :retry(may_cut) { return retries.retry_raises(statement, due, may_cut) }
  if decided is :reassign and are_as_due(statement, due) { return none }

  room_for_new = room.for_new_caps(statement)
  room_for_standing = room.for_standing_caps(statement)
  if decided is :cut_few
      and cut_few(statement.lines, due, room_for_new, room_for_standing) is some(cuts) {
    prove every at, line in lines { cuts.caps[at] <= standing_cap(line) }
    return cuts
  }

  Assignment { caps: room.scale_to(room_for_new, statement.lines, due) }
}

// Scales caps down, if need be, to fit beside those of the campaigns that are stuck.
pub fn trim(statement: Statement, caps: [Amount]) -> List<Amount> {
  require caps.size == statement.lines.size
  claim result.size == caps.size and result.sum() <= room_for_new_caps(statement.lines)
  claim every at, cap in result { cap <= caps[at] }

  room.scale_to(room.for_new_caps(statement), statement.lines, without_stuck(statement.lines, caps))
}
