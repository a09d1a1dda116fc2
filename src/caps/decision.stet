// Decides whether the standing caps stay, by what the statement says was spent. What a campaign
// that sits out may have spent besides is held back only from new caps, so it has no say here.
import ../calendar { Curve }
import ../money { Amount }
import ../pool
import ../statement { Line, Statement }
import ./due { due_caps }
import ./retries
import ./room
import ./standing { is_above_ceiling, standing_cap, standing_caps, unspent_caps, without_stuck }
import ./terms { room_for_new_caps, room_for_standing_caps, still_to_spend }

pub type Decision =
  | reassign                    // Each campaign should have what it's due.
  | stand                       // Each has that already.
  | spare                       // What's due wouldn't fit, and the standing caps are affordable.
  | retry(may_cut: List<Bool>)  // The same, but a refused raise is to be tried again.
  | cut_few                     // What's due wouldn't fit, but some cap has to be cut.

// The standing caps are to be changed as little as possible.
pub fn Decision.is_sparing(self) -> Bool { self is :spare | :retry(_) | :cut_few }

// What would be due if each campaign that sits out had spent only what the statement says.
pub spec fn due_as_stated(statement: Statement, curve: Curve) -> [Amount] {
  without_stuck(statement.lines, due_caps(pool.as_stated(statement), curve))
}

// A campaign hasn't taken today's latest raise, and by the statement is still due one.
pub spec fn is_retry_due(statement: Statement, curve: Curve) -> Bool {
  any at, line in statement.lines {
    line.has_unmet_raise and due_caps(pool.as_stated(statement), curve)[at] > standing_cap(line)
  }
}

// The day's caps are in place, and replacing them would only scale them down.
pub spec fn is_squeezed(statement: Statement, curve: Curve) -> Bool {
  lines = statement.lines
  lines.all(line => line.is_stuck or line.has_todays_cap)
    and due_as_stated(statement, curve).sum() > room_for_new_caps(lines)
    and (standing_caps(lines).sum() >= room_for_new_caps(lines) or is_retry_due(statement, curve))
    and statement.total().remaining() >= 0
}

pub spec fn needs_cut(lines: [Line]) -> Bool {
  still_to_spend(lines) > room_for_standing_caps(lines) or lines.any(is_above_ceiling)
}

pub spec fn have_caps(lines: [Line], caps: [Amount]) -> Bool {
  caps.size == lines.size and every at, line in lines {
    caps[at] == if line.is_stuck { 0 } else { standing_cap(line) }
  }
}

pub fn are_in_place(lines: [Line]) -> Bool {
  lines.all(line => line.is_stuck or line.has_todays_cap)
}

fn may_stand(statement: Statement) -> Bool {
  claim result == not needs_cut(statement.lines)

  unspent_caps(statement.lines) <= room.for_standing_caps(statement)
    and not statement.lines.any(is_above_ceiling)
}

// The caps may stand, none is above the one that's due, and new ones wouldn't total more.
pub fn are_as_due(statement: Statement, due: [Amount]) -> Bool {
  spec lines = statement.lines
  proved require due.size == statement.lines.size
  claim if have_caps(lines, due) and not needs_cut(lines) { result }
  claim if result {
    not needs_cut(lines)
      and every at, line in lines { line.is_stuck or standing_cap(line) <= due[at] }
  }

  standing = standing_caps(statement.lines)
  may_stand(statement)
    and min(due.sum(), room.for_new_caps(statement)) <= standing.sum()
    and every at in 0..due.size { standing[at] <= due[at] }
}

// A cap covers the whole day, but a new one has to fit in what's left now. So on the month's last
// day, new caps would stop campaigns that the standing ones leave running.
fn should_spare(statement: Statement, due: [Amount], has_retry: Bool) -> Bool {
  room_for_new = room.for_new_caps(statement)
  is_overspent = statement.total().remaining() < 0  // Then no cut is enough.
  is_new_raise = standing_caps(statement.lines).sum() < room_for_new and not has_retry
  due.sum() > room_for_new and not is_overspent and not is_new_raise
}

pub fn decide(statement: Statement, curve: Curve) -> Decision {
  spec lines = statement.lines
  spec stated = due_as_stated(statement, curve)
  claim result.is_sparing() == is_squeezed(statement, curve)
  claim match result {
    :reassign => not (are_in_place(lines) and have_caps(lines, stated) and not needs_cut(lines))
    :stand => not needs_cut(lines)
      and every at, line in lines { line.is_stuck or standing_cap(line) <= stated[at] }
    :spare => not needs_cut(lines)
    :retry(may_cut) => not needs_cut(lines)
      and is_retry_due(statement, curve)
      and retries.are_unaffordable(may_cut, statement, stated)
    :cut_few => needs_cut(lines)
  }

  if not are_in_place(statement.lines) { return :reassign }

  // A campaign whose raise has just failed is stuck, but still counts as being due that raise.
  with_stuck = due_caps(pool.as_stated(statement), curve)
  has_retry = any at, line in statement.lines {
    line.has_unmet_raise and with_stuck[at] > standing_cap(line)
  }

  due = without_stuck(statement.lines, with_stuck)
  if not should_spare(statement, due, has_retry) {
    return if are_as_due(statement, due) { :stand } else { :reassign }
  }

  if not may_stand(statement) { return :cut_few }
  if not has_retry { return :spare }

  // This retry is only a trial, since its caps may include money that's gone. If it would move no
  // cap, they all stand, so holding that money back can't be what moves one.
  may_cut = retries.find_unaffordable(statement, due)
  if retries.retry_raises(statement, due, may_cut) is none { :spare } else { :retry(may_cut) }
}
