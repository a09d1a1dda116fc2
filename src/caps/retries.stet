// Tries a refused raise again, on a day when replacing all the caps would scale them down.
import ../money { Amount }
import ../pool
import ../statement { Line, Statement }
import ./assignment { Assignment }
import ./room
import ./standing { standing_cap, standing_caps }
import ./terms { room_for_new_caps, room_for_standing_caps, still_to_spend, still_to_spend_after }

// Moves caps towards those that are due, as far as they fit. Returns none if none can move.
// Only the lines in `may_cut` can be cut to make room for the raises.
pub fn retry_raises(statement: Statement, due: [Amount], may_cut: [Bool]) -> Assignment? {
  spec lines = statement.lines
  proved require due.size == statement.lines.size and may_cut.size == due.size
  proved require every at, line in statement.lines { not line.is_stuck or due[at] == 0 }
  proved require still_to_spend(statement.lines) <= room_for_standing_caps(statement.lines)
  claim if result is some(new) {
    new.caps.size == lines.size
      and new.caps.sum() <= min(room_for_new_caps(lines), due.sum())
      and every at, cap in new.caps { cap <= due[at] }
  }

  claim if result is some(new) {
    new.only is some(only)
      and still_to_spend_after(lines, new) <= room_for_standing_caps(lines)
      and every at in only {
        at < lines.size and not lines[at].is_stuck and new.caps[at] != standing_cap(lines[at])
      }
  }

  // A cap is only cut if it can't be afforded with the raises taken, and never below what it's due.
  claim if result is some(new) and new.only is some(only) {
    every at in only {
      new.caps[at] > standing_cap(lines[at])
        or (new.caps[at] == due[at] and may_cut[at] and not can_afford_raises(statement, due))
    }
  }

  standing = standing_caps(statement.lines)
  should_cut =
    standing.sum() < room.for_new_caps(statement) and not can_afford_raises(statement, due)
  kept: List<Amount> = List.filled_by(standing.size, at => if should_cut and may_cut[at] {
    min(standing[at], due[at])
  } else {
    standing[at]
  })

  prove every at, cap in newly_assigned(lines, kept) {
    cap <= if should_cut { standing[at] } else { 0 }
  }

  prove newly_assigned(lines, kept).sum() <= standing.sum()
  prove should_cut or newly_assigned(lines, kept).sum() == 0

  // A raise that's likely to be refused again doesn't crowd out one that isn't.
  likely: List<Amount> =
    List.filled_by(due.size, at => if statement.lines[at].has_unmet_raise { 0 } else { due[at] })

  first = raise_towards(statement, due.sum(), kept, likely)
  raised = raise_towards(statement, due.sum(), first, due)

  only = List.filled_by(raised.size, at => Size(at)).filter(at => raised[at] != standing[at])
  if only.is_empty() { return none }
  assigned = newly_assigned(statement.lines, raised)
  prove every at, cap in assigned { cap <= due[at] }
  prove assigned.sum() <= due.sum()
  spec unspent = unspent_under(lines, raised)
  prove every at in 0..lines.size { only.has(at) == (raised[at] != standing[at]) }
  new = Assignment { caps: assigned, only }
  proof terms.sum_is_still_to_spend(lines, new, unspent, lines.size)
  new
}

// Returns the proposed caps that differ from the standing ones, and 0 for the others.
fn newly_assigned(lines: [Line], proposed: [Amount]) -> List<Amount> {
  require proposed.size == lines.size

  standing = standing_caps(lines)
  List.filled_by(lines.size, at => if proposed[at] == standing[at] { 0 } else { proposed[at] })
}

fn unspent_under(lines: [Line], proposed: [Amount]) -> List<Amount> {
  require proposed.size == lines.size

  List.filled_by(lines.size, at => max(proposed[at] - lines[at].spending.today, 0))
}

// How much these caps could rise in all, which is negative if they can't be afforded. In a pool,
// they also have to keep within the total that their campaigns are due.
fn headroom(statement: Statement, total_due: Amount, proposed: [Amount]) -> Int {
  claim result
    <= room_for_standing_caps(statement.lines) - unspent_under(statement.lines, proposed).sum()

  in_month = room.for_standing_caps(statement) - unspent_under(statement.lines, proposed).sum()
  if not statement.is_pooled { return in_month }
  divided = List.filled_by(proposed.size, at => if pool.sits_out(statement.lines[at]) {
    0
  } else {
    proposed[at]
  })

  min(in_month, total_due - divided.sum())
}

// The standing caps are affordable, even once each that's due a raise has had it.
pub fn can_afford_raises(statement: Statement, due: [Amount]) -> Bool {
  standing = standing_caps(statement.lines)
  taken: List<Amount> = List.filled_by(due.size, at => max(standing[at], due[at]))
  headroom(statement, due.sum(), taken) >= 0
}

// Each line that's marked has a cap above what it's due, and that leaves too little for the raises.
pub spec fn are_unaffordable(marked: [Bool], statement: Statement, due: [Amount]) -> Bool {
  marked.size == statement.lines.size and every at, line in statement.lines {
    if marked[at] {
      standing_cap(line) > due[at] and not can_afford_raises(statement, due)
    }
  }
}

// Marks the caps that are above what's due, unless they can be afforded with the raises taken.
pub fn find_unaffordable(statement: Statement, due: [Amount]) -> List<Bool> {
  proved require due.size == statement.lines.size
  claim are_unaffordable(result, statement, due)

  can_afford = can_afford_raises(statement, due)
  standing = standing_caps(statement.lines)
  List.filled_by(due.size, at => not can_afford and standing[at] > due[at])
}

// A new cap counts whole, so this picks campaigns in turn while their caps fit in the room. Each of
// those then gets the same part of its raise.
fn raise_towards(
  statement: Statement,
  total_due: Amount,
  proposed: [Amount],
  due: [Amount],
) -> List<Amount> {
  spec lines = statement.lines
  proved require proposed.size == statement.lines.size and due.size == proposed.size
  proved require newly_assigned(statement.lines, proposed).sum()
    <= room_for_new_caps(statement.lines)
  proved require unspent_under(statement.lines, proposed).sum()
    <= room_for_standing_caps(statement.lines)
  claim result.size == proposed.size
  claim every at, cap in result { proposed[at] <= cap <= max(proposed[at], due[at]) }
  claim newly_assigned(lines, result).sum() <= room_for_new_caps(lines)
  claim unspent_under(lines, result).sum() <= room_for_standing_caps(lines)

  room_for_new = room.for_new_caps(statement) - newly_assigned(statement.lines, proposed).sum()
  var gaps = List<Amount>(), free = room_for_new
  spec var picked = List<Amount>()
  for at, cap in proposed {
    invariant gaps.size == at and picked.size == at and 0 <= free == room_for_new - picked.sum()
    invariant every i in 0..at {
      gaps[i] == 0 or (gaps[i] == due[i] - proposed[i] and picked[i] == proposed[i])
    }

    is_picked = cap < min(due[at], free)
    gaps.push(if is_picked { due[at] - cap } else { 0 })
    spec picked = picked + [if is_picked { cap } else { 0 }]
    if is_picked { free -= cap }
  }

  extra = money.fit(gaps, min(free, max(headroom(statement, total_due, proposed), 0)))
  raised: List<Amount> = List.filled_by(proposed.size, at => proposed[at] + extra[at])
  spec before = unspent_under(lines, proposed)
  spec after = unspent_under(lines, raised)
  prove every at in 0..lines.size { after[at] <= before[at] + extra[at] }
  prove after.sum() <= before.sum() + extra.sum()
  spec new_before = newly_assigned(lines, proposed)
  spec new_after = newly_assigned(lines, raised)
  prove every at in 0..lines.size { new_after[at] <= new_before[at] + picked[at] + extra[at] }
  prove new_after.sum() <= new_before.sum() + picked.sum() + extra.sum()
  raised
}
