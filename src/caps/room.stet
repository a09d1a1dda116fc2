// How much money a round has for the campaigns that aren't stuck, and how caps are made to fit it.
import ../money { Amount }
import ../pool
import ../statement { Line, Statement }
import ./standing { unspent_cap }
import ./terms

// What the round's new caps may total. Each counts whole, however much of it is already spent.
pub fn for_new_caps(statement: Statement) -> Amount {
  claim result == terms.room_for_new_caps(statement.lines)

  held_back = statement.lines.sum(line => if line.is_stuck {
    max(unspent_cap(line), line.unconfirmed_cap)
  } else {
    0
  })

  max(statement.total().remaining() - held_back, 0)
}

// What may still be spent today, if any caps are left standing. It's only more than the room for
// new caps when a stuck campaign has an unmet raise, since what it has spent of that isn't held
// back.
pub fn for_standing_caps(statement: Statement) -> Amount {
  claim result == terms.room_for_standing_caps(statement.lines)

  held_back = statement.lines.sum(line => if line.is_stuck {
    max(
      unspent_cap(line),
      line.unconfirmed_cap - if line.has_unmet_raise { line.spending.today } else { 0 },
    )
  } else {
    0
  })

  max(statement.total().remaining() - held_back, 0)
}

// Scales caps down in proportion if they total more than `limit`. None goes below its minimum,
// unless the minimums themselves don't fit.
pub fn scale_to(limit: Amount, lines: [Line], caps: [Amount]) -> List<Amount> {
  require caps.size == lines.size
  claim result.size == caps.size and result.sum() == min(caps.sum(), limit)
  claim every at, cap in result { cap <= caps[at] }
  claim if caps.sum() <= limit { result == caps }
  claim if lines.sum(pool.minimum_of) <= limit {
    every at, cap in result { cap >= min(caps[at], pool.minimum_of(lines[at])) }
  }

  claim if lines.all(line => line.minimum == 0) {
    if money.fit(caps, limit) returns plain { result == plain }
  }

  if caps.sum() <= limit { return copy caps }
  floors: List<Amount> = List.filled_by(caps.size, at => min(caps[at], pool.minimum_of(lines[at])))
  prove floors.sum() <= lines.sum(pool.minimum_of)
  money.split_between(limit, caps, money.fit(floors, limit), caps)
}
