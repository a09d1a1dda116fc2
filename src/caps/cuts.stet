// Cuts as few caps as it can, on a day when replacing them all would scale them down.
import ../money { Amount }
import ../pool
import ../statement { Line }
import ./assignment { Assignment, gets_new_cap }
import ./room
import ./standing { is_above_ceiling, standing_cap, unspent_cap, unspent_caps }
import ./terms {
  can_spend_after, can_still_spend, is_within, still_to_spend, still_to_spend_after,
  still_to_spend_with,
}

// They're only cuts, they include every cap that's above its ceiling, and they fit in the room.
spec fn are_sound(cuts: Assignment, lines: [Line], room_for_new: Int) -> Bool {
  only = cuts.only else return false
  cuts.caps.size == lines.size
    and cuts.caps.sum() <= room_for_new
    and (every at in only {
      at < lines.size and not lines[at].is_stuck and cuts.caps[at] < standing_cap(lines[at])
    })
    and every at, line in lines {
      is_within(cuts.caps[at], line.ceiling)
        and (only.has(at) or (cuts.caps[at] == 0 and not is_above_ceiling(line)))
    }
}

// Replaces each cap that's above its ceiling with the one that's due, as far as those fit.
fn cut_to_ceilings(lines: [Line], due: [Amount], room_for_new: Amount) -> Assignment {
  proved require due.size == lines.size
  proved require every at, line in lines { is_within(due[at], line.ceiling) }
  claim are_sound(result, lines, room_for_new)
  claim result.only is some(only) and every at in only { is_above_ceiling(lines[at]) }

  var caps = List.filled(lines.size, Amount(0)), only = List<Size>()
  for at, line in lines {
    invariant caps.size == lines.size
    invariant every i in only { i < at and is_above_ceiling(lines[i]) }
    invariant every i in 0..lines.size {
      if i < at and is_above_ceiling(lines[i]) {
        only.has(i) and caps[i] == due[i]
      } else {
        caps[i] == 0
      }
    }

    if not is_above_ceiling(line) { continue }
    caps[at] = due[at]
    only.push(at)
  }

  Assignment { caps: room.scale_to(room_for_new, lines, caps), only }
}

// Returns the lines as they'll be once these cuts are made.
fn after_cuts(lines: [Line], cuts: Assignment) -> List<Line> {
  proved require cuts.caps.size == lines.size
  proved require cuts.only is some(only)
    and every at in only { at < lines.size and cuts.caps[at] < standing_cap(lines[at]) }
  claim result.size == lines.size
  claim still_to_spend(result) == still_to_spend_after(lines, cuts)
  claim every at, line in result {
    line.is_stuck == lines[at].is_stuck
      and line.spending == lines[at].spending
      and standing_cap(line)
        == if gets_new_cap(cuts, at) { cuts.caps[at] } else { standing_cap(lines[at]) }
  }

  claim if cuts.only is some([]) { result == lines }

  var lowered = copy lines
  for at, edit line in lowered {
    if cuts.includes(at) and edit line.state is some(state) { state.cap = cuts.caps[at] }
  }

  proof sums_agree(lines, cuts, lowered, lines.size)
  lowered
}

proof fn sums_agree(lines: [Line], new: Assignment, lowered: [Line], count: Int) {
  require 0 <= count <= lines.size and lines.size == new.caps.size == lowered.size
  require every at, line in lowered {
    (if line.is_stuck { 0 } else { can_still_spend(line) }) == can_spend_after(lines, new, at)
  }

  claim still_to_spend(lowered[..count])
    == range_list(0, count).sum(at => can_spend_after(lines, new, at))

  if count > 0 { sums_agree(lines, new, lowered, count - 1) }
}

// Assignment the caps that are above their ceilings, and takes any shortfall that's left from one
// campaign. Returns none if no one campaign can cover it. The new caps have to fit in
// `room_for_new`, and what can still be spent in `room_for_standing`.
pub fn cut_few(
  lines: [Line],
  due: [Amount],
  room_for_new: Amount,
  room_for_standing: Amount,
) -> Assignment? {
  proved require due.size == lines.size
  proved require every at, line in lines { is_within(due[at], line.ceiling) }
  claim if result is some(cuts) {
    are_sound(cuts, lines, room_for_new) and still_to_spend_after(lines, cuts) <= room_for_standing
  }

  spec within_ceilings = after_cuts(lines, cut_to_ceilings(lines, due, room_for_new))
  spec excess = still_to_spend(within_ceilings) - room_for_standing
  claim (result is none)
    == (excess > 0 and within_ceilings.all(line => line.is_stuck or can_still_spend(line) < excess))

  // With no cap above its ceiling, it makes just the one cut, for the real shortfall.
  claim if not lines.any(is_above_ceiling) and unspent_caps(lines) > room_for_standing {
    match cut_one(lines, unspent_caps(lines) - room_for_standing, room_for_new) {
      some(cut) => result is some(cuts) and cuts.only == [cut.at] and cuts.caps[cut.at] == cut.cap
      none => result is none
    }
  }

  var cuts = cut_to_ceilings(lines, due, room_for_new)
  lowered = after_cuts(lines, cuts)
  shortfall = unspent_caps(lowered) - room_for_standing
  prove if not lines.any(is_above_ceiling) {
    cuts.only is some([]) and lowered == lines and cuts.caps.sum() == 0
  }

  if shortfall <= 0 { return cuts }

  spec first = cuts
  cut = try cut_one(lowered, shortfall, room_for_new - cuts.caps.sum())
  cuts.include(cut.at, cut.cap)
  proof sum_differs_at(
    range_list(0, lines.size),
    cut.at,
    at => can_spend_after(lines, first, at),
    at => can_spend_after(lines, cuts, at),
  )
  cuts
}

// `loss` is how much less the campaign on line `at` can spend today under `cap`.
data Cut { at: Size, cap: Amount, loss: Int, is_below_minimum: Bool }

// Takes the shortfall from the campaign that loses the least by it, if any has that much unspent.
// One that would be left below its minimum is the last resort.
fn cut_one(lines: [Line], shortfall: Amount, room_for_new: Amount) -> Cut? {
  claim (result is none) == lines.all(line => line.is_stuck or can_still_spend(line) < shortfall)
  claim if result is some(cut) {
    cut.at < lines.size
      and not lines[cut.at].is_stuck
      and can_still_spend(lines[cut.at]) >= shortfall
      and cut.cap == min(standing_cap(lines[cut.at]) - shortfall, room_for_new)
  }

  // It goes below a minimum only if every other cut would. Among cuts that are alike in that, no
  // other campaign's would let more be spent, nor would an earlier one's let as much.
  claim if result is some(cut) {
    every other, line in lines {
      if not line.is_stuck and can_still_spend(line) >= shortfall {
        their_cap = min(standing_cap(line) - shortfall, room_for_new)
        ours = still_to_spend_with(lines, cut.at, cut.cap)
        theirs = still_to_spend_with(lines, other, their_cap)
        is_ours_below = cut.cap < pool.minimum_of(lines[cut.at])
        if is_ours_below == (their_cap < pool.minimum_of(line)) {
          theirs < ours or (theirs == ours and other >= cut.at)
        } else {
          not is_ours_below
        }
      }
    }
  }

  var best: Cut? = none
  for at, line in lines {
    invariant if best is some(held) {
      held.at < at
        and held.loss == still_to_spend(lines) - still_to_spend_with(lines, held.at, held.cap)
        and held.is_below_minimum == (held.cap < pool.minimum_of(lines[held.at]))
    }

    if line.is_stuck or unspent_cap(line) < shortfall { continue }

    // A new cap counts whole, so it can't be above the room, however much of it is already spent.
    cap = min(standing_cap(line) - shortfall, room_for_new)
    loss = unspent_cap(line) - max(cap - line.spending.today, 0)
    is_below_minimum = cap < pool.minimum_of(line)
    if best is some(held) and (held.is_below_minimum, held.loss) <= (is_below_minimum, loss) {
      continue
    }

    best = Cut { at, cap, loss, is_below_minimum }
  }

  best
}
