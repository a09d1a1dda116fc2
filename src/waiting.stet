// Decides whether a round waits for slow polls. A slow platform's money is held back, so while the
// day's caps are being spared, a round without it would cut deeper, and that isn't put back.
import ./calendar { Curve }
import ./caps/decision { decide }
import ./caps/room
import ./caps/standing { is_above_ceiling, standing_caps, unspent_caps }
import ./caps/terms { is_within, room_for_standing_caps, still_to_spend }
import ./history { fastest_spend }
import ./plan { Plan }
import ./statement { Statement }

// Returns how long the round may wait for the campaigns that are stuck because they're still being
// `polled`. It's 0 if it shouldn't wait.
pub fn time_to_wait(statement: Statement, polled: Set<Text>, curve: Curve) -> Duration {
  spec lines = statement.lines
  claim result <= 0s or every line in lines {
    line.is_stuck or is_within(line.state?.cap else 0, line.ceiling)
  }

  // Even at a whole cap an hour, the others don't get to the money that the stuck ones may spend.
  claim still_to_spend(lines) <= room_for_standing_caps(lines)
    or lines.sum(line => if line.is_stuck { 0 } else { line.state?.cap else 0 }) * result.ms()
      <= room_for_standing_caps(lines) * (1h).ms()

  var if_quick = copy statement
  for edit line in if_quick.lines {
    if polled.has(line.name) { line.is_stuck = false }
  }

  if not decide(if_quick, curve).is_sparing() { return 0s }
  if statement.lines.any(is_above_ceiling) { return 0s }
  hurried = Plan.new(statement, curve) else return 0s
  if hurried.assigned.only is none and hurried.changes(:cut).is_empty() { return 0s }

  left = room.for_standing_caps(statement)
  if unspent_caps(statement.lines) <= left { return forever }
  standing = standing_caps(statement.lines).sum()
  Duration.from_ms(Int(i128(left) * i128(fastest_spend.ms()) / i128(standing)))
}
