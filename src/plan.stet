// One round's caps, from when they're assigned until they've been sent.
import ./calendar { Curve }
import ./caps
import ./caps/assignment { Assignment, gets_new_cap }
import ./caps/decision { is_retry_due }
import ./caps/terms {
  room_for_new_caps, room_for_standing_caps, still_to_spend, still_to_spend_after,
}
import ./money { Cents }
import ./statement { Line, Statement }

pub type Plan { pub readonly lines: List<Line>, pub readonly assigned: Assignment }
  claim @assigned.caps.size == @lines.size and @assigned.caps.sum() <= room_for_new_caps(@lines)

// Returns none if the standing caps should stay.
pub fn Plan.new(statement: Statement, curve: Curve) -> Plan? {
  claim if result is some(plan) { plan.lines == statement.lines }
  claim if result is none { caps.assign(statement, curve) is none }
  claim if result is some(plan) { caps.assign(statement, curve) == plan.assigned }

  // Caps are only left standing if they're affordable.
  claim if result is none {
    still_to_spend(statement.lines) <= room_for_standing_caps(statement.lines)
  }

  claim if result is some(plan) and plan.assigned.only is some(only) {
    still_to_spend_after(plan.lines, plan.assigned) <= room_for_standing_caps(plan.lines)
      and every at in only {
        at < plan.lines.size
          and (plan.moves(at, :cut)
            or (plan.assigned.caps[at] > (plan.lines[at].state?.cap else 0)
              and is_retry_due(statement, curve)))
      }
  }

  Plan { lines: statement.lines, assigned: try caps.assign(statement, curve) }
}

// Fits the caps to a later statement, in which more campaigns are stuck. No cap rises, so any mix
// of those sent before and after this still fits in the money that was left at first.
pub fn Plan.trim(edit self, statement: Statement) {
  require statement.lines.size == @lines.size
  proved require @assigned.only is none
  claim @lines == statement.lines and @assigned.only is none
  claim every at, cap in @assigned.caps { cap <= (old @assigned.caps)[at] }

  @assigned.caps = caps.trim(statement, @assigned.caps)
  @lines = statement.lines
}

// A cap to send, to the campaign on line `at`. Only a Plan can make one.
pub type CapChange { pub readonly at: Size, pub readonly from: Cents, pub readonly cap: Cents }

// Changes are found by their campaigns' names.
pub type CapChanges = Map<Text, CapChange>

pub type Direction = cut | raise

// The line's cap has to move in this direction.
pub spec fn Plan.moves(self, at: Int, direction: Direction) -> Bool {
  line = @lines[at]
  standing = line.state?.cap else return false
  not line.is_stuck
    and gets_new_cap(@assigned, at)
    and if direction is :cut {
      @assigned.caps[at] < standing
    } else {
      @assigned.caps[at] > standing
    }
}

pub fn Plan.changes(self, direction: Direction) -> CapChanges {
  claim every at, line in @lines {
    if @moves(at, direction) { result.has(line.name) }
  }

  claim every name, change in result {
    change.at < @lines.size
      and name == @lines[change.at].name
      and change.cap == @assigned.caps[change.at]
      and @moves(change.at, direction)
  }

  var changes = Map<Text, CapChange>()
  for at, line in @lines {
    if not @assigned.includes(at) { continue }
    from = line.state?.cap else continue
    cap = @assigned.caps[at]
    does_move = if direction is :cut { cap < from } else { cap > from }
    if does_move and not line.is_stuck { changes[line.name] = CapChange { at, from, cap } }
  }

  changes
}
