import time
import zone { Zone }
import ./account { Reason, Spending, State, Status }
import ./calendar { Calendar, flat_curve }
import ./caps/standing { is_above_ceiling }
import ./money { Cents }

fn noon_in_march(day: Int, lines: [Line]) -> Statement {
  now = time.parse("2027-03-{day.zero_pad(2)}T12:00:00Z") else panic("March has that day")
  Statement { calendar: Calendar.at(now, Zone.new_utc()), lines }
}

// `earlier` was spent before today.
fn campaign(allowance: Amount, earlier: Amount = 0, today: Amount = 0, cap: Cents = 0) -> Line {
  spending = Spending { confirmed: earlier, estimated: today, today }
  Line {
    allowance,
    spending,
    state: State { status: :running, cap },
    reported_through: Moment.epoch(),
  }
}

fn stuck(line: Line) -> Line { Line { ..line, is_stuck: true } }

fn caps_on(day: Int, lines: [Line]) -> List<Amount>? {
  assign(noon_in_march(day, lines), flat_curve)?.caps
}

test "each campaign's money is spread over the days that are left" {
  expect caps_on(1, [campaign(3100), campaign(6230)]) == [100, 200]
  expect caps_on(22, [campaign(3100, earlier: 2600), campaign(6200, earlier: 200)]) == [50, 600]
}

test "today's spending doesn't move today's cap" {
  expect caps_on(1, [campaign(3100, today: 60)]) == [100]
  expect caps_on(1, [campaign(3100, today: 60, cap: 100)]) is none
}

test "one campaign's overspending is taken from the others" {
  lines = [campaign(1000, earlier: 1900), campaign(1000), campaign(2000)]
  expect caps_on(22, lines) == [0, 70, 140]
}

test "with no money left, every cap is 0" {
  expect caps_on(10, [campaign(1000, earlier: 2500, cap: 5), campaign(1000, cap: 5)]) == [0, 0]
  expect caps_on(10, [campaign(1000, today: 2500, cap: 5), campaign(1000, cap: 5)]) == [0, 0]
}

test "on the last day, a cap stays while it's affordable, and a new one fits in what's left" {
  expect caps_on(31, [campaign(1000, earlier: 900, today: 60, cap: 100)]) is none
  expect caps_on(31, [campaign(1000, earlier: 910, today: 60, cap: 100)]) == [30]
  expect caps_on(31, [campaign(1000, earlier: 700, today: 60, cap: 100)]) == [240]
}

test "money is held back for a campaign whose cap can't be cut" {
  expect caps_on(31, [stuck(campaign(100, today: 10, cap: 150)), campaign(100)]) == [0, 50]
}

test "a campaign that has never had a report is cut like any other, but isn't raised" {
  (cap, expected) = each((150, 100), (40, 40))
  unreported = Line { ..campaign(3100, cap: cap), reported_through: none }
  expect caps_on(1, [unreported, campaign(3100)]) == [expected, 100]
}

fn with_ceiling(line: Line, ceiling: Cents) -> Line { Line { ..line, ceiling } }

test "a ceiling limits a cap, and what it keeps back goes to nobody else" {
  (ceiling, expected) = each((0, 0), (60, 60), (101, 100))
  expect caps_on(1, [with_ceiling(campaign(3100), ceiling), campaign(3100)]) == [expected, 100]
}

fn with_minimum(line: Line, minimum: Cents) -> Line { Line { ..line, share: 1, minimum } }

test "a minimum raises a cap that's below it, and no other" {
  (minimum, expected) = each((0, 100), (99, 100), (101, 101), (500, 500))
  expect caps_on(1, [with_minimum(campaign(3100), minimum), campaign(3100)]) == [expected, 100]
}

test "a minimum outlasts its campaign's own budget, and the overspend is taken from the others" {
  lines = [with_minimum(campaign(1000, earlier: 1100), 70), campaign(2000)]
  expect caps_on(22, lines) == [70, 190]
}

test "a campaign that sits out has no minimum, but one that's paused for a refused cap does" {
  (status, reason, expected) = each<(Status, Reason, Amount)>(
    (:paused_by_person, :cap_refused, 100),
    (:paused_by_pacer, :page_broken, 100),
    (:paused_by_pacer, :cap_refused, 150),
  )
  line = Line { ..campaign(3100), state: State { status, cap: 0 }, pause_reason: reason }
  expect caps_on(1, [with_minimum(line, 150)]) == [expected]
}

test "a campaign with a share of 0 has no minimum" {
  expect caps_on(1, [Line { ..campaign(0, cap: 50), minimum: 50 }, campaign(3100)]) == [0, 100]
}

test "a campaign that has never had a report isn't raised to its minimum, nor cut below it" {
  (cap, expected) = each((40, 40), (120, 120), (200, 150))
  unreported = Line { ..campaign(3100, cap: cap), reported_through: none }
  expect caps_on(1, [with_minimum(unreported, 150), campaign(3100)]) == [expected, 100]
}

test "when the money runs short, the others are scaled down, and then the minimum" {
  (minimum, expected) = each((280, [450, 270, 280]), (1000, [0, 0, 1000]), (1001, [0, 0, 1000]))
  lines = [campaign(500, cap: 500), campaign(300, cap: 300), campaign(200, cap: 200)]
  expect caps_on(31, lines[..2] + [with_minimum(lines[2], minimum)]) == expected
}

test "with no money left, a minimum gets nothing" {
  lines = [with_minimum(campaign(1000, earlier: 2000, cap: 50), 50), campaign(1000)]
  expect caps_on(10, lines) == [0, 0]
}

test "a minimum only changes how caps are scaled down if one would go below it" {
  (minimum, expected) = each((25, [75, 25]), (40, [60, 40]))
  lines = [campaign(150, today: 100), with_minimum(campaign(50), minimum)]
  expect caps_on(31, lines) == expected
}

test "caps that are trimmed for a stuck campaign keep their minimums" {
  lines = [stuck(campaign(100, cap: 150)), campaign(100), with_minimum(campaign(100), 90)]
  expect trim(noon_in_march(31, lines), [100, 100, 100]) == [0, 60, 90]
}

// Takes each campaign's money for the last day, what it has spent of that, and its cap.
fn in_place(campaigns: [(Amount, Amount, Cents)]) -> List<Line> {
  campaigns.map(((allowance, today, cap)) => Line {
    ..campaign(allowance, today: today, cap: cap),
    has_todays_cap: true,
  })
}

fn on_last_day(lines: [Line]) -> Assignment? { assign(noon_in_march(31, lines), flat_curve) }

test "the day's caps stand while what they can still spend fits, even above what they're due" {
  expect on_last_day(in_place([(90, 50, 100), (110, 50, 100)])) is none
}

test "a shortfall is taken from the campaign that strands the least, or the first on a tie" {
  expect on_last_day(in_place([(100, 10, 100), (99, 10, 100)]))
    == Assignment { caps: [99, 0], only: [0] }
  expect on_last_day(in_place([(299, 200, 300), (100, 50, 100)]))
    == Assignment { caps: [0, 99], only: [1] }
  expect on_last_day(in_place([(100, 95, 100), (90, 10, 100)]))
    == Assignment { caps: [0, 85], only: [1] }
}

test "a shortfall takes a campaign below its minimum only if no other can cover it" {
  var lines = in_place([(100, 10, 100), (99, 10, 100)])
  lines[0] = with_minimum(lines[0], 99)
  expect on_last_day(lines) == Assignment { caps: [99, 0], only: [0] }

  lines[0].minimum = 100
  expect on_last_day(lines) == Assignment { caps: [0, 99], only: [1] }

  lines[1] = each(with_minimum(lines[1], 100), in_place([(99, 100, 100)])[0])
  expect on_last_day(lines)?.only == [0]
}

test "a stuck campaign is passed over, and its money is held back from the one that's cut" {
  var lines = in_place([(99, 10, 100), (100, 10, 100), (100, 10, 100)])
  lines[0] = Line { ..stuck(lines[0]), has_todays_cap: each(false, true) }
  expect on_last_day(lines) == Assignment { caps: [0, 99, 0], only: [1] }
}

test "all the caps are cut if no one campaign can cover the shortfall" {
  expect on_last_day(in_place([(70, 50, 100), (70, 50, 100)])) == Assignment { caps: [20, 20] }
  expect on_last_day(in_place([(70, 100, 100), (70, 50, 100)])) == Assignment { caps: [0, 0] }
}

test "a new day's caps, raises and caps that all fit are assigned together" {
  var lines = in_place([(90, 1, 100), (110, 1, 100)])
  lines[each(0, 1)].has_todays_cap = false
  expect on_last_day(lines) == Assignment { caps: [89, 109] }
  expect on_last_day(in_place([(200, 50, 100), (200, 50, 100)])) == Assignment { caps: [150, 150] }
  expect on_last_day(in_place([(90, 0, 100), (110, 0, 100)])) == Assignment { caps: [90, 110] }
}

test "a cap above its ceiling is cut while the others stand, however affordable it is" {
  var lines = in_place([(100, 50, 100), (100, 50, 100), (100, 50, 100)])
  lines[1].ceiling = 80
  expect on_last_day(lines) == Assignment { caps: [0, 80, 0], only: [1] }

  // Together they have to fit in the 150 that's left.
  lines[2].ceiling = 80
  expect on_last_day(lines) == Assignment { caps: [0, 75, 75], only: [1, 2] }
}

test "a cap above its ceiling goes back to what's due, so no other has to make room for it" {
  var lines = in_place([(100, 50, 100), (100, 50, 150)])
  lines[1].ceiling = 120
  expect on_last_day(lines) == Assignment { caps: [0, 100], only: [1] }
}

test "caps that are cut to their ceilings keep their minimums" {
  var lines = in_place([(100, 50, 100), (100, 50, 100), (100, 50, 100)])
  lines[1] = with_ceiling(lines[1], 80)
  lines[2] = with_ceiling(with_minimum(lines[2], 80), 80)
  expect on_last_day(lines) == Assignment { caps: [0, 70, 80], only: [1, 2] }
}

test "what's been spent above a ceiling is taken from one campaign, or else from all" {
  var lines = in_place([(200, 100, 200), (100, 50, 100), (20, 30, 90)])
  lines[2].ceiling = 20
  expect on_last_day(lines) == Assignment { caps: [0, 90, 20], only: [2, 1] }

  lines[2] = with_ceiling(in_place([(20, 140, 150)])[0], 20)
  expect on_last_day(lines) == Assignment { caps: [18, 10, 2] }
}

// The first campaign has refused a raise.
fn after_refusal(campaigns: [(Amount, Amount, Cents)]) -> List<Line> {
  var lines = in_place(campaigns)
  lines[0].has_unmet_raise = true
  lines
}

test "a refused raise is tried again by itself, as far as it fits" {
  expect on_last_day(after_refusal([(200, 25, 100), (200, 50, 200)]))
    == Assignment { caps: [200, 0], only: [0] }
  expect on_last_day(after_refusal([(200, 75, 100), (200, 150, 200)]))
    == Assignment { caps: [175, 0], only: [0] }
  expect on_last_day(after_refusal([(200, 100, 100), (200, 200, 200)])) is none
}

test "a cap that can't be afforded with the raise goes back to what's due, or else trims the raise" {
  expect on_last_day(after_refusal([(200, 10, 100), (170, 20, 200)]))
    == Assignment { caps: [170, 170], only: [0, 1] }
  expect on_last_day(after_refusal([(200, 50, 100), (170, 100, 200)]))
    == Assignment { caps: [170, 0], only: [0] }
}

test "another campaign's raise comes before a refused one, and refused ones share what fits" {
  var lines = after_refusal([(200, 25, 100), (200, 25, 100)])
  expect on_last_day(lines) == Assignment { caps: [150, 200], only: [0, 1] }
  lines[1].has_unmet_raise = true
  expect on_last_day(lines) == Assignment { caps: [175, 175], only: [0, 1] }
}

test "caps stand beside a raise that may have been taken, and only a real shortfall is cut" {
  var lines = after_refusal([(200, 50, 100), (100, 10, 100), (100, 10, 100)])
  lines[0] = Line { ..stuck(lines[0]), unconfirmed_cap: 200 }
  expect on_last_day(lines) is none
  lines[1].allowance = 99
  expect on_last_day(lines) == Assignment { caps: [0, 99, 0], only: [1] }
}

test "a raise that's tried again takes none of what a campaign sitting out may have spent" {
  var lines = after_refusal([(200, 90, 100), (200, 190, 250), (100, 10, 0)])
  for edit line in lines { line.share = 1 }
  lines[2] = Line {
    ..lines[2],
    state: State { status: :paused_by_person, cap: 0 },
    most_today: 100,
  }

  expect assign(Statement { ..noon_in_march(31, lines), is_pooled: true }, flat_curve)
    == Assignment { caps: [150, 0, 0], only: [0] }
}

test "the one cut is only for the shortfall, however little the pool has left to divide" {
  var lines = in_place([(300, 30, 300), (99, 10, 100)])
  for edit line in lines { line.share = 1 }
  lines[0].state = State { status: :paused_by_person, cap: 300 }
  lines[0].most_today = 300
  expect assign(Statement { ..noon_in_march(31, lines), is_pooled: true }, flat_curve)
    == Assignment { caps: [299, 0], only: [0] }
}

type Small = Int where 0 <= it <= 300
type LateDay = Int where 29 <= it <= 31

data Drawn { allowance: Small, earlier: Small, today: Small, cap: Small, is_stuck: Bool }

test "caps that have just been assigned aren't assigned again" (
  drawn: List<Drawn>,
  day: LateDay,
  has_todays_cap: Bool,
) {
  var lines = drawn.map(d => Line {
    ..campaign(d.allowance, d.earlier, d.today, d.cap),
    has_todays_cap,
    is_stuck: d.is_stuck,
  })

  new = assign(noon_in_march(day, lines), flat_curve) else return
  for at, edit line in lines {
    if line.is_stuck or (new.only is some(changed) and not changed.has(at)) { continue }
    line.state = State { status: :running, cap: new.caps[at] }
  }

  expect caps_on(day, lines) is none
}

type Share = Int where 0 <= it <= 5

data Member {
  drawn: Drawn,
  share: Share,
  minimum: Small?,
  ceiling: Small?,
  status: Status,
  reason: Reason,
}

fn Member.sits_out(self) -> Bool {
  (@status, @reason) is (:paused_by_person, _) | (:paused_by_pacer, :page_broken)
}

// The config refuses a minimum above the ceiling.
fn Member.line(self, has_todays_cap: Bool) -> Line {
  Line {
    ..campaign(@drawn.allowance + @drawn.earlier, @drawn.earlier, @drawn.today),
    share: @share,
    minimum: min(@minimum else 0, @ceiling else 300),
    ceiling: @ceiling.map(cents => Cents(cents)),
    state: State { status: @status, cap: @drawn.cap },
    pause_reason: @reason,
    has_todays_cap,
    is_stuck: @drawn.is_stuck,
  }
}

test "no cap ends up above its ceiling, and no pooled money is given out twice" (
  members: List<Member>,
  day: LateDay,
  has_todays_cap: Bool,
  is_pooled: Bool,
) {
  lines = members.map(m => m.line(has_todays_cap))
  new = assign(Statement { ..noon_in_march(day, lines), is_pooled }, flat_curve)
    else Assignment { caps: List.filled(lines.size, Amount(0)), only: [] }
  var to_divide: Int = members.sum(m => m.drawn.allowance) / (32 - day)
  for at, m in members {
    is_kept = new.only is some(changed) and not changed.has(at)
    cap = if is_kept { m.drawn.cap } else { new.caps[at] }
    if not m.drawn.is_stuck and m.ceiling is some(ceiling) { expect cap <= ceiling }
    if m.sits_out() {
      to_divide -= m.drawn.today
      if is_pooled and new.only is none { expect cap == 0 }
    }
  }

  if is_pooled { expect new.caps.sum() <= max(to_divide, 0) }
}

test "a day's first caps have the minimums that apply and fit, and aren't assigned again" (
  members: List<Member>,
  day: LateDay,
  is_pooled: Bool,
) {
  // Nothing has been spent yet today. March 30 is a Tuesday.
  curve = Curve { ..flat_curve, tue: 0 }
  lines = members.map(
    m => Member { ..m, drawn: Drawn { ..m.drawn, today: 0, is_stuck: false } }.line(false)
  )
  var statement = Statement { ..noon_in_march(day, lines), is_pooled }
  caps = assign(statement, curve)?.caps else members.map(m => Amount(m.drawn.cap))

  minimums = List.filled_by(
    lines.size,
    at => if day == 30 or members[at].sits_out() or members[at].share == 0 {
      0
    } else {
      Int(lines[at].minimum)
    },
  )
  left: Int = members.sum(m => m.drawn.allowance)
  available = if is_pooled and day == 29 { left / 2 } else { left }
  for at, m in members {
    expect if minimums.sum() <= available {
      caps[at] >= minimums[at]
    } else {
      caps[at] <= minimums[at]
    }

    if day == 30 or (is_pooled and (m.sits_out() or m.share == 0)) { expect caps[at] == 0 }
    if not is_pooled {
      expect caps[at] <= max(minimums[at], m.drawn.allowance / if day == 29 { 2 } else { 1 })
    }

    statement.lines[at].state = State { status: m.status, cap: caps[at] }
  }

  expect caps.sum() <= available and assign(statement, curve) is none
}

// Compares a pool's round with the one that it would have if the statement were known to be right.
fn check_holding_back(day: Int, lines: [Line]) {
  statement = Statement { ..noon_in_march(day, lines), is_pooled: true }
  new = assign(statement, flat_curve) else return

  // No cap is raised with money that may be gone.
  due = pool.due_today(statement, flat_curve)
  for at, line in lines { expect new.caps[at] <= max(standing_cap(line), due[at]) }

  certain = lines.map(line => Line { ..line, most_today: line.spending.today })
  usual = assign(Statement { ..statement, lines: certain }, flat_curve)
    else panic("the caps would otherwise have stood")
  usually_changed = usual.only else return
  expect new.only is not none

  // A cap above its ceiling is replaced by a new one, on which any shortfall then depends.
  if lines.any(is_above_ceiling) { return }
  if not lines.any(line => line.has_unmet_raise) { expect new == usual }
  for at in new.only else [] {
    if new.caps[at] > standing_cap(lines[at]) { continue }
    expect usually_changed.has(at) and usual.caps[at] < standing_cap(lines[at])
  }
}

data Doubtful { member: Member, may_have_spent: Small, has_unmet_raise: Bool }

test "holding back what may have been spent replaces no caps that would otherwise stand" (
  members: [Doubtful; 6],
) {
  lines = members.map(m => Line {
    ..m.member.line(has_todays_cap: true),
    allowance: m.member.drawn.earlier + m.member.drawn.today + m.member.drawn.allowance / 4,
    most_today: m.member.drawn.today + m.may_have_spent,
    has_unmet_raise: m.has_unmet_raise,
  })

  for start in 0..5 {
    for end in start + 2..=6 {
      for day in [30, 31] { check_holding_back(day, lines[start..end]) }
    }
  }
}

// Drawn caps are seldom just what's due, or just affordable.
test "holding back replaces no caps in any small pool, with ceilings, stuck caps or a refusal" {
  (day, allowance) = each((31, 99), (31, 100), (31, 200), (30, 400))
  today = each(10, 60, 95)
  ceiling = each<Cents?>(none, 150)
  stuck_at = each<Int?>(none, 0, 1)
  refused_at = each<Int?>(none, 1)
  amounts: [Cents] = [0, 100, 150, 200]
  for n in 0..64 {
    caps = [amounts[n % 4], amounts[n / 4 % 4], amounts[n / 16]]
    var lines = in_place(caps.map(cap => (allowance, today, cap)))
    for at, edit line in lines {
      line = Line { ..line, share: 1, is_stuck: at == stuck_at, has_unmet_raise: at == refused_at }
      if at > 0 { line.ceiling = ceiling }
    }

    lines[0].state = State { status: :paused_by_person, cap: caps[0] }
    for most_today in [100, 200, 400] {
      lines[0].most_today = most_today
      check_holding_back(day, lines)
    }
  }
}
