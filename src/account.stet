// All that's known of one campaign: what its platform has said, and what follows from that.
import json { Json }
import time { Date }
import ./calendar { Calendar, Day }
import ./figures { Figure, Figures, cents_of }
import ./history { History, Stretch }
import ./money { Amount, Cents }

pub type Status = running | paused_by_pacer | paused_by_person

// Why the pacer has paused a campaign. Its platform doesn't keep that.
pub type Reason = page_broken | cap_refused

pub table label(status: Status, reason: Reason) -> Str {
  :running          | _            => "running"
  :paused_by_pacer  | :page_broken => "paused: page broken"
  :paused_by_pacer  | :cap_refused => "paused: cap refused"
  :paused_by_person | _            => "paused by a person"
}

// A cap that a platform has been asked for, and the day that it was for.
pub data AskedCap { date: Date, cap: Cents }

// How a campaign is set on its platform.
pub data State is Json { status: Status, cap: Cents }

// A platform's figures, which cover all spending up to `reported_through`.
pub data Report is Json { reported_through: Moment, days: List<ReportedDay> }
pub data ReportedDay { date: Date, cents: Cents, revision: Int }

// The figure that counts for a date once these have arrived: the one with the highest revision, or
// the last to arrive if there's a tie. It's always just one of them, and never a sum.
pub spec fn newest(held: Figure?, arrivals: [ReportedDay], date: Date) -> Figure? {
  claim result == held or any day in arrivals {
    day.date == date and result == Figure { cents: day.cents, revision: day.revision }
  }

  claim if held is some(earlier) { result is some(kept) and kept.revision >= earlier.revision }
  claim every day in arrivals {
    if day.date == date { result is some(kept) and kept.revision >= day.revision }
  }

  last = arrivals.last() else return held
  before = newest(held, arrivals[..arrivals.size - 1], date)
  if last.date != date or (before is some(kept) and kept.revision > last.revision) { return before }
  Figure { cents: last.cents, revision: last.revision }
}

// Each poll repeats the whole month, and that counts nothing twice.
pub proof fn a_repeat_changes_nothing(held: Figure?, arrivals: [ReportedDay], date: Date) {
  spec once = newest(held, arrivals, date)
  claim newest(once, arrivals, date) == once
}

// A month's spending. `today` is the part of the other two that falls on the current day.
pub data Spending { confirmed: Amount = 0, estimated: Amount = 0, today: Amount = 0 }

pub fn Spending.total(self) -> Amount { @confirmed + @estimated }

// The platform's task sets the cap, and only the page watcher resumes. Either may look while the
// other's change is on its way, so each one's look settles only its own kind of change. A look
// that follows a refused cut settles neither.
pub type Account {
  pub readonly state: State,
  pub readonly reported_through: Moment? = none,
  // The highest that it may have been given since the platform's task saw `state.cap`.
  pub readonly unconfirmed_cap: Cents = 0,
  // The pacer's pause may have ended, whatever `state.status` says.
  may_be_resumed: Bool = false,
  pub readonly pause_reason: Reason = :page_broken,
  // The latest that the platform refused or didn't take, until a cut is taken or none is needed.
  refused_cut: AskedCap? = none,
  // The latest, until the cap is seen to have reached it.
  pub readonly unmet_raise: AskedCap? = none,
  // The latest day whose cap has been put in place.
  pub readonly settled_on: Date? = none,
  figures: Figures,
  history: History,
}

pub Account is Json

fn Account.may_be_running(self) -> Bool { @state.status is :running or @may_be_resumed }

// The most that it could spend in a day, if every unsettled change has taken effect.
fn Account.possible_cap(self) -> Cents {
  claim if @state.status is :running or @may_be_resumed {
    result == max(@state.cap, @unconfirmed_cap)
  } else {
    result == 0
  }

  if @may_be_running() { max(@state.cap, @unconfirmed_cap) } else { 0 }
}

// Opens an account for a campaign that's seen for the first time. If it's paused, it may have been
// running until a moment ago.
pub fn Account.new(now: Moment, state: State) -> Account {
  claim result.state == state and result.reported_through is none
  claim every day: Date { result.figures.held(day) is none }
  claim every ms: Int {
    result.history.cap_at(ms)
      == if ms < now.ms() or state.status is :running { state.cap } else { 0 }
  }

  var account = Account { state, figures: Figures.new(), history: History.new(now, state.cap) }
  account.observe(now, state, :platform_task)
  account
}

pub type Observer = platform_task | page_watcher | cap_enforcer

pub spec fn Account.has_observed(
  self,
  earlier: Account,
  now: Moment,
  seen: State,
  observer: Observer,
) -> Bool {
  only_its_task_settles_the_cap = if observer is :platform_task {
    @state == seen and @unconfirmed_cap == 0
  } else {
    @state == State { ..earlier.state, status: seen.status }
      and @unconfirmed_cap >= earlier.unconfirmed_cap
      and max(@state.cap, @unconfirmed_cap)
        == max(max(@state.cap, earlier.unconfirmed_cap), seen.cap)
  }

  only_the_watcher_settles_a_resume = @may_be_resumed
    == (observer is not :page_watcher
      and seen.status is :paused_by_pacer
      and earlier.may_be_running())

  only_its_task_settles_the_cap
    and only_the_watcher_settles_a_resume
    and @refused_cut == earlier.refused_cut
    and @reported_through == earlier.reported_through
    and identical(@figures, earlier.figures)
    and every ms: Int {
      @history.cap_at(ms) == earlier.history.cap_once_seen(now, @possible_cap(), ms)
    }
}

pub fn Account.observe(edit self, now: Moment, seen: State, observer: Observer) {
  claim @has_observed(old self, now, seen, observer)

  @may_be_resumed =
    observer is not :page_watcher and seen.status is :paused_by_pacer and @may_be_running()
  if observer is :platform_task {
    @state = seen
    @unconfirmed_cap = 0
    if @unmet_raise is some(raise) and seen.cap >= raise.cap { @unmet_raise = none }
  } else {
    @state.status = seen.status
    if seen.cap > @state.cap { @unconfirmed_cap = max(@unconfirmed_cap, seen.cap) }
  }

  @history.update(now, @possible_cap())
}

pub type Change = cap(Cents) | resume

pub spec fn Account.has_anticipated(self, earlier: Account, now: Moment, change: Change) -> Bool {
  keeps_past = every ms: Int {
    if ms < now.ms() { @history.cap_at(ms) >= earlier.history.cap_at(ms) }
  }

  allows_for_both = every ms: Int {
    if ms >= max(now, earlier.history.updated_at).ms() {
      @history.cap_at(ms) == max(earlier.history.cap_at(ms), @possible_cap())
    }
  }

  unconfirmed_cap = max(earlier.unconfirmed_cap, if change is :cap(asked) { asked } else { 0 })
  may_be_resumed = earlier.may_be_resumed or change is :resume
  keeps_past
    and allows_for_both
    and identical(self, Account { ..earlier, unconfirmed_cap, may_be_resumed, history: @history })
}

// Notes a change that the platform is about to be asked for. It may take effect with no reply, so
// until it's settled, the estimate goes by whichever state spends more.
pub fn Account.anticipate(edit self, now: Moment, change: Change) {
  claim @has_anticipated(old self, now, change)

  match change {
    :cap(asked) => @unconfirmed_cap = max(@unconfirmed_cap, asked)
    :resume => @may_be_resumed = true
  }

  @history.allow_for(now, @possible_cap())
}

pub spec fn Account.has_recorded(
  self,
  earlier: Account,
  calendar: Calendar,
  report: Report,
) -> Bool {
  has_newest_figures = every date: Date {
    if date >= calendar.month().first_day() {
      @figures.held(date) == newest(earlier.figures.held(date), report.days, date)
    }
  }

  // Only time that has passed and that a report has covered counts as reported.
  through = @reported_through else return false
  covered = min(report.reported_through, calendar.now)
  is_covered = covered <= through <= calendar.now
    and (through == covered or through == earlier.reported_through)

  keeps_unreported_caps = every ms: Int {
    if ms >= through.ms() { @history.cap_at(ms) == earlier.history.cap_at(ms) }
  }

  keeps_state = @state == earlier.state
    and @unconfirmed_cap == earlier.unconfirmed_cap
    and @may_be_resumed == earlier.may_be_resumed
    and @refused_cut == earlier.refused_cut
  has_newest_figures and is_covered and keeps_unreported_caps and keeps_state
}

pub fn Account.record(edit self, calendar: Calendar, report: Report) {
  claim @has_recorded(old self, calendar, report)

  for at, day in report.days {
    invariant every date: Date {
      @figures.held(date) == newest((old @figures).held(date), report.days[..at], date)
    }

    @figures.record(day.date, Figure { cents: day.cents, revision: day.revision })
  }

  // No report covers the future, whatever the platform's clock says. A stale one doesn't take back
  // what's been covered, unless our own clock has been set back since.
  var through = min(report.reported_through, calendar.now)
  if @reported_through is some(held) and through < held <= calendar.now { through = held }
  @reported_through = through

  // Our clock alone may be wrong about the new month.
  if through >= calendar.days[0].start { @figures.forget_before(calendar.month()) }
  @history.forget_before(through)
}

// The campaign was running all through this stretch of the day, and no report has covered it.
spec fn Account.ran_unreported(self, day: Day, now: Moment, stretch: Stretch) -> Bool {
  day.start.ms() <= stretch.start < stretch.end <= min(day.end, now).ms()
    and (@reported_through else day.start).ms() <= stretch.start
    and @history.is_never_below(stretch)
}

fn Account.unreported(self, day: Day, now: Moment) -> Amount {
  claim every stretch: Stretch {
    if @ran_unreported(day, now, stretch) {
      stretch.is_paid_for(day, now, cents_of(@figures.held(day.date)), result)
    }
  }

  claim if @reported_through is some(through) and through >= min(day.end, now) { result == 0 }

  @history.unreported(day, @figures.on(day.date), @reported_through else day.start, now)
}

pub fn Account.spending(self, calendar: Calendar) -> Spending {
  claim result.confirmed == calendar.days.sum(day => cents_of(@figures.held(day.date)))
  claim result.estimated == calendar.days.sum(day => @unreported(day, calendar.now))
  claim result.today == @figures.on(calendar.today.date) + @unreported(calendar.today, calendar.now)

  Spending {
    confirmed: @figures.total(calendar.days.map(day => day.date)),
    estimated: calendar.days.sum(day => @unreported(day, calendar.now)),
    today: @figures.on(calendar.today.date) + @unreported(calendar.today, calendar.now),
  }
}

// The most that today may have cost so far, if the campaign doesn't spend evenly.
pub fn Account.most_today(self, calendar: Calendar) -> Cents {
  // It has spent any cap that it ran under for an unreported hour.
  claim every stretch: Stretch {
    if @ran_unreported(calendar.today, calendar.now, stretch) {
      stretch.end - stretch.start < (1h).ms() or result >= stretch.cap
    }
  }

  day = calendar.today
  @history.most_spent(day, @figures.on(day.date), @reported_through else day.start, calendar.now)
}

pub fn Account.note_refusal(edit self, cut: AskedCap) {
  claim identical(self, Account { ..old self, refused_cut: cut })

  @refused_cut = cut
}

pub fn Account.note_raise(edit self, raise: AskedCap) {
  claim identical(self, Account { ..old self, unmet_raise: raise })

  @unmet_raise = raise
}

// Notes that the campaign's cap has been looked at for this day, and needs no cut, or no more.
pub fn Account.settle_cap(edit self, date: Date) {
  claim identical(self, Account { ..old self, refused_cut: none, settled_on: date })

  @refused_cut = none
  @settled_on = date
}

// After an earlier day's refusal, it's undecided until today's cap has been asked for.
pub type CapVerdict = reached | clear | undecided

// Says whether today's spending has reached a refused cap. `standing` is the cap that it has now.
pub fn Account.judge_cap(self, calendar: Calendar, standing: Cents) -> CapVerdict {
  claim match @refused_cut {
    some(cut) if cut.cap < standing => if cut.date == calendar.today.date {
      result == if @spending(calendar).today >= cut.cap { :reached } else { :clear }
    } else {
      result is :undecided
    }
    else => result is :clear
  }

  cut = @refused_cut else return :clear
  if standing <= cut.cap { return :clear }
  if cut.date != calendar.today.date { return :undecided }
  if @spending(calendar).today >= cut.cap { :reached } else { :clear }
}

// Returns true if the reason is a new one.
pub fn Account.explain_pause(edit self, reason: Reason) -> Bool {
  claim identical(self, Account { ..old self, pause_reason: reason })

  replace(edit @pause_reason, reason) != reason
}
