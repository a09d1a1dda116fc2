// All that's known of one campaign: what its platform has said, and what follows from that.
import json { Json }
import time { Date }
import ./calendar { Calendar, Day }
import ./figures { Figure, Figures }
import ./history { History }
import ./money { Amount, Cents }

pub table Status   | label: Str {
  running          | "running"
  paused_by_pacer  | "paused: page broken"
  paused_by_person | "paused by a person"
}

// How a campaign is set on its platform.
pub data State is Json { status: Status, cap: Cents }

fn State.effective_cap(self) -> Cents {
  claim result == if @status is :paused_by_pacer | :paused_by_person { 0 } else { @cap }

  if @status is :running { @cap } else { 0 }
}

// A platform's figures, which cover all spending up to `reported_through`.
pub data Report is Json { reported_through: Moment, days: List<ReportedDay> }
pub data ReportedDay { date: Date, cents: Cents, revision: Int }

// A month's spending. `today` is the part of the other two that falls on the current day.
pub data Spending { confirmed: Amount = 0, estimated: Amount = 0, today: Amount = 0 }

pub fn Spending.total(self) -> Amount { @confirmed + @estimated }

pub type Account {
  pub readonly state: State,
  pub readonly reported_through: Moment? = none,
  figures: Figures,
  history: History,
}

pub Account is Json

// Opens an account for a campaign that's seen for the first time. If it's paused, it may have been
// running until a moment ago.
pub fn Account.new(now: Moment, state: State) -> Account {
  claim result.state == state and result.reported_through is none
  claim every day: Date { result.figures.on(day) == 0 }
  claim every ms: Int {
    result.history.cap_at(ms) == if ms < now.ms() { state.cap } else { state.effective_cap() }
  }

  var account = Account { state, figures: Figures.new(), history: History.new(now, state.cap) }
  account.observe(now, state)
  account
}

pub fn Account.observe(edit self, now: Moment, state: State) {
  claim identical(self, Account { ..old self, state, history: @history })
  claim every ms: Int {
    @history.cap_at(ms) == (old @history).cap_once_seen(now, state.effective_cap(), ms)
  }

  @state = state
  @history.update(now, state.effective_cap())
}

// Notes a change that the platform is about to be asked for. It may take effect with no reply, so
// until the campaign is next observed, the estimate goes by whichever state spends more.
pub fn Account.anticipate(edit self, now: Moment, state: State) {
  claim identical(self, Account { ..old self, history: @history })
  claim every ms: Int {
    if ms < now.ms() { @history.cap_at(ms) >= (old @history).cap_at(ms) }
  }

  claim every ms: Int {
    if ms >= max(now, old @history.updated_at).ms() {
      @history.cap_at(ms) == max((old @history).cap_at(ms), state.effective_cap())
    }
  }

  @history.allow_for(now, state.effective_cap())
}

pub fn Account.record(edit self, calendar: Calendar, report: Report) {
  for day in report.days {
    @figures.record(day.date, Figure { cents: day.cents, revision: day.revision })
  }

  // No report covers the future, whatever the platform's clock says. A stale one doesn't take back
  // what's been covered, unless our own clock has been set back since.
  var through = min(report.reported_through, calendar.now)
  if @reported_through is some(held) and through < held <= calendar.now { through = held }
  @reported_through = through

  @figures.forget_before(calendar.month())
  @history.forget_before(through)
}

fn Account.unreported(self, day: Day, now: Moment) -> Amount {
  @history.unreported(day, @figures.on(day.date), @reported_through else day.start, now)
}

pub fn Account.spending(self, calendar: Calendar) -> Spending {
  Spending {
    confirmed: @figures.total(calendar.days.map(day => day.date)),
    estimated: calendar.days.sum(day => @unreported(day, calendar.now)),
    today: @figures.on(calendar.today.date) + @unreported(calendar.today, calendar.now),
  }
}
