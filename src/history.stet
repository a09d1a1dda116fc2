// The daily caps that a campaign has run under, from which its unreported spending is estimated.
// A paused campaign counts as having a cap of 0.
import json { Json }
import ./calendar { Day }
import ./money { Amount, Cents }

// A period begins where the one before it ends. The first reaches back as far as it's needed.
data Period { until: Moment, cap: Cents }

pub type History { past: List<Period> = [], current_cap: Cents, pub readonly updated_at: Moment }
  claim every period in @past { period.until <= @updated_at }

pub History is Json

// The cap that's taken to apply at a time, in milliseconds since 1970.
pub spec fn History.cap_at(self, ms: Int) -> Int {
  if @past.find_where(period => ms < period.until.ms()) is some(at) {
    @past[at].cap
  } else {
    @current_cap
  }
}

// Starts a history by supposing that this cap has always applied.
pub fn History.new(now: Moment, cap: Cents) -> History {
  claim result.updated_at == now and every ms: Int { result.cap_at(ms) == cap }

  History { current_cap: cap, updated_at: now }
}

// What `cap_at` should be once `cap` has been seen at `now`. If the cap has changed, that was some
// time since the last update, so the higher of the two is taken to have applied in between.
pub spec fn History.cap_once_seen(self, now: Moment, cap: Int, ms: Int) -> Int {
  if ms >= now.ms() { return cap }
  if ms >= @updated_at.ms() { max(@cap_at(ms), cap) } else { @cap_at(ms) }
}

// Notes the cap that applies now.
pub fn History.update(edit self, now: Moment, cap: Cents) {
  claim @updated_at == now
  claim every ms: Int { @cap_at(ms) == (old self).cap_once_seen(now, cap, ms) }

  // The clock may have been set back.
  @past = @past.map(period => Period { ..period, until: min(period.until, now) })
  if cap != @current_cap {
    until = if cap > @current_cap { min(@updated_at, now) } else { now }
    @past.push(Period { until, cap: @current_cap })
    @current_cap = cap
  }

  @updated_at = now
}

// Notes a cap that may apply from now on, unless the current one is higher.
pub fn History.allow_for(edit self, now: Moment, cap: Cents) {
  claim every ms: Int {
    if ms < now.ms() { @cap_at(ms) >= (old self).cap_at(ms) }
  }

  claim every ms: Int {
    if ms >= max(now, old @updated_at).ms() { @cap_at(ms) == max((old self).cap_at(ms), cap) }
  }

  if cap > @current_cap { @update(now, cap) }
}

pub fn History.forget_before(edit self, moment: Moment) {
  claim every ms: Int {
    if ms >= moment.ms() { @cap_at(ms) == (old self).cap_at(ms) }
  }

  @past.retain(period => period.until > moment)
}

spec fn History.is_never_above(self, cap: Int) -> Bool {
  @current_cap <= cap and every period in @past { period.cap <= cap }
}

spec fn History.is_never_below(self, cap: Int) -> Bool {
  @current_cap >= cap and every period in @past { period.cap >= cap }
}

// The least time in which a platform is supposed to spend a whole cap.
const fastest_spend = 1h

// Returns what's spent of `room` in `elapsed_ms`, if spending all of it takes `needed_ms`.
fn spent_of(room: Int, elapsed_ms: Int, needed_ms: Int) -> Amount {
  claim result <= max(room, 0)
  claim if elapsed_ms > 0 and elapsed_ms >= needed_ms { result >= room }

  if room <= 0 or elapsed_ms <= 0 { return 0 }
  if elapsed_ms >= needed_ms { return room }
  Int((i128(room) * i128(elapsed_ms) + i128(needed_ms) - 1) / i128(needed_ms))
}

// Estimates what was spent on `day` after `reported_through` and before `now`. While the day lasts,
// this supposes that what's left of the cap is spent evenly over the rest of it. Once it's over,
// the next day's caps depend on the answer, so this supposes the worst.
pub fn History.unreported(
  self,
  day: Day,
  confirmed: Cents,
  reported_through: Moment,
  now: Moment,
) -> Amount {
  // Time that has been reported is never estimated as well.
  claim if reported_through >= now or reported_through >= day.end { result == 0 }
  claim every cap: Int {
    if @is_never_above(cap) { result <= max(cap - confirmed, 0) }
  }

  // A day that has ended and isn't fully reported counts as having spent its cap.
  claim every cap: Int {
    if @is_never_below(cap) and max(day.start, reported_through).ms() < day.end.ms() <= now.ms() {
      confirmed + result >= cap
    }
  }

  start = max(day.start, reported_through).ms()
  end = min(day.end, now).ms()
  if start >= end { return 0 }

  day_end = day.end.ms()
  longest_ms = if end == day_end { fastest_spend.ms() } else { day_end - start }
  var at = start, spent: Amount = 0
  for period in @past {
    invariant start <= at <= end
    invariant every cap: Int {
      if @is_never_above(cap) { spent <= max(cap - confirmed, 0) }
    }

    invariant every cap: Int {
      if @is_never_below(cap) and at == day_end { confirmed + spent >= cap }
    }

    until = period.until.ms().clamp(at, end)
    spent += spent_of(period.cap - confirmed - spent, until - at, min(day_end - at, longest_ms))
    at = until
  }

  spent + spent_of(@current_cap - confirmed - spent, end - at, min(day_end - at, longest_ms))
}
