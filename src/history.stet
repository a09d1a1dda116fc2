// The daily caps that a campaign has run under, from which its unreported spending is estimated.
// A paused campaign counts as having a cap of 0.
import json { Json }
import ./calendar { Day }
import ./money { Amount, Cents }

// A period begins where the one before it ends. The first reaches back as far as it's needed.
data Period { until: Moment, cap: Cents }

pub type History { past: List<Period> = [], current_cap: Cents, pub readonly updated_at: Moment }
  claim every period in @past { period.until <= @updated_at }

pub History is Json

// The cap that's taken to apply at a time, in milliseconds since 1970.
pub spec fn History.cap_at(self, ms: Int) -> Int {
  if @past.find_where(period => ms < period.until.ms()) is some(at) {
    @past[at].cap
  } else {
    @current_cap
  }
}

// Starts a history by supposing that this cap has always applied.
pub fn History.new(now: Moment, cap: Cents) -> History {
  claim result.updated_at == now and every ms: Int { result.cap_at(ms) == cap }

  History { current_cap: cap, updated_at: now }
}

// What `cap_at` should be once `cap` has been seen at `now`. If the cap has changed, that was some
// time since the last update, so the higher of the two is taken to have applied in between.
pub spec fn History.cap_once_seen(self, now: Moment, cap: Int, ms: Int) -> Int {
  if ms >= now.ms() { return cap }
  if ms >= @updated_at.ms() { max(@cap_at(ms), cap) } else { @cap_at(ms) }
}

// Notes the cap that applies now.
pub fn History.update(edit self, now: Moment, cap: Cents) {
  claim @updated_at == now
  claim every ms: Int { @cap_at(ms) == (old self).cap_once_seen(now, cap, ms) }

  // The clock may have been set back.
  @past = @past.map(period => Period { ..period, until: min(period.until, now) })
  if cap != @current_cap {
    until = if cap > @current_cap { min(@updated_at, now) } else { now }
    @past.push(Period { until, cap: @current_cap })
    @current_cap = cap
  }

  @updated_at = now
}

// Notes a cap that may apply from now on, unless the current one is higher.
pub fn History.allow_for(edit self, now: Moment, cap: Cents) {
  claim every ms: Int {
    if ms < now.ms() { @cap_at(ms) >= (old self).cap_at(ms) }
  }

  claim every ms: Int {
    if ms >= max(now, old @updated_at).ms() { @cap_at(ms) == max((old self).cap_at(ms), cap) }
  }

  if cap > @current_cap { @update(now, cap) }
}

pub fn History.forget_before(edit self, moment: Moment) {
  claim every ms: Int {
    if ms >= moment.ms() { @cap_at(ms) == (old self).cap_at(ms) }
  }

  @past.retain(period => period.until > moment)
}

// A stretch of time, in milliseconds since 1970, and a cap to compare with the caps during it.
pub spec data Stretch { start: Int, end: Int, cap: Int }

// An estimate pays for an unreported stretch of a day if it has at least the stretch's even part of
// what was left of the cap. Once the day is over, a stretch of an hour takes the whole cap.
pub spec fn Stretch.is_paid_for(
  self,
  day: Day,
  now: Moment,
  confirmed: Int,
  estimate: Int,
) -> Bool {
  room = @cap - confirmed
  length = @end - @start
  estimate * (day.end.ms() - @start) >= room * length
    and (now < day.end or length < (1h).ms() or estimate >= room)
}

// The campaign was running all through the stretch, under its cap or a higher one.
pub spec fn History.is_never_below(self, stretch: Stretch) -> Bool {
  every ms in stretch.start..stretch.end { @cap_at(ms) >= stretch.cap }
}

pub spec fn History.is_never_above(self, stretch: Stretch) -> Bool {
  every ms in stretch.start..stretch.end { @cap_at(ms) <= stretch.cap }
}

// The least time in which a platform is supposed to spend a whole cap.
pub const fastest_spend = 1h

// Returns what's spent of `room` in `elapsed_ms`, if spending all of it takes `needed_ms`.
fn spent_of(room: Int, elapsed_ms: Int, needed_ms: Int) -> Amount {
  claim result <= max(room, 0)
  claim if elapsed_ms <= 0 { result == 0 }
  claim if elapsed_ms > 0 and elapsed_ms >= needed_ms { result >= room }
  claim if 0 <= elapsed_ms <= needed_ms { result * needed_ms >= room * elapsed_ms }

  if room <= 0 or elapsed_ms <= 0 { return 0 }
  if elapsed_ms >= needed_ms { return room }
  Int((i128(room) * i128(elapsed_ms) + i128(needed_ms) - 1) / i128(needed_ms))
}

// Goes from `start` to `end`, and calls `visit` with the start, the end and the cap of each period
// on the way. One that's outside that time has no length. Times are in milliseconds since 1970.
fn History.walk(self, start: Int, end: Int, visit: fn(Int, Int, Cents)) {
  proved require start <= end

  var at = start
  for index, period in @past {
    invariant start <= at <= end
    invariant at == end or every i in 0..index { @past[i].until.ms() <= at }

    until = period.until.ms().clamp(at, end)
    prove every ms in at..until { @cap_at(ms) == period.cap }
    visit(at, until, period.cap)
    at = until
  }

  visit(at, end, @current_cap)
}

// Estimates what was spent on `day` after `reported_through` and before `now`. While the day lasts,
// this supposes that what's left of the cap is spent evenly over the rest of it. Once it's over,
// the next day's caps depend on the answer, so this supposes the worst.
pub fn History.unreported(
  self,
  day: Day,
  confirmed: Cents,
  reported_through: Moment,
  now: Moment,
) -> Amount {
  // Time that has been reported is never estimated as well.
  claim if reported_through >= now or reported_through >= day.end { result == 0 }

  // The day isn't taken above the highest cap of its unreported time.
  spec first = max(day.start, reported_through).ms()
  spec last = min(day.end, now).ms()
  claim every stretch: Stretch {
    if stretch.start <= first and last <= stretch.end and @is_never_above(stretch) {
      result <= max(stretch.cap - confirmed, 0)
    }
  }

  // Each unreported stretch is paid for, whatever pauses and caps came before or after it.
  claim every stretch: Stretch {
    if first <= stretch.start < stretch.end <= last and @is_never_below(stretch) {
      stretch.is_paid_for(day, now, confirmed, result)
    }
  }

  start = max(day.start, reported_through).ms()
  end = min(day.end, now).ms()
  if start >= end { return 0 }

  day_end = day.end.ms()
  var tally = Tally { at: start, end, day_end, confirmed }
  @walk(start, end, (from, until, cap) => {
    invariant tally.at == from
    invariant every stretch: Stretch {
      if stretch.start <= start and end <= stretch.end and @is_never_above(stretch) {
        tally.spent <= max(stretch.cap - confirmed, 0)
      }
    }

    invariant every stretch: Stretch {
      if start <= stretch.start and @is_never_below(stretch) { tally.covers(stretch) }
    }

    tally.run_until(until, cap)
  })

  tally.spent
}

// An estimate that has got as far as `at`, on its way to `end`. Times are in milliseconds.
data Tally { at: Int, end: Int, day_end: Int, confirmed: Cents, spent: Amount = 0 }

// The estimate is enough for as much of the stretch as it has got to.
spec fn Tally.covers(self, stretch: Stretch) -> Bool {
  room = stretch.cap - @confirmed
  done = min(@at, stretch.end) - stretch.start
  is_even = @spent * (@day_end - stretch.start) >= room * done
  is_worst = @spent >= room or @spent * (1h).ms() >= room * done
  done <= 0 or (is_even and (is_worst or @end < @day_end))
}

// Goes on to `until`, under one cap.
fn Tally.run_until(edit self, until: Int, cap: Cents) {
  proved require @at <= until <= @end <= @day_end
  claim self == Tally { ..old self, at: until, spent: @spent }
  claim @spent <= if until == old @at { old @spent } else { max(old @spent, cap - @confirmed) }
  claim every stretch: Stretch {
    overlap = min(until, stretch.end) - max(old @at, stretch.start)
    if (old self).covers(stretch) and (overlap <= 0 or cap >= stretch.cap) { @covers(stretch) }
  }

  room = cap - @confirmed - @spent
  var more = spent_of(room, until - @at, @day_end - @at)
  if @end == @day_end {
    // The rate doesn't fall as the room does, so an hour that comes in pieces spends the cap too.
    more = max(more, min(spent_of(cap - @confirmed, until - @at, fastest_spend.ms()), room))
  }

  prove every stretch: Stretch {
    if cap >= stretch.cap
        and @covers(stretch)
        and max(@at, stretch.start) < min(until, stretch.end) {
      (@spent + more) * (@day_end - stretch.start)
        >= (stretch.cap - @confirmed) * (min(until, stretch.end) - stretch.start)
    }
  } by {
    keeps_pace(
      stretch.cap - @confirmed,
      @spent,
      more,
      @day_end - stretch.start,
      @day_end - @at,
      @day_end - until,
    )
  }

  @spent += more
  @at = until
}

// Spending what's left of `room` evenly over the time that's left keeps up with spending all of it
// evenly over `whole`. `before` and `after` are the time that's left on each side of spending
// `more`.
proof fn keeps_pace(room: Int, spent: Int, more: Int, whole: Int, before: Int, after: Int) {
  require spent >= 0 and more >= 0 and 0 <= after < min(before, whole)
  require more * before >= (room - spent) * (before - after)
  require before >= whole or spent * whole >= room * (whole - before)
  claim (spent + more) * whole >= room * (whole - after)

  // What's left of the room shrinks at least as fast as the time that's left.
  if room > spent + more {
    prove (room - spent - more) * before <= (room - spent) * after
    mul_monotonic((room - spent - more) * before, (room - spent) * after, whole)
    prove (room - spent - more) * whole <= room * after
  }
}

// The most that `day` may have cost by `now`, with what's confirmed. As on a finished day, an
// unreported hour spends a whole cap. Less than an hour spends that part of the whole cap, and not
// of what's left of it, so a report of part of the hour gives back nothing that may be gone.
pub fn History.most_spent(
  self,
  day: Day,
  confirmed: Cents,
  reported_through: Moment,
  now: Moment,
) -> Cents {
  spec first = max(day.start, reported_through).ms()
  spec last = min(day.end, now).ms()
  claim every stretch: Stretch {
    if first <= stretch.start < stretch.end <= last and @is_never_below(stretch) {
      stretch.is_spent_fast(last, confirmed, result)
    }
  }

  // Reports give back what wasn't spent.
  claim if first >= last or @is_never_above(Stretch { start: first, end: last, cap: 0 }) {
    result == confirmed
  }

  start = max(day.start, reported_through).ms()
  end = min(day.end, now).ms()
  if start >= end { return confirmed }

  var spent = confirmed
  @walk(start, end, (from, until, cap) => {
    invariant spent >= confirmed
    invariant spent == confirmed or not @is_never_above(Stretch { start, end, cap: 0 })
    invariant every stretch: Stretch {
      if start <= stretch.start and @is_never_below(stretch) {
        stretch.is_spent_fast(from, confirmed, spent)
      }
    }

    spent = spend_fast(spent, cap, until - from)
  })

  spent
}

// A day's total has the stretch's whole cap, or a cap an hour for as much of it as is before `at`.
pub spec fn Stretch.is_spent_fast(self, at: Int, confirmed: Int, total: Int) -> Bool {
  done = min(at, @end) - @start
  done <= 0 or total >= @cap or (total - confirmed) * (1h).ms() >= @cap * done
}

// Returns a day's total, once it has gone on under this cap as fast as a platform is supposed to.
fn spend_fast(spent: Cents, cap: Cents, elapsed_ms: Int) -> Cents {
  max(spent, min(spent + spent_of(cap, elapsed_ms, fastest_spend.ms()), cap))
}
