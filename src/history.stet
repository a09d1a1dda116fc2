// The daily caps that a campaign has run under, from which its unreported spending is estimated.
// A paused campaign counts as having a cap of 0.
import json { Json }
import ./calendar { Day }
import ./money { Amount, Cents }

// A period begins where the one before it ends. The first reaches back as far as it's needed.
data Period { until: Moment, cap: Cents }

pub type History { past: List<Period> = [], current_cap: Cents, updated_at: Moment }
pub History is Json

// Starts a history by supposing that this cap has always applied.
pub fn History.new(now: Moment, cap: Cents) -> History {
  History { current_cap: cap, updated_at: now }
}

// Notes the cap that applies now. If it has changed, that was some time since the last update, so
// the higher of the two caps is taken to have applied in between.
pub fn History.update(edit self, now: Moment, cap: Cents) {
  @past.retain(period => period.until <= now)  // The clock may have been set back.
  if cap != @current_cap {
    until = if cap > @current_cap { min(@updated_at, now) } else { now }
    @past.push(Period { until, cap: @current_cap })
    @current_cap = cap
  }

  @updated_at = now
}

// Notes a cap that may apply from now on, unless the current one is higher.
pub fn History.allow_for(edit self, now: Moment, cap: Cents) {
  if cap > @current_cap { @update(now, cap) }
}

pub fn History.forget_before(edit self, moment: Moment) {
  @past.retain(period => period.until > moment)
}

spec fn History.is_never_above(self, cap: Int) -> Bool {
  @current_cap <= cap and every period in @past { period.cap <= cap }
}

spec fn History.is_never_below(self, cap: Int) -> Bool {
  @current_cap >= cap and every period in @past { period.cap >= cap }
}

// Estimates what was spent on `day` after `reported_through` and before `now`. It supposes that the
// platform spends what's left of the cap evenly over the rest of the day, and rounds up.
pub fn History.unreported(
  self,
  day: Day,
  confirmed: Cents,
  reported_through: Moment,
  now: Moment,
) -> Amount {
  // Time that has been reported is never estimated as well.
  claim if reported_through >= now or reported_through >= day.end { result == 0 }
  claim every cap: Int {
    if @is_never_above(cap) { result <= max(cap - confirmed, 0) }
  }

  // A day that has ended and isn't fully reported counts as having spent its cap.
  claim every cap: Int {
    if @is_never_below(cap) and max(day.start, reported_through).ms() < day.end.ms() <= now.ms() {
      confirmed + result >= cap
    }
  }

  start = max(day.start, reported_through).ms()
  end = min(day.end, now).ms()
  if start >= end { return 0 }

  var at = start, cent_ms: i128 = 0
  for period in @past {
    invariant start <= at <= end and cent_ms >= 0
    invariant every cap: Int {
      if @is_never_above(cap) { cent_ms <= max(cap - confirmed, 0) * (at - start) }
    }

    invariant every cap: Int {
      if @is_never_below(cap) { cent_ms >= (cap - confirmed) * (at - start) }
    }

    until = period.until.ms().clamp(at, end)
    cent_ms += i128(max(period.cap - confirmed, 0)) * i128(until - at)
    at = until
  }

  cent_ms += i128(max(@current_cap - confirmed, 0)) * i128(end - at)
  rest_of_day = i128(day.end.ms() - start)
  Int((cent_ms + rest_of_day - 1) / rest_of_day)
}
