// The spending that a platform has confirmed for one campaign, day by day.
import json { Json }
import time { Date, YearMonth }
import ./money { Amount, Cents }

// One day's spending so far. The platform raises `revision` each time it changes the figure.
pub data Figure is Json { cents: Cents, revision: Int }

pub type Figures { by_day: Map<Date, Figure> = Map() }
pub Figures is Json

pub spec fn Figures.held(self, day: Date) -> Figure? { @by_day.get(day) }

pub spec fn cents_of(figure: Figure?) -> Int { figure?.cents else 0 }

pub fn Figures.new() -> Figures { Figures {} }

pub fn Figures.on(self, day: Date) -> Cents {
  claim result == cents_of(@held(day))

  @by_day.get(day)?.cents else 0
}

pub fn Figures.total(self, days: [Date]) -> Amount { days.sum(day => @on(day)) }

// Takes a figure in place of the day's earlier one, unless it's an older revision that came late.
pub fn Figures.record(edit self, day: Date, figure: Figure) {
  claim if (old @by_day).get(day) is some(held) and held.revision > figure.revision {
    @by_day.get(day) == held
  } else {
    @by_day.get(day) == figure
  }

  claim every other: Date {
    other == day or @by_day.get(other) == (old @by_day).get(other)
  }

  // However often a day is reported, it counts as just one of its figures.
  claim @on(day) == figure.cents or @on(day) == (old self).on(day)

  if @by_day.get(day) is some(held) and held.revision > figure.revision { return }
  @by_day[day] = figure
}

pub fn Figures.forget_before(edit self, month: YearMonth) {
  claim every day: Date {
    if day >= month.first_day() { @by_day.get(day) == (old @by_day).get(day) }
  }

  @by_day.retain((day, _) => day >= month.first_day())
}
