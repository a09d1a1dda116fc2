// The days of the budget's month, and how spending is spread over them.
import json { Json }
import time { Date, YearMonth }
import zone { Zone }
import ./money { Amount }

// A day in the team's time zone. It isn't 24 hours long when the clocks change.
pub data Day { date: Date, start: Moment, end: Moment }

// A moment, and the month that it falls in.
pub data Calendar { now: Moment, today: Day, days: List<Day> }

fn day_in(time_zone: Zone, date: Date) -> Day {
  next = date.plus_days(1) else panic("the clock is before the end of year 9999")
  Day { date, start: time_zone.start_of_day(date), end: time_zone.start_of_day(next) }
}

pub fn Calendar.at(now: Moment, time_zone: Zone) -> Calendar {
  claim result.now == now and result.today.date == time_zone.to_local(now).date

  // It has each day of the month once, with no time between one and the next.
  spec whole_month = result.month().first_day().through(result.month().last_day())
  claim result.days.map(day => day.date) == whole_month
  claim every i in 1..result.days.size { result.days[i - 1].end == result.days[i].start }
  claim every day in result.days { day.start == time_zone.start_of_day(day.date) }
  claim result.days.has(result.today)

  date = time_zone.to_local(now).date
  month = date.year_month()
  days = month.first_day().through(month.last_day()).map(each_date => day_in(time_zone, each_date))
  Calendar { now, today: day_in(time_zone, date), days }
}

pub fn Calendar.month(self) -> YearMonth { @today.date.year_month() }

pub type Weight = Int where 0 <= it <= 1_000_000

// How much to spend on each weekday, compared with the others.
pub data Curve {
  mon: Weight,
  tue: Weight,
  wed: Weight,
  thu: Weight,
  fri: Weight,
  sat: Weight,
  sun: Weight,
} where mon + tue + wed + thu + fri + sat + sun > 0, "needs a day with a weight above 0"

pub Curve is Json

pub const flat_curve = Curve { mon: 1, tue: 1, wed: 1, thu: 1, fri: 1, sat: 1, sun: 1 }

fn Curve.weight(self, date: Date) -> Weight {
  [@mon, @tue, @wed, @thu, @fri, @sat, @sun][date.weekday() - 1]
}

pub fn Curve.is_spending_day(self, date: Date) -> Bool { @weight(date) > 0 }

// Returns today's part of an amount that has to last from this morning to the end of the month.
// It's rounded down, so the odd cents wait for a later day.
pub fn Curve.part_for(self, today: Date, amount: Amount) -> Amount {
  claim result <= amount

  weight = @weight(today)
  if weight == 0 { return 0 }
  rest_of_month = today.through(today.year_month().last_day())
  later = rest_of_month.filter(date => date > today).sum(date => @weight(date))
  Int(i128(amount) * i128(weight) / i128(weight + later))
}

// Counts the month's days, from today on, whose weight is above 0.
pub fn Curve.spending_days_from(self, today: Date) -> Size {
  today.through(today.year_month().last_day()).count(date => @is_spending_day(date))
}
