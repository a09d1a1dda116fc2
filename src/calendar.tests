import tzdata

fn date(text: Str) -> Date { Date.parse(text) else panic("that's a date") }

fn moment(text: Str) -> Moment { time.parse(text) else panic("that's a time") }

const working_week = Curve { mon: 2, tue: 2, wed: 2, thu: 2, fri: 2, sat: 1, sun: 0 }

test "the month and its days are those of the time zone" {
  new_york = tzdata.load("America/New_York") else panic("that's a zone")
  calendar = Calendar.at(moment("2027-04-01T03:00:00Z"), new_york)
  expect calendar.today.date == date("2027-03-31") and calendar.days.size == 31
  expect calendar.today.end == moment("2027-04-01T04:00:00Z")

  // The clocks go forward on March 14.
  expect calendar.days[13].end - calendar.days[13].start == 23h
}

test "each hour of a year is in the day that the calendar calls today" {
  name = each("Europe/Paris", "Atlantic/Azores", "America/Santiago", "Australia/Lord_Howe")
  time_zone = tzdata.load(name) else panic("that's a zone")
  var now = moment("2027-01-01T00:00:00Z")
  while now < moment("2028-01-01T00:00:00Z") {
    today = Calendar.at(now, time_zone).today
    expect today.start <= now < today.end and 23h <= today.end - today.start <= 25h
    now += 1h
  }
}

test "a day's part follows the weekday curve" {
  // From Friday the 26th, the weights are 2, 1, 0, 2, 2 and 2.
  expect working_week.part_for(date("2027-03-26"), 900) == 200
  expect working_week.part_for(date("2027-03-27"), 700) == 100
  expect working_week.part_for(date("2027-03-28"), 600) == 0
  expect working_week.part_for(date("2027-03-31"), 601) == 601
}

test "a month that ends on a day off spends the rest before it" {
  expect working_week.part_for(date("2027-02-27"), 601) == 601
  expect working_week.part_for(date("2027-02-28"), 601) == 0
}

test "spending each day's part uses the whole amount" (curve: Curve, amount: Amount) {
  var left = amount
  for day in date("2028-02-01").through(date("2028-02-29")) { left -= curve.part_for(day, left) }
  expect left == 0
}
