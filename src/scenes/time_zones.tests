// Days and months that begin at local midnight.
import server/scenarios { Peers, move_clock }
import ../money
import ./configs { Settings, half_saturdays }
import ./helpers { in_march, row, run_until, start_pacer, stop }
import ./world { World, utc }

with scenarios
with Peers = World {}

// When a Sunday begins and ends, in UTC.
table Sunday            | time_zone: Str        | start: Str    | end: Str {
  half_hour_offset      | "Asia/Kolkata"        | "03-06T18:30" | "03-07T18:30"
  short                 | "America/Los_Angeles" | "03-14T08:00" | "03-15T07:00"
  with_no_midnight      | "Asia/Beirut"         | "03-27T22:00" | "03-28T21:00"
  long                  | "Pacific/Auckland"    | "04-03T11:00" | "04-04T12:00"
  after_a_repeated_hour | "America/Santiago"    | "04-04T04:00" | "04-05T04:00"
  with_two_midnights    | "Atlantic/Azores"     | "10-31T00:00" | "11-01T01:00"
}

test "a day off lasts from one local midnight to the next, even if the clocks change" {
  sunday = each(Sunday.all)
  (start, end) = (utc(sunday.start), utc(sunday.end))
  settings = Settings { weekday_curve: half_saturdays, poll_seconds: 36_000, probe_seconds: 36_000 }
  in_march(Settings { ..settings, time_zone: sunday.time_zone }, () => {
    Peers.set_time_zone(sunday.time_zone, start - 12h)
    move_clock(start - 3h - Clock.now())
    pacer = start_pacer()
    for (moment, is_off) in [
      (start - 1m, false),
      (start + 1m, true),
      (end - 1m, true),
      (end + 1m, false),
    ] {
      run_until(moment, :hourly_polls)
      expect Peers.caps().all(cap => (cap == 0) == is_off)
    }

    expect Peers.spent(start - 1h, start) > 0 and Peers.spent(start, end) == 0
    stop(pacer)
  })
}

// When a month begins and ends, in UTC, and how many days the next one has.
table Month            | time_zone: Str        | start: Str    | end: Str      | next_days: Int {
  behind_utc           | "America/Los_Angeles" | "03-01T08:00" | "04-01T07:00" | 30
  ahead_of_utc         | "Pacific/Auckland"    | "03-31T11:00" | "04-30T12:00" | 31
  with_a_long_last_day | "Europe/Paris"        | "09-30T22:00" | "10-31T23:00" | 30
}

test "a local month's budget is spent by its last midnight, and the next one starts afresh" {
  set_time_limit(120s)
  month = each(Month.all)
  (start, end) = (utc(month.start), utc(month.end))
  settings = Settings { poll_seconds: 14_400, probe_seconds: 14_400 }
  in_march(Settings { ..settings, time_zone: month.time_zone }, () => {
    Peers.set_time_zone(month.time_zone, start)
    move_clock(end - 70h - Clock.now())
    pacer = start_pacer()
    run_until(end - 1m, :hourly_polls)
    stop(pacer)

    // The figures that the platforms have reported, three hours late, are each counted once.
    stop(start_pacer())
    expect row("Total").starts_with("Total 2,232.00 {money.format(Peers.spent(start, end - 4h))} ")

    next = start_pacer()
    run_until(end + 1m, :hourly_polls)
    expect 223_100 <= Peers.spent(start, end) <= 223_200
    expect Peers.caps() == [148_800 / month.next_days, 74_400 / month.next_days]
    expect row("Total").starts_with("Total 2,232.00 0.00 ")
    stop(next)
  })
}
