// With pooling, money that one campaign can't spend goes to the others.
import time
import server/scenarios {
  Behavior, Peers, checkpoint, move_clock, run_command, set_peer_behavior, wait,
}
import ../money { Money }
import ./configs {
  Settings, pooled, quiet_weekends, replace_settings, set_ceiling, set_minimum, twice_a_day,
}
import ./helpers {
  Place, budgets, catch_up, check_caps_daily, check_caps_until, finish_january, in_january,
  is_about, make_sit_out, restart, row, run_until, set_trio_habits, start_and_pause_search,
  start_pacer, start_with_late_reports, stop, with_search_stuck,
}
import ./world { Refusal, World, january, trio }

with scenarios
with Peers = World {}

// ## Dividing the pool

test "a campaign that a person pauses sits out, and doesn't catch up when it comes back" {
  in_january(11, Settings { ..twice_a_day, pooled: true }, () => {
    Peers.take_caps_promptly()
    Peers.person_pauses("search")
    pacer = start_pacer()
    check_caps_daily(11, 20, [0, 60_000, 40_000])

    run_until(january(21, 0) - 1s, :hourly_polls)
    catch_up()
    Peers.person_resumes("search")
    check_caps_daily(21, 31, [50_000, 30_000, 20_000])
    expect finish_january(pacer) == [1_050_000, 1_230_000, 820_000]
  })
}

test "the statement gives what a paused campaign can't spend to the others" {
  in_january(11, pooled, () => {
    Peers.person_pauses("search")
    move_clock(1s)
    stop(start_pacer())

    // The reports go a second past midnight, so as of then there's nothing to estimate.
    move_clock(january(11, 0) - Clock.now())
    expect run_command("statement").stdout == """
      Statement for January 2027, as of Jan 11 00:00 UTC
      Campaign     Budget  Confirmed  Estimated  Remaining  Daily cap  Reported      Status
      search     5,000.00   5,000.00       0.00       0.00       0.00  Jan 11 00:00  paused by a person
      social    15,600.00   3,000.00       0.00  12,600.00     600.00  Jan 11 00:00  running
      brand     10,400.00   2,000.00       0.00   8,400.00     400.00  Jan 11 00:00  running
      Total     31,000.00  10,000.00       0.00  21,000.00

      """
  })
}

test "the statement leaves unassigned what the ceilings keep back" {
  in_january(1, pooled, () => {
    set_ceiling("search", 400.00)
    set_ceiling("social", 320.00)
    set_ceiling("brand", 60.00)
    pacer = start_pacer()
    expect pacer.stdout().contains("\nUnassigned ")
    stop(pacer)
    expect budgets() == ["12,400.00", "9,920.00", "1,860.00", "6,820.00"]
    expect row("Unassigned") == "Unassigned 6,820.00 0.00 0.00 6,820.00"
  })
}

test "a campaign sits out while its page is broken, and the cuts come before its raise" {
  in_january(11, pooled, () => {
    move_clock(january(11, 12) - 10m - Clock.now())
    pacer = start_pacer()
    run_until(january(11, 12) - 150s)
    Peers.break_page("search")
    run_until(january(11, 12) + 5m + 5s)
    expect Peers.caps() == [0, 45_000, 30_000]

    run_until(january(11, 14) - 150s)
    since = checkpoint()
    Peers.mend_page("search")
    run_until(january(11, 14) + 5m + 5s)
    expect Peers.paused_by("search") is none and Peers.caps() == [50_000, 30_000, 20_000]
    sent = since.outgoing_calls("PUT").filter(call => call.text.contains("/cap"))
    expect sent.size == 3 and sent[2].text.contains("/search/")
    stop(pacer)
  })
}

test "what a ceiling keeps back goes to the others, as far as their own ceilings allow" {
  (ceilings, caps) = each<(List<(Str, Money)>, List<Int>)>(
    ([("brand", 60.00)], [58_750, 35_250, 6000]),
    ([("social", 320.00), ("brand", 60.00)], [62_000, 32_000, 6000]),
    ([("search", 400.00), ("social", 320.00), ("brand", 60.00)], [40_000, 32_000, 6000]),
  )
  in_january(1, Settings { ..twice_a_day, pooled: true }, () => {
    Peers.take_caps_promptly()
    for (id, amount) in ceilings { set_ceiling(id, amount) }
    pacer = start_pacer()
    check_caps_daily(1, 31, caps)
    expect finish_january(pacer).sum() == 31 * caps.sum()
  })
}

test "what a campaign fails to spend goes back to the pool" {
  in_january(1, Settings { ..twice_a_day, pooled: true }, () => {
    Peers.limit_spending("brand", 6000)
    pacer = start_pacer()
    run_until(january(2, 1), :hourly_polls)
    expect Peers.caps().sum() == 100_466
    expect (finish_january(pacer).sum() - 3_069_775).abs() <= 100
  })
}

test "a campaign that's never reached keeps its share out of the pool" {
  in_january(1, Settings { ..twice_a_day, pooled: true }, () => {
    set_peer_behavior("ads", Behavior { path: "/campaigns/brand", response: :status(404) })
    pacer = start_pacer()
    check_caps_daily(1, 31, [50_000, 30_000, 20_000])
    expect row("brand") == "brand 6,200.00 0.00 0.00 6,200.00 - never not reached yet"
    stop(pacer)
  })
}

test "pooling can be switched on and off in mid-month" {
  in_january(11, twice_a_day, () => {
    Peers.take_caps_promptly()
    Peers.person_pauses("search")
    stop(start_pacer())
    expect Peers.caps() == [50_000, 30_000, 20_000]

    move_clock(january(12, 0) - Clock.now())
    replace_settings(pooled)
    stop(start_pacer())
    expect Peers.caps() == [0, 2_050_000 / 20 * 3 / 5, 2_050_000 / 20 * 2 / 5]

    replace_settings(Settings {})
    stop(start_pacer())
    expect Peers.caps() == [1_050_000 / 20, 30_000, 20_000]
  })
}

test "a campaign that's paused for a refused cap doesn't sit out" {
  with_search_stuck(pooled, () => {
    pacer = start_and_pause_search()
    wait(10m)
    expect row("search").ends_with("paused: cap refused")
    expect Peers.caps() == [200_000, 30_000, 20_000]
    stop(pacer)
  })
}

test "a campaign comes back with its page, even if its cut to 0 was refused" {
  refusal = each(Refusal.all)
  in_january(11, pooled, () => {
    Peers.refuse_caps("search", refusal)
    Peers.break_page("search")
    pacer = start_pacer()
    wait(11m)
    expect Peers.paused_by("search") == "pacer" and Peers.caps()[1] > 59_900

    // The platform never hears that the cut is no longer wanted.
    Peers.forget_asked_cap("search")
    Peers.mend_page("search")
    wait(8m)
    expect pacer.stderr().contains("campaign search: paused: cap refused")
    expect Peers.paused_by("search") is none and Peers.caps() == [50_000, 30_000, 20_000]
    stop(pacer)
  })
}

test "a campaign that's out of reach counts as it was last seen" {
  (is_paused, caps) = each((false, [50_000, 30_000, 20_000]), (true, [0, 60_000, 40_000]))
  in_january(11, pooled, () => {
    if is_paused { Peers.person_pauses("search") }
    pacer = start_pacer()
    set_peer_behavior("ads", Behavior { path: "/campaigns/search", response: :status(403) })
    if is_paused { Peers.person_resumes("search") } else { Peers.person_pauses("search") }
    wait(11m)
    expect Peers.caps() == caps
    stop(pacer)
  })
}

test "a part that can't be given for want of a report goes to nobody else" {
  in_january(1, pooled, () => {
    Peers.set_cap("search", 1000)
    set_peer_behavior("ads", Behavior { path: "/campaigns/search/spend", response: :status(403) })
    stop(start_pacer())
    expect Peers.caps() == [1000, 30_000, 20_000]
  })
}

test "whatever fails as a campaign comes back, a restart gives each its part" {
  set_time_limit(120s)
  in_january(11, pooled, () => {
    Peers.person_pauses("search")
    stop(start_pacer())
    Peers.person_resumes("search")
    pacer = restart(simulate(() => start_pacer()))
    expect Peers.caps() == [50_000, 30_000, 20_000]
    stop(pacer)
  })
}

type PoolEvent =
  | person_toggles(Place)
  | page_toggles(Place)
  | cap_is_set_by_hand(Place)
  | past_day_is_revised_up(Place)
  | pacer_restarts
  | hour_passes

type PoolEvents = List<PoolEvent> where it.size <= 6

fn divide_among_trio(cents: F64, shares: [F64]) -> List<F64> {
  brand = min(cents * shares[2] / max(shares.sum(), 1.0), 25_000.0)
  each_share = (cents - brand) / max(shares[0] + shares[1], 1.0)
  [each_share * shares[0], each_share * shares[1], brand]
}

// Works out the trio's exact parts from what the platform has really charged. Only brand has a
// ceiling, of 250.00, and only social may have a minimum, of 350.00.
fn exact_parts(sits_out: [Bool], has_minimum: Bool) -> List<F64> {
  day = time.date(Clock.now()).day
  left = 3_100_000 - Peers.spent(january(1, 0), january(day, 0))
  var rest = left / (32 - day), shares = [5.0, 3.0, 2.0]
  for at, id in trio {
    if not sits_out[at] { continue }
    rest = max(rest - Peers.campaigns[id].spent(january(day, 0), january(day + 1, 0)), 0)
    shares[at] = 0.0
  }

  parts = divide_among_trio(F64(rest), shares)
  minimum = F64(min(35_000, rest))
  if not has_minimum or sits_out[1] or parts[1] >= minimum { return parts }
  others = divide_among_trio(F64(rest) - minimum, [shares[0], 0.0, shares[2]])
  [others[0], minimum, others[2]]
}

fn check_pool_through(events: PoolEvents, has_minimum: Bool) {
  in_january(11, Settings { pooled: true, poll_seconds: 600, probe_seconds: 180 }, () => {
    set_ceiling("brand", 250.00)
    if has_minimum { set_minimum("social", 350.00) }
    move_clock(22h + 22m)
    catch_up()
    var pacer = start_pacer(), is_held = [false; 3], is_broken = [false; 3]
    for event in events {
      match event {
        :person_toggles(at) => {
          is_held[at] = not is_held[at]
          id = trio[at]
          if is_held[at] { Peers.person_pauses(id) } else { Peers.person_resumes(id) }
        }
        :page_toggles(at) => {
          is_broken[at] = not is_broken[at]
          id = trio[at]
          if is_broken[at] { Peers.break_page(id) } else { Peers.mend_page(id) }
        }
        :cap_is_set_by_hand(at) => Peers.set_cap(trio[at], 90_000)
        :past_day_is_revised_up(at) => Peers.revise(trio[at], january(1), by: 77_777)
        :pacer_restarts => pacer = restart(pacer)
        :hour_passes => run_until(Clock.now() + 1h)
      }

      run_until(Clock.now() + 25m)
      parts = exact_parts(
        sits_out: List.filled_by(3, at => is_held[at] or is_broken[at]),
        has_minimum: has_minimum,
      )
      for at, cap in Peers.caps() { expect (F64(cap) - parts[at]).abs() < 1.0 }
    }

    stop(pacer)
  })
}

test "whatever happens, each campaign soon has its part of today's money" (events: PoolEvents) {
  set_time_limit(120s)
  check_pool_through(events, has_minimum: false)
}

test "whatever happens, the others soon make room for a minimum" (events: PoolEvents) {
  set_time_limit(120s)
  check_pool_through(events, has_minimum: true)
}

// ## Late reports

test "a cap that was spent but isn't reported yet isn't given to the others" {
  set_time_limit(120s)
  (hours, lag, is_by_person) = each((4, 6h, true), (4, 6h, false), (2, 3h, true))
  in_january(29, Settings { weekday_curve: quiet_weekends, pooled: true }, () => {
    set_trio_habits(lag, hours)
    pacer = start_pacer()
    expect Peers.caps() == [112_500, 67_500, 45_000]

    run_until(january(29, hours) + 1m)
    make_sit_out("search", is_by_person)
    check_caps_until(january(30, 0), caps => caps[1..] == [67_500, 45_000])
    expect is_about(finish_january(pacer).sum(), 3_100_000)
    expect Peers.spent(january(29, 0), january(30, 0)) == 225_000
  })
}

test "reports give back what a campaign that sits out didn't spend" {
  (lag, given_back) = each((6h, january(11, 12) + 15m), (0s, january(11, 6) + 10m))
  in_january(11, pooled, () => {
    set_trio_habits(lag, hours_to_spend_cap: 24)
    pacer = start_pacer()
    run_until(january(11, 6))
    make_sit_out("search", is_by_person: true)
    if lag > 0s {
      run_until(january(11, 10))
      expect Peers.caps() == [0, 30_000, 20_000]

      // The statement still supposes even spending.
      expect row("search").starts_with("search 5,125.0")
    }

    run_until(given_back)
    caps = Peers.caps()
    expect caps[0] == 0 and is_about(caps[1], 52_500) and is_about(caps[2], 35_000)
    stop(pacer)
  })
}

type LagMinutes = Int where 0 <= it <= 240
type FastHours = Int where 1 <= it <= 6
type EarlyMinute = Int where 1 <= it <= 180

test "however fast they spend and late they report, a pause doesn't overspend a pool's day" (
  paused: Place,
  minute: EarlyMinute,
  is_by_person: Bool,
  lag: LagMinutes,
  hours: FastHours,
) {
  set_time_limit(120s)
  in_january(11, Settings { pooled: true, poll_seconds: 600, probe_seconds: 180 }, () => {
    set_trio_habits(1m * lag, hours)
    pacer = start_pacer()
    run_until(january(11, 0) + 1m * minute)
    make_sit_out(trio[paused], is_by_person)

    // By then the others have spent all that was given back.
    run_until(january(11, 14))
    stop(pacer)
    expect 99_800 <= Peers.spent(january(11, 0), january(12, 0)) <= 100_000
  })
}

test "in mid-month, a short pause takes its own campaign's cap to 0 and back, and moves no other" {
  in_january(11, pooled, () => {
    pacer = start_with_late_reports()
    run_until(january(11, 12))
    Peers.break_page("search")
    run_until(january(11, 12) + 12m)
    expect Peers.caps() == [0, 30_000, 20_000]

    wait(3m)
    Peers.mend_page("search")
    run_until(january(11, 12) + 30m)
    expect Peers.caps() == [50_000, 30_000, 20_000]
    stop(pacer)
  })
}
