// On a pool's last day, a campaign that sits out moves no cap.
import server/scenarios {
  Behavior, HostProcess, Peers, checkpoint, move_clock, set_peer_behavior, wait,
}
import ../configs { move_to_slow_platform, pooled }
import ../helpers {
  Group, Hour, ShortLagHours, catch_up, check_caps_until, finish_january, in_january, is_about,
  make_sit_out, restart, run_until, set_trio_habits, spent_in_january, start_before, start_pacer,
  start_with_late_reports, stop,
}
import ../world { World, january }

with scenarios
with Peers = World {}

test "the last day's caps stand, even one whose campaign has begun to sit out" {
  in_january(31, pooled, () => {
    since = checkpoint()
    pacer = start_before(12)
    run_until(january(31, 12))
    catch_up()
    Peers.person_pauses("search")
    run_until(january(32, 0) - 1m)
    stop(pacer)
    expect since.outgoing_calls("PUT").is_empty() and spent_in_january() == 3_075_000
  })
}

fn bring_back(id: Str, is_by_person: Bool) {
  catch_up()
  if is_by_person { Peers.person_resumes(id) } else { Peers.mend_page(id) }
}

// Returns what January 31 has cost by its end.
fn finish_last_day(pacer: HostProcess) -> Int {
  run_until(january(32, 0) - 2m)
  _ = finish_january(pacer)
  Peers.spent(january(31, 0), january(32, 0))
}

table ShortPause   | id: Str  | hour: Int | is_by_person: Bool | lag: Duration | spent: Int {
  search_at_six    | "search" | 6         | false              | 3h            | 99_500
  search_at_eleven | "search" | 11        | false              | 3h            | 99_500
  one_hour_late    | "search" | 6         | false              | 1h            | 99_500
  six_hours_late   | "search" | 6         | false              | 6h            | 99_500
  by_a_person      | "search" | 6         | true               | 3h            | 99_500
  social_at_six    | "social" | 6         | false              | 3h            | 99_700
  brand_at_three   | "brand"  | 3         | false              | 3h            | 99_800
}

test "a short pause on a pool's last day changes no cap" {
  set_time_limit(120s)
  pause = each(ShortPause.all)
  in_january(31, pooled, () => {
    pacer = start_with_late_reports(pause.lag)
    run_until(january(31, pause.hour))
    since = checkpoint()
    make_sit_out(pause.id, pause.is_by_person)
    run_until(january(31, pause.hour) + 15m)
    expect Peers.paused_by(pause.id) is not none

    bring_back(pause.id, pause.is_by_person)
    spent = finish_last_day(pacer)
    expect Peers.paused_by(pause.id) is none and is_about(spent, pause.spent)
    expect not since.outgoing_calls("PUT").any(call => call.text.contains("/cap"))
  })
}

test "one cent costs one cent, though a campaign is sitting out of the pool" {
  in_january(31, pooled, () => {
    pacer = start_with_late_reports()
    run_until(january(31, 6))
    since = checkpoint()
    Peers.break_page("search")
    wait(8m)
    Peers.revise("social", january(29), by: 1)
    wait(7m)
    expect Peers.paused_by("search") == "pacer" and Peers.caps() == [49_999, 30_000, 20_000]

    Peers.mend_page("search")
    expect is_about(finish_last_day(pacer), 99_500)
    expect since.outgoing_calls("PUT").count(call => call.text.contains("/cap")) == 1
  })
}

test "on the last day too, a cap that was spent but isn't reported yet isn't given to the others" {
  in_january(31, pooled, () => {
    set_trio_habits(6h, hours_to_spend_cap: 4)
    pacer = start_pacer()
    run_until(january(31, 4) + 1m)
    make_sit_out("search", is_by_person: true)
    check_caps_until(january(32, 0) - 1m, caps => caps[1] <= 30_000 and caps[2] <= 20_000)
    expect finish_january(pacer).sum() <= 3_100_000
  })
}

type PauseMinutes = Int where 1 <= it <= 55

test "whoever sits out of a pool's last day, it costs only the time that they were paused" (
  paused: Group,
  hour: Hour,
  minutes: PauseMinutes,
  is_by_person: Bool,
  lag: ShortLagHours,
  slow: Group?,
  is_restarted: Bool,
) {
  set_time_limit(120s)
  in_january(31, pooled, () => {
    if slow is some(group) {
      move_to_slow_platform(group.ids)
      set_peer_behavior("slow", Behavior { delay: 1100ms })
    }

    since = checkpoint()
    move_clock(january(31, hour) - 10m - Clock.now())
    var pacer = start_with_late_reports(1h * lag)
    run_until(january(31, hour), :slow_calls)
    for id in paused.ids { make_sit_out(id, is_by_person) }
    run_until(january(31, hour) + 1m * minutes, :slow_calls)
    if is_restarted { pacer = restart(pacer) }
    for id in paused.ids { bring_back(id, is_by_person) }
    run_until(min(Clock.now() + 20m, january(32, 0) - 1m), :slow_calls)
    stop(pacer)

    // A page takes a few minutes to be judged working.
    lost = paused.ids.sum(id => Peers.campaigns[id].cap) * (minutes + 5) / (24 * 60)
    expect not since.outgoing_calls("PUT").any(call => call.text.contains("/cap"))
    expect 3_100_000 - lost <= spent_in_january() <= 3_100_000
  })
}
