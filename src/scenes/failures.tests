// Kills, outages, late reports and flaky services.
import tasks
import server/scenarios {
  Behavior, HostProcess, Peers, move_clock, set_peer, set_peer_behavior, start_command, wait,
}
import ./configs { Settings, half_saturdays, replace_settings }
import ./helpers { LagHours, in_march, restart, row, run_until, start_pacer, stop }
import ./world { World, march }

with scenarios
with Peers = World {}

// ## Spending that the pacer starts, and then loses sight of

const rare_rounds = Settings { poll_seconds: 86_400, probe_seconds: 10 }

// Ends the pacer, and sees what the saved accounts make of spring after two days out of reach.
fn check_spring_is_counted(pacer: HostProcess, is_killed: Bool) {
  set_peer("search", :down, optional: true)
  if is_killed { pacer.signal(:kill) } else { stop(pacer) }
  run_until(march(4, 0), :hourly_polls)
  [_, _, confirmed, estimated, ..] = row("spring").words().list() else panic("it has those cells")
  counted = [confirmed, estimated].sum(cell => {
    cell.replace(",", "").replace(".", "").to_int() else panic("that's an amount")
  })

  expect counted >= Peers.spent_so_far("spring", march(4, 0))
}

test "a resume is counted even if the pacer is killed before its next poll" {
  in_march(rare_rounds, () => {
    pacer = start_pacer()
    Peers.break_page("spring")
    wait(1m)
    stop(pacer)

    Peers.mend_page("spring")
    next = start_pacer()
    wait(1m)
    expect Peers.paused_by("spring") is none
    check_spring_is_counted(next, is_killed: true)
  })
}

test "a raise is counted even if the pacer is killed before the reply" {
  in_march(rare_rounds, () => {
    stop(start_pacer())
    replace_settings(Settings { ..rare_rounds, weekday_curve: half_saturdays })
    set_peer_behavior("search", Behavior { path: "/campaigns/spring/cap", delay: 1m })
    pacer = start_command("run")
    wait(1s)
    expect Peers.caps()[0] == 5952
    check_spring_is_counted(pacer, is_killed: true)
  })
}

// Leaves spring with a working page and a cap that's due to be raised, and perhaps a pause to end.
fn prepare_spring(settings: Settings, is_paused: Bool) {
  if is_paused { Peers.break_page("spring") }
  pacer = start_pacer()
  wait(30s)
  stop(pacer)
  Peers.mend_page("spring")
  replace_settings(Settings { ..settings, weekday_curve: half_saturdays })
}

test "whenever the pacer is killed, the saved accounts count all that it let a campaign spend" {
  set_time_limit(120s)
  is_paused = each(false, true)
  seconds = each(0..14)
  in_march(rare_rounds, () => {
    prepare_spring(Settings { probe_seconds: 2 }, is_paused)
    set_peer_behavior("search", Behavior { delay: 1s }, optional: true)
    pacer = start_command("run")
    wait(1s * seconds + 500ms)
    check_spring_is_counted(pacer, is_killed: true)
  })
}

// The platform is slow, makes one kind of change without ever replying, and then goes out of reach.
fn check_outage(settings: Settings, unanswered: Str, after: Duration) {
  in_march(rare_rounds, () => {
    prepare_spring(settings, is_paused: true)
    for (path, delay) in [("/", 900ms), ("/campaigns/spring/{unanswered}", 1m)] {
      set_peer_behavior("search", Behavior { path, delay }, optional: true)
    }

    pacer = start_command("run")
    wait(after)
    check_spring_is_counted(pacer, is_killed: false)
  })
}

test "a resume is counted even if a poll crosses with it and still shows the pause" {
  check_outage(Settings { poll_seconds: 2, probe_seconds: 3 }, unanswered: "status", after: 8500ms)
}

test "however polls, raises and resumes overlap, an outage hides none of the spending" {
  set_time_limit(120s)
  unanswered = each("status", "cap")
  (poll, probe) = each((3, 2), (2, 3), (7, 1))
  seconds = each(0..14)
  settings = Settings { poll_seconds: poll, probe_seconds: probe }
  check_outage(settings, unanswered, after: 1s * seconds + 500ms)
}

// ## Odd platforms, and failures

type SpendingHours = Int where 1 <= it <= 48

fn check_end_of_month(lag: LagHours, hours_to_spend_cap: SpendingHours, has_outage: Bool) {
  in_march(Settings { poll_seconds: 21_600, probe_seconds: 7200 }, () => {
    Peers.set_habits("spring", 1h * lag, hours_to_spend_cap)
    move_clock(march(29, 1) - Clock.now())
    pacer = start_pacer()
    run_until(march(29, 12), :hourly_polls)
    if has_outage { Peers.break_page("spring") }
    run_until(march(30, 6), :hourly_polls)
    Peers.mend_page("spring")
    run_until(march(32, 1), :hourly_polls)
    expect 0 < Peers.spent(march(31, 0), march(32, 0))
    expect Peers.spent(march(1, 0), march(32, 0)) <= 223_200
    stop(pacer)
  })
}

test "the month isn't overspent, however late the reports and however fast the spending" (
  lag: LagHours,
  hours_to_spend_cap: SpendingHours,
  has_outage: Bool,
) {
  set_time_limit(120s)
  check_end_of_month(lag, hours_to_spend_cap, has_outage)
}

test "a platform that catches up after a pause doesn't overspend the month" {
  check_end_of_month(lag: each(17, 60), hours_to_spend_cap: 1, has_outage: true)
}

test "whatever fails, a restart finds each figure once and sets the right caps" {
  set_time_limit(120s)
  in_march(() => {
    stop(start_pacer())
    Peers.revise("spring", march(1), by: -500)
    replace_settings(Settings { weekday_curve: half_saturdays })
    pacer = restart(simulate(() => start_pacer()))
    expect Peers.caps() == [5952, 2976]
    stop(pacer)
    expect row("spring").starts_with("spring 1,488.00 7.00 ")
  })
}

test "whatever fails, the pacer's own pause ends and a person's doesn't" {
  set_time_limit(120s)
  in_march(Settings { probe_seconds: 2 }, () => {
    for name in ["spring", "brand"] { Peers.break_page(name) }
    faulty = simulate(() => {
      pacer = start_pacer()
      wait(1s)
      for name in ["spring", "brand"] { Peers.mend_page(name) }
      _ = tasks.all(
        () => wait(7s),
        () => {
          _ = tasks.sleep(4s)
          Peers.person_pauses("spring")
        },
      )
      pacer
    })

    stop(restart(faulty))
    expect Peers.paused_by("spring") == "ann" and Peers.paused_by("brand") is none
  })
}

test "with flaky platforms and a flaky site, a person's pauses all stand" {
  set_time_limit(120s)
  in_march(Settings { probe_seconds: 20 }, () => {
    for peer in ["search", "social", "site"] { set_peer(peer, :flaky(40)) }
    pacer = start_pacer()
    for _ in 0..10 {
      wait(3m)
      Peers.person_pauses("spring")
      wait(3m)
      expect Peers.paused_by("spring") == "ann"
      Peers.person_resumes("spring")
    }

    for peer in ["search", "social", "site"] { set_peer(peer, :ok) }
    wait(10m)
    expect Peers.paused_by("spring") is none and Peers.paused_by("brand") is none
    stop(pacer)
  })
}
