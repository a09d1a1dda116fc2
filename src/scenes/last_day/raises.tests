// On the month's last day, a raise that isn't taken costs the other campaigns as little as it can.
import server/scenarios {
  Behavior, HostProcess, Peers, checkpoint, move_clock, set_peer, set_peer_behavior, wait,
}
import ../../calendar { Curve, flat_curve }
import ../configs { Settings, edit_config, list_videos, move_to_slow_platform, pooled }
import ../helpers {
  CallMs, Group, Hour, ShortLagHours, check_caps_until, finish_january, in_january, in_march,
  is_about, restart, run_until, set_trio_habits, start_before, start_pacer, stop, videos,
}
import ../world { Refusal, World, january, march, trio }

with scenarios
with Peers = World {}

// ## Refused raises

// Each campaign's January 29 is revised to 0, so the last day's caps are due to be doubled.
fn double_last_day() {
  for at, cap in [50_000, 30_000, 20_000] { Peers.revise(trio[at], january(29), by: -cap) }
}

fn start_doubled_last_day() -> HostProcess {
  move_clock(24h - 4m)
  pacer = start_pacer()
  wait(2m)
  double_last_day()
  wait(3m)
  pacer
}

fn others_are_doubled(caps: [Int]) -> Bool {
  is_about(caps[1], 60_000) and is_about(caps[2], 40_000)
}

test "a refused raise costs the others nothing, and is tried at each poll" {
  refusal = each(Refusal.forbidden, :old_cap)
  in_january(30, each(Settings {}, pooled), () => {
    Peers.refuse_raises("search", refusal)
    since = checkpoint()
    pacer = start_doubled_last_day()
    check_caps_until(january(32, 0), caps => caps[0] == 50_000 and others_are_doubled(caps))
    expect is_about(finish_january(pacer).sum(), 3_050_000)
    expect since.outgoing_calls("PUT /campaigns/search/cap").size == 24 * 12
  })
}

test "a raise that's taken in the end costs the others nothing either" {
  refusal = each(Refusal.forbidden, :old_cap)
  in_january(30, each(Settings {}, pooled), () => {
    Peers.refuse_raises("search", refusal)
    pacer = start_doubled_last_day()
    run_until(january(31, 6))
    Peers.refuse_raises("search", none)
    check_caps_until(
      january(32, 0),
      caps => is_about(caps[0], 100_000) and others_are_doubled(caps),
    )
    expect finish_january(pacer).sum() <= 3_100_000
  })
}

test "caps that were scaled down for a raise are put back once it's refused" {
  in_january(31, () => {
    Peers.refuse_raises("search", each(Refusal.all))
    pacer = start_before(10)
    Peers.revise("search", january(29), by: -50_000)
    run_until(january(31, 10) + 1m, :slow_calls)
    check_caps_until(january(31, 12), caps => caps == [50_000, 30_000, 20_000])
    stop(pacer)
  })
}

test "a revision on a slow platform comes off a refused raise" {
  in_january(30, () => {
    move_to_slow_platform(["social", "brand"])
    set_peer_behavior("slow", Behavior { delay: 1100ms })
    Peers.refuse_raises("search", :forbidden)
    pacer = start_doubled_last_day()
    run_until(january(31, 18) + 2m, :slow_calls)
    Peers.revise("social", january(28), by: 1)
    check_caps_until(january(31, 19), others_are_doubled)
    stop(pacer)
  })
}

test "whoever refuses a raise, however and however slowly, the others keep their caps" (
  refusers: Group,
  refusal: Refusal,
  slow: (Group, CallMs)?,
  lag: ShortLagHours,
  is_pooled: Bool,
  restarts_at: Hour,
  relents_at: Hour?,
) {
  set_time_limit(120s)
  in_january(31, Settings { pooled: is_pooled, poll_seconds: 1800, probe_seconds: 3600 }, () => {
    if slow is some((group, call_ms)) {
      move_to_slow_platform(group.ids)
      set_peer_behavior("slow", Behavior { delay: 1ms * call_ms })
    }

    for id in refusers.ids { Peers.refuse_raises(id, refusal) }
    set_trio_habits(1h * lag, hours_to_spend_cap: 24)
    double_last_day()
    due = Peers.caps().map(cap => 2 * cap)
    var pacer = start_pacer()
    for hour in 1..=23 {
      run_until(january(31, hour) + 10m, :slow_calls)
      for at, id in trio {
        if not refusers.ids.has(id) { expect is_about(Peers.caps()[at], due[at]) }
      }

      if hour == restarts_at { pacer = restart(pacer) }
      if hour == relents_at {
        for id in refusers.ids { Peers.refuse_raises(id, none) }
      }
    }

    run_until(january(32, 0) - 1m, :slow_calls)
    expect finish_january(pacer).sum() <= 3_100_000
  })
}

// ## Raises that aren't confirmed

test "a raise that wasn't confirmed is held back while its campaign can't be reached" {
  curve = Curve { ..flat_curve, tue: 4, wed: 3 }
  is_restarted = each(false, true)
  in_march(Settings { poll_seconds: 14_400, probe_seconds: 14_400, weekday_curve: curve }, () => {
    Peers.set_time_zone("UTC", march(30, 0))
    move_clock(march(30, 4) - Clock.now())
    set_peer_behavior("search", Behavior { path: "/campaigns/spring/cap", delay: 1m })
    var pacer = start_pacer()
    wait(1m)
    expect Peers.caps() == [85_028, 42_514]

    set_peer("search", :down)
    if is_restarted {
      stop(pacer)
      pacer = start_pacer()
    }

    // Spring will spend Tuesday's cap on Wednesday too, which leaves 106.30 for brand.
    run_until(march(31, 0) + 1m, :hourly_polls)
    expect 10_600 <= Peers.caps()[1] <= 10_630
    stop(pacer)
  })
}

// Early on the last day, each video is to be raised to 5.00, and its platform never answers.
fn with_raises_waiting(settings: Settings, scene: fn()) {
  in_march(settings, () => {
    edit_config(config => config.monthly_budget = 215.00)
    list_videos(videos, platform: "video", page: "spring", share: 1)
    Peers.add_videos(videos, cap: 0, refusal: :silence)
    Peers.set_time_zone("UTC", march(31, 0))
    for id in ["spring", "brand"] { Peers.set_cap(id, 0) }
    move_clock(march(31, 4) - Clock.now())
    scene()
  })
}

test "raises that are waiting their turn on a slow platform are held back from the others" {
  with_raises_waiting(Settings { poll_seconds: 10 }, () => {
    // Only the first eight raises are being asked for yet.
    pacer = start_pacer()
    expect Peers.caps()[..2] == [1000, 500]

    // That leaves 202.00, less an estimate of a cent for each campaign. The videos may get 200.00.
    Peers.revise("spring", march(1), by: 1300)
    wait(10s)
    expect Peers.caps()[..2] == [0, 200 - (videos + 2)]
    stop(pacer)
  })
}

test "waiting raises are still held back after the page watcher looks at their campaigns" {
  with_raises_waiting(Settings { poll_seconds: 10, probe_seconds: 1 }, () => {
    pacer = start_pacer()
    Peers.break_page("spring")

    // That leaves 202.00. The videos are still to get 200.00, and may be resumed.
    Peers.revise("spring", march(1), by: 1300)
    wait(10s)
    expect Peers.paused_by("video39") == "pacer" and Peers.caps()[..2].sum() <= 200
    stop(pacer)
  })
}
