// On the month's last day, the caps that are in place stand, and as few as possible are cut.
import server/scenarios {
  Behavior, HostProcess, Peers, checkpoint, move_clock, set_peer, set_peer_behavior, wait,
}
import ../../calendar { Curve, flat_curve }
import ../../money { Money }
import ../configs {
  Settings, list_videos, move_to_slow_platform, pooled, replace_settings, set_ceiling, set_minimum,
}
import ../helpers {
  CallMs, Group, Place, catch_up, finish_january, in_january, in_march, is_about, restart, row,
  run_until, spent_in_january, start_before, start_pacer, stop,
}
import ../world { Refusal, World, january, march, trio }

with scenarios
with Peers = World {}

// ## Revisions

table Revision | hour: Int | cents: Int | campaign: Str | cap: Int | month: Int {
  at_noon      | 12        | 1          | "search"      | 49_999   | 3_100_000
  at_three     | 15        | 3000       | "social"      | 27_000   | 3_100_000
  at_nine      | 21        | 1          | "brand"       | 12_499   | 3_097_501
}

test "on the last day, a revision is taken from one campaign, even after a restart" {
  revision = each(Revision.all)
  is_restarted = each(false, true)
  in_january(31, () => {
    since = checkpoint()
    var pacer = start_before(revision.hour)
    Peers.revise("search", january(29), by: revision.cents)
    if is_restarted {
      pacer.signal(:kill)
      run_until(january(31, revision.hour) - 500ms)
      pacer = start_pacer()
    }

    run_until(january(32, 0) - 1m)
    stop(pacer)
    expect Peers.campaigns[revision.campaign].cap == revision.cap
    expect since.outgoing_calls("PUT").size == 1
    expect spent_in_january() == revision.month
  })
}

test "the last day's caps replace those of the day before, whether they're higher or lower" {
  (saturday, sunday) = each((2, 1), (1, 2))
  curve = Curve { ..flat_curve, sat: saturday, sun: sunday }
  in_january(30, Settings { weekday_curve: curve }, () => {
    pacer = start_pacer()
    run_until(january(31, 0) + 1m)
    for at, share in [5, 3, 2] {
      expect (Peers.caps()[at] - 20_000 * share * sunday / 3).abs() <= 5
    }

    stop(pacer)
  })
}

type Eighth = Int where 1 <= it <= 7
type RevisedCents = Int where -12_500 <= it <= 90_000

// What the day comes to under these caps, once `spent` has been spent.
fn day_total(caps: [Int], spent: [Int]) -> Int {
  List.filled_by(caps.size, at => max(caps[at], spent[at])).sum()
}

// Tries a cut to each campaign in turn, and keeps the first of those that let the most be spent.
// Returns none if no one campaign can cover the shortfall.
fn best_caps(standing: [Int], spent: [Int], left: Int) -> List<Int>? {
  shortfall = standing.sum() - spent.sum() - left
  if shortfall <= 0 { return copy standing }
  var best: List<Int>? = none
  for at, cap in standing {
    if cap - spent[at] < shortfall { continue }
    var caps = copy standing
    caps[at] = min(cap - shortfall, left)
    if best is some(held) and day_total(held, spent) >= day_total(caps, spent) { continue }
    best = caps
  }

  best
}

test "whatever is revised on the last day, no more is cut than has to be, and none is overspent" (
  eighth: Eighth,
  revised: Place,
  cents: RevisedCents,
) {
  set_time_limit(120s)
  in_january(31, Settings { probe_seconds: 3600 }, () => {
    standing = Peers.caps()
    spent = standing.map(cap => cap * eighth / 8)
    left = max(100_000 - spent.sum() - cents, 0)
    pacer = start_before(3 * eighth)
    Peers.revise(trio[revised], january(29), by: cents)
    run_until(january(32, 0) - 1m)
    stop(pacer)

    if best_caps(standing, spent, left) is some(caps) {
      expect Peers.caps() == caps
      expect spent_in_january() == 3_000_000 + cents + day_total(caps, spent)
    } else {
      expect Peers.caps().sum() == left
    }

    expect spent_in_january() <= max(3_100_000, 3_000_000 + cents + spent.sum())
  })
}

// ## Cuts that fail or are slow

test "if a cut is made but not confirmed, the new caps still fit in the money left" {
  in_march(() => {
    // This morning, spring had 47.00 left and brand 97.00. By 18:00 they've spent 54.00 of that.
    Peers.set_time_zone("UTC", march(31, 0))
    Peers.revise("spring", march(1), by: 148_800 - 4700)
    Peers.revise("brand", march(1), by: 74_400 - 9700)
    move_clock(march(31, 18) - Clock.now())
    set_peer_behavior("search", Behavior { path: "/campaigns/spring/cap", delay: 1m })
    pacer = start_pacer()
    wait(1m)
    expect Peers.caps()[0] < 4800 and Peers.caps()[1] > 2400
    expect 8990 <= Peers.caps().sum() <= 9000
    stop(pacer)
  })
}

test "if the one cut is refused, the shortfall is taken from another campaign" {
  // Search is asked for 470.00 of the 720.00 that's left. All of that is held back, unless it's
  // known not to have been set. It spends another 0.11 while a cut goes unanswered.
  (refusal, social) = each(
    (Refusal.old_cap, 27_000),
    (:forbidden, 17_500),
    (:unavailable, 17_500),
    (:silence, 17_500 - 11),
  )
  in_january(31, () => {
    pacer = start_before(6)
    Peers.refuse_caps("search", refusal)
    Peers.revise("search", january(29), by: 3000)
    run_until(january(32, 0) - 1m)
    stop(pacer)
    expect Peers.caps() == [50_000, social, 20_000] and Peers.paused_by("search") is none
    expect spent_in_january() == 3_003_000 + Peers.caps().sum()
  })
}

test "if the one cut is slow, the campaigns on other platforms wait for it" {
  in_january(31, () => {
    move_to_slow_platform(["search"])
    set_peer_behavior("slow", Behavior { delay: 10ms })
    set_peer_behavior("slow", Behavior { path: "/campaigns/search/cap", delay: 5s })
    pacer = start_before(12)
    Peers.revise("search", january(29), by: 1)
    wait(20m)
    expect Peers.caps() == [49_999, 30_000, 20_000]
    stop(pacer)
  })
}

test "whatever fails around a revision on the last day, the month isn't overspent" {
  set_time_limit(120s)
  in_january(31, Settings { probe_seconds: 3600 }, () => {
    stop(start_before(15))
    Peers.revise("search", january(29), by: 3000)
    pacer = restart(simulate(() => start_pacer()))
    run_until(january(32, 0) - 1m)
    stop(pacer)
    expect spent_in_january() <= 3_100_000
  })
}

// ## Slow polls

test "one cent costs one cent, though another platform is slow to poll" {
  in_january(31, each(Settings {}, pooled), () => {
    move_to_slow_platform(["social", "brand"])
    set_peer_behavior("slow", Behavior { delay: 1100ms })
    since = checkpoint()
    pacer = start_before(12)
    Peers.revise("search", january(29), by: 1)
    run_until(january(32, 0) - 1m, :slow_calls)
    expect finish_january(pacer).sum() == 3_100_000
    expect Peers.caps().sum() == 99_999 and since.outgoing_calls("PUT").size == 1
  })
}

type Percent = Int where 0 <= it <= 90

test "whichever platform is slow, a shortfall costs only the cut that it would if all were quick" (
  slow: Group,
  call_ms: CallMs,
  eighth: Eighth,
  revised: Place,
  percent: Percent,
  is_pooled: Bool,
) {
  set_time_limit(120s)
  in_january(31, Settings { pooled: is_pooled, probe_seconds: 3600 }, () => {
    // The quick platform could make up for the revision alone, so it's safe to wait.
    standing = Peers.caps()
    quick_caps = standing.sum() - slow.ids.sum(id => Peers.campaigns[id].cap)
    cents = 1 + min(quick_caps, 50_000) * (8 - eighth) / 8 * percent / 100
    spent = standing.map(cap => cap * eighth / 8)
    best =
      best_caps(standing, spent, 100_000 - spent.sum() - cents) else panic("search can cover it")

    move_to_slow_platform(slow.ids)
    set_peer_behavior("slow", Behavior { delay: 1ms * call_ms })
    since = checkpoint()
    pacer = start_before(3 * eighth)
    wait(1m)
    Peers.revise(trio[revised], january(29), by: cents)
    run_until(january(32, 0) - 1m, :slow_calls)
    month = finish_january(pacer).sum()
    expect month <= 3_100_000 and is_about(month, 3_000_000 + cents + day_total(best, spent))
    expect since.outgoing_calls("PUT").size == 1
  })
}

// Search's January 29 is revised at noon. The videos then keep their platform's poll going for
// over eight minutes, and social and brand are on it too.
fn revise_during_silence(cents: Int) -> HostProcess {
  replace_settings(Settings { probe_seconds: 3600 })
  list_videos(200, platform: "slow", page: "video")
  move_to_slow_platform(["social", "brand"])
  Peers.add_videos(200, cap: 0)
  pacer = start_before(12)
  set_peer("slow", :stall)
  Peers.revise("search", january(29), by: cents)
  run_until(january(31, 12) + 5s)
  pacer
}

test "the cut waits for a silent platform until the next poll, but the statement doesn't" {
  in_january(31, () => {
    pacer = revise_during_silence(1)
    expect Peers.caps()[0] == 50_000 and pacer.stdout().count("Statement for") == 2
    wait(5m)
    expect Peers.caps()[0] < 50_000
    stop(pacer)
    expect spent_in_january() <= 3_100_000
  })
}

test "the cut doesn't wait so long that the month could be overspent" {
  // That leaves search 0.10 or 10.00, and it begins to spend 8.33 a minute.
  cents = each(24_990, 24_000)
  in_january(31, () => {
    pacer = revise_during_silence(cents)
    catch_up()
    Peers.set_habits("search", lag: 0s, hours_to_spend_cap: 1)
    wait(5m)
    stop(pacer)
    expect spent_in_january() <= 3_100_000
  })
}

// ## Ceilings and minimums

// Spends the last morning with no ceilings, and then restarts the pacer with these.
fn lower_at_noon(ceilings: [(Str, Money)]) -> HostProcess {
  stop(start_before(12))
  for (id, amount) in ceilings { set_ceiling(id, amount) }
  run_until(january(31, 12) - 500ms)
  start_pacer()
}

test "on the last day, caps above their ceilings are cut, and the others stand" {
  in_january(31, () => {
    since = checkpoint()
    pacer = lower_at_noon([("social", 250.00), ("brand", 150.00)])
    run_until(january(32, 0) - 1m)
    stop(pacer)
    expect Peers.caps() == [50_000, 25_000, 15_000] and since.outgoing_calls("PUT").size == 2
  })
}

test "a campaign whose cut to its ceiling is refused is paused there, and the others carry on" {
  in_january(31, () => {
    Peers.refuse_caps("brand", :old_cap)
    pacer = lower_at_noon([("social", 250.00), ("brand", 110.00)])
    run_until(january(31, 13))
    expect Peers.paused_by("brand") is none
    run_until(january(31, 13) + 20m)
    expect row("brand").ends_with("paused: cap refused")
    expect Peers.caps() == [50_000, 25_000, 20_000]
    stop(pacer)
  })
}

test "on a pool's last day, a cap that's set above its ceiling is put back, and no other moves" {
  in_january(31, pooled, () => {
    set_ceiling("brand", 60.00)
    for at, cap in [58_750, 35_250, 6000] { Peers.set_cap(trio[at], cap) }
    since = checkpoint()
    pacer = start_before(12)
    Peers.set_cap("brand", 9000)
    expect finish_january(pacer).sum() == 3_100_000
    expect Peers.caps() == [58_750, 35_250, 6000] and since.outgoing_calls("PUT").size == 1
  })
}

test "on the last day, a revision is taken from a campaign that it leaves at its minimum or more" {
  in_january(31, each(Settings {}, pooled), () => {
    set_minimum("search", 500.00)
    pacer = start_before(12)
    Peers.revise("brand", january(1), by: 1)
    expect finish_january(pacer).sum() == 3_100_000
    expect Peers.caps() == [50_000, 29_999, 20_000]
  })
}
