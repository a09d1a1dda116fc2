// Setting caps along the curve, without pooling.
import server/scenarios { Behavior, Peers, checkpoint, set_peer_behavior, wait }
import ../calendar { Curve }
import ./configs { Settings, half_saturdays }
import ./helpers { in_march, row, run_until, start_pacer, stop }
import ./world { World, march }

with scenarios
with Peers = World {}

test "caps that are right aren't sent again" {
  in_march(() => {
    since = checkpoint()
    pacer = start_pacer()
    wait(20m)
    expect since.outgoing_calls("PUT").is_empty()
    stop(pacer)
  })
}

test "caps follow the curve, and change at midnight without waiting for a poll" {
  curve = Curve { mon: 2, tue: 1, wed: 0, thu: 0, fri: 0, sat: 0, sun: 0 }
  in_march(Settings { poll_seconds: 86_400, weekday_curve: curve }, () => {
    // March has five Mondays and five Tuesdays.
    pacer = start_pacer()
    expect Peers.caps() == [148_800 * 2 / 15, 74_400 * 2 / 15]
    expect pacer.stderr().contains("campaign spring: the daily cap is now 198.40")

    run_until(march(2, 0) + 1m, :hourly_polls)
    expect Peers.caps().sum() < 223_200 / 14
    stop(pacer)
  })
}

test "a revision that uses up the budget stops all spending" {
  in_march(() => {
    pacer = start_pacer()
    Peers.revise("spring", march(1), by: 223_200)
    wait(5m)
    expect Peers.caps() == [0, 0]
    stop(pacer)
  })
}

test "a campaign that has never had a report isn't raised" {
  in_march(Settings { weekday_curve: half_saturdays }, () => {
    set_peer_behavior("search", Behavior {
      path: "/campaigns/spring/spend",
      response: :status(500),
    })

    stop(start_pacer())
    expect Peers.caps() == [4800, 2976]
  })
}

test "a campaign whose reports always fail doesn't overspend the month" {
  in_march(Settings { poll_seconds: 86_400, probe_seconds: 86_400 }, () => {
    Peers.set_cap("spring", 20_000)
    set_peer_behavior("search", Behavior {
      path: "/campaigns/spring/spend",
      response: :status(403),
    })

    pacer = start_pacer()
    run_until(march(32, 1), :hourly_polls)
    expect 200_000 <= Peers.spent(march(1, 0), march(32, 0)) <= 223_200
    stop(pacer)
  })
}

test "money isn't handed to one campaign while another's cap can't be cut" {
  in_march(() => {
    Peers.set_cap("spring", 223_000)
    set_peer_behavior("search", Behavior { path: "/campaigns/spring/cap", response: :status(403) })
    stop(start_pacer())
    expect Peers.caps() == [223_000, 0]
  })
}

test "a cut that's answered with the old cap counts as failed" {
  in_march(() => {
    Peers.set_cap("spring", 223_000)
    set_peer_behavior("search", Behavior {
      path: "/campaigns/spring/cap",
      body: `{"paused":false,"daily_cap_cents":223000,"version":1}`,
    })

    pacer = start_pacer()
    expect pacer.stderr().contains("didn't take a cap") and Peers.caps()[1] == 0
    stop(pacer)
  })
}

test "a campaign gets its cap at the first poll after its platform recovers" {
  path = each("/", "/campaigns/spring/cap")
  in_march(Settings { weekday_curve: half_saturdays }, () => {
    set_peer_behavior("search", Behavior { path, response: :status(403) })
    pacer = start_pacer()
    expect Peers.caps() == [4800, 2976]

    set_peer_behavior("search", Behavior { path })
    wait(5m)
    expect Peers.caps() == [5952, 2976]
    stop(pacer)
  })
}

test "a raise whose reply is lost is counted in the estimate" {
  in_march(Settings { weekday_curve: half_saturdays }, () => {
    set_peer_behavior("search", Behavior { path: "/campaigns/spring/cap", delay: 1m })
    pacer = start_pacer()
    wait(1m)
    stop(pacer)
    expect Peers.caps()[0] == 5952

    // That's 6.00 until 9:00, and then six fifteenths of the 41.52 that's left of the new cap.
    run_until(march(1, 15), :hourly_polls)
    expect row("spring").starts_with("spring 1,488.00 12.00 22.62 ")
  })
}

test "the budget lasts the month, with late reports and revisions" {
  set_time_limit(120s)
  in_march(Settings { weekday_curve: half_saturdays, poll_seconds: 14_400 }, () => {
    Peers.set_habits("spring", lag: 30h, hours_to_spend_cap: 10)
    pacer = start_pacer()
    for day in [8, 15, 22] {
      run_until(march(day, 12), :hourly_polls)
      Peers.revise("spring", march(day - 3), by: 3000)
      Peers.revise("brand", march(day - 4), by: -700)
    }

    run_until(march(32, 1), :hourly_polls)
    expect Peers.spent(march(28, 0), march(29, 0)) == 0  // That's a Sunday.
    expect Peers.spent(march(31, 0), march(32, 0)) > 8000
    expect 223_100 <= Peers.spent(march(1, 0), march(32, 0)) <= 223_200

    // April starts afresh. Its weights add up to 48.
    expect Peers.caps() == [148_800 * 2 / 48, 74_400 * 2 / 48]
    stop(pacer)
  })
}
