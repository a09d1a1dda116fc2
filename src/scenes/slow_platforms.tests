// A platform that's slow or silent doesn't hold up the others.
import server/scenarios { Behavior, Peers, move_clock, set_peer, set_peer_behavior, wait }
import ./configs { Settings, half_saturdays }
import ./helpers { in_march, row, start_pacer, stop, with_videos }
import ./world { World, march }

with scenarios
with Peers = World {}

test "a platform that never answers doesn't hold up the others' caps, or the statement" {
  with_videos(Settings { weekday_curve: half_saturdays }, () => {
    set_peer("video", :stall)
    pacer = start_pacer()
    expect Peers.caps()[..2] == [5952, 2976] and pacer.stdout().count("Statement for") == 1
    expect row("brand").contains("Mar 1 06:00")

    Peers.revise("spring", march(1), by: 223_200)
    wait(5m)
    expect Peers.caps()[..2] == [0, 0]
    stop(pacer)
  })
}

test "the others' caps change at midnight while a platform's poll is still hanging" {
  with_videos(Settings { weekday_curve: half_saturdays }, () => {
    move_clock(march(7, 0) - 30s - Clock.now())  // That's a Sunday.
    set_peer("video", :stall)
    pacer = start_pacer()
    expect Peers.caps()[0] > 0
    wait(30s)
    expect Peers.caps()[..2] == [0, 0]
    stop(pacer)
  })
}

test "cuts that hang don't hold up the others' raises, which leave room for them" {
  // Each video has spent 9 hours of its cap, and can spend the other 15.
  (cap, is_room) = each((24, true), (6000, false))
  with_videos(Settings { weekday_curve: half_saturdays }, cap, refusal: :silence, () => {
    pacer = start_pacer()
    expect pacer.stdout().count("Statement for") == 1
    expect Peers.caps()[..2] == if is_room { [5952, 2976] } else { [0, 0] }
    stop(pacer)
  })
}

test "a slow platform gets its caps as soon as its poll ends, even if the next is overdue" {
  poll_seconds = each(3600, 10)
  with_videos(Settings { poll_seconds }, cap: 6000, () => {
    set_peer_behavior("video", Behavior { delay: 3s })
    pacer = start_pacer()
    expect Peers.caps()[2..].all(cap => cap == 6000)

    // The poll takes 30 seconds, and the cuts 15.
    wait(45s)
    expect Peers.caps()[2..].all(cap => cap == 0)
    expect Peers.caps()[..2].all(cap => cap > 0)
    expect row("video39").ends_with(" 0.00 Mar 1 06:00 running")
    stop(pacer)
  })
}

test "however the platforms' tasks interleave, the caps settle on the same amounts" {
  set_time_limit(120s)
  (search_delay, social_delay) = each((0s, 1s), (1s, 1s), (2s, 0s), (1s, 2s))
  in_march(Settings { weekday_curve: half_saturdays, poll_seconds: 2 }, () => {
    Peers.set_habits("spring", lag: 3h, hours_to_spend_cap: 10_000)
    Peers.set_cap("spring", 223_000)  // Brand's raise has to wait until this is cut.
    set_peer_behavior("search", Behavior { delay: search_delay })
    set_peer_behavior("social", Behavior { delay: social_delay })
    pacer = simulate(only: [], () => {
      started = start_pacer()
      wait(25s)
      started
    })

    expect Peers.caps() == [5952, 2976]
    stop(pacer)
  })
}

test "it prints statements while no platform answers" {
  in_march(Settings { poll_seconds: 5 }, () => {
    for peer in ["search", "social"] { set_peer(peer, :stall) }
    pacer = start_pacer()
    wait(5s)
    expect pacer.stdout().contains("not reached yet")
    stop(pacer)
  })
}
