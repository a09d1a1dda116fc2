// A campaign is paused once it has spent a cap that its platform refused to set.
import server/scenarios {
  Behavior, Peers, checkpoint, move_clock, set_disk_fault, set_peer_behavior, start_command, wait,
}
import ./configs { Settings, edit_config, half_saturdays }
import ./helpers {
  in_january, restart, row, run_until, start_and_pause_search, start_pacer, stop, with_search_stuck,
}
import ./world { Refusal, World, january }

with scenarios
with Peers = World {}

test "a campaign is paused from when it reaches a refused cap until the next day" {
  with_search_stuck(() => {
    first = start_pacer()
    run_until(january(1, 6) - 1m)
    expect Peers.paused_by("search") is none
    wait(2m)
    expect Peers.paused_by("search") == "pacer" and row("search").ends_with("paused: cap refused")
    expect first.stderr().contains("campaign search: paused: cap refused")

    run_until(january(1, 12))
    first.signal(:kill)
    second = start_pacer()
    run_until(january(2, 0) - 1m)
    expect Peers.spent_so_far("search", Clock.now()) <= 50_700
    expect second.stdout().count("paused: cap refused") == second.stdout().count("Statement for")
    expect not second.stderr().contains("running")

    wait(3m)
    expect Peers.paused_by("search") is none
    stop(second)
  })
}

test "a person's pause outlasts a refused cap" {
  with_search_stuck(() => {
    pacer = start_pacer()
    run_until(january(1, 12))
    Peers.person_pauses("search")
    run_until(january(2, 1))
    expect Peers.paused_by("search") == "ann" and row("search").ends_with("paused by a person")
    stop(pacer)
  })
}

test "a broken page outlasts a refused cap" {
  with_search_stuck(() => {
    pacer = start_pacer()
    run_until(january(1, 12))
    Peers.break_page("search")
    wait(6m)
    expect row("search").ends_with("paused: page broken")
    run_until(january(2, 1))
    expect Peers.paused_by("search") == "pacer" and row("search").ends_with("paused: page broken")

    Peers.mend_page("search")
    wait(4m)
    expect Peers.paused_by("search") is none
    stop(pacer)
  })
}

test "a campaign whose cuts are all refused keeps to its share of the month" {
  set_time_limit(120s)
  with_search_stuck(Settings { probe_seconds: 1800 }, () => {
    pacer = start_pacer()
    run_until(january(32, 0))
    expect 1_500_000 <= Peers.spent_so_far("search", january(32, 0)) <= 1_550_700
    stop(pacer)
  })
}

type Relief = cut_is_taken | cap_is_set_by_hand | cut_is_not_needed | today_is_revised_down

test "the pause ends with its cause" {
  relief = each(Relief.all)
  with_search_stuck(() => {
    var pacer = start_and_pause_search()
    match relief {
      :cut_is_taken => Peers.refuse_caps("search", none)
      :cap_is_set_by_hand => Peers.set_cap("search", 50_000)
      :today_is_revised_down => Peers.revise("search", january(1), by: -20_000)
      :cut_is_not_needed => {
        edit_config(config => config.monthly_budget = 155_000.00)
        pacer = restart(pacer)
      }
    }

    wait(7m)
    expect Peers.paused_by("search") is none
    stop(pacer)
  })
}

test "a campaign that a person resumes too early is paused again" {
  with_search_stuck(() => {
    pacer = start_and_pause_search()
    Peers.person_resumes("search")
    wait(5m)
    expect Peers.paused_by("search") == "pacer" and row("search").ends_with("paused: cap refused")
    stop(pacer)
  })
}

test "a new day with a refused cap of 0 doesn't lift the pause, even while its poll is slow" {
  with_search_stuck(Settings { weekday_curve: half_saturdays, probe_seconds: 5 }, () => {
    move_clock(january(3, 0) - 1m - Clock.now())  // That's a Sunday.
    pacer = start_pacer()
    expect Peers.paused_by("search") == "pacer"

    since = checkpoint()
    set_peer_behavior("ads", Behavior { path: "/campaigns/search/spend", delay: 15s })
    wait(3m)
    expect Peers.paused_by("search") == "pacer" and not pacer.stderr().contains("search: running")
    expect since.outgoing_calls("PUT /campaigns/search/status").is_empty()
    stop(pacer)
  })
}

test "a slow cut, a cut whose reply is lost and a refused raise pause nothing" {
  (cap, behavior) = each(
    (200_000, Behavior { delay: 5s }),
    (200_000, Behavior { delay: 1m }),
    (1000, Behavior { response: :status(403) }),
  )
  in_january(1, () => {
    Peers.set_cap("search", cap)
    Peers.revise("search", january(1), by: 60_000)
    set_peer_behavior("ads", Behavior { ..behavior, path: "/campaigns/search/cap" })
    pacer = start_pacer()
    wait(6m)
    expect Peers.paused_by("search") is none and not pacer.stderr().contains("paused")
    stop(pacer)
  })
}

test "a cut that makes room for another's refused cap is still needed at the next poll" {
  in_january(30, () => {
    // Holding back search's 2,000.00 leaves nothing for social.
    Peers.set_cap("search", 200_000)
    for id in ["search", "social"] { Peers.refuse_caps(id, :forbidden) }
    pacer = start_pacer()
    wait(10m)
    expect Peers.paused_by("social") == "pacer" and not pacer.stderr().contains("social: running")
    stop(pacer)
  })
}

test "whenever the pacer is killed, the next doesn't lift its pause before the first poll" {
  half_seconds = each(0..12)
  with_search_stuck(Settings { probe_seconds: 1 }, () => {
    move_clock(7h)
    set_peer_behavior("ads", Behavior { delay: 900ms })
    first = start_command("run")
    wait(500ms * half_seconds + 100ms)
    first.signal(:kill)

    // The fake platform objects to any resume.
    set_peer_behavior("ads", Behavior { path: "/campaigns/search/spend", delay: 15s })
    second = start_pacer()
    wait(30s)
    expect Peers.paused_by("search") == "pacer" and row("search").ends_with("paused: cap refused")
    stop(second)
  })
}

test "a cut that's refused while a resume waits for the disk stops that resume" {
  with_search_stuck(Settings { probe_seconds: 1 }, () => {
    move_clock(7h)
    Peers.break_page("search")
    Peers.refuse_caps("search", :silence)
    pacer = start_pacer()
    expect Peers.paused_by("search") == "pacer"

    // The page is judged working after 18 seconds, and the cut is given up on after 20.
    wait(10s)
    Peers.mend_page("search")
    set_disk_fault(:slow(1h))
    wait(20s)
    expect Peers.paused_by("search") == "pacer"
    pacer.signal(:kill)
  })
}

type Event =
  | platform_refuses(Refusal)
  | platform_relents
  | page_breaks
  | page_is_mended
  | person_pauses
  | person_resumes
  | pacer_is_killed
  | spending_is_revised_up
  | hours_pass

type Events = List<Event> where it.size <= 8

test "whatever happens, a campaign is paused just while a person, its page or its cap calls for it" (
  refusal: Refusal,
  events: Events,
) {
  set_time_limit(120s)
  with_search_stuck(Settings { poll_seconds: 600, probe_seconds: 180 }, () => {
    Peers.refuse_caps("search", refusal)
    move_clock(23h)
    var pacer = start_pacer(), is_held = false, is_broken = false
    for event in events {
      match event {
        :platform_refuses(how) => Peers.refuse_caps("search", how)
        :platform_relents => Peers.refuse_caps("search", none)
        :page_breaks => Peers.break_page("search")
        :page_is_mended => Peers.mend_page("search")
        :person_pauses => Peers.person_pauses("search")
        :person_resumes => Peers.person_resumes("search")
        :pacer_is_killed => pacer = restart(pacer)
        :spending_is_revised_up => Peers.revise("search", january(1), by: 400_000)
        :hours_pass => run_until(Clock.now() + 3h)
      }

      if event is :page_breaks | :page_is_mended { is_broken = event is :page_breaks }
      if event is :person_pauses | :person_resumes { is_held = event is :person_pauses }
      run_until(Clock.now() + 25m)

      // It spends 13.89 from one poll to the next, and 0.47 while a cut goes unanswered.
      past = Peers.past_refused_cap("search", Clock.now())
      paused_by = Peers.paused_by("search")
      if is_held {
        expect paused_by == "ann" and row("search").ends_with("paused by a person")
      } else if is_broken {
        expect paused_by == "pacer" and row("search").ends_with("paused: page broken")
      } else if past is none {
        expect paused_by is none
      } else if paused_by is not none or (past else 0) > 1389 + 47 {
        expect paused_by == "pacer" and row("search").ends_with("paused: cap refused")
      }
    }

    stop(pacer)
  })
}
