// Probing the pages, and pausing their campaigns while they're broken.
import server/scenarios {
  FakeResponse, Peers, checkpoint, peer_address, set_disk_fault, set_peer, wait,
}
import ./configs { Settings, list_videos }
import ./helpers { in_march, row, start_pacer, stop, with_videos }
import ./world { Quirk, World }

with scenarios
with Peers = World {}

// ## Pausing and resuming

test "a campaign is paused while its page is broken, and no other is" {
  in_march(() => {
    pacer = start_pacer()
    Peers.set_page(
      "spring",
      each(
        FakeResponse { status: 404, body: "Sign up" },
        FakeResponse { body: "Back soon" },
        FakeResponse { status: 0 },
        FakeResponse { body: "Sign up", delay_ms: 15_000 },
        FakeResponse { status: 302, headers: [("location", "/spring")] },
      ),
    )
    wait(4m)
    expect Peers.paused_by("spring") == "pacer" and Peers.paused_by("brand") is none
    expect pacer.stderr().contains("campaign spring: paused")
    wait(2m)
    expect row("spring").ends_with("paused: page broken")

    Peers.mend_page("spring")
    wait(4m)
    expect Peers.paused_by("spring") is none
    stop(pacer)
  })
}

test "a pause since the last poll is saved when the pacer stops" {
  in_march(() => {
    Peers.break_page("spring")
    pacer = start_pacer()
    wait(3m)
    stop(pacer)
    expect row("spring").ends_with("paused: page broken")
  })
}

test "a blip or a redirect to another site pauses nothing" {
  in_march(() => {
    since = checkpoint()
    moved = FakeResponse { status: 301, headers: [("location", "{peer_address("forms")}/join")] }
    Peers.set_page("brand", moved)
    pacer = start_pacer()
    Peers.break_page("spring")
    wait(2m)
    Peers.mend_page("spring")
    wait(10m)
    expect since.outgoing_calls("PUT").is_empty()
    stop(pacer)
  })
}

// Runs the pacer for long enough to pause spring, and expects it to find nothing wrong.
fn check_spring_stays_running() {
  pacer = start_pacer()
  wait(4m)
  expect Peers.paused_by("spring") is none and not pacer.stderr().contains("page of")
  stop(pacer)
}

test "a redirect is followed even if its address isn't escaped" {
  location = each(
    "/join?utm_campaign=Spring Sale",
    "/sign up",
    "/café?off=50%#top",
    "/join?plan[]=a b",
    "/[en]?plan[]=a",
    "/join?off=50%",
  )
  in_march(() => {
    Peers.set_page("spring", FakeResponse { status: 302, headers: [("location", location)] })
    check_spring_stays_running()
  })
}

test "a page that sets cookies before it lets a visitor in works, up to the limit on redirects" {
  count = each(1..=10)
  in_march(() => {
    Peers.need_cookies(count)
    check_spring_stays_running()
  })
}

test "a page that works in a browser keeps its campaign running" {
  quirk = each<Quirk>(
    :needs_cookie("seen=1; Domain=; Path=/"),
    :deletes_cookie("sid=deleted; Max-Age=0"),
    :deletes_cookie("sid=deleted; Expires=Thu, 01 Jan 1970 00:00:01 GMT"),
    :needs_accept,
  )
  in_march(() => {
    Peers.set_quirk(quirk)
    check_spring_stays_running()
  })
}

test "each probe comes as a new visitor, so a page that needs too many redirects stays broken" {
  in_march(() => {
    Peers.need_cookies(11)
    pacer = start_pacer()
    wait(10m)
    expect Peers.paused_by("spring") == "pacer"
    stop(pacer)
  })
}

test "a stalled platform doesn't delay a pause on another" {
  in_march(() => {
    set_peer("social", :stall)
    set_peer("site", :down)
    pacer = start_pacer()
    wait(2m)
    expect Peers.paused_by("spring") == "pacer"
    stop(pacer)
  })
}

test "a stalled platform doesn't slow the probes for another that shares its page" {
  with_videos(Settings { probe_seconds: 10 }, () => {
    set_peer("video", :stall)
    pacer = start_pacer()
    for _ in 0..2 {
      Peers.break_page("spring")
      wait(30s)
      expect Peers.paused_by("spring") == "pacer"
      Peers.mend_page("spring")
      wait(30s)
      expect Peers.paused_by("spring") is none
    }

    stop(pacer)
  })
}

test "after a restart, it resumes what it had paused, but only once the page works" {
  in_march(() => {
    Peers.break_page("spring")
    first = start_pacer()
    wait(3m)
    first.signal(:kill)

    since = checkpoint()
    second = start_pacer()
    wait(10m)
    expect Peers.paused_by("spring") == "pacer" and since.outgoing_calls("PUT").is_empty()
    Peers.mend_page("spring")
    wait(4m)
    expect Peers.paused_by("spring") is none
    stop(second)
  })
}

test "a campaign that a person resumes is paused again if its page is still broken" {
  in_march(() => {
    Peers.break_page("spring")
    pacer = start_pacer()
    wait(3m)
    Peers.person_resumes("spring")
    wait(1m)
    expect Peers.paused_by("spring") == "pacer"
    stop(pacer)
  })
}

test "a person's pause outlasts a broken page, whenever it's made and however it's signed" {
  minute = each(0, 1, 4, 7)
  name = each("ann", "", "Pacer")
  in_march(() => {
    pacer = start_pacer()
    for now in 0..12 {
      if now == minute { Peers.person_pauses("spring", name) }
      if now == 0 { Peers.break_page("spring") }
      if now == 6 { Peers.mend_page("spring") }
      wait(1m)
    }

    expect Peers.paused_by("spring") == name
    expect row("spring").ends_with("paused by a person")
    stop(pacer)
  })
}

test "a person's pause stands if it's made between the pacer's look and its change" {
  is_about_to_resume = each(false, true)
  in_march(Settings { poll_seconds: 3600 }, () => {
    pacer = start_pacer()
    Peers.break_page("spring")
    if is_about_to_resume {
      wait(4m)
      Peers.mend_page("spring")
    }

    Peers.person_pauses_after_next_look("spring")
    wait(5m)
    expect pacer.stderr().contains("412") and Peers.paused_by("spring") == "ann"
    stop(pacer)
  })
}

// ## On a slow platform

// Starts the pacer on videos whose page is broken, and lets it pause them all.
fn with_paused_videos(count: Int, scene: fn()) {
  in_march(Settings { poll_seconds: 3600, probe_seconds: 2 }, () => {
    list_videos(count, platform: "video", page: "shared")
    Peers.add_videos(count, cap: 0)
    Peers.break_page("shared")
    pacer = start_pacer()
    expect Peers.videos_running() == 0
    scene()
    stop(pacer)
  })
}

// The page was probed every 2 seconds, and each resume came when the last three had passed. One
// may cross with a probe's answer.
fn check_probes_and_resumes() {
  visits = Peers.visits
  for at, visit in visits {
    expect (visits.get(at + 1)?.at else Clock.now()) - visit.at < 2100ms
  }

  for resumed in Peers.resumes {
    expect [resumed, resumed - 20ms].any(moment => {
      visits.filter(visit => visit.at <= moment).last_items(3).all(visit => visit.is_working)
    })
  }
}

test "a page that breaks again while a slow platform resumes its campaigns stops the resumes" {
  with_paused_videos(200, () => {
    Peers.set_delay(2s)
    Peers.mend_page("shared")
    for _ in 0..200 {
      if Peers.videos_running() == 0 { wait(100ms) }
    }

    expect Peers.videos_running() > 0

    Peers.break_page("shared")
    wait(15s)
    check_probes_and_resumes()
    expect Peers.videos_running() == 0
  })
}

test "a platform that comes back after the page has broken again resumes nothing" {
  set_time_limit(120s)
  with_paused_videos(200, () => {
    set_peer("video", :stall)
    Peers.mend_page("shared")
    wait(3m)
    Peers.break_page("shared")
    wait(5m)
    set_peer("video", :ok)
    wait(30s)
    expect Peers.resumes.is_empty()
    check_probes_and_resumes()
  })
}

test "a resume that's put off is sent again only while the page works" {
  does_break = each(false, true)
  with_paused_videos(1, () => {
    Peers.put_off_resumes(1)
    Peers.mend_page("shared")
    wait(6s)
    expect Peers.resumes.size == 1
    if does_break { Peers.break_page("shared") }
    wait(4500ms)
    expect Peers.resumes.size == if does_break { 1 } else { 2 }
  })
}

test "a page that breaks while a resume waits for the disk stops that resume" {
  with_paused_videos(1, () => {
    set_disk_fault(:slow(4s))
    Peers.mend_page("shared")
    wait(6s)
    Peers.break_page("shared")
    wait(20s)
    expect Peers.resumes.is_empty()
    set_disk_fault(:ok)
  })
}

type Seconds = Int where 0 <= it <= 12

type Trouble =
  | page_toggles
  | calls_take(Seconds)
  | platform_goes_silent
  | resumes_are_put_off
  | disk_is_slow

type Troubles = List<(Trouble, Seconds)> where it.size <= 8

test "whatever holds up a platform, its page is probed on time and the latest verdict is followed" (
  troubles: Troubles,
) {
  set_time_limit(120s)
  with_paused_videos(20, () => {
    var is_working = true
    Peers.mend_page("shared")
    for (trouble, seconds) in troubles {
      match trouble {
        :page_toggles => {
          is_working = not is_working
          if is_working { Peers.mend_page("shared") } else { Peers.break_page("shared") }
        }
        :calls_take(delay) => Peers.set_delay(1s * delay)
        :platform_goes_silent => set_peer("video", :stall, optional: true)
        :resumes_are_put_off => Peers.put_off_resumes(Peers.resumes.size + 10)
        :disk_is_slow => set_disk_fault(:slow(1s), optional: true)
      }

      wait(1s * seconds)
    }

    Peers.set_delay(0s)
    set_peer("video", :ok, optional: true)
    set_disk_fault(:ok)
    wait(90s)
    check_probes_and_resumes()
    expect Peers.videos_running() == if is_working { 20 } else { 0 }
  })
}
