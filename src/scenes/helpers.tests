// What several files of scenes use. A helper that only one uses is there, above its first use.
import server/scenarios {
  Behavior, HostProcess, Peers, move_clock, run_command, set_peer_behavior, start_command, wait,
}
import ../main { run_scene }
import ./configs { Settings, january_config, list_videos, march_config, write_config }
import ./world { Refusal, World, january, trio }

with scenarios
with Peers = World {}

// ## Setting the scene

pub fn in_march(settings: Settings = Settings {}, scene: fn()) {
  run_scene(() => {
    write_config(march_config(settings))
    scene()
  })
}

pub fn in_january(day: Int, settings: Settings = Settings {}, scene: fn()) {
  run_scene(() => {
    write_config(january_config(settings))
    Peers.begin_january(day)
    move_clock(january(day, 0) - Clock.now())
    scene()
  })
}

pub const videos = 40

// The videos are on the platform "video", and use spring's page.
pub fn with_videos(settings: Settings, cap: Int = 0, refusal: Refusal? = none, scene: fn()) {
  in_march(settings, () => {
    list_videos(videos, platform: "video", page: "spring")
    Peers.add_videos(videos, cap, refusal)
    scene()
  })
}

// Search has a cap of 2,000.00, so it reaches the 500.00 that it's refused at 06:00.
pub fn with_search_stuck(settings: Settings = Settings {}, scene: fn()) {
  in_january(1, settings, () => {
    Peers.set_cap("search", 200_000)
    Peers.refuse_caps("search", :forbidden)
    scene()
  })
}

// ## Acting on the trio

// Charges each campaign up to now, so that a change by hand isn't backdated to the last poll.
pub fn catch_up() {
  for id in trio { _ = Peers.spent_so_far(id, Clock.now()) }
}

pub fn set_trio_habits(lag: Duration, hours_to_spend_cap: Int) {
  for id in trio { Peers.set_habits(id, lag, hours_to_spend_cap) }
}

pub fn make_sit_out(id: Str, is_by_person: Bool) {
  catch_up()
  if is_by_person { Peers.person_pauses(id) } else { Peers.break_page(id) }
}

// ## Running the pacer

// Starts the pacer, and lets it finish its first round.
pub fn start_pacer(arguments: Str = "run") -> HostProcess {
  pacer = start_command(arguments)
  wait(5s)
  pacer
}

pub fn stop(pacer: HostProcess) {
  pacer.signal(:term)
  expect pacer.wait_for_exit(5s) == 0
}

// Replaces a pacer, which a fault may have ended already, and gives the new one time to settle.
pub fn restart(pacer: HostProcess) -> HostProcess {
  if pacer.exit_code() is none { pacer.signal(:kill) }
  wait(1m)  // A call that was held up may still arrive.
  next = start_pacer()
  wait(10s)
  next
}

// A wait of over ten minutes moves the simulated clock in jumps, and skips what's more frequent.
// So a test names the finest thing that it depends on, and the coarser ones run faster:
// - `hourly_polls` jumps by up to half an hour, for a test whose polls are rare.
// - `every_poll` jumps by up to half a minute, so it skips no poll or probe at the usual intervals.
// - `slow_calls` never jumps, since that would time a slow call out.
pub table Detail | longest_wait: Duration | jumps: Int {
  hourly_polls   | 24h                    | 48
  every_poll     | 1h                     | 120
  slow_calls     | 10m                    | 1
}

pub fn run_until(moment: Moment, detail: Detail = :every_poll) {
  while Clock.now() < moment {
    wait(min(moment - Clock.now(), detail.longest_wait), detail.jumps)
  }
}

// Starts the pacer at 07:00, by when search has spent 583.33.
pub fn start_and_pause_search() -> HostProcess {
  move_clock(7h)
  pacer = start_pacer()
  expect Peers.paused_by("search") == "pacer"
  pacer
}

pub fn start_with_late_reports(lag: Duration = 3h) -> HostProcess {
  set_trio_habits(lag, hours_to_spend_cap: 24)
  start_pacer()
}

// Starts the pacer so that its second poll comes just before this hour of January 31. Each report
// takes a moment, whose estimate is rounded up to a cent, so that poll counts exactly what's spent
// by the hour.
pub fn start_before(hour: Int) -> HostProcess {
  set_peer_behavior("ads", Behavior { delay: 10ms })
  move_clock(january(31, hour) - 5m - 500ms - Clock.now())
  start_pacer()
}

// Returns what each campaign has spent by the end of the month.
pub fn finish_january(pacer: HostProcess) -> List<Int> {
  run_until(january(32, 0) - 1m, :hourly_polls)
  stop(pacer)
  trio.map(id => Peers.spent_so_far(id, january(32, 0)))
}

// ## Looking at what happened

// Returns a row of the saved statement, with one space between its cells.
pub fn row(name: Str) -> Text {
  printed = run_command("statement").stdout
  line = printed.lines().first_where(text => text.starts_with(name)) else panic("it has that row")
  line.words().list().join(" ")
}

// Returns the Budget column of the saved statement, without its Total.
pub fn budgets() -> List<Text> {
  rows = run_command("statement").stdout.lines()
  rows[2..rows.size - 1].map(line => copy line.words().list()[1])
}

pub fn is_about(cents: Int, expected: Int) -> Bool { (cents - expected).abs() <= 200 }

pub fn spent_in_january() -> Int { trio.sum(id => Peers.spent_so_far(id, january(32, 0))) }

// Runs through these days of January, and expects the same caps early and late on each.
pub fn check_caps_daily(first: Int, last: Int, caps: [Int]) {
  for day in first..=last {
    for hour in [1, 23] {
      run_until(january(day, hour), :hourly_polls)
      expect Peers.caps() == caps
    }
  }
}

// Looks at the caps as often as they're polled.
pub fn check_caps_until(end: Moment, are_right: fn([Int]) -> Bool) {
  while Clock.now() + 5m < end {
    wait(5m)
    caps = Peers.caps()
    expect are_right(caps)
  }
}

// ## What tests draw

// A place in `trio`.
pub type Place = Int where 0 <= it <= 2

// Some of the trio, but not all.
pub table Group  | ids: List<Text> {
  search         | ["search"]
  social         | ["social"]
  brand          | ["brand"]
  all_but_search | ["social", "brand"]
  all_but_social | ["search", "brand"]
  all_but_brand  | ["search", "social"]
}

pub type Hour = Int where 1 <= it <= 23
pub type CallMs = Int where 0 <= it <= 9000

// How late reports are. A test that relies on earlier days' figures needs them to be in by morning.
pub type LagHours = Int where 0 <= it <= 60
pub type ShortLagHours = LagHours where it <= 6
