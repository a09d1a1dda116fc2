// These tests run the real main on a simulated machine. Each begins on Monday 2027-03-01 at 09:00.
import tasks
import server/scenarios {
  Behavior, CommandResult, HostProcess, Peers, checkpoint, move_clock, peer_address, read_file,
  run_command, set_disk_fault, set_peer, set_peer_behavior, start_command, wait, write_file,
}
import ./scenes/configs { Settings, edit_config, half_saturdays, replace_settings }
import ./scenes/helpers { LagHours, in_march, restart, row, run_until, start_pacer, stop }
import ./scenes/world { World, march }

with scenarios
with Peers = World {}

// `files` are those that the machine's disk starts with.
pub fn run_scene(files: [(Str, [u8])] = [], scene: fn()) {
  scenarios.run(main, autostart: false, files: files, scene)
}

// ## The config and the statement

const good_config = """
  \{
    "monthly_budget": 3100.00,
    "time_zone": "Europe/Paris",
    "platforms": \{"search": "https://search.example", "social": "https://social.example"},
    "campaigns": [
      \{"name": "spring", "platform": "search", "id": "1", "share": 3, "page": "https://a.example"},
      \{"name": "brand", "platform": "search", "id": "2", "page": "https://b.example/?utm=x#join"}
    ]
  }
  """

fn with_config(scene: fn()) { run_scene(files: [("pacer.json", good_config)], scene) }

test "before the first poll, the statement has the whole budget" {
  with_config(() => {
    expect run_command("statement").stdout == """
      Statement for March 2027, as of Mar 1 10:00 CET
      Campaign    Budget  Confirmed  Estimated  Remaining  Daily cap  Reported  Status
      spring    2,325.00       0.00       0.00   2,325.00          -  never     not reached yet
      brand       775.00       0.00       0.00     775.00          -  never     not reached yet
      Total     3,100.00       0.00       0.00   3,100.00

      """
  })
}

// Each makes `good_config` bad, by writing `bad` in place of `good`. The refusal has `message`.
table Mistake        | good: Str             | bad: Str                                 | message: Str {
  part_cent          | "3100.00"             | "3100.005"                               | "monthly_budget"
  negative           | "3100.00"             | "-1"                                     | "monthly_budget"
  misspelled         | `"share"`             | `"shares"`                               | "shares"
  no_zone            | "Paris"               | "Parys"                                  | "no time zone Europe/Parys"
  misspelled_ceiling | `"share"`             | `"max_daily_caps": 60, "share"`          | "max_daily_caps"
  blank_name         | "brand"               | " "                                      | "blank"
  slash_in_platform  | `"search"`            | `"ads/eu"`                               | "slash"
  no_poll_interval   | `"time_zone"`         | `"poll_seconds": 0, "time_zone"`         | "poll_seconds"
  no_probe_interval  | `"time_zone"`         | `"probe_seconds": 0, "time_zone"`        | "probe_seconds"
  odd_pooling        | `"time_zone"`         | `"pooled": "sometimes", "time_zone"`     | "pooled"
  no_platform        | `"search": `          | `"video": `                              | "spring is on an unknown platform"
  other_platform     | `"search", "id": "2"` | `"other", "id": "2"`                     | "brand is on an unknown platform"
  same_platform      | "social.example"      | "search.example/"                        | "the same address"
  same_name          | "brand"               | "spring"                                 | "two campaigns are named spring"
  same_id            | `"2"`                 | `"1"`                                    | "is listed twice"
  no_scheme          | "https://a.example"   | "a.example"                              | "spring has to be http or https"
  relative_page      | "https://b.example"   | "/signup"                                | "the address for brand"
  page_with_dots     | "a.example"           | "a.example/offers/../join"               | "the address for spring"
  page_with_dot      | "a.example"           | "a.example/./join"                       | "the address for spring"
  page_on_port_0     | "a.example"           | "a.example:0"                            | "the address for spring"
  negative_ceiling   | `"share"`             | `"max_daily_cap": -1, "share"`           | "max_daily_cap"
  part_cent_ceiling  | `"share"`             | `"max_daily_cap": 60.005, "share"`       | "max_daily_cap"
  huge_ceiling       | `"share"`             | `"max_daily_cap": 100000000001, "share"` | "max_daily_cap"
  negative_minimum   | `"share"`             | `"min_daily_cap": -1, "share"`           | "min_daily_cap"
  part_cent_minimum  | `"share"`             | `"min_daily_cap": 60.005, "share"`       | "min_daily_cap"
  huge_minimum       | `"share"`             | `"min_daily_cap": 100000000001, "share"` | "min_daily_cap"
}

// Expects both commands to refuse this config before they print anything, with pooling or without,
// and wherever the file is.
fn check_is_refused(config: Str, message: Str) {
  pooling = each("", `"pooled": true, `)
  file = each("pacer.json", "other.json")
  option = if file == "pacer.json" { "" } else { "--config {file} " }
  with_config(() => {
    write_file(file, config.replace(`"monthly_budget"`, pooling + `"monthly_budget"`))
    run = run_command(option + each("run", "statement"))
    expect run.exit_code == 2 and run.stdout == "" and run.stderr.contains(message)
  })
}

test "a mistake in the config is refused, and named" {
  mistake = each(Mistake.all)
  check_is_refused(good_config.replace(mistake.good, mistake.bad), mistake.message)
}

test "a config whose shares are all 0 is refused" {
  no_shares = good_config.replace(`"share": 3`, `"share": 0`).replace(`"2"`, `"2", "share": 0`)
  check_is_refused(no_shares, "share")
}

test "a curve whose weights are all 0 is refused" {
  curve = `"weekday_curve": {"mon":0, "tue":0, "wed":0, "thu":0, "fri":0, "sat":0, "sun":0},`
  check_is_refused(good_config.replace(`"time_zone"`, curve + `"time_zone"`), "weight")
}

test "a config that's missing is named, and the usual one isn't read in its place" {
  with_config(() => {
    run = run_command("--config missing.json statement")
    expect run.exit_code == 2 and run.stdout == "" and run.stderr.contains("missing.json")
  })
}

test "a platform is refused under a second name, however its address is spelled" {
  (address, is_same) = each(
    ("https://Search.example", true),
    ("HTTPS://search.example/", true),
    ("https://search.example:443", true),
    ("https://search.example#ads", true),
    ("https://search.example:8443", false),
    ("https://search.example/video", false),
    ("https://search.example/50%-off", false),
    ("https://search.example/?account=2", false),
  )
  with_config(() => {
    write_file("pacer.json", good_config.replace("https://social.example", address))
    run = run_command("statement")
    expect run.exit_code == if is_same { 2 } else { 0 }
    expect run.stderr.contains("the same address") == is_same
  })
}

test "a config with nobody to spend the budget is refused" {
  with_config(() => {
    write_file("pacer.json", `{"monthly_budget": 1, "platforms": {}, "campaigns": []}`)
    expect run_command("statement") == CommandResult {
      exit_code: 2,
      stderr: "pacer: at least one campaign needs a share above 0\n",
    }
  })
}

// Gives spring more fields, each of which ends with a comma.
fn spring_with(fields: Str) -> Text { good_config.replace(`"share"`, fields + `"share"`) }

test "pooling, a ceiling, and a minimum that equals its ceiling are accepted" {
  (pooling, fields) = each(
    (`"pooled": true,`, `"max_daily_cap": 60.5,`),
    (`"pooled": false,`, `"max_daily_cap": 0,`),
    (`"pooled": true,`, `"min_daily_cap": 60.5, "max_daily_cap": 60.5,`),
  )
  with_config(() => {
    write_file("pacer.json", spring_with(fields).replace(`"time_zone"`, pooling + `"time_zone"`))
    expect run_command("pause video")
      == CommandResult { exit_code: 1, stderr: "pacer: there's no campaign named video\n" }
  })
}

test "a minimum above its ceiling is refused, and named" {
  ceiling = each("60.5", "0")
  with_config(() => {
    write_file("pacer.json", spring_with("\"min_daily_cap\": 60.51, \"max_daily_cap\": {ceiling},"))
    expect run_command("run") == CommandResult {
      exit_code: 2,
      stderr: "pacer: campaign spring has a min_daily_cap above its max_daily_cap\n",
    }
  })
}

test "damaged accounts aren't taken for empty ones" {
  with_config(() => {
    write_file("data/accounts.json", `{"by_key": `)
    run = run_command(each("run", "statement"))
    expect run.exit_code == 1 and run.stdout == "" and run.stderr.contains("is damaged")
  })
}

test "a campaign that has left the config with only estimated spending is refused, and named" {
  (folder, command) = each(("data", "run"), ("books", "--data books statement"))
  with_config(() => {
    write_file(
      "{folder}/accounts.json",
      """
        \{"by_key": \{"ads/video": \{
          "state": \{"status": "running", "cap": 7500},
          "figures": \{"by_day": \{}},
          "history": \{"current_cap": 7500, "updated_at": "2027-01-01T00:00:00Z"}
        }}}
        """,
    )
    run = run_command(command)
    expect run.exit_code == 1 and run.stdout == ""
    expect run.stderr.contains("ads/video") and run.stderr.contains("--forget-removed")
  })
}

test "accounts from before refused cuts were kept still open" {
  with_config(() => {
    write_file(
      "data/accounts.json",
      """
        \{"by_key": \{"search/1": \{
          "state": \{"status": "paused_by_pacer", "cap": 7500},
          "figures": \{"by_day": \{"2027-03-01": \{"cents": 1200, "revision": 1}}},
          "history": \{"current_cap": 0, "updated_at": "2027-03-01T08:00:00Z"}
        }}}
        """,
    )
    expect row("spring") == "spring 2,325.00 12.00 0.00 2,313.00 75.00 never paused: page broken"
  })
}

test "accounts with a refused cut and an unmet raise are saved again as they were read" {
  asked = [
    `"refused_cut":{"date":"2027-03-01","cap":500}`,
    `"unmet_raise":{"date":"2027-02-28","cap":9000}`,
  ]
  with_config(() => {
    write_file(
      "data/accounts.json",
      """
        \{"by_key": \{"search/1": \{
          "state": \{"status": "running", "cap": 7500},
          {asked.join(",")},
          "figures": \{"by_day": \{}},
          "history": \{"current_cap": 7500, "updated_at": "2027-03-01T08:00:00Z"}
        }}}
        """,
    )
    stop(start_pacer())
    saved = read_file("data/accounts.json") else panic("the accounts have been saved")
    expect saved.contains(`"pause_reason"`) and asked.all(field => saved.contains(field))
  })
}

// ## Polling

test "it prints a statement after each poll, and saves the accounts" {
  in_march(() => {
    pacer = start_pacer()
    expect pacer.stdout() == """
      Statement for March 2027, as of Mar 1 09:00 UTC
      Campaign    Budget  Confirmed  Estimated  Remaining  Daily cap  Reported     Status
      spring    1,488.00      12.00       6.01   1,469.99      48.00  Mar 1 06:00  running
      brand       744.00       6.00       3.01     734.99      24.00  Mar 1 06:00  running
      Total     2,232.00      18.00       9.02   2,204.98


      """
    wait(5m)
    expect pacer.stdout().count("Statement for") == 2
    stop(pacer)
    expect row("spring") == "spring 1,488.00 12.00 6.17 1,469.83 48.00 Mar 1 06:00 running"
  })
}

test "a revised figure is counted once, even across a restart" {
  in_march(() => {
    stop(start_pacer())
    Peers.revise("spring", march(1), by: -500)
    stop(start_pacer())
    stop(start_pacer())
    expect row("spring").starts_with("spring 1,488.00 7.00 ")
  })
}

test "while a platform fails, its spending is estimated and the others are still polled" {
  in_march(() => {
    pacer = start_pacer()
    set_peer_behavior(
      "search",
      each(
        Behavior { response: :stall },
        Behavior { response: :status(500) },
        Behavior { body: "<html>" },
      ),
    )
    wait(65m)
    expect pacer.stderr().contains("campaign spring: ")
    expect row("spring") == "spring 1,488.00 12.00 8.17 1,467.83 48.00 Mar 1 06:00 running"
    expect row("brand").contains("Mar 1 07:00")
    stop(pacer)
  })
}

test "a report with an impossible figure is refused" {
  in_march(() => {
    Peers.revise("spring", march(1), by: each(-5000, 10_000_000_000_001))
    stop(start_pacer())
    expect row("spring") == "spring 1,488.00 0.00 18.01 1,469.99 48.00 never running"
  })
}

test "it carries on with a full disk" {
  in_march(() => {
    pacer = start_pacer()
    set_disk_fault(:full)
    wait(10m)
    expect pacer.stderr().contains("weren't saved") and pacer.stdout().count("Statement for") == 3
    set_disk_fault(:ok)
    stop(pacer)
  })
}

test "a disk that hangs doesn't stop campaigns from being resumed and paused again" {
  in_march(Settings { probe_seconds: 5 }, () => {
    pacer = start_pacer()
    set_disk_fault(:slow(1h))
    for _ in 0..2 {
      Peers.break_page("spring")
      wait(25s)
      expect Peers.paused_by("spring") == "pacer"
      Peers.mend_page("spring")
      wait(25s)
      expect Peers.paused_by("spring") is none
    }

    pacer.signal(:kill)
  })
}

test "a disk that hangs doesn't stop caps from being cut, or statements from being printed" {
  in_march(() => {
    pacer = start_pacer()
    set_disk_fault(:slow(1h))
    wait(6m)
    Peers.revise("spring", march(1), by: 223_200)
    wait(5m)
    expect Peers.caps() == [0, 0] and pacer.stdout().count("Statement for") == 3
    expect pacer.stderr().contains("weren't saved")
    pacer.signal(:kill)
  })
}

test "only one pacer runs on a folder" {
  in_march(() => {
    pacer = start_pacer()
    second = run_command("run")
    expect second.exit_code == 1 and second.stderr.contains("another pacer")
    stop(pacer)
  })
}

test "each platform gets its own token" {
  in_march(() => {
    write_file("tokens", "{peer_address("search")} first-token\n")
    expect run_command("--tokens tokens run").stderr.contains("no token for platform social")

    write_file(
      "tokens",
      "{peer_address("search")} first-token\n{peer_address("social")} second-token",
    )
    since = checkpoint()
    stop(start_pacer("--tokens tokens run"))
    expect since.places_reached("first-token") == [:peer("search")]
    expect since.places_reached("second-token") == [:peer("social")]
  })
}

// ## The pause command

test "a person can take over the pacer's pause, while the pacer runs" {
  in_march(() => {
    Peers.break_page("spring")
    pacer = start_pacer()
    wait(3m)
    expect run_command("pause spring")
      == CommandResult { stdout: "spring is paused until a person resumes it on its platform.\n" }

    Peers.mend_page("spring")
    wait(10m)
    expect Peers.paused_by("spring") == "person"
    stop(pacer)
  })
}

test "a pause that isn't confirmed is reported" {
  in_march(() => {
    expect run_command("pause autumn")
      == CommandResult { exit_code: 1, stderr: "pacer: there's no campaign named autumn\n" }

    set_peer("search", :down)
    unsent = run_command("pause spring")
    expect unsent.exit_code == 1 and unsent.stderr.contains("try again")

    set_peer_behavior("social", Behavior {
      body: `{"paused":false,"daily_cap_cents":1,"version":1}`,
    })

    ignored = run_command("pause brand")
    expect ignored.exit_code == 1 and ignored.stderr.contains("didn't record")
  })
}

// ## Changing the config

test "a renamed campaign keeps its account" {
  in_march(() => {
    stop(start_pacer())
    edit_config(config => config.campaign("spring").name = "summer")
    expect row("summer").starts_with("summer 1,488.00 12.00 ")
  })
}

test "a share of 0 winds a campaign down, and what it has spent still counts" {
  in_march(() => {
    Peers.revise("spring", march(1), by: 37_200)
    edit_config(config => config.campaign("spring").share = 0)
    stop(start_pacer())
    run_until(march(2, 4), :hourly_polls)
    stop(start_pacer())
    expect Peers.caps()[0] == 0
    expect Peers.caps()[1] == (223_200 - Peers.spent(march(1, 0), march(2, 0))) / 30
  })
}

test "a removed campaign's spending is only forgotten on request" {
  in_march(() => {
    stop(start_pacer())
    edit_config(config => config.campaign("spring").id = "summer")
    refused = run_command(each("run", "statement"))
    expect refused.exit_code == 1 and refused.stderr.contains("has spent money this month")

    stop(start_pacer("--forget-removed run"))
    expect row("Total").starts_with("Total 2,232.00 6.00 ")
  })
}

// ## Spending that the pacer starts, and then loses sight of

const rare_rounds = Settings { poll_seconds: 86_400, probe_seconds: 10 }

// Ends the pacer, and sees what the saved accounts make of spring after two days out of reach.
fn check_spring_is_counted(pacer: HostProcess, is_killed: Bool) {
  set_peer("search", :down, optional: true)
  if is_killed { pacer.signal(:kill) } else { stop(pacer) }
  run_until(march(4, 0), :hourly_polls)
  [_, _, confirmed, estimated, ..] = row("spring").words().list() else panic("it has those cells")
  counted = [confirmed, estimated].sum(cell => {
    cell.replace(",", "").replace(".", "").to_int() else panic("that's an amount")
  })

  expect counted >= Peers.spent_so_far("spring", march(4, 0))
}

test "a resume is counted even if the pacer is killed before its next poll" {
  in_march(rare_rounds, () => {
    pacer = start_pacer()
    Peers.break_page("spring")
    wait(1m)
    stop(pacer)

    Peers.mend_page("spring")
    next = start_pacer()
    wait(1m)
    expect Peers.paused_by("spring") is none
    check_spring_is_counted(next, is_killed: true)
  })
}

test "a raise is counted even if the pacer is killed before the reply" {
  in_march(rare_rounds, () => {
    stop(start_pacer())
    replace_settings(Settings { ..rare_rounds, weekday_curve: half_saturdays })
    set_peer_behavior("search", Behavior { path: "/campaigns/spring/cap", delay: 1m })
    pacer = start_command("run")
    wait(1s)
    expect Peers.caps()[0] == 5952
    check_spring_is_counted(pacer, is_killed: true)
  })
}

// Leaves spring with a working page and a cap that's due to be raised, and perhaps a pause to end.
fn prepare_spring(settings: Settings, is_paused: Bool) {
  if is_paused { Peers.break_page("spring") }
  pacer = start_pacer()
  wait(30s)
  stop(pacer)
  Peers.mend_page("spring")
  replace_settings(Settings { ..settings, weekday_curve: half_saturdays })
}

test "whenever the pacer is killed, the saved accounts count all that it let a campaign spend" {
  set_time_limit(120s)
  is_paused = each(false, true)
  seconds = each(0..14)
  in_march(rare_rounds, () => {
    prepare_spring(Settings { probe_seconds: 2 }, is_paused)
    set_peer_behavior("search", Behavior { delay: 1s }, optional: true)
    pacer = start_command("run")
    wait(1s * seconds + 500ms)
    check_spring_is_counted(pacer, is_killed: true)
  })
}

// The platform is slow, makes one kind of change without ever replying, and then goes out of reach.
fn check_outage(settings: Settings, unanswered: Str, after: Duration) {
  in_march(rare_rounds, () => {
    prepare_spring(settings, is_paused: true)
    for (path, delay) in [("/", 900ms), ("/campaigns/spring/{unanswered}", 1m)] {
      set_peer_behavior("search", Behavior { path, delay }, optional: true)
    }

    pacer = start_command("run")
    wait(after)
    check_spring_is_counted(pacer, is_killed: false)
  })
}

test "a resume is counted even if a poll crosses with it and still shows the pause" {
  check_outage(Settings { poll_seconds: 2, probe_seconds: 3 }, unanswered: "status", after: 8500ms)
}

test "however polls, raises and resumes overlap, an outage hides none of the spending" {
  set_time_limit(120s)
  unanswered = each("status", "cap")
  (poll, probe) = each((3, 2), (2, 3), (7, 1))
  seconds = each(0..14)
  settings = Settings { poll_seconds: poll, probe_seconds: probe }
  check_outage(settings, unanswered, after: 1s * seconds + 500ms)
}

// ## Odd platforms, and failures

type SpendingHours = Int where 1 <= it <= 48

fn check_end_of_month(lag: LagHours, hours_to_spend_cap: SpendingHours, has_outage: Bool) {
  in_march(Settings { poll_seconds: 21_600, probe_seconds: 7200 }, () => {
    Peers.set_habits("spring", 1h * lag, hours_to_spend_cap)
    move_clock(march(29, 1) - Clock.now())
    pacer = start_pacer()
    run_until(march(29, 12), :hourly_polls)
    if has_outage { Peers.break_page("spring") }
    run_until(march(30, 6), :hourly_polls)
    Peers.mend_page("spring")
    run_until(march(32, 1), :hourly_polls)
    expect 0 < Peers.spent(march(31, 0), march(32, 0))
    expect Peers.spent(march(1, 0), march(32, 0)) <= 223_200
    stop(pacer)
  })
}

test "the month isn't overspent, however late the reports and however fast the spending" (
  lag: LagHours,
  hours_to_spend_cap: SpendingHours,
  has_outage: Bool,
) {
  set_time_limit(120s)
  check_end_of_month(lag, hours_to_spend_cap, has_outage)
}

test "a platform that catches up after a pause doesn't overspend the month" {
  check_end_of_month(lag: each(17, 60), hours_to_spend_cap: 1, has_outage: true)
}

test "whatever fails, a restart finds each figure once and sets the right caps" {
  set_time_limit(120s)
  in_march(() => {
    stop(start_pacer())
    Peers.revise("spring", march(1), by: -500)
    replace_settings(Settings { weekday_curve: half_saturdays })
    pacer = restart(simulate(() => start_pacer()))
    expect Peers.caps() == [5952, 2976]
    stop(pacer)
    expect row("spring").starts_with("spring 1,488.00 7.00 ")
  })
}

test "whatever fails, the pacer's own pause ends and a person's doesn't" {
  set_time_limit(120s)
  in_march(Settings { probe_seconds: 2 }, () => {
    for name in ["spring", "brand"] { Peers.break_page(name) }
    faulty = simulate(() => {
      pacer = start_pacer()
      wait(1s)
      for name in ["spring", "brand"] { Peers.mend_page(name) }
      _ = tasks.all(
        () => wait(7s),
        () => {
          _ = tasks.sleep(4s)
          Peers.person_pauses("spring")
        },
      )
      pacer
    })

    stop(restart(faulty))
    expect Peers.paused_by("spring") == "ann" and Peers.paused_by("brand") is none
  })
}

test "with flaky platforms and a flaky site, a person's pauses all stand" {
  set_time_limit(120s)
  in_march(Settings { probe_seconds: 20 }, () => {
    for peer in ["search", "social", "site"] { set_peer(peer, :flaky(40)) }
    pacer = start_pacer()
    for _ in 0..10 {
      wait(3m)
      Peers.person_pauses("spring")
      wait(3m)
      expect Peers.paused_by("spring") == "ann"
      Peers.person_resumes("spring")
    }

    for peer in ["search", "social", "site"] { set_peer(peer, :ok) }
    wait(10m)
    expect Peers.paused_by("spring") is none and Peers.paused_by("brand") is none
    stop(pacer)
  })
}
