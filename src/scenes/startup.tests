// What the commands make of the config and the saved accounts, before any platform is called.
import server/scenarios { CommandResult, Peers, read_file, run_command, write_file }
import ../main { run_scene }
import ./helpers { row, start_pacer, stop }
import ./world { World }

with scenarios
with Peers = World {}

const good_config = """
  \{
    "monthly_budget": 3100.00,
    "time_zone": "Europe/Paris",
    "platforms": \{"search": "https://search.example", "social": "https://social.example"},
    "campaigns": [
      \{"name": "spring", "platform": "search", "id": "1", "share": 3, "page": "https://a.example"},
      \{"name": "brand", "platform": "search", "id": "2", "page": "https://b.example/?utm=x#join"}
    ]
  }
  """

fn with_config(scene: fn()) { run_scene(files: [("pacer.json", good_config)], scene) }

test "before the first poll, the statement has the whole budget" {
  with_config(() => {
    expect run_command("statement").stdout == """
      Statement for March 2027, as of Mar 1 10:00 CET
      Campaign    Budget  Confirmed  Estimated  Remaining  Daily cap  Reported  Status
      spring    2,325.00       0.00       0.00   2,325.00          -  never     not reached yet
      brand       775.00       0.00       0.00     775.00          -  never     not reached yet
      Total     3,100.00       0.00       0.00   3,100.00

      """
  })
}

// Each makes `good_config` bad, by writing `bad` in place of `good`. The refusal has `message`.
table Mistake        | good: Str             | bad: Str                                 | message: Str {
  part_cent          | "3100.00"             | "3100.005"                               | "monthly_budget"
  negative           | "3100.00"             | "-1"                                     | "monthly_budget"
  misspelled         | `"share"`             | `"shares"`                               | "shares"
  no_zone            | "Paris"               | "Parys"                                  | "no time zone Europe/Parys"
  misspelled_ceiling | `"share"`             | `"max_daily_caps": 60, "share"`          | "max_daily_caps"
  blank_name         | "brand"               | " "                                      | "blank"
  slash_in_platform  | `"search"`            | `"ads/eu"`                               | "slash"
  no_poll_interval   | `"time_zone"`         | `"poll_seconds": 0, "time_zone"`         | "poll_seconds"
  no_probe_interval  | `"time_zone"`         | `"probe_seconds": 0, "time_zone"`        | "probe_seconds"
  odd_pooling        | `"time_zone"`         | `"pooled": "sometimes", "time_zone"`     | "pooled"
  no_platform        | `"search": `          | `"video": `                              | "spring is on an unknown platform"
  other_platform     | `"search", "id": "2"` | `"other", "id": "2"`                     | "brand is on an unknown platform"
  same_platform      | "social.example"      | "search.example/"                        | "the same address"
  same_name          | "brand"               | "spring"                                 | "two campaigns are named spring"
  same_id            | `"2"`                 | `"1"`                                    | "is listed twice"
  no_scheme          | "https://a.example"   | "a.example"                              | "spring has to be http or https"
  relative_page      | "https://b.example"   | "/signup"                                | "the address for brand"
  page_with_dots     | "a.example"           | "a.example/offers/../join"               | "the address for spring"
  page_with_dot      | "a.example"           | "a.example/./join"                       | "the address for spring"
  page_on_port_0     | "a.example"           | "a.example:0"                            | "the address for spring"
  negative_ceiling   | `"share"`             | `"max_daily_cap": -1, "share"`           | "max_daily_cap"
  part_cent_ceiling  | `"share"`             | `"max_daily_cap": 60.005, "share"`       | "max_daily_cap"
  huge_ceiling       | `"share"`             | `"max_daily_cap": 100000000001, "share"` | "max_daily_cap"
  negative_minimum   | `"share"`             | `"min_daily_cap": -1, "share"`           | "min_daily_cap"
  part_cent_minimum  | `"share"`             | `"min_daily_cap": 60.005, "share"`       | "min_daily_cap"
  huge_minimum       | `"share"`             | `"min_daily_cap": 100000000001, "share"` | "min_daily_cap"
}

// Expects both commands to refuse this config before they print anything, with pooling or without,
// and wherever the file is.
fn check_is_refused(config: Str, message: Str) {
  pooling = each("", `"pooled": true, `)
  file = each("pacer.json", "other.json")
  option = if file == "pacer.json" { "" } else { "--config {file} " }
  with_config(() => {
    write_file(file, config.replace(`"monthly_budget"`, pooling + `"monthly_budget"`))
    run = run_command(option + each("run", "statement"))
    expect run.exit_code == 2 and run.stdout == "" and run.stderr.contains(message)
  })
}

test "a mistake in the config is refused, and named" {
  mistake = each(Mistake.all)
  check_is_refused(good_config.replace(mistake.good, mistake.bad), mistake.message)
}

test "a config whose shares are all 0 is refused" {
  no_shares = good_config.replace(`"share": 3`, `"share": 0`).replace(`"2"`, `"2", "share": 0`)
  check_is_refused(no_shares, "share")
}

test "a curve whose weights are all 0 is refused" {
  curve = `"weekday_curve": {"mon":0, "tue":0, "wed":0, "thu":0, "fri":0, "sat":0, "sun":0},`
  check_is_refused(good_config.replace(`"time_zone"`, curve + `"time_zone"`), "weight")
}

test "a config that's missing is named, and the usual one isn't read in its place" {
  with_config(() => {
    run = run_command("--config missing.json statement")
    expect run.exit_code == 2 and run.stdout == "" and run.stderr.contains("missing.json")
  })
}

test "a platform is refused under a second name, however its address is spelled" {
  (address, is_same) = each(
    ("https://Search.example", true),
    ("HTTPS://search.example/", true),
    ("https://search.example:443", true),
    ("https://search.example#ads", true),
    ("https://search.example:8443", false),
    ("https://search.example/video", false),
    ("https://search.example/50%-off", false),
    ("https://search.example/?account=2", false),
  )
  with_config(() => {
    write_file("pacer.json", good_config.replace("https://social.example", address))
    run = run_command("statement")
    expect run.exit_code == if is_same { 2 } else { 0 }
    expect run.stderr.contains("the same address") == is_same
  })
}

test "a config with nobody to spend the budget is refused" {
  with_config(() => {
    write_file("pacer.json", `{"monthly_budget": 1, "platforms": {}, "campaigns": []}`)
    expect run_command("statement") == CommandResult {
      exit_code: 2,
      stderr: "pacer: at least one campaign needs a share above 0\n",
    }
  })
}

// Gives spring more fields, each of which ends with a comma.
fn spring_with(fields: Str) -> Text { good_config.replace(`"share"`, fields + `"share"`) }

test "pooling, a ceiling, and a minimum that equals its ceiling are accepted" {
  (pooling, fields) = each(
    (`"pooled": true,`, `"max_daily_cap": 60.5,`),
    (`"pooled": false,`, `"max_daily_cap": 0,`),
    (`"pooled": true,`, `"min_daily_cap": 60.5, "max_daily_cap": 60.5,`),
  )
  with_config(() => {
    write_file("pacer.json", spring_with(fields).replace(`"time_zone"`, pooling + `"time_zone"`))
    expect run_command("pause video")
      == CommandResult { exit_code: 1, stderr: "pacer: there's no campaign named video\n" }
  })
}

test "a minimum above its ceiling is refused, and named" {
  ceiling = each("60.5", "0")
  with_config(() => {
    write_file("pacer.json", spring_with("\"min_daily_cap\": 60.51, \"max_daily_cap\": {ceiling},"))
    expect run_command("run") == CommandResult {
      exit_code: 2,
      stderr: "pacer: campaign spring has a min_daily_cap above its max_daily_cap\n",
    }
  })
}

test "damaged accounts aren't taken for empty ones" {
  with_config(() => {
    write_file("data/accounts.json", `{"by_key": `)
    run = run_command(each("run", "statement"))
    expect run.exit_code == 1 and run.stdout == "" and run.stderr.contains("is damaged")
  })
}

test "a campaign that has left the config with only estimated spending is refused, and named" {
  (folder, command) = each(("data", "run"), ("books", "--data books statement"))
  with_config(() => {
    write_file(
      "{folder}/accounts.json",
      """
        \{"by_key": \{"ads/video": \{
          "state": \{"status": "running", "cap": 7500},
          "figures": \{"by_day": \{}},
          "history": \{"current_cap": 7500, "updated_at": "2027-01-01T00:00:00Z"}
        }}}
        """,
    )
    run = run_command(command)
    expect run.exit_code == 1 and run.stdout == ""
    expect run.stderr.contains("ads/video") and run.stderr.contains("--forget-removed")
  })
}

test "accounts from before refused cuts were kept still open" {
  with_config(() => {
    write_file(
      "data/accounts.json",
      """
        \{"by_key": \{"search/1": \{
          "state": \{"status": "paused_by_pacer", "cap": 7500},
          "figures": \{"by_day": \{"2027-03-01": \{"cents": 1200, "revision": 1}}},
          "history": \{"current_cap": 0, "updated_at": "2027-03-01T08:00:00Z"}
        }}}
        """,
    )
    expect row("spring") == "spring 2,325.00 12.00 0.00 2,313.00 75.00 never paused: page broken"
  })
}

test "accounts with a refused cut and an unmet raise are saved again as they were read" {
  asked = [
    `"refused_cut":{"date":"2027-03-01","cap":500}`,
    `"unmet_raise":{"date":"2027-02-28","cap":9000}`,
  ]
  with_config(() => {
    write_file(
      "data/accounts.json",
      """
        \{"by_key": \{"search/1": \{
          "state": \{"status": "running", "cap": 7500},
          {asked.join(",")},
          "figures": \{"by_day": \{}},
          "history": \{"current_cap": 7500, "updated_at": "2027-03-01T08:00:00Z"}
        }}}
        """,
    )
    stop(start_pacer())
    saved = read_file("data/accounts.json") else panic("the accounts have been saved")
    expect saved.contains(`"pause_reason"`) and asked.all(field => saved.contains(field))
  })
}
