// These tests run the real main on a simulated machine. Each begins on Monday 2027-03-01 at 09:00.
import server/scenarios { CommandResult, run_command, write_file }

with scenarios

const good_config = """
  \{
    "monthly_budget": 3100.00,
    "time_zone": "Europe/Paris",
    "platforms": \{"search": "https://search.example", "social": "https://social.example"},
    "campaigns": [
      \{"name": "spring", "platform": "search", "id": "1", "share": 3, "page": "https://a.example"},
      \{"name": "brand", "platform": "search", "id": "2", "page": "https://b.example/?utm=x#join"}
    ]
  }
  """

fn with_config(scene: fn()) {
  scenarios.run(main, autostart: false, files: [("pacer.json", good_config)], scene)
}

test "before the first poll, the statement has the whole budget" {
  with_config(() => {
    expect run_command("statement").stdout == """
      Statement for March 2027, as of Mar 1 10:00 CET
      Campaign    Budget  Confirmed  Estimated  Remaining  Daily cap  Reported  Status
      spring    2,325.00       0.00       0.00   2,325.00          -  never     not reached yet
      brand       775.00       0.00       0.00     775.00          -  never     not reached yet
      Total     3,100.00       0.00       0.00   3,100.00

      """
  })
}

table Mistake   | good: Str           | bad: Str                         | message: Str {
  part_cent     | "3100.00"           | "3100.005"                       | "monthly_budget"
  negative      | "3100.00"           | "-1"                             | "monthly_budget"
  misspelled    | `"share"`           | `"shares"`                       | "shares"
  no_zone       | "Paris"             | "Parys"                          | "no time zone"
  no_interval   | `"time_zone"`       | `"poll_seconds": 0, "time_zone"` | "poll_seconds"
  no_platform   | `"search": `        | `"video": `                      | "spring is on an unknown platform"
  same_platform | "social.example"    | "search.example/"                | "the same address"
  same_name     | "brand"             | "spring"                         | "two campaigns are named spring"
  same_id       | `"2"`               | `"1"`                            | "is listed twice"
  no_page       | "https://a.example" | "a.example"                      | "spring has to be http or https"
}

test "a mistake in the config is refused, and named" {
  mistake = each(Mistake.all)
  with_config(() => {
    write_file("other.json", good_config.replace(mistake.good, mistake.bad))
    run = run_command("--config other.json statement")
    expect run.exit_code == 2 and run.stderr.contains(mistake.message)
  })
}

test "a config with nobody to spend the budget is refused" {
  with_config(() => {
    write_file("pacer.json", `{"monthly_budget": 1, "platforms": {}, "campaigns": []}`)
    expect run_command("statement") == CommandResult {
      exit_code: 2,
      stderr: "pacer: at least one campaign needs a share above 0\n",
    }
  })
}

test "damaged accounts aren't taken for empty ones" {
  with_config(() => {
    write_file("data/accounts.json", `{"by_key": `)
    run = run_command("statement")
    expect run.exit_code == 1 and run.stderr.contains("is damaged")
  })
}
