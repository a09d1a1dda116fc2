// What a person does by hand: the pause command, and changes to the config.
import server/scenarios {
  Behavior, CommandResult, Peers, run_command, set_peer, set_peer_behavior, wait,
}
import ./configs { edit_config }
import ./helpers { in_march, row, run_until, start_pacer, stop }
import ./world { World, march }

with scenarios
with Peers = World {}

// ## The pause command

test "a person can take over the pacer's pause, while the pacer runs" {
  in_march(() => {
    Peers.break_page("spring")
    pacer = start_pacer()
    wait(3m)
    expect run_command("pause spring")
      == CommandResult { stdout: "spring is paused until a person resumes it on its platform.\n" }

    Peers.mend_page("spring")
    wait(10m)
    expect Peers.paused_by("spring") == "person"
    stop(pacer)
  })
}

test "a pause that isn't confirmed is reported" {
  in_march(() => {
    expect run_command("pause autumn")
      == CommandResult { exit_code: 1, stderr: "pacer: there's no campaign named autumn\n" }

    set_peer("search", :down)
    unsent = run_command("pause spring")
    expect unsent.exit_code == 1 and unsent.stderr.contains("try again")

    set_peer_behavior("social", Behavior {
      body: `{"paused":false,"daily_cap_cents":1,"version":1}`,
    })

    ignored = run_command("pause brand")
    expect ignored.exit_code == 1 and ignored.stderr.contains("didn't record")
  })
}

// ## Changing the config

test "a renamed campaign keeps its account" {
  in_march(() => {
    stop(start_pacer())
    edit_config(config => config.campaign("spring").name = "summer")
    expect row("summer").starts_with("summer 1,488.00 12.00 ")
  })
}

test "a share of 0 winds a campaign down, and what it has spent still counts" {
  in_march(() => {
    Peers.revise("spring", march(1), by: 37_200)
    edit_config(config => config.campaign("spring").share = 0)
    stop(start_pacer())
    run_until(march(2, 4), :hourly_polls)
    stop(start_pacer())
    expect Peers.caps()[0] == 0
    expect Peers.caps()[1] == (223_200 - Peers.spent(march(1, 0), march(2, 0))) / 30
  })
}

test "a removed campaign's spending is only forgotten on request" {
  in_march(() => {
    stop(start_pacer())
    edit_config(config => config.campaign("spring").id = "summer")
    refused = run_command(each("run", "statement"))
    expect refused.exit_code == 1 and refused.stderr.contains("has spent money this month")

    stop(start_pacer("--forget-removed run"))
    expect row("Total").starts_with("Total 2,232.00 6.00 ")
  })
}
