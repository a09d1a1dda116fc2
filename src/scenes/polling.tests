// Polling the platforms, saving the accounts and printing the statement.
import server/scenarios {
  Behavior, Peers, checkpoint, peer_address, run_command, set_disk_fault, set_peer_behavior, wait,
  write_file,
}
import ./configs { Settings }
import ./helpers { in_march, row, start_pacer, stop }
import ./world { World, march }

with scenarios
with Peers = World {}

test "it prints a statement after each poll, and saves the accounts" {
  in_march(() => {
    pacer = start_pacer()
    expect pacer.stdout() == """
      Statement for March 2027, as of Mar 1 09:00 UTC
      Campaign    Budget  Confirmed  Estimated  Remaining  Daily cap  Reported     Status
      spring    1,488.00      12.00       6.01   1,469.99      48.00  Mar 1 06:00  running
      brand       744.00       6.00       3.01     734.99      24.00  Mar 1 06:00  running
      Total     2,232.00      18.00       9.02   2,204.98


      """
    wait(5m)
    expect pacer.stdout().count("Statement for") == 2
    stop(pacer)
    expect row("spring") == "spring 1,488.00 12.00 6.17 1,469.83 48.00 Mar 1 06:00 running"
  })
}

test "a revised figure is counted once, even across a restart" {
  in_march(() => {
    stop(start_pacer())
    Peers.revise("spring", march(1), by: -500)
    stop(start_pacer())
    stop(start_pacer())
    expect row("spring").starts_with("spring 1,488.00 7.00 ")
  })
}

test "while a platform fails, its spending is estimated and the others are still polled" {
  in_march(() => {
    pacer = start_pacer()
    set_peer_behavior(
      "search",
      each(
        Behavior { response: :stall },
        Behavior { response: :status(500) },
        Behavior { body: "<html>" },
      ),
    )
    wait(65m)
    expect pacer.stderr().contains("campaign spring: ")
    expect row("spring") == "spring 1,488.00 12.00 8.17 1,467.83 48.00 Mar 1 06:00 running"
    expect row("brand").contains("Mar 1 07:00")
    stop(pacer)
  })
}

test "a report with an impossible figure is refused" {
  in_march(() => {
    Peers.revise("spring", march(1), by: each(-5000, 10_000_000_000_001))
    stop(start_pacer())
    expect row("spring") == "spring 1,488.00 0.00 18.01 1,469.99 48.00 never running"
  })
}

test "it carries on with a full disk" {
  in_march(() => {
    pacer = start_pacer()
    set_disk_fault(:full)
    wait(10m)
    expect pacer.stderr().contains("weren't saved") and pacer.stdout().count("Statement for") == 3
    set_disk_fault(:ok)
    stop(pacer)
  })
}

test "a disk that hangs doesn't stop campaigns from being resumed and paused again" {
  in_march(Settings { probe_seconds: 5 }, () => {
    pacer = start_pacer()
    set_disk_fault(:slow(1h))
    for _ in 0..2 {
      Peers.break_page("spring")
      wait(25s)
      expect Peers.paused_by("spring") == "pacer"
      Peers.mend_page("spring")
      wait(25s)
      expect Peers.paused_by("spring") is none
    }

    pacer.signal(:kill)
  })
}

test "a disk that hangs doesn't stop caps from being cut, or statements from being printed" {
  in_march(() => {
    pacer = start_pacer()
    set_disk_fault(:slow(1h))
    wait(6m)
    Peers.revise("spring", march(1), by: 223_200)
    wait(5m)
    expect Peers.caps() == [0, 0] and pacer.stdout().count("Statement for") == 3
    expect pacer.stderr().contains("weren't saved")
    pacer.signal(:kill)
  })
}

test "only one pacer runs on a folder" {
  in_march(() => {
    pacer = start_pacer()
    second = run_command("run")
    expect second.exit_code == 1 and second.stderr.contains("another pacer")
    stop(pacer)
  })
}

test "each platform gets its own token" {
  in_march(() => {
    write_file("tokens", "{peer_address("search")} first-token\n")
    expect run_command("--tokens tokens run").stderr.contains("no token for platform social")

    write_file(
      "tokens",
      "{peer_address("search")} first-token\n{peer_address("social")} second-token",
    )
    since = checkpoint()
    stop(start_pacer("--tokens tokens run"))
    expect since.places_reached("first-token") == [:peer("search")]
    expect since.places_reached("second-token") == [:peer("social")]
  })
}
