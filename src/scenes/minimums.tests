// A cap is raised to its minimum while there's money for that.
import server/scenarios { Peers, run_command }
import ../money { Money }
import ./configs {
  Settings, edit_config, pooled, quiet_weekends, set_ceiling, set_minimum, twice_a_day,
}
import ./helpers {
  catch_up, check_caps_daily, finish_january, in_january, run_until, start_pacer, stop,
}
import ./world { World, january }

with scenarios
with Peers = World {}

test "without pooling, a minimum comes out of its campaign's own budget, and not on a day off" {
  in_january(1, Settings { ..twice_a_day, weekday_curve: quiet_weekends }, () => {
    Peers.take_caps_promptly()
    set_minimum("brand", 100.00)
    pacer = start_pacer()
    check_caps_daily(1, 1, [68_382, 41_029, 27_352])
    check_caps_daily(2, 2, [22_794, 13_676, 10_000])
    check_caps_daily(3, 3, [0, 0, 0])
    check_caps_daily(4, 4, [68_382, 41_029, 27_311])
    stop(pacer)
  })
}

test "a minimum that its share can't pay for is given while the month's money lasts" {
  (is_pooled, last_caps) = each((false, [0, 0, 4400]), (true, [45_000, 27_000, 28_000]))
  in_january(1, Settings { ..twice_a_day, pooled: is_pooled }, () => {
    Peers.take_caps_promptly()
    set_minimum("brand", 280.00)
    pacer = start_pacer()
    for day in 1..=30 {
      run_until(january(day, 23), :hourly_polls)
      expect Peers.caps()[2] == 28_000
    }

    // Midnight's reports take a moment, whose estimate is rounded up to a cent for each campaign.
    run_until(january(31, 23), :hourly_polls)
    for at, cap in Peers.caps() { expect 0 <= last_caps[at] - cap <= 3 }
    expect 0 <= 3_100_000 - finish_january(pacer).sum() <= 3
  })
}

test "without pooling, a minimum that the whole budget can't pay for stops when the money does" {
  // A cut that takes a second lets the old cap spend that long into the day with no money.
  (is_prompt, month) = each((true, 3_100_000), (false, 3_100_001))
  in_january(1, twice_a_day, () => {
    if is_prompt { Peers.take_caps_promptly() }
    set_minimum("brand", 5000.00)
    pacer = start_pacer()
    check_caps_daily(10, 11, [0, 0, 0])
    expect finish_january(pacer).sum() == month
  })
}

test "with pooling, the others make room for a minimum, and a ceiling may lift a part above it" {
  (minimum, ceiling, caps) = each<(Money, Money?, List<Int>)>(
    (280.00, none, [45_000, 27_000, 28_000]),
    (150.00, none, [50_000, 30_000, 20_000]),
    (280.00, 400.00, [40_000, 32_000, 28_000]),
    (280.00, 200.00, [20_000, 48_000, 32_000]),
  )
  in_january(1, pooled, () => {
    set_minimum("brand", minimum)
    if ceiling is some(amount) { set_ceiling("search", amount) }
    stop(start_pacer())
    expect Peers.caps() == caps
  })
}

test "a campaign has no minimum while it sits out of a pool" {
  in_january(1, Settings { ..twice_a_day, pooled: true }, () => {
    Peers.take_caps_promptly()
    set_minimum("brand", 280.00)
    pacer = start_pacer()
    check_caps_daily(1, 10, [45_000, 27_000, 28_000])

    // Brand spends the whole of January 10, and the poll at midnight finds it paused.
    run_until(january(11, 0) - 1s, :hourly_polls)
    _ = Peers.spent_so_far("brand", january(11, 0))
    Peers.person_pauses("brand")
    check_caps_daily(11, 11, [62_500, 37_500, 0])

    run_until(january(12, 0) - 1s, :hourly_polls)
    catch_up()
    Peers.person_resumes("brand")
    check_caps_daily(12, 12, [45_000, 27_000, 28_000])
    stop(pacer)
  })
}

test "minimums that total more than a pool's money for today are scaled down to it" {
  in_january(1, pooled, () => {
    set_minimum("social", 1500.00)
    set_minimum("brand", 500.00)
    stop(start_pacer())
    expect Peers.caps() == [0, 75_000, 25_000]
  })
}

test "a pool gives no minimum on a day off, or to a share of 0" {
  (day, share, caps) = each((3, 2, [0, 0, 0]), (1, 0, [85_477, 51_287, 0]))
  in_january(day, Settings { weekday_curve: quiet_weekends, pooled: true }, () => {
    edit_config(config => config.campaign("brand").share = share)
    set_minimum("brand", 280.00)
    stop(start_pacer())
    expect Peers.caps() == caps
  })
}

test "the statement takes no account of minimums" {
  in_january(1, each(Settings {}, pooled), () => {
    set_minimum("brand", 280.00)
    stop(start_pacer())
    expect Peers.caps()[2] == 28_000

    with_minimum = run_command("statement").stdout
    set_minimum("brand", 0)
    expect run_command("statement").stdout == with_minimum
  })
}
