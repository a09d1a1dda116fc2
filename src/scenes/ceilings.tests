// No cap stays above its ceiling. last_day/cuts.tests and pooling.tests have more.
import server/scenarios { Peers, wait }
import ./configs { set_ceiling, twice_a_day }
import ./helpers { budgets, check_caps_daily, in_january, start_pacer, stop }
import ./world { World }

with scenarios
with Peers = World {}

test "without pooling, what a ceiling keeps back stays that campaign's" {
  in_january(1, twice_a_day, () => {
    set_ceiling("brand", 60.00)
    pacer = start_pacer()
    check_caps_daily(1, 31, [50_000, 30_000, 6000])
    expect budgets() == ["15,500.00", "9,300.00", "6,200.00"]
    stop(pacer)
  })
}

test "a cap that a person sets above its ceiling is put back at the next poll" {
  in_january(each(1, 31), () => {
    set_ceiling("brand", 60.00)
    pacer = start_pacer()
    Peers.set_cap("brand", 9000)
    wait(5m)
    expect Peers.caps() == [50_000, 30_000, 6000]
    stop(pacer)
  })
}
