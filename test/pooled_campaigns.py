#!/usr/bin/env -S python3 -B
"""Runs the built program, $PROGRAM, on a pool of 2,000 campaigns, with the largest budget and shares."""
from harness import URL, Pacers, check_statement, start_platform

COUNT, BUDGET = 2000, 100_000_000_000

# The ceilings fall, so holding the later campaigns at theirs pushes the earlier ones over.
ceilings = [BUDGET] + [1700 * (COUNT - n) for n in range(1, COUNT)]
paused = range(5, COUNT, 10)

platform = start_platform()
for n in paused:
    platform.campaigns[f"{n}"].update(paused=True, paused_by="ann")

common = {"platform": "search", "share": 1_000_000, "page": f"{URL}/pages/join"}
config = {
    "monthly_budget": BUDGET,
    "pooled": True,
    "platforms": {"search": URL},
    "campaigns": [
        {"name": f"c{n}", "id": f"{n}", "max_daily_cap": ceiling, **common}
        for n, ceiling in enumerate(ceilings)
    ],
}

with Pacers(seconds_to_wait=120) as pacers:
    pacers.start(config)
    pacers.wait_for_statement()

caps = [platform.campaigns[f"{n}"]["daily_cap_cents"] for n in range(COUNT)]
for n, cap in enumerate(caps):
    assert cap == 0 if n in paused else 2400 < cap <= 100 * ceilings[n]
assert 100 * BUDGET // 32 < sum(caps) <= 100 * BUDGET

amounts = check_statement(COUNT)
assert amounts[-1][0] == 100 * BUDGET and all(amounts[n][3] == 0 for n in paused)
