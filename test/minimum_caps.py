#!/usr/bin/env -S python3 -B
"""Runs the built program, $PROGRAM, on 2,000 campaigns with minimums, and the largest budget."""
from harness import URL, Pacers, start_platform

COUNT, BUDGET = 2000, 100_000_000_000

# On any day of the month, the campaigns with a share of 1 are below their minimums.
shares = [1 if n % 2 else 1_000_000 for n in range(COUNT)]
platform = start_platform()


def caps_with(pooled, minimums):
    common = {"platform": "search", "page": f"{URL}/pages/join"}
    config = {
        "monthly_budget": BUDGET,
        "pooled": pooled,
        "platforms": {"search": URL},
        "campaigns": [
            {"name": f"c{n}", "id": f"{n}", "share": shares[n], "min_daily_cap": minimum, **common}
            for n, minimum in enumerate(minimums)
        ],
    }

    # Each run starts afresh, or on a month's last day the earlier one's caps would stand.
    platform.campaigns.clear()
    with Pacers(seconds_to_wait=120) as pacers:
        pacers.start(config, "--data", f"data-{pooled}")
        pacers.wait_for_statement()

    return [platform.campaigns[f"{n}"]["daily_cap_cents"] for n in range(COUNT)]


# The largest minimums are scaled down to the money that's left.
caps = caps_with(False, [BUDGET] * COUNT)
assert 99 * BUDGET < sum(caps) <= 100 * BUDGET and max(caps) - min(caps) <= 1

# These total less than any day's money.
minimums = [1500 * n for n in range(COUNT)]
caps = caps_with(True, minimums)
for n, cap in enumerate(caps):
    assert cap == 100 * minimums[n] if shares[n] == 1 else cap >= 100 * minimums[n]
assert 100 * BUDGET // 32 < sum(caps) <= 100 * BUDGET
