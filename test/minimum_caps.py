#!/usr/bin/env python3
"""Runs the built program, $PROGRAM, on 2,000 campaigns with minimums, and the largest budget."""
import json
import os
import subprocess
import sys
import time
from pathlib import Path

sys.path.insert(0, str(Path(__file__).resolve().parent.parent / "demo"))
sys.dont_write_bytecode = True
from fake_platform import Platform

PROGRAM, URL = os.environ["PROGRAM"], os.environ["URL"]
COUNT, BUDGET = 2000, 100_000_000_000

# On any day of the month, the campaigns with a share of 1 are below their minimums.
shares = [1 if n % 2 else 1_000_000 for n in range(COUNT)]
platform = Platform(int(os.environ["PORT"]))


def caps_with(pooled, minimums):
    common = {"platform": "search", "page": f"{URL}/pages/join"}
    config = {
        "monthly_budget": BUDGET,
        "pooled": pooled,
        "platforms": {"search": URL},
        "campaigns": [
            {"name": f"c{n}", "id": f"{n}", "share": shares[n], "min_daily_cap": minimum, **common}
            for n, minimum in enumerate(minimums)
        ],
    }
    Path("pacer.json").write_text(json.dumps(config))

    # Each run starts afresh, or on a month's last day the earlier one's caps would stand.
    platform.campaigns.clear()
    command = [PROGRAM, "--data", f"data-{pooled}", "run"]
    pacer = subprocess.Popen(command, stdout=open("out", "w"), stderr=open("log", "w"))
    try:
        deadline = time.monotonic() + 120
        while "\nTotal" not in Path("out").read_text():
            assert pacer.poll() is None, f"the pacer ended: {Path('log').read_text()[-2000:]}"
            assert time.monotonic() < deadline, "gave up waiting for a statement"
            time.sleep(0.1)
        pacer.terminate()
        assert pacer.wait(30) == 0
    finally:
        pacer.kill()

    return [platform.campaigns[f"{n}"]["daily_cap_cents"] for n in range(COUNT)]


# The largest minimums are scaled down to the money that's left.
caps = caps_with(False, [BUDGET] * COUNT)
assert 99 * BUDGET < sum(caps) <= 100 * BUDGET and max(caps) - min(caps) <= 1

# These total less than any day's money.
minimums = [1500 * n for n in range(COUNT)]
caps = caps_with(True, minimums)
for n, cap in enumerate(caps):
    assert cap == 100 * minimums[n] if shares[n] == 1 else cap >= 100 * minimums[n]
assert 100 * BUDGET // 32 < sum(caps) <= 100 * BUDGET
