#!/usr/bin/env python3
"""Runs the built program, $PROGRAM, on a pool of 2,000 campaigns, with the largest budget and shares."""
import json
import os
import subprocess
import sys
import time
from pathlib import Path

sys.path.insert(0, str(Path(__file__).resolve().parent.parent / "demo"))
sys.dont_write_bytecode = True
from fake_platform import Platform

PROGRAM, URL = os.environ["PROGRAM"], os.environ["URL"]
COUNT, BUDGET = 2000, 100_000_000_000

# The ceilings fall, so holding the later campaigns at theirs pushes the earlier ones over.
ceilings = [BUDGET] + [1700 * (COUNT - n) for n in range(1, COUNT)]
paused = range(5, COUNT, 10)

platform = Platform(int(os.environ["PORT"]))
for n in paused:
    platform.campaigns[f"{n}"].update(paused=True, paused_by="ann")

common = {"platform": "search", "share": 1_000_000, "page": f"{URL}/pages/join"}
config = {
    "monthly_budget": BUDGET,
    "pooled": True,
    "platforms": {"search": URL},
    "campaigns": [
        {"name": f"c{n}", "id": f"{n}", "max_daily_cap": ceiling, **common}
        for n, ceiling in enumerate(ceilings)
    ],
}
Path("pacer.json").write_text(json.dumps(config))

pacer = subprocess.Popen([PROGRAM, "run"], stdout=open("out", "w"), stderr=open("log", "w"))
try:
    deadline = time.monotonic() + 120
    while "\nTotal" not in Path("out").read_text():
        assert pacer.poll() is None, f"the pacer ended: {Path('log').read_text()[-2000:]}"
        assert time.monotonic() < deadline, "gave up waiting for a statement"
        time.sleep(0.1)
    pacer.terminate()
    assert pacer.wait(30) == 0
finally:
    pacer.kill()

caps = [platform.campaigns[f"{n}"]["daily_cap_cents"] for n in range(COUNT)]
for n, cap in enumerate(caps):
    assert cap == 0 if n in paused else 2400 < cap <= 100 * ceilings[n]
assert 100 * BUDGET // 32 < sum(caps) <= 100 * BUDGET

printed = subprocess.run([PROGRAM, "statement"], check=True, capture_output=True, text=True).stdout
rows = [line.split() for line in printed.splitlines()[2:]]
amounts = [[int(cell.replace(",", "").replace(".", "")) for cell in row[1:5]] for row in rows]
assert len(rows) == COUNT + 1 and amounts[-1] == [sum(column) for column in zip(*amounts[:-1])]
assert amounts[-1][0] == 100 * BUDGET and all(amounts[n][3] == 0 for n in paused)
assert all(budget == sum(parts) for budget, *parts in amounts)
