#!/usr/bin/env python3
"""Runs the built program, $PROGRAM, on 2,000 campaigns, with real sockets, files and signals."""
import json
import os
import subprocess
import sys
import time
from pathlib import Path

sys.path.insert(0, str(Path(__file__).resolve().parent.parent / "demo"))
sys.dont_write_bytecode = True
from fake_platform import Platform

PROGRAM, URL = os.environ["PROGRAM"], os.environ["URL"]
COUNT, PAGES = 2000, 50


def wait_for(what, is_done):
    deadline = time.monotonic() + 90
    while not is_done():
        assert pacer.poll() is None, f"the pacer ended: {Path('log').read_text()[-2000:]}"
        assert time.monotonic() < deadline, f"gave up waiting for {what}"
        time.sleep(0.1)


def paused():
    with platform.lock:
        return {id: each["paused_by"] for id, each in platform.campaigns.items() if each["paused"]}


def command(*arguments):
    return subprocess.run([PROGRAM, *arguments], check=True, capture_output=True, text=True).stdout


platform = Platform(int(os.environ["PORT"]))
campaigns = [
    {"name": f"c{n}", "platform": "search", "id": f"{n}", "page": f"{URL}/pages/{n % PAGES}"}
    for n in range(COUNT)
]
config = {
    "monthly_budget": 100_000_000_000,
    "probe_seconds": 1,
    "platforms": {"search": URL},
    "campaigns": campaigns,
}
Path("pacer.json").write_text(json.dumps(config))

pacer = subprocess.Popen([PROGRAM, "run"], stdout=open("out", "w"), stderr=open("log", "w"))
try:
    wait_for("a statement", lambda: "\nTotal" in Path("out").read_text())
    with platform.lock:
        caps = [each["daily_cap_cents"] for each in platform.campaigns.values()]
    assert len(caps) == COUNT and min(caps) > 2400 and sum(caps) <= 100 * config["monthly_budget"]

    platform.broken = {"7"}
    on_that_page = {f"{n}": "pacer" for n in range(7, COUNT, PAGES)}
    wait_for("the pauses", lambda: paused() == on_that_page)
    command("pause", "c57")
    platform.broken = set()
    wait_for("the resumes", lambda: paused() == {"57": "person"})

    pacer.terminate()
    assert pacer.wait(30) == 0
finally:
    pacer.kill()

rows = [line.split() for line in command("statement").splitlines()[2:]]
amounts = [[int(cell.replace(",", "").replace(".", "")) for cell in row[1:5]] for row in rows]
assert len(rows) == COUNT + 1 and amounts[-1] == [sum(column) for column in zip(*amounts[:-1])]
assert all(budget == sum(parts) for budget, *parts in amounts)
