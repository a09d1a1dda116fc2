#!/usr/bin/env -S python3 -B
"""Runs the built program, $PROGRAM, on 2,000 campaigns, with real sockets, files and signals."""
from harness import URL, Pacers, check_statement, command, paused_on, start_platform

COUNT, PAGES = 2000, 50

platform = start_platform()
campaigns = [
    {"name": f"c{n}", "platform": "search", "id": f"{n}", "page": f"{URL}/pages/{n % PAGES}"}
    for n in range(COUNT)
]
config = {
    "monthly_budget": 100_000_000_000,
    "probe_seconds": 1,
    "platforms": {"search": URL},
    "campaigns": campaigns,
}

with Pacers(seconds_to_wait=90) as pacers:
    pacers.start(config)
    pacers.wait_for_statement()
    with platform.lock:
        caps = [each["daily_cap_cents"] for each in platform.campaigns.values()]
    assert len(caps) == COUNT and min(caps) > 2400 and sum(caps) <= 100 * config["monthly_budget"]

    platform.broken = {"7"}
    on_that_page = {f"{n}": "pacer" for n in range(7, COUNT, PAGES)}
    pacers.wait_for("the pauses", lambda: paused_on(platform) == on_that_page)
    command("pause", "c57")
    platform.broken = set()
    pacers.wait_for("the resumes", lambda: paused_on(platform) == {"57": "person"})

check_statement(COUNT)
