#!/usr/bin/env -S python3 -B
"""Checks that the built program, $PROGRAM, does its work when its output can't be written."""
import os
import subprocess
from contextlib import suppress
from itertools import product

from harness import URL, Pacers, start_platform


def stalled():
    """A pipe whose reader has stopped reading, as `less` does."""
    _, pipe = os.pipe()
    os.set_blocking(pipe, False)
    with suppress(BlockingIOError):
        while True:
            os.write(pipe, b"\n" * 4096)
    os.set_blocking(pipe, True)
    return pipe


def closed():
    reader, pipe = os.pipe()
    os.close(reader)
    return pipe


def full_disk():
    return os.open("/dev/full", os.O_WRONLY)


def working():
    return subprocess.DEVNULL


def config_for(name):
    campaign = {"name": name, "platform": "search", "id": name, "page": f"{URL}/pages/shared"}
    return {
        "monthly_budget": 0,
        "probe_seconds": 1,
        "platforms": {"search": URL},
        "campaigns": [campaign],
    }


def wait_for_all(what, is_done):
    def are_all_done():
        with platform.lock:
            return all(is_done(platform.campaigns[name]) for name in pacers.by_folder)

    pacers.wait_for(what, are_all_done)


platform = start_platform()
platform.broken = {"shared"}
with Pacers(seconds_to_wait=30) as pacers:
    for stdout, stderr in product([stalled, closed, full_disk, working], repeat=2):
        name = f"{stdout.__name__}-{stderr.__name__}"
        pacers.start(config_for(name), folder=name, stdout=stdout(), stderr=stderr())

    wait_for_all("the cut", lambda campaign: campaign["daily_cap_cents"] == 0)
    wait_for_all("the pause", lambda campaign: campaign["paused"])
    platform.broken = set()
    wait_for_all("the resume", lambda campaign: not campaign["paused"])
