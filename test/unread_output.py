#!/usr/bin/env python3
"""Checks that the built program, $PROGRAM, does its work when its output can't be written."""
import json
import os
import subprocess
import sys
import time
from contextlib import suppress
from itertools import product
from pathlib import Path

sys.path.insert(0, str(Path(__file__).resolve().parent.parent / "demo"))
sys.dont_write_bytecode = True
from fake_platform import Platform

PROGRAM, URL = os.environ["PROGRAM"], os.environ["URL"]


def stalled():
    """A pipe whose reader has stopped reading, as `less` does."""
    _, pipe = os.pipe()
    os.set_blocking(pipe, False)
    with suppress(BlockingIOError):
        while True:
            os.write(pipe, b"\n" * 4096)
    os.set_blocking(pipe, True)
    return pipe


def closed():
    reader, pipe = os.pipe()
    os.close(reader)
    return pipe


def full_disk():
    return os.open("/dev/full", os.O_WRONLY)


def working():
    return subprocess.DEVNULL


def start(name, stdout, stderr):
    Path(name).mkdir()
    campaign = {"name": name, "platform": "search", "id": name, "page": f"{URL}/pages/shared"}
    config = {
        "monthly_budget": 0,
        "probe_seconds": 1,
        "platforms": {"search": URL},
        "campaigns": [campaign],
    }
    Path(name, "pacer.json").write_text(json.dumps(config))
    return subprocess.Popen([PROGRAM, "run"], cwd=name, stdout=stdout, stderr=stderr)


def wait_for(what, is_done):
    deadline = time.monotonic() + 30
    while True:
        with platform.lock:
            waiting = [name for name in pacers if not is_done(platform.campaigns[name])]
        if not waiting:
            return
        assert time.monotonic() < deadline, f"gave up waiting for {what}: {waiting}"
        time.sleep(0.1)


platform = Platform(int(os.environ["PORT"]))
platform.broken = {"shared"}
pacers = {}
try:
    for stdout, stderr in product([stalled, closed, full_disk, working], repeat=2):
        name = f"{stdout.__name__}-{stderr.__name__}"
        pacers[name] = start(name, stdout(), stderr())

    wait_for("the cut", lambda campaign: campaign["daily_cap_cents"] == 0)
    wait_for("the pause", lambda campaign: campaign["paused"])
    platform.broken = set()
    wait_for("the resume", lambda campaign: not campaign["paused"])

    for pacer in pacers.values():
        pacer.terminate()
    for name, pacer in pacers.items():
        assert pacer.wait(30) == 0, name
finally:
    for pacer in pacers.values():
        pacer.kill()
