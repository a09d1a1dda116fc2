#!/usr/bin/env python3
"""Runs the built program, $PROGRAM, on redirects that aren't UTF-8, which a fake site can't send."""
import json
import os
import subprocess
import sys
import time
from collections import Counter
from pathlib import Path

sys.path.insert(0, str(Path(__file__).resolve().parent.parent / "demo"))
sys.dont_write_bytecode = True
from fake_platform import Handler, Platform

PROGRAM, PORT = os.environ["PROGRAM"], int(os.environ["PORT"])
URL = f"http://127.0.0.1:{PORT}"

# Headers are sent in Latin-1. The last leads to a private address that isn't the page's own site.
LOCATIONS = {"path": "/café", "query": "/form?q=é", "private": f"http://localhost:{PORT}/café"}
visits = Counter()


class Site(Handler):
    def do_GET(self):
        if self.path.startswith("/campaigns/"):
            return self.respond()
        visits[self.path] += 1
        if location := LOCATIONS.get(self.path[1:]):
            self.send_response(302)
            self.send_header("location", location)
        else:
            self.send_response(200 if self.path in ("/caf%E9", "/form?q=%E9") else 404)
        self.send_header("content-length", "0")
        self.end_headers()


def paused():
    with platform.lock:
        return [id for id, each in platform.campaigns.items() if each["paused"]]


platform = Platform(PORT)
platform.RequestHandlerClass = Site
campaigns = [{"name": id, "platform": "ads", "id": id, "page": f"{URL}/{id}"} for id in LOCATIONS]
config = {
    "monthly_budget": 31000,
    "probe_seconds": 1,
    "platforms": {"ads": URL},
    "campaigns": campaigns,
}
Path("pacer.json").write_text(json.dumps(config))

pacer = subprocess.Popen([PROGRAM, "run"], stdout=open("out", "w"), stderr=open("log", "w"))
try:
    deadline = time.monotonic() + 60
    while not paused() or min(visits[f"/{id}"] for id in LOCATIONS) < 5:
        assert pacer.poll() is None and time.monotonic() < deadline, Path("log").read_text()
        time.sleep(0.1)
    assert paused() == ["private"], Path("log").read_text()
finally:
    pacer.kill()
