#!/usr/bin/env python3
"""Runs the built program, $PROGRAM, on 2,000 campaigns whose cuts are refused, and on a 16 MB page."""
import json
import os
import subprocess
import sys
import time
from pathlib import Path

sys.path.insert(0, str(Path(__file__).resolve().parent.parent / "demo"))
sys.dont_write_bytecode = True
from fake_platform import Handler, Platform

PROGRAM, URL = os.environ["PROGRAM"], os.environ["URL"]
COUNT = 2000
PAGE = "<p>Café &amp; thé</p>".encode("latin-1") * 790_000 + b"Cr\xe9er &amp; essayer"


class Refusing(Handler):
    def answer(self, body):
        if self.server.is_refusing and self.path.endswith("/cap"):
            return 403, "refused"
        return super().answer(body)

    def do_GET(self):
        if self.path != "/large":
            return self.respond()
        self.send_response(200)
        self.send_header("content-type", "text/html; charset=iso-8859-1")
        self.send_header("content-length", str(len(PAGE)))
        self.end_headers()
        self.wfile.write(PAGE)


def wait_until_paused(count):
    deadline = time.monotonic() + 120
    while True:
        with platform.lock:
            if sum(each["paused"] for each in platform.campaigns.values()) == count:
                return
        assert pacer.poll() is None, f"the pacer ended: {Path('log').read_text()[-2000:]}"
        assert time.monotonic() < deadline, f"gave up waiting for {count} to be paused"
        time.sleep(0.1)


platform = Platform(int(os.environ["PORT"]))
platform.RequestHandlerClass, platform.is_refusing = Refusing, True
page = {"page": f"{URL}/large", "page_must_contain": "Créer & essayer"}
config = {
    "monthly_budget": 0,
    "poll_seconds": 5,
    "probe_seconds": 2,
    "platforms": {"search": URL},
    "campaigns": [{"name": f"c{n}", "platform": "search", "id": f"{n}", **page} for n in range(COUNT)],
}
Path("pacer.json").write_text(json.dumps(config))

pacer = subprocess.Popen([PROGRAM, "run"], stdout=open("out", "w"), stderr=open("log", "w"))
try:
    wait_until_paused(COUNT)
    platform.is_refusing = False
    wait_until_paused(0)
    pacer.terminate()
    assert pacer.wait(30) == 0
finally:
    pacer.kill()

log = Path("log").read_text()
assert log.count("paused: cap refused") == COUNT and "page of" not in log
assert all(each["daily_cap_cents"] == 0 for each in platform.campaigns.values())
