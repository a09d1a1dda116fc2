#!/usr/bin/env -S python3 -B
"""Runs the built program, $PROGRAM, on redirects that aren't UTF-8, which a fake site can't send."""
from collections import Counter

from harness import PORT, URL, Handler, Pacers, log_in, paused_on, start_platform

# Headers are sent in Latin-1. The last leads to a private address that isn't the page's own site.
LOCATIONS = {"path": "/café", "query": "/form?q=é", "private": f"http://localhost:{PORT}/café"}
visits = Counter()


class Site(Handler):
    def do_GET(self):
        if self.path.startswith("/campaigns/"):
            return self.respond()
        visits[self.path] += 1
        if location := LOCATIONS.get(self.path[1:]):
            self.send_response(302)
            self.send_header("location", location)
        else:
            self.send_response(200 if self.path in ("/caf%E9", "/form?q=%E9") else 404)
        self.send_header("content-length", "0")
        self.end_headers()


platform = start_platform(Site)
campaigns = [{"name": id, "platform": "ads", "id": id, "page": f"{URL}/{id}"} for id in LOCATIONS]
config = {
    "monthly_budget": 31000,
    "probe_seconds": 1,
    "platforms": {"ads": URL},
    "campaigns": campaigns,
}

with Pacers(seconds_to_wait=60) as pacers:
    pacers.start(config)
    pacers.wait_for("five probes each", lambda: min(visits[f"/{id}"] for id in LOCATIONS) >= 5)
    pacers.wait_for("a pause", lambda: paused_on(platform))
    assert paused_on(platform) == {"private": "pacer"}, log_in()
