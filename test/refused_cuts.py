#!/usr/bin/env -S python3 -B
"""Runs the built program, $PROGRAM, on 2,000 campaigns whose cuts are refused, and on a 16 MB page."""
from harness import URL, Handler, Pacers, log_in, paused_on, start_platform

COUNT = 2000
PAGE = "<p>Café &amp; thé</p>".encode("latin-1") * 790_000 + b"Cr\xe9er &amp; essayer"


class Refusing(Handler):
    def answer(self, body):
        if self.server.is_refusing and self.path.endswith("/cap"):
            return 403, "refused"
        return super().answer(body)

    def do_GET(self):
        if self.path != "/large":
            return self.respond()
        self.send_response(200)
        self.send_header("content-type", "text/html; charset=iso-8859-1")
        self.send_header("content-length", str(len(PAGE)))
        self.end_headers()
        self.wfile.write(PAGE)


platform = start_platform(Refusing)
platform.is_refusing = True
page = {"page": f"{URL}/large", "page_must_contain": "Créer & essayer"}
config = {
    "monthly_budget": 0,
    "poll_seconds": 5,
    "probe_seconds": 2,
    "platforms": {"search": URL},
    "campaigns": [{"name": f"c{n}", "platform": "search", "id": f"{n}", **page} for n in range(COUNT)],
}

with Pacers(seconds_to_wait=120) as pacers:
    pacers.start(config)
    pacers.wait_for("the pauses", lambda: len(paused_on(platform)) == COUNT)
    platform.is_refusing = False
    pacers.wait_for("the resumes", lambda: not paused_on(platform))

log = log_in()
assert log.count("paused: cap refused") == COUNT and "page of" not in log
assert all(each["daily_cap_cents"] == 0 for each in platform.campaigns.values())
