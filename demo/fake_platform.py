"""A pretend advertising platform and sign-up site, to try the pacer on.

    python3 demo/fake_platform.py [PORT]

It has every campaign that it's asked about, and reports three hours late. Any path under /pages/ is
a sign-up page, which a POST breaks or mends. It stops by itself after an hour.
"""
import json
import sys
import threading
import time
from collections import defaultdict
from contextlib import suppress
from datetime import datetime, timedelta, timezone
from http.server import BaseHTTPRequestHandler, ThreadingHTTPServer

LAG = timedelta(hours=3)
CENTS_PER_HOUR = 100


def report(month):
    through = datetime.now(timezone.utc) - LAG
    start = datetime.strptime(month, "%Y-%m").replace(tzinfo=timezone.utc)
    days = []
    while start < through:
        cents = int(min(through - start, timedelta(days=1)) / timedelta(hours=1) * CENTS_PER_HOUR)
        days.append({"date": start.date().isoformat(), "cents": cents, "revision": cents})
        start += timedelta(days=1)
    return {"reported_through": through.isoformat(), "days": days}


class Handler(BaseHTTPRequestHandler):
    protocol_version = "HTTP/1.1"
    disable_nagle_algorithm = True

    def respond(self):
        body = self.rfile.read(int(self.headers.get("content-length", 0)))
        with self.server.lock:
            status, answer = self.answer(body)
            text = json.dumps(answer).encode() + b"\n"
        self.send_response(status)
        self.send_header("content-length", str(len(text)))
        self.end_headers()
        self.wfile.write(text)

    do_GET = do_POST = do_PUT = respond

    def answer(self, body):
        path, _, query = self.path.partition("?")
        match [self.command, *path.split("/")[1:]]:
            case ["GET", "pages", name]:
                return (503, "Back soon") if name in self.server.broken else (200, "Sign up")
            case ["POST", "pages", name]:
                self.server.broken ^= {name}
                return 200, "broken" if name in self.server.broken else "mended"
            case ["GET", "campaigns", id]:
                return 200, self.server.campaigns[id]
            case ["GET", "campaigns", _, "spend"]:
                return 200, report(query.removeprefix("month="))
            case ["PUT", "campaigns", id, "cap" | "status"]:
                campaign = self.server.campaigns[id]
                version = f'"{campaign["version"]}"'
                if self.headers.get("if-match", version) != version:
                    return 412, "the campaign has changed"
                campaign.update(json.loads(body), version=campaign["version"] + 1)
                if not campaign["paused"]:
                    campaign["paused_by"] = None
                return 200, campaign
        return 404, "not found"

    def handle(self):
        with suppress(ConnectionError):  # A pacer that's stopped hangs up in the middle of its calls.
            super().handle()

    def log_message(self, *_):
        pass


class Platform(ThreadingHTTPServer):
    request_queue_size = 1024

    def __init__(self, port):
        """Starts serving in the background."""
        super().__init__(("127.0.0.1", port), Handler)
        self.lock = threading.Lock()
        self.broken = set()
        self.campaigns = defaultdict(
            lambda: {"paused": False, "daily_cap_cents": 24 * CENTS_PER_HOUR, "version": 1}
        )
        threading.Thread(target=self.serve_forever, daemon=True).start()


if __name__ == "__main__":
    Platform(int(sys.argv[1]) if len(sys.argv) > 1 else 8700)
    time.sleep(3600)
