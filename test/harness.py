"""What the scripts share: starting the built program, waiting for it, stopping it, and its statement."""
import json
import os
import subprocess
import sys
import time
from pathlib import Path

sys.path.insert(0, str(Path(__file__).resolve().parent.parent / "demo"))
from fake_platform import Handler, Platform

PROGRAM, PORT = os.environ["PROGRAM"], int(os.environ["PORT"])
URL = f"http://127.0.0.1:{PORT}"


def start_platform(handler=Handler):
    platform = Platform(PORT)
    platform.RequestHandlerClass = handler
    return platform


def paused_on(platform):
    """Says who has paused each campaign that's paused, by its id."""
    with platform.lock:
        return {id: each["paused_by"] for id, each in platform.campaigns.items() if each["paused"]}


def log_in(folder="."):
    log = Path(folder, "log")
    return log.read_text() if log.exists() else ""


class Pacers:
    """Runs pacers for the length of a `with` block. Each then has to stop cleanly when it's asked."""

    def __init__(self, seconds_to_wait):
        self.seconds_to_wait = seconds_to_wait
        self.by_folder = {}

    def start(self, config, *options, folder=".", stdout=None, stderr=None):
        """Output goes to the folder's files `out` and `log`, unless it's sent elsewhere."""
        Path(folder).mkdir(exist_ok=True)
        Path(folder, "pacer.json").write_text(json.dumps(config))
        self.by_folder[folder] = subprocess.Popen(
            [PROGRAM, *options, "run"],
            cwd=folder,
            stdout=stdout or Path(folder, "out").open("w"),
            stderr=stderr or Path(folder, "log").open("w"),
        )

    def wait_for(self, what, is_done):
        deadline = time.monotonic() + self.seconds_to_wait
        while not is_done():
            for folder, pacer in self.by_folder.items():
                assert pacer.poll() is None, f"the pacer in {folder} ended: {log_in(folder)[-2000:]}"
            assert time.monotonic() < deadline, f"gave up waiting for {what}: {log_in()[-2000:]}"
            time.sleep(0.1)

    def wait_for_statement(self):
        self.wait_for("a statement", lambda: "\nTotal" in Path("out").read_text())

    def __enter__(self):
        return self

    def __exit__(self, failure, *_):
        try:
            if not failure:
                for pacer in self.by_folder.values():
                    pacer.terminate()
                for folder, pacer in self.by_folder.items():
                    assert pacer.wait(30) == 0, f"the pacer in {folder} didn't stop cleanly"
        finally:
            for pacer in self.by_folder.values():
                pacer.kill()


def command(*arguments):
    return subprocess.run([PROGRAM, *arguments], check=True, capture_output=True, text=True).stdout


def check_statement(count):
    """Checks that the saved statement has `count` campaigns, and adds up both across and down.

    Returns each row's Budget, Confirmed, Estimated and Remaining in cents, with the Total's last.
    """
    rows = [line.split() for line in command("statement").splitlines()[2:]]
    amounts = [[int(cell.replace(",", "").replace(".", "")) for cell in row[1:5]] for row in rows]
    assert len(rows) == count + 1 and amounts[-1] == [sum(column) for column in zip(*amounts[:-1])]
    assert all(budget == sum(parts) for budget, *parts in amounts)
    return amounts
