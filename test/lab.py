"""What the scripts need to run the built program on a lab in the current folder."""
import contextlib
import json
import os
import subprocess
import time
from pathlib import Path

POLICY = {"ladder_mhz": [1200, 1800, 2400, 3000], "band_width": 5, "limits": {"release": 75, "throttle": 85}}


def log():
    return Path("log").read_text()


def land(name, text):
    Path("lab/.new").write_text(text)
    Path("lab/.new").rename(f"lab/{name}")


def line(core, celsius, minute):
    return f"{core},{celsius},2020-01-01T00:{minute:02}:00Z\n"


class Daemon(subprocess.Popen):
    def wait_for(self, what, check, seconds=30):
        deadline = time.monotonic() + seconds
        while not check():
            assert self.poll() is None, f"the daemon ended: {log()}"
            assert time.monotonic() < deadline, f"gave up waiting for {what}: {log()}"
            time.sleep(0.002)

    def table_at(self, core, minute, seconds=30):
        """Waits for the core's table from that minute's reading, and returns its forecast and frequency."""
        path = Path(f"out/{core}.json")
        self.wait_for(f"{core}'s table {minute}", lambda: path.exists() and f"T00:{minute:02}:" in path.read_text(), seconds)
        table = json.loads(path.read_text())["table"]
        return table["forecast"], table["mhz"]


@contextlib.contextmanager
def running(program):
    """The first weights just add 1 to the latest reading, so a forecast shows whether they're in use."""
    os.makedirs("lab", exist_ok=True)
    Path("policy.json").write_text(json.dumps(POLICY))
    land("weights-1.json", '{"intercept": 1, "coefficients": [1]}')
    arguments = "--watch lab --tables out --policy policy.json".split()
    daemon = Daemon([program, *arguments], stderr=open("log", "w"))
    try:
        yield daemon
    finally:
        daemon.kill()
