"""What the scripts need to run the built program on a lab in the current folder."""
import contextlib
import json
import os
import subprocess
import time
from pathlib import Path

PROGRAM = os.environ["PROGRAM"]
LADDER = [1200, 1800, 2400, 3000]


def command(program=PROGRAM):
    return [program, *"--watch lab --tables out --policy policy.json".split()]


def check_command(at):
    """`at` is a time on the day that the logs are from."""
    return [*command(), "--check", "--at", timestamp(at)]


def run_check(at):
    return subprocess.run(check_command(at), capture_output=True, text=True, timeout=60)


def log():
    return Path("log").read_text()


def land(name, text):
    Path("lab/.new").write_text(text)
    Path("lab/.new").rename(f"lab/{name}")


def timestamp(time_of_day):
    return f"2020-01-01T{time_of_day}Z"


def line(core, celsius, minute, hour=0):
    return f"{core},{celsius},{timestamp(f'{hour:02}:{minute:02}:00')}\n"


def land_weights(name, intercept, coefficients):
    land(name, json.dumps({"intercept": intercept, "coefficients": coefficients}))


def write_policy(ladder=LADDER, **more):
    policy = {"ladder_mhz": ladder, "band_width": 5, "limits": {"release": 75, "throttle": 85}, **more}
    Path("policy.json").write_text(json.dumps(policy))


def set_up():
    """Makes the usual lab. Its weights add 1 to the latest reading, so a forecast shows whether they're in use."""
    os.makedirs("lab", exist_ok=True)
    write_policy()
    land_weights("weights-1.json", 1, [1])


class Daemon(subprocess.Popen):
    def wait_for(self, what, check, seconds=30):
        deadline = time.monotonic() + seconds
        while not check():
            assert self.poll() is None, f"the daemon ended: {log()[-2000:]}"
            assert time.monotonic() < deadline, f"gave up waiting for {what}: {log()[-2000:]}"
            time.sleep(0.002)

    def table_at(self, core, minute, seconds=30):
        """Waits for the core's table from that minute's reading, and returns its forecast and frequency."""
        path = Path(f"out/{core}.json")
        self.wait_for(f"{core}'s table {minute}", lambda: path.exists() and f"T00:{minute:02}:" in path.read_text(), seconds)
        table = json.loads(path.read_text())["table"]
        return table["forecast"], table["mhz"]


@contextlib.contextmanager
def running(program=PROGRAM):
    """Runs the daemon on whatever the lab has, with its standard error in the file `log`."""
    with open("log", "w") as stderr:
        daemon = Daemon(command(program), stderr=stderr)
    try:
        yield daemon
    finally:
        daemon.kill()
        daemon.wait()
