#!/usr/bin/env python3
"""Kills the model's process under the built program, $PROGRAM. It starts in an empty folder."""
import json
import os
import signal
import subprocess
import time
from pathlib import Path


def wait_for(what, check):
    deadline = time.monotonic() + 30
    while not check():
        assert daemon.poll() is None, f"the daemon ended: {log()}"
        assert time.monotonic() < deadline, f"gave up waiting for {what}: {log()}"
        time.sleep(0.002)


def log():
    return Path("log").read_text()


def only_child(parent):
    [child] = subprocess.check_output(["pgrep", "-P", str(parent)]).split()
    return int(child)


def model_process():
    """The daemon has a helper process, which starts Python."""
    return only_child(only_child(daemon.pid))


def has_open(process, name):
    return any(os.path.realpath(link).endswith(name) for link in Path(f"/proc/{process}/fd").iterdir())


def land(name, text):
    Path("lab/.new").write_text(text)
    Path("lab/.new").rename(f"lab/{name}")


def kill_model(cause):
    victim = model_process()
    os.kill(victim, cause)
    wait_for("its end", lambda: not Path(f"/proc/{victim}").exists())


def expect_table(minute, celsius, mhz, intercept=1):
    """The weights just add their intercept, so the forecast shows which ones are in use."""
    land(f"{minute}.csv", f"cpu0,{celsius},2020-01-01T00:{minute:02}:00Z\n")
    path = Path("out/cpu0.json")
    wait_for(f"table {minute}", lambda: path.exists() and f"T00:{minute:02}:" in path.read_text())
    table = json.loads(path.read_text())["table"]
    assert (table["forecast"], table["mhz"]) == (celsius + intercept, mhz), table


os.mkdir("lab")
policy = {"ladder_mhz": [1200, 1800, 2400, 3000], "band_width": 5, "limits": {"release": 75, "throttle": 85}}
Path("policy.json").write_text(json.dumps(policy))
land("weights-1.json", '{"intercept": 1, "coefficients": [1]}')
arguments = "--watch lab --tables out --policy policy.json".split()
daemon = subprocess.Popen([os.environ["PROGRAM"], *arguments], stderr=open("log", "w"))
try:
    expect_table(1, 90, 1800)

    # The model comes back with the same weights each time, even though their file is gone.
    os.remove("lab/weights-1.json")
    for deaths, cause in enumerate([signal.SIGKILL, signal.SIGABRT, signal.SIGKILL]):
        kill_model(cause)
        expect_table(2 + deaths, 80 + deaths, 1800)

    # It dies in the middle of a call, while it's reading a file that's large enough to take a while.
    victim = model_process()
    land("weights-2.json", "[" + "0.5," * 10_000_000 + "0]")
    wait_for("the call", lambda: has_open(victim, "weights-2.json"))
    os.kill(victim, signal.SIGKILL)
    wait_for("the report", lambda: "not using these weights: the model's process died" in log())
    expect_table(5, 70, 3000)

    # After retraining, it comes back with the new weights.
    land("weights-3.json", '{"intercept": 3, "coefficients": [1]}')
    wait_for("the new weights", lambda: '"weights-3.json": using' in log())
    expect_table(6, 60, 3000, intercept=3)
    kill_model(signal.SIGKILL)
    expect_table(7, 83, 2400, intercept=3)

    daemon.terminate()
    assert daemon.wait(30) == 0
finally:
    daemon.kill()
