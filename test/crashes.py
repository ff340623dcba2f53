#!/usr/bin/env python3
"""Kills the model's process under the built program, $PROGRAM. It starts in an empty folder."""
import os
import signal
import subprocess
from pathlib import Path

from lab import land, land_weights, line, log, running, set_up


def only_child(parent):
    [child] = subprocess.check_output(["pgrep", "-P", str(parent)]).split()
    return int(child)


def model_process():
    """The daemon has a helper process, which starts Python."""
    return only_child(only_child(daemon.pid))


def has_open(process, name):
    return any(os.path.realpath(link).endswith(name) for link in Path(f"/proc/{process}/fd").iterdir())


def kill_model(cause):
    victim = model_process()
    os.kill(victim, cause)
    daemon.wait_for("its end", lambda: not Path(f"/proc/{victim}").exists())


def expect_table(minute, celsius, mhz, intercept=1):
    """The weights just add their intercept, so the forecast shows which ones are in use."""
    land(f"{minute}.csv", line("cpu0", celsius, minute))
    table = daemon.table_at("cpu0", minute)
    assert table == (celsius + intercept, mhz), table


set_up()
with running() as daemon:
    expect_table(1, 90, 1800)

    # The model comes back with the same weights each time, even though their file is gone.
    os.remove("lab/weights-1.json")
    for deaths, cause in enumerate([signal.SIGKILL, signal.SIGABRT, signal.SIGKILL]):
        kill_model(cause)
        expect_table(2 + deaths, 80 + deaths, 1800)

    # It dies in the middle of a call, while it's reading a file that's large enough to take a while.
    victim = model_process()
    land("weights-2.json", "[" + "0.5," * 10_000_000 + "0]")
    daemon.wait_for("the call", lambda: has_open(victim, "weights-2.json"))
    os.kill(victim, signal.SIGKILL)
    daemon.wait_for("the report", lambda: "not using these weights: the model's process died" in log())
    expect_table(5, 70, 3000)

    # After retraining, it comes back with the new weights.
    land_weights("weights-3.json", 3, [1])
    daemon.wait_for("the new weights", lambda: '"weights-3.json": using' in log())
    expect_table(6, 60, 3000, intercept=3)
    kill_model(signal.SIGKILL)
    expect_table(7, 83, 2400, intercept=3)

    daemon.terminate()
    assert daemon.wait(30) == 0
