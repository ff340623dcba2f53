#!/usr/bin/env python3
"""Checks that a long window takes the built program, $PROGRAM, at most twice as long as a short one."""
import json
import os
import resource
import subprocess
from pathlib import Path

from lab import POLICY

CORES, HOURS = 200, 6
COMMAND = [os.environ["PROGRAM"], *"--watch lab --tables out --policy policy.json".split()]


def write_log(name, seconds):
    """Each core has a reading at each of these seconds, and is 1 degree warmer every hour."""
    rows = "".join(f"cpu{core},@\n" for core in range(CORES))
    with open(f"lab/{name}", "w") as log:
        for second in seconds:
            hour = second // 3600
            log.write(rows.replace("@", f"{50 + hour},2020-01-01T{hour:02}:{second // 60 % 60:02}:{second % 60:02}Z"))


def run_check():
    at = f"2020-01-01T{HOURS - 1:02}:59:59Z"
    lines = subprocess.run([*COMMAND, "--check", "--at", at], capture_output=True, text=True).stdout.splitlines()
    assert sum(f"forecast={49 + HOURS}.00 " in line for line in lines) == CORES, lines[:3]


def time_of(run, window):
    """This is processor time, since other scripts run beside this one."""
    Path("lab/weights.json").write_text(json.dumps({"intercept": 0, "coefficients": [1 / window] * window}))
    before = resource.getrusage(resource.RUSAGE_CHILDREN)
    run()
    after = resource.getrusage(resource.RUSAGE_CHILDREN)
    return after.ru_utime + after.ru_stime - before.ru_utime - before.ru_stime


def compare(run):
    short, long = map(min, zip(*[(time_of(run, 60), time_of(run, 3600)) for _ in range(2)]))
    print(f"{run.__name__}: {short:.2f} s with 60 coefficients, and {long:.2f} s with 3,600")
    assert long <= 2 * short


os.mkdir("lab")
Path("policy.json").write_text(json.dumps(POLICY))
write_log("day.csv", range(HOURS * 3600))
compare(run_check)
