#!/usr/bin/env python3
"""Checks that a long window takes the built program, $PROGRAM, at most twice as long as a short one."""
import os
import resource
import shutil

from lab import land_weights, log, run_check, running, timestamp, write_policy

CORES, HOURS = 200, 6


def write_log(name, seconds):
    """Each core has a reading at each of these seconds, and is 1 degree warmer every hour."""
    rows = "".join(f"cpu{core},@\n" for core in range(CORES))
    with open(f"lab/{name}", "w") as file:
        for second in seconds:
            hour = second // 3600
            taken = timestamp(f"{hour:02}:{second // 60 % 60:02}:{second % 60:02}")
            file.write(rows.replace("@", f"{50 + hour},{taken}"))


def one_check():
    lines = run_check(f"{HOURS - 1:02}:59:59").stdout.splitlines()
    assert sum(f"forecast={49 + HOURS}.00 " in line for line in lines) == CORES, lines[:3]


def first_tables():
    with running() as daemon:
        daemon.wait_for("the first tables", lambda: log().count(f"of {49 + HOURS}.00 C") == CORES, seconds=300)
    shutil.rmtree("out")


def time_of(run, window):
    """This is processor time, since other scripts run beside this one."""
    land_weights("weights.json", 0, [1 / window] * window)
    before = resource.getrusage(resource.RUSAGE_CHILDREN)
    run()
    after = resource.getrusage(resource.RUSAGE_CHILDREN)
    return after.ru_utime + after.ru_stime - before.ru_utime - before.ru_stime


def compare(layout, run):
    short, long = map(min, zip(*[(time_of(run, 60), time_of(run, 3600)) for _ in range(2)]))
    print(f"{layout}, {run.__name__}: {short:.2f} s with 60 coefficients, and {long:.2f} s with 3,600")
    return long <= 2 * short


END = HOURS * 3600
LAYOUTS = {
    "one log": [range(END)],
    "a log an hour": [range(start, start + 3600) for start in range(0, END, 3600)],
    "the latest log first": [range(END // 2, END), range(END // 2)],
    "logs that overlap": [range(END // 2), range(END // 3, END)],
    "lines a little out of order": [[second ^ 3 for second in range(END)]],
}

write_policy()
results = []
for layout, logs in LAYOUTS.items():
    os.mkdir("lab")
    for number, seconds in enumerate(logs):
        write_log(f"{number}.csv", seconds)
    results += [compare(layout, one_check), compare(layout, first_tables)]
    shutil.rmtree("lab")

assert all(results)
