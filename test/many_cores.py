#!/usr/bin/env python3
"""Starts the built program, $PROGRAM, on a backlog of logs from many cores, and checks every table."""
import json
import os
import subprocess
import time
from pathlib import Path

CORES, HOURS, WINDOW = 2000, 6, 60
LADDER = [1200, 1800, 2400, 3000]


def floor_index(core):
    """Half of the cores have no floor, and the rest have one a step or two above the slowest."""
    return [0, 0, 1, 2][core // 40 % 4]


def write_policy(ladder):
    floors = {f"cpu{core}": ladder[floor_index(core)] for core in range(CORES) if floor_index(core) > 0}
    policy = {"ladder_mhz": ladder, "band_width": 5, "limits": {"release": 75, "throttle": 85}, "floors": floors}
    Path("policy.json").write_text(json.dumps(policy))


os.mkdir("lab")
write_policy(LADDER)
Path("lab/weights.json").write_text(json.dumps({"intercept": 0, "coefficients": [1 / WINDOW] * WINDOW}))

# Each core warms by a degree an hour. The logs' names put the latest first.
for hour in range(HOURS):
    with open(f"lab/{HOURS - hour}.csv", "w") as log:
        for minute in range(60):
            for core in range(CORES):
                log.write(f"cpu{core},{60 + core % 40 + hour},2020-01-01T{hour:02}:{minute:02}:00Z\n")


def run_until(message):
    """Runs the daemon until it has logged this for every core."""
    arguments = "--watch lab --tables out --policy policy.json".split()
    daemon = subprocess.Popen([os.environ["PROGRAM"], *arguments], stderr=open("log", "w"))
    try:
        deadline = time.monotonic() + 300
        while Path("log").read_text().count(message) < CORES:
            assert daemon.poll() is None and time.monotonic() < deadline, Path("log").read_text()[-1000:]
            time.sleep(0.2)
    finally:
        daemon.kill()
        daemon.wait()


def check_tables(ladder):
    for core in range(CORES):
        table = json.loads(Path(f"out/cpu{core}.json").read_text())["table"]
        forecast = 60 + core % 40 + HOURS - 1
        steps_down = sum(forecast >= limit for limit in (85, 90, 95))
        floor = ladder[floor_index(core)]
        assert (table["forecast"], table["mhz"]) == (forecast, max(ladder[-1 - steps_down], floor)), (core, table)
        assert table["bands"][-1]["mhz"] == floor, (core, table)


run_until("MHz")
check_tables(LADDER)

# A check makes the same forecasts, and only reports the cores that need their floor or the slowest step.
arguments = f"--watch lab --tables out --policy policy.json --check --at 2020-01-01T{HOURS:02}:00:00Z".split()
check = subprocess.run([os.environ["PROGRAM"], *arguments], capture_output=True, text=True)
latest = sorted((f"cpu{core}", 60 + core % 40 + HOURS - 1, floor_index(core)) for core in range(CORES))
maxed = [f"{core} maxed reading={c}.00 forecast={c}.00 mhz={LADDER[i]}" for core, c, i in latest if c >= 95 - 5 * i]
assert (check.returncode, check.stdout.splitlines()) == (3, [*maxed, f"alarms: {len(maxed)} of {CORES} cores"])

# Every step is lowered, and there are no readings left.
for log in Path("lab").glob("*.csv"):
    log.unlink()
slower = [step - 100 for step in LADDER]
write_policy(slower)
run_until("on the new ladder")
check_tables(slower)
