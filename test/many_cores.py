#!/usr/bin/env python3
"""Starts the built program, $PROGRAM, on a backlog of logs from many cores, and checks every table."""
import json
import os
from pathlib import Path

from lab import LADDER, land_weights, line, log, run_check, running, write_policy

CORES, HOURS, WINDOW = 2000, 6, 60


def floor_index(core):
    """Half of the cores have no floor, and the rest have one a step or two above the slowest."""
    return [0, 0, 1, 2][core // 40 % 4]


def floors_on(ladder):
    return {f"cpu{core}": ladder[floor_index(core)] for core in range(CORES) if floor_index(core) > 0}


os.mkdir("lab")
write_policy(LADDER, floors=floors_on(LADDER))
land_weights("weights.json", 0, [1 / WINDOW] * WINDOW)

# Each core warms by a degree an hour. The logs' names put the latest first.
for hour in range(HOURS):
    with open(f"lab/{HOURS - hour}.csv", "w") as file:
        for minute in range(60):
            for core in range(CORES):
                file.write(line(f"cpu{core}", 60 + core % 40 + hour, minute, hour))


def run_until(message):
    """Runs the daemon until it has logged this for every core."""
    with running() as daemon:
        daemon.wait_for(message, lambda: log().count(message) >= CORES, seconds=300)


def check_tables(ladder):
    for core in range(CORES):
        table = json.loads(Path(f"out/cpu{core}.json").read_text())["table"]
        forecast = 60 + core % 40 + HOURS - 1
        steps_down = sum(forecast >= limit for limit in (85, 90, 95))
        floor = ladder[floor_index(core)]
        assert (table["forecast"], table["mhz"]) == (forecast, max(ladder[-1 - steps_down], floor)), (core, table)
        assert table["bands"][-1]["mhz"] == floor, (core, table)


run_until("MHz")
check_tables(LADDER)

# A check makes the same forecasts, and only reports the cores that need their floor or the slowest step.
check = run_check(f"{HOURS:02}:00:00")
latest = sorted((f"cpu{core}", 60 + core % 40 + HOURS - 1, floor_index(core)) for core in range(CORES))
maxed = [f"{core} maxed reading={c}.00 forecast={c}.00 mhz={LADDER[i]}" for core, c, i in latest if c >= 95 - 5 * i]
assert (check.returncode, check.stdout.splitlines()) == (3, [*maxed, f"alarms: {len(maxed)} of {CORES} cores"])

# Every step is lowered, and there are no readings left.
for path in Path("lab").glob("*.csv"):
    path.unlink()
slower = [step - 100 for step in LADDER]
write_policy(slower, floors=floors_on(slower))
run_until("on the new ladder")
check_tables(slower)
