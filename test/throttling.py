#!/usr/bin/env python3
"""Has the built program, $PROGRAM, throttle a core from a log that stays open, while its weights change."""
import json
import os
import re
from pathlib import Path

from lab import land_weights, line, log, running, write_policy


def expect_table(minute, celsius, forecast, mhz):
    soak.write(line("cpu0", celsius, minute))
    table = daemon.table_at("cpu0", minute)
    assert table == (forecast, mhz), table


def wait_for_message(pattern):
    daemon.wait_for(pattern, lambda: re.search(pattern, log()))


os.mkdir("lab")
os.mkdir("out")
write_policy()
land_weights("weights-1.json", 1, [-1, 2])

# The daemon doesn't wait on any of these.
for name in ["lab/pipe.csv", "lab/weights-pipe.json", "out/pipe.json"]:
    os.mkfifo(name)

with running() as daemon, open("lab/soak.csv", "w", buffering=1) as soak:
    # The core is throttled before it gets hot, and held while it's between its limits.
    expect_table(1, 70, 71, 3000)
    expect_table(2, 80, 91, 1800)
    expect_table(3, 79, 79, 1800)

    # Retrained weights are written in place, beside the old ones.
    Path("lab/weights-2.json").write_text(json.dumps({"intercept": 2, "coefficients": [0, 0, 1]}))
    daemon.wait_for("their forecast", lambda: daemon.table_at("cpu0", 3) == (81, 1800))

    # Damaging their file doesn't bring the older weights back.
    Path("lab/weights-2.json").write_text("damaged")
    wait_for_message("weights-2.json.*not using these weights.*JSONDecodeError")
    expect_table(4, 70, 72, 3000)

    # A link that leads out of the folder is refused, and doesn't stop the daemon.
    Path("outside.json").write_text(json.dumps({"intercept": 0, "coefficients": [1]}))
    os.symlink("../outside.json", "lab/weights-3.json")
    wait_for_message("weights-3.json.*not using these weights")
    expect_table(5, 71, 73, 3000)

    daemon.terminate()
    assert daemon.wait(30) == 0
