#!/usr/bin/env python3
"""Overflows the system's queue of file events under the built program, $PROGRAM, and then moves its folder."""
import os
import signal
import time
from pathlib import Path

from lab import land, land_weights, line, log, running, set_up

set_up()
started = time.monotonic()
with running() as daemon:
    land("1.csv", line("cpu0", 50, 1))
    assert daemon.table_at("cpu0", 1) == (51, 3000)

    daemon.send_signal(signal.SIGSTOP)
    os.waitpid(daemon.pid, os.WUNTRACED)

    # The system merges an event with the one before it if they're the same, so two files take turns.
    queue_size = int(Path("/proc/sys/fs/inotify/max_queued_events").read_text())
    with open("lab/a.txt", "wb", buffering=0) as first, open("lab/b.txt", "wb", buffering=0) as second:
        for _ in range(queue_size):
            first.write(b"-")
            second.write(b"-")

    # There's no room for the events of these two.
    land("2.csv", line("cpu0", 90, 2))
    land_weights("weights-2.json", 3, [1])
    daemon.send_signal(signal.SIGCONT)
    assert daemon.table_at("cpu0", 2) == (93, 1800)
    assert time.monotonic() - started < 30, "they were only found by the look that it takes every 30 seconds"

    os.rename("lab", "moved")
    assert daemon.wait(30) == 1
    assert log().endswith("throttle-forecaster: the watched folder was moved or removed\n"), log()
