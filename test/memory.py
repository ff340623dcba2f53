#!/usr/bin/env python3
"""Checks that the built program, $PROGRAM, reads a large log in little memory."""
import os
from pathlib import Path

from lab import line, running

MB = 1 << 20


def peak_bytes(process):
    status = dict(row.split(":", 1) for row in Path(f"/proc/{process.pid}/status").read_text().splitlines())
    return int(status["VmHWM"].removesuffix("kB")) * 1024


with running(os.environ["PROGRAM"]) as daemon:
    # A log that's emptied under its writer, as by logrotate's copytruncate, goes on after a run of zeros.
    with open("lab/soak.csv", "w") as soak:
        soak.seek(128 * MB)
        soak.write(line("cpu0", 90, 1) + line("cpu0", 90, 2))

    assert daemon.table_at("cpu0", 2) == (91, 1800)
    assert peak_bytes(daemon) < 64 * MB, peak_bytes(daemon)
