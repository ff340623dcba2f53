#!/usr/bin/env python3
"""Checks that the built program, $PROGRAM, reads a large log in little memory, whatever it holds."""
from pathlib import Path

from lab import line, running, set_up

MB = 1 << 20
READING = line("cpu1", 50, 0)
FILLERS = [READING, "not a reading" * 10 + "\n", READING.replace("\n", "\r"), " ", ",", "\0"]


def peak_bytes(process):
    status = dict(row.split(":", 1) for row in Path(f"/proc/{process.pid}/status").read_text().splitlines())
    return int(status["VmHWM"].removesuffix("kB")) * 1024


set_up()
with running() as daemon:
    for minute, filler in enumerate(FILLERS):
        with open("lab/soak.csv", "w") as soak:
            for _ in range(96):
                soak.write(filler * (MB // len(filler)))
            soak.write("\n" + line("cpu0", 90, minute))

        assert daemon.table_at("cpu0", minute) == (91, 1800)
        assert peak_bytes(daemon) < 64 * MB, (filler[:40], peak_bytes(daemon))

    # A log that's emptied under its writer, as by logrotate's copytruncate, goes on after a run of zeros.
    with open("lab/emptied.csv", "w") as soak:
        soak.seek(128 * MB)
        soak.write(line("cpu0", 90, 31) + line("cpu0", 90, 32))

    assert daemon.table_at("cpu0", 32) == (91, 1800)
    assert peak_bytes(daemon) < 64 * MB, peak_bytes(daemon)
