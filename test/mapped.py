#!/usr/bin/env python3
"""Writes readings through memory maps under the built program, $PROGRAM. The system reports no such write."""
import mmap
import time

from lab import line, running, set_up

set_up()
maps = {}
for core in ["flushed", "unflushed"]:
    with open(f"lab/{core}.csv", "w+b") as log:
        log.truncate(1 << 20)
        maps[core] = mmap.mmap(log.fileno(), 0)
    maps[core].write(line(core, 60, 1).encode())

with running() as daemon:
    for core in maps:
        assert daemon.table_at(core, 1) == (61, 3000)

    written = time.monotonic()
    for core in maps:
        maps[core].write(line(core, 97, 2).encode())
    maps["flushed"].flush()

    for core in maps:
        assert daemon.table_at(core, 2, seconds=written + 40 - time.monotonic()) == (98, 1200)
