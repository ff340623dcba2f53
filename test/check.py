#!/usr/bin/env python3
"""Runs checks with the built program, $PROGRAM, on real files, signals and a real daemon."""
import os
import signal
import subprocess
from pathlib import Path

from lab import check_command, land, line, run_check, running, set_up

NOW = "00:05:00"


def snapshot():
    paths = [*Path().glob("lab/**/*"), *Path().glob("out/**/*"), *Path().glob("lab"), *Path().glob("out")]
    return {path: (path.lstat().st_ino, path.lstat().st_ctime_ns) for path in paths}


def expect_check(exit_code, *lines):
    before = snapshot()
    result = run_check(NOW)
    assert (result.returncode, result.stdout.splitlines()) == (exit_code, list(lines)), result
    assert snapshot() == before
    return result.stderr


set_up()
with running() as daemon:
    land("1.csv", line("cpu0", 90, 1))
    daemon.table_at("cpu0", 1)
    expect_check(0, "alarms: 0 of 1 cores")
    with open("/dev/full", "w") as full:
        assert subprocess.run(check_command(NOW), stdout=full, stderr=subprocess.DEVNULL).returncode == 1

# Nothing waits on a named pipe, and one in a table's place is an unreadable table.
for name in ["lab/pipe.csv", "lab/weights-pipe.json", "out/cpu1.json"]:
    os.mkfifo(name)
os.symlink("nothing", "lab/dangling.csv")
os.symlink("nothing", "out/cpu2.json")
expect_check(3, "cpu1 silent,bad-table reading=- forecast=- mhz=-", "alarms: 1 of 2 cores")

os.remove("out/cpu1.json")
os.symlink("loop.csv", "lab/loop.csv")
assert "loop.csv" in expect_check(1, "alarms: 0 of 1 cores")

os.rename("out", "old")
expect_check(1, "cpu0 hot,behind,stale reading=90.00 forecast=91.00 mhz=-", "alarms: 1 of 1 cores")
os.rename("old", "out")

# These checks are held up by a report that's too long for its pipe, which grows to 1 MB. A daemon
# starts and works meanwhile, and a signal doesn't make them exit with 0.
os.remove("lab/loop.csv")
land("many.csv", "".join(line(f"{core:0200}", 50, 1) for core in range(10_000)))
causes = [signal.SIGTERM, signal.SIGINT, signal.SIGHUP]
checks = [
    subprocess.Popen(check_command(NOW), stdout=subprocess.PIPE, preexec_fn=lambda: signal.signal(cause, signal.SIG_DFL))
    for cause in causes
]
try:
    for check in checks:
        assert check.stdout.read(1) == b"0"
    os.remove("lab/many.csv")
    with running() as daemon:
        land("2.csv", line("cpu0", 95, 2))
        assert daemon.table_at("cpu0", 2) == (96, 1200)

    for check, cause in zip(checks, causes):
        check.send_signal(cause)
        assert check.wait(30) == -cause, (cause, check.returncode)
finally:
    for check in checks:
        check.kill()
