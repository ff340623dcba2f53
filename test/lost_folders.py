#!/usr/bin/env python3
"""Takes each folder away from the built program, $PROGRAM, in each way, and expects it to stop and say so."""
import contextlib
import itertools
import os
import shutil
import signal
import tempfile
from pathlib import Path

from lab import land, line, log, running, set_up


def move(name):
    os.rename(f"{name}-site/run", f"{name}-site/old")


def remove(name):
    shutil.rmtree(f"{name}-site/run")


def move_parent(name):
    os.rename(f"{name}-site", "old")


def repoint(name):
    os.remove(name)
    os.symlink(f"{name}-site/next", name)


FOLDERS = [("lab", "watched"), ("out", "tables")]

for (name, role), lose, is_replaced in itertools.product(FOLDERS, [move, remove, move_parent, repoint], [True, False]):
    with tempfile.TemporaryDirectory(dir=os.getcwd()) as place, contextlib.chdir(place):
        os.makedirs(f"{name}-site/run")
        os.symlink(f"{name}-site/run", name)
        set_up()
        with running() as daemon:
            land("1.csv", line("cpu0", 90, 1))
            daemon.wait_for("the table", lambda: "1800 MHz" in log())

            # It's paused so that it can't find a folder half removed, and report that instead.
            daemon.send_signal(signal.SIGSTOP)
            os.waitpid(daemon.pid, os.WUNTRACED)
            lose(name)
            if is_replaced:
                Path(name).resolve().mkdir(parents=True)
                land("2.csv", line("cpu0", 80, 2))

            daemon.send_signal(signal.SIGCONT)
            case = (name, lose.__name__, is_replaced)
            assert daemon.wait(10) == 1, case
            assert log().endswith(f"the {role} folder was moved or removed\n"), (case, log())
            assert "3000 MHz" not in log(), (case, log())
