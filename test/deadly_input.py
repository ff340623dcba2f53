#!/usr/bin/env python3
"""Has the model's process die in the middle of a forecast, under a copy of the built program, $PROGRAM.

No input is known to kill the real model, and a forecast is over too soon to aim a signal at. Pausing
Python first doesn't help, since a call that it hadn't begun is simply made again. So the copy's
model aborts on one reading.
"""
import os
import shutil
from pathlib import Path

from lab import PROGRAM, land, line, log, running, set_up

DEADLY = 66.5
FAULT = f"""

healthy_forecast = Model.forecast
Model.forecast = lambda self, window: os.abort() if window[-1] == {DEADLY} else healthy_forecast(self, window)
"""


def copy_with_fault(program):
    copy = Path(shutil.copy(program, ".")).resolve()
    foreign = Path(shutil.copytree(f"{program}.foreign", f"{copy}.foreign", symlinks=True))
    [model] = foreign.rglob("ridge.py")
    model.write_text(model.read_text() + FAULT)
    shutil.rmtree(model.parent / "__pycache__")
    return copy


set_up()
with running(copy_with_fault(PROGRAM)) as daemon:
    land("1.csv", line("cpu0", 90, 1))
    assert daemon.table_at("cpu0", 1) == (91, 1800)
    throttled = Path("out/cpu0.json").read_text()

    # The weights can't come back from their file.
    os.remove("lab/weights-1.json")

    # cpu1 is next in the same round, and its forecast comes from the same weights. A forecast from
    # the deadly reading would have released cpu0.
    for minute in (2, 3, 4):
        land(f"{minute}.csv", line("cpu0", DEADLY, minute) + line("cpu1", 82 + minute, minute))
        assert daemon.table_at("cpu1", minute) == (83 + minute, 2400)
        assert Path("out/cpu0.json").read_text() == throttled

    # The core is tried again at its next reading, and wasn't before.
    land("5.csv", line("cpu0", 80, 5))
    assert daemon.table_at("cpu0", 5) == (81, 1800)
    assert log().count('"cpu0": keeping its table, since the model\'s process died') == 3, log()

    daemon.terminate()
    assert daemon.wait(30) == 0
