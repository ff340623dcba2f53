# Throttle forecaster
A daemon that caps each core's clock speed ahead of the heat. It watches a folder of sensor logs, asks a ridge regression model in Python for each core's temperature a few minutes ahead, and keeps a throttle table for each core. Applying the tables to the servers is up to you.

Build it with `stet build`, which needs Python 3.11 or later and a C compiler. Keep the folder main.foreign beside the program. This runs the example until you press Ctrl-C:

    tmp/main --watch example/lab --tables tmp/tables --policy example/policy.json

It logs each change of frequency to standard error:

    "weights-2027-01-06.json": using these weights
    "node1-cpu0": 2400 MHz for a forecast of 87.90 C
    "node1-cpu1": 3000 MHz for a forecast of 61.60 C

It exits with 0 at SIGINT, SIGTERM or SIGHUP, with 2 for a bad option or policy or a table that's below the ladder, and with 1 if it can't start or if the watched folder or the tables folder is moved, removed or replaced.

**Run it under something that restarts it.** It exits with 101 if Python dies just as it's handed new weights, or if the helper process that starts Python is killed. No table changes until it's started again.

## The files
**Sensor logs** are the files named `*.csv` in the watched folder. They can land whole or keep growing. Each line is `core,celsius,time`, with no quotes and an RFC 3339 time, as in `node1-cpu0,83,2027-01-06T12:02:00Z`. The sensor's range is -40 to 125 °C. Of two readings of a core with the same time, the hotter counts, so a log can't correct a reading downward.

**Weights** are the files named `weights*.json` in the same folder. The most recently modified one that loads is used, so drop a new one beside the old to retrain, and remove it to go back. The daemon needs one to start.

    {"intercept": 0.5, "coefficients": [-0.6, 0.2, 1.4]}

The forecast is the intercept plus each coefficient times one of the core's latest readings, oldest first. So the weights decide how long the window is, and how far ahead it looks. While a core has too few readings, the missing older ones count as equal to its oldest. That forecast is used like any other, except that if it would raise the core's frequency, the core keeps its table.

**The policy** has the ladder, the limits, and any cores that have limits of their own. It's read at the start.

    {
      "ladder_mhz": [1200, 1800, 2400, 3000],
      "band_width": 5,
      "limits": {"release": 75, "throttle": 85},
      "cores": {"node9-cpu0": {"release": 60, "throttle": 70.5}}
    }

| A core's forecast | Its frequency |
|-|-|
| Below the release limit | The top step |
| From there to just below the throttle limit | What it was before |
| From the throttle limit up | One step below the top, and another for each `band_width` degrees, but never more than it was before |

**A table** is saved as `CORE.json` in the tables folder, and is replaced atomically. `table.mhz` is the cap to apply now. Each band runs up to the next, and gives the step that a forecast in it would get. This is the example's node1-cpu0.json, on fewer lines:

    {
      "latest_reading": "2027-01-06T12:02:00.000Z",
      "table": {
        "forecast": 87.90,
        "mhz": 2400,
        "limits": {"release": 75.00, "throttle": 85.00},
        "bands": [
          {"from": -40.00, "mhz": 3000}, {"from": 75.00, "mhz": 2400}, {"from": 85.00, "mhz": 2400},
          {"from": 90.00, "mhz": 1800}, {"from": 95.00, "mhz": 1200}
        ]
      }
    }

**If a clock was wrong,** a time more than 5 minutes ahead of the daemon's clock never holds back newer readings, whether it's in a saved table or in a reading that was taken earlier. Such a table's frequency still counts as the previous one. A time that's less far ahead is believed, so after a clock is put right, a core may follow the wrong times for up to 5 minutes.

**After a change of ladder,** the daemon won't start if a core is saved below the slowest step. It names the core and changes no table, so put that step back or remove that table. Otherwise it moves each table that has any frequency off the ladder, even if its core has no readings. The core gets the fastest step that's above neither its saved frequency nor what the new policy allows for its saved forecast. The table gets the policy's limits, and keeps its forecast and its reading time. A cool core that this leaves below the top step has no faster band either, until a new forecast releases it. Other tables and damaged files are left alone, and a table that can't be read or saved is tried again later.

## What's proved
**The tables**
- Every frequency in a table that the daemon saves is a step of the ladder in the policy that it read.
- A hotter forecast never gets a higher step than a cooler one. That's so of the bands in any table, and of any two forecasts from full windows, for a core that starts from the same previous frequency.
- Unless a core's forecast is below its release limit and comes from a full window, it's never saved at a higher frequency than its file had. If that file is damaged, it counts as the slowest step. A file that can't be read isn't taken for a missing one.
- A forecast saves a core at just the step that the policy's rows above give. So it's never saved at full speed at or above its throttle limit, and always is below its release limit. No band from the release limit up is faster than that step. That each band has just the step that the next forecast would get is only tested.
- Moving a table never raises its core, gives it just the step described above, and keeps its forecast and its reading time. Only a table that's off the ladder is moved, and nothing is saved if one that was read at the start is below the ladder. That every table is found, and moved even if it takes another try, is only tested.
- A saved table reads back the same, as long as its file has the bytes that were written. It's never replaced by one whose latest reading is older, unless the file has been damaged or removed, or is dated more than 5 minutes ahead.

**The forecasts**
- Each reading that's parsed goes to the core that the parser named, and to no other. It's kept unless a hotter one has the same time, the core has a full window of later ones, or the clock goes back to more than 5 minutes before it. A reading that far ahead is in no window, and crowds out none that's read from then on. Finding a log's lines and parsing them are only tested, and so is that their order doesn't matter.
- Python is given the latest window of one core's readings, oldest first and padded with the oldest if there are too few, and the forecast goes to that core's table.
- Unless it's being moved to a new ladder, a table is only saved for a forecast that Python has just returned, and that passed the check below. Converting temperatures to and from Python's numbers is only tested, on every hundredth of a degree.
- Short of a disk error, a forecast that isn't discarded is saved unless it would raise the core from too few readings, or the file already has that very table, comes from later readings that are at most 5 minutes ahead, or holds the core below the whole ladder. That every new reading leads to such a forecast is only tested.

None of this says that a hot core gets a new table. Without one it keeps its frequency, and NOTES.md lists the ways that can happen.

**Checked as it runs:** each forecast from Python is a number in the sensor's range, or else it's discarded. Each release limit is below its throttle limit, or else the policy is refused.

**Only tested:**
- The Python model, choosing the weights, reading the policy's JSON, and naming each table's file.
- That the model comes back with the same weights if its process dies while it's idle, reading weights or making a forecast. The last is tried on a copy of the model that aborts on one reading.
- Noticing logs and weights, even when the system loses file events or sends none, and the exit codes.
- Surviving a kill, a failing disk or a power cut.
