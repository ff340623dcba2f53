# Throttle forecaster
A daemon that caps each core's clock speed ahead of the heat. It watches a folder of sensor logs, asks a ridge regression model in Python for each core's temperature a few minutes ahead, and keeps a throttle table for each core. Applying the tables to the servers is up to you.

Build it with `stet build`, which needs Python 3.11 or later and a C compiler. Keep the folder main.foreign beside the program. This runs the example until you press Ctrl-C:

    tmp/main --watch example/lab --tables tmp/tables --policy example/policy.json

It logs each change of frequency to standard error:

    "weights-2027-01-06.json": using these weights
    "node1-cpu0": 2400 MHz for a forecast of 87.90 C
    "node1-cpu1": 3000 MHz for a forecast of 61.60 C

It exits with 0 at SIGINT, SIGTERM or SIGHUP, and otherwise with:
- 2 for a bad option or policy, a core that a change of ladder has stranded, or a watched folder under /dev/shm. It's also 2 if Python can't be started, as when main.foreign is missing.
- 1 if it can't start for another reason, or if the watched folder or the tables folder is moved, removed or replaced. One disk error in listing the watched folder can end it with 1 too, as when new weights land.

**Run it under something that restarts it.** It exits with 101 if Python dies just as it's handed new weights, or if the helper process that starts Python is killed. No table changes until it's started again.

**Send its standard error somewhere safe.** If that's a pipe that nobody reads, the daemon stops throttling once the pipe is full. If it's a `*.csv` in the watched folder, the daemon reports its own messages as bad lines until the disk is full.

## Checking which cores aren't protected
Add `--check` to print a report and exit, whether or not a daemon is running. It changes nothing and takes no lock, so monitoring can run it every minute. Once the daemon has run on the example:

    $ tmp/main --watch example/lab --tables tmp/tables --policy example/policy.json --check --at 2027-01-06T12:03:00Z
    node9-cpu0 silent reading=- forecast=- mhz=-
    alarms: 1 of 3 cores

These options are refused without `--check`:
- `--within MINUTES` is from 1 to 1440, and 10 by default. A time is **recent** from that long before the clock to 5 minutes after it, both included.
- `--only PREFIX` covers only the cores whose names begin with it.
- `--at TIME`, in RFC 3339, stands for the clock.

It covers each core that has a reading, a table, a floor or limits of its own, so a name that's misspelled in the policy shows up as `silent`. It reads logs, chooses weights and forecasts as a newly started daemon would, and uses the policy's limits and floors. A core whose table is missing, damaged or unreadable counts as at full speed, and a missing tables folder is an empty one. A core whose table comes from later readings than the logs have counts as having no readings, unless that table is dated more than 5 minutes ahead.

A core gets each alarm that applies, however old its readings are:

| Alarm | When |
|-|-|
| `hot` | Its latest reading is at or above its throttle limit, and it's at the top step or above. Or, at any step, that reading is 10 °C or more above the limit, and the core isn't `maxed` |
| `maxed` | It's at the slowest step or below, and its latest reading, as a forecast, would send a full-speed core to that step. If it has a floor, that stands for the slowest step |
| `behind` | Its forecast is at or above its throttle limit, and it's faster than that forecast allows. Every forecast allows a core its floor |
| `no-forecast` | It has a reading, but its forecast is discarded or no weights are usable |
| `stale` | It has a recent reading, but no table with a recent time |
| `silent` | It has neither a recent reading nor such a table |
| `bad-table` | Its table is damaged, unreadable, dated more than 5 minutes ahead, or has any frequency off the ladder |
| `bad-clock` | Its latest reading or its table is dated more than 1 minute ahead, and at most 5 |
| `below-floor` | It has a floor, and is saved below it |

Alarms are listed in that order, and lines go by their first alarm and then by the name's bytes. `reading` is the latest one, `forecast` is the check's own, `mhz` is the saved frequency, and `-` means there's none.

| Exit code | When |
|-|-|
| 0 | No core has an alarm. Skipped lines don't count |
| 3 | Some core has an alarm |
| 2 | An option or the policy is bad, the watched folder is under /dev/shm, or Python can't be started |
| 1, with no report | A folder can't be listed, the two folders are the same, or it covers no core |
| 1, with a report | A log can't be read. It's named on standard error, and the report comes from the rest |

Treat any other ending as a failed check too, such as a signal, or 101 if Python dies just as it's handed the weights.

## The files
**Sensor logs** are the files named `*.csv` in the watched folder. They can land whole, keep growing, or be filled in after their size is set, as through a memory map, in which case a reading can take about 30 seconds to count. Each line is `core,celsius,time`, with no quotes and an RFC 3339 time, as in `node1-cpu0,83,2027-01-06T12:02:00Z`. The sensor's range is -40 to 125 °C. Of two readings of a core with the same time, the hotter counts, so a log can't correct a reading downward.

**Weights** are the files named `weights*.json` in the same folder. The most recently modified one that loads is used, so drop a new one beside the old to retrain, and remove it to go back. A file that's dated in the future shuts out all retraining until then, with no message. The daemon needs one to start.

    {"intercept": 0.5, "coefficients": [-0.6, 0.2, 1.4]}

The forecast is the intercept plus each coefficient times one of the core's latest readings, oldest first. So the weights decide how long the window is, and how far ahead it looks. A long window costs little time, as long as each core's lines are roughly in order. While a core has too few readings, the missing older ones count as equal to its oldest. That forecast is used like any other, except that if it would raise the core's frequency, the core keeps its table.

**The policy** has the ladder, the limits, and any cores that have floors or limits of their own. It's read at the start.

    {
      "ladder_mhz": [1200, 1800, 2400, 3000],
      "band_width": 5,
      "limits": {"release": 75, "throttle": 85},
      "cores": {"node9-cpu0": {"release": 60, "throttle": 70.5}},
      "floors": {"node4-cpu0": 1800}
    }

| A core's forecast | Its frequency |
|-|-|
| Below the release limit | The top step |
| From there to just below the throttle limit | What it was before |
| From the throttle limit up | One step below the top, and another for each `band_width` degrees as far as its floor, but never more than it was before |

**A floor** is the lowest frequency that a core is throttled to, in MHz, for a soak test that's void below a set speed. `floors` is optional, and a core can have one with or without limits of its own. A floor is any step of the ladder but the top one. For any other number the policy is refused with exit code 2, and standard error names the core.
- Where a core would get a step below its floor, it gets its floor. That goes for its frequency and for each band, and the bands begin where they would without one.
- A check reports a core at its floor as `maxed` once its reading would send a full-speed core there. Until then it can be over its throttle limit with no alarm, by less than 10 °C: with the policy above, node4-cpu0 passes at 89.99.
- On a fine ladder or with wide bands, no forecast in the sensor's range may reach a core's floor or the slowest step. Such a policy is accepted, and that core is never `maxed`, but it's `hot` from 10 °C above its throttle limit.
- A floor that's added, changed or removed counts from the core's next forecast after a restart, or sooner if its table is moved to a new ladder. So removing a floor along with a change of ladder can slow its core at the start.
- **A floor doesn't lift a core that's already below it.** That core stays where it is until its forecast is below its release limit, and a check reports it as `below-floor`. So run one before you start a soak test.
- A core whose table is damaged counts as being at its floor. So one that was below its floor can be raised to it, even between its limits.

**A table** is saved as `CORE.json` in the tables folder, and is replaced atomically. `table.mhz` is the cap to apply now. Each band runs up to the next, and gives the step that a forecast in it would get. This is the example's node1-cpu0.json, on fewer lines:

    {
      "latest_reading": "2027-01-06T12:02:00.000Z",
      "table": {
        "forecast": 87.90,
        "mhz": 2400,
        "limits": {"release": 75.00, "throttle": 85.00},
        "bands": [
          {"from": -40.00, "mhz": 3000}, {"from": 75.00, "mhz": 2400}, {"from": 85.00, "mhz": 2400},
          {"from": 90.00, "mhz": 1800}, {"from": 95.00, "mhz": 1200}
        ]
      }
    }

**If a clock was wrong,** a time more than 5 minutes ahead of the daemon's clock never holds back newer readings, whether it's in a saved table or in a reading that was taken earlier. Such a table's frequency still counts as the previous one. But a time that's less far ahead is believed, and hides any heat until it has passed.

A line that was skipped for being too far ahead is believed too, if it's read again within 5 minutes of its time. A check reads every line again, and so does the daemon when it restarts, when new weights need a longer window, and when a log is replaced or rewritten. **So after a clock is put right, a core may follow the wrong times until the last of them has passed,** which is 15 minutes for a clock that was 15 minutes fast. Even then, their readings count for as long as they're in its window. A check reports `bad-clock` while a wrong time is 1 to 5 minutes ahead, so it can still pass a hot core in the last minute before one.

**If a check reports `bad-clock`,** don't trust that core's reading, forecast or table, and look at its temperature yourself. Then:
1. Put the clock right. It may be the sensor's, or the one where the check runs.
2. Remove the lines with wrong times from the logs, including those that are over 5 minutes ahead.
3. Within 5 minutes the daemon follows the core's new readings again. If that's too long, stop the daemon, remove the core's table and start it again. The core then counts as new, so it gets full speed unless its forecast is at or above its throttle limit.

**After a change of ladder,** the daemon won't start if a core is **stranded**: it's saved below the slowest step, or below its floor at a frequency that isn't on the ladder. It names the core and changes no table, so put that step back or remove that table. Otherwise it moves each table that has any frequency off the ladder, even if its core has no readings. The core gets the fastest step that's above neither its saved frequency nor what the new policy allows for its saved forecast, which is at least its floor. The table gets the policy's limits, and keeps its forecast and its reading time. A cool core that this leaves below the top step has no faster band either, until a new forecast releases it. Other tables and damaged files are left alone, and a table that can't be read or saved is tried again later.

## What's proved
These proofs are about the tables that get saved. None says that a hot core gets a new one. Without one it keeps its frequency, and NOTES.md lists the ways that can happen.

**The tables**
- Every frequency in a table that the daemon saves is a step of the ladder in the policy that it read.
- A hotter forecast never gets a higher step than a cooler one. That's so of the bands in any table, and of any two forecasts from full windows, for a core that starts from the same previous frequency.
- A core is only saved at a higher frequency than its file had if a forecast from a full window is below its release limit. The exception is a damaged file, which counts as the core's floor, or the slowest step if it has none. A file that can't be read isn't taken for a missing one.
- A forecast saves a core at just the step that the policy's rows above give. So a core is never saved at full speed at or above its throttle limit, and is always saved at full speed below its release limit.
- No band from the release limit up is faster than the core's own step. That each band has just the step that the next forecast would get is only tested.
- A move to a new ladder never raises a core. It gets the fastest step that's above neither its saved frequency nor what its saved forecast allows, and keeps that forecast and its reading time.
- Only a table that's off the ladder is moved, and nothing is saved if a table that was read at the start is a stranded core's. That every table is found, and moved even if it takes another try, is only tested.
- A saved table reads back the same, as long as its file has the bytes that were written. It's never replaced by one whose latest reading is older, unless the file has been damaged or removed, or is dated more than 5 minutes ahead.

**Floors**
- A core that's at or above its floor is never saved below it, and nor is any of its bands, whether by a forecast or by a move to a new ladder.
- A core that's saved below its floor is never saved at a lower frequency than its file had, or with a band that's slower than that, by a forecast or by a move. A table from before its floor keeps its bands until then.
- The floors that are used are just the ones that were read from the policy's JSON.
- A core with no floor gets the step that it would if no core had one. That its whole table and its alarms are the same too, and that a floor moves no band's beginning, is only tested.

**The forecasts**
- Each reading that's parsed goes to the core that the parser named, and to no other. It's kept unless a hotter one has the same time, the core has a full window of later ones, or the clock goes back to more than 5 minutes before it.
- A reading that's more than 5 minutes ahead of the clock is in no window, and crowds out no new reading.
- Python is given the latest window of one core's readings, oldest first and padded with the oldest if there are too few. The forecast goes to that core's table.
- Apart from a move to a new ladder, a table is only saved for a forecast that Python has just returned, and that's a number in the sensor's range.
- A forecast that isn't discarded is saved, unless:
  - it would raise the core from too few readings
  - the file already has that very table
  - the file comes from later readings that are at most 5 minutes ahead
  - the core is stranded, and the forecast doesn't release it
  - the file can't be read or saved

**A check**
- It only exits with 0 if every log that it tried was read without an error, and it found no alarm for any core that it covers. It covers just the cores with the prefix for which it found a reading, a table, a floor or limits.
- Each core is judged by the table that was found for it and by the latest of its readings that were parsed, unless that table comes from later ones.
- A core with no alarm has a table that's recent and on the ladder, and is saved at or above its floor. If it has a reading, then it also has a forecast for which the daemon wouldn't slow it, and it's at full speed only if both are below its throttle limit.
- A core whose latest reading is 10 °C or more above its throttle limit is `hot` or `maxed`, whatever its step and its forecast.
- A core with no alarm has neither a table nor a latest reading that's dated more than 1 minute ahead. Readings that were skipped don't count.
- A core has no alarm if its table is recent and on the ladder, it isn't below its floor, its reading and its forecast are both below its throttle limit, and neither its reading nor its table is dated more than 1 minute ahead.
- A core that has a floor, and is saved at or below it, is `maxed` just when its latest reading would send a full-speed core to that floor.
- For each forecast, the model is given one core's latest window of the readings that were parsed.
- The check's own code only reads files, and it never takes the daemon's lock.

**Exit code 0 doesn't prove that each core is cool.** A check can't go by a reading that was skipped, such as one above 125 °C, or whose log is gone. So a core can be hot and pass, for as long as its table is recent. `hot` and `maxed` go away with its log, whatever forecast its table has. A wrong time can also hide its heat, as "If a clock was wrong" says.

**Checked as it runs:** a forecast from Python is discarded unless it's a number in the sensor's range. The policy is refused unless each release limit is below its throttle limit, and each floor is a step of the ladder other than the top one.

**Only tested:**
- The Python model, choosing the weights, reading the policy's JSON, and naming each table's file.
- Finding a log's lines and parsing them, that their order doesn't matter, and that every new reading leads to a forecast.
- Converting temperatures to and from Python's numbers, which is tried on every hundredth of a degree.
- In a check: reading its options, finding the logs and the tables, and pairing each core with its forecast. So are the report's text, just which alarms a core gets apart from the cases above, and that a new daemon makes the same forecasts.
- That the model comes back with the same weights if its process dies while it's idle, reading weights or making a forecast. The last is tried on a copy of the model that aborts on one reading.
- Noticing logs and weights, even when the system loses file events or sends none, as for a write through a memory map, and the exit codes.
- How long wrong times can hide heat, and that a window of 3,600 readings takes at most twice as long as one of 60.
- That a check still reports an alarm if a reading lands, or a log is renamed or rotated, while it runs. It looks at the logs twice, so it could miss a log that's renamed during both looks.
- Surviving a kill, a failing disk or a power cut.
