# Throttle forecaster
This program is for a lab that runs long soak tests on servers, and wants to cap each core's clock speed before the core gets too hot.

It runs as a daemon, and watches a folder where **sensor logs** land. A log is a CSV file with one temperature reading on each line. For each core, the daemon asks a small regression model in Python for a **forecast** of the temperature a few minutes ahead. It then saves that core's **throttle table**, a JSON file that says how fast the core may run. Applying the tables to the servers is up to you.

Your **policy** gives the **ladder**, which is the list of frequencies to choose from, and two temperatures. A core is slowed when its forecast reaches the **throttle limit**, and gets full speed again when its forecast falls below the lower **release limit**. A core can also have a **floor**, which is the lowest frequency that it's slowed to.

## Try it
You need Stet, Python 3.11 or later and a C compiler. From this folder, build the program and start it on the example:

    stet build
    tmp/main --watch example/lab --tables tmp/tables --policy example/policy.json

The folder example/lab has the model's weights and a log of two cores. The daemon reads them, and prints each change of frequency to standard error:

    "weights-2027-01-06.json": using these weights
    "node1-cpu0": 2400 MHz for a forecast of 87.90 C
    "node1-cpu1": 3000 MHz for a forecast of 61.60 C

The core node1-cpu0 has only reached 83 °C, but it's heading past its throttle limit of 85, so it's slowed from 3000 MHz to 2400. Its table is now in tmp/tables/node1-cpu0.json. The daemon goes on watching for new readings until you press Ctrl-C.

To find out which cores aren't protected, run a **check**. It prints a report and exits, whether or not a daemon is running. The example's readings are old, so `--at` stands in for the clock:

    tmp/main --watch example/lab --tables tmp/tables --policy example/policy.json --check --at 2027-01-06T12:03:00Z

It raises one alarm, because the policy names a third core that has sent no readings:

    node9-cpu0 silent reading=- forecast=- mhz=-
    alarms: 1 of 3 cores

## What is proved and what is only tested
`stet prove` proves the rules below for every input. They are about the tables that get saved, and none says that a hot core gets a new one. Without one it keeps its frequency, and [Limits](#limits) and NOTES.md give the ways that can happen.

**These rules about tables are proved.**
- Every frequency that the daemon saves is a step of the policy's ladder.
- A hotter forecast never gets a higher step than a cooler one. That holds for the bands in any table, and for any two forecasts from full windows of readings, given the same previous frequency.
- A core is only saved at a higher frequency than before if a forecast from a full window is below its release limit. The exception is a core whose table is damaged, which counts as being at its floor, or on the slowest step if it has none. A table that can't be read isn't taken for a missing one.
- A forecast saves a core at just the step that [the policy](#the-policy) gives. So it never gets full speed at or above its throttle limit, and always does below its release limit. No band from the release limit up is faster than that step.
- A core that's at or above its floor is never saved below it, and one that's already below it is never slowed further. That goes for the bands too, though a table from before its floor keeps its bands until it's replaced. The floors are just those that were read from the policy's JSON. A core with no floor gets the step that it would if no core had one.
- A table is only moved to a new ladder if it's off that ladder, and then it gets [just the step that it should](#changing-the-ladder), which is never a faster one. Nothing is saved if a table that was read at the start is a stranded core's.
- A saved table reads back the same if its file is intact. It's never replaced by one from older readings, unless it has been damaged or removed, or is dated more than 5 minutes ahead.

**These rules about forecasts are proved.**
- Each reading that's parsed goes to the core that the parser named, and to no other. It's kept unless a hotter one has the same time, the core has a full window of later ones, or the clock goes back to more than 5 minutes before it. A reading that's so far ahead is in no window, and crowds out no new one.
- The model is given one core's latest window, both in the daemon and in a check. The daemon's forecast goes to that core's table.
- Apart from a move to a new ladder, a table is only saved for a forecast that Python has just returned, and that's a number in the sensor's range.
- Every such forecast is saved, unless it would raise the core from too few readings, or leaves a stranded core unreleased. The only other exceptions are a file that can't be read or saved, already has that table, or comes from later readings that are at most 5 minutes ahead.

**These rules about a check are proved.**
- It only exits with 0 if it read every log that it tried, and found no alarm. It covers just the cores with the given prefix for which it found a reading, a table, a floor or limits.
- It judges each core by the table that it found and the latest reading that it parsed, unless that table comes from later ones.
- A core with no alarm has a recent table on the ladder, and isn't below its floor. Neither its table nor the latest reading that wasn't skipped is more than 1 minute ahead. If it has a reading, it has a forecast for which the daemon wouldn't slow it, and it's at full speed only if both are below its throttle limit.
- A core whose latest reading is 10 °C or more above its throttle limit is always `hot` or `maxed`. One that has a floor, and is at or below it, is `maxed` just when that reading would send a full-speed core there.
- A core has no alarm if its reading and its forecast are below its throttle limit, its table is recent and on the ladder, it isn't below its floor, and neither of its times is more than 1 minute ahead.
- A check's own code only reads files, and never takes the daemon's lock.

**Some rules are checked as the program runs.** A forecast from Python is discarded unless it's a number in the sensor's range. The policy is refused unless each release limit is below its throttle limit, and each floor is a step other than the top one.

**These things are only tested,** by `stet test --scripts`.
- Tests cover the Python model, the conversion of temperatures for it, the choice of weights, and the model's return with the same weights after a crash. A crash during a forecast is tried on a copy of the model that aborts on one reading.
- They cover reading the options and the policy's JSON, noticing logs and weights even when the system sends no file events, and finding and parsing a log's lines. They also show that the lines' order doesn't matter, and that every new reading leads to a forecast.
- They cover naming each table's file, finding and moving every table after a change of ladder, and each band's exact step. They also show that a floor moves no band's beginning, and leaves other cores' tables and alarms alone.
- In a check, they cover finding the logs and tables, pairing each core with the forecast that a new daemon would make, the rest of the alarms' rules, and the report's text. They also try readings that land, and logs that are renamed or rotated, while it runs.
- They cover the exit codes, how long wrong times can hide heat, and surviving a kill, a failing disk or a power cut. They also show that a window of 3,600 readings takes at most twice as long as one of 60.

## Reference
### Sensor logs
The logs are the files named `*.csv` in the watched folder. They can land whole, keep growing, or be filled in after their size is set, as through a memory map. Each line is `core,celsius,time`, with no quotes and an RFC 3339 time:

    node1-cpu0,83,2027-01-06T12:02:00Z

The sensor's range is -40 to 125 °C. A line is skipped and reported if it's malformed, over 4 KB long, outside that range, or more than 5 minutes ahead of the clock. Of two readings of a core with the same time, the hotter counts, so a log can't correct a reading downward.

### Weights
The weights are the files named `weights*.json` in the same folder, and the daemon needs one to start. It uses the most recently modified one that loads, so drop a new one beside the old to retrain, and remove it to go back.

    {"intercept": 0.5, "coefficients": [-0.6, 0.2, 1.4]}

A core's **window** is its latest readings, one for each coefficient, oldest first. The forecast is the intercept plus each coefficient times its reading, so the weights also decide how far ahead it looks. While a core has too few readings, the missing older ones count as equal to its oldest, and if that forecast would raise its frequency, it keeps its table.

### The policy
The policy is read at the start. `cores` gives cores limits of their own, `floors` gives them floors, and both are optional.

    {
      "ladder_mhz": [1200, 1800, 2400, 3000],
      "band_width": 5,
      "limits": {"release": 75, "throttle": 85},
      "cores": {"node9-cpu0": {"release": 60, "throttle": 70.5}},
      "floors": {"node4-cpu0": 1800}
    }

| A core's forecast | Its frequency |
|-|-|
| Below the release limit | The top step |
| From there to just below the throttle limit | What it was before, or the top step if it has no table |
| From the throttle limit up | One step below the top, and another for each `band_width` degrees as far as its floor, but never more than it was before |

A floor is for a soak test that's void below a set speed, and can be any step but the top one. **A floor doesn't lift a core that's already below it.** That core stays where it is until its forecast is below its release limit, so run a check before you start a soak test.

### Tables
A core's table is saved as `CORE.json` in the tables folder, and is replaced atomically. `table.mhz` is the cap to apply now. Each **band** runs up to the next, and gives the step that a forecast in it would get. This is the example's node1-cpu0.json, on fewer lines:

    {
      "latest_reading": "2027-01-06T12:02:00.000Z",
      "table": {
        "forecast": 87.90,
        "mhz": 2400,
        "limits": {"release": 75.00, "throttle": 85.00},
        "bands": [
          {"from": -40.00, "mhz": 3000}, {"from": 75.00, "mhz": 2400}, {"from": 85.00, "mhz": 2400},
          {"from": 90.00, "mhz": 1800}, {"from": 95.00, "mhz": 1200}
        ]
      }
    }

### Changing the ladder
When the daemon starts, it moves each table that has any frequency off the ladder, even if its core has no readings. The core gets the fastest step that's above neither its saved frequency nor what the new policy allows for its saved forecast. The table keeps that forecast and its reading time.

A core is **stranded** if it's saved below the slowest step, or below its floor at a frequency that isn't on the ladder. The daemon then names it, changes no table and refuses to start, so put that step back or remove that table.

### Running the daemon
Keep the folder main.foreign beside the program. Run it under something that restarts it, since no table changes while it's down. Send its standard error somewhere safe, since it stops throttling if that's a full pipe that nobody reads.

| Exit code | When |
|-|-|
| 0 | It got SIGINT, SIGTERM or SIGHUP |
| 2 | An option or the policy is bad, a core is stranded, or Python can't be started, as when main.foreign is missing |
| 1 | It can't start for another reason, or either folder is moved, removed or replaced |
| 101 | Python died just as it was handed new weights, or the helper process that starts Python was killed |

### Running a check
A check changes nothing, so monitoring can run it every minute. It reads logs, chooses weights and forecasts as a newly started daemon would. These options are refused without `--check`:
- `--within MINUTES` is from 1 to 1440, and 10 by default. A time is **recent** from that long before the clock to 5 minutes after it, both included.
- `--only PREFIX` covers only the cores whose names begin with it.
- `--at TIME`, in RFC 3339, stands for the clock.

A core whose table is missing, damaged or unreadable counts as at full speed. A core gets each alarm that applies, however old its readings are:

| Alarm | When |
|-|-|
| `hot` | Its latest reading is at or above its throttle limit, and it's at the top step or above. Or, at any step, that reading is 10 °C or more above the limit, and the core isn't `maxed` |
| `maxed` | It's at the slowest step or below, and its latest reading, as a forecast, would send a full-speed core to that step. If it has a floor, that stands for the slowest step |
| `behind` | Its forecast is at or above its throttle limit, and it's faster than that forecast allows. Every forecast allows a core its floor |
| `no-forecast` | It has a reading, but its forecast is discarded or no weights are usable |
| `stale` | It has a recent reading, but no table with a recent time |
| `silent` | It has neither a recent reading nor such a table, as when its name is misspelled in the policy |
| `bad-table` | Its table is damaged, unreadable, dated more than 5 minutes ahead, or has any frequency off the ladder |
| `bad-clock` | Its latest reading or its table is dated more than 1 minute ahead, and at most 5 |
| `below-floor` | It has a floor, and is saved below it |

Alarms are listed in that order, and lines go by their first alarm and then by the name's bytes. `reading` is the latest one, `forecast` is the check's own, `mhz` is the saved frequency, and `-` means there's none.

| Exit code | When |
|-|-|
| 0 | No core has an alarm. Skipped lines don't count |
| 3 | Some core has an alarm |
| 2 | An option or the policy is bad, or Python can't be started |
| 1, with no report | A folder can't be listed, the two folders are the same, it covers no core, or the report can't be written |
| 1, with a report | A log can't be read. It's named on standard error, and the report comes from the rest |

Treat any other ending as a failed check too, such as a signal, or 101 if Python dies just as it's handed the weights.

## Limits
These are the limits that you're most likely to meet. NOTES.md has the rarer ones.

**A hot core can keep its table.** A forecast above 125 °C is discarded and logged, even if the core is at full speed. A core whose readings stop keeps its table too.

**A check that passes doesn't prove that each core is cool.** It can't go by a reading that was skipped, such as one above 125 °C, or whose log is gone, and `hot` and `maxed` go away with the log. So a core can be hot and pass for as long as its table is recent, whatever forecast that table has. A core can also be over its throttle limit at its floor, by less than 10 °C. With the policy above, node4-cpu0 passes at 89.99.

**A wrong clock can hide heat.** A time more than 5 minutes ahead never holds back newer readings, but one that's less far ahead is believed, and hides any heat until it has passed. A line that was skipped is believed too, if it's read again within 5 minutes of its time. A check reads every line again, and so does the daemon when it restarts, when new weights need a longer window, and when a log is replaced or rewritten.

So after a clock is put right, a core may follow the wrong times until the last of them has passed, which is 15 minutes for a clock that was 15 minutes fast. Even then, their readings count for as long as they're in its window. A check reports `bad-clock` while a wrong time is 1 to 5 minutes ahead, so it can still pass a hot core in the last minute before one.

**If a check reports `bad-clock`,** don't trust that core's reading, forecast or table, and look at its temperature yourself. Then:
1. Put the clock right. It may be the sensor's, or the one where the check runs.
2. Remove the lines with wrong times from the logs, including those that are over 5 minutes ahead.
3. Within 5 minutes the daemon follows the core's new readings again. If that's too long, stop the daemon, remove the core's table and start it again. The core then counts as new, so it gets full speed unless its forecast is at or above its throttle limit.

## Finding your way in the code
src/main.stet reads the options, and runs src/daemon.stet or src/check.stet. Each module begins by saying what it's for, and has its own tests beside it. The tests in src/scenes/ run the whole program on a simulated machine, and the scripts in test/ run the built one.
