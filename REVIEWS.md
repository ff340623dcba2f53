# Reviews

## 2027-01-07, of e61ee67
Everything here was seen on the built program. Unless it says otherwise, the ladder is 1200, 1800, 2400 and 3000, the band width is 5, the limits are 75 and 85, and the weights forecast the latest reading.

### Bugs, worst first
**1. A change of ladder takes a core from its floor to below both its old floor and its new one.**
- Input: core `a` has a floor of 1800. It reads 97 and then 80, and is saved at 1800. Stop the daemon, and change that step to 1900. The floor has to be a step, so change it to 1900 too. Start the daemon.
- Right answer: `a` doesn't go below 1800, which is the loss that the ticket is there to prevent. README.md says that a core that's already below its floor "stays where it is", and NOTES.md that it's "neither raised nor slowed any further". If rules 1 and 3 leave it no step, the operator should hear of that before its test is void, as happens for a core that's below the whole ladder.
- What it did: it saved `a` at **1200** at once, with no new reading, and logged only `"a": 1200 MHz on the new ladder`. The core stayed there for readings of 80 and 86, and `--check` exited with 0 each time. Likewise, a core at a floor of 2400 with a forecast of 76 went to 1800 when that step and its floor became 2500.

**2. With a long window, reading the logs takes over a minute where seconds would do.**
- Input: one log with a day of readings from 200 cores, one a second and in order (17 million lines), and weights with 3,600 coefficients, which is an hour's window.
- Right answer: a few seconds, since there are just 200 forecasts to make. A check of the same log took 3.1 s with 1 coefficient, and 3.7 s with 60. README.md sets no limit on the window, and says that a check can run every minute.
- What it did: the check took **95 s** (14 s with 600 coefficients). A newly started daemon saved its first table after **78 s**, so no core was throttled until then.

**3. The daemon reports its own messages without end, if they go to a `*.csv` in the watched folder.** This is minor, since it takes an odd choice of name.
- Input: start it with `2> lab/daemon.csv`, where `lab` is the watched folder.
- Right answer: an idle daemon doesn't fill the disk.
- What it did: each report of a skipped line was read as another bad line. It wrote **10 MB in 4 s**, with no readings arriving, and went on until it was stopped.

### Known gaps, for the owner to decide
README.md or NOTES.md allows each of these, but each could cost a soak test or leave a core too hot.

Floors:
- **A new floor doesn't lift a core that's below it** (open question 1). A core at 1200 was given a floor of 1800. It stayed at 1200 for readings of 97 and 86, where the ticket says 1800. Nothing was logged, and a check exited with 0. Should a check have an alarm for a core below its floor? That would have shown bug 1 too.
- **A damaged table can raise a core between its limits** (open question 2). With its file then cut short, that core read 80 and went from 1200 to 1800. SPEC.md says that it's never raised there.
- **`maxed` goes away with the log.** A core at its floor of 1800 read 110, and was `maxed`. Once its log was renamed to `a.csv.1`, a check exited with 0, though the table was recent and had a forecast of 110.
- **A core can stay over its throttle limit at its floor with no alarm.** At a floor of 1800 and a reading of 89.99, a check exited with 0. That follows the ticket, but README.md says that a check reports a floor that "isn't enough to cool it".
- **A floor that's removed can stop counting before the next forecast.** With the logs gone, a core at its floor of 2400 had a saved forecast of 97. Removing the floor and changing the top step to 3100 sent it to 1200 at the start. NOTES.md says so, but the ticket and README.md say "from the core's next forecast".

A hot core at full speed, while a check exits with 0:
- **Readings above 125 °C are skipped.** A core read 70, 126 and 130. It stayed at 3000, and has no alarm for as long as the reading of 70 is recent.
- **A time up to 5 minutes ahead hides later heat.** A reading of 60 dated 4 minutes ahead was followed by 110 at the right time, which was ignored.

A hot core at full speed, which a check reports as `hot`:
- **A forecast above 125 °C is discarded.** With the coefficients -3 and 4, a core read 60, 60, 80, 100 and 120, and was never throttled.
- **A frozen Python is never replaced.** While it was stopped by a signal, readings of 97 to 99 changed nothing. Weights that landed meanwhile still weren't in use 35 s after it was resumed.
- **A log that's rewritten in place, and grows, can hide a reading.** A first line that changed from 60 to 97, over 4 KB from the end, was missed.

Others:
- A core at 1200 went to 3000 at a reading of 84 once its table was removed.
- A core that read 97 and then 84 in one log got 3000, since only the latest window gets a forecast.
- Of two readings with the same time, 97 and 60, removing the hotter one's log and restarting released the core.
- Killing the helper process that starts Python ended the daemon with 101.

### Also tried, with no bug found
- 8,640 tables, their bands and the checks beside them, against a separate model of the rules. It had random ladders, band widths and limits, readings at each edge, and floors that changed at each restart.
- Floors that are huge, negative, repeated, misspelled or not numbers. Odd times and temperatures, odd names of cores and logs, and other line endings and encodings.
- Links for logs, weights, tables and both folders, one folder inside the other, and pipes and folders in place of files.
- Weights that are touched, linked, renamed, written slowly, damaged or overflowing. Killing Python 24 times in a row, and signaling all of the daemon's processes at once.
- A log that's written every millisecond, 100,000 logs, 5,000 discarded forecasts, and a ladder of 3,201 steps.

Not tried: a failing disk, a power cut, or setting the daemon's own clock.

## 2027-01-07, second review, of 951ee87
This one looked where the first didn't. The code is the same, so the bugs above are still open, and the numbers go on from theirs. Everything was seen on the built program, with the same ladder, limits and weights unless it says otherwise.

### Bugs, worst first
**4. After a sensor's clock is put right, its wrong times can hide a hot core for far longer than 5 minutes, while a check exits with 0.**
- Input: core `a` has a floor of 1800, and reads 60 every 10 seconds. For the last 10 minutes its sensor's clock has been 15 minutes fast. Put that clock right and start the daemon, and from then on `a` reads 110 at the right times. Run a check after each reading. The log is kept in one of two ways:
  - It's a rolling log. Each reading lands as a new copy of the file, without its oldest line.
  - Readings are appended to it.
- Right answer: within 5 minutes `a` is at 1800, and a check reports it as `maxed`. README.md and NOTES.md both say that after a clock is put right, a core may follow the wrong times "for up to 5 minutes". NOTES.md does let a skipped line count when its log is read again, but gives no exception to that limit.
- What it did: with the rolling log, `a` stayed at **3000 MHz for 14 min 50 s** while it read 110, which is until the last wrong time had passed. With the appended log, the daemon throttled it after 5 minutes. With both, **all 89 checks** in those 14 min 50 s printed `alarms: 0 of 1 cores` and exited with 0.

**5. A reading that's written through a memory map can go unnoticed for as long as the log stays open.**
- Input: a logger sets the size of `x.csv` to 1 MB, maps it, and writes a reading of 60 for core `a`. Start the daemon. A second later, the logger writes a reading of 97, flushes the map, and keeps the file open.
- Right answer: `a` gets 1200. NOTES.md says that a change that the system doesn't report "is noticed within about 30 seconds", and the tests cover a log whose size is set before it's written.
- What it did: `a` was **still at 3000 after 5 minutes**, and nothing was logged. A check did see the 97, and reported `hot`. In another run, the reading was taken once the logger had closed the file.
- With a reading of 97 every second and no flushes, the first throttle took 3 minutes. That figure may depend on how soon the system writes pages back, which was set to 10 minutes. With a flush after each, it took 30 seconds.

**6. It exits with 2, and not 1, if Python can't be started.** This is minor, since the message is clear.
- Input: run a copy of the program without main.foreign beside it, or start it with `ulimit -n 12`.
- Right answer: 1, which README.md gives for "can't start". It keeps 2 for a bad option or policy, or a table that's below the ladder.
- What it did: it exited with **2**.

### Known gaps, for the owner to decide
README.md or NOTES.md allows each of these, or says nothing, but each could leave a core too hot.

A check exits with 0:
- **On a fine ladder, `maxed` can be out of reach.** With steps of 100 MHz from 1200 to 3000 and a floor of 1800, a core that read 125 got 2100 and had no alarm. No forecast in the sensor's range reaches that floor, and the policy is accepted without a word.
- **Weights with a date in the future shut out all retraining.** With the old file dated a year ahead, new weights that forecast 95 weren't used, and nothing was logged. The core stayed at 3000.
- **A window can span days.** With the coefficients -1 and 2, a core read 97 and was held at 1200. Its next reading, three days later, was 84. That gave a forecast of 71, and released it to 3000.
- **Emptying a log under its writer loses the next reading,** as with logrotate's `copytruncate` if the writer doesn't append. A reading of 110 came after the run of zeros, and was skipped as too long. The core stayed at 3000.

A check would show these:
- **Rounding can discard a forecast of just 125 °C.** With seven coefficients of 1/7, a new core that read 125 seven times got no table, since its forecast was a hair over the range. A check discarded the forecast from 30 of 1/30 too. That matters if a sensor sticks at the top of its range.
- **A line that's cut off can take the next reading with it.** A logger stopped after `node1-c`, and then appended a reading of 110 for `node1-cpu0`. That core stayed at 3000, and a new core `node1-cnode1-cpu0` got a table at 1200.
- **One disk error in listing the watched folder ends the daemon with 1,** if it comes as new weights land. README.md doesn't give that among the reasons.
- **The daemon stops throttling if its standard error is a pipe that nobody reads.** It stalled after 1,419 of 3,000 tables, and a core that then read 97 got none.

The watched folder also can't be under /dev/shm. The daemon and a check refuse it with 2, and README.md doesn't say so.

### Also tried, with no bug found
- A disk error at each of about 310 file operations in turn, in the daemon and in a check. No check passed the hot core, and each daemon that kept running brought its tables up to date without raising the held one.
- 726 kills of Python at random moments while readings arrived, and 99 kills of the daemon as it started or saved. No held core was raised, and no lock was left behind.
- 240,000 discarded forecasts, with no growth in memory, and 1,000 changes of weights, half of them followed by a kill of Python. Each change keeps its coefficients in memory, which was 16 KB for 2,001 of them.
- Replacing main.foreign under a running daemon and then killing Python, `nohup`, closed standard streams, and a full standard error.
- Every prefix of seven forms of time, the first and last times for `--at`, misspelled keys in the policy, and a policy from a pipe.
- Odd names of folders and weights, and a `json.py` in the current folder. Weights are refused, with a message, if their path isn't UTF-8 or their folder's name has a newline.
- 5,000 cores, whose tables took 3 to 4 s for each round of readings.

Not tried: a power cut, a disk error inside Python, a network file system, or setting the daemon's own clock.
