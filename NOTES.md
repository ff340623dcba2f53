# Notes

## Open questions
None.

## Rules that must always hold
1. Every frequency in a table is a step of the ladder. Once the daemon has started, that's so of every table that it could read and save.
2. A hotter forecast never gets a higher step than a cooler one.
3. While a core's forecast is between its release limit and its throttle limit, its frequency is never raised above the previous table's, even if the daemon has restarted.
4. A forecast that isn't a number, or is outside the sensor's range, is discarded, and the core keeps its previous table.
5. The release limit is always below the throttle limit.
6. A core whose forecast is in range, and at or above its throttle limit, never gets full speed.
7. When the model's process dies, it comes back with the same weights, and the daemon keeps going. The two exceptions are under exit code 101 in README.md.
8. A forecast from too few readings never raises a core's frequency, and neither does moving a table to a new ladder.
9. The order in which logs are read never changes which readings count.
10. A check never exits with 0 if a log couldn't be read, or a core that it covers has an alarm. A core always has one if it's saved below its floor, or its latest reading is 10 °C or more above its throttle limit. A core whose table comes from later readings than the logs have counts as having no reading, unless that table is dated more than 5 minutes ahead.
11. A check creates and changes nothing in either folder, and never keeps a daemon from starting or working.
12. Each forecast that a check makes is the one that a newly started daemon would make from the same files.
13. Neither a forecast nor a move to a new ladder takes a core below its floor. A core that's already below it, as when the floor is new, is neither slowed nor lifted until its forecast is below its release limit.
14. A floor changes no other core's tables or alarms.
15. A floor is a step of the ladder, and never the top one.
16. A core whose table is damaged counts as being at its floor, or on the slowest step if it has none. That comes before rules 3 and 13, so a core that was below its floor when its file was damaged is lifted to it.

## Other rules
### Logs
- A core's name has at most 200 letters, digits, `-`, `_` and `.`, and doesn't begin with a dot.
- Subfolders are ignored, and so is a `*.csv` that begins with a dot, or is a folder, a named pipe or a link to nothing. Lines that are still unread when a log is removed, or renamed to something other than `*.csv`, are never read.
- A log that can't be read, as when it's a link that loops or leaves the watched folder, is tried again when it next changes, and every 30 seconds. It makes a check exit with 1 whatever `--only` says, since it could hold any core's readings.
- A change that the system doesn't report counts within about 30 seconds. That includes a change to a link's target, and a line that's written through a memory map into the zeros at a log's end, which are its unused space.
- A log that's replaced or rewritten is read again, but two kinds of edit can be missed. One is over 4 KB back in a log that has also grown, and has no unused space. The other changes neither the size nor the date, and is that far back or in a log that has had no unused space since the daemon first read it.
- A last line that could still grow into a reading isn't reported until it has its newline. If its logger stops there and then appends another, the two count as one, so the second reading is skipped or goes to a core whose name joins both. A reading is also skipped if it follows a run of zeros, as after logrotate's `copytruncate` under a writer that doesn't append.

### Readings and clocks
- Readings and forecasts are rounded to a hundredth of a degree, after they're tested against the sensor's range. So a forecast that should be just 125 can be discarded, as for a sensor that's stuck there.
- A window goes by the readings' times, from any logs, however far apart they are. So a hot reading from days ago can make a warm core seem to be cooling, and release it. Only the latest window of a backlog gets a forecast.
- A long window only costs little time if each core's lines are roughly in order.
- A restart can release a core in two ways, since it goes by what the logs still have. The hotter of two readings with the same time may be gone. Or the core's table may be dated more than 5 minutes ahead, so that it gives way to any readings, even old cool ones. Its frequency still counts as the previous one.
- Putting the daemon's clock right doesn't have the logs read again, since old cool readings could release a hot core. Each core's next reading brings its table up to date, from a window that leaves out the wrong times and any readings that they had crowded out.

### Weights and the model
- Of two weights files with the same time, the one with the later name is used. A file that's dated in the future shuts out all retraining until then, with no message.
- New weights give every core a new forecast at once, and each set stays in memory until the daemon stops. If the file in use is damaged, or no usable file is left, the weights that were loaded stay in use.
- A weights file counts as damaged if it's a link that loops or leaves the watched folder, its path isn't UTF-8, or its folder's name has a newline. If Python dies or takes over 30 seconds while it's reading one, that file is passed over until any weights file next changes.
- A forecast that kills the model, raises an exception or takes over 5 seconds is discarded, and the core keeps its table until its next reading. A Python that's frozen is never replaced, and weights that land meanwhile can be passed over until any weights file next changes.

### Tables, floors and ladders
- Only one daemon can use a tables folder, which can't be the watched folder. Any `NAME.json` there is taken for the table of a core with that name and may be replaced, so keep the policy elsewhere.
- A core's previous table is whatever its file holds. If that's damaged, a cool forecast from too few readings leaves it as it is, and so does a change of ladder.
- A table that can't be read, saved or moved is tried again about every 10 seconds, and at the core's next reading.
- A floor is compared with the steps by its exact value, so 1800.0 is 1800. Standard error names the core of the first bad one.
- A floor moves no band's beginning. At its next forecast, a core that's held below its floor gets its own step in each band from its release limit up.
- A floor that's added, changed or removed counts from the core's next forecast after a restart, or sooner if its table is moved to a new ladder. So removing a floor along with a change of ladder can slow its core at the start.
- On a fine ladder or with wide bands, no forecast in the sensor's range may reach a core's floor or the slowest step. Such a policy is accepted, and that core is never `maxed`.
- A table that's moved gets the policy's limits. If the move leaves a cool core below the top step, it has no faster band either, until a new forecast releases it.
- Tables are checked against the ladder before the weights are read, and moved after. So a start that fails for lack of weights changes no table.
- A core whose table couldn't be read at the start, and turns out to be stranded, is logged. It keeps its old frequency until it's released, or the next start refuses it. There, rules 3, 8 and 13 come before rule 1.

### Checks
- A check goes by the policy's limits, and not a table's. For it, a missing tables folder is an empty one, a `NAME.json` that's a folder or a named pipe is an unreadable table, and a link to nothing is a missing one.
- If the weights that a check chooses can't be handed to Python, no weights are usable.
- If files change during a check, a passing false alarm is better than a missed one. So a core can be `hot`, `behind` or `stale` for a reading that the daemon is just about to act on. A check takes the time once, as it starts, so a reading that lands over a minute into it, or 1 to 5 minutes after `--at`, gives `bad-clock`. It looks at the logs twice, so it could miss one that's renamed during both looks.

### Running it
- The daemon and a check exit with 2 if the watched folder is under /dev/shm.
- One disk error in listing the watched folder can end the daemon with 1, as when new weights land.
- If the daemon's standard error is a `*.csv` in the watched folder, it reports its own messages as bad lines until the disk is full.
