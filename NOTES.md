# Notes

## Open questions
None.

## Rules that must always hold
1. Every frequency in a table is a step of the ladder. Once the daemon has started, that's so of every table that it could read and save.
2. A hotter forecast never gets a higher step than a cooler one.
3. While a core's forecast is between its release limit and its throttle limit, its frequency is never raised above the previous table's, even if the daemon has restarted.
4. A forecast that isn't a number, or is outside the sensor's range, is discarded, and the core keeps its previous table.
5. The release limit is always below the throttle limit.
6. A core whose forecast is in range, and at or above its throttle limit, never gets full speed.
7. When the model's process dies, it comes back with the same weights, and the daemon keeps going.
8. A forecast from too few readings never raises a core's frequency, and neither does moving a table to a new ladder.
9. The order in which logs are read never changes which readings count.
10. A check never exits with 0 if a core that it covers has an alarm, or a log couldn't be read.
11. A check creates and changes nothing in either folder, and never keeps a daemon from starting or working.
12. Each forecast that a check makes is the one that a newly started daemon would make from the same files.
13. No forecast takes a core from its floor, or above it, to below it, and neither does moving its table to a new ladder.
14. A floor changes no other core's tables or alarms.
15. A floor is a step of the ladder, and never the top one.
16. A check never exits with 0 if a core that it covers is saved below its floor, or has a latest reading 10 °C or more above its throttle limit. A core whose table comes from later readings than the logs have counts as having none.
17. A core that's already below its floor is never slowed any further, even by a change of ladder.
18. A new floor doesn't lift a core. It stays where it is until its forecast is below its release limit.
19. A core whose table is damaged counts as being at its floor, or on the slowest step if it has none. That comes before rules 3 and 18, so a core that was below its floor when its file was damaged is lifted to it.

## Other rules
- The sensor's range is -40 to 125 °C. A forecast above it is discarded and logged, so the core keeps its table even at full speed.
- A core that's cooling isn't raised until its forecast is below its release limit.
- While the model doesn't answer, cores keep their tables. A Python that's frozen is never replaced, and weights that land meanwhile can be passed over until any weights file next changes.
- A core with no previous table counts as running at full speed.
- A core's previous table is whatever its file holds. A core whose table is removed counts as new. If the file is damaged, a cool forecast from too few readings leaves it as it is.
- At its next forecast, a core that's held below its floor gets its own step in each band from its release limit up.
- A floor is compared with the steps by its exact value, so 1800.0 is 1800. If several are bad, only the first is named.
- A change of floors alone moves no table. But a table that's moved to a new ladder goes by the floors that were just read, even if its core has had no forecast since.
- Tables are checked against the ladder before the weights are read, and moved after. So a start that fails for lack of weights changes no table.
- A table that couldn't be read at the start, and turns out to be below the ladder, or below its floor and off the ladder, is logged. It keeps its old frequency until the core is released, or the next start refuses it. There, rules 3, 8 and 17 come before rule 1.
- After a restart, a reading only counts if a log still has it. So if the hotter of two with the same time is removed from its log, a restart goes by the cooler, and can release the core.
- A window is a core's latest readings by their times, from any logs, however far apart they are, so a hot reading from days ago can make a warm core seem to be cooling, and release it. Only the latest window of a backlog gets a forecast.
- A table is never replaced by one that comes from older readings, unless it's dated more than 5 minutes ahead of the daemon's clock. A core whose readings stop keeps its table.
- A table that's dated more than 5 minutes ahead gives way to any readings. So old cool logs that are read again, as at a restart, can release its core.
- Putting the daemon's clock right doesn't have the logs read again, since old cool readings could release a hot core. Each core's next reading brings its table up to date, from a window that leaves out the wrong times and any readings that they had crowded out.
- A line that was skipped for being too far ahead counts if its log is read again once it no longer is.
- Readings and forecasts are rounded to a hundredth of a degree, after they're tested against the sensor's range. So a forecast that should be just 125 can be discarded, as for a sensor that's stuck there.
- A log's line is skipped and reported if it's malformed, over 4 KB long, outside the sensor's range, or more than 5 minutes ahead of the daemon's clock. A last line that could still grow into a reading isn't reported until it has its newline.
- If a log is emptied under a writer that doesn't append, as by logrotate's `copytruncate`, the next reading follows a run of zeros and is skipped.
- If a logger stops partway through a line and then appends another, the two count as one. So the second reading is skipped, or goes to a core whose name joins both.
- A log that can't be read is tried again when it next changes, and every 30 seconds.
- A change that the system doesn't report, such as one to a link's target, is noticed within about 30 seconds.
- Zeros at a log's end are unused space. A line that's written there counts within about 30 seconds, even if the log's size and date don't change, as when it's written through a memory map. An edit that's made in that way can be missed if it's further back, or if the log has had no unused space since the daemon first read it.
- A log that's replaced or rewritten is read again. But if the same file has grown, only the last 4 KB that were read are checked, so an edit further back that comes with new lines can be missed.
- A core's name has at most 200 letters, digits, `-`, `_` and `.`, and doesn't begin with a dot.
- Lines that are still unread when a log is removed, or renamed to something other than `*.csv`, are never read.
- Subfolders of the watched folder are ignored, and so are logs whose names begin with a dot.
- Of two weights files with the same time, the one with the later name is used.
- New weights give every core a new forecast at once. If the file in use is damaged, or no usable file is left, the weights that were loaded stay in use until the daemon stops.
- Each change of weights keeps its coefficients in memory until the daemon stops.
- Weights are refused if their path isn't UTF-8, or their folder's name has a newline.
- If Python dies or takes over 30 seconds while it's reading a weights file, that file is passed over until any weights file next changes.
- A weights link that loops, or leads out of the watched folder, counts as a damaged file.
- A forecast that kills the model, raises an exception or takes over 5 seconds is discarded, and the core is tried again at its next reading.
- The daemon is run by something that restarts it, since rule 7 has two exceptions, in which it exits with 101. One is if Python dies in the instant when it's first handed a new set of weights, which have been read and checked by then. The other is if the helper process that starts Python is killed.
- A table that can't be read or saved is tried again about every 10 seconds, and at the core's next reading.
- Only one daemon can use a tables folder, which can't be the watched folder. Any `NAME.json` there is taken for the table of a core with that name and may be replaced, so keep the policy elsewhere.
- If files change during a check, a passing false alarm is better than a missed one. So a core can be reported as `hot`, `behind` or `stale` for a reading that the daemon is just about to act on. A check takes the time once, as it starts, so a reading that lands over a minute into it, or 1 to 5 minutes after `--at`, gives `bad-clock`.
- For a check, a `NAME.json` in the tables folder that's a folder or a named pipe is an unreadable table, and a link to nothing is a missing one.
- A `*.csv` that's a folder, a named pipe or a link to nothing isn't a log, so it doesn't affect a check's exit code. A link that loops or leaves the watched folder is a log that can't be read.
- A log that can't be read makes a check exit with 1 whatever `--only` says, since it could hold any core's readings.
- A check exits with 1 if its two folders are the same, as the daemon does, or if its report can't be written. A signal kills it, so it doesn't exit with 0 as the daemon would.
- If the weights that a check chooses can't be handed to Python, no weights are usable.
