# Notes

## Open questions
- **Should a forecast above the sensor's range throttle the core?** The spec says to discard it, so a core that's heating fast enough to be forecast above 125 °C keeps its previous table, even at full speed. Each such forecast is logged.
- **May a core speed up while it's cooling but still above its throttle limit?** The spec only forbids a raise between the limits. Here it may not, since it would then get a higher step than a cooler forecast between the limits would.
- **What is the sensor's range?** The spec doesn't say, so it's -40 to 125 °C.

## Rules that must always hold
1. Every frequency in a table is a step of the ladder.
2. A hotter forecast never gets a higher step than a cooler one.
3. While a core's forecast is between its release limit and its throttle limit, its frequency is never raised above the previous table's, even if the daemon has restarted.
4. A forecast that isn't a number, or is outside the sensor's range, is discarded, and the core keeps its previous table.
5. The release limit is always below the throttle limit.
6. A core that's forecast to reach its throttle limit never gets full speed.
7. When the model's process dies, it comes back with the same weights, and the daemon keeps going.
