# Notes

## Rules that must always hold
1. Oil floating, evaporated, dispersed and recovered adds up to the amount spilled, and none of them is negative.
2. No skimmer collects before it arrives, off shift or faster than its pump. None collects oil that's too thick for it, from a slick that's too thin for it, or in waves that are too high for it.
3. A skimmer has no workable hour once the slick is gone, which is when its film is down to 0.001 mm.
4. No skimmer collects with full storage. A tank takes nothing before it arrives or while it's away to unload, and never more than it has room for. In any order of the tanks, each keeps its own arrival, capacity and turnaround.
5. Oil is recovered only through an assignment, and a skimmer is credited only with its own. Each skimmer and each tank has at most one assignment per hour.
6. The figures for "every skimmer, never short of a tank" keep all of these rules but the tanks'.
7. The same scenario and options always give the same report, on any number of cores.
8. The forecast counts the same histories that `--show` prints, and both use the order of tanks that the report prints. So src/fast has to follow any change to the plain simulation, to the last bit.
9. Nothing on a scenario's line is ignored, or silently taken as part of a name, unless it follows a `#` that begins a word.
10. On the histories that the search sees, the suggested plan never recovers less oil than the search finds with the tanks as listed, and trying the third order, shortest turnaround first, never makes it recover less.
11. The calls for standby tanks never cost more than the budget, and a tank that isn't called takes nothing.
12. A team that calls every chosen tank at its printed hour, and follows the printed orders, reaches the bar on the histories that the search sees. The bar is 99% of the most oil that the search finds for any set of standby tanks within the budget.
13. With a shift line, every call is shown at hour 0 or at an hour in the shift, and never later than putting it off found. Bringing calls forward changes only their hours, and never which tanks are called.
14. Apart from the section on standby tanks, the report and `--show` are those of the scenario with the chosen tanks listed after the team's own, and called at hour 0. With no standby line, the budget changes nothing and there's no extra search.

## Other rules that a user would notice
- Crews and boats aren't modeled.
- Arrival, notice and turnaround times are rounded up to whole hours. A rate is rounded up to the liter and a capacity down, so a tank is never left just short of full by rounding.
- A shift may run past midnight. Tanks unload at any hour.
- A skimmer is judged against the oil as it is at the hour's end. The film counts only the oil, without its water.
- Skimmers are towed at 0.35 m/s. A slick stops spreading at 0.1 mm.
- Changing tanks takes no time, apart from the rest of the hour in which one fills.
- A window that has closed never opens again, but waves and the shift only interrupt it. Windows assume the suggested dispatch, whose skimming thins the slick, and ignore whether a tank is free.
- The search starts from the skimmers' order of arrival, and only reorders them to gain more than 0.1%.
- Tanks are ranked by their capacities in whole liters. The report names their order only if a skimmer is sent and there are two or more, and then names even those that are never used.
- Sets of standby tanks are compared by their unrounded oil, so two that print the same may not tie.
- With no skimmer, standby lines are read and checked, and none is called.
- The storage for "every skimmer, never short of a tank" includes skimmers that were held back. Water is never drained off.
- Each row's low, typical and high are separate percentiles, so only the averages add up.
- Only LF or CR LF ends a line. Unicode's other line breaks are white space within it, so they don't end a comment. A zero-width space isn't white space.
- Names are single words, and no two pieces of equipment share one, even on standby.
- An unknown field, a repeated line or a range with three dots is refused. So is an unknown keyword, with a message that lists all seven.
- Quantities have the bounds in src/units.stet, which keep 32-bit lanes in range.
