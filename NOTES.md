# Notes

## Rules that must always hold
1. Oil floating, evaporated, dispersed and recovered adds up to the amount spilled, and none of them is negative.
2. No skimmer collects before it arrives, or off shift.
3. No skimmer collects oil that's too thick for it, from a slick that's too thin for it, in waves that are too high for it, or faster than its pump.
4. No skimmer collects with full storage: a tank takes nothing before it arrives or while it's away to unload, and never more than it has room for.
5. Each skimmer and each tank has at most one assignment per hour.
6. The same scenario and options always give the same report, on any number of cores.
7. The forecast counts the same histories that `--show` prints, so src/fast has to follow any change to the plain simulation, to the last bit.
8. Oil is recovered only through an assignment, and a skimmer is credited only with its own.
9. The figures for "every skimmer, never short of a tank" keep all of these rules but the tanks'.
10. Nothing on a scenario's line is ignored unless it follows a `#` that begins a word.
11. On the histories that the search sees, the suggested plan never recovers less oil than the search finds with the tanks as listed. For any list of tanks, trying the third order, shortest turnaround first, never makes it recover less.
12. The forecast and `--show` both use the order of tanks that the report prints, and in any order every tank keeps its own arrival, capacity and turnaround.
13. The calls for standby tanks never cost more than the budget, and a tank that isn't called takes nothing.
14. A team that calls every chosen tank at its printed hour, and follows the printed orders, reaches the bar on the histories that the search sees. The bar is 99% of the most oil that the search finds for any set of standby tanks within the budget.
15. Apart from the section on standby tanks, the report and `--show` are those of the scenario with the chosen tanks listed after the team's own, and called at hour 0.
16. A scenario with no standby line gives the same output whatever the budget, and takes no extra search.
17. With a shift line, every call is shown at hour 0 or at an hour in the shift, and never later than putting it off found.
18. Bringing calls forward changes only the "Call by" hours, and never which tanks are called.
19. No field on a line is ever silently taken as part of a name.
20. A skimmer has no workable hour once the slick is gone, which is when its film is down to 0.001 mm.

## Other rules that a user would notice
- The thickness limit is both viscosity and film. A skimmer has a limit for each.
- The dispatch order says who gets a free tank first. An assignment is one skimmer pumping into one tank for one hour. Crews and boats aren't modeled.
- The weathering formulas are published screening ones, and the skimmers' usual limits are typical figures. They stay, and so does README.md's warning that they're uncalibrated.
- Arrival, notice and turnaround times are rounded up to whole hours. Skimmers pump whole liters. A rate is rounded up to the liter and a capacity down, so a tank is never left just short of full by rounding.
- Only whole hours in the shift are worked, which errs on the safe side. A shift may run past midnight. Tanks unload at any hour.
- A skimmer is judged against the oil as it is at the hour's end. The film counts only the oil, without its water, and is what the skimmers before it in that hour have left.
- Skimmers are towed at 0.35 m/s. A slick stops spreading at 0.1 mm.
- A tank serves one skimmer in an hour. A skimmer whose tank fills waits for the next hour, and otherwise changing tanks takes no time.
- A window closes for good at the first hour when the oil is too thick or the slick too thin. Waves and the shift only interrupt it. Windows assume the suggested dispatch, whose skimming thins the slick, and ignore whether a tank is free.
- The order aims at the most oil on average. It's chosen on the first 512 histories, and reported on all of them.
- Tanks are ranked by their capacities in whole liters. The report names their order only if a skimmer is sent and there are two or more, and then names even those that are never used.
- A skimmer is held back if the search finds that it adds no oil. The search starts from the order of arrival, and only reorders to gain more than 0.1%.
- Sets of standby tanks are compared by their unrounded oil, so two that print the same may not tie.
- If bringing the night calls forward would miss the bar, the bar wins, and still no call is left at night. The owner has settled that, and README.md says how the hours are then found.
- Finding the exact hour for a call takes a run for each hour that it's put off, which can be a minute or more in a very long forecast. The owner has accepted that time.
- The message for an unknown keyword lists `standby`, even if the file has no such line.
- With no skimmer, standby lines are read and checked, and none is called.
- The storage for "every skimmer, never short of a tank" includes skimmers that were held back. Water is never drained off.
- Each row's low, typical and high are separate percentiles, so only the averages add up.
- Only LF or CR LF ends a line. Unicode's other line breaks are white space within it, so they don't end a comment. A zero-width space isn't white space.
- Names are single words, and no two pieces of equipment share one, even on standby. An unknown field, a repeated line or a range with three dots is refused.
- A forecast has at most 8,760 hours and 1,000,000 histories, and quantities have the bounds in src/units.stet. The spec gives no limits. These keep 32-bit lanes in range and memory modest.
