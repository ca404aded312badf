# Notes

## Open questions about the spec
- **Which "thickness limit"?** Oil thickens (its viscosity rises) while the slick thins. A skimmer has a limit for each, and both are enforced.
- **What is dispatched, if arrival times are given?** We take the order to be who gets storage first. An assignment is one skimmer pumping into one tank for one hour. Crews and boats aren't modeled.
- **Which weathering model, and which skimmer limits?** The spec names none. We use published screening formulas and typical limits. Neither has been calibrated against a real spill, so a responder should review them before relying on the answers.

## Rules that must always hold
1. Oil floating, evaporated, dispersed and recovered adds up to the amount spilled, and none of them is negative.
2. No skimmer collects before it arrives.
3. No skimmer collects oil that's too thick for it, or from a slick that's too thin for it.
4. No skimmer collects with full storage: a tank takes nothing before it arrives, and never more than it has room for.
5. Each skimmer and each tank has at most one assignment per hour.
6. The same scenario and options always give the same report.
