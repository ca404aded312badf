# A map of the fast simulation

This folder makes the forecast and runs the search's trials. It has to give the answers of the plain simulation in [../response.stet](../response.stet), to the last bit, so read that first. The main [README.md](../../README.md#whats-proved) says what's proved and what's tested.

## Where to start
1. `Tally.run_group`, in [tally.stet](tally.stet), is a forecast's loop over the hours. [../forecast.stet](../forecast.stet) leads to it.
2. `Operation.skim` and `Operation.step`, in [operation.stet](operation.stet), are an hour's skimming.
3. `serve`, in [serving.stet](serving.stet), offers one tank to one skimmer in each lane.

The search comes in from [../trials.stet](../trials.stet), through [trial_group.stet](trial_group.stet) and [screening.stet](screening.stet), and uses the same `Operation`.

To read a file without its proofs, run `stet doc FILE --code`. A file whose name ends in `_proofs` has only proofs, and is never built.

## Its words
A *lane* follows one history, and a *batch* is 16 lanes, as in the plain simulation. Here a *group* is up to 16 batches that go through the hours together, and a *pool* is up to 1,024 histories that are sorted so that those in a batch are alike.

The plain simulation goes through the skimmers, and searches the tanks for each. This one goes through the tanks, and gives each to the first skimmer that's still waiting in each lane. One such offer is a *step*.

| Here | File | What it is | In the plain simulation |
|-|-|-|-|
| `Aging` | aging.stet | A group's weather and oil, in the current hour | `Batch`, which keeps every hour |
| `Patch` | patch.stet | One batch's slicks | `Slick` |
| `Operation` | operation.stet | A group's slicks and tanks, as the hours pass | `simulate_response`, with its `Slick` and `Roster` |
| `Fleet`, `Member` | fleet.stet | The skimmers that are sent, in dispatch order. A *place* is a position in it, and a *class* is those with the same limits | `order`, and a `Skimmer` |
| `Lineup` | lineup.stet | The places of those that might work in this hour | None, since it asks every skimmer |
| `Bench` | bench.stet | Up to 32 of a lineup, in tables that each lane can look up | The skimmer that `offered_liters` is given |
| `Seat`, `Seats` | seats.stet | A position on a bench, and a set of them for each lane, such as those still waiting | The roster's `skimmer_free_at` |
| `Hold` | hold.stet | One tank in one batch: its room, and when it's free | That tank's `loads` and `tank_free_at` in the roster |
| `Berth` | hold.stet | A tank that's on offer in this hour, with when it's emptied and when it's back | The `Tank`, as `Roster.book` reads it |
| `Job` | ../tank_rules.stet | One skimmer pumping into one tank for one hour, in one history. Only proofs have it, in a batch's `Journal` | One lane of an `Assignment` |
| `Hauls` | hauls.stet | What each skimmer has collected | The sums of its assignments |
| `Unlimited` | unlimited.stet | The response in which every skimmer always has a tank | A response with bottomless tanks |

## The rest
- For the forecast, pool.stet draws and sorts the histories, and windows.stet measures the windows. digest.stet and histogram.stet find exact percentiles without keeping every value, and tally.stet gathers it all.
- For the search, trial_group.stet ages a group once, so that many orders can be tried on it. screening.stet tries one skimmer, the *guest* of guest.stet, at every place in an order.
- totals.stet adds up what's collected, and quick_math.stet has cheaper ways to get exactly the same floats.
