# Before the Oil Thickens

`thickens` is a command for a team that's responding to an oil spill. Spilled oil thickens and spreads by the hour, until a skimmer can no longer collect it. You describe the spill, the weather and your equipment, and it tells you how long each skimmer stays useful, which to give storage to first, and how much storage the recovered oil and water will need. It also says which standby tanks to call out, and by when.

**It's a screening tool, and it's uncalibrated.** It uses published screening formulas and typical skimmer limits, and neither has been calibrated against a real spill. It knows nothing of currents, shorelines or mangroves.

## A first forecast

A *scenario* is a text file that says what the team knows. Where you aren't sure of the amount, the oil or the weather, give a range. This one is [examples/small.txt](examples/small.txt):

    # An invented spill of light crude. The figures are only an illustration.
    spill    amount=800..1200bbl
    oil      viscosity=5..9cSt distilled=22..28% max_water=55..75%
    weather  wind=4..14kn waves=0.3..1.2m temperature=26..30C
    skimmer  name=Disc   kind=disc   arrives=2h  rate=20m3/h  swath=10m
    skimmer  name=Brush  kind=brush  arrives=5h  rate=30m3/h  swath=15m
    tank     name=Boat   arrives=2h  capacity=200bbl  turnaround=3h
    tank     name=Barge  arrives=6h  capacity=600bbl

A *history* is one way that the spill could go, with an amount, an oil and hourly weather drawn from your ranges. The program follows thousands of them, and the report says how they vary.

Build the program and run it, from the top of this project:

    stet build -o tmp/thickens
    tmp/thickens examples/small.txt --hours 48

It prints this report:

    Forecast from 4,096 histories of 48 hours. Hours count from the spill.
    One history in ten is below "low", half are below "typical", and one in ten is above "high".

    USEFUL WINDOWS, by the hour
    Skimmer  Kind   From  Until: low  Typical  High  Usual end       In time  Workable
    Disc     disc      2           6       13    23  oil too thick      100%       9 h
    Brush    brush     5          19       29    42  slick too thin     100%      24 h
    "In time" is the chance that the oil still suits it when it arrives.
    "Workable" is its typical number of useful hours, without rough seas and time off shift.

    CHANCE OF BEING ABLE TO WORK:  # 90% or more   + 50% or more   - 10% or more   . less
    Hour   0           12          24          36
    Disc   ..+++++++++----------...........................
    Brush  .....##############++++++++++-------------......

    DISPATCH ORDER, in bbl. Each hour, give free tanks to the skimmers that can work, in this order.
        Skimmer  Oil: low  Typical  High  Oil in its liquid  Chance it's used
    1.  Disc            0      255   406                41%               87%
    2.  Brush         187      309   502                29%              100%
    Take tanks in this order: Boat, Barge.

    STORAGE NEEDED, in bbl, counting what tanks unload ashore
                                            Low  Typical   High
    This dispatch, with the listed tanks  1,275    1,685  2,184
      oil                                   479      558    648
      water                                 726    1,111  1,620
    Every skimmer, never short of a tank  1,198    1,704  2,358
      oil                                   521      616    719
      water                                 594    1,081  1,735
    For nine histories in ten, find room for 2,184 bbl, or 2,358 bbl to keep every skimmer working.

    EVERY KIND OF SKIMMER, at its usual limits
    Kind      Until: low  Typical  High  Usual end       Workable
    disc               6       13    23  oil too thick       11 h
    rope_mop          17      48+   48+  still useful        48 h
    drum              14       23    33  slick too thin      13 h
    weir               8        9    11  slick too thin       8 h
    suction            5        6     7  slick too thin       0 h
    brush             19       29    42  slick too thin      29 h
    belt              10       17    23  slick too thin      17 h

    WHERE THE OIL IS AT HOUR 48, in bbl
                Low  Typical   High  Average   Share
    Floating     76      103    140      107   10.7%
    Evaporated  256      315    379      316   31.6%
    Dispersed   8.2       15     27       17    1.7%
    Recovered   479      558    648      561   56.1%
    Spilled     842    1,000  1,158    1,000  100.0%

So Disc typically stops being useful at hour 13, and by hour 6 in one history in ten. It should get a free tank before Brush does, and the team should find room for 2,184 bbl.

## Reading the report

A skimmer's *window* runs from its arrival until the oil is too thick for it, or the slick too thin. An hour with a `+` after it means that the window is still open when the forecast ends.

The timeline marks each skimmer's chance of being able to work. It has at most 72 marks, so in a longer forecast each is the average of several hours, and a line under it says how many. The last mark may cover fewer.

The *dispatch order* says which skimmer gets a free tank first. The program finds it by *the search*, which tries orders of the skimmers and the tanks on the first 512 histories, and keeps the one that recovers the most oil on average. It holds back a skimmer that adds no oil. The report then follows that order in all the histories.

A skimmer takes the first free tank in the report's order, however little room it has left, and stops for the hour when that tank is full.

The sentence about storage has its second figure only if, as printed, that's the larger.

In the table of every kind of skimmer, "Workable" is the typical number of hours, from hour 0, that are in the kind's window, in the shift, and in waves that it can stand. The other columns judge only the oil, so a kind can be "still useful" and have 0 h.

### What to be careful of

- The search may miss the best order. With up to four skimmers it was rarely over 1% short, but once it was 18% short.
- A slick is gone when its film is down to 0.001mm. Skimmers pump whole liters, so with a `min_film` that low, a spill of a few barrels in a calm can keep a window open for a day or more, with under a liter afloat.
- If you call out standby tanks, make every call at hour 0, or each at the hour shown. Making only some of them early can lose more oil, and in one case it lost 23%.

## Options

| Option | What it sets | Without it |
|-|-|-|
| `--hours N` | How long the spill is followed, up to 8,760 hours | 72 |
| `--histories N` | How many histories are followed, up to 1,000,000 | 4,096 |
| `--seed N` | Which histories are drawn | 1 |
| `--budget N` | The most that the calls for standby tanks may cost together | No limit |
| `--show N` | One history to print hour by hour, with which skimmer pumped into which tank | The report is printed |

Give `-` in place of a file to read the scenario from standard input. The command exits with 1 for a mistake in the scenario, 2 for a wrong option or a file that it can't read, and 3 if it can't write the report.

## Writing a scenario

Start from the scenario above, or from [examples/bonny.txt](examples/bonny.txt), which has a shift and more equipment. Each line is a keyword and its fields. Every quantity needs its unit. On the `spill`, `oil` and `weather` lines, it may be a range, such as `4..14kn`.

| Line | Fields | Optional fields |
|-|-|-|
| `spill` | `amount` in `bbl` or `m3`, which sets the report's unit | |
| `oil` | `viscosity` when fresh at 25 C (`cSt`), `distilled` by 180 C (`%`), and `max_water` in its final emulsion (`%`) | `thickening`, a plain number: 10, the default, for crude, and about 1 for a light fuel |
| `weather` | `wind` (`kn` or `m/s`), `waves` (`m`), and the water's `temperature` (`C`) | |
| `shift`, if crews don't work around the clock | `spilled_at`, `starts` and `ends`, each as `06:30` | |
| `skimmer`, one for each | `name`, `kind`, `arrives` (`h` after the spill), its pump's `rate` (`m3/h` or `bbl/h`), and the `swath` that it and its booms sweep (`m`) | `max_viscosity`, `min_film`, `max_waves`, `efficiency` |
| `tank`, one for each | `name`, `arrives` (`h`), `capacity` (`bbl` or `m3`) | `turnaround` (`h`), the time that it's away to unload when full. Without it, it stays full. With `0h`, it's emptied every hour, as by a line to the shore |
| `standby`, for up to ten tanks that can be called out | `name` and `capacity` as for a tank, `notice` (`h` from the call until it arrives), and a flat `cost`, in digits alone, up to 1000000000000 | `turnaround`, as for a tank |

Hours count from the spill, and only whole ones in the shift are worked. That errs on the safe side, and can lose a team an hour a day: a shift from 06:00 to 19:00 gives 13 hours after a spill at 05:00, but 12 after one at 05:01.

A skimmer has its kind's figures unless it gives its own, so enter the maker's if you have them. `efficiency` is the share of emulsion in what it pumps, and the rest is seawater. A `min_film` from 0 up to 0.001mm counts as 0.001mm, for windows and for skimming alike.

| `kind` | `max_viscosity` | `min_film` | `max_waves` | `efficiency` |
|-|-:|-:|-:|-:|
| `disc` | 2000cSt | 0.3mm | 1m | 85% |
| `rope_mop` | 5000cSt | 0.1mm | 1.5m | 75% |
| `drum` | 8000cSt | 0.3mm | 0.8m | 85% |
| `weir` | 10000cSt | 1mm | 1m | 30% |
| `suction` | 20000cSt | 1.5mm | 0.5m | 20% |
| `brush` | 100000cSt | 0.2mm | 1.5m | 80% |
| `belt` | 500000cSt | 0.5mm | 1.2m | 75% |

Any Unicode white space parts words, such as a no-break space that was pasted in. A name can't have `=` in it, so `name=Barge,turnaround=2h` is refused.

A `#` begins a comment only at the start of a line or after white space. So `name=Barge#2` and `name=#1` are good names, but `name=Barge #2` still begins a comment, and any fields after it are ignored.

## Standby tanks

A standby tank is one that the team can call out, for a price. [examples/standby.txt](examples/standby.txt) has ten tanks that the Bonny team could call out, such as:

    standby  name=Workboat-2  notice=4h  capacity=600bbl  turnaround=4h  cost=2000

This adds them to the Bonny scenario, with a budget:

    cat examples/bonny.txt examples/standby.txt | tmp/thickens - --budget 6000

The report then has this section:

    STANDBY TANKS, with average oil in bbl. The forecast assumes that calls are made at hour 0.
    Tank           Cost  Adds  Call by
    Totes           200   8.7  don't call
    Bladder-2       600    20  hour 3 (day 1, 08:00)
    Road-tanker     900    48  hour 0 (day 1, 05:00)
    Dracone       1,500    62  hour 2 (day 1, 07:00)
    Workboat-2    2,000   117  hour 1 (day 1, 06:00)
    Onne-barge    3,000    70  don't call
    Supply-boat   4,500   105  don't call
    Warri-barge   5,000    75  don't call
    Shore-line    6,000    22  don't call
    Coaster      15,000    72  don't call
    Calling costs 5,000 and adds 759 bbl. Calling as late as shown loses up to 1% of the oil.
    Make every call at hour 0, or each at the hour shown. Calling only some early can lose more.

The *bar* is 99% of the most oil that the search finds for any set of standby tanks within the budget. The report says to call the cheapest set that reaches the bar. The rest of the report, and `--show`, have those tanks called at hour 0.

"Adds" is the chosen set's oil with that tank, less its oil without it, even if that's over budget, and is never below 0. **The "Adds" needn't sum to the gain** below the table, which is over calling none. Tanks stand in for each other, so here the four add 247 bbl one at a time, and 759 together.

"Call by" is how late each call can be made. The hours hold together, so a team can make every call that late and still reach the bar. That's judged on the search's 512 histories, so over all of them the loss can be over 1%, and once it was 2.4%. With a shift line, the clock is shown too, and every call is in the shift or at hour 0.

## The finer rules

### The order of the tanks

The search tries three orders of the tanks in turn:
1. As listed.
2. Largest capacity first, with equal ones as listed.
3. Shortest turnaround first, rounded up to whole hours, and tanks without one last. Among equals, the largest goes first, and then as listed.

A later order is used, with its own dispatch order, only if it recovers over 0.1% more oil than the plan chosen so far, on the histories that the search sees. The choice holds for every history, and for `--show`. To try another order, list the tanks that way.

### Which standby tanks are called

Every set of standby tanks within the budget gets its own search, in all three orders, with those tanks listed after the team's own and called at hour 0. Its oil is the average over the histories that the search sees. If sets that reach the bar cost the same, the tie goes to fewer tanks, then more oil, then the earliest-listed tank.

### When they're called

"Call by" comes from putting off each call an hour at a time, costliest first, with the printed orders of skimmers and tanks. It stops before the first hour that would miss the bar, or wouldn't bring the tank in before the forecast ends. The section ends with its warning against making only some calls early whenever two or more tanks are called and any is shown after hour 0.

With a shift line, each call that's outside the shift is then brought forward to the latest earlier hour that's in it. If there's none, it's hour 0, when the team is up and running the forecast. A call takes only a moment, so an hour is in the shift if its clock time is at or after `starts`, and before `ends`. With a shift from 06:00 to 19:00 and a spill at 14:30, a call by 01:30 is shown as 18:30 the evening before. Bringing one call forward doesn't put off another.

An earlier call can recover less, by changing which tank is free when. So, rarely, the calls that were brought forward would together miss the bar. Then all start again from hour 0, and each in turn, costliest first, takes the latest hour in the shift that still reaches the bar, up to the one that it was to have. That can move a call that was already in the shift, but only to an earlier hour.

## How it works

Each history draws the amount, the oil and the temperature evenly from their ranges. Its wind wanders within its range, and the waves follow. Each hour, the slick spreads and disperses (by Mackay's formulas), evaporates (Fingas's), takes up water (Mackay's) and thickens (Mooney's). Then each skimmer that can work, in dispatch order, takes the first tank that's free and has room.

Sixteen histories run side by side, one in each SIMD lane, and batches run on all cores. There are two simulations:
- The plain one, in src/response.stet, keeps every assignment. `--show` prints it.
- The fast one, in src/fast/, makes the forecast and tries the orders. It sorts like histories into the same batch, passes over the tanks once an hour, and keeps only the values near each percentile. The percentiles are still exact. [src/fast/README.md](src/fast/README.md) is a map of it.

To read the code, start at src/main.stet. The search is in src/dispatch.stet, the choice of standby tanks in src/standby.stet, and their hours in src/calls.stet. [NOTES.md](NOTES.md) has the rules that must always hold, and the smaller ones that this page leaves out.

A module's tests are beside it, and the slow models that they compare it with are src/plain_*.tests. The tests in src/end_to_end/ run the whole command, many of them against the outputs in test/saved/, and the scripts in test/ run the built program. To check a change, run `stet prove --thorough` and then `stet test --thorough --scripts`.

### How long it takes

These times are for four cores with AVX-512. With only AVX2, they're about twice as long.

| Scenario | Options | Time | Memory |
|-|-|-:|-:|
| bonny.txt | | 8 ms | 6 MB |
| bonny.txt | `--histories 1000000` | 0.27 s | 9 MB |
| bonny.txt | `--histories 1000000 --hours 8760` | 11 s | 90 MB |
| [offshore.txt](examples/offshore.txt), with 40 skimmers and 25 tanks | `--histories 250000 --hours 168` | 0.54 s | 13 MB |
| bonny.txt, with the ten standby tanks | | 4.1 s | 9 MB |
| bonny.txt, with the ten standby tanks | `--budget 6000` | 0.32 s | 6 MB |
| bonny.txt, with the ten standby tanks | `--histories 1000000 --hours 8760` | 21 s | 101 MB |
| offshore.txt, with the ten standby tanks | `--hours 168` | 5 min | 22 MB |

Finding the offshore example's order takes 0.34 s of its 0.54 s. It climbs steeply with the fleet, to 5 s for 70 skimmers and 100 tanks that all arrive early. An order of the tanks that's the same as an earlier one isn't searched again.

Ten standby tanks make 1,024 sets to search, and a budget leaves fewer. Each hour that a call is put off takes one more run of the search's histories. That only shows in a very long forecast: putting a call off by 8,710 hours, for a slick that lasts all year, took 55 s.

## What's proved

A rule that's *proved* has been checked by the compiler for every input, and one that's *tested* has been tried on some.

An *assignment* is one skimmer pumping into one tank for one hour. These rules hold for every history, in the forecast, in the search for the order and in `--show`:
- Oil floating, evaporated, dispersed and recovered adds up exactly to the spill, and none is negative.
- Oil is recovered only through assignments. Each recovers the oil in the liters that it pumped, or all that's floating if that's less.
- No skimmer works before it arrives, off shift, or faster than its pump.
- No skimmer works on oil above its viscosity limit, in waves above its limit, or on a film at or below its `min_film`. That's the film that the skimmers before it in the hour have left.
- A tank takes nothing before it arrives, and never more than it has room for. One without a turnaround takes at most its capacity in all. A full one takes nothing until its whole turnaround has passed.
- No skimmer or tank has two assignments in one hour, and the suggested order never lists a skimmer twice.
- The suggested order of tanks has each listed tank once, with its own arrival, capacity and turnaround, and the rest of the scenario is left as it was read.

The response behind "every skimmer, never short of a tank" has no tanks, and keeps all the other rules.

In each history of the forecast, a skimmer's *haul*, which is its oil and liquid, is the sum of its own assignments. The totals for "every skimmer, never short of a tank" are the sums of everyone's.

These rules hold for standby tanks:
- The calls never cost more than the budget.
- The plan uses just the team's own tanks and the chosen ones, so a tank that isn't called takes nothing. Each chosen tank, and no other, gets a "Call by" hour.
- If every call is made at exactly its "Call by" hour, and the printed orders are followed, the average oil reaches the bar. The program checks this on every run, by trying those hours on the first 512 histories. Working out the bar, a called tank's arrival and the average is only tested.
- With a shift line, every call is at hour 0 or in the shift, and moving it there never makes it later. That it isn't earlier than it needs to be is only tested.

**Making only some of the calls early can miss the bar.** Making them all at hour 0 does reach it. That the report warns of this is only tested.

The skimmers' rules are stated once, in [src/history.stet](src/history.stet), and the tanks' in [src/tank_rules.stet](src/tank_rules.stet). The fast simulation stores no assignments, so its proofs keep a list of them that's never built and costs no time.

### Where the proofs stop

- They start from the scenario as it was read, with rates and capacities rounded to liters, and from each hour's viscosity, waves, water and area as the formulas gave them.
- They end at each history's figures, with the oil counted in billionths of the spill. How much oil a billionth is, adding the skimmers' hauls into the storage estimate, taking percentiles and printing are only tested.
- A skimmer's haul is the oil in what it pumped, even if less than that was floating. That the hauls add up to the oil recovered is only tested.
- They say what never happens, so a response in which nobody worked would pass them. That skimmers collect all that they should is only tested.
- They're about runs that finish. That the program doesn't crash or loop is only tested, and any index or conversion that isn't proved safe is checked as it runs.
- A sum of oil is proved to be exact or NaN. That no NaN reaches a report is only tested.
- The fast simulation has its own way to divide by 1,000. It's proved to be within a millionth, and tested to be exact on every float that it can meet.

## What's only tested

- The fast simulation agrees with the plain one. On generated scenarios and the examples, tests compare the oil's count in every hour and each skimmer's haul to the last bit, and also the order and the whole report. Averages, and the totals with unlimited tanks, are added up in another order, so digits far beyond those printed may differ.
- The forecast's percentiles are of the histories that `--show` prints.
- Skimmers collect what they should, in dispatch order, and a tank works again as soon as it's back. Generated scenarios are replayed hour by hour in a plain model, and some forecasts are worked by hand.
- A skimmer stops when the slick is down to its thinnest film. The proof is only about the film that it starts on.
- The weathering formulas agree with cases worked by hand. That checks the arithmetic, and not how real oil behaves.
- Scenarios are read as this page says, and no field is taken as part of a name.
- The windows are measured as this page says, and none has a workable hour once under a millionth of the spill is afloat.
- The report prints the right figures, and it's the same on each run and on any number of cores.
- The search chooses among the three orders of tanks by the rule above. Trying a later one never recovers less on the search's histories, and the forecast and `--show` follow the order that's printed.
- The rules above decide which standby tanks are chosen, how late each call can be, how far it's brought forward, and what each adds. On generated scenarios they're compared with a plain model, and the printed calls are replayed as tank lines, to check the budget, the bar, the rest of the report and `--show`.
- The dispatch order comes from a local search, which may miss the best. On bonny.txt it's compared with every possible order of the skimmers, for all three orders of the tanks.
