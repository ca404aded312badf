# Before the Oil Thickens

`thickens` ages spilled oil under thousands of weather histories. It tells responders how long each skimmer stays useful, suggests a dispatch order, and estimates the storage that the recovered oil and water will need. It also says which standby tanks to call out, and by when.

It's a screening tool. Its formulas and its default skimmer limits haven't been calibrated against a real spill, and it knows nothing of currents, shorelines or mangroves.

## Running it

    stet build -o tmp/thickens
    tmp/thickens examples/bonny.txt
    tmp/thickens examples/bonny.txt --hours 120 --histories 20000 --seed 7
    tmp/thickens examples/bonny.txt --show 3

The last prints one history hour by hour, with which skimmer pumped into which tank. `-` reads the scenario from standard input. It exits with 1 for a mistake in the scenario, 2 for a wrong option or a file that it can't read, and 3 if it can't write the report.

Part of the first report:

    USEFUL WINDOWS, by the hour
    Skimmer     Kind   From  Until: low  Typical  High  Usual end       In time  Workable
    Jetty-disc  disc      2           6       13    39  oil too thick      100%       8 h
    Jetty-weir  weir      2          26       29    33  slick too thin     100%      12 h
    Onne-drum   drum      5          38      72+   72+  still useful       100%      28 h
    Onne-brush  brush     8         72+      72+   72+  still useful       100%      32 h
    Warri-disc  disc     26           6       13    39  oil too thick       19%       0 h

    DISPATCH ORDER, in bbl. Each hour, give free tanks to the skimmers that can work, in this order.
        Skimmer     Oil: low  Typical   High  Oil in its liquid  Chance it's used
    1.  Warri-disc         0        0    299                36%               15%
    2.  Onne-drum        372      894  1,222                31%              >99%
    3.  Onne-brush       498      724  1,170                28%              100%
    4.  Jetty-disc         0      167    229                51%               70%
    5.  Jetty-weir         0       90    126                17%               68%
    Take tanks in this order: Bladder, Workboat, Barge.

    STORAGE NEEDED, in bbl, counting what tanks unload ashore
                                            Low  Typical    High
    This dispatch, with the listed tanks  6,000    6,600   6,600
      oil                                 1,462    1,914   2,294
      water                               3,970    4,466   4,900
    Every skimmer, never short of a tank  7,955   10,404  13,375
      oil                                 2,266    2,789   3,347
      water                               5,446    7,573  10,333
    For nine histories in ten, find room for 6,600 bbl, or 13,375 bbl to keep every skimmer working.

The last sentence has its second figure only if, as printed, that's the larger.

A timeline marks each skimmer's chance of being able to work. It has at most 72 marks, so in a longer forecast each is the average of several hours, and a line under it says how many. The last mark may cover fewer.

The report also has a table of every kind of skimmer, at its usual limits. Its "Workable" column is the typical number of hours, from hour 0, that are in the kind's window, in the shift, and in waves that it can stand. The other columns judge only the oil, so a kind can be "still useful" and have 0 h.

## Writing a scenario

Start from [examples/bonny.txt](examples/bonny.txt). Each line is a keyword and its fields. Every quantity needs its unit. On the first three lines, it may be a range, such as `4..14kn`.

Any Unicode white space parts words, such as a no-break space that was pasted in. A name can't have `=` in it, so `name=Barge,turnaround=2h` is refused.

A `#` begins a comment only at the start of a line or after white space. So `name=Barge#2` and `name=#1` are good names, but `name=Barge #2` still begins a comment, and any fields after it are ignored.

| Line | Fields | Optional fields |
|-|-|-|
| `spill` | `amount` in `bbl` or `m3`, which sets the report's unit | |
| `oil` | `viscosity` when fresh at 25 C (`cSt`), `distilled` by 180 C (`%`), and `max_water` in its final emulsion (`%`) | `thickening`, a plain number: 10, the default, for crude, and about 1 for a light fuel |
| `weather` | `wind` (`kn` or `m/s`), `waves` (`m`), and the water's `temperature` (`C`) | |
| `shift`, if crews don't work around the clock | `spilled_at`, `starts` and `ends`, each as `06:30` | |
| `skimmer`, one for each | `name`, `kind`, `arrives` (`h` after the spill), its pump's `rate` (`m3/h` or `bbl/h`), and the `swath` that it and its booms sweep (`m`) | `max_viscosity`, `min_film`, `max_waves`, `efficiency` |
| `tank`, one for each | `name`, `arrives` (`h`), `capacity` (`bbl` or `m3`) | `turnaround` (`h`), the time that it's away to unload when full. Without it, it stays full. With `0h`, it's emptied every hour, as by a line to the shore |
| `standby`, for up to ten tanks that can be called out | `name` and `capacity` as for a tank, `notice` (`h` from the call until it arrives), and a flat `cost`, in digits alone, up to 1000000000000 | `turnaround`, as for a tank |

Hours count from the spill, and only whole ones in the shift are worked. That errs on the safe side, and can lose a team an hour a day: a shift from 06:00 to 19:00 gives 13 hours after a spill at 05:00, but 12 after one at 05:01.

A skimmer takes the first free tank in the report's order, however little room it has left, and stops for the hour when it's full. The search tries three orders in turn:
1. As listed.
2. Largest capacity first, with equal ones as listed.
3. Shortest turnaround first, rounded up to whole hours, and tanks without one last. Among equals, the largest goes first, and then as listed.

A later order is used, with its own dispatch order, only if it recovers over 0.1% more oil than the plan chosen so far, on the histories that the search sees. The choice holds for every history, and for `--show`. To try another order, list the tanks that way.

A skimmer has its kind's figures unless it gives its own, so enter the maker's if you have them. `efficiency` is the share of emulsion in what it pumps, and the rest is seawater. A `min_film` from 0 up to 0.001mm counts as 0.001mm, for windows and for skimming alike. A slick is gone when its film is down to that. Skimmers pump whole liters, so with a `min_film` that low, a spill of a few barrels in a calm can keep a window open for a day or more, with under a liter afloat.

| `kind` | `max_viscosity` | `min_film` | `max_waves` | `efficiency` |
|-|-:|-:|-:|-:|
| `disc` | 2000cSt | 0.3mm | 1m | 85% |
| `rope_mop` | 5000cSt | 0.1mm | 1.5m | 75% |
| `drum` | 8000cSt | 0.3mm | 0.8m | 85% |
| `weir` | 10000cSt | 1mm | 1m | 30% |
| `suction` | 20000cSt | 1.5mm | 0.5m | 20% |
| `brush` | 100000cSt | 0.2mm | 1.5m | 80% |
| `belt` | 500000cSt | 0.5mm | 1.2m | 75% |

## Standby tanks

[examples/standby.txt](examples/standby.txt) has ten tanks that the Bonny team could call out, such as:

    standby  name=Workboat-2  notice=4h  capacity=600bbl  turnaround=4h  cost=2000

`--budget` is the most that the calls may cost together. Without it, there's no limit.

    cat examples/bonny.txt examples/standby.txt | tmp/thickens - --budget 6000

The report then has this section:

    STANDBY TANKS, with average oil in bbl. The forecast assumes that calls are made at hour 0.
    Tank           Cost  Adds  Call by
    Totes           200   8.7  don't call
    Bladder-2       600    20  hour 3 (day 1, 08:00)
    Road-tanker     900    48  hour 0 (day 1, 05:00)
    Dracone       1,500    62  hour 2 (day 1, 07:00)
    Workboat-2    2,000   117  hour 1 (day 1, 06:00)
    Onne-barge    3,000    70  don't call
    Supply-boat   4,500   105  don't call
    Warri-barge   5,000    75  don't call
    Shore-line    6,000    22  don't call
    Coaster      15,000    72  don't call
    Calling costs 5,000 and adds 759 bbl. Calling as late as shown loses up to 1% of the oil.
    Make every call at hour 0, or each at the hour shown. Calling only some early can lose more.

Every set of standby tanks within the budget gets its own search, in all three orders, with those tanks listed after the team's own and called at hour 0. Its oil is the average over the histories that the search sees, which are the first 512. The *bar* is 99% of the most oil of any such set, and the cheapest set that reaches it is chosen. Ties go to fewer tanks, then more oil, then the earliest-listed tank. The rest of the report, and `--show`, have the chosen tanks called at hour 0.

"Adds" is the chosen set's oil with that tank, less its oil without it, even if that's over budget, and is never below 0. **The "Adds" needn't sum to the gain** below the table, which is over calling none. Tanks stand in for each other, so here the four add 247 bbl one at a time, and 759 together.

"Call by" comes from putting off each call an hour at a time, costliest first, with the printed orders of skimmers and tanks. It stops before the first hour that would miss the bar, or wouldn't bring the tank in before the forecast ends. The hours hold together, so a team can make every call that late. Making only some of them early can lose more, and the section ends by saying so whenever two or more tanks are called and any is shown after hour 0.

With a shift line, the clock is shown too, and each call that's outside the shift is then brought forward to the latest earlier hour that's in it. If there's none, it's hour 0, when the team is up and running the forecast. A call takes only a moment, so an hour is in the shift if its clock time is at or after `starts`, and before `ends`. With a shift from 06:00 to 19:00 and a spill at 14:30, a call by 01:30 is shown as 18:30 the evening before. Bringing one call forward doesn't put off another.

An earlier call can recover less, by changing which tank is free when. So, rarely, the calls that were brought forward would together miss the bar. Then all start again from hour 0, and each in turn, costliest first, takes the latest hour in the shift that still reaches the bar, up to the one that it was to have. That can move a call that was already in the shift, but only to an earlier hour.

## How it works

Each history draws the amount, the oil and the temperature evenly from their ranges. Its wind wanders within its range, and the waves follow. Each hour, the slick spreads and disperses (by Mackay's formulas), evaporates (Fingas's), takes up water (Mackay's) and thickens (Mooney's). Then each skimmer that can work, in dispatch order, takes the first tank that's free and has room.

Sixteen histories run side by side, one in each SIMD lane, and batches run on all cores. There are two simulations:
- The plain one, in src/response.stet, keeps every assignment. `--show` prints it.
- The fast one, in src/fast/, makes the forecast and tries the orders. It sorts like histories into the same batch, passes over the tanks once an hour, and keeps only the values near each percentile. The percentiles are still exact.

These times are for four cores with AVX-512. With only AVX2, they're about twice as long.

| Scenario | Options | Time | Memory |
|-|-|-:|-:|
| bonny.txt | | 8 ms | 6 MB |
| bonny.txt | `--histories 1000000` | 0.27 s | 9 MB |
| bonny.txt | `--histories 1000000 --hours 8760` | 11 s | 90 MB |
| [offshore.txt](examples/offshore.txt), with 40 skimmers and 25 tanks | `--histories 250000 --hours 168` | 0.54 s | 13 MB |
| bonny.txt, with the ten standby tanks | | 4.1 s | 9 MB |
| bonny.txt, with the ten standby tanks | `--budget 6000` | 0.32 s | 6 MB |
| bonny.txt, with the ten standby tanks | `--histories 1000000 --hours 8760` | 21 s | 101 MB |
| offshore.txt, with the ten standby tanks | `--hours 168` | 5 min | 22 MB |

Finding the offshore example's order takes 0.34 s of that. It climbs steeply with the fleet, to 5 s for 70 skimmers and 100 tanks that all arrive early. An order of the tanks that's the same as an earlier one isn't searched again.

Ten standby tanks make 1,024 sets to search, and a budget leaves fewer. Each hour that a call is put off takes one more run of the search's histories. That only shows in a very long forecast: putting a call off by 8,710 hours, for a slick that lasts all year, took 55 s.

## What's proved

An *assignment* is one skimmer pumping into one tank for one hour. These rules hold for every history, in the forecast, in the search for the order and in `--show`:
- Oil floating, evaporated, dispersed and recovered adds up exactly to the spill, and none is negative.
- Oil is recovered only through assignments. Each recovers the oil in the liters that it pumped, or all that's floating if that's less.
- No skimmer works before it arrives, off shift, or faster than its pump.
- No skimmer works on oil above its viscosity limit, in waves above its limit, or on a film at or below its `min_film`. That's the film that the skimmers before it in the hour have left.
- A tank takes nothing before it arrives, and never more than it has room for. One without a turnaround takes at most its capacity in all. A full one takes nothing until its whole turnaround has passed.
- No skimmer or tank has two assignments in one hour, and the suggested order never lists a skimmer twice.
- The suggested order of tanks has each listed tank once, with its own arrival, capacity and turnaround, and the rest of the scenario is left as it was read.

The response behind "every skimmer, never short of a tank" has no tanks, and keeps all the other rules.

In each history of the forecast, a skimmer's *haul*, which is its oil and liquid, is the sum of its own assignments. The totals for "every skimmer, never short of a tank" are the sums of everyone's.

For standby tanks:
- The calls never cost more than the budget.
- The plan uses just the team's own tanks and the chosen ones, so a tank that isn't called takes nothing. Each chosen tank, and no other, gets a "Call by" hour.
- If every call is made at exactly its "Call by" hour, and the printed orders are followed, the average oil reaches the bar. The program checks this on every run, by trying those hours on the first 512 histories. Working out the bar, a called tank's arrival and the average is only tested.
- With a shift line, every call is at hour 0 or in the shift, and moving it there never makes it later. That it isn't earlier than it needs to be is only tested.

**Making only some of the calls early can miss the bar.** In one case it lost 23% of the oil. Making them all at hour 0 does reach it. That the report warns of this is only tested.

The skimmers' rules are stated once, in [src/history.stet](src/history.stet), and the tanks' in [src/tank_rules.stet](src/tank_rules.stet). The fast simulation stores no assignments, so its proofs keep a list of them that's never built and costs no time.

### Where the proofs stop

- They start from the scenario as it was read, with rates and capacities rounded to liters, and from each hour's viscosity, waves, water and area as the formulas gave them.
- They end at each history's figures, with the oil counted in billionths of the spill. How much oil a billionth is, adding the skimmers' hauls into the storage estimate, taking percentiles and printing are only tested.
- A skimmer's haul is the oil in what it pumped, even if less than that was floating. That the hauls add up to the oil recovered is only tested.
- They say what never happens, so a response in which nobody worked would pass them. That skimmers collect all that they should is only tested.
- They're about runs that finish. That the program doesn't crash or loop is only tested, and any index or conversion that isn't proved safe is checked as it runs.
- A sum of oil is proved to be exact or NaN. That no NaN reaches a report is only tested.
- The fast simulation has its own way to divide by 1,000. It's proved to be within a millionth, and tested to be exact on every float that it can meet.

## What's only tested

- The fast simulation agrees with the plain one. On generated scenarios and the examples, tests compare the oil's count in every hour and each skimmer's haul to the last bit, and also the order and the whole report. Averages, and the totals with unlimited tanks, are added up in another order, so digits far beyond those printed may differ.
- The forecast's percentiles are of the histories that `--show` prints.
- Skimmers collect what they should, in dispatch order, and a tank works again as soon as it's back. Generated scenarios are replayed hour by hour in a plain model, and some forecasts are worked by hand.
- A skimmer stops when the slick is down to its thinnest film. The proof is only about the film that it starts on.
- The weathering formulas agree with cases worked by hand. That checks the arithmetic, and not how real oil behaves.
- Reading scenarios, including that no field is taken as part of a name.
- The windows, including that none has a workable hour once under a millionth of the spill is afloat.
- The report, and that it's the same on each run and on any number of cores.
- The choice among the three orders of tanks, that trying a later one never recovers less on the search's histories, and that the forecast and `--show` follow the order that's printed.
- Which standby tanks are chosen, how late each call can be, how far it's brought forward, and what each adds. On generated scenarios they're compared with a plain model, and the printed calls are replayed as tank lines, to check the budget, the bar, the rest of the report and `--show`.
- The dispatch order comes from a local search, which may miss the best. With up to four skimmers it was rarely over 1% short, but once it was 18% short. On the example it's compared with every possible order of the skimmers, for all three orders of the tanks.
