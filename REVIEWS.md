# Reviews

## 2027-01-09, at f4300a0
No bug found.

### What was tried
- 12,000 generated scenarios in steady weather, against a separate model. The oil recovered agreed in all. Every printed call was at hour 0 or in the shift, and following the calls kept to the bar.
- About 6,000 more with standby tanks, working out the chosen set, "Adds", "Call by" and the rest of the report from README.md's rules. All agreed, apart from four that are the case in point 3 below.
- 5,000 scenarios at the limits of every quantity, with up to 66 skimmers. None gave a panic, a NaN or a negative figure, and the shares of the oil always added up.
- The forecast's percentiles and windows against `--show`, for 1 to 600 histories, and the same report on 1, 2 and 4 cores.
- Odd text: CRLF, byte order marks, UTF-16, Yoruba and Chinese names, misspelled numbers, times and costs, a file that's cut short or given twice, and the report as input. Also a link, a pipe, a folder and a full disk.
- Large input: 2,000 tanks took 0.03 s, and ten standby tanks at the largest options took 17 s.

### For the owner to decide
These keep to the written rules, but could hurt a team.

**1. Making one call well before its "Call by" hour can lose far more than 1%.** A team will read "by" as "at any time up to", and the report doesn't warn them. With `--hours 24`:

    spill amount=1000m3
    oil viscosity=10cSt distilled=15% max_water=0%
    weather wind=1m/s waves=0.6m temperature=28C
    shift spilled_at=21:00 starts=06:00 ends=19:00
    skimmer name=Disc kind=disc arrives=0h rate=10m3/h swath=50m
    skimmer name=Brush kind=brush arrives=0h rate=20m3/h swath=10m
    standby name=A notice=6h capacity=50m3 cost=3000
    standby name=B notice=6h capacity=50m3 cost=3000
    standby name=C notice=12h capacity=5m3 turnaround=4h cost=200

It says to call A by hour 11, B by hour 13 and C by hour 0, which recovers 91 m3. Calling A at once and B at hour 13 meets every deadline, but with the printed orders it recovers 76 m3, or 16% less. Moving one call to hour 0 missed the bar in 20 of 1,575 generated scenarios that had two or more calls, with one put off. Should the hours be safe for any earlier call, or should the report say that they aren't?

**2. The search can hold back a skimmer that's worth sending, even in a fleet of three.** README.md says that it may miss the best order, but not by how much. With `--hours 12`:

    spill amount=100m3
    oil viscosity=10cSt distilled=25% max_water=70%
    weather wind=3m/s waves=0.3m temperature=28C
    shift spilled_at=03:30 starts=14:00 ends=01:30
    skimmer name=Small kind=brush arrives=0h rate=20m3/h swath=20m
    skimmer name=Big kind=brush arrives=1h rate=100m3/h swath=50m
    skimmer name=Belt kind=belt arrives=2h rate=50m3/h swath=20m
    tank name=Barge arrives=6h capacity=200m3
    tank name=Line arrives=0h capacity=1000m3 turnaround=0h

It sends Small and Big, holds back Belt, and recovers 38 m3. Without Small's line, it sends Belt and Big, and recovers 47 m3. That was the worst of 12,000 scenarios with up to four skimmers, and only six were over 1% short of the best order. Should a small fleet have every order tried?

**3. The open question in NOTES.md still stands.** In four scenarios, the ticket's hours for night calls would have lost 1.1% to 2.0% of the oil. As README.md says, the report then gave an earlier hour for a call that was already in the shift, by one or two hours.

## 2027-01-09, at 9ab1801
One bug found. This review looked where the last one didn't.

### Bug: with `min_film=0mm`, a skimmer is "still useful" long after the oil has gone
With the default options:

    spill amount=10m3
    oil viscosity=10cSt distilled=20% max_water=50%
    weather wind=3m/s waves=0.3m temperature=28C
    skimmer name=Brush kind=brush arrives=0h rate=50m3/h swath=20m min_film=0mm
    tank name=Barge arrives=0h capacity=500m3

**The right answer** is a window that ends at hour 1, with "slick too thin" and 1 workable hour. Brush clears the slick in its first hour. `--show 1` has 0 floating from hour 1-2 on, and no later assignment. SPEC.md asks how long a skimmer stays useful, and with no oil to collect it isn't. The program accepts 0mm, and it's the natural way to enter a skimmer that has no film limit.

**The program** reports 0 floating, and yet marks all 72 hours `#`, and says:

    Brush    brush     0         72+      72+   72+  still useful     100%      72 h

- It gives the right answer with `min_film=0.001mm`. It does with `amount=28m3` too, but with no other whole amount from 1 to 400 m3, though 344 of them end with 0 floating.
- Ranges don't help: `amount=50..200bbl` and `wind=4..14kn` give the same row.
- A second such skimmer that arrives at hour 48 is held back, but is shown as 100% in time, with 24 workable hours.
- It also happens when the sea takes the oil. With no tank, `wind=20m/s`, `max_water=0%` and `--hours 240`, it reports 0 floating and 240 workable hours.

### What was tried
- 1,500 generated scenarios in changing weather, against a separate model that took the same random draws and the printed orders. They had up to 65 skimmers, 70 tanks and 70,000 histories. Every figure and timeline mark agreed. So did bonny.txt at 1,000,000 histories and at 8,760 hours, and offshore.txt at 70,000 histories.
- The same 1,500 in a build without AVX-512, and a third of them in a development build, which keeps every guard. The reports were identical.
- 1,979 more in which standby tanks were called, with the calls replayed in the model. All but two reports agreed. One differed by a liter in one history, and the other by a workable hour, which led to the bug above.
- Every order of up to four skimmers, and of up to four tanks, in 1,430 scenarios in changing weather. The skimmers' order was over 1% short just once, by 1.4%. For the tanks, see point 1.
- Misspelled, repeated and extreme options, and a closed input or output.
- Time, with many ties: 40, 80 and 160 identical skimmers, with as many tanks, took 0.5 s, 4 s and 35 s. Twenty skimmers with 2,000 small tanks, or with a heavy oil for 8,760 hours, took under 3 s.

### For the owner to decide
These keep to the written rules, but could mislead a team. The last review's three points are still open.

**1. A shuttling tank is taken after a larger barge, which can lose 15% of the oil.** With the default options:

    spill amount=2000m3
    oil viscosity=10cSt distilled=20% max_water=70%
    weather wind=3m/s waves=0.3m temperature=28C
    skimmer name=Brush kind=brush arrives=0h rate=50m3/h swath=20m
    tank name=Barge arrives=0h capacity=1000m3
    standby name=Boat notice=0h capacity=100m3 turnaround=2h cost=100

It says to take Barge and then Boat, and to call Boat by hour 22, and recovers 706 m3. Taking Boat first, from hour 0, recovers 828 m3, since Barge then covers its trips ashore. README.md says to list the tanks in a third order to try it, but a standby tank always comes after the team's own. Among the 1,430 scenarios, another order of the tanks was over 1% better in 72, and over 5% better in 16. Should the search also try an order that begins with the tanks that have a turnaround?

**2. Beyond 72 hours, the timeline's key can read as ruling out sure work.** Each mark then averages several hours, and neither the report nor README.md says so. Take the bug's scenario with `amount=20m3` and no `min_film`. Brush is sure to work in hour 0, and recovers 15 m3. That's marked `#` by default, but with `--hours 720` it's `-`, and with `--hours 2160` the whole row is `.`, for a chance below 10%. Should the key say how many hours a mark averages?

**3. "Calling as late as shown loses up to 1% of the oil" holds only for the first 512 histories.** README.md says so, but the report doesn't. Over all 4,096, late calls lost more than 1% in 85 of the 1,979 scenarios. The worst was 2.4%, so the harm is small.
