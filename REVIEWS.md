# Reviews

## 2027-01-09, at f4300a0
No bug found.

### What was tried
- 12,000 generated scenarios in steady weather, against a separate model. The oil recovered agreed in all. Every printed call was at hour 0 or in the shift, and following the calls kept to the bar.
- About 6,000 more with standby tanks, working out the chosen set, "Adds", "Call by" and the rest of the report from README.md's rules. All agreed, apart from four that are the case in point 3 below.
- 5,000 scenarios at the limits of every quantity, with up to 66 skimmers. None gave a panic, a NaN or a negative figure, and the shares of the oil always added up.
- The forecast's percentiles and windows against `--show`, for 1 to 600 histories, and the same report on 1, 2 and 4 cores.
- Odd text: CRLF, byte order marks, UTF-16, Yoruba and Chinese names, misspelled numbers, times and costs, a file that's cut short or given twice, and the report as input. Also a link, a pipe, a folder and a full disk.
- Large input: 2,000 tanks took 0.03 s, and ten standby tanks at the largest options took 17 s.

### For the owner to decide
These keep to the written rules, but could hurt a team.

**1. Making one call well before its "Call by" hour can lose far more than 1%.** A team will read "by" as "at any time up to", and the report doesn't warn them. With `--hours 24`:

    spill amount=1000m3
    oil viscosity=10cSt distilled=15% max_water=0%
    weather wind=1m/s waves=0.6m temperature=28C
    shift spilled_at=21:00 starts=06:00 ends=19:00
    skimmer name=Disc kind=disc arrives=0h rate=10m3/h swath=50m
    skimmer name=Brush kind=brush arrives=0h rate=20m3/h swath=10m
    standby name=A notice=6h capacity=50m3 cost=3000
    standby name=B notice=6h capacity=50m3 cost=3000
    standby name=C notice=12h capacity=5m3 turnaround=4h cost=200

It says to call A by hour 11, B by hour 13 and C by hour 0, which recovers 91 m3. Calling A at once and B at hour 13 meets every deadline, but with the printed orders it recovers 76 m3, or 16% less. Moving one call to hour 0 missed the bar in 20 of 1,575 generated scenarios that had two or more calls, with one put off. Should the hours be safe for any earlier call, or should the report say that they aren't?

**2. The search can hold back a skimmer that's worth sending, even in a fleet of three.** README.md says that it may miss the best order, but not by how much. With `--hours 12`:

    spill amount=100m3
    oil viscosity=10cSt distilled=25% max_water=70%
    weather wind=3m/s waves=0.3m temperature=28C
    shift spilled_at=03:30 starts=14:00 ends=01:30
    skimmer name=Small kind=brush arrives=0h rate=20m3/h swath=20m
    skimmer name=Big kind=brush arrives=1h rate=100m3/h swath=50m
    skimmer name=Belt kind=belt arrives=2h rate=50m3/h swath=20m
    tank name=Barge arrives=6h capacity=200m3
    tank name=Line arrives=0h capacity=1000m3 turnaround=0h

It sends Small and Big, holds back Belt, and recovers 38 m3. Without Small's line, it sends Belt and Big, and recovers 47 m3. That was the worst of 12,000 scenarios with up to four skimmers, and only six were over 1% short of the best order. Should a small fleet have every order tried?

**3. The open question in NOTES.md still stands.** In four scenarios, the ticket's hours for night calls would have lost 1.1% to 2.0% of the oil. As README.md says, the report then gave an earlier hour for a call that was already in the shift, by one or two hours.
