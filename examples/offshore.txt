# An invented large spill offshore. The figures are only an illustration. Timings use it with
# --hours 168 --histories 250000.
spill    amount=30000..50000bbl
oil      viscosity=5..9cSt distilled=22..28% max_water=55..75%
weather  wind=4..14kn waves=0.3..1.4m temperature=26..30C
shift    spilled_at=05:00 starts=06:00 ends=18:30

skimmer  name=Disc-1     kind=disc      arrives=8h   rate=78m3/h   swath=36m
skimmer  name=Mop-1      kind=rope_mop  arrives=31h  rate=98m3/h   swath=32m
skimmer  name=Drum-1     kind=drum      arrives=51h  rate=41m3/h   swath=14m
skimmer  name=Weir-1     kind=weir      arrives=32h  rate=18m3/h   swath=32m
skimmer  name=Suction-1  kind=suction   arrives=28h  rate=92m3/h   swath=8m
skimmer  name=Brush-1    kind=brush     arrives=45h  rate=72m3/h   swath=25m
skimmer  name=Belt-1     kind=belt      arrives=47h  rate=117m3/h  swath=22m
skimmer  name=Disc-2     kind=disc      arrives=38h  rate=28m3/h   swath=28m
skimmer  name=Mop-2      kind=rope_mop  arrives=2h   rate=17m3/h   swath=9m
skimmer  name=Drum-2     kind=drum      arrives=42h  rate=84m3/h   swath=8m
skimmer  name=Weir-2     kind=weir      arrives=57h  rate=63m3/h   swath=21m
skimmer  name=Suction-2  kind=suction   arrives=28h  rate=107m3/h  swath=9m
skimmer  name=Brush-2    kind=brush     arrives=34h  rate=43m3/h   swath=36m
skimmer  name=Belt-2     kind=belt      arrives=32h  rate=85m3/h   swath=22m
skimmer  name=Disc-3     kind=disc      arrives=23h  rate=44m3/h   swath=22m
skimmer  name=Mop-3      kind=rope_mop  arrives=49h  rate=73m3/h   swath=26m
skimmer  name=Drum-3     kind=drum      arrives=60h  rate=17m3/h   swath=34m
skimmer  name=Weir-3     kind=weir      arrives=54h  rate=86m3/h   swath=49m
skimmer  name=Suction-3  kind=suction   arrives=7h   rate=38m3/h   swath=48m
skimmer  name=Brush-3    kind=brush     arrives=47h  rate=52m3/h   swath=15m
skimmer  name=Belt-3     kind=belt      arrives=48h  rate=57m3/h   swath=40m
skimmer  name=Disc-4     kind=disc      arrives=60h  rate=69m3/h   swath=40m
skimmer  name=Mop-4      kind=rope_mop  arrives=54h  rate=100m3/h  swath=20m
skimmer  name=Drum-4     kind=drum      arrives=20h  rate=51m3/h   swath=45m
skimmer  name=Weir-4     kind=weir      arrives=57h  rate=78m3/h   swath=40m
skimmer  name=Suction-4  kind=suction   arrives=26h  rate=90m3/h   swath=10m
skimmer  name=Brush-4    kind=brush     arrives=31h  rate=46m3/h   swath=33m
skimmer  name=Belt-4     kind=belt      arrives=27h  rate=100m3/h  swath=19m
skimmer  name=Disc-5     kind=disc      arrives=24h  rate=85m3/h   swath=31m
skimmer  name=Mop-5      kind=rope_mop  arrives=6h   rate=71m3/h   swath=50m
skimmer  name=Drum-5     kind=drum      arrives=33h  rate=28m3/h   swath=18m
skimmer  name=Weir-5     kind=weir      arrives=34h  rate=65m3/h   swath=31m
skimmer  name=Suction-5  kind=suction   arrives=32h  rate=108m3/h  swath=9m
skimmer  name=Brush-5    kind=brush     arrives=31h  rate=20m3/h   swath=27m
skimmer  name=Belt-5     kind=belt      arrives=46h  rate=93m3/h   swath=45m
skimmer  name=Disc-6     kind=disc      arrives=38h  rate=65m3/h   swath=49m
skimmer  name=Mop-6      kind=rope_mop  arrives=11h  rate=36m3/h   swath=40m
skimmer  name=Drum-6     kind=drum      arrives=15h  rate=16m3/h   swath=20m
skimmer  name=Weir-6     kind=weir      arrives=35h  rate=85m3/h   swath=22m
skimmer  name=Suction-6  kind=suction   arrives=26h  rate=80m3/h   swath=30m

tank     name=Tank-1     arrives=36h  capacity=2500bbl  turnaround=7h
tank     name=Tank-2     arrives=42h  capacity=3800bbl  turnaround=3h
tank     name=Tank-3     arrives=24h  capacity=5000bbl  turnaround=5h
tank     name=Tank-4     arrives=33h  capacity=3800bbl  turnaround=3h
tank     name=Tank-5     arrives=30h  capacity=2600bbl  turnaround=6h
tank     name=Tank-6     arrives=32h  capacity=2900bbl  turnaround=8h
tank     name=Tank-7     arrives=26h  capacity=2500bbl  turnaround=11h
tank     name=Tank-8     arrives=39h  capacity=4200bbl  turnaround=12h
tank     name=Tank-9     arrives=1h   capacity=1700bbl  turnaround=11h
tank     name=Tank-10    arrives=37h  capacity=1400bbl
tank     name=Tank-11    arrives=35h  capacity=1900bbl  turnaround=4h
tank     name=Tank-12    arrives=5h   capacity=400bbl   turnaround=7h
tank     name=Tank-13    arrives=15h  capacity=2000bbl  turnaround=12h
tank     name=Tank-14    arrives=11h  capacity=2500bbl  turnaround=5h
tank     name=Tank-15    arrives=10h  capacity=1900bbl  turnaround=5h
tank     name=Tank-16    arrives=42h  capacity=2000bbl  turnaround=7h
tank     name=Tank-17    arrives=29h  capacity=4700bbl  turnaround=10h
tank     name=Tank-18    arrives=7h   capacity=400bbl   turnaround=8h
tank     name=Tank-19    arrives=26h  capacity=1500bbl  turnaround=7h
tank     name=Tank-20    arrives=46h  capacity=3500bbl
tank     name=Tank-21    arrives=38h  capacity=3000bbl
tank     name=Tank-22    arrives=1h   capacity=1700bbl  turnaround=5h
tank     name=Tank-23    arrives=2h   capacity=4900bbl
tank     name=Tank-24    arrives=28h  capacity=4800bbl  turnaround=9h
tank     name=Tank-25    arrives=34h  capacity=1700bbl
