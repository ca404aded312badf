spill    amount=4000..6000bbl
oil      viscosity=5..9cSt distilled=22..28% max_water=55..75%
weather  wind=4..14kn waves=0.3..1.4m temperature=26..30C
shift    spilled_at=05:00 starts=06:00 ends=19:00
skimmer  name=Jetty-disc   kind=disc   arrives=2h   rate=20m3/h   swath=10m
skimmer  name=Jetty-weir   kind=weir   arrives=2h   rate=60m3/h   swath=15m
skimmer  name=Onne-drum    kind=drum   arrives=5h   rate=25m3/h   swath=15m  max_waves=1.2m
skimmer  name=Onne-brush   kind=brush  arrives=8h   rate=40m3/h   swath=12m
skimmer  name=Warri-disc   kind=disc   arrives=26h  rate=30m3/h   swath=20m
tank     name=Bladder      arrives=2h  capacity=500bbl
tank     name=Workboat     arrives=3h  capacity=600bbl   turnaround=4h
tank     name=Barge        arrives=9h  capacity=2500bbl
standby name=Workboat-2 notice=4h capacity=600bbl turnaround=4h cost=2000
standby name=Dracone notice=6h capacity=1500bbl cost=1500
