# An invented spill of light crude. The figures are only an illustration.
spill    amount=800..1200bbl
oil      viscosity=5..9cSt distilled=22..28% max_water=55..75%
weather  wind=4..14kn waves=0.3..1.2m temperature=26..30C
skimmer  name=Disc   kind=disc   arrives=2h  rate=20m3/h  swath=10m
skimmer  name=Brush  kind=brush  arrives=5h  rate=30m3/h  swath=15m
tank     name=Boat   arrives=2h  capacity=200bbl  turnaround=3h
tank     name=Barge  arrives=6h  capacity=600bbl
