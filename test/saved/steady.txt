# Nothing here is uncertain, so the report in steady.out can be checked by hand.
spill    amount=1000m3
oil      viscosity=10cSt distilled=20% max_water=70%
weather  wind=4m/s waves=0.5m temperature=25C
skimmer  name=Disc   kind=disc   arrives=2h  rate=10m3/h  swath=20m  max_viscosity=500cSt
skimmer  name=Brush  kind=brush  arrives=3h  rate=5m3/h   swath=20m
skimmer  name=Late   kind=weir   arrives=9h  rate=50m3/h  swath=20m  min_film=4mm
tank     name=Barge  arrives=0h  capacity=45m3
