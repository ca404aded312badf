spill amount=1000m3
oil viscosity=10cSt distilled=20% max_water=70%
weather wind=4m/s waves=0.5m temperature=25C
skimmer name=Weir kind=weir arrives=0h rate=10m3/h swath=20m
tank name=Tote arrives=0h capacity=4m3
