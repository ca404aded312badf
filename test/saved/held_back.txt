spill amount=1000m3
oil viscosity=10cSt distilled=20% max_water=70%
weather wind=4m/s waves=0.5m temperature=25C
skimmer name=Vac kind=suction arrives=0h rate=100m3/h swath=20m
skimmer name=Drum kind=drum arrives=0h rate=20m3/h swath=20m max_waves=0.4m
skimmer name=Brush kind=brush arrives=2h rate=20m3/h swath=20m
tank name=Bladder arrives=0h capacity=100m3
