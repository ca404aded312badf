spill amount=1000m3
oil viscosity=10cSt distilled=20% max_water=70%
weather wind=4m/s waves=0.5m temperature=25C
skimmer name=Brush kind=brush arrives=0h rate=20m3/h swath=20m
skimmer name=Late kind=belt arrives=30h rate=90m3/h swath=20m
tank name=Boat arrives=0h capacity=40m3 turnaround=2h
tank name=Bladder arrives=0h capacity=60m3
tank name=Barge arrives=10h capacity=90m3
