spill amount=5000m3
oil viscosity=10cSt distilled=20% max_water=70%
weather wind=4m/s waves=0.5m temperature=25C
skimmer name=Brush kind=brush arrives=2h rate=100m3/h swath=30m
tank name=Line arrives=0h capacity=5m3 turnaround=0h
tank name=Barge arrives=0h capacity=3000m3
