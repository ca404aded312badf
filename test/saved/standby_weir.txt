spill amount=2000m3
oil viscosity=10cSt distilled=20% max_water=70%
weather wind=4m/s waves=0.5m temperature=25C
skimmer name=Brush kind=brush arrives=0h rate=20m3/h swath=20m
skimmer name=Weir kind=weir arrives=0h rate=60m3/h swath=20m
standby name=Barge notice=3h capacity=900m3 cost=2500000
tank name=Line arrives=0h capacity=20m3 turnaround=0h
