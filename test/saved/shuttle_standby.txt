spill amount=2000m3
oil viscosity=10cSt distilled=20% max_water=70%
weather wind=3m/s waves=0.3m temperature=28C
skimmer name=Brush kind=brush arrives=0h rate=50m3/h swath=20m
tank name=Barge arrives=0h capacity=1000m3
standby name=Boat notice=0h capacity=100m3 turnaround=2h cost=100
