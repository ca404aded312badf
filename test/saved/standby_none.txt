spill amount=1000m3
oil viscosity=10cSt distilled=20% max_water=70%
weather wind=4m/s waves=0.5m temperature=25C
skimmer name=Brush kind=brush arrives=0h rate=20m3/h swath=20m
standby name=Barge notice=2h capacity=400m3 cost=1200
standby name=Far notice=12h capacity=400m3 cost=100
