spill amount=1000m3
oil viscosity=10cSt distilled=20% max_water=70%
weather wind=4m/s waves=0.5m temperature=25C
shift spilled_at=23:00 starts=20:00 ends=04:00
skimmer name=Brush kind=brush arrives=0h rate=20m3/h swath=20m
tank name=Bladder arrives=0h capacity=100m3
standby name=Barge notice=6h capacity=400m3 cost=1200
