spill amount=1000m3
oil viscosity=10cSt distilled=20% max_water=70%
weather wind=4m/s waves=0.5m temperature=25C
shift spilled_at=08:00 starts=06:00 ends=19:00
skimmer name=Brush kind=brush arrives=0h rate=20m3/h swath=20m
tank name=Bladder arrives=0h capacity=100m3
standby name=Boat notice=2h capacity=380m3 cost=500
standby name=Barge notice=5h capacity=260m3 cost=1200
