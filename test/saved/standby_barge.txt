spill amount=1000m3
oil viscosity=10cSt distilled=20% max_water=70%
weather wind=4m/s waves=0.5m temperature=25C
skimmer name=Brush kind=brush arrives=0h rate=20m3/h swath=20m
tank name=Bladder arrives=0h capacity=100m3
standby name=Tanker notice=2h capacity=5000m3 cost=9000
standby name=Barge notice=2h capacity=375m3 cost=1200
standby name=Tote notice=1h capacity=30m3 cost=50
