spill amount=1000m3
oil viscosity=10cSt distilled=15% max_water=0%
weather wind=1m/s waves=0.6m temperature=28C
shift spilled_at=21:00 starts=06:00 ends=19:00
skimmer name=Disc kind=disc arrives=0h rate=10m3/h swath=50m
skimmer name=Brush kind=brush arrives=0h rate=20m3/h swath=10m
standby name=Barge notice=4h capacity=80m3 cost=3000
standby name=Bladder notice=6h capacity=80m3 cost=2000
