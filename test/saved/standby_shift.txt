spill amount=9000bbl
oil viscosity=9cSt distilled=20% max_water=70%
weather wind=4m/s waves=0.5m temperature=25C
shift spilled_at=16:30 starts=06:00 ends=19:00
skimmer name=Brush kind=brush arrives=1h rate=30m3/h swath=20m
skimmer name=Belt kind=belt arrives=6h rate=40m3/h swath=25m
tank name=Bladder arrives=0h capacity=700bbl
standby name=Boat notice=3.5h capacity=600bbl turnaround=2h cost=400
standby name=Tanker notice=16h capacity=20000bbl cost=900
standby name=Barge notice=5h capacity=2200bbl cost=600
standby name=Tote notice=1h capacity=150bbl cost=20
