spill amount=9000bbl
oil viscosity=10cSt distilled=20% max_water=70%
weather wind=4m/s waves=0.5m temperature=27C
skimmer name=Brush kind=brush arrives=1h rate=30m3/h swath=20m
skimmer name=Belt kind=belt arrives=3h rate=30m3/h swath=15m
tank name=Bladder arrives=0h capacity=500bbl
tank name=Coaster arrives=0h capacity=2000bbl turnaround=12h
tank name=Truck arrives=1h capacity=150bbl turnaround=1.5h
tank name=Barge arrives=4h capacity=1000bbl
tank name=Boat arrives=2h capacity=500bbl turnaround=2h
