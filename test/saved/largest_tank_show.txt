spill amount=1000m3
oil viscosity=10cSt distilled=20% max_water=70%
weather wind=4m/s waves=0.5m temperature=25C
skimmer name=Brush kind=brush arrives=0h rate=20m3/h swath=20m
tank name=Line arrives=0h capacity=2m3 turnaround=0h
tank name=Tote-B arrives=0h capacity=8m3
tank name=Tote-A arrives=0h capacity=8m3
tank name=Boat arrives=0h capacity=20m3 turnaround=2h
tank name=Barge arrives=0h capacity=45m3
