spill amount=100m3
oil viscosity=10cSt distilled=20% max_water=70%
weather wind=6m/s waves=0.5m temperature=25C
skimmer name=Brush kind=brush arrives=0h rate=100m3/h swath=60m
tank name=Barge arrives=6h capacity=500m3
tank name=Tanker arrives=6h capacity=4000m3
