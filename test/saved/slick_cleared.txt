spill amount=10m3
oil viscosity=10cSt distilled=20% max_water=50%
weather wind=3m/s waves=0.3m temperature=28C
skimmer name=Brush kind=brush arrives=0h rate=50m3/h swath=20m min_film=0mm
skimmer name=Late kind=brush arrives=48h rate=50m3/h swath=20m min_film=0.0005mm
tank name=Barge arrives=0h capacity=500m3
