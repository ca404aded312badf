spill amount=2bbl
oil viscosity=10cSt distilled=20% max_water=50%
weather wind=0m/s waves=0m temperature=28C
skimmer name=Brush kind=brush arrives=0h rate=50m3/h swath=20m min_film=0mm
tank name=Barge arrives=0h capacity=500m3
