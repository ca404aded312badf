spill amount=1000m3
oil viscosity=10cSt distilled=20% max_water=70%
weather wind=4m/s waves=2.5m temperature=25C
