spill amount=1000m3
oil viscosity=10cSt distilled=20% max_water=70%
weather wind=4m/s waves=1m temperature=25C
shift spilled_at=05:01 starts=06:00 ends=19:00
