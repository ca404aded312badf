# A light fuel, with the makers' own figures.
spill amount=3000bbl
oil viscosity=40cSt distilled=30% max_water=40% thickening=4
weather wind=9kn waves=0.7m temperature=29C
skimmer name=Mop kind=rope_mop arrives=0.5h rate=90bbl/h swath=15m max_viscosity=250cSt
skimmer name=Drum kind=drum arrives=2h rate=150bbl/h swath=25m efficiency=60%
skimmer name=Vac kind=suction arrives=1h rate=200bbl/h swath=10m max_waves=0.7m
tank name=Boat arrives=0h capacity=400bbl turnaround=1.5h
tank name=Barge arrives=3h capacity=1500bbl
