spill amount=1000m3
oil viscosity=10cSt distilled=20% max_water=70%
weather wind=4m/s waves=0.5m temperature=25C
skimmer name=Brush kind=brush arrives=4h rate=20m3/h swath=20m
standby name=Loan notice=0h capacity=10m3 cost=0
standby name=Half-A notice=0h capacity=80m3 cost=300
standby name=Half-B notice=0h capacity=80m3 cost=300
standby name=Barge-B notice=1h capacity=200m3 cost=600
standby name=Barge-A notice=1h capacity=200m3 cost=600
