# Invented tanks that the Bonny team could call out. Put these lines after bonny.txt's.
standby  name=Totes        notice=1h   capacity=150bbl                   cost=200
standby  name=Bladder-2    notice=2h   capacity=500bbl                   cost=600
standby  name=Road-tanker  notice=2h   capacity=200bbl    turnaround=3h  cost=900
standby  name=Dracone      notice=6h   capacity=1200bbl                  cost=1500
standby  name=Workboat-2   notice=4h   capacity=600bbl    turnaround=4h  cost=2000
standby  name=Onne-barge   notice=8h   capacity=2500bbl                  cost=3000
standby  name=Supply-boat  notice=5h   capacity=1500bbl   turnaround=6h  cost=4500
standby  name=Warri-barge  notice=24h  capacity=5000bbl                  cost=5000
standby  name=Shore-line   notice=12h  capacity=100bbl    turnaround=0h  cost=6000
standby  name=Coaster      notice=30h  capacity=20000bbl                 cost=15000
