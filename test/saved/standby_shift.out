Forecast from 20 histories of 28 hours. Hours count from the spill.
One history in ten is below "low", half are below "typical", and one in ten is above "high".

USEFUL WINDOWS, by the hour
Skimmer  Kind   From  Until: low  Typical  High  Usual end     In time  Workable
Brush    brush     1         28+      28+   28+  still useful     100%      13 h
Belt     belt      6         28+      28+   28+  still useful     100%      12 h
"In time" is the chance that the oil still suits it when it arrives.
"Workable" is its typical number of useful hours, without rough seas and time off shift.

CHANCE OF BEING ABLE TO WORK:  # 90% or more   + 50% or more   - 10% or more   . less
Hour   0           12          24
Brush  .#............############..
Belt   ..............############..

DISPATCH ORDER, in bbl. Each hour, give free tanks to the skimmers that can work, in this order.
    Skimmer  Oil: low  Typical  High  Oil in its liquid  Chance it's used
1.  Belt          620      620   620                23%              100%
2.  Brush         526      526   526                28%              100%
Take tanks in this order: Boat, Barge, Bladder.

STANDBY TANKS, with average oil in bbl. The forecast assumes that calls are made at hour 0.
Tank    Cost  Adds  Call by
Boat     400   381  hour 2 (day 1, 18:30)
Tanker   900   192  don't call
Barge    600   520  hour 2 (day 1, 18:30)
Tote      20    36  don't call
Calling costs 1,000 and adds 910 bbl. Calling as late as shown loses up to 1% of the oil.
Make every call at hour 0, or each at the hour shown. Calling only some early can lose more.

STORAGE NEEDED, in bbl, counting what tanks unload ashore
                                        Low  Typical   High
This dispatch, with the listed tanks  4,603    4,603  4,603
  oil                                 1,147    1,147  1,147
  water                               3,457    3,457  3,457
Every skimmer, never short of a tank  5,472    5,472  5,472
  oil                                 1,352    1,352  1,352
  water                               4,120    4,120  4,120
For nine histories in ten, find room for 4,603 bbl, or 5,472 bbl to keep every skimmer working.

EVERY KIND OF SKIMMER, at its usual limits
Kind      Until: low  Typical  High  Usual end      Workable
disc              11       11    11  oil too thick       2 h
rope_mop         28+      28+   28+  still useful       14 h
drum             28+      28+   28+  still useful       14 h
weir             28+      28+   28+  still useful       14 h
suction          28+      28+   28+  still useful       14 h
brush            28+      28+   28+  still useful       14 h
belt             28+      28+   28+  still useful       14 h

WHERE THE OIL IS AT HOUR 28, in bbl
              Low  Typical   High  Average   Share
Floating    5,340    5,340  5,340    5,340   59.3%
Evaporated  2,473    2,473  2,473    2,473   27.5%
Dispersed      40       40     40       40    0.4%
Recovered   1,147    1,147  1,147    1,147   12.7%
Spilled     9,000    9,000  9,000    9,000  100.0%
