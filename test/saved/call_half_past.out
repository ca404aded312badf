Forecast from 20 histories of 30 hours. Hours count from the spill.
One history in ten is below "low", half are below "typical", and one in ten is above "high".

USEFUL WINDOWS, by the hour
Skimmer  Kind   From  Until: low  Typical  High  Usual end     In time  Workable
Brush    brush     0         30+      30+   30+  still useful     100%      16 h
"In time" is the chance that the oil still suits it when it arrives.
"Workable" is its typical number of useful hours, without rough seas and time off shift.

CHANCE OF BEING ABLE TO WORK:  # 90% or more   + 50% or more   - 10% or more   . less
Hour   0           12          24
Brush  ####............############..

DISPATCH ORDER, in m3. Each hour, give free tanks to the skimmers that can work, in this order.
    Skimmer  Oil: low  Typical  High  Oil in its liquid  Chance it's used
1.  Brush         102      102   102                32%              100%
Take tanks in this order: Bladder, Barge.

STANDBY TANKS, with average oil in m3. The forecast assumes that calls are made at hour 0.
Tank    Cost  Adds  Call by
Barge  1,200    53  hour 4 (day 1, 18:30)
Calling costs 1,200 and adds 53 m3. Calling as late as shown loses up to 1% of the oil.

STORAGE NEEDED, in m3, counting what tanks unload ashore
                                      Low  Typical  High
This dispatch, with the listed tanks  320      320   320
  oil                                 102      102   102
  water                               218      218   218
Every skimmer, never short of a tank  320      320   320
  oil                                 102      102   102
  water                               218      218   218
For nine histories in ten, find room for 320 m3.

EVERY KIND OF SKIMMER, at its usual limits
Kind      Until: low  Typical  High  Usual end       Workable
disc              10       10    10  oil too thick        4 h
rope_mop         30+      30+   30+  still useful        16 h
drum             30+      30+   30+  still useful        16 h
weir             30+      30+   30+  still useful        16 h
suction           25       25    25  slick too thin      13 h
brush            30+      30+   30+  still useful        16 h
belt             30+      30+   30+  still useful        16 h

WHERE THE OIL IS AT HOUR 30, in m3
              Low  Typical   High  Average   Share
Floating      618      618    618      618   61.8%
Evaporated    275      275    275      275   27.5%
Dispersed     5.1      5.1    5.1      5.1    0.5%
Recovered     102      102    102      102   10.2%
Spilled     1,000    1,000  1,000    1,000  100.0%
