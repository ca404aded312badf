Forecast from 20 histories of 24 hours. Hours count from the spill.
One history in ten is below "low", half are below "typical", and one in ten is above "high".

USEFUL WINDOWS, by the hour
Skimmer  Kind   From  Until: low  Typical  High  Usual end     In time  Workable
Brush    brush     0         24+      24+   24+  still useful     100%      13 h
"In time" is the chance that the oil still suits it when it arrives.
"Workable" is its typical number of useful hours, without rough seas and time off shift.

CHANCE OF BEING ABLE TO WORK:  # 90% or more   + 50% or more   - 10% or more   . less
Hour   0           12
Brush  ........#############...

DISPATCH ORDER, in m3. Each hour, give free tanks to the skimmers that can work, in this order.
    Skimmer  Oil: low  Typical  High  Oil in its liquid  Chance it's used
1.  Brush          67       67    67                26%              100%

STANDBY TANKS, with average oil in m3. The forecast assumes that calls are made at hour 0.
Tank    Cost  Adds  Call by
Barge  1,200    67  hour 0 (day 1, 22:00)
Calling costs 1,200 and adds 67 m3. Calling as late as shown loses up to 1% of the oil.

STORAGE NEEDED, in m3, counting what tanks unload ashore
                                      Low  Typical  High
This dispatch, with the listed tanks  260      260   260
  oil                                  67       67    67
  water                               193      193   193
Every skimmer, never short of a tank  260      260   260
  oil                                  67       67    67
  water                               193      193   193
For nine histories in ten, find room for 260 m3.

EVERY KIND OF SKIMMER, at its usual limits
Kind      Until: low  Typical  High  Usual end      Workable
disc              10       10    10  oil too thick       2 h
rope_mop         24+      24+   24+  still useful       13 h
drum             24+      24+   24+  still useful       13 h
weir             24+      24+   24+  still useful       13 h
suction          24+      24+   24+  still useful       13 h
brush            24+      24+   24+  still useful       13 h
belt             24+      24+   24+  still useful       13 h

WHERE THE OIL IS AT HOUR 24, in m3
              Low  Typical   High  Average   Share
Floating      658      658    658      658   65.8%
Evaporated    271      271    271      271   27.1%
Dispersed     4.2      4.2    4.2      4.2    0.4%
Recovered      67       67     67       67    6.7%
Spilled     1,000    1,000  1,000    1,000  100.0%
