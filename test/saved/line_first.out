Forecast from 20 histories of 24 hours. Hours count from the spill.
One history in ten is below "low", half are below "typical", and one in ten is above "high".

USEFUL WINDOWS, by the hour
Skimmer  Kind   From  Until: low  Typical  High  Usual end     In time  Workable
Brush    brush     2         24+      24+   24+  still useful     100%      22 h
"In time" is the chance that the oil still suits it when it arrives.
"Workable" is its typical number of useful hours, without rough seas and time off shift.

CHANCE OF BEING ABLE TO WORK:  # 90% or more   + 50% or more   - 10% or more   . less
Hour   0           12
Brush  ..######################

DISPATCH ORDER, in m3. Each hour, give free tanks to the skimmers that can work, in this order.
    Skimmer  Oil: low  Typical  High  Oil in its liquid  Chance it's used
1.  Brush         642      642   642                29%              100%
Take tanks in this order: Barge, Line.

STORAGE NEEDED, in m3, counting what tanks unload ashore
                                        Low  Typical   High
This dispatch, with the listed tanks  2,200    2,200  2,200
  oil                                   642      642    642
  water                               1,558    1,558  1,558
Every skimmer, never short of a tank  2,200    2,200  2,200
  oil                                   642      642    642
  water                               1,558    1,558  1,558
For nine histories in ten, find room for 2,200 m3.

EVERY KIND OF SKIMMER, at its usual limits
Kind      Until: low  Typical  High  Usual end      Workable
disc              10       10    10  oil too thick      10 h
rope_mop         24+      24+   24+  still useful       24 h
drum             24+      24+   24+  still useful       24 h
weir             24+      24+   24+  still useful       24 h
suction          24+      24+   24+  still useful       24 h
brush            24+      24+   24+  still useful       24 h
belt             24+      24+   24+  still useful       24 h

WHERE THE OIL IS AT HOUR 24, in m3
              Low  Typical   High  Average   Share
Floating    3,010    3,010  3,010    3,010   60.2%
Evaporated  1,337    1,337  1,337    1,337   26.7%
Dispersed      12       12     12       12    0.2%
Recovered     642      642    642      642   12.8%
Spilled     5,000    5,000  5,000    5,000  100.0%
