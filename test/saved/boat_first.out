Forecast from 20 histories of 12 hours. Hours count from the spill.
One history in ten is below "low", half are below "typical", and one in ten is above "high".

USEFUL WINDOWS, by the hour
Skimmer  Kind   From  Until: low  Typical  High  Usual end     In time  Workable
Brush    brush     0         12+      12+   12+  still useful     100%      12 h
Late     belt     30         12+      12+   12+  still useful        -       0 h
"In time" is the chance that the oil still suits it when it arrives.
"Workable" is its typical number of useful hours, without rough seas and time off shift.

CHANCE OF BEING ABLE TO WORK:  # 90% or more   + 50% or more   - 10% or more   . less
Hour   0
Brush  ############
Late   ............

DISPATCH ORDER, in m3. Each hour, give free tanks to the skimmers that can work, in this order.
    Skimmer  Oil: low  Typical  High  Oil in its liquid  Chance it's used
1.  Brush          88       88    88                40%              100%
Take tanks in this order: Boat, Bladder, Barge.
Hold back Late: it arrives after the forecast ends.

STORAGE NEEDED, in m3, counting what tanks unload ashore
                                      Low  Typical  High
This dispatch, with the listed tanks  220      220   220
  oil                                  88       88    88
  water                               132      132   132
Every skimmer, never short of a tank  240      240   240
  oil                                  94       94    94
  water                               146      146   146
For nine histories in ten, find room for 220 m3, or 240 m3 to keep every skimmer working.

EVERY KIND OF SKIMMER, at its usual limits
Kind      Until: low  Typical  High  Usual end      Workable
disc              10       10    10  oil too thick      10 h
rope_mop         12+      12+   12+  still useful       12 h
drum             12+      12+   12+  still useful       12 h
weir             12+      12+   12+  still useful       12 h
suction          12+      12+   12+  still useful       12 h
brush            12+      12+   12+  still useful       12 h
belt             12+      12+   12+  still useful       12 h

WHERE THE OIL IS AT HOUR 12, in m3
              Low  Typical   High  Average   Share
Floating      668      668    668      668   66.8%
Evaporated    242      242    242      242   24.2%
Dispersed     2.3      2.3    2.3      2.3    0.2%
Recovered      88       88     88       88    8.8%
Spilled     1,000    1,000  1,000    1,000  100.0%
