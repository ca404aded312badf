Forecast from 20 histories of 24 hours. Hours count from the spill.
One history in ten is below "low", half are below "typical", and one in ten is above "high".

USEFUL WINDOWS, by the hour
Skimmer  Kind   From  Until: low  Typical  High  Usual end     In time  Workable
Disc     disc      0         24+      24+   24+  still useful     100%      13 h
Brush    brush     0         24+      24+   24+  still useful     100%      13 h
"In time" is the chance that the oil still suits it when it arrives.
"Workable" is its typical number of useful hours, without rough seas and time off shift.

CHANCE OF BEING ABLE TO WORK:  # 90% or more   + 50% or more   - 10% or more   . less
Hour   0           12
Disc   .........#############..
Brush  .........#############..

DISPATCH ORDER, in m3. Each hour, give free tanks to the skimmers that can work, in this order.
    Skimmer  Oil: low  Typical  High  Oil in its liquid  Chance it's used
1.  Disc           68       68    68                85%              100%
2.  Brush          64       64    64                80%              100%
Take tanks in this order: Barge, Bladder.

STANDBY TANKS, with average oil in m3. The forecast assumes that calls are made at hour 0.
Tank      Cost  Adds  Call by
Barge    3,000    64  hour 10 (day 2, 07:00)
Bladder  2,000    64  hour 12 (day 2, 09:00)
Calling costs 5,000 and adds 132 m3. Calling as late as shown loses up to 1% of the oil.
Make every call at hour 0, or each at the hour shown. Calling only some early can lose more.

STORAGE NEEDED, in m3, counting what tanks unload ashore
                                      Low  Typical  High
This dispatch, with the listed tanks  160      160   160
  oil                                 132      132   132
  water                                28       28    28
Every skimmer, never short of a tank  389      389   389
  oil                                 318      318   318
  water                                71       71    71
For nine histories in ten, find room for 160 m3, or 389 m3 to keep every skimmer working.

EVERY KIND OF SKIMMER, at its usual limits
Kind      Until: low  Typical  High  Usual end     Workable
disc             24+      24+   24+  still useful      13 h
rope_mop         24+      24+   24+  still useful      13 h
drum             24+      24+   24+  still useful      13 h
weir             24+      24+   24+  still useful      13 h
suction          24+      24+   24+  still useful       0 h
brush            24+      24+   24+  still useful      13 h
belt             24+      24+   24+  still useful      13 h

WHERE THE OIL IS AT HOUR 24, in m3
              Low  Typical   High  Average   Share
Floating      646      646    646      646   64.6%
Evaporated    219      219    219      219   21.9%
Dispersed     3.4      3.4    3.4      3.4    0.3%
Recovered     132      132    132      132   13.2%
Spilled     1,000    1,000  1,000    1,000  100.0%
