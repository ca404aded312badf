Forecast from 1 history of 1 hour. Hours count from the spill.
One history in ten is below "low", half are below "typical", and one in ten is above "high".

USEFUL WINDOWS, by the hour
Skimmer  Kind  From  Until: low  Typical  High  Usual end     In time  Workable
Weir     weir     0          1+       1+    1+  still useful     100%       1 h
"In time" is the chance that the oil still suits it when it arrives.
"Workable" is its typical number of useful hours, without rough seas and time off shift.

CHANCE OF BEING ABLE TO WORK:  # 90% or more   + 50% or more   - 10% or more   . less
Hour  0
Weir  #

DISPATCH ORDER, in m3. Each hour, give free tanks to the skimmers that can work, in this order.
    Skimmer  Oil: low  Typical  High  Oil in its liquid  Chance it's used
1.  Weir          1.0      1.0   1.0                25%              100%

STORAGE NEEDED, in m3, counting what tanks unload ashore
                                      Low  Typical  High
This dispatch, with the listed tanks  4.0      4.0   4.0
  oil                                 1.0      1.0   1.0
  water                               3.0      3.0   3.0
Every skimmer, never short of a tank   10       10    10
  oil                                 2.5      2.5   2.5
  water                               7.5      7.5   7.5
For nine histories in ten, find room for 4.0 m3, or 10 m3 to keep every skimmer working.

EVERY KIND OF SKIMMER, at its usual limits
Kind      Until: low  Typical  High  Usual end     Workable
disc              1+       1+    1+  still useful       1 h
rope_mop          1+       1+    1+  still useful       1 h
drum              1+       1+    1+  still useful       1 h
weir              1+       1+    1+  still useful       1 h
suction           1+       1+    1+  still useful       1 h
brush             1+       1+    1+  still useful       1 h
belt              1+       1+    1+  still useful       1 h

WHERE THE OIL IS AT HOUR 1, in m3
              Low  Typical   High  Average   Share
Floating      845      845    845      845   84.5%
Evaporated    154      154    154      154   15.4%
Dispersed   0.280    0.280  0.280    0.280    0.0%
Recovered     1.0      1.0    1.0      1.0    0.1%
Spilled     1,000    1,000  1,000    1,000  100.0%
