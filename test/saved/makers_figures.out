Forecast from 20 histories of 18 hours. Hours count from the spill.
One history in ten is below "low", half are below "typical", and one in ten is above "high".

USEFUL WINDOWS, by the hour
Skimmer  Kind      From  Until: low  Typical  High  Usual end       In time  Workable
Mop      rope_mop     1           2        2     2  oil too thick      100%       1 h
Drum     drum         2         18+      18+   18+  still useful       100%      16 h
Vac      suction      1          10       10    10  slick too thin     100%       9 h
"In time" is the chance that the oil still suits it when it arrives.
"Workable" is its typical number of useful hours, without rough seas and time off shift.

CHANCE OF BEING ABLE TO WORK:  # 90% or more   + 50% or more   - 10% or more   . less
Hour  0           12
Mop   .#................
Drum  ..################
Vac   .#########........

DISPATCH ORDER, in bbl. Each hour, give free tanks to the skimmers that can work, in this order.
    Skimmer  Oil: low  Typical  High  Oil in its liquid  Chance it's used
1.  Mop            49       49    49                55%              100%
2.  Drum          753      753   753                37%              100%
3.  Vac            69       69    69                12%              100%
Take tanks in this order: Barge, Boat.

STORAGE NEEDED, in bbl, counting what tanks unload ashore
                                        Low  Typical   High
This dispatch, with the listed tanks  2,700    2,700  2,700
  oil                                   871      871    871
  water                               1,829    1,829  1,829
Every skimmer, never short of a tank  3,890    3,890  3,890
  oil                                 1,108    1,108  1,108
  water                               2,782    2,782  2,782
For nine histories in ten, find room for 2,700 bbl, or 3,890 bbl to keep every skimmer working.

EVERY KIND OF SKIMMER, at its usual limits
Kind      Until: low  Typical  High  Usual end       Workable
disc             18+      18+   18+  still useful        18 h
rope_mop         18+      18+   18+  still useful        18 h
drum             18+      18+   18+  still useful        18 h
weir              15       15    15  slick too thin      15 h
suction           10       10    10  slick too thin       0 h
brush            18+      18+   18+  still useful        18 h
belt             18+      18+   18+  still useful        18 h

WHERE THE OIL IS AT HOUR 18, in bbl
              Low  Typical   High  Average   Share
Floating    1,003    1,003  1,003    1,003   33.4%
Evaporated  1,105    1,105  1,105    1,105   36.8%
Dispersed      21       21     21       21    0.7%
Recovered     871      871    871      871   29.0%
Spilled     3,000    3,000  3,000    3,000  100.0%
