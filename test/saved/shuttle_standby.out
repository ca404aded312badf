Forecast from 20 histories of 72 hours. Hours count from the spill.
One history in ten is below "low", half are below "typical", and one in ten is above "high".

USEFUL WINDOWS, by the hour
Skimmer  Kind   From  Until: low  Typical  High  Usual end     In time  Workable
Brush    brush     0         72+      72+   72+  still useful     100%      72 h
"In time" is the chance that the oil still suits it when it arrives.
"Workable" is its typical number of useful hours, without rough seas and time off shift.

CHANCE OF BEING ABLE TO WORK:  # 90% or more   + 50% or more   - 10% or more   . less
Hour   0           12          24          36          48          60
Brush  ########################################################################

DISPATCH ORDER, in m3. Each hour, give free tanks to the skimmers that can work, in this order.
    Skimmer  Oil: low  Typical  High  Oil in its liquid  Chance it's used
1.  Brush         828      828   828                30%              100%
Take tanks in this order: Boat, Barge.

STANDBY TANKS, with average oil in m3. The forecast assumes that calls are made at hour 0.
Tank  Cost  Adds  Call by
Boat   100   438  hour 2
Calling costs 100 and adds 438 m3. Calling as late as shown loses up to 1% of the oil.

STORAGE NEEDED, in m3, counting what tanks unload ashore
                                        Low  Typical   High
This dispatch, with the listed tanks  2,800    2,800  2,800
  oil                                   828      828    828
  water                               1,972    1,972  1,972
Every skimmer, never short of a tank  3,600    3,600  3,600
  oil                                 1,020    1,020  1,020
  water                               2,579    2,579  2,579
For nine histories in ten, find room for 2,800 m3, or 3,600 m3 to keep every skimmer working.

EVERY KIND OF SKIMMER, at its usual limits
Kind      Until: low  Typical  High  Usual end       Workable
disc              15       15    15  oil too thick       15 h
rope_mop          58       58    58  oil too thick       58 h
drum             72+      72+   72+  still useful        72 h
weir              45       45    45  slick too thin      45 h
suction           28       28    28  slick too thin      28 h
brush            72+      72+   72+  still useful        72 h
belt             72+      72+   72+  still useful        72 h

WHERE THE OIL IS AT HOUR 72, in m3
              Low  Typical   High  Average   Share
Floating      571      571    571      571   28.6%
Evaporated    588      588    588      588   29.4%
Dispersed      13       13     13       13    0.6%
Recovered     828      828    828      828   41.4%
Spilled     2,000    2,000  2,000    2,000  100.0%
