Forecast from 20 histories of 60 hours. Hours count from the spill.
One history in ten is below "low", half are below "typical", and one in ten is above "high".

USEFUL WINDOWS, by the hour
Skimmer  Kind   From  Until: low  Typical  High  Usual end     In time  Workable
Brush    brush     0         60+      60+   60+  still useful     100%      37 h
"In time" is the chance that the oil still suits it when it arrives.
"Workable" is its typical number of useful hours, without rough seas and time off shift.

CHANCE OF BEING ABLE TO WORK:  # 90% or more   + 50% or more   - 10% or more   . less
Hour   0           12          24          36          48
Brush  ###########...........#############...........#############.

DISPATCH ORDER, in m3. Each hour, give free tanks to the skimmers that can work, in this order.
    Skimmer  Oil: low  Typical  High  Oil in its liquid  Chance it's used
1.  Brush         214      214   214                29%              100%
Take tanks in this order: Bladder, Boat, Barge.

STANDBY TANKS, with average oil in m3. The forecast assumes that calls are made at hour 0.
Tank    Cost  Adds  Call by
Boat     500    91  hour 3 (day 1, 11:00)
Barge  1,200    62  hour 34 (day 2, 18:00)
Calling costs 1,700 and adds 162 m3. Calling as late as shown loses up to 1% of the oil.
Make every call at hour 0, or each at the hour shown. Calling only some early can lose more.

STORAGE NEEDED, in m3, counting what tanks unload ashore
                                      Low  Typical  High
This dispatch, with the listed tanks  740      740   740
  oil                                 214      214   214
  water                               526      526   526
Every skimmer, never short of a tank  740      740   740
  oil                                 214      214   214
  water                               526      526   526
For nine histories in ten, find room for 740 m3.

EVERY KIND OF SKIMMER, at its usual limits
Kind      Until: low  Typical  High  Usual end       Workable
disc              10       10    10  oil too thick       10 h
rope_mop          50       50    50  oil too thick       28 h
drum             60+      60+   60+  still useful        37 h
weir              49       49    49  slick too thin      27 h
suction           25       25    25  slick too thin      14 h
brush            60+      60+   60+  still useful        37 h
belt             60+      60+   60+  still useful        37 h

WHERE THE OIL IS AT HOUR 60, in m3
              Low  Typical   High  Average   Share
Floating      484      484    484      484   48.4%
Evaporated    292      292    292      292   29.2%
Dispersed      10       10     10       10    1.0%
Recovered     214      214    214      214   21.4%
Spilled     1,000    1,000  1,000    1,000  100.0%
