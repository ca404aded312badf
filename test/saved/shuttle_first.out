Forecast from 20 histories of 24 hours. Hours count from the spill.
One history in ten is below "low", half are below "typical", and one in ten is above "high".

USEFUL WINDOWS, by the hour
Skimmer  Kind   From  Until: low  Typical  High  Usual end     In time  Workable
Brush    brush     1         24+      24+   24+  still useful     100%      23 h
Belt     belt      3         24+      24+   24+  still useful     100%      21 h
"In time" is the chance that the oil still suits it when it arrives.
"Workable" is its typical number of useful hours, without rough seas and time off shift.

CHANCE OF BEING ABLE TO WORK:  # 90% or more   + 50% or more   - 10% or more   . less
Hour   0           12
Brush  .#######################
Belt   ...#####################

DISPATCH ORDER, in bbl. Each hour, give free tanks to the skimmers that can work, in this order.
    Skimmer  Oil: low  Typical   High  Oil in its liquid  Chance it's used
1.  Brush       1,200    1,200  1,200                30%              100%
2.  Belt          846      846    846                27%              100%
Take tanks in this order: Boat, Truck, Coaster, Barge, Bladder.

STORAGE NEEDED, in bbl, counting what tanks unload ashore
                                        Low  Typical   High
This dispatch, with the listed tanks  7,077    7,077  7,077
  oil                                 2,046    2,046  2,046
  water                               5,032    5,032  5,032
Every skimmer, never short of a tank  8,303    8,303  8,303
  oil                                 2,367    2,367  2,367
  water                               5,936    5,936  5,936
For nine histories in ten, find room for 7,077 bbl, or 8,303 bbl to keep every skimmer working.

EVERY KIND OF SKIMMER, at its usual limits
Kind      Until: low  Typical  High  Usual end       Workable
disc              11       11    11  oil too thick       11 h
rope_mop         24+      24+   24+  still useful        24 h
drum             24+      24+   24+  still useful        24 h
weir             24+      24+   24+  still useful        24 h
suction           23       23    23  slick too thin      23 h
brush            24+      24+   24+  still useful        24 h
belt             24+      24+   24+  still useful        24 h

WHERE THE OIL IS AT HOUR 24, in bbl
              Low  Typical   High  Average   Share
Floating    4,503    4,503  4,503    4,503   50.0%
Evaporated  2,418    2,418  2,418    2,418   26.9%
Dispersed      33       33     33       33    0.4%
Recovered   2,046    2,046  2,046    2,046   22.7%
Spilled     9,000    9,000  9,000    9,000  100.0%
