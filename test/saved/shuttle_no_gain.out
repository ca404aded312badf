Forecast from 20 histories of 24 hours. Hours count from the spill.
One history in ten is below "low", half are below "typical", and one in ten is above "high".

USEFUL WINDOWS, by the hour
Skimmer  Kind   From  Until: low  Typical  High  Usual end     In time  Workable
Brush    brush     1         24+      24+   24+  still useful     100%      23 h
Belt     belt      3         24+      24+   24+  still useful     100%      21 h
"In time" is the chance that the oil still suits it when it arrives.
"Workable" is its typical number of useful hours, without rough seas and time off shift.

CHANCE OF BEING ABLE TO WORK:  # 90% or more   + 50% or more   - 10% or more   . less
Hour   0           12
Brush  .#######################
Belt   ...#####################

DISPATCH ORDER, in bbl. Each hour, give free tanks to the skimmers that can work, in this order.
    Skimmer  Oil: low  Typical   High  Oil in its liquid  Chance it's used
1.  Brush       1,985    1,985  1,985                32%              100%
2.  Belt          420      420    420                28%              100%
Take tanks in this order: Coaster, Barge, Boat, Bladder, Truck.

STORAGE NEEDED, in bbl, counting what tanks unload ashore
                                         Low  Typical    High
This dispatch, with the listed tanks   7,677    7,677   7,677
  oil                                  2,406    2,406   2,406
  water                                5,272    5,272   5,272
Every skimmer, never short of a tank  12,643   12,643  12,643
  oil                                  3,686    3,686   3,686
  water                                8,956    8,956   8,956
For nine histories in ten, find room for 7,677 bbl, or 12,643 bbl to keep every skimmer working.

EVERY KIND OF SKIMMER, at its usual limits
Kind      Until: low  Typical  High  Usual end       Workable
disc              11       11    11  oil too thick       11 h
rope_mop         24+      24+   24+  still useful        24 h
drum             24+      24+   24+  still useful        24 h
weir             24+      24+   24+  still useful        24 h
suction           22       22    22  slick too thin      22 h
brush            24+      24+   24+  still useful        24 h
belt             24+      24+   24+  still useful        24 h

WHERE THE OIL IS AT HOUR 24, in bbl
              Low  Typical   High  Average   Share
Floating    4,180    4,180  4,180    4,180   46.4%
Evaporated  2,382    2,382  2,382    2,382   26.5%
Dispersed      32       32     32       32    0.4%
Recovered   2,406    2,406  2,406    2,406   26.7%
Spilled     9,000    9,000  9,000    9,000  100.0%
