Forecast from 20 histories of 24 hours. Hours count from the spill.
One history in ten is below "low", half are below "typical", and one in ten is above "high".

USEFUL WINDOWS, by the hour
Skimmer  Kind   From  Until: low  Typical  High  Usual end     In time  Workable
Brush    brush     0         24+      24+   24+  still useful     100%      24 h
"In time" is the chance that the oil still suits it when it arrives.
"Workable" is its typical number of useful hours, without rough seas and time off shift.

CHANCE OF BEING ABLE TO WORK:  # 90% or more   + 50% or more   - 10% or more   . less
Hour   0           12
Brush  ########################

DISPATCH ORDER, in m3. Each hour, give free tanks to the skimmers that can work, in this order.
    Skimmer  Oil: low  Typical  High  Oil in its liquid  Chance it's used
1.  Brush         152      152   152                32%              100%
Take tanks in this order: Bladder, Barge.

STANDBY TANKS, with average oil in m3. The forecast assumes that calls are made at hour 0.
Tank     Cost  Adds  Call by
Tanker  9,000   1.2  don't call
Barge   1,200   100  hour 3
Tote       50     0  don't call
Calling costs 1,200 and adds 100 m3. Calling as late as shown loses up to 1% of the oil.

STORAGE NEEDED, in m3, counting what tanks unload ashore
                                      Low  Typical  High
This dispatch, with the listed tanks  475      475   475
  oil                                 152      152   152
  water                               323      323   323
Every skimmer, never short of a tank  480      480   480
  oil                                 153      153   153
  water                               327      327   327
For nine histories in ten, find room for 475 m3, or 480 m3 to keep every skimmer working.

EVERY KIND OF SKIMMER, at its usual limits
Kind      Until: low  Typical  High  Usual end       Workable
disc              10       10    10  oil too thick       10 h
rope_mop         24+      24+   24+  still useful        24 h
drum             24+      24+   24+  still useful        24 h
weir             24+      24+   24+  still useful        24 h
suction           23       23    23  slick too thin      23 h
brush            24+      24+   24+  still useful        24 h
belt             24+      24+   24+  still useful        24 h

WHERE THE OIL IS AT HOUR 24, in m3
              Low  Typical   High  Average   Share
Floating      580      580    580      580   58.0%
Evaporated    264      264    264      264   26.4%
Dispersed     4.0      4.0    4.0      4.0    0.4%
Recovered     152      152    152      152   15.2%
Spilled     1,000    1,000  1,000    1,000  100.0%
