Forecast from 20 histories of 12 hours. Hours count from the spill.
One history in ten is below "low", half are below "typical", and one in ten is above "high".

USEFUL WINDOWS, by the hour
Skimmer  Kind   From  Until: low  Typical  High  Usual end     In time  Workable
Brush    brush     0         12+      12+   12+  still useful     100%      12 h
Weir     weir      0         12+      12+   12+  still useful     100%      12 h
"In time" is the chance that the oil still suits it when it arrives.
"Workable" is its typical number of useful hours, without rough seas and time off shift.

CHANCE OF BEING ABLE TO WORK:  # 90% or more   + 50% or more   - 10% or more   . less
Hour   0
Brush  ############
Weir   ############

DISPATCH ORDER, in m3. Each hour, give free tanks to the skimmers that can work, in this order.
    Skimmer  Oil: low  Typical  High  Oil in its liquid  Chance it's used
1.  Brush          94       94    94                39%              100%
2.  Weir           67       67    67                12%              100%
Take tanks in this order: Line, Barge.

STANDBY TANKS, with average oil in m3. The forecast assumes that calls are made at hour 0.
Tank        Cost  Adds  Call by
Barge  2,500,000    67  hour 0
Calling costs 2,500,000 and adds 67 m3. Calling as late as shown loses up to 1% of the oil.

STORAGE NEEDED, in m3, counting what tanks unload ashore
                                      Low  Typical  High
This dispatch, with the listed tanks  780      780   780
  oil                                 161      161   161
  water                               619      619   619
Every skimmer, never short of a tank  960      960   960
  oil                                 200      200   200
  water                               760      760   760
For nine histories in ten, find room for 780 m3, or 960 m3 to keep every skimmer working.

EVERY KIND OF SKIMMER, at its usual limits
Kind      Until: low  Typical  High  Usual end      Workable
disc              10       10    10  oil too thick      10 h
rope_mop         12+      12+   12+  still useful       12 h
drum             12+      12+   12+  still useful       12 h
weir             12+      12+   12+  still useful       12 h
suction          12+      12+   12+  still useful       12 h
brush            12+      12+   12+  still useful       12 h
belt             12+      12+   12+  still useful       12 h

WHERE THE OIL IS AT HOUR 12, in m3
              Low  Typical   High  Average   Share
Floating    1,349    1,349  1,349    1,349   67.4%
Evaporated    487      487    487      487   24.4%
Dispersed     3.7      3.7    3.7      3.7    0.2%
Recovered     161      161    161      161    8.0%
Spilled     2,000    2,000  2,000    2,000  100.0%
