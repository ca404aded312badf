Forecast from 20 histories of 12 hours. Hours count from the spill.
One history in ten is below "low", half are below "typical", and one in ten is above "high".

USEFUL WINDOWS, by the hour
Skimmer  Kind   From  Until: low  Typical  High  Usual end       In time  Workable
Brush    brush     0           9        9     9  slick too thin     100%       9 h
"In time" is the chance that the oil still suits it when it arrives.
"Workable" is its typical number of useful hours, without rough seas and time off shift.

CHANCE OF BEING ABLE TO WORK:  # 90% or more   + 50% or more   - 10% or more   . less
Hour   0
Brush  #########...

DISPATCH ORDER, in m3. Each hour, give free tanks to the skimmers that can work, in this order.
    Skimmer  Oil: low  Typical  High  Oil in its liquid  Chance it's used
1.  Brush          65       65    65                25%              100%
Take tanks in this order: Barge, Tanker.

STORAGE NEEDED, in m3, counting what tanks unload ashore
                                      Low  Typical  High
This dispatch, with the listed tanks  260      260   260
  oil                                  65       65    65
  water                               194      194   194
Every skimmer, never short of a tank  147      147   147
  oil                                  79       79    79
  water                                68       68    68
For nine histories in ten, find room for 260 m3.

EVERY KIND OF SKIMMER, at its usual limits
Kind      Until: low  Typical  High  Usual end       Workable
disc               6        6     6  oil too thick        6 h
rope_mop         12+      12+   12+  still useful        12 h
drum               9        9     9  slick too thin       9 h
weir               7        7     7  slick too thin       7 h
suction            6        6     6  slick too thin       6 h
brush              9        9     9  slick too thin       9 h
belt               8        8     8  slick too thin       8 h

WHERE THE OIL IS AT HOUR 12, in m3
              Low  Typical   High  Average   Share
Floating       11       11     11       11   10.7%
Evaporated     23       23     23       23   23.3%
Dispersed   0.705    0.705  0.705    0.705    0.7%
Recovered      65       65     65       65   65.3%
Spilled       100      100    100      100  100.0%
