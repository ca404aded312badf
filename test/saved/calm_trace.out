Forecast from 20 histories of 36 hours. Hours count from the spill.
One history in ten is below "low", half are below "typical", and one in ten is above "high".

USEFUL WINDOWS, by the hour
Skimmer  Kind   From  Until: low  Typical  High  Usual end       In time  Workable
Brush    brush     0          24       24    24  slick too thin     100%      24 h
"In time" is the chance that the oil still suits it when it arrives.
"Workable" is its typical number of useful hours, without rough seas and time off shift.

CHANCE OF BEING ABLE TO WORK:  # 90% or more   + 50% or more   - 10% or more   . less
Hour   0           12          24
Brush  ########################............

DISPATCH ORDER, in bbl. Each hour, give free tanks to the skimmers that can work, in this order.
    Skimmer  Oil: low  Typical  High  Oil in its liquid  Chance it's used
1.  Brush         1.7      1.7   1.7                79%              100%

STORAGE NEEDED, in bbl, counting what tanks unload ashore
                                        Low  Typical   High
This dispatch, with the listed tanks    2.1      2.1    2.1
  oil                                   1.7      1.7    1.7
  water                               0.433    0.433  0.433
Every skimmer, never short of a tank    2.1      2.1    2.1
  oil                                   1.7      1.7    1.7
  water                               0.433    0.433  0.433
For nine histories in ten, find room for 2.1 bbl.

EVERY KIND OF SKIMMER, at its usual limits
Kind      Until: low  Typical  High  Usual end       Workable
disc               1        1     1  slick too thin       1 h
rope_mop           1        1     1  slick too thin       1 h
drum               1        1     1  slick too thin       1 h
weir               0        0     0  slick too thin       0 h
suction            0        0     0  slick too thin       0 h
brush              1        1     1  slick too thin       1 h
belt               1        1     1  slick too thin       1 h

WHERE THE OIL IS AT HOUR 36, in bbl
              Low  Typical   High  Average   Share
Floating    0.002    0.002  0.002    0.002    0.1%
Evaporated  0.319    0.319  0.319    0.319   16.0%
Dispersed   0.005    0.005  0.005    0.005    0.3%
Recovered     1.7      1.7    1.7      1.7   83.7%
Spilled       2.0      2.0    2.0      2.0  100.0%
