Forecast from 20 histories of 72 hours. Hours count from the spill.
One history in ten is below "low", half are below "typical", and one in ten is above "high".

USEFUL WINDOWS, by the hour
Skimmer  Kind   From  Until: low  Typical  High  Usual end       In time  Workable
Brush    brush     0           1        1     1  slick too thin     100%       1 h
Late     brush    48           1        1     1  slick too thin       0%       0 h
"In time" is the chance that the oil still suits it when it arrives.
"Workable" is its typical number of useful hours, without rough seas and time off shift.

CHANCE OF BEING ABLE TO WORK:  # 90% or more   + 50% or more   - 10% or more   . less
Hour   0           12          24          36          48          60
Brush  #.......................................................................
Late   ........................................................................

DISPATCH ORDER, in m3. Each hour, give free tanks to the skimmers that can work, in this order.
    Skimmer  Oil: low  Typical  High  Oil in its liquid  Chance it's used
1.  Brush         8.4      8.4   8.4                72%              100%
Hold back Late: its window closes before it arrives.

STORAGE NEEDED, in m3, counting what tanks unload ashore
                                      Low  Typical  High
This dispatch, with the listed tanks   12       12    12
  oil                                 8.4      8.4   8.4
  water                               3.3      3.3   3.3
Every skimmer, never short of a tank   12       12    12
  oil                                 8.4      8.4   8.4
  water                               3.3      3.3   3.3
For nine histories in ten, find room for 12 m3.

EVERY KIND OF SKIMMER, at its usual limits
Kind      Until: low  Typical  High  Usual end       Workable
disc               1        1     1  slick too thin       1 h
rope_mop           1        1     1  slick too thin       1 h
drum               1        1     1  slick too thin       1 h
weir               1        1     1  slick too thin       1 h
suction            1        1     1  slick too thin       1 h
brush              1        1     1  slick too thin       1 h
belt               1        1     1  slick too thin       1 h

WHERE THE OIL IS AT HOUR 72, in m3
              Low  Typical   High  Average   Share
Floating        0        0      0        0    0.0%
Evaporated    1.6      1.6    1.6      1.6   15.9%
Dispersed   0.014    0.014  0.014    0.014    0.1%
Recovered     8.4      8.4    8.4      8.4   83.9%
Spilled        10       10     10       10  100.0%
