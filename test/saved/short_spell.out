Forecast from 20 histories of 168 hours. Hours count from the spill.
One history in ten is below "low", half are below "typical", and one in ten is above "high".

USEFUL WINDOWS, by the hour
Skimmer  Kind   From  Until: low  Typical  High  Usual end       In time  Workable
Brush    brush     0           1        1     1  slick too thin     100%       1 h
"In time" is the chance that the oil still suits it when it arrives.
"Workable" is its typical number of useful hours, without rough seas and time off shift.

CHANCE OF BEING ABLE TO WORK:  # 90% or more   + 50% or more   - 10% or more   . less
Hour   0           36          72          108         144
Brush  -.......................................................
Each mark is the average of 3 hours, so a short spell of work can look unlikely.

DISPATCH ORDER, in m3. Each hour, give free tanks to the skimmers that can work, in this order.
    Skimmer  Oil: low  Typical  High  Oil in its liquid  Chance it's used
1.  Brush          15       15    15                72%              100%

STORAGE NEEDED, in m3, counting what tanks unload ashore
                                      Low  Typical  High
This dispatch, with the listed tanks   21       21    21
  oil                                  15       15    15
  water                               6.0      6.0   6.0
Every skimmer, never short of a tank   21       21    21
  oil                                  15       15    15
  water                               6.0      6.0   6.0
For nine histories in ten, find room for 21 m3.

EVERY KIND OF SKIMMER, at its usual limits
Kind      Until: low  Typical  High  Usual end       Workable
disc               1        1     1  slick too thin       1 h
rope_mop          40       40    40  slick too thin      40 h
drum               1        1     1  slick too thin       1 h
weir               1        1     1  slick too thin       1 h
suction            1        1     1  slick too thin       1 h
brush              1        1     1  slick too thin       1 h
belt               1        1     1  slick too thin       1 h

WHERE THE OIL IS AT HOUR 168, in m3
              Low  Typical   High  Average   Share
Floating    0.496    0.496  0.496    0.496    2.5%
Evaporated    3.5      3.5    3.5      3.5   17.5%
Dispersed   0.733    0.733  0.733    0.733    3.7%
Recovered      15       15     15       15   76.4%
Spilled        20       20     20       20  100.0%
