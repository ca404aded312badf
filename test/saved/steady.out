Forecast from 20 histories of 12 hours. Hours count from the spill.
One history in ten is below "low", half are below "typical", and one in ten is above "high".

USEFUL WINDOWS, by the hour
Skimmer  Kind   From  Until: low  Typical  High  Usual end       In time  Workable
Disc     disc      2           4        4     4  oil too thick      100%       2 h
Brush    brush     3         12+      12+   12+  still useful       100%       9 h
Late     weir      9           4        4     4  slick too thin       0%       0 h
"In time" is the chance that the oil still suits it when it arrives.
"Workable" is its typical number of useful hours, without rough seas and time off shift.

CHANCE OF BEING ABLE TO WORK:  # 90% or more   + 50% or more   - 10% or more   . less
Hour   0
Disc   ..##........
Brush  ...#########
Late   ............

DISPATCH ORDER, in m3. Each hour, give free tanks to the skimmers that can work, in this order.
    Skimmer  Oil: low  Typical  High  Oil in its liquid  Chance it's used
1.  Disc         10.0     10.0  10.0                50%              100%
2.  Brush         8.5      8.5   8.5                34%              100%
Hold back Late: its window closes before it arrives.

STORAGE NEEDED, in m3, counting what tanks unload ashore
                                      Low  Typical  High
This dispatch, with the listed tanks   45       45    45
  oil                                  18       18    18
  water                                27       27    27
Every skimmer, never short of a tank   65       65    65
  oil                                  25       25    25
  water                                40       40    40
For nine histories in ten, find room for 45 m3, or 65 m3 to keep every skimmer working.

EVERY KIND OF SKIMMER, at its usual limits
Kind      Until: low  Typical  High  Usual end      Workable
disc              10       10    10  oil too thick      10 h
rope_mop         12+      12+   12+  still useful       12 h
drum             12+      12+   12+  still useful       12 h
weir             12+      12+   12+  still useful       12 h
suction          12+      12+   12+  still useful       12 h
brush            12+      12+   12+  still useful       12 h
belt             12+      12+   12+  still useful       12 h

WHERE THE OIL IS AT HOUR 12, in m3
              Low  Typical   High  Average   Share
Floating      733      733    733      733   73.3%
Evaporated    246      246    246      246   24.6%
Dispersed     2.4      2.4    2.4      2.4    0.2%
Recovered      18       18     18       18    1.8%
Spilled     1,000    1,000  1,000    1,000  100.0%
