Forecast from 20 histories of 12 hours. Hours count from the spill.
One history in ten is below "low", half are below "typical", and one in ten is above "high".

USEFUL WINDOWS, by the hour
Skimmer  Kind   From  Until: low  Typical  High  Usual end     In time  Workable
Brush    brush     4         12+      12+   12+  still useful     100%       8 h
"In time" is the chance that the oil still suits it when it arrives.
"Workable" is its typical number of useful hours, without rough seas and time off shift.

CHANCE OF BEING ABLE TO WORK:  # 90% or more   + 50% or more   - 10% or more   . less
Hour   0
Brush  ....########

DISPATCH ORDER, in m3. Each hour, give free tanks to the skimmers that can work, in this order.
    Skimmer  Oil: low  Typical  High  Oil in its liquid  Chance it's used
1.  Brush          50       50    50                31%              100%

STANDBY TANKS, with average oil in m3. The forecast assumes that calls are made at hour 0.
Tank     Cost  Adds  Call by
Loan        0     0  don't call
Half-A    300     0  don't call
Half-B    300     0  don't call
Barge-B   600    50  hour 3
Barge-A   600     0  don't call
Calling costs 600 and adds 50 m3. Calling as late as shown loses up to 1% of the oil.

STORAGE NEEDED, in m3, counting what tanks unload ashore
                                      Low  Typical  High
This dispatch, with the listed tanks  160      160   160
  oil                                  50       50    50
  water                               110      110   110
Every skimmer, never short of a tank  160      160   160
  oil                                  50       50    50
  water                               110      110   110
For nine histories in ten, find room for 160 m3.

EVERY KIND OF SKIMMER, at its usual limits
Kind      Until: low  Typical  High  Usual end      Workable
disc              10       10    10  oil too thick      10 h
rope_mop         12+      12+   12+  still useful       12 h
drum             12+      12+   12+  still useful       12 h
weir             12+      12+   12+  still useful       12 h
suction          12+      12+   12+  still useful       12 h
brush            12+      12+   12+  still useful       12 h
belt             12+      12+   12+  still useful       12 h

WHERE THE OIL IS AT HOUR 12, in m3
              Low  Typical   High  Average   Share
Floating      702      702    702      702   70.2%
Evaporated    246      246    246      246   24.6%
Dispersed     2.4      2.4    2.4      2.4    0.2%
Recovered      50       50     50       50    5.0%
Spilled     1,000    1,000  1,000    1,000  100.0%
