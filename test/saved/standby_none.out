Forecast from 20 histories of 12 hours. Hours count from the spill.
One history in ten is below "low", half are below "typical", and one in ten is above "high".

USEFUL WINDOWS, by the hour
Skimmer  Kind   From  Until: low  Typical  High  Usual end     In time  Workable
Brush    brush     0         12+      12+   12+  still useful     100%      12 h
"In time" is the chance that the oil still suits it when it arrives.
"Workable" is its typical number of useful hours, without rough seas and time off shift.

CHANCE OF BEING ABLE TO WORK:  # 90% or more   + 50% or more   - 10% or more   . less
Hour   0
Brush  ############

DISPATCH ORDER, in m3. The search found no skimmer worth sending.
Hold back Brush: there's no tank to pump into.

STANDBY TANKS, with average oil in m3. The forecast assumes that calls are made at hour 0.
Tank    Cost  Adds  Call by
Barge  1,200    69  don't call
Far      100     0  don't call
Call none of them.

STORAGE NEEDED, in m3, counting what tanks unload ashore
                                      Low  Typical  High
This dispatch, with the listed tanks    0        0     0
  oil                                   0        0     0
  water                                 0        0     0
Every skimmer, never short of a tank  240      240   240
  oil                                  94       94    94
  water                               146      146   146
For nine histories in ten, find room for 0 m3, or 240 m3 to keep every skimmer working.

EVERY KIND OF SKIMMER, at its usual limits
Kind      Until: low  Typical  High  Usual end      Workable
disc              10       10    10  oil too thick      10 h
rope_mop         12+      12+   12+  still useful       12 h
drum             12+      12+   12+  still useful       12 h
weir             12+      12+   12+  still useful       12 h
suction          12+      12+   12+  still useful       12 h
brush            12+      12+   12+  still useful       12 h
belt             12+      12+   12+  still useful       12 h

WHERE THE OIL IS AT HOUR 12, in m3
              Low  Typical   High  Average   Share
Floating      751      751    751      751   75.1%
Evaporated    247      247    247      247   24.7%
Dispersed     2.4      2.4    2.4      2.4    0.2%
Recovered       0        0      0        0    0.0%
Spilled     1,000    1,000  1,000    1,000  100.0%
