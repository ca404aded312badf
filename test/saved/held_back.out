Forecast from 20 histories of 12 hours. Hours count from the spill.
One history in ten is below "low", half are below "typical", and one in ten is above "high".

USEFUL WINDOWS, by the hour
Skimmer  Kind     From  Until: low  Typical  High  Usual end     In time  Workable
Vac      suction     0         12+      12+   12+  still useful     100%      12 h
Drum     drum        0         12+      12+   12+  still useful     100%       0 h
Brush    brush       2         12+      12+   12+  still useful     100%      10 h
"In time" is the chance that the oil still suits it when it arrives.
"Workable" is its typical number of useful hours, without rough seas and time off shift.

CHANCE OF BEING ABLE TO WORK:  # 90% or more   + 50% or more   - 10% or more   . less
Hour   0
Vac    ############
Drum   ............
Brush  ..##########

DISPATCH ORDER, in m3. Each hour, give free tanks to the skimmers that can work, in this order.
    Skimmer  Oil: low  Typical  High  Oil in its liquid  Chance it's used
1.  Brush          41       41    41                41%              100%
Hold back Vac: with these tanks, the search found no gain from sending it.
Hold back Drum: waves or the shift leave it no hours to work.

STORAGE NEEDED, in m3, counting what tanks unload ashore
                                        Low  Typical   High
This dispatch, with the listed tanks    100      100    100
  oil                                    41       41     41
  water                                  59       59     59
Every skimmer, never short of a tank  1,400    1,400  1,400
  oil                                   187      187    187
  water                               1,213    1,213  1,213
For nine histories in ten, find room for 100 m3, or 1,400 m3 to keep every skimmer working.

EVERY KIND OF SKIMMER, at its usual limits
Kind      Until: low  Typical  High  Usual end      Workable
disc              10       10    10  oil too thick      10 h
rope_mop         12+      12+   12+  still useful       12 h
drum             12+      12+   12+  still useful       12 h
weir             12+      12+   12+  still useful       12 h
suction          12+      12+   12+  still useful       12 h
brush            12+      12+   12+  still useful       12 h
belt             12+      12+   12+  still useful       12 h

WHERE THE OIL IS AT HOUR 12, in m3
              Low  Typical   High  Average   Share
Floating      712      712    712      712   71.2%
Evaporated    245      245    245      245   24.5%
Dispersed     2.3      2.3    2.3      2.3    0.2%
Recovered      41       41     41       41    4.1%
Spilled     1,000    1,000  1,000    1,000  100.0%
