Forecast from 20 histories of 12 hours. Hours count from the spill.
One history in ten is below "low", half are below "typical", and one in ten is above "high".

EVERY KIND OF SKIMMER, at its usual limits
Kind      Until: low  Typical  High  Usual end      Workable
disc              10       10    10  oil too thick       0 h
rope_mop         12+      12+   12+  still useful        0 h
drum             12+      12+   12+  still useful        0 h
weir             12+      12+   12+  still useful        0 h
suction          12+      12+   12+  still useful        0 h
brush            12+      12+   12+  still useful        0 h
belt             12+      12+   12+  still useful        0 h

WHERE THE OIL IS AT HOUR 12, in m3
              Low  Typical   High  Average   Share
Floating      751      751    751      751   75.1%
Evaporated    247      247    247      247   24.7%
Dispersed     2.4      2.4    2.4      2.4    0.2%
Recovered       0        0      0        0    0.0%
Spilled     1,000    1,000  1,000    1,000  100.0%
