Forecast from 20 histories of 24 hours. Hours count from the spill.
One history in ten is below "low", half are below "typical", and one in ten is above "high".

EVERY KIND OF SKIMMER, at its usual limits
Kind      Until: low  Typical  High  Usual end      Workable
disc              10       10    10  oil too thick       9 h
rope_mop         24+      24+   24+  still useful       12 h
drum             24+      24+   24+  still useful        0 h
weir             24+      24+   24+  still useful       12 h
suction          24+      24+   24+  still useful        0 h
brush            24+      24+   24+  still useful       12 h
belt             24+      24+   24+  still useful       12 h

WHERE THE OIL IS AT HOUR 24, in m3
              Low  Typical   High  Average   Share
Floating      723      723    723      723   72.3%
Evaporated    273      273    273      273   27.3%
Dispersed     4.2      4.2    4.2      4.2    0.4%
Recovered       0        0      0        0    0.0%
Spilled     1,000    1,000  1,000    1,000  100.0%
