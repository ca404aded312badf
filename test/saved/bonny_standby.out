Forecast from 5,000 histories of 72 hours. Hours count from the spill.
One history in ten is below "low", half are below "typical", and one in ten is above "high".

USEFUL WINDOWS, by the hour
Skimmer     Kind   From  Until: low  Typical  High  Usual end       In time  Workable
Jetty-disc  disc      2           6       14    34  oil too thick      100%       8 h
Jetty-weir  weir      2          14       27    31  slick too thin     100%      11 h
Onne-drum   drum      5          32       51    62  slick too thin     100%      20 h
Onne-brush  brush     8          51       68   72+  slick too thin     100%      32 h
Warri-disc  disc     26           6       14    34  oil too thick       19%       0 h
"In time" is the chance that the oil still suits it when it arrives.
"Workable" is its typical number of useful hours, without rough seas and time off shift.

CHANCE OF BEING ABLE TO WORK:  # 90% or more   + 50% or more   - 10% or more   . less
Hour        0           12          24          36          48          60
Jetty-disc  ..++++++++----...........----...........................................
Jetty-weir  ..++++++++++++...........----...........................................
Onne-drum   .....+++++++++...........+++++++++++++...........-----------............
Onne-brush  ........######...........#############...........##+++++++++++..........
Warri-disc  ..........................---...........................................

DISPATCH ORDER, in bbl. Each hour, give free tanks to the skimmers that can work, in this order.
    Skimmer     Oil: low  Typical   High  Oil in its liquid  Chance it's used
1.  Onne-drum        465      886  1,149                32%              >99%
2.  Onne-brush     1,064    1,370  1,658                28%              100%
3.  Jetty-disc         0      367    746                42%               75%
4.  Warri-disc         0        0     66                36%               14%
Take tanks in this order: Workboat, Workboat-2, Barge, Dracone, Bladder.
Hold back Jetty-weir: with these tanks, the search found no gain from sending it.

STANDBY TANKS, with average oil in bbl. The forecast assumes that calls are made at hour 0.
Tank         Cost  Adds  Call by
Workboat-2  2,000   312  hour 7 (day 1, 12:00)
Dracone     1,500   140  hour 1 (day 1, 06:00)
Calling costs 3,500 and adds 697 bbl. Calling as late as shown loses up to 1% of the oil.
Make every call at hour 0, or each at the hour shown. Calling only some early can lose more.

STORAGE NEEDED, in bbl, counting what tanks unload ashore
                                        Low  Typical    High
This dispatch, with the listed tanks  6,817    8,469  10,033
  oil                                 2,088    2,608   3,105
  water                               4,390    5,836   7,404
Every skimmer, never short of a tank  7,955   10,379  13,352
  oil                                 2,254    2,797   3,369
  water                               5,430    7,517  10,337
For nine histories in ten, find room for 10,033 bbl, or 13,352 bbl to keep every skimmer working.

EVERY KIND OF SKIMMER, at its usual limits
Kind      Until: low  Typical  High  Usual end       Workable
disc               6       14    34  oil too thick        8 h
rope_mop          18       69   72+  oil too thick       39 h
drum              32       51    62  slick too thin      13 h
weir              14       27    31  slick too thin      12 h
suction           11       13    19  slick too thin       0 h
brush             51       68   72+  slick too thin      39 h
belt              30       37    56  slick too thin      20 h

WHERE THE OIL IS AT HOUR 72, in bbl
              Low  Typical   High  Average   Share
Floating      334      472  1,015      593   11.8%
Evaporated  1,416    1,730  2,072    1,738   34.7%
Dispersed      41       76    135       83    1.7%
Recovered   2,088    2,608  3,105    2,594   51.8%
Spilled     4,214    5,001  5,810    5,008  100.0%
