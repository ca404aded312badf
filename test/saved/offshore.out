Forecast from 250,000 histories of 168 hours. Hours count from the spill.
One history in ten is below "low", half are below "typical", and one in ten is above "high".

USEFUL WINDOWS, by the hour
Skimmer    Kind      From  Until: low  Typical  High  Usual end       In time  Workable
Disc-1     disc         8           6       14    40  oil too thick       76%       3 h
Mop-1      rope_mop    31          18       60    81  oil too thick       73%      17 h
Drum-1     drum        51          41       59    80  slick too thin      85%       1 h
Weir-1     weir        32          45       53    59  slick too thin      98%       5 h
Suction-1  suction     28          35       50    54  slick too thin     100%       0 h
Brush-1    brush       45          57       77   108  slick too thin     100%      16 h
Belt-1     belt        47          53       59    81  slick too thin     >99%       7 h
Disc-2     disc        38           6       14    40  oil too thick       11%       0 h
Mop-2      rope_mop     2          18       60    81  oil too thick      100%      34 h
Drum-2     drum        42          41       59    80  slick too thin      89%       2 h
Weir-2     weir        57          45       53    59  slick too thin      16%       0 h
Suction-2  suction     28          35       50    54  slick too thin     100%       0 h
Brush-2    brush       34          57       77   108  slick too thin     100%      19 h
Belt-2     belt        32          53       59    81  slick too thin     100%      12 h
Disc-3     disc        23           6       14    40  oil too thick       23%       0 h
Mop-3      rope_mop    49          18       60    81  oil too thick       60%      11 h
Drum-3     drum        60          41       59    80  slick too thin      41%       0 h
Weir-3     weir        54          45       53    59  slick too thin      32%       0 h
Suction-3  suction      7          35       50    54  slick too thin     100%       0 h
Brush-3    brush       47          57       77   108  slick too thin     100%      16 h
Belt-3     belt        48          53       59    81  slick too thin     >99%       7 h
Disc-4     disc        60           6       14    40  oil too thick       <1%       0 h
Mop-4      rope_mop    54          18       60    81  oil too thick       57%       6 h
Drum-4     drum        20          41       59    80  slick too thin      99%       8 h
Weir-4     weir        57          45       53    59  slick too thin      16%       0 h
Suction-4  suction     26          35       50    54  slick too thin     100%       0 h
Brush-4    brush       31          57       77   108  slick too thin     100%      22 h
Belt-4     belt        27          53       59    81  slick too thin     100%      16 h
Disc-5     disc        24           6       14    40  oil too thick       22%       0 h
Mop-5      rope_mop     6          18       60    81  oil too thick      >99%      30 h
Drum-5     drum        33          41       59    80  slick too thin      93%       4 h
Weir-5     weir        34          45       53    59  slick too thin      98%       4 h
Suction-5  suction     32          35       50    54  slick too thin     >99%       0 h
Brush-5    brush       31          57       77   108  slick too thin     100%      22 h
Belt-5     belt        46          53       59    81  slick too thin     >99%       7 h
Disc-6     disc        38           6       14    40  oil too thick       11%       0 h
Mop-6      rope_mop    11          18       60    81  oil too thick       97%      25 h
Drum-6     drum        15          41       59    80  slick too thin     >99%       8 h
Weir-6     weir        35          45       53    59  slick too thin      97%       3 h
Suction-6  suction     26          35       50    54  slick too thin     100%       0 h
"In time" is the chance that the oil still suits it when it arrives.
"Workable" is its typical number of useful hours, without rough seas and time off shift.

CHANCE OF BEING ABLE TO WORK:  # 90% or more   + 50% or more   - 10% or more   . less
Hour       0           36          72          108         144
Disc-1     ..---....-..............................................
Mop-1      ..........-+-...-+++-...---.............................
Drum-1     .................---....................................
Weir-1     ..........-+-...---.....................................
Suction-1  .........---............................................
Brush-1    ................+##+-...-+---...----....................
Belt-1     ................+++-....--..............................
Disc-2     ........................................................
Mop-2      -###-...++++-...-+++-...---.............................
Drum-2     ................----....................................
Weir-2     ........................................................
Suction-2  .........---............................................
Brush-2    ...........+-...+##+-...-+---...----....................
Belt-2     ..........-+-...+++-....--..............................
Disc-3     .........-..............................................
Mop-3      ................-+++-...---.............................
Drum-3     ........................................................
Weir-3     ..................-.....................................
Suction-3  ..--....----............................................
Brush-3    ................+##+-...-+---...----....................
Belt-3     ................+++-....--..............................
Disc-4     ........................................................
Mop-4      ..................++-...---.............................
Drum-4     ........-----...----....................................
Weir-4     ........................................................
Suction-4  .........---............................................
Brush-4    ..........+#-...+##+-...-+---...----....................
Belt-4     .........+++-...+++-....--..............................
Disc-5     .........-..............................................
Mop-5      ..##-...++++-...-+++-...---.............................
Drum-5     ...........--...----....................................
Weir-5     ...........--...---.....................................
Suction-5  ...........-............................................
Brush-5    ..........+#-...+##+-...-+---...----....................
Belt-5     ................+++-....--..............................
Disc-6     ........................................................
Mop-6      ...--...++++-...-+++-...---.............................
Drum-6     ........-----...----....................................
Weir-6     ...........--...---.....................................
Suction-6  .........---............................................
Each mark is the average of 3 hours, so a short spell of work can look unlikely.

DISPATCH ORDER, in bbl. Each hour, give free tanks to the skimmers that can work, in this order.
     Skimmer    Oil: low  Typical   High  Oil in its liquid  Chance it's used
 1.  Belt-4        1,440    2,381  3,020                25%              >99%
 2.  Belt-5          389    1,119  1,910                24%               97%
 3.  Mop-1             0    2,054  3,083                28%               73%
 4.  Mop-2           317      995  1,251                30%              100%
 5.  Weir-3            0        0     82                 9%               16%
 6.  Mop-5           723    3,322  4,371                29%              >99%
 7.  Drum-6            0      243    611                30%               72%
 8.  Disc-3            0        0    569                36%               16%
 9.  Disc-1            0      461  1,657                37%               62%
10.  Mop-3             0      733  1,572                28%               60%
11.  Drum-4            0      729  1,859                30%               72%
12.  Drum-1            0       25    546                29%               50%
13.  Drum-2            0       47    553                28%               53%
14.  Mop-6            98    1,353  1,936                28%               97%
15.  Belt-1          246      954  1,959                24%               96%
16.  Belt-2          706    1,327  2,007                25%              >99%
17.  Belt-3          211      574  1,077                24%               96%
18.  Drum-5            0      183    618                30%               65%
19.  Drum-3            0        0     57                26%               18%
20.  Brush-5         465      725  1,149                26%              100%
21.  Disc-5            0        0    619                36%               16%
22.  Disc-6            0        0      0                36%                5%
23.  Brush-4         917    1,525  2,537                26%              100%
24.  Disc-2            0        0      0                36%                5%
25.  Weir-1            0       44     95                10%               76%
26.  Brush-3         368      850  1,915                25%              100%
27.  Brush-2         562    1,142  2,158                26%              100%
28.  Brush-1         505    1,154  2,708                25%              >99%
29.  Mop-4             0      110    455                28%               55%
30.  Weir-5            0       85    236                10%               66%
31.  Weir-6            0       63    253                10%               61%
32.  Suction-3         0        0    119                 8%               41%
33.  Suction-1         0        0    118                 6%               22%
34.  Suction-6         0        0     98                 6%               27%
35.  Suction-4         0        0     73                 6%               26%
36.  Suction-2         0        0      0                 6%                9%
Take tanks in this order: Tank-1, Tank-2, Tank-3, Tank-4, Tank-5, Tank-6, Tank-7, Tank-8, Tank-9, Tank-10, Tank-11, Tank-12, Tank-13, Tank-14, Tank-15, Tank-16, Tank-17, Tank-18, Tank-19, Tank-20, Tank-21, Tank-22, Tank-23, Tank-24, Tank-25.
Hold back Weir-2: with these tanks, the search found no gain from sending it.
Hold back Disc-4: with these tanks, the search found no gain from sending it.
Hold back Weir-4: with these tanks, the search found no gain from sending it.
Hold back Suction-5: with these tanks, the search found no gain from sending it.

STORAGE NEEDED, in bbl, counting what tanks unload ashore
                                         Low  Typical     High
This dispatch, with the listed tanks  64,910   85,601  113,320
  oil                                 18,243   22,689   27,494
  water                               44,687   62,359   88,638
Every skimmer, never short of a tank  66,183   88,222  118,318
  oil                                 18,334   22,830   27,723
  water                               45,920   64,969   93,415
For nine histories in ten, find room for 113,320 bbl, or 118,318 bbl to keep every skimmer working.

EVERY KIND OF SKIMMER, at its usual limits
Kind      Until: low  Typical  High  Usual end       Workable
disc               6       14    40  oil too thick        9 h
rope_mop          18       60    81  oil too thick       35 h
drum              41       59    80  slick too thin      13 h
weir              45       53    59  slick too thin      19 h
suction           35       50    54  slick too thin       0 h
brush             57       77   108  slick too thin      40 h
belt              53       59    81  slick too thin      29 h

WHERE THE OIL IS AT HOUR 168, in bbl
               Low  Typical    High  Average   Share
Floating       400    1,350   2,495    1,367    3.4%
Evaporated  11,743   14,962  18,476   15,041   37.6%
Dispersed      468      776   1,236      821    2.1%
Recovered   18,243   22,689  27,494   22,777   56.9%
Spilled     32,002   40,003  48,004   40,007  100.0%
