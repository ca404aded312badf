HISTORY 1, with 9,000 bbl spilled. Volumes are in bbl.
 Hour  Wind  Waves  Viscosity  Water  Film  Floating  Evaporated  Dispersed  Recovered  Skimmer > tank, oil and water
        m/s      m        cSt      %    mm
  0-1   4.0   0.50         65     16  9.18     7,616       1,382        2.4          0
  1-2   4.0   0.50        128     28  6.63     7,271       1,616        4.6        108  Brush > Bladder 189
  2-3   4.0   0.50        219     38  5.38     7,134       1,750        6.7        108
  3-4   4.0   0.50        344     45  4.68     7,037       1,846        8.5        108
  4-5   4.0   0.50        505     51  4.19     6,961       1,920         10        108
  5-6   4.0   0.50        697     55  3.83     6,899       1,981         12        108
  6-7   4.0   0.50        914     58  3.54     6,846       2,032         13        108
  7-8   4.0   0.50      1,145     61  3.31     6,801       2,076         15        108
  8-9   4.0   0.50      1,380     63  3.12     6,760       2,115         16        108
 9-10   4.0   0.50      1,610     65  2.96     6,724       2,150         17        108
10-11   4.0   0.50      1,828     66  2.82     6,691       2,182         19        108
11-12   4.0   0.50      2,031     67  2.70     6,661       2,211         20        108
12-13   4.0   0.50      2,216     68  2.59     6,633       2,237         21        108
13-14   4.0   0.50      2,382     68  2.50     6,607       2,262         22        108
14-15   4.0   0.50      2,532     69  2.41     6,476       2,285         24        215  Brush > Barge 189, Belt > Bladder 252
15-16   4.0   0.50      2,666     69  2.30     6,348       2,306         25        321  Brush > Barge 189, Belt > Bladder 252
16-17   4.0   0.50      2,786     69  2.19     6,279       2,325         26        370  Brush > Barge 189, Belt > Bladder 8.1
17-18   4.0   0.50      2,894     69  2.11     6,155       2,343         27        474  Brush > Barge 189, Belt > Boat 252
18-19   4.0   0.50      2,992     69  2.03     6,034       2,360         29        578  Brush > Barge 189, Belt > Boat 252
19-20   4.0   0.50      3,080     70  1.94     5,949       2,376         30        646  Brush > Barge 189, Belt > Boat 97
20-21   4.0   0.50      3,161     70  1.88     5,887       2,391         31        691  Brush > Barge 189
21-22   4.0   0.50      3,236     70  1.82     5,826       2,405         32        737  Brush > Barge 189
22-23   4.0   0.50      3,306     70  1.77     5,709       2,418         34        840  Brush > Barge 189, Belt > Boat 252
23-24   4.0   0.50      3,371     70  1.71     5,592       2,431         35        942  Brush > Barge 189, Belt > Boat 252
24-25   4.0   0.50      3,433     70  1.65     5,512       2,442         36      1,009  Brush > Barge 189, Belt > Boat 97
25-26   4.0   0.50      3,491     70  1.60     5,470       2,454         38      1,039  Brush > Barge 124
26-27   4.0   0.50      3,547     70  1.56     5,457       2,464         39      1,039
27-28   4.0   0.50      3,600     70  1.54     5,446       2,475         40      1,039
