HISTORY 1, with 9,000 bbl spilled. Volumes are in bbl.
 Hour  Wind  Waves  Viscosity  Water  Film  Floating  Evaporated  Dispersed  Recovered  Skimmer > tank, oil and water
        m/s      m        cSt      %    mm
  0-1   4.0   0.50         65     16  9.18     7,616       1,382        2.4          0
  1-2   4.0   0.50        128     28  6.63     7,271       1,616        4.6        108  Brush > Bladder 189
  2-3   4.0   0.50        219     38  5.38     7,134       1,750        6.7        108
  3-4   4.0   0.50        344     45  4.68     7,037       1,846        8.5        108
  4-5   4.0   0.50        505     51  4.19     6,961       1,920         10        108
  5-6   4.0   0.50        697     55  3.83     6,899       1,981         12        108
  6-7   4.0   0.50        914     58  3.54     6,846       2,032         13        108
  7-8   4.0   0.50      1,145     61  3.31     6,801       2,076         15        108
  8-9   4.0   0.50      1,380     63  3.12     6,760       2,115         16        108
 9-10   4.0   0.50      1,610     65  2.96     6,724       2,150         17        108
10-11   4.0   0.50      1,828     66  2.82     6,691       2,182         19        108
11-12   4.0   0.50      2,031     67  2.70     6,661       2,211         20        108
12-13   4.0   0.50      2,216     68  2.59     6,633       2,237         21        108
13-14   4.0   0.50      2,382     68  2.50     6,607       2,262         22        108
14-15   4.0   0.50      2,532     69  2.41     6,476       2,285         24        215  Belt > Boat 252, Brush > Barge 189
15-16   4.0   0.50      2,666     69  2.30     6,348       2,306         25        321  Belt > Boat 252, Brush > Barge 189
16-17   4.0   0.50      2,786     69  2.19     6,259       2,325         26        390  Belt > Boat 97, Brush > Barge 189
17-18   4.0   0.50      2,894     69  2.11     6,135       2,343         27        494  Belt > Barge 252, Brush > Bladder 189
18-19   4.0   0.50      2,992     69  2.02     6,013       2,360         29        598  Belt > Barge 252, Brush > Bladder 189
19-20   4.0   0.50      3,080     70  1.94     5,893       2,376         30        701  Belt > Boat 252, Brush > Barge 189
20-21   4.0   0.50      3,161     70  1.86     5,774       2,391         31        804  Belt > Boat 252, Brush > Barge 189
21-22   4.0   0.50      3,236     70  1.79     5,691       2,404         32        872  Belt > Boat 97, Brush > Barge 189
22-23   4.0   0.50      3,306     70  1.73     5,588       2,417         34        961  Belt > Barge 252, Brush > Bladder 134
23-24   4.0   0.50      3,371     70  1.67     5,517       2,430         35      1,018  Belt > Barge 252
24-25   4.0   0.50      3,433     70  1.63     5,433       2,441         36      1,090  Belt > Boat 252, Brush > Barge 61
25-26   4.0   0.50      3,491     70  1.58     5,364       2,452         38      1,147  Belt > Boat 252
26-27   4.0   0.50      3,547     70  1.54     5,352       2,463         39      1,147
27-28   4.0   0.50      3,600     70  1.51     5,340       2,473         40      1,147
