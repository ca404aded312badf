HISTORY 1, with 1,000 m3 spilled. Volumes are in m3.
 Hour  Wind  Waves  Viscosity  Water  Film  Floating  Evaporated  Dispersed  Recovered  Skimmer > tank, oil and water
        m/s      m        cSt      %    mm
  0-1   4.0   0.50         72     16  8.14       833         154      0.280         13  Brush > Barge 20
  1-2   4.0   0.50        142     28  5.81       795         179      0.546         25  Brush > Barge 20
  2-3   4.0   0.50        244     38  4.73       778         194      0.789         27  Brush > Barge 5.0
  3-4   4.0   0.50        382     45  4.10       758         204        1.0         36  Brush > Boat 20
  4-5   4.0   0.50        561     51  3.64       747         212        1.2         39  Brush > Tote-B 8.0
  5-6   4.0   0.50        774     55  3.32       738         219        1.4         42  Brush > Tote-A 8.0
  6-7   4.0   0.50      1,015     58  3.07       725         224        1.6         49  Brush > Boat 20
  7-8   4.0   0.50      1,272     61  2.85       720         229        1.7         50  Brush > Line 2.0
  8-9   4.0   0.50      1,533     63  2.69       715         233        1.9         50  Brush > Line 2.0
 9-10   4.0   0.50      1,789     65  2.55       705         237        2.0         56  Brush > Boat 20
10-11   4.0   0.50      2,031     66  2.41       701         240        2.2         56  Brush > Line 2.0
11-12   4.0   0.50      2,256     67  2.31       698         243        2.3         57  Brush > Line 2.0
