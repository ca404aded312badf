HISTORY 1, with 1,000 m3 spilled. Volumes are in m3.
 Hour  Wind  Waves  Viscosity  Water  Film  Floating  Evaporated  Dispersed  Recovered  Skimmer > tank, oil and water
        m/s      m        cSt      %    mm
  0-1   4.0   0.50         72     16  8.14       833         154      0.280         13  Brush > Barge 20
  1-2   4.0   0.50        142     28  5.81       795         179      0.546         25  Brush > Barge 20
  2-3   4.0   0.50        244     38  4.73       780         194      0.789         25
  3-4   4.0   0.50        382     45  4.12       770         204        1.0         25
  4-5   4.0   0.50        561     51  3.69       754         212        1.2         33  Brush > Barge 20
  5-6   4.0   0.50        774     55  3.34       740         219        1.4         40  Brush > Barge 20
  6-7   4.0   0.50      1,015     58  3.07       734         224        1.6         40
  7-8   4.0   0.50      1,272     61  2.87       729         229        1.7         40
  8-9   4.0   0.50      1,533     63  2.71       719         233        1.9         46  Brush > Barge 20
 9-10   4.0   0.50      1,789     65  2.55       709         237        2.0         52  Brush > Barge 20
10-11   4.0   0.50      2,031     66  2.42       706         240        2.2         52
11-12   4.0   0.50      2,256     67  2.32       703         243        2.3         52
