HISTORY 18, with 1,000 m3 spilled. Volumes are in m3.
Hour  Wind  Waves  Viscosity  Water  Film  Floating  Evaporated  Dispersed  Recovered  Skimmer > tank, oil and water
       m/s      m        cSt      %    mm
 0-1   4.0   0.50         72     16  8.14       846         154      0.280          0
 1-2   4.0   0.50        142     28  5.88       818         180      0.548        2.2  Weir > Bladder 10
 2-3   4.0   0.50        244     38  4.82       801         195      0.792        3.1  Weir > Bladder 5.0
 3-4   4.0   0.50        382     45  4.18       790         205        1.0        3.1
