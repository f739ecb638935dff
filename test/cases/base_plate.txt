Torque table
============
Joint       Bolts        Wrench  Torque  Settings that pass
Base plate  4 × M10 8.8  TW-50   18 N·m  13 N·m to 23 N·m

Base plate: 18 N·m
------------------
  Tightening order, with TW-50
    Round 1, run down until snug:
      A, C, D, B
    Round 2, tighten to 13 N·m:
      A, C, D, B
    Round 3, tighten to 18 N·m:
      A, C, D, B
    Round 4, check at 18 N·m:
      A, C, D, B

  Safe clamping force for each bolt
    At least 5,650 N, or the joint slips at bolt A under "Sway" at -10 °C.
    At most 17,239 N, or layer 2 (Pad) is crushed at bolt A under "Sway" at
    60 °C.

  Clamping force from 18 N·m ±4%, at each extreme of friction
    Thread  Head     Least      Most  Most that's safe
    0.1     0.1   12,344 N  13,373 N          17,239 N
    0.1     0.16   9,687 N  10,494 N          17,239 N
    0.16    0.1   10,091 N  10,931 N          17,239 N
    0.16    0.16   8,242 N   8,929 N          17,239 N

  Each bolt's greatest share of any load, with the load factor
    Bolt  Tension  Shear
    A     1,200 N  150 N
    B         0 N  150 N
    C         0 N  150 N
    D         0 N  150 N

  Assumptions
    Load factor 1.2, yield use 0.9, load introduction 0.5, settling 17 µm
    (estimated), seal 0 N, 1 slip face with friction 0.2.
