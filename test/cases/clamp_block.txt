Torque table
============
Joint        Bolts        Wrench  Torque  Settings that pass
Clamp block  9 × M10 8.8  TW-100  20 N·m  20 N·m to 21 N·m

Clamp block: 20 N·m
-------------------
  Tightening order, with TW-100
    Round 1, run down until snug:
      5, 2, 8, 4, 6, 1, 9, 3, 7
    Round 2, tighten to 20 N·m:
      5, 2, 8, 4, 6, 1, 9, 3, 7
    Round 3, check at 20 N·m:
      5, 2, 8, 4, 6, 1, 9, 3, 7

  Safe clamping force for each bolt
    At least 6,306 N, or the joint slips at bolt 1 under "Pull" at 20 °C.
    At most 15,730 N, or layer 2 (Spacer) is crushed at bolt 1 under "Pull" at
    20 °C.

  Clamping force from 20 N·m ±4%, at each extreme of friction
    Thread  Head     Least      Most  Most that's safe
    0.1     0.1   13,716 N  14,859 N          15,730 N
    0.1     0.16  10,763 N  11,660 N          15,730 N
    0.16    0.1   11,212 N  12,146 N          15,730 N
    0.16    0.16   9,158 N   9,921 N          15,730 N

  Each bolt's greatest share of any load, with the load factor
    Bolt  Tension  Shear
    1     1,200 N  600 N
    2     1,200 N  600 N
    3     1,200 N  600 N
    4     1,200 N  600 N
    5     1,200 N  600 N
    6     1,200 N  600 N
    7     1,200 N  600 N
    8     1,200 N  600 N
    9     1,200 N  600 N

  Assumptions
    Load factor 1.2, yield use 0.9, load introduction 0.5, settling 17 µm
    (estimated), seal 0 N, 1 slip face with friction 0.2.
