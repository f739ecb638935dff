Torque table
============
Joint         Bolts        Wrench  Torque  Settings that pass
Small flange  12 × M8 8.8  TW-50   13 N·m  7 N·m to 20 N·m
Large flange  24 × M8 8.8  TW-50   13 N·m  7 N·m to 20 N·m

Small flange: 13 N·m
--------------------
  Tightening order, with TW-50
    Round 1, run down until snug:
      1, 7, 4, 10, 2, 8, 5, 11, 3, 9, 6, 12
    Round 2, tighten to 7 N·m:
      1, 7, 4, 10, 2, 8, 5, 11, 3, 9, 6, 12
    Round 3, tighten to 13 N·m:
      1, 7, 4, 10, 2, 8, 5, 11, 3, 9, 6, 12
    Round 4, check at 13 N·m:
      1, 7, 4, 10, 2, 8, 5, 11, 3, 9, 6, 12

  Safe clamping force for each bolt
    At least 3,518 N, or the joint opens at bolt 1 under "Pressure" at 60 °C.
    At most 19,103 N at a thread friction of 0.1, or a bolt is overstretched
    while it's being tightened.

  Clamping force from 13 N·m ±4%, at each extreme of friction
    Thread  Head     Least      Most  Most that's safe
    0.1     0.1   11,055 N  11,976 N          19,103 N
    0.1     0.16   8,679 N   9,402 N          19,103 N
    0.16    0.1    9,057 N   9,812 N          17,625 N
    0.16    0.16   7,398 N   8,014 N          17,625 N

  Each bolt's greatest share of any load, with the load factor
    Bolt  Tension  Shear
    1       200 N    0 N
    2       200 N    0 N
    3       200 N    0 N
    4       200 N    0 N
    5       200 N    0 N
    6       200 N    0 N
    7       200 N    0 N
    8       200 N    0 N
    9       200 N    0 N
    10      200 N    0 N
    11      200 N    0 N
    12      200 N    0 N

  Assumptions
    Load factor 1.2, yield use 0.9, load introduction 0.5, settling 14.5 µm
    (estimated), seal 0 N, 1 slip face with friction 0.2.

Large flange: 13 N·m
--------------------
  Tightening order, with TW-50
    Round 1, run down until snug:
      1, 13, 7, 19, 4, 16, 10, 22, 2, 14, 8, 20, 5, 17, 11, 23, 3, 15, 9, 21, 6,
      18, 12, 24
    Round 2, tighten to 7 N·m:
      1, 13, 7, 19, 4, 16, 10, 22, 2, 14, 8, 20, 5, 17, 11, 23, 3, 15, 9, 21, 6,
      18, 12, 24
    Round 3, tighten to 13 N·m:
      1, 13, 7, 19, 4, 16, 10, 22, 2, 14, 8, 20, 5, 17, 11, 23, 3, 15, 9, 21, 6,
      18, 12, 24
    Round 4, check at 13 N·m:
      1, 13, 7, 19, 4, 16, 10, 22, 2, 14, 8, 20, 5, 17, 11, 23, 3, 15, 9, 21, 6,
      18, 12, 24

  Safe clamping force for each bolt
    At least 3,424 N, or the joint opens at bolt 1 under "Pressure" at 60 °C.
    At most 19,103 N at a thread friction of 0.1, or a bolt is overstretched
    while it's being tightened.

  Clamping force from 13 N·m ±4%, at each extreme of friction
    Thread  Head     Least      Most  Most that's safe
    0.1     0.1   11,055 N  11,976 N          19,103 N
    0.1     0.16   8,679 N   9,402 N          19,103 N
    0.16    0.1    9,057 N   9,812 N          17,625 N
    0.16    0.16   7,398 N   8,014 N          17,625 N

  Each bolt's greatest share of any load, with the load factor
    Bolt  Tension  Shear
    1       100 N    0 N
    2       100 N    0 N
    3       100 N    0 N
    4       100 N    0 N
    5       100 N    0 N
    6       100 N    0 N
    7       100 N    0 N
    8       100 N    0 N
    9       100 N    0 N
    10      100 N    0 N
    11      100 N    0 N
    12      100 N    0 N
    13      100 N    0 N
    14      100 N    0 N
    15      100 N    0 N
    16      100 N    0 N
    17      100 N    0 N
    18      100 N    0 N
    19      100 N    0 N
    20      100 N    0 N
    21      100 N    0 N
    22      100 N    0 N
    23      100 N    0 N
    24      100 N    0 N

  Assumptions
    Load factor 1.2, yield use 0.9, load introduction 0.5, settling 14.5 µm
    (estimated), seal 0 N, 1 slip face with friction 0.2.
