Torque table
============
Joint  Bolts       Wrench  Torque  Settings that pass
Hub    5 × M8 8.8  TW-50   14 N·m  7 N·m to 20 N·m

Hub: 14 N·m
-----------
  Tightening order, with TW-50
    Round 1, run down until snug:
      1, 3, 5, 2, 4
    Round 2, tighten to 7 N·m:
      1, 3, 5, 2, 4
    Round 3, tighten to 14 N·m:
      1, 3, 5, 2, 4
    Round 4, check at 14 N·m:
      1, 3, 5, 2, 4

  Safe clamping force for each bolt
    At least 3,780 N, or the joint opens at bolt 1 under "Pressure" at 60 °C.
    At most 19,103 N at a thread friction of 0.1, or a bolt is overstretched
    while it's being tightened.

  Clamping force from 14 N·m ±4%, at each extreme of friction
    Thread  Head     Least      Most  Most that's safe
    0.1     0.1   11,905 N  12,897 N          19,103 N
    0.1     0.16   9,347 N  10,126 N          19,103 N
    0.16    0.1    9,754 N  10,566 N          17,625 N
    0.16    0.16   7,967 N   8,631 N          17,625 N

  Each bolt's greatest share of any load, with the load factor
    Bolt  Tension  Shear
    1       480 N    0 N
    2       480 N    0 N
    3       480 N    0 N
    4       480 N    0 N
    5       480 N    0 N

  Assumptions
    Load factor 1.2, yield use 0.9, load introduction 0.5, settling 14.5 µm
    (estimated), seal 0 N, 1 slip face with friction 0.2.
