Torque table
============
Joint        Bolts       Wrench  Torque  Settings that pass
Sensor post  1 × M8 8.8  TW-50   14 N·m  9 N·m to 20 N·m

Sensor post: 14 N·m
-------------------
  Tightening order, with TW-50
    Round 1, run down until snug:
      A
    Round 2, tighten to 9 N·m:
      A
    Round 3, tighten to 14 N·m:
      A
    Round 4, check at 14 N·m:
      A

  Safe clamping force for each bolt
    At least 4,645 N, or the joint slips at bolt A under "Cable" at 60 °C.
    At most 19,103 N at a thread friction of 0.1, or a bolt is overstretched
    while it's being tightened.

  Clamping force from 14 N·m ±4%, at each extreme of friction
    Thread  Head     Least      Most  Most that's safe
    0.1     0.1   11,905 N  12,897 N          19,103 N
    0.1     0.16   9,347 N  10,126 N          19,103 N
    0.16    0.1    9,754 N  10,566 N          17,625 N
    0.16    0.16   7,967 N   8,631 N          17,625 N

  Each bolt's greatest share of any load, with the load factor
    Bolt  Tension  Shear
    A     1,260 N   60 N

  Loads that press on a heel, with the load factor
    Load    Lever     Push
    Cable  5.0 mm  1,080 N
    Lean   6.7 mm  1,260 N

  Assumptions
    Load factor 1.2, yield use 0.9, load introduction 0.5, settling 14.5 µm
    (estimated), seal 0 N, 1 slip face with friction 0.2. Loads act one at a
    time.
