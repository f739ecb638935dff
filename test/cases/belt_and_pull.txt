Torque table
============
Joint          Bolts       Wrench  Torque  Settings that pass
Shelf bracket  2 × M8 8.8  TW-50   17 N·m  14 N·m to 20 N·m

Shelf bracket: 17 N·m
---------------------
  Tightening order, with TW-50
    Round 1, run down until snug:
      Left, Right
    Round 2, tighten to 14 N·m:
      Left, Right
    Round 3, tighten to 17 N·m:
      Left, Right
    Round 4, check at 17 N·m:
      Left, Right

  Safe clamping force for each bolt
    At least 7,898 N, or the joint slips at bolt Left under "Belt" at 60 °C.
    At most 19,103 N at a thread friction of 0.1, or a bolt is overstretched
    while it's being tightened.

  Clamping force from 17 N·m ±4%, at each extreme of friction
    Thread  Head     Least      Most  Most that's safe
    0.1     0.1   14,456 N  15,661 N          19,103 N
    0.1     0.16  11,349 N  12,295 N          19,103 N
    0.16    0.1   11,844 N  12,831 N          17,625 N
    0.16    0.16   9,674 N  10,480 N          17,625 N

  Each bolt's greatest share of any load, with the load factor
    Bolt   Tension  Shear
    Left   3,600 N  900 N
    Right  3,600 N  900 N

  Assumptions
    Load factor 1.2, yield use 0.9, load introduction 0.5, settling 14.5 µm
    (estimated), seal 0 N, 1 slip face with friction 0.2. Loads act one at a
    time.
