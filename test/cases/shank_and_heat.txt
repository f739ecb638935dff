Torque table
============
Joint       Bolts              Wrench  Torque  Settings that pass
Long shank  2 × M8 long shank  TW-50   14 N·m  9 N·m to 18 N·m
Hot spacer  2 × M8 8.8         TW-50    9 N·m  5 N·m to 14 N·m

Long shank: 14 N·m
------------------
  Tightening order, with TW-50
    Round 1, run down until snug:
      Left, Right
    Round 2, tighten to 9 N·m:
      Left, Right
    Round 3, tighten to 14 N·m:
      Left, Right
    Round 4, check at 14 N·m:
      Left, Right

  Safe clamping force for each bolt
    At least 5,018 N, or the joint slips at bolt Left under "Belt" at 60 °C.
    At most 16,981 N, or the nut runs out of thread.

  Clamping force from 14 N·m ±4%, at each extreme of friction
    Thread  Head     Least      Most  Most that's safe
    0.1     0.1   11,905 N  12,897 N          16,981 N
    0.1     0.16   9,347 N  10,126 N          16,981 N
    0.16    0.1    9,754 N  10,566 N          16,981 N
    0.16    0.16   7,967 N   8,631 N          16,981 N

  Each bolt's greatest share of any load, with the load factor
    Bolt   Tension  Shear
    Left       0 N  180 N
    Right      0 N  180 N

  Assumptions
    Load factor 1.2, yield use 0.9, load introduction 0.5, settling 14.5 µm
    (estimated), seal 0 N, 1 slip face with friction 0.2.

Hot spacer: 9 N·m
-----------------
  Tightening order, with TW-50
    Round 1, run down until snug:
      Left, Right
    Round 2, tighten to 5 N·m:
      Left, Right
    Round 3, tighten to 9 N·m:
      Left, Right
    Round 4, check at 9 N·m:
      Left, Right

  Safe clamping force for each bolt
    At least 2,044 N, or the joint opens at bolt Left under "None" at 20 °C.
    At most 13,205 N at a thread friction of 0.1, or bolt Left is overstretched
    under "None" at 200 °C.

  Clamping force from 9 N·m ±4%, at each extreme of friction
    Thread  Head    Least     Most  Most that's safe
    0.1     0.1   7,653 N  8,291 N          13,205 N
    0.1     0.16  6,009 N  6,509 N          13,205 N
    0.16    0.1   6,270 N  6,793 N          12,970 N
    0.16    0.16  5,122 N  5,548 N          12,970 N

  Each bolt's greatest share of any load, with the load factor
    Bolt   Tension  Shear
    Left       0 N    0 N
    Right      0 N    0 N

  Assumptions
    Load factor 1.2, yield use 0.9, load introduction 0.5, settling 17 µm
    (estimated), seal 0 N, 1 slip face with friction 0.2.
