Torque table
============
Joint      Bolts       Wrench         Torque  Settings that pass
Scattered  2 × M8 8.8  TW-50        withheld  none
Missed     2 × M8 8.8  Two presets  withheld  none
Just one   2 × M8 8.8  One fits       14 N·m  no other

Scattered: withheld
-------------------
  Friction and the wrench scatter the clamping force too widely. Tightening hard
  enough to be sure of 12,009 N at the highest friction may give 19,440 N where
  only 19,103 N is safe. A narrower range of friction could help, or a wrench
  good to ±3.1%.

  Safe clamping force for each bolt
    At least 12,009 N, or the joint slips at bolt Left under "Belt" at 60 °C.
    At most 19,103 N at a thread friction of 0.1, or a bolt is overstretched
    while it's being tightened.

  Each bolt's greatest share of any load, with the load factor
    Bolt   Tension    Shear
    Left       0 N  1,710 N
    Right      0 N  1,710 N

  Assumptions
    Load factor 1.2, yield use 0.9, load introduction 0.5, settling 14.5 µm
    (estimated), seal 0 N, 1 slip face with friction 0.2.

Missed: withheld
----------------
  Some torques pass, but Two presets has none of them. Its nearest lower setting
  may give only 5,691 N, and would have to be 15.5% higher. Its nearest higher
  setting may give 23,030 N, and would have to be 17.1% lower. Use another
  wrench.

  Safe clamping force for each bolt
    At least 6,569 N, or the joint slips at bolt Left under "Weight" at 60 °C.
    At most 19,103 N at a thread friction of 0.1, or a bolt is overstretched
    while it's being tightened.

  Each bolt's greatest share of any load, with the load factor
    Bolt   Tension  Shear
    Left   2,160 N  240 N
    Right  2,160 N  120 N

  Loads that press on a heel, with the load factor
    Load      Lever     Push
    Weight  10.0 mm  4,320 N
    Knock    4.0 mm  3,600 N

  Assumptions
    Load factor 1.2, yield use 0.9, load introduction 0.5, settling 14.5 µm
    (estimated), seal 0 N, 1 slip face with friction 0.2. Loads act one at a
    time.

Just one: 14 N·m
----------------
  Tightening order, with One fits
    Round 1, run down until snug:
      Left, Right
    Round 2, tighten to 14 N·m:
      Left, Right
    Round 3, check at 14 N·m:
      Left, Right

  Safe clamping force for each bolt
    At least 6,569 N, or the joint slips at bolt Left under "Weight" at 60 °C.
    At most 19,103 N at a thread friction of 0.1, or a bolt is overstretched
    while it's being tightened.

  Clamping force from 14 N·m ±4%, at each extreme of friction
    Thread  Head     Least      Most  Most that's safe
    0.1     0.1   11,905 N  12,897 N          19,103 N
    0.1     0.16   9,347 N  10,126 N          19,103 N
    0.16    0.1    9,754 N  10,566 N          17,625 N
    0.16    0.16   7,967 N   8,631 N          17,625 N

  Each bolt's greatest share of any load, with the load factor
    Bolt   Tension  Shear
    Left   2,160 N  240 N
    Right  2,160 N  120 N

  Loads that press on a heel, with the load factor
    Load      Lever     Push
    Weight  10.0 mm  4,320 N
    Knock    4.0 mm  3,600 N

  Assumptions
    Load factor 1.2, yield use 0.9, load introduction 0.5, settling 14.5 µm
    (estimated), seal 0 N, 1 slip face with friction 0.2. Loads act one at a
    time.
