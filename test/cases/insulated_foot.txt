Torque table
============
Joint           Bolts        Wrench  Torque  Settings that pass
Insulated foot  2 × M10 8.8  TW-50   21 N·m  15 N·m to 27 N·m

Insulated foot: 21 N·m
----------------------
  Tightening order, with TW-50
    Round 1, run down until snug:
      A, B
    Round 2, tighten to 15 N·m:
      A, B
    Round 3, tighten to 21 N·m:
      A, B
    Round 4, check at 21 N·m:
      A, B

  Safe clamping force for each bolt
    At least 6,544 N, or the joint opens at bolt A under "Lift" at -10 °C.
    At most 20,112 N, or layer 2 (Pad) is crushed at bolt A under "Sway" at
    60 °C.

  Clamping force from 21 N·m ±4%, at each extreme of friction
    Thread  Head     Least      Most  Most that's safe
    0.1     0.1   14,402 N  15,602 N          20,112 N
    0.1     0.16  11,301 N  12,243 N          20,112 N
    0.16    0.1   11,772 N  12,753 N          20,112 N
    0.16    0.16   9,616 N  10,417 N          20,112 N

  Each bolt's greatest share of any load, with the load factor
    Bolt  Tension  Shear
    A     3,075 N  154 N
    B     1,845 N  154 N

  Loads that press on a heel, with the load factor
    Load   Lever     Push
    Sway  6.0 mm  3,000 N

  Assumptions
    Load factor 1.2, yield use 0.9, load introduction 0.5, settling 17 µm
    (estimated), seal 0 N, 1 slip face with friction 0.2. Loads act one at a
    time.
