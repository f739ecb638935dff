Torque table
============
Joint           Bolts        Wrench  Torque  Settings that pass
Tapered gusset  2 × M8 8.8   TW-25   18 N·m  12.5 N·m to 20 N·m
Motor bracket   4 × M10 8.8  TW-100  32 N·m  23 N·m to 40 N·m
Shelf bracket   2 × M8 8.8   TW-50   18 N·m  12 N·m to 20 N·m

Tapered gusset: 18 N·m (house torque)
-------------------------------------
  Tightening order, with TW-25
    Round 1, run down until snug:
      Left, Right
    Round 2, tighten to 12.5 N·m:
      Left, Right
    Round 3, tighten to 18 N·m:
      Left, Right
    Round 4, check at 18 N·m:
      Left, Right

  Safe clamping force for each bolt
    At least 6,957 N, or the joint slips at bolt Left under "Weight" at 60 °C.
    At most 19,103 N at a thread friction of 0.1, or a bolt is overstretched
    while it's being tightened.

  Clamping force from 18 N·m ±6%, at each extreme of friction
    Thread  Head     Least      Most  Most that's safe
    0.1     0.1   14,987 N  16,901 N          19,103 N
    0.1     0.16  11,767 N  13,269 N          19,103 N
    0.16    0.1   12,279 N  13,847 N          17,625 N
    0.16    0.16  10,030 N  11,310 N          17,625 N

  Each bolt's greatest share of any load, with the load factor
    Bolt   Tension  Shear
    Left   2,250 N  300 N
    Right  2,250 N  300 N

  Loads that press on a heel, with the load factor
    Load      Lever     Push
    Weight  20.0 mm  4,500 N

  Assumptions
    Load factor 1.2, yield use 0.9, load introduction 0.5, settling 14.5 µm
    (estimated), seal 0 N, 1 slip face with friction 0.2.

Motor bracket: 32 N·m
---------------------
  Tightening order, with TW-100
    Round 1, run down until snug:
      A, C, D, B
    Round 2, tighten to 23 N·m:
      A, C, D, B
    Round 3, tighten to 32 N·m:
      A, C, D, B
    Round 4, check at 32 N·m:
      A, C, D, B

  Safe clamping force for each bolt
    At least 10,332 N, or the joint slips at bolt A under "Belt jam" at 60 °C.
    At most 30,351 N at a thread friction of 0.1, or a bolt is overstretched
    while it's being tightened.

  Clamping force from 32 N·m ±4%, at each extreme of friction
    Thread  Head     Least      Most  Most that's safe
    0.1     0.1   21,945 N  23,774 N          30,351 N
    0.1     0.16  17,221 N  18,656 N          30,351 N
    0.16    0.1   17,939 N  19,434 N          28,024 N
    0.16    0.16  14,653 N  15,874 N          28,024 N

  Each bolt's greatest share of any load, with the load factor
    Bolt  Tension    Shear
    A     2,363 N    847 N
    B     1,013 N  1,090 N
    C         0 N    749 N
    D       338 N    300 N

  Assumptions
    Load factor 1.2, yield use 0.9, load introduction 0.5, settling 14.5 µm
    (estimated), seal 0 N, 1 slip face with friction 0.2. Loads act one at a
    time.

Shelf bracket: 18 N·m (house torque)
------------------------------------
  Tightening order, with TW-50
    Round 1, run down until snug:
      Left, Right
    Round 2, tighten to 12 N·m:
      Left, Right
    Round 3, tighten to 18 N·m:
      Left, Right
    Round 4, check at 18 N·m:
      Left, Right

  Safe clamping force for each bolt
    At least 6,569 N, or the joint slips at bolt Left under "Weight" at 60 °C.
    At most 19,103 N at a thread friction of 0.1, or a bolt is overstretched
    while it's being tightened.

  Clamping force from 18 N·m ±4%, at each extreme of friction
    Thread  Head     Least      Most  Most that's safe
    0.1     0.1   15,306 N  16,582 N          19,103 N
    0.1     0.16  12,017 N  13,019 N          19,103 N
    0.16    0.1   12,540 N  13,585 N          17,625 N
    0.16    0.16  10,243 N  11,097 N          17,625 N

  Each bolt's greatest share of any load, with the load factor
    Bolt   Tension  Shear
    Left   2,160 N  240 N
    Right  2,160 N  120 N

  Loads that press on a heel, with the load factor
    Load      Lever     Push
    Weight  10.0 mm  4,320 N
    Knock    4.0 mm  3,600 N

  Assumptions
    Load factor 1.2, yield use 0.9, load introduction 0.5, settling 14.5 µm
    (estimated), seal 0 N, 1 slip face with friction 0.2. Loads act one at a
    time.
