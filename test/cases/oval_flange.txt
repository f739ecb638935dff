Torque table
============
Joint        Bolts       Wrench  Torque  Settings that pass
Oval flange  2 × M8 8.8  TW-50   18 N·m  15 N·m to 20 N·m

Oval flange: 18 N·m
-------------------
  Tightening order, with TW-50
    Round 1, run down until snug:
      A, B
    Round 2, tighten to 15 N·m:
      A, B
    Round 3, tighten to 18 N·m:
      A, B
    Round 4, check at 18 N·m:
      A, B

  Safe clamping force for each bolt
    At least 8,509 N, or the joint opens at bolt A under "Thrust" at 60 °C.
    At most 19,103 N at a thread friction of 0.1, or a bolt is overstretched
    while it's being tightened.

  Clamping force from 18 N·m ±4%, at each extreme of friction
    Thread  Head     Least      Most  Most that's safe
    0.1     0.1   15,306 N  16,582 N          19,103 N
    0.1     0.16  12,017 N  13,019 N          19,103 N
    0.16    0.1   12,540 N  13,585 N          17,625 N
    0.16    0.16  10,243 N  11,097 N          17,625 N

  Each bolt's greatest share of any load, with the load factor
    Bolt  Tension  Shear
    A     5,538 N    0 N
    B     4,257 N    0 N

  Loads that press on a heel, with the load factor
    Load     Lever     Push
    Thrust  4.0 mm  7,394 N
    Press   4.0 mm    134 N

  Assumptions
    Load factor 1.2, yield use 0.9, load introduction 0.5, settling 14.5 µm
    (estimated), seal 0 N, 1 slip face with friction 0.2. Loads act one at a
    time.
