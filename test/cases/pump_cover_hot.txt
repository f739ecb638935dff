Torque table
============
Joint       Bolts       Wrench   Torque  Settings that pass
Pump cover  4 × M6 8.8  TW-25   6.5 N·m  5.5 N·m to 7 N·m

Pump cover: 6.5 N·m
-------------------
  Tightening order, with TW-25
    Round 1, run down until snug:
      A, C, D, B
    Round 2, tighten to 5.5 N·m:
      A, C, D, B
    Round 3, tighten to 6.5 N·m:
      A, C, D, B
    Round 4, check at 6.5 N·m:
      A, C, D, B

  Safe clamping force for each bolt
    At least 3,887 N, or the joint opens its seal at bolt A under "Pressure" at
    100 °C.
    At most 7,989 N, or layer 2 (Nylon) is crushed at bolt A under "Pressure" at
    96 °C.

  Clamping force from 6.5 N·m ±6%, at each extreme of friction
    Thread  Head    Least     Most  Most that's safe
    0.12    0.12  6,142 N  6,926 N           7,989 N
    0.12    0.16  5,314 N  5,992 N           7,989 N
    0.16    0.12  5,463 N  6,161 N           7,989 N
    0.16    0.16  4,798 N  5,411 N           7,989 N

  Each bolt's greatest share of any load, with the load factor
    Bolt  Tension  Shear
    A       900 N    0 N
    B       900 N    0 N
    C       900 N    0 N
    D       900 N    0 N

  Assumptions
    Load factor 1.2, yield use 0.9, load introduction 0.5, settling 10 µm, seal
    1,500 N, 1 slip face with friction 0.15.
