Torque table
============
Joint       Bolts       Wrench   Torque  Settings that pass
Pump cover  4 × M6 8.8  TW-25   7.5 N·m  6.5 N·m to 9 N·m

Pump cover: 7.5 N·m
-------------------
  Tightening order, with TW-25
    Round 1, run down until snug:
      A, C, D, B
    Round 2, tighten to 6.5 N·m:
      A, C, D, B
    Round 3, tighten to 7.5 N·m:
      A, C, D, B
    Round 4, check at 7.5 N·m:
      A, C, D, B

  Safe clamping force for each bolt
    At least 4,593 N, or the joint opens its seal at bolt A under "Pressure" at
    100 °C.
    At most 9,634 N at a thread friction of 0.12, or layer 2 (Nylon) is crushed
    at bolt A under "Pressure" at 92 °C.

  Clamping force from 7.5 N·m ±6%, at each extreme of friction
    Thread  Head    Least     Most  Most that's safe
    0.12    0.12  7,087 N  7,991 N           9,634 N
    0.12    0.16  6,131 N  6,914 N           9,634 N
    0.16    0.12  6,304 N  7,108 N           9,626 N
    0.16    0.16  5,536 N  6,243 N           9,626 N

  Each bolt's greatest share of any load, with the load factor
    Bolt  Tension  Shear
    A       900 N    0 N
    B       900 N    0 N
    C       900 N    0 N
    D       900 N    0 N

  Assumptions
    Load factor 1.2, yield use 0.9, load introduction 0.5, settling 10 µm, seal
    1,500 N, 1 slip face with friction 0.15.
