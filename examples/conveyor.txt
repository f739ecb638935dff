Torque table
============
Joint          Bolts        Wrench        Torque  Settings that pass
Motor bracket  4 × M10 8.8  TW-100        32 N·m  23 N·m to 40 N·m
Gearbox cover  6 × M6 8.8   TW-25        6.5 N·m  5 N·m to 9.5 N·m
Guard hinge    2 × M6 8.8   Preset kit  withheld  none

Motor bracket: 32 N·m
---------------------
  Tightening order, with TW-100
    Round 1, run down until snug:
      A, C, D, B
    Round 2, tighten to 23 N·m:
      A, C, D, B
    Round 3, tighten to 32 N·m:
      A, C, D, B
    Round 4, check at 32 N·m:
      A, C, D, B

  Safe clamping force for each bolt
    At least 10,332 N, or the joint slips at bolt A under "Belt jam" at 60 °C.
    At most 30,351 N at a thread friction of 0.1, or a bolt is overstretched
    while it's being tightened.

  Clamping force from 32 N·m ±4%, at each extreme of friction
    Thread  Head     Least      Most  Most that's safe
    0.1     0.1   21,945 N  23,774 N          30,351 N
    0.1     0.16  17,221 N  18,656 N          30,351 N
    0.16    0.1   17,939 N  19,434 N          28,024 N
    0.16    0.16  14,653 N  15,874 N          28,024 N

  Each bolt's greatest share of any load, with the load factor
    Bolt  Tension    Shear
    A     2,363 N    847 N
    B     1,013 N  1,090 N
    C         0 N    749 N
    D       338 N    300 N

  Assumptions
    Load factor 1.2, yield use 0.9, load introduction 0.5, settling 14.5 µm
    (estimated), seal 0 N, 1 slip face with friction 0.2. Loads act one at a
    time.

Gearbox cover: 6.5 N·m
----------------------
  Tightening order, with TW-25
    Round 1, run down until snug:
      1, 4, 2, 5, 3, 6
    Round 2, tighten to 5 N·m:
      1, 4, 2, 5, 3, 6
    Round 3, tighten to 6.5 N·m:
      1, 4, 2, 5, 3, 6
    Round 4, check at 6.5 N·m:
      1, 4, 2, 5, 3, 6

  Safe clamping force for each bolt
    At least 2,737 N, or the joint opens its seal at bolt 1 under "Shaft thrust"
    at -20 °C.
    At most 10,182 N at a thread friction of 0.12, or a bolt is overstretched
    while it's being tightened.

  Clamping force from 6.5 N·m ±6%, at each extreme of friction
    Thread  Head    Least     Most  Most that's safe
    0.12    0.12  6,142 N  6,926 N          10,182 N
    0.12    0.16  5,314 N  5,992 N          10,182 N
    0.16    0.12  5,463 N  6,161 N           9,626 N
    0.16    0.16  4,798 N  5,411 N           9,626 N

  Each bolt's greatest share of any load, with the load factor
    Bolt  Tension  Shear
    1       933 N    0 N
    2       867 N    0 N
    3       733 N    0 N
    4       667 N    0 N
    5       733 N    0 N
    6       867 N    0 N

  Assumptions
    Load factor 1.2, yield use 0.9, load introduction 0.5, settling 10 µm, seal
    500 N, 1 slip face with friction 0.15.

Guard hinge: withheld
---------------------
  Some torques pass, but Preset kit has none of them. Its nearest lower setting
  may give only 4,170 N, and would have to be 3.6% higher. Its nearest higher
  setting may give 13,998 N, and would have to be 25.4% lower. Use another
  wrench.

  Safe clamping force for each bolt
    At least 4,320 N, or the joint slips at bolt Top under "Open guard" at
    40 °C.
    At most 10,447 N at a thread friction of 0.1, or a bolt is overstretched
    while it's being tightened.

  Each bolt's greatest share of any load, with the load factor
    Bolt    Tension  Shear
    Top     1,440 N  180 N
    Bottom      0 N  180 N

  Assumptions
    Load factor 1.2, yield use 0.9, load introduction 0.5, settling 14.5 µm
    (estimated), seal 0 N, 1 slip face with friction 0.2.
