Torque table
============
Joint             Bolts        Wrench  Torque  Settings that pass
Seven             7 × M8 8.8   TW-50   14 N·m  7 N·m to 20 N·m
Twenty-two        22 × M8 8.8  TW-50   13 N·m  7 N·m to 20 N·m
Small hub         11 × M8 8.8  TW-50   13 N·m  7 N·m to 20 N·m
Eight and centre  9 × M8 8.8   TW-50   14 N·m  7 N·m to 20 N·m

Seven: 14 N·m
-------------
  Tightening order, with TW-50
    Round 1, run down until snug:
      1, 4, 6, 3, 7, 2, 5
    Round 2, tighten to 7 N·m:
      1, 4, 6, 3, 7, 2, 5
    Round 3, tighten to 14 N·m:
      1, 4, 6, 3, 7, 2, 5
    Round 4, check at 14 N·m:
      1, 4, 6, 3, 7, 2, 5

  Safe clamping force for each bolt
    At least 3,651 N, or the joint opens at bolt 1 under "Pressure" at 60 °C.
    At most 19,103 N at a thread friction of 0.1, or a bolt is overstretched
    while it's being tightened.

  Clamping force from 14 N·m ±4%, at each extreme of friction
    Thread  Head     Least      Most  Most that's safe
    0.1     0.1   11,905 N  12,897 N          19,103 N
    0.1     0.16   9,347 N  10,126 N          19,103 N
    0.16    0.1    9,754 N  10,566 N          17,625 N
    0.16    0.16   7,967 N   8,631 N          17,625 N

  Each bolt's greatest share of any load, with the load factor
    Bolt  Tension  Shear
    1       343 N    0 N
    2       343 N    0 N
    3       343 N    0 N
    4       343 N    0 N
    5       343 N    0 N
    6       343 N    0 N
    7       343 N    0 N

  Assumptions
    Load factor 1.2, yield use 0.9, load introduction 0.5, settling 14.5 µm
    (estimated), seal 0 N, 1 slip face with friction 0.2.

Twenty-two: 13 N·m
------------------
  Tightening order, with TW-50
    Round 1, run down until snug:
      1, 12, 6, 17, 9, 20, 14, 3, 13, 2, 11, 22, 10, 21, 8, 19, 7, 18, 5, 16, 4,
      15
    Round 2, tighten to 7 N·m:
      1, 12, 6, 17, 9, 20, 14, 3, 13, 2, 11, 22, 10, 21, 8, 19, 7, 18, 5, 16, 4,
      15
    Round 3, tighten to 13 N·m:
      1, 12, 6, 17, 9, 20, 14, 3, 13, 2, 11, 22, 10, 21, 8, 19, 7, 18, 5, 16, 4,
      15
    Round 4, check at 13 N·m:
      1, 12, 6, 17, 9, 20, 14, 3, 13, 2, 11, 22, 10, 21, 8, 19, 7, 18, 5, 16, 4,
      15

  Safe clamping force for each bolt
    At least 3,433 N, or the joint opens at bolt 1 under "Pressure" at 60 °C.
    At most 19,103 N at a thread friction of 0.1, or a bolt is overstretched
    while it's being tightened.

  Clamping force from 13 N·m ±4%, at each extreme of friction
    Thread  Head     Least      Most  Most that's safe
    0.1     0.1   11,055 N  11,976 N          19,103 N
    0.1     0.16   8,679 N   9,402 N          19,103 N
    0.16    0.1    9,057 N   9,812 N          17,625 N
    0.16    0.16   7,398 N   8,014 N          17,625 N

  Each bolt's greatest share of any load, with the load factor
    Bolt  Tension  Shear
    1       109 N    0 N
    2       109 N    0 N
    3       109 N    0 N
    4       109 N    0 N
    5       109 N    0 N
    6       109 N    0 N
    7       109 N    0 N
    8       109 N    0 N
    9       109 N    0 N
    10      109 N    0 N
    11      109 N    0 N
    12      109 N    0 N
    13      109 N    0 N
    14      109 N    0 N
    15      109 N    0 N
    16      109 N    0 N
    17      109 N    0 N
    18      109 N    0 N
    19      109 N    0 N
    20      109 N    0 N
    21      109 N    0 N
    22      109 N    0 N

  Assumptions
    Load factor 1.2, yield use 0.9, load introduction 0.5, settling 14.5 µm
    (estimated), seal 0 N, 1 slip face with friction 0.2.

Small hub: 13 N·m
-----------------
  Tightening order, with TW-50
    Round 1, run down until snug:
      1, 6, 11, 3, 8, 4, 9, 2, 7, 5, 10
    Round 2, tighten to 7 N·m:
      1, 6, 11, 3, 8, 4, 9, 2, 7, 5, 10
    Round 3, tighten to 13 N·m:
      1, 6, 11, 3, 8, 4, 9, 2, 7, 5, 10
    Round 4, check at 13 N·m:
      1, 6, 11, 3, 8, 4, 9, 2, 7, 5, 10

  Safe clamping force for each bolt
    At least 3,535 N, or the joint opens at bolt 1 under "Pressure" at 60 °C.
    At most 19,103 N at a thread friction of 0.1, or a bolt is overstretched
    while it's being tightened.

  Clamping force from 13 N·m ±4%, at each extreme of friction
    Thread  Head     Least      Most  Most that's safe
    0.1     0.1   11,055 N  11,976 N          19,103 N
    0.1     0.16   8,679 N   9,402 N          19,103 N
    0.16    0.1    9,057 N   9,812 N          17,625 N
    0.16    0.16   7,398 N   8,014 N          17,625 N

  Each bolt's greatest share of any load, with the load factor
    Bolt  Tension  Shear
    1       218 N    0 N
    2       218 N    0 N
    3       218 N    0 N
    4       218 N    0 N
    5       218 N    0 N
    6       218 N    0 N
    7       218 N    0 N
    8       218 N    0 N
    9       218 N    0 N
    10      218 N    0 N
    11      218 N    0 N

  Assumptions
    Load factor 1.2, yield use 0.9, load introduction 0.5, settling 14.5 µm
    (estimated), seal 0 N, 1 slip face with friction 0.2.

Eight and centre: 14 N·m
------------------------
  Tightening order, with TW-50
    Round 1, run down until snug:
      9, 3, 7, 5, 1, 6, 2, 8, 4
    Round 2, tighten to 7 N·m:
      9, 3, 7, 5, 1, 6, 2, 8, 4
    Round 3, tighten to 14 N·m:
      9, 3, 7, 5, 1, 6, 2, 8, 4
    Round 4, check at 14 N·m:
      9, 3, 7, 5, 1, 6, 2, 8, 4

  Safe clamping force for each bolt
    At least 3,580 N, or the joint opens at bolt 1 under "Pressure" at 60 °C.
    At most 19,103 N at a thread friction of 0.1, or a bolt is overstretched
    while it's being tightened.

  Clamping force from 14 N·m ±4%, at each extreme of friction
    Thread  Head     Least      Most  Most that's safe
    0.1     0.1   11,905 N  12,897 N          19,103 N
    0.1     0.16   9,347 N  10,126 N          19,103 N
    0.16    0.1    9,754 N  10,566 N          17,625 N
    0.16    0.16   7,967 N   8,631 N          17,625 N

  Each bolt's greatest share of any load, with the load factor
    Bolt  Tension  Shear
    1       267 N    0 N
    2       267 N    0 N
    3       267 N    0 N
    4       267 N    0 N
    5       267 N    0 N
    6       267 N    0 N
    7       267 N    0 N
    8       267 N    0 N
    9       267 N    0 N

  Assumptions
    Load factor 1.2, yield use 0.9, load introduction 0.5, settling 14.5 µm
    (estimated), seal 0 N, 1 slip face with friction 0.2.
