Torque table
============
Joint           Bolts     Wrench            Torque  Settings that pass
Feet to inches  2 × M8 A  Inch kit      162 lbf·in  125 lbf·in to 162 lbf·in
Inches to feet  2 × M8 B  Foot wrench  13.5 lbf·ft  9 lbf·ft to 15 lbf·ft
Middle anyway   2 × M8 C  TW-50             16 N·m  12 N·m to 20 N·m

Feet to inches: 162 lbf·in (house torque)
-----------------------------------------
  Tightening order, with Inch kit
    Round 1, run down until snug:
      Left, Right
    Round 2, tighten to 125 lbf·in:
      Left, Right
    Round 3, tighten to 162 lbf·in:
      Left, Right
    Round 4, check at 162 lbf·in:
      Left, Right

  Safe clamping force for each bolt
    At least 6,569 N, or the joint slips at bolt Left under "Weight" at 60 °C.
    At most 19,103 N at a thread friction of 0.1, or a bolt is overstretched
    while it's being tightened.

  Clamping force from 162 lbf·in ±4%, at each extreme of friction
    Thread  Head     Least      Most  Most that's safe
    0.1     0.1   15,564 N  16,861 N          19,103 N
    0.1     0.16  12,220 N  13,238 N          19,103 N
    0.16    0.1   12,752 N  13,815 N          17,625 N
    0.16    0.16  10,416 N  11,284 N          17,625 N

  Each bolt's greatest share of any load, with the load factor
    Bolt   Tension  Shear
    Left   2,160 N  240 N
    Right  2,160 N  120 N

  Loads that press on a heel, with the load factor
    Load      Lever     Push
    Weight  10.0 mm  4,320 N
    Knock    4.0 mm  3,600 N

  Assumptions
    Load factor 1.2, yield use 0.9, load introduction 0.5, settling 14.5 µm
    (estimated), seal 0 N, 1 slip face with friction 0.2. Loads act one at a
    time.

Inches to feet: 13.5 lbf·ft (house torque)
------------------------------------------
  Tightening order, with Foot wrench
    Round 1, run down until snug:
      Left, Right
    Round 2, tighten to 9 lbf·ft:
      Left, Right
    Round 3, tighten to 13.5 lbf·ft:
      Left, Right
    Round 4, check at 13.5 lbf·ft:
      Left, Right

  Safe clamping force for each bolt
    At least 6,569 N, or the joint slips at bolt Left under "Weight" at 60 °C.
    At most 19,103 N at a thread friction of 0.1, or a bolt is overstretched
    while it's being tightened.

  Clamping force from 13.5 lbf·ft ±4%, at each extreme of friction
    Thread  Head     Least      Most  Most that's safe
    0.1     0.1   15,564 N  16,861 N          19,103 N
    0.1     0.16  12,220 N  13,238 N          19,103 N
    0.16    0.1   12,752 N  13,814 N          17,625 N
    0.16    0.16  10,416 N  11,284 N          17,625 N

  Each bolt's greatest share of any load, with the load factor
    Bolt   Tension  Shear
    Left   2,160 N  240 N
    Right  2,160 N  120 N

  Loads that press on a heel, with the load factor
    Load      Lever     Push
    Weight  10.0 mm  4,320 N
    Knock    4.0 mm  3,600 N

  Assumptions
    Load factor 1.2, yield use 0.9, load introduction 0.5, settling 14.5 µm
    (estimated), seal 0 N, 1 slip face with friction 0.2. Loads act one at a
    time.

Middle anyway: 16 N·m (house torque)
------------------------------------
  Tightening order, with TW-50
    Round 1, run down until snug:
      Left, Right
    Round 2, tighten to 12 N·m:
      Left, Right
    Round 3, tighten to 16 N·m:
      Left, Right
    Round 4, check at 16 N·m:
      Left, Right

  Safe clamping force for each bolt
    At least 6,569 N, or the joint slips at bolt Left under "Weight" at 60 °C.
    At most 19,103 N at a thread friction of 0.1, or a bolt is overstretched
    while it's being tightened.

  Clamping force from 16 N·m ±4%, at each extreme of friction
    Thread  Head     Least      Most  Most that's safe
    0.1     0.1   13,606 N  14,739 N          19,103 N
    0.1     0.16  10,682 N  11,572 N          19,103 N
    0.16    0.1   11,147 N  12,076 N          17,625 N
    0.16    0.16   9,105 N   9,864 N          17,625 N

  Each bolt's greatest share of any load, with the load factor
    Bolt   Tension  Shear
    Left   2,160 N  240 N
    Right  2,160 N  120 N

  Loads that press on a heel, with the load factor
    Load      Lever     Push
    Weight  10.0 mm  4,320 N
    Knock    4.0 mm  3,600 N

  Assumptions
    Load factor 1.2, yield use 0.9, load introduction 0.5, settling 14.5 µm
    (estimated), seal 0 N, 1 slip face with friction 0.2. Loads act one at a
    time.
