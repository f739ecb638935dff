Torque table
============
Joint          Bolts       Wrench            Torque  Settings that pass
Shelf bracket  2 × M8 8.8  Preset kit  162.5 lbf·in  125 lbf·in to 162.5 lbf·in

Shelf bracket: 162.5 lbf·in (house torque)
------------------------------------------
  Tightening order, with Preset kit
    Round 1, run down until snug:
      Left, Right
    Round 2, tighten to 125 lbf·in:
      Left, Right
    Round 3, tighten to 162.5 lbf·in:
      Left, Right
    Round 4, check at 162.5 lbf·in:
      Left, Right

  Safe clamping force for each bolt
    At least 6,569 N, or the joint slips at bolt Left under "Weight" at 60 °C.
    At most 19,103 N at a thread friction of 0.1, or a bolt is overstretched
    while it's being tightened.

  Clamping force from 162.5 lbf·in ±4%, at each extreme of friction
    Thread  Head     Least      Most  Most that's safe
    0.1     0.1   15,612 N  16,914 N          19,103 N
    0.1     0.16  12,257 N  13,279 N          19,103 N
    0.16    0.1   12,791 N  13,857 N          17,625 N
    0.16    0.16  10,448 N  11,319 N          17,625 N

  Each bolt's greatest share of any load, with the load factor
    Bolt   Tension  Shear
    Left   2,160 N  240 N
    Right  2,160 N  120 N

  Loads that press on a heel, with the load factor
    Load      Lever     Push
    Weight  10.0 mm  4,320 N
    Knock    4.0 mm  3,600 N

  Assumptions
    Load factor 1.2, yield use 0.9, load introduction 0.5, settling 14.5 µm
    (estimated), seal 0 N, 1 slip face with friction 0.2. Loads act one at a
    time.
