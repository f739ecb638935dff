Torque table
============
Joint       Bolts       Wrench    Torque  Settings that pass
Pump cover  4 × M6 8.8  TW-25   withheld  none

Pump cover: withheld
--------------------
  Friction and the wrench scatter the clamping force too widely. Tightening hard
  enough to be sure of 7,504 N at the highest friction may give 9,702 N where
  only 9,679 N is safe. No wrench is exact enough for that. Narrow the range of
  friction, or change the joint.

  Safe clamping force for each bolt
    At least 7,504 N, or the joint opens its seal at bolt A under "Pressure" at
    100 °C.
    At most 9,679 N at a thread friction of 0.12, or layer 2 (Nylon) is crushed
    at bolt A under "Pressure" at 92 °C.

  Each bolt's greatest share of any load, with the load factor
    Bolt  Tension  Shear
    A       900 N    0 N
    B       900 N    0 N
    C       900 N    0 N
    D       900 N    0 N

  Assumptions
    Load factor 1.2, yield use 0.9, load introduction 0.5, settling 10 µm, seal
    2,810 N, 1 slip face with friction 0.15.
