Torque table
============
Joint          Bolts       Wrench    Torque  Settings that pass
Shelf bracket  2 × M8 8.8  TW-50   withheld  none
Sensor post    1 × M8 8.8  TW-50   withheld  none
Handle         1 × M8 8.8  TW-50   withheld  none

Shelf bracket: withheld
-----------------------
  "Weight" tips the joint about the line that all of its bolts are on. No bolt
  has leverage against that, so the load can't be shared among them. Give the
  joint's face_mm, add a bolt, or bring the load into line.

Sensor post: withheld
---------------------
  "Cable" tips the joint about its only bolt. No bolt has leverage against that,
  so the load can't be shared among them. Give the joint's face_mm, add a bolt,
  or bring the load into line.

Handle: withheld
----------------
  "Hand" spins the joint about its only bolt. No bolt has leverage against that,
  so the load can't be shared among them. Add a bolt, or bring the load into
  line.
