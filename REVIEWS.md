# Reviews

## 2027-01-09, after the house torque

**No bug found.**

### What I tried
- 4,500 random joints against a model written for this review: single bolts, slanted rows and
  patterns, with faces, soft layers, heat, every unit and house torques. The two agreed, to 0.2% in
  torque, on the range that passes and on what's withheld. The house torque, its mark and the rounds
  were right, and each entry had one final torque.
- 6,000 joints with their numbers at the ends of their ranges. None crashed or printed a NaN.
- About 50 ways of writing `house_torque`, values at and just past each end of the range that passes,
  and 13.5 lbf·ft on a wrench in lbf·in.
- Odd names, repeated fields, other encodings, a file cut short at every byte, a file given twice,
  and the report piped back in.
- The order for circles of up to 48 bolts, grids, rows, two rings and lopsided patterns.
- 22,500 bolts, 200 bolts under 10,000 loads, 3,000 layers, and a material with 20,000 rows. Each
  took under 3 s.

### For the owner to decide
README.md or NOTES.md names each of these gaps, but each could hurt a user, and the report gives no
warning. The worst come first. Each starts from test/cases/shelf_bracket.json, which gets 16 N·m,
with 12 to 20 N·m passing.

1. **An unsafe house torque is passed over in silence.** Give the fastener a house torque of 25 N·m,
   which overstretches the bolt, or 8 N·m, which lets the joint slip. The report and the exit code are
   just as they were without it. The printed torque is safe, but nobody learns that the factory's
   chart isn't. A safe figure that the wrench lacks (17.5 N·m) looks the same. This is the open
   question in NOTES.md.
2. **A push can crush a layer.** Put a 2 mm spacer between the plates (60 MPa, 20 GPa, 11.5 ppm), and
   make the only load `"force_n": [0, 0, -500000]`. With the load factor, that's 159 MPa over the
   whole face. The entry gives 10 N·m, as it does with no load.
3. **Room-temperature data stands for any cold.** Put 5 mm of plastic between the plates (11.5 ppm,
   and 2 GPa and 80 MPa at 20 °C), with no load, from -40 to 20 °C. Up to 17 N·m passes. Add a row
   for -40 °C with 6 GPa and 100 MPa, and nothing above 12 N·m does. So without that row, a house
   torque of 16 N·m counts as safe.
4. **A washer's face can be counted as a slip face.** Add a 1.6 mm steel washer at each end, and make
   the only load `"force_n": [2000, 0, 0]`. 18 to 20 N·m pass. With `"slip_faces": 3` the entry gives
   16 N·m, at which the joint can slip. An earlier ticket accepted this.
5. **A force in kilonewtons is believed.** With only `"force_n": [2000, 0, 0]`, 17 to 20 N·m pass.
   Written as `[2, 0, 0]`, it gets 13 N·m. An earlier ticket accepted this too.
6. **A bolt just out of line loses the heel.** Add a third bolt at (30, -1.5), and the entry gives
   15 N·m. At (30, -1.6) the bolts aren't a row, so the face carries nothing and the entry is
   withheld. That errs on the safe side, but the reason given is friction and the wrench, and not the
   bolt's position.

### Small things, which give no wrong torque
- Bolts named "A1" and "A 1" are accepted, as a test intends. NOTES.md says that names which differ
  only in spacing are refused.
- Heads of 11.6 mm that just touch are accepted at x = 0 and 11.6, but refused as overlapping at
  x = 100 and 111.6.
- An unknown field `"scatter_percent": 0.1` inside `house_torque` is refused with the message about
  percentages.
