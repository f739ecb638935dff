# Reviews

## 2027-01-09, after the house torque

**No bug found.**

### What I tried
- 4,500 random joints against a model written for this review: single bolts, slanted rows and
  patterns, with faces, soft layers, heat, every unit and house torques. The two agreed, to 0.2% in
  torque, on the range that passes and on what's withheld. The house torque, its mark and the rounds
  were right, and each entry had one final torque.
- 6,000 joints with their numbers at the ends of their ranges. None crashed or printed a NaN.
- About 50 ways of writing `house_torque`, values at and just past each end of the range that passes,
  and 13.5 lbf·ft on a wrench in lbf·in.
- Odd names, repeated fields, other encodings, a file cut short at every byte, a file given twice,
  and the report piped back in.
- The order for circles of up to 48 bolts, grids, rows, two rings and lopsided patterns.
- 22,500 bolts, 200 bolts under 10,000 loads, 3,000 layers, and a material with 20,000 rows. Each
  took under 3 s.

### For the owner to decide
README.md or NOTES.md names each of these gaps, but each could hurt a user, and the report gives no
warning. The worst come first. Each starts from test/cases/shelf_bracket.json, which gets 16 N·m,
with 12 to 20 N·m passing.

1. **An unsafe house torque is passed over in silence.** Give the fastener a house torque of 25 N·m,
   which overstretches the bolt, or 8 N·m, which lets the joint slip. The report and the exit code are
   just as they were without it. The printed torque is safe, but nobody learns that the factory's
   chart isn't. A safe figure that the wrench lacks (17.5 N·m) looks the same. This is the open
   question in NOTES.md.
2. **A push can crush a layer.** Put a 2 mm spacer between the plates (60 MPa, 20 GPa, 11.5 ppm), and
   make the only load `"force_n": [0, 0, -500000]`. With the load factor, that's 159 MPa over the
   whole face. The entry gives 10 N·m, as it does with no load.
3. **Room-temperature data stands for any cold.** Put 5 mm of plastic between the plates (11.5 ppm,
   and 2 GPa and 80 MPa at 20 °C), with no load, from -40 to 20 °C. Up to 17 N·m passes. Add a row
   for -40 °C with 6 GPa and 100 MPa, and nothing above 12 N·m does. So without that row, a house
   torque of 16 N·m counts as safe.
4. **A washer's face can be counted as a slip face.** Add a 1.6 mm steel washer at each end, and make
   the only load `"force_n": [2000, 0, 0]`. 18 to 20 N·m pass. With `"slip_faces": 3` the entry gives
   16 N·m, at which the joint can slip. An earlier ticket accepted this.
5. **A force in kilonewtons is believed.** With only `"force_n": [2000, 0, 0]`, 17 to 20 N·m pass.
   Written as `[2, 0, 0]`, it gets 13 N·m. An earlier ticket accepted this too.
6. **A bolt just out of line loses the heel.** Add a third bolt at (30, -1.5), and the entry gives
   15 N·m. At (30, -1.6) the bolts aren't a row, so the face carries nothing and the entry is
   withheld. That errs on the safe side, but the reason given is friction and the wrench, and not the
   bolt's position.

### Small things, which give no wrong torque
- Bolts named "A1" and "A 1" are accepted, as a test intends. NOTES.md says that names which differ
  only in spacing are refused.
- Heads of 11.6 mm that just touch are accepted at x = 0 and 11.6, but refused as overlapping at
  x = 100 and 111.6.
- An unknown field `"scatter_percent": 0.1` inside `house_torque` is refused with the message about
  percentages.

## 2027-01-09, a second look

**One bug found.** Each input below starts from test/cases/shelf_bracket.json.

### Bug: a bolt whose shank jams in a tapped hole gets a torque
- **Input.** A 6 mm plate is bolted to a tapped steel block, by an M8 with 8 mm of plain shank.
  README.md says to list the tapped part as a last layer half a diameter thick. So make the second
  layer 4 mm, and give the fastener `"shank_mm": 8`.
- **The right answer** is no torque. The shank is 2 mm longer than the plate, so it jams in the
  tapped thread before the head touches, and no torque clamps anything. Rule 2 in NOTES.md rules a
  torque out, and README.md says that running into the shank is checked. It does say of a tapped hole
  to "check its thread separately", but that reads as stripping, the check that it has just left out.
- **The program** gives 18 N·m, says that 15 to 20 N·m pass, and exits with 0, even for a shank
  of 9.9 mm. With the 6 mm plate alone, it refuses the same bolt: "the bolt's shank is longer than
  the layers, so it can't clamp them".

### What I tried
- README.md's own advice, and the gaps that it names and the last review didn't list.
- 3,000 joints from M1.6 to M64, in every unit. I followed each withheld entry's advice (a better
  wrench, or a setting so many percent away) and ran it again. All of it held. Each of the 1,096
  torques that were given also passed at a friction between the extremes.
- 1,000 joints that were moved, turned, mirrored and listed backwards. Their torques, shares and
  heels stayed the same.
- The order for 624 circles of up to 120 bolts, rounded and shuffled, and for circles with a centre,
  missing or offset bolt, half circles and the rims of rectangles.
- About 60 odd numbers, lists, units and names, a link, a folder, a slow pipe and a closed output.
- 160 bolts under 10,000 loads from -196 to 650 °C, and 2,000 joints over that range whose materials
  have 900 rows. Each took 10 s.

### For the owner to decide
The last review's six gaps still stand. These could hurt a user too, and the report gives no warning.
README.md names all but the last. The worst come first.

1. **Loads act one at a time, even one that never goes away.** With `[1500, 0, 0]` and
   `[0, 0, 6000]` as the only two forces, the entry gives 17 N·m. As one load, only 20 N·m passes.
   The shelf itself has "Weight" and "Pull" apart, and the report's assumptions don't mention this.
2. **A forgotten layer isn't noticed.** With no load, and a second layer of aluminium (23 ppm, 70 GPa
   and 300 MPa at 20 °C, 68 GPa and 290 MPa at 100 °C), nothing above 12 N·m passes. Leave that layer
   out, and the entry gives 14 N·m.
3. **A lock nut's drag, and stripping, aren't allowed for.** With only `"force_n": [2000, 0, 0]`, the
   entry gives 19 N·m, and nothing under 17 passes. So a nut that takes 3 N·m to turn can let it
   slip. A tapped part is always listed as half a diameter, so thin sheet gets a deep block's torque.
4. **A narrow face doesn't soften the springs.** Take two 20 mm layers of that aluminium at a steady
   20 °C, the face `[[-7, -7], [67, -7], [67, 7], [-7, 7]]`, and only `"force_n": [0, 0, 5000]`.
   13 N·m passes. With `"outer_mm": 14`, the face's own width, it crushes a layer.
5. **The far edge may lift under a seal.** With only "Weight" and `"seal_n": 1000`, the report is the
   same whether the face ends 12 mm or 300 mm above the bolts.
6. **Only half of a bolt's twist counts in service.** That's VDI 2230's figure, but only a comment in
   src/limits.stet gives it, and README.md's "in service as in tightening" reads as all of it. Clamp
   2 mm of steel, 30 mm of aluminium (23 ppm, 70 GPa, 600 MPa) and 2 mm of steel, with no face or
   load, from 20 to 200 °C. 14 N·m passes, which with the whole twist is 102% of yield.

### Small things, which give no wrong torque
- Five bolts don't always get a star. On a 35 mm circle in whole millimetres, at (17, 5), (0, 18),
  (-17, 5), (-10, -14) and (10, -14), the order is 1, 3, 2, 4, 5. To 0.1 mm, it's a star. Turning
  one hole of five by 5° on a 200 mm circle also puts two neighbours in a row.
- Bolts named with a Latin and a Cyrillic "A" are accepted, as README.md says, so a round reads
  "A, А". So are a name with a full-width comma, and one that's only the blank U+2800.
- A joint that only just fails can be told that it "may give 595 N where only 595 N is safe".
