# Notes

## Rules that must always hold
1. Every torque that's printed is a setting that the joint's wrench has.
2. A joint tightened to a printed torque doesn't slip or open, no bolt is overstretched, and no shank
   runs into a tapped layer, at either extreme of friction and whichever way the wrench errs.
3. If no setting passes, I get no torque for that joint, and I'm told why. If one does, I get one.
4. Each tightening round names every bolt exactly once.
5. No part of a load goes missing: the bolts' shares and any heel balance it, or the entry is
   withheld. A heel only pushes, and lies inside the face.
6. A mistake in the file is refused, and never turns into a torque.
7. No bolt is allowed more force than its own part of a layer can bear, whatever `outer_mm` says.
8. A material's first row stands for something colder only if that row is at 25 °C or below.
9. Giving a face to a joint that has no heel never makes another setting pass.
10. An entry gives one final torque. The table, the heading, the last round and the clamping forces
    agree on it.
11. A house torque only affects the joints that use its fastener. A heading says "house torque" only
    if it gives that torque, and an entry that gives another truly says why.

## Other rules

### The file
- One mistake refuses the whole file, and no report is printed. Mistakes include an unknown field, a
  number outside its physical range, an empty list other than `presets`, a null anywhere, bolt heads
  that overlap, a comma in a bolt's name, and the same name twice in a list. Every wrench's,
  material's and fastener's numbers are checked, whether or not a joint uses it.
- Only the first mistake that's found is reported. Within a joint, the order is its wrench, face,
  fastener, hole, layers, bolt's material, shank, slip faces, bolts and loads.
- Two names in a list are the same if they differ only in case, in characters that don't show, in
  spaces at their ends, or in how much space is between their words. So "Top left" is the same as
  `"top  left"`, with two spaces, but "A1" and "A 1" are different.
- Lengths are taken as written, to within 0.00000001 mm. So heads may touch wherever the origin is,
  and a face's corner on a slanted side that was rounded inward is a dent.
- A refusal names every bolt whose head is outside the face.

### Loads
- Bolts are in a row if they stray from a line by no more than 0.75 mm, as a root mean square.
- Bolts so close together that they're in a row both ways, such as two that are 1.5 mm apart or
  less, tip as a single bolt does. A heel that was square to their row wouldn't balance the load.
- An entry that's withheld because a load tips it asks for `face_mm`. If a load both tips and spins a
  single bolt, the entry speaks of spinning with a face, and of tipping without one. Such entries
  list neither shares nor heels.
- Within one load, a force that presses the joint together offsets a tipping moment and the tension
  from its heel, since they act together. It can bring a bolt's tension down to zero and no further:
  it earns no credit against slip, a seal or another load.

### Limits
- Every load is tried at every whole degree of the joint's range, at its ends, and at each row of
  its materials within it. The range is widened to take in the assembly temperature.
- A material's properties are interpolated between rows. A material that no joint uses needn't
  cover any temperature.
- Settling earns no credit against overstretch or crushing.
- Limits are rounded to whole newtons on the safe side.
- Where loads or bolts would crush a layer equally, the one that's pulled hardest is named.
- A withheld entry is explained in forces and percentages, and names no torque. It suggests no
  wrench that's better than ±0.5%: if it would take one, it says that no wrench is exact enough.

### Circles
- Five or more bolts are an evenly spaced circle if they stray from one no further, as a root mean
  square, than whole millimetres and one hole 5° round it could make them. That's 0.75 mm, plus the
  hole's part. A bolt more or less, as at the centre, makes another layout.
- A circle of five, or of a multiple of four, starts with the first bolt that's listed. Of the pair
  at right angles in a cross, the one that's listed first comes first.
- Where the usual order would have a bolt follow its neighbour, a circle of any other count goes in
  opposite pairs, and each starts as a cross would. With an odd count, the first bolt has no partner.
