# Notes

## Open questions
- **Should a circle of 6, 7, 9, 10 or a like count start each pair in a widest gap?** Only five and
  the multiples of four have a set order. The others keep the order that manuals already give,
  unless a bolt would follow its neighbour. So on a flange of 22, pairs may still work along one side.

## Rules that must always hold
1. Every torque that's printed is a setting that the joint's wrench has.
2. A joint tightened to a printed torque doesn't slip or open, and no bolt is overstretched, at
   either extreme of friction and whichever way the wrench errs.
3. If no setting passes, I get no torque for that joint, and I'm told why. If one does, I get one.
4. Each tightening round names every bolt exactly once.
5. No part of a load goes missing: the bolts' shares and any heel balance it, or the entry is
   withheld.
6. A mistake in the file is refused, and never turns into a torque.
7. No bolt is allowed more force than its own part of a layer can bear, whatever `outer_mm` says.
8. A material's first row stands for something colder only if that row is at 25 °C or below.
9. A heel only pushes, and lies inside the face.
10. Giving a face to a joint that has no heel never makes another setting pass.
11. An entry gives one final torque. The table, the heading, the last round and the clamping forces
    agree on it.
12. A heading says "house torque" only if its torque is the one that I gave that joint's fastener.
13. A house torque changes nothing for a joint that uses another fastener.
14. No printed torque runs a shank into a tapped layer.
15. An entry that gives a torque other than its house torque truly says why.

## Other rules
- A joint takes its fastener's `house_torque` whenever that's exactly a setting of its wrench, and
  passes. It's never rounded. So one in lbf·ft can suit a wrench in lbf·in, at 12 to 1, or the other
  way round, and is printed in the wrench's unit. One in N·m only suits a wrench in N·m.
- A load that tips a row of bolts about that row, or tips a single bolt, presses on a heel if the
  joint has `face_mm`. Without it, the entry is withheld and asks for it. Bolts are in a row if they
  stray from a line by no more than 0.75 mm, as a root mean square.
- A single bolt is withheld if a load spins it. If that load tips it too, the entry speaks of
  spinning with a face, and of tipping without one. It lists neither shares nor heels.
- Bolts so close together that they're in a row both ways, such as two that are 1.5 mm apart or
  less, tip as a single bolt does. A heel that was square to their row wouldn't balance the load.
- Where loads or bolts would crush a layer equally, the one that's pulled hardest is named.
- Lengths are taken as written, to within 0.00000001 mm. So heads may touch wherever the origin is,
  and a face's corner on a slanted side that was rounded inward is a dent.
- A refusal names every bolt whose head is outside the face.
- A withheld entry is explained in forces and percentages, and names no torque. It suggests no
  wrench that's better than ±0.5%: if it would take one, it says that no wrench is exact enough.
- Within one load, a push offsets a tipping moment and the tension from its heel, since they act
  together. It can bring a bolt's tension down to zero and no further: it earns no credit against
  slip, a seal or another load.
- Settling earns no credit against overstretch or crushing.
- Every load is tried at every whole degree of the joint's range, at its ends, and at each row of
  its materials within it. The range is widened to take in the assembly temperature.
- A material's properties are interpolated between rows. A material that no joint uses needn't
  cover any temperature.
- Limits are rounded to whole newtons on the safe side.
- Five or more bolts are an evenly spaced circle if they stray from one no further, as a root mean
  square, than whole millimetres and one hole 5° round it could make them. That's 0.75 mm, plus the
  hole's part. A bolt more or less, as at the centre, makes another layout.
- A circle of five, or of a multiple of four, starts with the first bolt that's listed. Of the pair
  at right angles in a cross, the one that's listed first comes first.
- Any other circle has the order that other layouts have, unless a bolt would then follow its
  neighbour. If so, it goes in opposite pairs, and each starts as a cross would. With an odd count,
  the first bolt has no partner.
- One mistake in the file refuses all of it, and no report is printed. Mistakes include an unknown
  field, a number outside its physical range, an empty list other than `presets`, a null anywhere,
  bolt heads that overlap, a comma in a bolt's name, and two names in a list that differ only in
  case, spacing or characters that don't show. Every wrench's, material's and fastener's numbers
  are checked, whether or not a joint uses it.
