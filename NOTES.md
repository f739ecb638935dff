# Notes

## Open questions
- **May an early round use a part torque?** Manuals often tighten to 30% and then 60%, but SPEC.md
  says that a printed torque always passes, and those wouldn't. So the first round is "snug", with
  no number, and the next uses the lowest setting that passes. For the same reason a withheld entry
  is explained in forces and percentages, and names no torque.
- **Which passing setting is the one?** SPEC.md doesn't say. It's the one nearest the middle of the
  passing range, and the higher of two that are equally near.
- **Is a joint with one layer a mistake?** It may be a plate on T-nuts, or the mating part may have
  been forgotten. It's accepted, with one slip face. The example's Motor bracket gets 33 N·m with a
  plate left out, and 32 with both.
- **Should the file say which layers are washers?** It doesn't, so a `slip_faces` that counts a
  washer's face can't be told from a true one, and is accepted. With a washer and two slip faces,
  the Motor bracket is told that 20 N·m passes, where it needs 24.
- **How far beside a row of bolts may a load be?** It's about 0.01 mm, so a slanted row that's drawn
  to 0.1 mm is often withheld. Allowing more would leave that part of the load to the faces.
- **Is the twist in service enough?** It's worked out for a fully plastic section, as in tightening.
  An elastic one, which VDI 2230 may ask for, would allow about 2% less where service sets the limit.
- **Should names that look alike be refused?** A Latin and a Cyrillic "A" are accepted as two bolts.

## Rules that must always hold
1. Every torque that's printed is a setting that the joint's wrench has.
2. A joint tightened to a printed torque doesn't slip or open, and no bolt is overstretched, at
   either extreme of friction and whichever way the wrench errs.
3. If no setting passes, I get no torque for that joint, and I'm told why. If one does, I get one.
4. Each tightening round names every bolt exactly once.
5. No part of a load goes missing: the bolts' shares balance it, or the entry is withheld.
6. A mistake in the file is refused, and never turns into a torque.
7. No bolt is allowed more force than its own part of a layer can bear, whatever `outer_mm` says.
8. A material's first row stands for something colder only if that row is at 25 °C or below.

## Other rules
- A joint whose bolts are all in a row is withheld if a load tips it about that row, and a single
  bolt if a load tips or spins it. The file doesn't describe the faces that would carry that.
  Bolts are in a row if they stray from a line by no more than 0.75 mm, as a root mean square. A
  load has to be within about 0.01 mm of that line, so a slanted row may need three decimal places.
- Within one load, a push offsets a tipping moment, since they act together. It can bring a bolt's
  tension down to zero and no further: it earns no credit against slip, a seal or another load.
- Settling earns no credit against overstretch or crushing.
- Every load is tried at every whole degree of the joint's range, at its ends, and at each row of
  its materials within it. The range is widened to take in the assembly temperature.
- A material's properties are interpolated between rows. A material that no joint uses needn't
  cover any temperature.
- A withheld entry suggests no wrench that's better than ±0.5%. If it would take one, the entry says
  that no wrench is exact enough.
- Limits are rounded to whole newtons on the safe side.
- The order starts with the bolts nearest the centre and works outward in opposite pairs. Every
  round uses the same order.
- One mistake in the file refuses all of it, and no report is printed. Mistakes include an unknown
  field, a number outside its physical range, an empty list other than `presets`, a null anywhere,
  bolt heads that overlap, a comma in a bolt's name, and two names in a list that differ only in
  case, spacing or characters that don't show. Every wrench's and material's numbers are checked,
  whether or not a joint uses it.
