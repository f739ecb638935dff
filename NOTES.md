# Notes

## Open questions
- **May an early round use a part torque?** Manuals often tighten to 30% and then 60%, but SPEC.md
  says that a printed torque always passes, and those wouldn't. So the first round is "snug", with
  no number, and the next uses the lowest setting that passes. For the same reason a withheld entry
  is explained in forces and percentages, and names no torque.
- **Which passing setting is the one?** SPEC.md doesn't say. It's the one nearest the middle of the
  passing range, and the higher of two that are equally near.

## Rules that must always hold
1. Every torque that's printed is a setting that the joint's wrench has.
2. A joint tightened to a printed torque doesn't slip or open, and no bolt is overstretched, at
   either extreme of friction and whichever way the wrench errs.
3. If no setting passes, I get no torque for that joint, and I'm told why. If one does, I get one.
4. Each tightening round names every bolt exactly once.
5. No part of a load goes missing: the bolts' shares balance it, or the entry is withheld.
6. A mistake in the file is refused, and never turns into a torque.
