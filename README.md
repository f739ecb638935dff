# torque

This command is for technical writers who need one defensible tightening torque for each bolted
joint in an assembly manual. An engineer describes the joints in a JSON file: their bolts, clamped
layers, friction, loads and temperatures. For each joint, the command prints an entry with a torque
that its wrench can be set to, a crosswise tightening order, and the failure that sets each of its
limits. If no setting of the wrench is safe, it withholds the torque and explains why.

## Try it

Build the program, and run it on the example:

    stet build
    tmp/main examples/conveyor.json

The report begins with this table. [examples/conveyor.txt](examples/conveyor.txt) has all of it.

    Torque table
    ============
    Joint          Bolts        Wrench        Torque  Settings that pass
    Motor bracket  4 × M10 8.8  TW-100        32 N·m  23 N·m to 40 N·m
    Gearbox cover  6 × M6 8.8   TW-25        6.5 N·m  5 N·m to 9.5 N·m
    Guard hinge    2 × M6 8.8   Preset kit  withheld  none

After the report, it prints this line on standard error, and exits with 1:

    torque: 1 of 3 entries withheld

**Nothing has gone wrong, and the report is complete.** The example shows a withheld entry on
purpose: none of the preset kit's three settings suits the guard hinge. Add 72.5 to that wrench's
`presets`, and every joint gets a torque.

The command exits with 0 if every joint has a torque, 1 if any is withheld, 2 if the file is refused,
and 3 if the output couldn't be written. If you name no file, it reads standard input.

## The torque

A joint's **limits** are the least and the greatest safe clamping force that the program works out
for it. A torque **passes** if it stays within them, whichever way the wrench errs, at all four
extremes of friction.

The entry gives the fastener's [house torque](#the-house-torque), if it has one that the joint can
take. Otherwise it gives the setting nearest the middle of all the torques that pass, and the higher
of two that are as near. That counts torques that the wrench doesn't have, so it needn't be the
middle of "Settings that pass". No round uses a part torque, which might not pass: the first is
"snug", with no number, and the next uses the lowest setting that passes.

## The file

Start from a copy of [examples/conveyor.json](examples/conveyor.json). Its material data is only an
illustration, and the program has none built in. The file has four lists, whose items each have a
`name`. A field marked ? may be left out.

| List | Field | Meaning |
|-|-|-|
| `wrenches` | `unit` | `nm`, `lbf_ft` or `lbf_in`. Torques are printed in it. |
| | `scatter_percent` | How far the real torque may be from the setting, either way. Write 4 for 4%. One that's above 0 and below 0.5 is refused. |
| | `scale`?, `presets`? | Its settings: `{from, to, step}`, a list, or both |
| `materials` | `expansion_ppm_per_c` | Thermal expansion. Write 23 for 0.000023 per °C. One that isn't 0 and is nearer to 0 than 0.01 is refused. |
| | `properties` | Rows of `{at_c, modulus_gpa, strength_mpa}`, from the coldest that a joint gets up to the hottest, assembly included. A first row at 25 °C or below stands for anything colder. The file is refused if a joint gets colder than a warmer first row of its bolt or a layer, or hotter than a last row. A bolt's strength is its yield strength, and a layer's is the pressure that crushes it. |
| `fasteners` | `material`, `diameter_mm`, `pitch_mm` | A bolt with a 60° thread |
| | `head_mm` | The diameter that bears under the head and the nut |
| | `shank_mm`? | The length from the head to the first full thread, 0 if left out |
| | `house_torque`? | Your chart's torque for it, as `{value, unit}`. See [The house torque](#the-house-torque). |
| `joints` | `wrench`, `fastener`, `hole_mm` | The same for all of the joint's bolts |
| | `outer_mm`? | The diameter of material around each bolt. Give it for a boss, a near edge or close bolts. Without it the springs are whole cones. A layer bears on a ring no wider than this, and no wider than the two closest bolts are apart, even if there are only two. |
| | `bolts` | Each `{name, x_mm, y_mm}`, on the joint's face |
| | `face_mm`? | The outline of the face where the parts touch, as 3 to 100 corners, each `[x, y]`. See [The face](#the-face). |
| | `layers` | Each `{material, thickness_mm}`, from the head to the nut, with any washers. See [Tapped holes](#tapped-holes). |
| | `friction` | `{min, max}` for each of `thread`, `head` and `faces` |
| | `loads` | Each `{name, force_n?, at_mm?, moment_nm?}`, as `[x, y, z]`. +z pulls the joint apart, and moments are right-handed. A load needs a force or a moment, and `at_mm` needs a force. Without `at_mm`, the force is at the bolts' centre. For a joint with no load, give a force of `[0, 0, 0]`. |
| | `temperature_c` | `{assembly, min, max}` |
| | `assumptions`? | Any of those below |

| Assumption | Default | Meaning |
|-|-|-|
| `load_factor` | 1.2 | Multiplies every load |
| `yield_use` | 0.9 | The part of the yield strength that tightening may use |
| `load_introduction` | 0.5 | 1 if a pull enters under the head, and 0 if at the faces |
| `settling_um` | 12, plus 2.5 wherever two layers meet | Give your own for paint, gaskets or rough faces |
| `seal_n` | 0 | The clamping force that each bolt has to keep |
| `slip_faces` | 1 | How many faces have to slide for the joint to slip. It can't be more than the places where two layers meet, and a washer's face doesn't count. |

Take care over these:
- **A joint may have one layer,** with one slip face. So a forgotten second layer isn't noticed.
- **Washers aren't marked.** It's for you to leave their faces out of `slip_faces`. Counting one
  gives too low a torque.
- **A load on a row of bolts** has to be within about 0.01 mm of the row's line, or it tips the
  joint, and the entry is withheld unless there's a `face_mm`. A slanted row may need three decimal
  places, and is best drawn along an axis.
- **Names that look alike in different alphabets are accepted,** such as a Latin and a Cyrillic "A".
- **A figure in the wrong unit is believed** if it's within its field's range, as a force in
  kilonewtons is.

## The order

Every round has the same order. It starts with the bolts nearest the centre, and works outward in
opposite pairs.

On an evenly spaced circle of five or more, no bolt follows its neighbour within a round. Its
coordinates may be in whole millimetres, and one hole may be 5° out of place.
- Five bolts get the star 1, 3, 5, 2, 4.
- A multiple of four goes in crosses: an opposite pair, and then the pair at right angles to it. Each
  later cross starts as near as it can to the middle of a widest gap. A tie goes to the first bolt
  listed that isn't the last one's neighbour. Twelve get 1, 7, 4, 10, 2, 8, 5, 11, 3, 9, 6, 12.
- Any other count, such as 6, 7, 9 or 10, has the order that other layouts have, unless a bolt would
  then follow its neighbour. **On a large circle, such as one of 22, successive pairs may work along
  one side.**

## Tapped holes

List a tapped part as a last layer half a bolt diameter thick. The last of two or more layers counts
as **tapped** if it's that thick, to within 0.05 mm. Then the file is refused if the shank is longer
than the other layers, and the thread that's left for tightening is those layers less the shank.
Where that sets the limit, the report says that "the shank jams in the tapped hole". Nothing else
treats the layer differently, so check separately that its thread won't strip.

The rule goes by thickness alone, so it can be wrong both ways:
- **A plate of that thickness under a nut counts as tapped,** so a shank that reaches into it is
  refused, though it would clamp.
- **A tapped part of another thickness doesn't count.** It's taken to have a nut, and a shank that
  would jam in it isn't noticed.

## The house torque

If your factory has one standard torque for a fastener, give it in that fastener:

    "house_torque": {"value": 18, "unit": "nm"}

Both fields are needed. The unit is `nm`, `lbf_ft` or `lbf_in`, and the value is from 0.001 to
1,000,000, with three decimal places at most. Anything else is refused, even in a fastener that no
joint uses.

A joint that uses the fastener takes that torque in the table, the heading, the rounds and the
clamping forces. Its heading says so, as in "Shelf bracket: 18 N·m (house torque)", even if the
figure would have been chosen anyway. The settings that pass, the safe forces, the shares and the
heels don't change.

**A joint only takes a house torque that's exactly a setting of its wrench, and that passes.**
The figure is never rounded. 13.5 lbf·ft suits a wrench that has 162 lbf·in, and is printed as that,
but no figure in N·m suits a wrench in pounds, or the other way round.

Otherwise the joint gets the torque and the exit code that it would have had without one, and one of
these goes under its heading:

    The house torque isn't used: it's too low for this joint.
    The house torque isn't used: it's too high for this joint.
    The house torque isn't used: it passes, but TW-50 has no such setting.

The figure is judged as if the joint's wrench could be set to it, whatever its unit, and isn't
printed. A withheld entry says nothing of it.

## The face

A row of bolts has no leverage against a load that tips it, and nor has a single bolt. A real
bracket presses on the heel of its foot, so give that foot's outline, as
[test/cases/shelf_bracket.json](test/cases/shelf_bracket.json) does:

    "face_mm": [[-15, -30], [75, -30], [75, 12], [-15, 12]]

The corners use the bolts' axes and range, and go in order, either way round. One may lie on a
straight side. The file is refused if a corner is repeated, if the outline has a dent, crosses itself
or has no area, or if a bolt's head is even partly outside it. A head may touch it.

Each load that tips a row or a single bolt has its own **heel**, on the side that it presses down.
That's square to a row, and for a single bolt it's in the direction that the part tips.
- The **lever** is a third of the shortest distance from a bolt's centre to the outline in that
  direction, so that the face stays shut at the bolts. The heel is that far from the bolts' centre.
- The **push** is the tipping moment that the bolts can't resist, with the load factor, divided by
  the lever. The report lists each lever and push after the bolts' shares.
- Each bolt takes an equal part of the push as extra tension, which counts in every limit. The heel
  earns no friction.
- Each layer but the first and the last bears the heel too. Under each load, its ring has to take a
  bolt's force plus that bolt's part of the push.

In any joint with a face, a layer's ring is also no wider than twice the least distance from any
bolt's centre to the outline. The springs don't change. Bolts that aren't in a row have no heel, and
a single bolt that a load spins is still withheld.

**Two things aren't checked:** the face's far edge lifting, and a push crushing a layer. Layers are
only checked on their rings round the bolts, and not for the pressure at the heel itself, or from a
load that presses the joint together.

## The method

It borrows from VDI 2230, but isn't a full check to that standard.

1. Each load is shared as a rigid part on equal springs would share it. Loads act one at a time, so
   list those that act together as one. If a joint has two or more, its assumptions say so.
2. The bolt is a spring, and so are the layers, as two 30° cones. The springs decide how much of a
   pull reaches the bolt, and how much force is lost or gained by settling and temperature.
3. The **least** safe force keeps the joint closed, and lets friction carry the shear at every bolt.
4. The **greatest** keeps the bolt's tension and twist within its yield strength, during tightening
   and in service, crushes no layer, and doesn't run the nut or a tapped hole into the shank. The
   twist is that of a fully plastic section. All of it counts during tightening, and **half of it
   counts in service,** as in VDI 2230.
5. A setting passes if it stays between those when the wrench errs either way, at all four
   combinations of the lowest and highest friction in the thread and under the head.

It doesn't check fatigue, thread stripping, prying by a flexible flange or creep, or allow for a
lock nut's drag or for parts at different temperatures.

## What's proved, and what's tested

These rules are proved of each joint's entry, before it's printed:
1. **Every torque is a setting of the joint's wrench, and passes.** No setting that passes is left
   out of the range.
2. **An entry is withheld only if no setting passes,** and then it names the true kind of conflict.
   The exception is a row or a single bolt, which may be withheld for a load that it can't resist.
   With a face, that can only be a single bolt that's said to spin.
3. **Each round has every bolt exactly once.** The last is at the chosen torque, and none goes past it.
4. **The house torque is chosen whenever it's exactly a setting, and passes.** An entry that gives
   another torque has a true reason why, and no other entry has one.

**That the limits are right for the joint is partly proved, and partly only tested.** The proofs take
the mechanics as given, so a slip there could make every limit wrong, or withhold every entry, and
leave them true. They're about runs that finish, and don't rule out a crash.

The steps that lead to an entry are proved this far:
- **The file.** A joint keeps the bolts, hole, `outer_mm`, layers, loads, friction, temperatures and
  assumptions that were read, and has the wrench, fastener and materials that it names. Each load
  has a force or a moment, and `slip_faces` is 1 or is less than the number of layers. Each of its
  materials has a first row at 25 °C or below, or no warmer than its `assembly` and `min`. Reading
  the text, copying the materials' figures and the face's corners, and refusing other mistakes are
  only tested.
- **Room for each bolt.** A joint has a face just when the file gave one, and then every head fits
  on it. A layer's ring is no wider than `outer_mm`, than any two bolts are apart, or than twice any
  bolt's distance from the outline. The distances are only tested, and so is whether a head fits or
  overlaps, and that giving a face to a joint with no heel never makes another setting pass.
- **Loads.** A load has a heel just when there's a face and the load tips a row or a single bolt.
  The rest is only tested: what counts as a row, tipping or spinning, each share and heel, that they
  balance the load, that the heel is inside the face, and what each bolt and layer bears of it.
- **The limits.** The least force is the most that any bolt needs, under any load, at any
  temperature that's tried. It keeps the seal and carries the shear, and a newton less doesn't. The
  greatest is the lowest of the limits for tightening, for the thread's travel, and for the bolt and
  each layer at each temperature that's tried. Given a strength and what heat and a load add, their
  formulas take a layer or a bolt just to that strength, unless cooling has slackened the bolt. That
  case is only tested, as are the figures that go in: the temperatures, springs, settling, thermal
  growth, hardest pull, strengths, twist, what a ring can bear, a nut's travel, `load_factor` and
  `yield_use`.
- **Tapped holes.** A shank that's longer than the layers above a tapped one is refused. Given the
  springs, no force up to the limit on travel draws it into that layer. Which layers count as tapped
  is only tested.
- **The choice.** Unless the house torque is taken, no setting is nearer than the chosen one to the
  middle of all the torques that pass. The force that a unit of torque makes is only tested, and so
  is the rule that friction between its extremes passes too.
- **The report.** The text that's made for a heading has "(house torque)" just when its torque is
  exactly the fastener's. All that's printed is only tested: that every joint is there, that each
  figure, unit, mark and reason is the entry's, that it gives one final torque, and that a house
  torque changes nothing else. So are the failure, bolt, load and temperature that are named for a
  limit, which layouts are circles, the order being crosswise, and the exit code.

The formulas for force are proved to within 0.01 N, or one part in a million for a bolt's strength.
That's within wide ranges that src/limits.stet gives, such as forces of up to 10⁹ N. A shank's travel
is proved to within a millionth of a millimetre.

The tests use textbook formulas, and a separate model that goes forward from a torque to its
stresses. The model judges the printed reports of made-up joints, with every kind of wrench, load,
layout and assumption. It follows the same method, so it can't show that the method suits a real
joint. The order is tried on circles of every count from 5 to 150.

As it runs, the program checks that each number in the file is within its range, that no material is
asked about a temperature that its rows don't stand for, that no limit is NaN, and that no heel pulls.

To check all of this yourself, run `stet prove --thorough` and `stet test --thorough --scripts`.
