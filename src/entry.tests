import ./fastener { Fastener }
import ./joint { Bolt, Load, Range }
import ./samples { central, m10, plate, uniform }
import ./stack { Stack }
import ./wrench { Unit }

fn verdict_of(joint: Joint) -> Verdict {
  :analysed(_, verdict) = of(joint) else panic("the load is resisted")
  verdict
}

// At a friction of 0.12, the lever is 0.239 + 0.625 + 0.768 = 1.632 mm, and 29.6 kN takes 48.3 N·m,
// which is 46.4 with 4% over. At 0.16 it's 2.097 mm. The load needs 1.2 * 1500 / 0.2 = 9 kN, and
// settling 3.2 kN more, which takes 25.6 N·m, or 26.7 with 4% under.
test "a plate in shear gets the torque that's worked out by hand" {
  bolts: List<Size> = [0, 2, 3, 1]
  expect verdict_of(plate(central(6000.0, 0.0))) == :given(
    Choice { lowest: 27_000, chosen: 37_000, highest: 46_000 },
    [
      Round { step: :snug, bolts },
      Round { step: :tighten(27_000), bolts },
      Round { step: :tighten(37_000), bolts },
      Round { step: :check(37_000), bolts },
    ],
    :absent,
  )
}

// The window counts on the true figure being from `gain` up to `gain + 1`.
test "a gain is rounded down" {
  joint = plate(central(0.0, 0.0))
  for friction in [0.1, 0.12, 0.14, 0.16] {
    lever = m10().thread_lever(friction) + m10().head_lever(friction, 11.0)
    expect 0.0 <= 1e6 / lever - F64(gain(joint, friction, friction)) < 1.0
  }
}

test "a wrench in pounds gets the same range in its own unit" {
  var joint = plate(central(6000.0, 0.0))
  joint.wrench.unit = :lbf_ft
  expect verdict_of(joint)
    is :given(Choice { lowest: 20_000, chosen: 27_000, highest: 34_000 }, _, _)
}

test "a wrench with one passing setting has one tightening round" {
  var joint = plate(central(6000.0, 0.0))
  joint.wrench.presets = [20, 30, 50]
  joint.wrench.scale = none
  expect verdict_of(joint) is :given(_, rounds, _)
    and rounds.map(round => round.step) == [:snug, :tighten(30_000), :check(30_000)]
}

test "each kind of conflict withholds the entry" {
  expect verdict_of(plate(central(20_000.0, 0.0))) == :withheld(:no_safe_force)
  expect verdict_of(plate(central(14_000.0, 0.0))) == :withheld(:too_scattered(24_272))

  var joint = plate(central(6000.0, 0.0))
  joint.wrench.presets = [26, 47]
  joint.wrench.scale = none
  expect verdict_of(joint) == :withheld(:no_setting(12_272))

  joint.bolts.truncate(1)
  joint.loads = [Load { name: "Spin", moment_nm: [0.0, 0.0, 5.0] }]
  expect of(joint) == :unresisted(UnresistedLoad { load: "Spin", how: :spins_about_bolt })
}

// The second row is the first, turned by 17° and rounded to 0.1 mm.
test "a row that rounding has made crooked needs the same torque as a straight one" {
  var joint = plate(Load { ..central(0.0, 15_000.0), at_mm: [80.0, 0.0, 0.0] })
  joint.bolts = [
    Bolt { name: "A", x_mm: 0.0, y_mm: 0.0 },
    Bolt { name: "B", x_mm: 45.0, y_mm: 0.0 },
    Bolt { name: "C", x_mm: 90.0, y_mm: 0.0 },
  ]
  expect verdict_of(joint) is :given(Choice { lowest: 34_000, .. }, _, _)

  joint.bolts[1] = Bolt { name: "B", x_mm: 43.0, y_mm: 13.2 }
  joint.bolts[2] = Bolt { name: "C", x_mm: 86.1, y_mm: 26.3 }
  joint.loads[0].at_mm = [76.5, 23.4, 0.0]
  expect verdict_of(joint) is :given(Choice { lowest: 34_000, .. }, _, _)
}

// The plates are 30 mm thick, and the nut has to travel 0.05 mm to clamp them hard enough.
test "a nut that would jam on the shank gets no torque" {
  var joint = plate(central(6000.0, 0.0))
  joint.stack.bolt.shank_mm = each(30.0, 29.98)
  expect verdict_of(joint) == :withheld(:no_safe_force)
}

test "a load far beyond any bolt is withheld like any other" {
  var joint = plate(Load { name: "Huge", force_n: [1e9, 1e9, 1e9], at_mm: [1e6, -1e6, 1e6] })
  joint.friction.faces.min = 0.01
  expect verdict_of(joint) == :withheld(:no_safe_force)
}

test "the smallest and the largest bolts that a file allows get a verdict" {
  (diameter_mm, pitch_mm, head_mm) = each((1.0, 0.1, 1.2), (999.0, 50.0, 1000.0))
  friction = each(0.01, 1.0)
  var joint = plate(central(0.0, 0.0))
  joint.stack = Stack {
    ..joint.stack,
    bolt: Fastener { ..m10(), diameter_mm, pitch_mm, head_mm },
    bolt_material: uniform(each(0.001, 2000.0), each(0.1, 10_000.0)),
    hole: diameter_mm,
  }

  joint.friction.thread = Range { min: friction, max: friction }
  joint.friction.head = joint.friction.thread
  joint.wrench.unit = each(Unit.all)
  expect of(joint) is :analysed(_, _)
}
