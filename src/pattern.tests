fn pattern_of(points: [(F64, F64)]) -> Pattern { Pattern(points.map(((x, y)) => Point { x, y })) }

fn tensions(pattern: Pattern, load: Resultant) -> List<Text> {
  pattern.share(load).map(share => share.tension.to_fixed(0))
}

fn pull_at(arm: Vector) -> Resultant { resultant(Vector { z: 1000.0 }, arm, Vector {}) }

// Shigley's Mechanical Engineering Design, "Bolted and riveted joints loaded in shear": 16 kN at
// 425 mm from four bolts gives 21.0 kN on the near pair and 14.8 kN on the far pair.
test "an off-centre shear matches the textbook's bracket" {
  pattern = pattern_of([(75.0, 60.0), (75.0, -60.0), (-75.0, -60.0), (-75.0, 60.0)])
  load = resultant(Vector { y: -16_000.0 }, Vector { x: 425.0 }, Vector {})
  expect pattern.share(load).map(share => (share.shear.length() / 1000.0).to_fixed(1))
    == ["21.0", "21.0", "14.8", "14.8"]
}

test "a weight on a shelf pulls on the upper bolts" {
  pattern = pattern_of([(0.0, 100.0), (0.0, 0.0)])
  load = resultant(Vector { y: -1000.0 }, Vector { z: 300.0 }, Vector {})
  expect tensions(pattern, load) == ["3000", "-3000"]
}

test "in an unsymmetrical pattern of three, a pull over one bolt is all that bolt's" {
  pattern = pattern_of([(0.0, 0.0), (90.0, 0.0), (0.0, 30.0)])
  shares = pattern.share(pull_at(Vector { x: 60.0, y: -10.0 }))
  for index, expected in [0.0, 1000.0, 0.0] { expect shares[index].tension.is_near(expected, 1e-9) }
}

test "a slanted row with rounded coordinates carries a load along it, and none beside it" {
  pattern = pattern_of([(0.0, 0.0), (43.3, 25.0), (86.6, 50.01)])
  expect tensions(pattern, pull_at(Vector { x: 43.3, y: 25.0 })) == ["-167", "333", "833"]
  expect pattern.share(pull_at(Vector { y: 1.0 })) fails Unresisted.tips_about_row
}

test "a single bolt carries only a load that goes through it" {
  pattern = pattern_of([(5.0, 5.0)])
  expect tensions(pattern, pull_at(Vector { z: 50.0 })) == ["1000"]
  expect pattern.share(pull_at(Vector { x: 1.0 })) fails Unresisted.tips_about_bolt
  expect pattern.share(
    resultant(Vector {}, Vector {}, Vector { z: 1.0 })
  ) fails Unresisted.spins_about_bolt
}

test "a load is in line only if it's within a hundredth of a millimetre" {
  pattern = pattern_of(each([(0.0, 0.0), (100.0, 0.0)][..], [(0.0, 0.0)][..]))
  expect pattern.share(pull_at(Vector { y: 0.009 })) succeeds
  expect pattern.share(pull_at(Vector { y: 0.011 })) fails
}

// Moving each end of this row by 0.007 mm turns it by 0.00014 radians.
test "a moment may be askew to a row only as far as rounding could turn it, whatever its spin" {
  pattern = pattern_of([(0.0, 0.0), (100.0, 0.0)])
  askew = Vector { y: 1e6, z: each(0.0, 1e8) }
  expect pattern.share(Resultant {
    force: Vector {},
    moment: Vector { ..askew, x: 140.0 },
  }) succeeds

  expect pattern.share(Resultant { force: Vector {}, moment: Vector { ..askew, x: 143.0 } }) fails
}

test "bolts have leverage once they stray from a line by more than rounding could make them" {
  tip = resultant(Vector {}, Vector {}, Vector { x: 1520.0 })
  narrow = pattern_of([(0.0, -0.74), (100.0, -0.74), (100.0, 0.74), (0.0, 0.74)])
  expect narrow.share(tip) fails Unresisted.tips_about_row
  wide = pattern_of([(0.0, -0.76), (100.0, -0.76), (100.0, 0.76), (0.0, 0.76)])
  expect tensions(wide, tip) == ["-500", "-500", "500", "500"]
}

type Degrees = Int where 0 <= it < 180
type RowSize = Int where 2 <= it <= 8
type Places = Int where 0 <= it <= 3

// Rounding moves each lever by a part of the pitch, and shouldn't move a share by much more.
test "a row's shares don't depend on how it's turned and rounded in the drawing" (
  degrees: Degrees,
  count: RowSize,
  places: Places,
  pulled_at: i8,
) {
  pitch = 45.0
  (dx, dy) = (F64(degrees).to_radians().cos(), F64(degrees).to_radians().sin())
  alongs = List.filled_by(count, index => pitch * F64(index))
  drawn = pattern_of(alongs.map(at => ((at * dx).round_to(places), (at * dy).round_to(places))))
  expect drawn.share(pull_at(Vector {})).all(share => share.tension == 1000.0 / F64(count))

  lever = F64(pulled_at) / 2.0
  along = alongs.sum() / F64(count) + lever
  arm = Vector {
    x: (along * dx).round_to(places) - drawn.centre.x,
    y: (along * dy).round_to(places) - drawn.centre.y,
  }

  // Coarse rounding may leave the pull too far beside the row.
  shares = drawn.share(pull_at(arm)) catch how {
    expect how == :tips_about_row and places < 3
    return
  }

  error = 1000.0 * 3.0 * 0.1.powi(places) / pitch
  for bolt, exact in pattern_of(alongs.map(at => (at, 0.0))).share(pull_at(Vector { x: lever })) {
    expect shares[bolt].tension.is_near(exact.tension, error)
  }
}

type Cell = Int where -3 <= it <= 3

fn vector_of(parts: [i8; 3], scale: F64) -> Vector {
  Vector { x: F64(parts[0]) * scale, y: F64(parts[1]) * scale, z: F64(parts[2]) * scale }
}

test "the shares balance the load, and only a row or a single bolt can fail to" (
  first: (Cell, Cell),
  others: List<(Cell, Cell)>,
  force_parts: [i8; 3],
  moment_parts: [i8; 3],
) {
  cells = Set.of(others + [first]).keys()
  pattern = pattern_of(cells.map(((x, y)) => (F64(x) * 30.0, F64(y) * 20.0)))
  force = vector_of(force_parts, 1.0)
  moment = vector_of(moment_parts, 1000.0)
  shares = pattern.share(Resultant { force, moment }) catch _ {
    (a, b) = (cells[0], cells[cells.size - 1])
    expect cells.all(c => (b.0 - a.0) * (c.1 - a.1) == (b.1 - a.1) * (c.0 - a.0))
    return
  }

  expect shares.sum(share => share.shear.x).is_near(force.x, 1e-6)
  expect shares.sum(share => share.shear.y).is_near(force.y, 1e-6)
  expect shares.sum(share => share.tension).is_near(force.z, 1e-6)

  var left = copy moment
  for index, at in pattern.offsets {
    Share { tension, shear } = shares[index]
    left.x -= at.y * tension
    left.y += at.x * tension
    left.z -= at.x * shear.y - at.y * shear.x
  }

  // A row may leave what the drawing's tolerance accounts for. Other patterns leave nothing.
  is_row = pattern.axes.any(axis => not axis.has_leverage)
  expect left.length()
    <= if is_row { 0.01 * force.length() + 0.001 * moment.length() } else { 1e-5 }
}
