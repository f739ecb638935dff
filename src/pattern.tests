fn pattern_of(points: [(F64, F64)]) -> Pattern { Pattern(points.map(((x, y)) => Point { x, y })) }

fn tensions(pattern: Pattern, load: Resultant) -> List<Text> {
  pattern.share(load).map(share => share.tension.to_fixed(0))
}

fn pull_at(arm: Vector) -> Resultant { resultant(Vector { z: 1000.0 }, arm, Vector {}) }

// Shigley's Mechanical Engineering Design, "Bolted and riveted joints loaded in shear": 16 kN at
// 425 mm from four bolts gives 21.0 kN on the near pair and 14.8 kN on the far pair.
test "an off-centre shear matches the textbook's bracket" {
  pattern = pattern_of([(75.0, 60.0), (75.0, -60.0), (-75.0, -60.0), (-75.0, 60.0)])
  load = resultant(Vector { y: -16_000.0 }, Vector { x: 425.0 }, Vector {})
  expect pattern.share(load).map(share => (share.shear.length() / 1000.0).to_fixed(1))
    == ["21.0", "21.0", "14.8", "14.8"]
}

test "a weight on a shelf pulls on the upper bolts" {
  pattern = pattern_of([(0.0, 100.0), (0.0, 0.0)])
  load = resultant(Vector { y: -1000.0 }, Vector { z: 300.0 }, Vector {})
  expect tensions(pattern, load) == ["3000", "-3000"]
}

test "in an unsymmetrical pattern of three, a pull over one bolt is all that bolt's" {
  pattern = pattern_of([(0.0, 0.0), (90.0, 0.0), (0.0, 30.0)])
  shares = pattern.share(pull_at(Vector { x: 60.0, y: -10.0 }))
  for index, expected in [0.0, 1000.0, 0.0] { expect shares[index].tension.is_near(expected, 1e-9) }
}

test "a slanted row with rounded coordinates carries a load along it, and none beside it" {
  pattern = pattern_of([(0.0, 0.0), (43.3, 25.0), (86.6, 50.01)])
  expect tensions(pattern, pull_at(Vector { x: 43.3, y: 25.0 })) == ["-167", "333", "833"]
  expect pattern.share(pull_at(Vector { y: 1.0 })) fails Unresisted.tips_about_row
}

test "a single bolt carries only a load that goes through it" {
  pattern = pattern_of([(5.0, 5.0)])
  expect tensions(pattern, pull_at(Vector { z: 50.0 })) == ["1000"]
  expect pattern.share(pull_at(Vector { x: 1.0 })) fails Unresisted.tips_about_bolt
  expect pattern.share(
    resultant(Vector {}, Vector {}, Vector { z: 1.0 })
  ) fails Unresisted.spins_about_bolt
}

test "a load is in line only if it's within a hundredth of a millimetre" {
  pattern = pattern_of(each([(0.0, 0.0), (100.0, 0.0)][..], [(0.0, 0.0)][..]))
  expect pattern.share(pull_at(Vector { y: 0.009 })) succeeds
  expect pattern.share(pull_at(Vector { y: 0.011 })) fails
}

// Moving each end of this row by 0.007 mm turns it by 0.00014 radians.
test "a moment may be askew to a row only as far as rounding could turn it, whatever its spin" {
  pattern = pattern_of([(0.0, 0.0), (100.0, 0.0)])
  askew = Vector { y: 1e6, z: each(0.0, 1e8) }
  expect pattern.share(Resultant {
    force: Vector {},
    moment: Vector { ..askew, x: 140.0 },
  }) succeeds

  expect pattern.share(Resultant { force: Vector {}, moment: Vector { ..askew, x: 143.0 } }) fails
}

test "bolts have leverage once they stray from a line by more than rounding could make them" {
  tip = resultant(Vector {}, Vector {}, Vector { x: 1520.0 })
  narrow = pattern_of([(0.0, -0.74), (100.0, -0.74), (100.0, 0.74), (0.0, 0.74)])
  expect narrow.share(tip) fails Unresisted.tips_about_row
  wide = pattern_of([(0.0, -0.76), (100.0, -0.76), (100.0, 0.76), (0.0, 0.76)])
  expect tensions(wide, tip) == ["-500", "-500", "500", "500"]
}

type Degrees = Int where 0 <= it < 180
type RowSize = Int where 2 <= it <= 8
type Places = Int where 0 <= it <= 3

// Rounding moves each lever by a part of the pitch, and shouldn't move a share by much more.
test "a row's shares don't depend on how it's turned and rounded in the drawing" (
  degrees: Degrees,
  count: RowSize,
  places: Places,
  pulled_at: i8,
) {
  pitch = 45.0
  (dx, dy) = (F64(degrees).to_radians().cos(), F64(degrees).to_radians().sin())
  alongs = List.filled_by(count, index => pitch * F64(index))
  drawn = pattern_of(alongs.map(at => ((at * dx).round_to(places), (at * dy).round_to(places))))
  expect drawn.share(pull_at(Vector {})).all(share => share.tension == 1000.0 / F64(count))

  lever = F64(pulled_at) / 2.0
  along = alongs.sum() / F64(count) + lever
  arm = Vector {
    x: (along * dx).round_to(places) - drawn.centre.x,
    y: (along * dy).round_to(places) - drawn.centre.y,
  }

  // Coarse rounding may leave the pull too far beside the row.
  shares = drawn.share(pull_at(arm)) catch how {
    expect how == :tips_about_row and places < 3
    return
  }

  error = 1000.0 * 3.0 * 0.1.powi(places) / pitch
  for bolt, exact in pattern_of(alongs.map(at => (at, 0.0))).share(pull_at(Vector { x: lever })) {
    expect shares[bolt].tension.is_near(exact.tension, error)
  }
}

type Cell = Int where -3 <= it <= 3

fn vector_of(parts: [i8; 3], scale: F64) -> Vector {
  Vector { x: F64(parts[0]) * scale, y: F64(parts[1]) * scale, z: F64(parts[2]) * scale }
}

test "the shares balance the load, and only a row or a single bolt can fail to" (
  first: (Cell, Cell),
  others: List<(Cell, Cell)>,
  force_parts: [i8; 3],
  moment_parts: [i8; 3],
) {
  cells = Set.of(others + [first]).keys()
  pattern = pattern_of(cells.map(((x, y)) => (F64(x) * 30.0, F64(y) * 20.0)))
  force = vector_of(force_parts, 1.0)
  moment = vector_of(moment_parts, 1000.0)
  shares = pattern.share(Resultant { force, moment }) catch _ {
    (a, b) = (cells[0], cells[cells.size - 1])
    expect cells.all(c => (b.0 - a.0) * (c.1 - a.1) == (b.1 - a.1) * (c.0 - a.0))
    return
  }

  expect shares.sum(share => share.shear.x).is_near(force.x, 1e-6)
  expect shares.sum(share => share.shear.y).is_near(force.y, 1e-6)
  expect shares.sum(share => share.tension).is_near(force.z, 1e-6)

  var left = copy moment
  for index, at in pattern.offsets {
    Share { tension, shear, .. } = shares[index]
    left.x -= at.y * tension
    left.y += at.x * tension
    left.z -= at.x * shear.y - at.y * shear.x
  }

  // A row may leave what a load's allowed offset accounts for. Other patterns leave nothing.
  is_row = pattern.axes.any(axis => not axis.has_leverage)
  expect left.length()
    <= if is_row { 0.01 * force.length() + 0.001 * moment.length() } else { 1e-5 }
}

fn on_face(points: [(F64, F64)], corners: [(F64, F64)]) -> Pattern {
  Pattern(points.map(((x, y)) => Point { x, y }), Face(corners.map(((x, y)) => Point { x, y })))
}

// The foot reaches 30 mm below the left bolt, 45 mm below the right one, and 12 mm above both.
fn bracket() -> Pattern {
  on_face([(0.0, 0.0), (60.0, 0.0)], [(-20.0, -25.0), (80.0, -50.0), (80.0, 12.0), (-20.0, 12.0)])
}

test "a row's heel is on the side that's pressed down, a third of the shortest way to the edge" {
  (y, lever, expected) = each((20.0, 10.0, "1000 2000"), (-20.0, 4.0, "2500 3500"))
  load = pull_at(Vector { x: 30.0, y })
  expect bracket().heel(load) is some(heel)
    and heel.direction == Point { x: 0.0, y: -y / 20.0 }
    and heel.lever.is_near(lever, 1e-9)
  expect tensions(bracket(), load).join(" ") == expected
}

test "a load has a heel only if it would be withheld without a face" {
  (x, within, beyond) = each((0.0, 0.009, 0.011), (30.0, 0.017, 0.018))
  faceless = pattern_of([(0.0, 0.0), (60.0, 0.0)])
  expect faceless.share(pull_at(Vector { x, y: within })) succeeds
  expect bracket().heel(pull_at(Vector { x, y: within })) is none
  expect faceless.share(pull_at(Vector { x, y: beyond })) fails
  expect bracket().heel(pull_at(Vector { x, y: beyond })) is not none
}

const square: List<(F64, F64)> = [(-12.0, -12.0), (12.0, -12.0), (12.0, 12.0), (-12.0, 12.0)]

test "a single bolt's heel is in the direction that the load tips it, however slightly" {
  size = each(1000.0, 1e-200)
  load = resultant(Vector {}, Vector {}, Vector { x: -4.0 * size, y: 3.0 * size })
  expect on_face([(0.0, 0.0)], square).heel(load) is some(heel)
    and heel.direction.distance(Point { x: 0.6, y: 0.8 }) < 1e-9
    and heel.lever.is_near(5.0, 1e-9)
    and heel.push.is_near(size, size * 1e-9)
}

test "a heel's push doesn't make a spin negligible" {
  load = resultant(Vector { z: 1000.0 }, Vector { x: 500.0 }, Vector { z: 11.0 })
  expect on_face([(0.0, 0.0)], square).share(load) fails Unresisted.spins_about_bolt
}

test "bolts that are too close for leverage along their row have a heel along it too" {
  pattern = on_face([(-0.6, 0.0), (0.6, 0.0)], square)
  expect tensions(pattern, pull_at(Vector { x: 3.8 })) == ["1000", "1000"]
}

type Pitch = Int where 12 <= it <= 600  // in tenths of a millimetre
type Stray = Int where -7 <= it <= 7    // and so is this
type CornerCount = Int where 3 <= it <= 100

// The row may be crooked, and the face is a regular polygon that's off its centre.
test "a heel only pushes, lies inside the face, and balances the load with the bolts" (
  row: (Degrees, Pitch, Stray, List<Stray>),
  outline: (CornerCount, i8, i8),
  force_parts: [i8; 3],
  moment_parts: [i8; 3],
) {
  (degrees, pitch, first, others) = row
  (dx, dy) = (F64(degrees).to_radians().cos(), F64(degrees).to_radians().sin())
  strays = others + [first]
  bolts = List.filled_by(strays.size, index => {
    (along, across) = (F64(index * pitch) / 10.0, F64(strays[index]) / 10.0)
    (along * dx - across * dy, along * dy + across * dx)
  })

  (count, x, y) = outline
  radius = 2.0 * (F64(x).hypot(F64(y)) + F64(strays.size * pitch) / 10.0 + 1.0)
  angles = List.filled_by(count, index => (360.0 * F64(index) / F64(count)).to_radians())
  corners = angles.map(angle => (F64(x) + radius * angle.cos(), F64(y) + radius * angle.sin()))
  pattern = on_face(bolts, corners)
  force = vector_of(force_parts, 1.0)
  moment = Vector { ..vector_of(moment_parts, 1000.0), z: 0.0 }
  load = Resultant { force, moment }
  shares = pattern.share(load)
  heel = pattern.heel(load) else {
    expect shares == pattern_of(bolts).share(load)
    return
  }

  expect pattern_of(bolts).share(load) fails
  expect heel.push > 0.0
  arm = Point { x: heel.direction.x * heel.lever, y: heel.direction.y * heel.lever }
  (heel_x, heel_y) = (pattern.centre.x + arm.x, pattern.centre.y + arm.y)
  for index, (ax, ay) in corners {
    (bx, by) = corners[(index + 1) % count]
    expect (bx - ax) * (heel_y - ay) > (by - ay) * (heel_x - ax)
  }

  var left = Vector { x: moment.x + arm.y * heel.push, y: moment.y - arm.x * heel.push }
  for index, at in pattern.offsets {
    left.x -= at.y * shares[index].tension
    left.y += at.x * shares[index].tension
  }

  expect left.length() <= 1e-5
  expect shares.sum(share => share.tension).is_near(force.z + heel.push, 1e-6)
  expect shares.sum(share => share.shear.x).is_near(force.x, 1e-6)
  expect shares.sum(share => share.shear.y).is_near(force.y, 1e-6)
}

test "bolts that stray just 0.75 mm from a line are a row wherever they are" (tenths: i16) {
  for excess in [0.0, 0.001] {
    (low, high) = (F64(tenths) / 10.0, F64(Int(tenths) + 15) / 10.0 + excess)
    pattern = pattern_of([(0.0, low), (0.0, high), (60.0, low), (60.0, high)])
    expect pattern.is_tipped_by(pull_at(Vector { y: 10.0 })) == (excess == 0.0)
  }
}
