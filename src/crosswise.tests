import math { tau }
import random
import ./pattern { Pattern }

fn order_of(positions: [Point]) -> List<Size> { order(Pattern(positions).offsets) }

// Coordinates are rounded, as a drawing's are.
fn ring(count: Int) -> List<Point> {
  List.filled_by(count, index => {
    angle = tau * F64(index) / F64(count)
    Point { x: (200.0 * angle.cos()).round_to(1), y: (200.0 * angle.sin()).round_to(1) }
  })
}

// Bolts are numbered along each row in turn.
fn grid(columns: Int, rows: Int) -> List<Point> {
  List.filled_by(columns * rows, index => Point {
    x: 40.0 * F64(index % columns),
    y: 50.0 * F64(index / columns),
  })
}

test "a circle is tightened in a star" {
  expect order_of(ring(5)) == [0, 2, 4, 1, 3]
  expect order_of(ring(8)) == [0, 4, 2, 6, 1, 5, 3, 7]
}

test "round a circle, each pair is opposite, and no bolt follows its neighbour" {
  count = each(5..41)
  bolts = order_of(ring(count))
  for step in 1..count {
    apart = (bolts[step] - bolts[step - 1]).abs()
    expect 1 < apart < count - 1
    if count % 2 == 0 and step % 2 == 1 { expect apart == count / 2 }
  }
}

// A circle as a drawing might give it. `places` says where each bolt comes, going round.
data Flange { positions: List<Point>, places: List<Int> }

// Makes up a circle of any size, anywhere, with its bolts at least 3 mm apart. It may be in whole
// millimetres, be listed in any order, and have a hole that's 5° out of place, even past others.
fn flange(count: Int, seed: Int) -> Flange {
  var rng = random.new(seed)
  pitch = tau / F64(count)
  radius = 1.5 * 1000.0.pow(rng.float().powi(2)) / (pitch / 2.0).sin()
  (x, y, start) = (1000.0 * rng.float(), -1000.0 * rng.float(), tau * rng.float())
  turn = if rng.chance(0.5) { pitch } else { -pitch }
  var angles = List.filled_by(count, index => start + turn * F64(index))
  moved = start + [-5.0, 0.0, 5.0][rng.below(3)].to_radians()
  if angles[1..].all(angle => 2.0 * radius * ((angle - moved) / 2.0).sin().abs() >= 3.0) {
    angles[0] = moved
  }

  if rng.chance(0.5) { rng.shuffle(edit angles) }
  digits = if rng.chance(0.7) { 0 } else { 3 }
  bearings = angles.map(angle => angle.floor_mod(tau))
  Flange {
    positions: angles.map(angle => Point {
      x: (x + radius * angle.cos()).round_to(digits),
      y: (y + radius * angle.sin()).round_to(digits),
    }),
    places: bearings.map(bearing => bearings.count(other => other < bearing)),
  }
}

fn Flange.steps(self, from: Size, to: Size) -> Int {
  (@places[to] - @places[from]).floor_mod(@places.size)
}

fn Flange.apart(self, first: Size, second: Size) -> Int {
  min(@steps(first, second), @steps(second, first))
}

// Returns the bolt that should start a cross, after those that are `tight`. It's nearest the middle
// of a widest gap, and a tie goes to the first one listed that isn't the last one's neighbour.
fn Flange.next_start(self, tight: [Size]) -> Size? {
  last = tight.last() else return 0
  loose = List.filled_by(@places.size, index => Size(index)).filter(bolt => not tight.has(bolt))
  loose.min_by(bolt => {
    behind = tight.map(other => @steps(other, bolt)).min() else panic("a bolt is tight")
    ahead = tight.map(other => @steps(bolt, other)).min() else panic("a bolt is tight")
    (-(behind + ahead), (behind - ahead).abs(), @apart(last, bolt) == 1, bolt)
  })
}

fn Flange.check(self) {
  count = @places.size
  bolts = order_of(@positions)
  for step in 1..count { expect @apart(bolts[step - 1], bolts[step]) > 1 }
  if count == 5 { expect bolts[0] == 0 and bolts[1] < bolts[4] }
  if count % 4 != 0 { return }

  for done in 0..count by 4 {
    [first, second, third, fourth] = bolts[done..done + 4] else panic("a cross has four")
    expect @next_start(bolts[..done]) == first
    expect @apart(first, second) == count / 2 and @apart(third, fourth) == count / 2
    expect @apart(first, third) == count / 4 and third < fourth
  }
}

type Few = Int where 5 <= it <= 16
type Crosses = Int where 2 <= it <= 16

test "no bolt follows its neighbour, however a circle is drawn" (count: Few, seed: u32) {
  flange(count, seed).check()
}

test "a multiple of four goes in crosses, however it's drawn" (crosses: Crosses, seed: u32) {
  flange(4 * crosses, seed).check()
}

test "every count of bolts up to 150 is tightened crosswise" {
  count = each(5..=150)
  for seed in 0..8 { flange(count, 8 * count + seed).check() }
}

// `order` seldom needs this for a count that isn't a multiple of four, so it's tried by itself.
test "counting places keeps neighbours apart at every count, and goes in opposite pairs" {
  count = each(5..=150)
  for seed in 0..8 {
    drawn = flange(count, seed)
    bolts = (circle.of(Pattern(drawn.positions).offsets) else panic("it's a circle")).order()
    for step in 1..count { expect drawn.apart(bolts[step - 1], bolts[step]) > 1 }
    for pair in bolts[count % 2..].chunks(2) { expect drawn.apart(pair[0], pair[1]) == count / 2 }
  }
}

test "a circle that has no set order keeps a sound one" {
  expect order_of(ring(6)) == [0, 3, 1, 4, 2, 5]
  expect order_of(ring(7)) == [0, 3, 5, 2, 6, 1, 4]
  expect order_of(ring(10)) == [0, 5, 2, 7, 1, 6, 3, 8, 4, 9]
}

fn is_circle(positions: [Point]) -> Bool { circle.of(Pattern(positions).offsets) is not none }

test "no row or grid is taken for a circle, and nor is its rim" {
  (columns, rows, scale) = (each(1..8), each(1..8), each(0.125, 1.0))
  bolts = grid(columns, rows)
  corner = bolts[bolts.size - 1]
  rim = bolts.filter(at => at.x == 0.0 or at.y == 0.0 or at.x == corner.x or at.y == corner.y)
  for layout in [bolts, rim] {
    expect not is_circle(layout.map(at => Point { x: scale * at.x, y: scale * at.y }))
  }
}

test "an oval, an arc, two rings, or a circle with a bolt more or less isn't taken for one" {
  count = each(6..41)
  bolts = ring(count)
  expect is_circle(bolts)
  expect not is_circle(bolts.map(at => Point { x: at.x, y: 0.9 * at.y }))
  expect not is_circle(ring(2 * count)[..count])
  expect not is_circle(bolts + bolts.map(at => Point { x: 0.9 * at.x, y: 0.9 * at.y }))
  expect not is_circle(bolts + [Point { x: 0.0, y: 0.0 }])
  expect not is_circle(bolts[1..])
}

test "bolts that are on a circle in close pairs aren't evenly spaced" {
  bolts = ring(40)
  expect not is_circle([0, 4, 10, 14, 20, 24, 30, 34].map(index => bolts[index]))
}

test "a rectangle is tightened by its diagonals" { expect order_of(grid(2, 2)) == [0, 3, 1, 2] }

test "rows and grids are tightened from the middle outward" {
  expect order_of(grid(1, 1)) == [0]
  expect order_of(grid(5, 1)) == [2, 1, 3, 0, 4]
  expect order_of(grid(4, 2)) == [1, 6, 2, 5, 3, 4, 7, 0]
}

test "in a grid, each pair of bolts is opposite across the centre" {
  (columns, rows) = (each(1..8), each(1..8))
  count = columns * rows
  bolts = order_of(grid(columns, rows))
  for pair in bolts[count % 2..].chunks(2) { expect pair[0] + pair[1] == count - 1 }
}

test "any pattern gets an order that has each bolt once" (first: (i8, i8), others: List<(i8, i8)>) {
  positions = (others + [first]).map(((x, y)) => Point { x: F64(x), y: F64(y) })
  expect order_of(positions).sorted() == List.filled_by(positions.size, index => Size(index))
}
