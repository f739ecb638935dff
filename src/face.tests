fn face_of(corners: [(F64, F64)]) -> Face { Face(corners.map(((x, y)) => Point { x, y })) }

test "a face has the same room whichever corner it starts at, and either way round" {
  corners: List<(F64, F64)> = [(0.0, 0.0), (20.0, 0.0), (40.0, 0.0), (0.0, 30.0)]
  first = each(0..4)
  turned = List.filled_by(4, index => corners[(first + index) % 4])
  face = face_of(if each(true, false) { turned } else { turned.reversed() })
  expect face.room(Point { x: 10.0, y: 3.0 }) == 6.0
  expect face.room(Point { x: 16.0, y: 13.0 }).is_near(8.0, 1e-12)
  expect face.has_circle(Point { x: 10.0, y: 3.0 }, 6.0)
  expect not face.has_circle(Point { x: 10.0, y: -3.0 }, 6.0)
}

test "each flaw of an outline is named" {
  a = (0.0, 0.0)
  b = (40.0, 0.0)
  c = (40.0, 30.0)
  d = (0.0, 30.0)
  expect face_of([a, b, c, d, a]) fails Flaw.repeated_corner
  expect face_of([a, b, b, c]) fails Flaw.repeated_corner
  expect face_of([a, b, c, d, (1e-15, -1e-15)]) fails Flaw.repeated_corner
  expect face_of([a, (4.4, 3.3), c]) fails Flaw.no_area
  expect face_of([a, b, d, c]) fails Flaw.not_convex
  expect face_of([a, (20.0, 0.000001), b, c, d]) fails Flaw.not_convex
  expect face_of([a, (30.0, 0.0), (10.0, 0.0), b, c, d]) fails Flaw.not_convex
}

test "a star crosses itself, though it always turns the same way" {
  angles = List.filled_by(5, index => F64(index * 144).to_radians())
  expect face_of(angles.map(angle => (angle.cos(), angle.sin()))) fails Flaw.not_convex
}

test "a dent can't hide between two corners that are very close" {
  expect face_of([
    (0.0, 0.0),
    (30.0, 1.0),
    (30.0000001, 1.0),
    (60.0, 0.0),
    (30.0, 50.0),
  ]) fails Flaw.not_convex
}

type Tenths = Int where -9_000_000 <= it <= 9_000_000
type Stride = Int where 1 <= it <= 999

// The first three corners are on a slope of 3 in 4, and the circle's centre is 5.5 mm from that.
fn check_touching(x: Tenths, y: Tenths, stride: Stride) {
  tenths = [(0, 0), (4 * stride, 3 * stride), (4000, 3000), (0, 3000), (2000 - 33, 1500 + 44)]
  points = tenths.map(((dx, dy)) => Point { x: F64(x + dx) / 10.0, y: F64(y + dy) / 10.0 })
  face = Face(points[..4])
  expect face.has_circle(points[4], 11.0) and not face.has_circle(points[4], 11.0001)
}

test "decimals don't put a dent in a straight side, or push out a circle that touches it" (
  x: Tenths,
  y: Tenths,
  stride: Stride,
) {
  check_touching(x, y, stride)
}

test "a short side doesn't push out a circle that touches the next one" {
  check_touching(0, -3_440_609, 1)
}
