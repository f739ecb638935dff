// The outline of the face where a joint's parts touch. Lengths are in millimetres.
import ./length { float_noise }
import ./point { Point }

pub table Flaw    | words: Str {
  repeated_corner | "repeats a corner"
  no_area         | "has no area"
  not_convex      | "has a dent, or crosses itself"
}

// Going from `start` to `end`, the face is on the left. `outward` has a length of 1.
data Side { start: Point, end: Point, outward: Point }

fn Side.new(start: Point, end: Point) -> Side {
  along = end.minus(start)
  Side { start, end, outward: Point { x: along.y, y: -along.x }.divided_by(along.length()) }
}

// Returns how far inside this side's line a point is, which is negative if it's outside.
fn Side.depth(self, at: Point) -> F64 { @start.minus(at).dot(@outward) }

// Far beyond a short side's ends, its line would magnify the error in its corners.
fn Side.distance(self, at: Point) -> F64 {
  along = @end.minus(@start)
  if at.minus(@start).dot(along) < 0.0 { return at.distance(@start) }
  if at.minus(@end).dot(along) > 0.0 { return at.distance(@end) }
  @depth(at).abs()
}

// A face is convex, so it's made of the points that are inside all of its sides.
pub type Face { sides: List<Side> }

// Returns 1 if `at` is left of the line from `start` to `end`, -1 if it's right, and 0 if it's on
// it.
fn hand(start: Point, end: Point, at: Point) -> Int {
  (along, across) = (end.minus(start), at.minus(start))
  area = along.x * across.y - along.y * across.x
  if area.abs() <= float_noise * (along.length() + across.length()) { return 0 }
  if area > 0.0 { 1 } else { -1 }
}

// The corners may go either way round.
pub fn Face.new(corners: [Point]) -> Face {
  for index, corner in corners {
    if corners[..index].any(other => other.distance(corner) <= float_noise) {
      fail Flaw.repeated_corner
    }
  }

  // An outline is convex if all of its corners are on the same hand of every side.
  ends =
    List.filled_by(corners.size, index => (corners[index], corners[(index + 1) % corners.size]))
  hands = ends.flat_map(((start, end)) => corners.map(corner => hand(start, end, corner)))
  (has_left, has_right) = (hands.has(1), hands.has(-1))
  if has_left and has_right { fail Flaw.not_convex }
  if not has_left and not has_right { fail Flaw.no_area }

  sides = ends.map(((start, end)) => if has_left { Side(start, end) } else { Side(end, start) })
  Face { sides }
}

// Returns the diameter of the widest circle round a point that doesn't cross the outline.
pub fn Face.room(self, at: Point) -> F64 {
  var widest = F64.infinity()
  for side in @sides { widest = min(widest, 2.0 * side.distance(at)) }
  widest
}

// The circle may touch the outline.
pub fn Face.has_circle(self, centre: Point, diameter: F64) -> Bool {
  @sides.all(side => side.depth(centre) > 0.0) and @room(centre) >= diameter - float_noise
}

// Returns how far it is from a point on the face to the outline. `direction` has a length of 1.
pub fn Face.reach(self, from: Point, direction: Point) -> F64 {
  var nearest = F64.infinity()
  for side in @sides {
    approach = side.outward.dot(direction)
    if approach > 0.0 { nearest = min(nearest, side.depth(from) / approach) }
  }

  nearest
}
