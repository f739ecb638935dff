// Shares a load among a joint's bolts, as a rigid part on equal springs would.
//
// The joint's face is the plane z = 0, and a force along +z pulls the joint apart. Lengths are in
// millimetres and forces in newtons.
import ./face { Face }
import ./length { allowed_bolt_stray, allowed_load_offset, exceeds }
import ./point { Point, origin }

pub data Vector { x: F64 = 0.0, y: F64 = 0.0, z: F64 = 0.0 }

// A force through the pattern's centre, and a moment about that centre in N·mm.
pub data Resultant { force: Vector, moment: Vector }

// One bolt's part of a load. Its tension is negative where the load presses the faces together, and
// includes `heel_part`, which is its part of any heel's push.
pub data Share { tension: F64, shear: Point, heel_part: F64 }

// Where the face pushes back on a load that tips it. That's `lever` from the pattern's centre,
// along `direction`, which has a length of 1.
pub data Heel { direction: Point, lever: F64, push: F64 } where lever > 0.0 and push >= 0.0

// The ways that a load can turn a joint without any bolt resisting it.
pub type Unresisted = tips_about_row | tips_about_bolt | spins_about_bolt

fn Vector.in_plane(self) -> Point { Point { x: @x, y: @y } }
fn Vector.length(self) -> F64 { (@x * @x + @y * @y + @z * @z).sqrt() }

// Moves a force that acts at the end of `arm` to the centre, where `arm` starts.
pub fn resultant(force: Vector, arm: Vector, couple: Vector) -> Resultant {
  moment = Vector {
    x: couple.x + arm.y * force.z - arm.z * force.y,
    y: couple.y + arm.z * force.x - arm.x * force.z,
    z: couple.z + arm.x * force.y - arm.y * force.x,
  }

  Resultant { force, moment }
}

// One of a pattern's two principal directions. Tipping along one puts no moment along the other,
// which is what lets an unsymmetrical pattern be worked out one direction at a time.
type Axis {
  direction: Point,
  spread: F64,  // the sum of the squares of the bolts' offsets along it
  has_leverage: Bool,
}

// Bolts that may really be on a line have no leverage across it.
fn Axis.new(direction: Point, offsets: [Point]) -> Axis {
  spread = offsets.sum(offset => offset.dot(direction).powi(2))
  has_leverage = exceeds((spread / F64(offsets.size)).sqrt(), allowed_bolt_stray)
  Axis { direction, spread, has_leverage }
}

// Returns the part of a moment that raises the tension along this axis.
fn Axis.tipping(self, moment: Vector) -> F64 { moment.in_plane().turned_left().dot(@direction) }

pub type Pattern {
  pub readonly centre: Point,
  pub readonly offsets: List<Point>,  // each bolt's position, measured from the centre
  axes: [Axis; 2],
  pub readonly face: Face?,
}

// The bolts have to be inside any face.
pub fn Pattern.new(positions: [Point], face: Face? = none) -> Pattern {
  require positions.size > 0
  claim result.offsets.size == positions.size

  count = F64(positions.size)
  centre = Point { x: positions.sum(at => at.x) / count, y: positions.sum(at => at.y) / count }
  offsets = positions.map(at => at.minus(centre))
  skew = offsets.sum(at => 2.0 * at.x * at.y)
  angle = skew.atan2(offsets.sum(at => at.x * at.x - at.y * at.y)) / 2.0
  major = Axis(Point { x: angle.cos(), y: angle.sin() }, offsets)
  minor = Axis(major.direction.turned_left(), offsets)
  Pattern { centre, offsets, axes: [major, minor], face }
}

// The bolts are within a drawing's rounding of one line, as a single bolt is.
pub spec fn Pattern.is_row(self) -> Bool {
  @offsets.size == 1 or any axis in @axes { not axis.has_leverage }
}

fn Pattern.polar_spread(self) -> F64 { @axes.sum(axis => axis.spread) }

// Returns the moment that rounded coordinates could account for: they move the force's line by up
// to the allowed offset, and turn a row of bolts by up to as much over its length.
fn Pattern.negligible(self, load: Resultant) -> F64 {
  slant = if @offsets.size == 1 { 0.0 } else { allowed_load_offset / @polar_spread().sqrt() }
  load.force.length() * allowed_load_offset + load.moment.x.hypot(load.moment.y) * slant
}

// The load tips the joint in a direction that its bolts have no leverage in.
fn Pattern.is_tipped_by(self, load: Resultant) -> Bool {
  negligible = @negligible(load)
  @axes.any(axis => not axis.has_leverage and axis.tipping(load.moment).abs() > negligible)
}

pub fn Pattern.heel(self, load: Resultant) -> Heel? {
  claim (result is not none) == (@face is not none and @is_tipped_by(load))
  claim result is none or @is_row()

  face = try @face
  if not @is_tipped_by(load) { return none }

  // This is the moment that the bolts can't resist, pointing to the side that it presses down.
  var down = origin
  for axis in @axes {
    if not axis.has_leverage {
      down = down.minus(axis.direction.times(axis.tipping(load.moment)))
    }
  }

  moment = down.x.hypot(down.y)
  direction = down.divided_by(moment)
  shortest = @offsets.map(at => face.reach(@centre.plus(at), direction)).min()
    else panic("a pattern has a bolt")

  // A longer lever would let the face open at the bolts.
  lever = shortest / 3.0
  Heel { direction, lever, push: moment / lever }
}

// Returns each bolt's share, in the order of the positions.
pub fn Pattern.share(self, load: Resultant) -> List<Share> {
  claim if succeeds { result.size == @offsets.size } else { @is_row() }

  // A load that tips the joint has a heel, or isn't shared at all.
  claim if succeeds and @is_tipped_by(load) { @heel(load) is not none }
  claim if @face is not none {
    succeeds or (@offsets.size == 1 and fails Unresisted.spins_about_bolt)
  }

  Resultant { force, moment } = load
  count = F64(@offsets.size)
  is_single = @offsets.size == 1
  if @face is none and @is_tipped_by(load) {
    fail if is_single { Unresisted.tips_about_bolt } else { Unresisted.tips_about_row }
  }

  // Tension rises by `slope` for each millimetre across the face.
  var slope = origin
  for axis in @axes {
    if axis.has_leverage {
      slope = slope.plus(axis.direction.times(axis.tipping(moment)).divided_by(axis.spread))
    }
  }

  if is_single and moment.z.abs() > @negligible(load) { fail Unresisted.spins_about_bolt }
  twist = if is_single { 0.0 } else { moment.z / @polar_spread() }
  heel_part = if @heel(load) is some(heel) { heel.push / count } else { 0.0 }
  direct_shear = force.in_plane().divided_by(count)

  @offsets.map(at => Share {
    tension: force.z / count + slope.dot(at) + heel_part,
    shear: direct_shear.plus(at.turned_left().times(twist)),
    heel_part,
  })
}
