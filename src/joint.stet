// All that the engineer says about one joint.
import json { Json }
import ./face { Face }
import ./material { Celsius }
import ./pattern { Heel, Pattern, Resultant, Unresisted, Vector }
import ./point { Point }
import ./stack { Stack }
import ./wrench { Torque, Wrench }

pub type Coordinate = F64 where -1e6 <= it <= 1e6, "must be from -1000000 to 1000000"
pub type Component = F64 where -1e9 <= it <= 1e9, "must be from -1e9 to 1e9"
pub type Coefficient = F64 where 0.01 <= it <= 1.0, "must be from 0.01 to 1"

pub data Bolt { name: Text, x_mm: Coordinate, y_mm: Coordinate }

pub data Load {
  name: Text,
  force_n: [Component; 3] = [0.0, 0.0, 0.0],
  at_mm: [Coordinate; 3]? = none,  // none is the centre of the bolts, on the joint's face
  moment_nm: [Component; 3] = [0.0, 0.0, 0.0],
}

pub data Range { min: Coefficient, max: Coefficient } where min <= max, "has min above max"
pub data Friction { thread: Range, head: Range, faces: Range }

pub data Temperatures { assembly: Celsius, min: Celsius, max: Celsius }
  where min <= max, "has min above max"

pub type LoadFactor = F64 where 1.0 <= it <= 100.0, "must be from 1 to 100"
pub type Fraction = F64 where 0.0 <= it <= 1.0, "must be from 0 to 1"
pub type Settling = F64 where 0.0 <= it <= 10_000.0, "must be from 0 to 10000"
pub type Seal = F64 where 0.0 <= it <= 1e9, "must be from 0 to 1e9"
pub type SlipFaces = Int where 1 <= it <= 1000

pub data Assumptions {
  load_factor: LoadFactor = 1.2,      // multiplies every service load
  yield_use: Fraction = 0.9,          // how much of the yield strength tightening may use
  load_introduction: Fraction = 0.5,  // 1 if loads enter under the head, and 0 if at the faces
  settling_um: Settling? = none,      // none asks for an estimate
  seal_n: Seal = 0.0,                 // the clamping force that each bolt has to keep
  slip_faces: SlipFaces = 1,          // how many faces have to slide for the joint to slip
}

pub Bolt is Json
pub Friction is Json
pub Temperatures is Json
pub Assumptions is Json { null_is_none = false }

pub data Joint {
  name: Text,
  wrench: Wrench,
  stack: Stack,
  bolts: List<Bolt>,
  face: Face? = none,
  friction: Friction,
  loads: List<Load>,
  temperatures: Temperatures,
  assumptions: Assumptions,
} where bolts.size > 0 and loads.size > 0 and assumptions.slip_faces <= stack.most_slip_faces()

// A load that this joint's bolts have no leverage against.
pub data UnresistedLoad { load: Text, how: Unresisted }

pub fn Bolt.position(self) -> Point { Point { x: @x_mm, y: @y_mm } }

// A joint starts out at the assembly's temperature, even if it never serves there.
pub fn Temperatures.coldest(self) -> Celsius { min(@min, @assembly) }
pub fn Temperatures.hottest(self) -> Celsius { max(@max, @assembly) }

pub fn Joint.pattern(self) -> Pattern {
  claim result.offsets.size == @bolts.size

  Pattern(@bolts.map(bolt => bolt.position()), @face)
}

pub spec fn Joint.is_house_torque(self, torque: Int) -> Bool {
  @stack.bolt.house_torque is some(house) and house.is_exactly(torque, @wrench.unit)
}

// Returns the fastener's house torque in the wrench's unit, whether or not the joint can take it.
pub fn Joint.house_torque(self) -> Torque? { (try @stack.bolt.house_torque).in_unit(@wrench.unit) }

// The estimate is VDI 2230's for faces of Rz 10 to 40 µm under shear: 3 µm in the thread, 4.5 µm
// under each of the head and the nut, and 2.5 µm wherever two layers meet.
pub fn Joint.settling_um(self) -> F64 {
  @assumptions.settling_um else (12.0 + 2.5 * F64(@stack.layers.size - 1))
}

fn scaled(parts: [Component; 3], factor: F64) -> Vector {
  Vector { x: parts[0] * factor, y: parts[1] * factor, z: parts[2] * factor }
}

fn Load.resultant(self, centre: Point, factor: F64) -> Resultant {
  arm = match @at_mm {
    some(at) => Vector { x: at[0] - centre.x, y: at[1] - centre.y, z: at[2] }
    none => Vector {}
  }

  pattern.resultant(scaled(@force_n, factor), arm, scaled(@moment_nm, factor * 1000.0))
}

// Returns the name of each load that presses on a heel, and that heel, with the load factor.
pub fn Joint.heels(self) -> List<(Text, Heel)> {
  bolts = @pattern()
  @loads.filter_map(load => {
    heel = try bolts.heel(load.resultant(bolts.centre, @assumptions.load_factor))
    (load.name, heel)
  })
}

// What one load asks of one bolt, with the load factor. Within a load, a push offsets a tipping
// moment and the tension from its heel, since they act together. Whatever is left of the push earns
// no credit, since the load can always be taken away, so tension is never negative.
pub data Demand { load: Size, bolt: Size, tension: F64, shear: F64, heel_part: F64 }

pub fn Joint.demands(self) -> List<Demand> {
  claim if fails { @pattern().is_row() }
  claim if fails and @face is not none {
    @bolts.size == 1 and fails UnresistedLoad { how: :spins_about_bolt, .. }
  }

  // No load misses any bolt.
  claim if succeeds {
    every load in 0..@loads.size {
      every bolt in 0..@bolts.size {
        any demand in result { demand.load == load and demand.bolt == bolt }
      }
    }
  }

  bolts = @pattern()
  var demands = List<Demand>()
  for index, load in @loads {
    shares = bolts.share(load.resultant(bolts.centre, @assumptions.load_factor)) catch how {
      fail UnresistedLoad { load: load.name, how }
    }

    for bolt, share in shares {
      tension = max(share.tension, 0.0)
      shear = share.shear.length()
      demands.push(Demand { load: index, bolt, tension, shear, heel_part: share.heel_part })
    }
  }

  demands
}
