// The geometry of a bolt with a 60° thread, after ISO 68-1 and VDI 2230. Lengths are in
// millimetres.
import json { Json }
import math { pi }
import ./house { HouseTorque }
import ./length { exceeds }

pub type Diameter = F64 where 1.0 <= it <= 1000.0, "must be from 1 to 1000"
pub type Pitch = F64 where 0.1 <= it <= 50.0, "must be from 0.1 to 50"
pub type Length = F64 where 0.0 <= it <= 100_000.0, "must be from 0 to 100000"

pub data Fastener {
  name: Text,
  material: Text,
  diameter_mm: Diameter,
  pitch_mm: Pitch,
  head_mm: Diameter,       // the diameter of the face that bears under the head and the nut
  shank_mm: Length = 0.0,  // the length up to the first full thread
  house_torque: HouseTorque? = none,
} where not exceeds(pitch_mm, diameter_mm / 3.0), "has a pitch of more than a third of its diameter"

pub Fastener is Json { null_is_none = false }

pub fn circle_area(diameter: F64) -> F64 { pi / 4.0 * diameter * diameter }

fn Fastener.pitch_diameter(self) -> F64 { @diameter_mm - 0.649519 * @pitch_mm }
fn Fastener.root_diameter(self) -> F64 { @diameter_mm - 1.226869 * @pitch_mm }
fn Fastener.stress_diameter(self) -> F64 { (@pitch_diameter() + @root_diameter()) / 2.0 }

pub fn Fastener.stress_area(self) -> F64 { circle_area(@stress_diameter()) }

// Returns the torque that the thread takes for each newton of clamping force, in N·mm.
pub fn Fastener.thread_lever(self, friction: F64) -> F64 {
  @pitch_mm / (2.0 * pi) + friction * @pitch_diameter() / (2.0 * (pi / 6.0).cos())
}

// Returns the torque that the turning head or nut takes for each newton of clamping force.
pub fn Fastener.head_lever(self, friction: F64, hole: F64) -> F64 {
  friction * (@head_mm + hole) / 4.0
}

// Returns the shear stress that tightening winds into the bolt for each newton of clamping force.
pub fn Fastener.torsion(self, friction: F64) -> F64 {
  @thread_lever(friction) / (pi / 12.0 * @stress_diameter().powi(3))
}

// Returns how far a newton stretches the bolt. The head, the nut and the thread in the nut give
// too, as if they were 0.5, 0.4 and 0.5 diameters of extra length.
pub fn Fastener.compliance(self, grip: F64, modulus: F64) -> F64 {
  require not exceeds(@shank_mm, grip)

  solid = @shank_mm + 0.9 * @diameter_mm
  threaded = grip - @shank_mm + 0.5 * @diameter_mm
  (solid / circle_area(@diameter_mm) + threaded / circle_area(@root_diameter())) / modulus
}
