// Parts that the tests of several modules use.
import ./face { Face }
import ./fastener { Fastener }
import ./joint { Assumptions, Bolt, Friction, Joint, Load, Range, Temperatures }
import ./material { Material, Row }
import ./point { Point }
import ./stack { Layer, Stack, Thickness }
import ./wrench { Scale, Wrench }

// A material that's the same at every temperature up to 300 °C.
pub fn uniform(modulus_gpa: F64, strength_mpa: F64, expansion_ppm_per_c: F64 = 11.5) -> Material {
  properties: List<Row> = [
    Row { at_c: -273.15, modulus_gpa, strength_mpa },
    Row { at_c: 300.0, modulus_gpa, strength_mpa },
  ]

  Material { name: "uniform", expansion_ppm_per_c, properties }
}

pub fn steel(thickness: Thickness) -> Layer { Layer { material: uniform(205.0, 900.0), thickness } }

pub fn aluminium(thickness: Thickness) -> Layer {
  Layer { material: uniform(70.0, 360.0, 23.0), thickness }
}

pub fn m10() -> Fastener {
  Fastener { name: "M10", material: "8.8", diameter_mm: 10.0, pitch_mm: 1.5, head_mm: 14.6 }
}

// An M10 bolt of class 8.8 in a medium hole.
pub fn m10_through(layers: List<Layer>) -> Stack {
  Stack {
    bolt: m10(),
    bolt_material: uniform(205.0, 640.0),
    layers,
    hole: 11.0,
    outer: F64.infinity(),
  }
}

// Four M10 bolts on a 100 by 60 mm rectangle, through two steel plates, at room temperature.
pub fn plate(load: Load) -> Joint {
  scale = Scale { from: 10, to: 100, step: 1 }
  range = Range { min: 0.12, max: 0.16 }
  Joint {
    name: "Plate",
    wrench: Wrench { name: "W", unit: :nm, scatter_percent: 4, scale },
    stack: m10_through([steel(15.0), steel(15.0)]),
    bolts: [
      Bolt { name: "A", x_mm: 0.0, y_mm: 0.0 },
      Bolt { name: "B", x_mm: 100.0, y_mm: 0.0 },
      Bolt { name: "C", x_mm: 100.0, y_mm: 60.0 },
      Bolt { name: "D", x_mm: 0.0, y_mm: 60.0 },
    ],
    friction: Friction { thread: range, head: range, faces: Range { min: 0.2, max: 0.3 } },
    loads: [load],
    temperatures: Temperatures { assembly: 20.0, min: 20.0, max: 20.0 },
    assumptions: Assumptions {},
  }
}

// The plate's first two bolts, on a face that gives a heel a lever of 10 mm on either side.
pub fn bracket(load: Load) -> Joint {
  joint = plate(load)
  corners = [(-30.0, -30.0), (130.0, -30.0), (130.0, 30.0), (-30.0, 30.0)]
  Joint { ..joint, bolts: joint.bolts[..2], face: Face(corners.map(((x, y)) => Point { x, y })) }
}

// A force through the centre of the bolts.
pub fn central(shear: F64, pull: F64) -> Load {
  Load { name: "Service", force_n: [shear, 0.0, pull] }
}
