// Parts that the tests of several modules use.
import ./fastener { Fastener }
import ./material { Material, Row }
import ./stack { Layer, Stack, Thickness }

// A material that's the same at every temperature up to 300 °C.
pub fn uniform(modulus_gpa: F64, strength_mpa: F64, expansion_ppm_per_c: F64 = 11.5) -> Material {
  properties: List<Row> = [Row { at_c: 300.0, modulus_gpa, strength_mpa }]
  Material { name: "uniform", expansion_ppm_per_c, properties }
}

pub fn steel(thickness: Thickness) -> Layer { Layer { material: uniform(205.0, 900.0), thickness } }

pub fn aluminium(thickness: Thickness) -> Layer {
  Layer { material: uniform(70.0, 360.0, 23.0), thickness }
}

pub fn m10() -> Fastener {
  Fastener { name: "M10", material: "8.8", diameter_mm: 10.0, pitch_mm: 1.5, head_mm: 14.6 }
}

// An M10 bolt of class 8.8 in a medium hole.
pub fn m10_through(layers: List<Layer>) -> Stack {
  Stack {
    bolt: m10(),
    bolt_material: uniform(205.0, 640.0),
    layers,
    hole: 11.0,
    outer: F64.infinity(),
  }
}
