// Materials, whose stiffness and strength change with temperature.
import json { Json }

pub type Celsius = F64 where -273.15 <= it <= 2000.0, "must be from -273.15 to 2000"
pub type Modulus = F64 where 0.001 <= it <= 2000.0, "must be from 0.001 to 2000"
pub type Strength = F64 where 0.1 <= it <= 10_000.0, "must be from 0.1 to 10000"

pub type Expansion = F64
  where -100.0 <= it <= 1000.0, "must be from -100 to 1000",
    it == 0.0 or it.abs() >= 0.01,
    "is in ppm per °C, so 0.000023 per °C is 23, and must be 0 or at least 0.01 from 0"

// The strength of a bolt is its yield strength. That of a layer is the pressure that crushes it.
pub data Row { at_c: Celsius, modulus_gpa: Modulus, strength_mpa: Strength }

pub type Rows = List<Row>
  where it.size > 0 and every i in 1..it.size { it[i - 1].at_c < it[i].at_c },
    "needs at least one row, in order of rising temperature"

pub data Material { name: Text, expansion_ppm_per_c: Expansion, properties: Rows }

pub Material is Json

// Both are in N/mm².
pub data Properties { modulus: F64, strength: F64 }

// Nothing is guessed about a material above this temperature.
pub fn Material.hottest(self) -> Celsius { @properties[@properties.size - 1].at_c }

pub fn Material.first_row_c(self) -> Celsius { @properties[0].at_c }

const room_temperature = 25.0

// Data from room temperature or below stands for anything colder. Warmer data would hide how much
// the material softens on its way there.
pub fn Material.is_known_down_to(self, celsius: Celsius) -> Bool {
  @first_row_c() <= celsius or @first_row_c() <= room_temperature
}

// Interpolates between rows. Below the first row, it gives that row.
pub fn Material.at(self, celsius: Celsius) -> Properties {
  require @is_known_down_to(celsius), celsius <= @hottest()

  index = @properties.find_where(row => row.at_c >= celsius) else panic("the last row is as hot")
  above = @properties[index]
  if index == 0 {
    return Properties { modulus: above.modulus_gpa * 1000.0, strength: above.strength_mpa }
  }

  below = @properties[index - 1]
  part = (celsius - below.at_c) / (above.at_c - below.at_c)
  Properties {
    modulus: (below.modulus_gpa + part * (above.modulus_gpa - below.modulus_gpa)) * 1000.0,
    strength: below.strength_mpa + part * (above.strength_mpa - below.strength_mpa),
  }
}

// Returns how much a length of this material grows when it's warmed by `degrees`.
pub fn Material.growth(self, length: F64, degrees: F64) -> F64 {
  @expansion_ppm_per_c * 1e-6 * length * degrees
}
