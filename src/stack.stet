// One bolt and the layers that it clamps, as two springs that pull against each other.
import math { pi }
import ./fastener { Diameter, Fastener, circle_area }
import ./length { exceeds }
import ./material { Celsius, Material }

pub type Thickness = F64 where 0.01 <= it <= 10_000.0, "must be from 0.01 to 10000"

pub data Layer { material: Material, thickness: Thickness }

pub data Stack {
  bolt: Fastener,
  bolt_material: Material,
  layers: List<Layer>,  // from the head to the nut, or to the tapped part
  hole: Diameter,
  outer: F64,  // the diameter of the material around the bolt, which may be infinite
  room: F64 = F64.infinity(),  // the diameter that the bolt has to itself, within any face
} where layers.size > 0 and hole < bolt.head_mm <= outer

// How far a newton stretches the bolt and squeezes the layers, in millimetres.
pub data Springs { bolt: F64, layers: F64 }

pub fn Springs.total(self) -> F64 { @bolt + @layers }

// Returns the part of a pull under the head that goes into the bolt. The rest unloads the layers.
pub fn Springs.bolt_part(self) -> F64 { @layers / @total() }

// Pressure spreads from the head and the nut in cones of 30°, which widen by 2 tan 30°.
const widening = 1.1547005383792515

pub fn Stack.grip(self) -> F64 { @layers.sum(layer => layer.thickness) }

// A tapped part is listed as a last layer half a diameter thick, to within this.
const tapped_tolerance = 0.05

pub fn Stack.is_tapped(self) -> Bool {
  @layers is [_, .., last]
    and not exceeds((last.thickness - @bolt.diameter_mm / 2.0).abs(), tapped_tolerance)
}

// Returns how far from the head the bolt meets the thread that holds it. A shank stops there.
pub fn Stack.thread_depth(self) -> F64 {
  if @is_tapped() { @layers[..@layers.size - 1].sum(layer => layer.thickness) } else { @grip() }
}

// Returns each temperature at which the bolt's or a layer's material has a row of properties.
pub fn Stack.row_temperatures(self) -> List<Celsius> {
  rows = @bolt_material.properties + @layers.flat_map(layer => layer.material.properties)
  var temperatures = rows.map(row => row.at_c).sorted()
  temperatures.dedup()
  temperatures
}

// Faces slide only where two layers meet. A lone layer slides on whatever holds the nut.
pub fn Stack.most_slip_faces(self) -> Int { max(@layers.size - 1, 1) }

// A heel is squeezed between the first layer and the last, so its push goes through the others.
pub fn Stack.bears_heel(self, index: Size) -> Bool { 0 < index < @layers.size - 1 }

// Returns the diameter that's under pressure at a distance from the head or the nut.
fn Stack.cone(self, distance: F64) -> F64 { min(@bolt.head_mm + widening * distance, @outer) }

fn Stack.ring_area(self, diameter: F64) -> F64 { circle_area(diameter) - circle_area(@hole) }

// Integrates 1 / area along a cone, from its narrow end. Past `outer` it goes on as a sleeve.
fn Stack.cone_integral(self, distance: F64) -> F64 {
  narrow = @bolt.head_mm
  wide = @cone(distance)
  ratio = (narrow + @hole) * (wide - @hole) / ((narrow - @hole) * (wide + @hole))
  sleeve = distance - (wide - narrow) / widening
  2.0 * ratio.ln() / (pi * @hole * widening) + sleeve / @ring_area(wide)
}

// Integrates 1 / area from the head down to a depth, through both cones.
fn Stack.depth_integral(self, depth: F64) -> F64 {
  grip = @grip()
  if depth <= grip / 2.0 { return @cone_integral(depth) }
  2.0 * @cone_integral(grip / 2.0) - @cone_integral(grip - depth)
}

pub fn Stack.springs(self, celsius: Celsius) -> Springs {
  var layers = 0.0, top = 0.0
  for layer in @layers {
    bottom = top + layer.thickness
    layers += (@depth_integral(bottom) - @depth_integral(top)) / layer.material.at(celsius).modulus
    top = bottom
  }

  Springs { bolt: @bolt.compliance(@grip(), @bolt_material.at(celsius).modulus), layers }
}

// Returns how much more the layers grow than the bolt does when they're warmed by `degrees`.
pub fn Stack.thermal_stretch(self, degrees: F64) -> F64 {
  layers = @layers.sum(layer => layer.material.growth(layer.thickness, degrees))
  layers - @bolt_material.growth(@grip(), degrees)
}

// Returns the diameter of the narrowest ring that carries the bolt's force through a layer.
fn Stack.bearing_diameter(self, index: Size) -> F64 {
  // It reaches neither past the material's or the face's edge, nor into a neighbour's ring.
  claim not (result > @outer) and not (result > @room)

  above = @layers[..index].sum(layer => layer.thickness)
  below = @layers[index + 1..].sum(layer => layer.thickness)
  min(@cone(min(above, below)), @room)
}

pub fn Stack.bearing_area(self, index: Size) -> F64 { @ring_area(@bearing_diameter(index)) }
