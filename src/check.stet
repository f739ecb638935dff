// Each function here refuses a joint that couldn't be built, or that would get a wrong torque.
// input.stet gives the order in which they're tried.
import ./face { Face }
import ./fastener { Diameter, Fastener }
import ./file { Invalid }
import ./joint { Bolt, SlipFaces, Temperatures }
import ./length { exceeds }
import ./material { Material }
import ./stack { Stack }

// The narrowest ring that a head can be said to bear on, as a difference of diameters.
const least_overlap = 0.1

pub fn diameters(bolt: Fastener, hole: Diameter, outer: F64) {
  if hole < bolt.diameter_mm {
    fail Invalid { message: "the hole is narrower than the bolt" }
  }

  if exceeds(hole + least_overlap, bolt.head_mm) {
    fail Invalid { message: "the hole leaves the bolt's head nothing to bear on" }
  }

  if outer < bolt.head_mm {
    fail Invalid { message: "outer_mm is narrower than the bolt's head" }
  }
}

pub fn temperatures(material: Material, range: Temperatures) {
  if material.hottest() < range.hottest() {
    fail Invalid {
      message: "it reaches {range.hottest()} °C, but the properties of \"{material.name}\" stop at "
        + "{material.hottest()} °C",
    }
  }

  if not material.is_known_down_to(range.coldest()) {
    fail Invalid {
      message: "it gets as cold as {range.coldest()} °C, but the properties of "
        + "\"{material.name}\" start at {material.first_row_c()} °C",
    }
  }
}

pub fn shank(stack: Stack) {
  if not exceeds(stack.bolt.shank_mm, stack.thread_depth()) { return }

  if stack.is_tapped() {
    fail Invalid {
      message: "the bolt's shank is longer than the layers above the tapped one, so it can't clamp "
        + "them (a last layer half a diameter thick counts as tapped)",
    }
  }

  fail Invalid { message: "the bolt's shank is longer than the layers, so it can't clamp them" }
}

// Each face that isn't there would be credited with friction, and the torque would be too low.
pub fn slip_faces(count: SlipFaces, stack: Stack) {
  if count > stack.most_slip_faces() {
    fail Invalid {
      message: "slip_faces is {count}, but with {stack.layers.size.with_noun("layer", "layers")} "
        + "it can be at most {stack.most_slip_faces()}",
    }
  }
}

// Overlapping heads catch a repeated position, and coordinates in metres or inches.
pub fn bolts(listed: [Bolt], head: Diameter) {
  for index, bolt in listed {
    if bolt.name.has(',') {
      fail Invalid { message: "the bolt name \"{bolt.name}\" has a comma, and would read as two" }
    }

    for other in listed[..index] {
      if exceeds(head, other.position().distance(bolt.position())) {
        fail Invalid { message: "the heads of bolts \"{other.name}\" and \"{bolt.name}\" overlap" }
      }
    }
  }
}

pub fn heads_on_face(face: Face, bolts: [Bolt], head: Diameter) {
  outside = bolts.filter(bolt => not face.has_circle(bolt.position(), head))
  if outside.is_empty() { return }

  whose = if outside.size == 1 { "head of bolt" } else { "heads of bolts" }
  listed = outside.map(bolt => "\"{bolt.name}\"").join(", ")
  fail Invalid { message: "face_mm doesn't take in the whole {whose} {listed}" }
}
