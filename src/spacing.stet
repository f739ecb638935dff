// Measures how much room a joint's bolts have, between each other and within a face.
import ./face { Face }
import ./joint { Bolt }

// Rings of this diameter, one round each bolt, don't overlap.
pub spec fn are_apart(bolts: [Bolt], diameter: F64) -> Bool {
  every index, bolt in bolts {
    every other in bolts[..index] { not (other.position().distance(bolt.position()) < diameter) }
  }
}

// Returns the distance between the two closest bolts, which is infinite if there's only one.
fn closest_spacing(bolts: [Bolt]) -> F64 {
  claim are_apart(bolts, result)

  var closest = F64.infinity()
  for index, bolt in bolts {
    for other in bolts[..index] {
      closest = min(closest, other.position().distance(bolt.position()))
    }
  }

  closest
}

// Rings of this diameter, one round each bolt, don't cross the face's outline.
pub spec fn are_on_face(bolts: [Bolt], diameter: F64, face: Face?) -> Bool {
  if face is some(outline) {
    every bolt in bolts { not (outline.room(bolt.position()) < diameter) }
  }
}

// Returns the diameter of the widest ring that every bolt can have to itself.
pub fn widest_ring(bolts: [Bolt], face: Face?) -> F64 {
  claim are_apart(bolts, result) and are_on_face(bolts, result, face)

  var widest = closest_spacing(bolts)
  if face is some(outline) {
    for bolt in bolts { widest = min(widest, outline.room(bolt.position())) }
  }

  widest
}
