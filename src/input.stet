// Reads the engineer's file, and refuses one that doesn't describe real joints.
import ./check
import ./face { Face }
import ./fastener { Fastener }
import ./file { File, Invalid, JointInput, LoadInput, decode }
import ./joint { Component, Joint, Load, Temperatures }
import ./length { exceeds }
import ./material { Material }
import ./names
import ./point { Point }
import ./spacing { are_apart, are_on_face }
import ./stack { Layer, Stack }

// No row that's above 25 °C would have to stand for anything colder.
spec fn has_cold_data(material: Material, temperatures: Temperatures) -> Bool {
  first = material.properties[0].at_c
  first <= 25.0 or (first <= temperatures.assembly and first <= temperatures.min)
}

fn read_material(file: File, name: Str, temperatures: Temperatures) -> Material {
  claim if succeeds { result.name == name and has_cold_data(result, temperatures) }

  material = file.material(name)
  check.temperatures(material, temperatures)
  material
}

fn read_face(input: JointInput) -> Face? {
  corners = try input.face_mm
  Face(corners.map(corner => Point { x: corner[0], y: corner[1] })) catch flaw {
    fail Invalid { message: "face_mm {flaw.words}" }
  }
}

spec fn is_stacked_as(input: JointInput, stack: Stack) -> Bool {
  stack.bolt.name == input.fastener
    and stack.bolt_material.name == stack.bolt.material
    and identical(stack.hole, input.hole_mm)
    and (if input.outer_mm is some(outer) { identical(stack.outer, outer) })
    and stack.layers.size == input.layers.size
    and every index, layer in input.layers {
      stack.layers[index].material.name == layer.material
        and identical(stack.layers[index].thickness, layer.thickness_mm)
    }
}

spec fn is_listed(file: File, fastener: Fastener) -> Bool {
  any listed in file.fasteners { identical(listed, fastener) }
}

spec fn is_kept(given: [Component; 3]?, kept: [Component; 3]) -> Bool {
  if given is some(parts) {
    identical(parts, kept)
  } else {
    every part in kept { part == 0.0 }
  }
}

spec fn is_read_as(input: LoadInput, load: Load) -> Bool {
  (input.force_n is not none or input.moment_nm is not none)
    and identical(input.at_mm, load.at_mm)
    and is_kept(input.force_n, load.force_n)
    and is_kept(input.moment_nm, load.moment_nm)
}

// A load whose force was forgotten would otherwise be taken for a light one.
fn read_load(input: LoadInput) -> Load {
  claim succeeds
    == (input.force_n is not none or (input.moment_nm is not none and input.at_mm is none))
  claim if succeeds { is_read_as(input, result) }

  if input.force_n is none and input.moment_nm is none {
    fail Invalid { message: "the load \"{input.name}\" needs force_n or moment_nm" }
  }

  if input.force_n is none and input.at_mm is not none {
    fail Invalid { message: "the load \"{input.name}\" has at_mm, but no force_n to act there" }
  }

  zero: [Component; 3] = [0.0, 0.0, 0.0]
  Load {
    name: input.name,
    force_n: input.force_n else zero,
    at_mm: input.at_mm,
    moment_nm: input.moment_nm else zero,
  }
}

// A joint's first mistake is the one that's reported, so a user sees the order of these steps.
fn read_joint(file: File, input: JointInput) -> Joint {
  claim if succeeds {
    result.wrench.name == input.wrench and file.wrenches.has(result.wrench)
  }

  // A joint's fastener is one of the file's, whole, so no other's house torque can reach it.
  claim if succeeds { is_listed(file, result.stack.bolt) }

  // Nothing that the engineer wrote is dropped or replaced by a default.
  claim if succeeds {
    is_stacked_as(input, result.stack)
      and identical(result.bolts, input.bolts)
      and identical(result.friction, input.friction)
      and identical(result.temperatures, input.temperature_c)
      and identical(result.assumptions, input.assumptions)
      and result.loads.size == input.loads.size
      and every index, load in input.loads { is_read_as(load, result.loads[index]) }
  }

  // No shank reaches a tapped layer before its bolt is tightened.
  claim if succeeds and result.stack.is_tapped() {
    above = result.stack.layers[..input.layers.size - 1].sum(layer => layer.thickness)
    not exceeds(result.stack.bolt.shank_mm, above)
  }

  // No two bolts bear on the same part of a layer.
  claim if succeeds { are_apart(input.bolts, result.stack.room) }

  // A face isn't dropped or made up, and no bolt bears on anything beyond it.
  claim if succeeds {
    (result.face is none) == (input.face_mm is none)
      and are_on_face(input.bolts, result.stack.room, result.face)
  }

  claim if succeeds and result.face is some(outline) {
    every bolt in result.bolts {
      outline.has_circle(bolt.position(), result.stack.bolt.head_mm)
    }
  }

  // Neither the bolt nor a layer is taken to be the same when cold as it is when hot.
  claim if succeeds {
    has_cold_data(result.stack.bolt_material, result.temperatures)
      and every layer in result.stack.layers { has_cold_data(layer.material, result.temperatures) }
  }

  // No joint is credited with friction at a face that it doesn't have.
  claim if succeeds {
    input.assumptions.slip_faces == 1 or input.assumptions.slip_faces < input.layers.size
  }

  wrench = file.wrench(input.wrench)
  face = read_face(input)
  bolt = file.fastener(input.fastener)
  outer = input.outer_mm else F64.infinity()
  check.diameters(bolt, input.hole_mm, outer)

  if input.layers.is_empty() { fail Invalid { message: "needs at least one layer" } }
  layers = input.layers.map(layer => Layer {
    material: read_material(file, layer.material, input.temperature_c),
    thickness: layer.thickness_mm,
  })

  bolt_material = read_material(file, bolt.material, input.temperature_c)
  room = spacing.widest_ring(input.bolts, face)
  stack = Stack { bolt, bolt_material, layers, hole: input.hole_mm, outer, room }
  check.shank(stack)
  check.slip_faces(input.assumptions.slip_faces, stack)

  names.check("bolt", input.bolts.map(each => each.name[..]))
  check.bolts(input.bolts, bolt.head_mm)
  if face is some(outline) { check.heads_on_face(outline, input.bolts, bolt.head_mm) }

  names.check("load", input.loads.map(load => load.name[..]))
  loads = input.loads.map(load => read_load(load))

  Joint {
    name: input.name,
    wrench,
    stack,
    bolts: input.bolts,
    face,
    friction: input.friction,
    loads,
    temperatures: input.temperature_c,
    assumptions: input.assumptions,
  }
}

// A mistake is refused even in a fastener that no joint uses yet.
fn check_fasteners(file: File) {
  for fastener in file.fasteners {
    _ = file.material(fastener.material) catch e {
      fail Invalid { message: "fastener \"{fastener.name}\": {e.message}" }
    }
  }
}

pub fn read(source: [u8]) -> List<Joint> {
  file = decode(source)
  names.check("wrench", file.wrenches.map(wrench => wrench.name[..]))
  names.check("material", file.materials.map(material => material.name[..]))
  names.check("fastener", file.fasteners.map(fastener => fastener.name[..]))
  check_fasteners(file)
  names.check("joint", file.joints.map(joint => joint.name[..]))
  file.joints.map(input => read_joint(file, input) catch e {
    fail Invalid { message: "joint \"{input.name}\": {e.message}" }
  })
}
