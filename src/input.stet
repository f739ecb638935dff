// Reads the engineer's file, and refuses one that doesn't describe real joints.
import json { Json }
import unicode
import ./face { Face }
import ./fastener { Diameter, Fastener, Length }
import ./joint {
  Assumptions, Bolt, Component, Coordinate, Friction, Joint, Load, SlipFaces, Temperatures,
}
import ./length { exceeds }
import ./material { Material }
import ./pattern { Point }
import ./stack { Layer, Stack, Thickness }
import ./wrench { Wrench }

pub data Invalid { message: Text }

data LayerInput { material: Text, thickness_mm: Thickness }

data LoadInput {
  name: Text,
  force_n: [Component; 3]? = none,
  at_mm: [Coordinate; 3]? = none,
  moment_nm: [Component; 3]? = none,
}

type Corners = List<[Coordinate; 2]> where 3 <= it.size <= 100, "must have from 3 to 100 corners"

data JointInput {
  name: Text,
  wrench: Text,
  fastener: Text,
  hole_mm: Diameter,
  outer_mm: Length? = none,
  bolts: List<Bolt>,
  face_mm: Corners? = none,
  layers: List<LayerInput>,
  friction: Friction,
  loads: List<LoadInput>,
  temperature_c: Temperatures,
  assumptions: Assumptions = Assumptions {},
}

data File {
  wrenches: List<Wrench>,
  materials: List<Material>,
  fasteners: List<Fastener>,
  joints: List<JointInput>,
}

File is Json

// A null is likelier to be a value that got lost than one that was left out on purpose. So every
// record of the file that has an optional field says this.
LoadInput is Json { null_is_none = false }
JointInput is Json { null_is_none = false }

// The narrowest ring that a head can be said to bear on, as a difference of diameters.
const least_overlap = 0.1

// Returns what's left of a name without its case, its spacing and any characters that don't show.
fn appearance(name: Str) -> Text {
  var visible = ""
  for c in name.chars {
    if not unicode.is_default_ignorable(c) { visible.push_char(c) }
  }

  unicode.name_key(unicode.words(visible).join(" "))
}

// A reader has to be able to tell the names in a list apart, so they're compared as they look.
fn check_names(kind: Str, names: [Str]) {
  if names.is_empty() { fail Invalid { message: "needs at least one {kind}" } }

  var seen = Set<Text>()
  for name in names {
    key = appearance(name)
    if key.is_empty() or name.chars.any(c => c.is_unsafe_to_print()) {
      fail Invalid { message: "the {kind} name {json.quote(name)} is blank or can't be printed" }
    }

    if seen.has(key) {
      fail Invalid { message: "more than one {kind} is named \"{name}\"" }
    }

    seen.add(key)
  }
}

fn unlisted(kind: Str, name: Str) -> Invalid {
  Invalid { message: "no {kind} is named {json.quote(name)}" }
}

// No row that's above 25 °C would have to stand for anything colder.
spec fn has_cold_data(material: Material, temperatures: Temperatures) -> Bool {
  first = material.properties[0].at_c
  first <= 25.0 or (first <= temperatures.assembly and first <= temperatures.min)
}

fn File.material(self, name: Str, temperatures: Temperatures) -> Material {
  claim if succeeds { result.name == name and has_cold_data(result, temperatures) }

  material = @materials.first_where(each => each.name == name) else fail unlisted("material", name)
  if material.hottest() < temperatures.hottest() {
    fail Invalid {
      message: "it reaches {temperatures.hottest()} °C, but the properties of \"{name}\" stop at "
        + "{material.hottest()} °C",
    }
  }

  if not material.is_known_down_to(temperatures.coldest()) {
    fail Invalid {
      message: "it gets as cold as {temperatures.coldest()} °C, but the properties of \"{name}\" "
        + "start at {material.first_row_c()} °C",
    }
  }

  material
}

// Rings of this diameter, one round each bolt, don't overlap.
spec fn are_apart(bolts: [Bolt], diameter: F64) -> Bool {
  every index, bolt in bolts {
    every other in bolts[..index] { not (other.position().distance(bolt.position()) < diameter) }
  }
}

// Returns the distance between the two closest bolts, which is infinite if there's only one.
fn closest_spacing(bolts: [Bolt]) -> F64 {
  claim are_apart(bolts, result)

  var closest = F64.infinity()
  for index, bolt in bolts {
    for other in bolts[..index] {
      closest = min(closest, other.position().distance(bolt.position()))
    }
  }

  closest
}

fn JointInput.face(self) -> Face? {
  corners = try @face_mm
  Face(corners.map(corner => Point { x: corner[0], y: corner[1] })) catch flaw {
    fail Invalid { message: "face_mm {flaw.words}" }
  }
}

// Rings of this diameter, one round each bolt, don't cross the face's outline.
spec fn are_on_face(bolts: [Bolt], diameter: F64, face: Face?) -> Bool {
  if face is some(outline) {
    every bolt in bolts { not (outline.room(bolt.position()) < diameter) }
  }
}

// Returns the diameter of the widest ring that every bolt can have to itself.
fn widest_ring(bolts: [Bolt], face: Face?) -> F64 {
  claim are_apart(bolts, result) and are_on_face(bolts, result, face)

  var widest = closest_spacing(bolts)
  if face is some(outline) {
    for bolt in bolts { widest = min(widest, outline.room(bolt.position())) }
  }

  widest
}

spec fn JointInput.is_stacked_as(self, stack: Stack) -> Bool {
  stack.bolt.name == @fastener
    and stack.bolt_material.name == stack.bolt.material
    and identical(stack.hole, @hole_mm)
    and (if @outer_mm is some(outer) { identical(stack.outer, outer) })
    and stack.layers.size == @layers.size
    and every index, layer in @layers {
      stack.layers[index].material.name == layer.material
        and identical(stack.layers[index].thickness, layer.thickness_mm)
    }
}

spec fn File.lists(self, fastener: Fastener) -> Bool {
  any listed in @fasteners { identical(listed, fastener) }
}

fn File.stack(self, input: JointInput, face: Face?) -> Stack {
  claim if succeeds {
    input.is_stacked_as(result)
      and are_apart(input.bolts, result.room)
      and are_on_face(input.bolts, result.room, face)
      and @lists(result.bolt)
  }

  bolt = @fasteners.first_where(each => each.name == input.fastener)
    else fail unlisted("fastener", input.fastener)
  hole = input.hole_mm
  outer = input.outer_mm else F64.infinity()
  if hole < bolt.diameter_mm {
    fail Invalid { message: "the hole is narrower than the bolt" }
  }

  if exceeds(hole + least_overlap, bolt.head_mm) {
    fail Invalid { message: "the hole leaves the bolt's head nothing to bear on" }
  }

  if outer < bolt.head_mm {
    fail Invalid { message: "outer_mm is narrower than the bolt's head" }
  }

  if input.layers.is_empty() { fail Invalid { message: "needs at least one layer" } }

  layers = input.layers.map(layer => Layer {
    material: @material(layer.material, input.temperature_c),
    thickness: layer.thickness_mm,
  })

  bolt_material = @material(bolt.material, input.temperature_c)
  room = widest_ring(input.bolts, face)
  stack = Stack { bolt, bolt_material, layers, hole, outer, room }
  check_shank(stack)
  stack
}

fn check_shank(stack: Stack) {
  if not exceeds(stack.bolt.shank_mm, stack.thread_depth()) { return }

  if stack.is_tapped() {
    fail Invalid {
      message: "the bolt's shank is longer than the layers above the tapped one, so it can't clamp "
        + "them (a last layer half a diameter thick counts as tapped)",
    }
  }

  fail Invalid { message: "the bolt's shank is longer than the layers, so it can't clamp them" }
}

// Each face that isn't there would be credited with friction, and the torque would be too low.
fn check_slip_faces(slip_faces: SlipFaces, stack: Stack) {
  if slip_faces > stack.most_slip_faces() {
    fail Invalid {
      message: "slip_faces is {slip_faces}, but with {stack.layers.size.with_noun("layer", "layers")} "
        + "it can be at most {stack.most_slip_faces()}",
    }
  }
}

// Overlapping heads catch a repeated position, and coordinates in metres or inches.
fn check_bolts(bolts: [Bolt], head: Diameter) {
  check_names("bolt", bolts.map(bolt => bolt.name[..]))
  for index, bolt in bolts {
    if bolt.name.has(',') {
      fail Invalid { message: "the bolt name \"{bolt.name}\" has a comma, and would read as two" }
    }

    for other in bolts[..index] {
      if exceeds(head, other.position().distance(bolt.position())) {
        fail Invalid { message: "the heads of bolts \"{other.name}\" and \"{bolt.name}\" overlap" }
      }
    }
  }
}

fn check_heads(face: Face, bolts: [Bolt], head: Diameter) {
  outside = bolts.filter(bolt => not face.has_circle(bolt.position(), head))
  if outside.is_empty() { return }

  whose = if outside.size == 1 { "head of bolt" } else { "heads of bolts" }
  names = outside.map(bolt => "\"{bolt.name}\"").join(", ")
  fail Invalid { message: "face_mm doesn't take in the whole {whose} {names}" }
}

spec fn is_kept(given: [Component; 3]?, kept: [Component; 3]) -> Bool {
  if given is some(parts) {
    identical(parts, kept)
  } else {
    every part in kept { part == 0.0 }
  }
}

spec fn LoadInput.is_read_as(self, load: Load) -> Bool {
  (@force_n is not none or @moment_nm is not none)
    and identical(@at_mm, load.at_mm)
    and is_kept(@force_n, load.force_n)
    and is_kept(@moment_nm, load.moment_nm)
}

// A load whose force was forgotten would otherwise be taken for a light one.
fn LoadInput.load(self) -> Load {
  claim succeeds == (@force_n is not none or (@moment_nm is not none and @at_mm is none))
  claim if succeeds { @is_read_as(result) }

  if @force_n is none and @moment_nm is none {
    fail Invalid { message: "the load \"{@name}\" needs force_n or moment_nm" }
  }

  if @force_n is none and @at_mm is not none {
    fail Invalid { message: "the load \"{@name}\" has at_mm, but no force_n to act there" }
  }

  zero: [Component; 3] = [0.0, 0.0, 0.0]
  Load { name: @name, force_n: @force_n else zero, at_mm: @at_mm, moment_nm: @moment_nm else zero }
}

fn File.joint(self, input: JointInput) -> Joint {
  claim if succeeds {
    result.wrench.name == input.wrench and @wrenches.has(result.wrench)
  }

  // A joint has its own fastener's figures, so no other's house torque can reach it.
  claim if succeeds {
    result.stack.bolt.name == input.fastener and @lists(result.stack.bolt)
  }

  // Nothing that the engineer wrote is dropped or replaced by a default.
  claim if succeeds {
    input.is_stacked_as(result.stack)
      and identical(result.bolts, input.bolts)
      and identical(result.friction, input.friction)
      and identical(result.temperatures, input.temperature_c)
      and identical(result.assumptions, input.assumptions)
      and result.loads.size == input.loads.size
      and every index, load in input.loads { load.is_read_as(result.loads[index]) }
  }

  // No shank reaches a tapped layer before its bolt is tightened.
  claim if succeeds and result.stack.is_tapped() {
    above = result.stack.layers[..input.layers.size - 1].sum(layer => layer.thickness)
    not exceeds(result.stack.bolt.shank_mm, above)
  }

  // No two bolts bear on the same part of a layer.
  claim if succeeds { are_apart(input.bolts, result.stack.room) }

  // A face isn't dropped or made up, and no bolt bears on anything beyond it.
  claim if succeeds {
    (result.face is none) == (input.face_mm is none)
      and are_on_face(input.bolts, result.stack.room, result.face)
  }

  claim if succeeds and result.face is some(outline) {
    every bolt in result.bolts {
      outline.has_circle(bolt.position(), result.stack.bolt.head_mm)
    }
  }

  // Neither the bolt nor a layer is taken to be the same when cold as it is when hot.
  claim if succeeds {
    has_cold_data(result.stack.bolt_material, result.temperatures)
      and every layer in result.stack.layers { has_cold_data(layer.material, result.temperatures) }
  }

  // No joint is credited with friction at a face that it doesn't have.
  claim if succeeds {
    input.assumptions.slip_faces == 1 or input.assumptions.slip_faces < input.layers.size
  }

  wrench = @wrenches.first_where(each => each.name == input.wrench)
    else fail unlisted("wrench", input.wrench)
  face = input.face()
  stack = @stack(input, face)
  check_slip_faces(input.assumptions.slip_faces, stack)
  check_bolts(input.bolts, stack.bolt.head_mm)
  if face is some(outline) { check_heads(outline, input.bolts, stack.bolt.head_mm) }
  check_names("load", input.loads.map(load => load.name[..]))
  Joint {
    name: input.name,
    wrench,
    stack,
    bolts: input.bolts,
    face,
    friction: input.friction,
    loads: input.loads.map(load => load.load()),
    temperatures: input.temperature_c,
    assumptions: input.assumptions,
  }
}

const number_chars = ascii_set("\"0123456789.eE+-")

// Percent refuses every such fraction, but can't word them all: it would only say of 0.025 that it
// has too many places.
fn is_about_fraction(error: json.Error, source: [u8]) -> Bool {
  error.path.ends_with(".scatter_percent")
    and error.offset is some(at)
    and source[at..source.skip(at, number_chars)].trim_chars("\"").to_float() is some(scatter)
    and 0.0 < scatter < 0.5
}

// It's strict because a misspelled field would otherwise drop a load without a word.
fn decode(source: [u8]) -> File {
  json.decode_strict<File>(source, accepts_non_finite: false) catch e {
    if is_about_fraction(e, source) {
      fail Invalid {
        message: "\"{e.path}\": is in percent, so 4% is 4, and must be 0 or at least 0.5",
      }
    }

    fail Invalid { message: "{e}" }
  }
}

// A mistake is refused even in a fastener that no joint uses yet.
fn File.check_fasteners(self) {
  for fastener in @fasteners {
    if not @materials.any(material => material.name == fastener.material) {
      reason = unlisted("material", fastener.material).message
      fail Invalid { message: "fastener \"{fastener.name}\": {reason}" }
    }
  }
}

pub fn read(source: [u8]) -> List<Joint> {
  file = decode(source)
  check_names("wrench", file.wrenches.map(wrench => wrench.name[..]))
  check_names("material", file.materials.map(material => material.name[..]))
  check_names("fastener", file.fasteners.map(fastener => fastener.name[..]))
  file.check_fasteners()
  check_names("joint", file.joints.map(joint => joint.name[..]))
  file.joints.map(input => file.joint(input) catch e {
    fail Invalid { message: "joint \"{input.name}\": {e.message}" }
  })
}
