// The engineer's file as it's written, in which a joint gives its parts by name.
import json { Json }
import ./fastener { Diameter, Fastener, Length }
import ./joint { Assumptions, Bolt, Component, Coordinate, Friction, Temperatures }
import ./material { Material }
import ./stack { Thickness }
import ./wrench { Wrench, least_scatter }

// Why a file is refused.
pub data Invalid { message: Text }

pub data LayerInput { material: Text, thickness_mm: Thickness }

pub data LoadInput {
  name: Text,
  force_n: [Component; 3]? = none,
  at_mm: [Coordinate; 3]? = none,
  moment_nm: [Component; 3]? = none,
}

pub type Corners = List<[Coordinate; 2]>
  where 3 <= it.size <= 100, "must have from 3 to 100 corners"

pub data JointInput {
  name: Text,
  wrench: Text,
  fastener: Text,
  hole_mm: Diameter,
  outer_mm: Length? = none,
  bolts: List<Bolt>,
  face_mm: Corners? = none,
  layers: List<LayerInput>,
  friction: Friction,
  loads: List<LoadInput>,
  temperature_c: Temperatures,
  assumptions: Assumptions = Assumptions {},
}

pub data File {
  wrenches: List<Wrench>,
  materials: List<Material>,
  fasteners: List<Fastener>,
  joints: List<JointInput>,
}

File is Json

// A null is likelier to be a value that got lost than one that was left out on purpose. So every
// record of the file that has an optional field says this.
LoadInput is Json { null_is_none = false }
JointInput is Json { null_is_none = false }

fn unlisted(kind: Str, name: Str) -> Invalid {
  Invalid { message: "no {kind} is named {json.quote(name)}" }
}

pub fn File.wrench(self, name: Str) -> read Wrench {
  @wrenches.first_where(each => each.name == name) else fail unlisted("wrench", name)
}

pub fn File.material(self, name: Str) -> read Material {
  @materials.first_where(each => each.name == name) else fail unlisted("material", name)
}

pub fn File.fastener(self, name: Str) -> read Fastener {
  @fasteners.first_where(each => each.name == name) else fail unlisted("fastener", name)
}

const number_chars = ascii_set("\"0123456789.eE+-")

// Returns the number that an error is about, as it was written. The error doesn't keep it.
fn rejected_number(error: json.Error, source: [u8]) -> F64? {
  at = try error.offset
  source[at..source.skip(at, number_chars)].trim_chars("\"").to_float()
}

// Percent refuses every such fraction, but can't word them all. It says of both 0.025 and 0.501
// that they have too many places, so only the number itself tells them apart.
fn is_about_fraction(error: json.Error, source: [u8]) -> Bool {
  error.path.ends_with(".scatter_percent")
    and rejected_number(error, source) is some(scatter)
    and 0.0 < scatter < F64(least_scatter.units) / 100.0
}

// It's strict because a misspelled field would otherwise drop a load without a word.
pub fn decode(source: [u8]) -> File {
  json.decode_strict<File>(source, accepts_non_finite: false) catch e {
    if is_about_fraction(e, source) {
      least = least_scatter.text().without_trailing_zeros()
      fail Invalid {
        message: "\"{e.path}\": is in percent, so 4% is 4, and must be 0 or at least {least}",
      }
    }

    fail Invalid { message: "{e}" }
  }
}
