import json
import ./entry
import ./file { LayerInput }
import ./joint { Assumptions, Bolt }
import ./material { Row }

const example: Str = embed "../examples/conveyor.json"
const clamp_block: Str = embed "../test/cases/clamp_block.json"

fn complaint_about(source: Str) -> Text {
  _ = read(source) catch e { return e.message }
  "accepted"
}

// Returns the complaint about the example with one piece of it changed.
fn complaint(piece: Str, replacement: Str) -> Text {
  expect example.contains(piece)
  complaint_about(example.replace(piece, replacement))
}

fn replace_first(text: Str, piece: Str, replacement: Str) -> Text {
  (before, some(after)) = text.cut_text(piece) else panic("the text doesn't have {piece}")
  before + replacement + after
}

// Adds an item at the start of one of the file's lists.
fn with_item(source: Str, list: Str, item: Str) -> Text {
  start = "\"{list}\": ["
  replace_first(source, start, "{start}{item},")
}

// No joint of the example uses the parts that the next three functions add.
fn with_wrench(source: Str, scatter_percent: Str) -> Text {
  fields = `"name": "Spare", "unit": "nm", "presets": [1], "scatter_percent": ` + scatter_percent
  with_item(source, "wrenches", "\{{fields}}")
}

fn with_material(source: Str, row: Row, expansion_ppm_per_c: F64) -> Text {
  material = """
    \{"name": "Spare", "expansion_ppm_per_c": {expansion_ppm_per_c}, "properties": [
      \{"at_c": {row.at_c}, "modulus_gpa": {row.modulus_gpa}, "strength_mpa": {row.strength_mpa}}]}
    """
  with_item(source, "materials", material)
}

const m4 = `"diameter_mm": 4, "pitch_mm": 0.7, "head_mm": 6`

fn with_fastener(source: Str, material: Str = "Steel", fields: Str = m4) -> Text {
  with_item(source, "fasteners", "\{\"name\": \"M4\", \"material\": \"{material}\", {fields}}")
}

// Fields

test "names are resolved, and assumptions have defaults" {
  [bracket, cover, hinge] = read(example) else panic("the example has three joints")
  expect bracket.assumptions == Assumptions {}
  expect bracket.stack.outer == F64.infinity()
  expect bracket.stack.bolt_material.name == "Class 8.8"
  expect cover.stack.layers.map(layer => layer.material.name) == ["Steel", "Aluminium", "Steel"]
  expect cover.assumptions == Assumptions { seal_n: 500.0, settling_um: 10.0 }
  expect hinge.wrench.unit == :lbf_in
}

test "a misspelled, missing or out-of-range field is refused with its place" {
  expect complaint(`"moment_nm"`, `"moment"`)
    == `"joints[1].loads[0]": line 77: the name at column 67 isn't allowed here. Did you mean moment_nm?`
  expect complaint(`"hole_mm": 11,`, "") == `"joints[0].hole_mm": is needed`
  expect complaint(`"min": 0.15`, `"min": 0`)
    == `"joints[1].friction.faces.min": must be from 0.01 to 1`
  expect complaint(`"min": 0.15`, `"min": 0.3`) == `"joints[1].friction.faces": has min above max`
  expect complaint("[0, 0, 4000]", "[0, 4000]")
    == `"joints[1].loads[0].force_n": has the wrong number of items`
  expect complaint("[0, 0, 4000]", `[0, 0, "NaN"]`)
    == `"joints[1].loads[0].force_n[2]": must be a finite number`
  expect complaint(`"seal_n": 500`, `"load_factor": 0.5`)
    == `"joints[1].assumptions.load_factor": must be from 1 to 100`
  expect complaint(`"scatter_percent": 4`, `"scatter_percent": 51`)
    == `"wrenches[1].scatter_percent": must be 0 to 50`
  expect complaint(`"step": 0.5`, `"step": 0`)
    == `"wrenches[0].scale.step": must be 0.001 to 1000000`
}

test "a joint needs bolts, layers and loads" {
  (list, kind) = each(
    (`[{"name": "Top", "x_mm": 0, "y_mm": 50}, {"name": "Bottom", "x_mm": 0, "y_mm": 0}]`, "bolt"),
    (
      `[{"material": "Steel", "thickness_mm": 8}, {"material": "Steel", "thickness_mm": 8}]`,
      "layer",
    ),
    (`[{"name": "Open guard", "force_n": [0, -300, 0], "at_mm": [0, 25, 200]}]`, "load"),
  )

  expect complaint(list, "[]") == `joint "Guard hinge": needs at least one ` + kind
}

test "a null doesn't stand for a part of a load that's left out" {
  expect complaint("[0, 25, 200]", "null") == `"joints[2].loads[0].at_mm": is null`
  expect complaint("[0, 0, 4000]", "null") == `"joints[1].loads[0].force_n": is null`
  expect complaint("[20, 0, 0]", "null") == `"joints[1].loads[0].moment_nm": is null`
}

test "a null doesn't stand for the settling or the outer diameter" {
  expect complaint(`"settling_um": 10`, `"settling_um": null`)
    == `"joints[1].assumptions.settling_um": is null`
  expect complaint(`"outer_mm": 18`, `"outer_mm": null`) == `"joints[1].outer_mm": is null`
}

// Returns what follows the JSON value that `text` starts with. Its strings have no punctuation.
fn after_value(text: Str) -> Str {
  var depth = 0
  for at, byte in text.bytes {
    if depth == 0 and byte is ',' | '}' { return text[at..] }
    if byte is '[' | '{' { depth += 1 }
    if byte is ']' | '}' { depth -= 1 }
  }

  panic("a field is inside an object")
}

test "no field of the file can be null" {
  assumed = `"load_factor": 1, "yield_use": 1, "load_introduction": 1, "slip_faces": 1, "seal_n"`
  full = example.replace(`"seal_n"`, assumed).replace(`"scale"`, `"presets": [3], "scale"`)
  expect read(full) succeeds
  for at, byte in full.bytes {
    if byte == ':' {
      nulled = full[..at] + ": null" + after_value(full[at..])
      expect read(nulled) fails Invalid { message } and message.ends_with(": is null")
    }
  }
}

// Names

test "names have to be listed, distinct and printable" {
  expect complaint(`"wrench": "TW-25"`, `"wrench": "TW-26"`)
    == `joint "Gearbox cover": no wrench is named "TW-26"`
  expect complaint(`"fastener": "M10 8.8"`, `"fastener": "M10"`)
    == `joint "Motor bracket": no fastener is named "M10"`
  expect complaint(`"material": "Aluminium"`, `"material": "Tin"`)
    == `joint "Gearbox cover": no material is named "Tin"`
  expect complaint(`"name": "TW-25"`, `"name": "TW-100"`)
    == `more than one wrench is named "TW-100"`
  expect complaint(`"name": "Aluminium"`, `"name": "Steel"`)
    == `more than one material is named "Steel"`
  expect complaint(`"name": "M6 8.8"`, `"name": "M10 8.8"`)
    == `more than one fastener is named "M10 8.8"`
  expect complaint(`"name": "B"`, `"name": "a "`)
    == `joint "Motor bracket": more than one bolt is named "a "`
  expect complaint(`"name": "B"`, `"name": "B, C"`)
    == `joint "Motor bracket": the bolt name "B, C" has a comma, and would read as two`
  expect complaint("Guard hinge", " ") == `the joint name " " is blank or can't be printed`
  expect complaint("Guard hinge", `a\nb`) == `the joint name "a\nb" is blank or can't be printed`
}

test "a fastener's material has to be listed, even if no joint uses the fastener" {
  expect complaint_about(with_fastener(example, material: "Tin"))
    == `fastener "M4": no material is named "Tin"`
}

test "names that would look the same in a round are refused" {
  (first, second) = each(("A", "A\u{200b}"), ("AB", "A\u{ad}B"), ("Top left", "Top \u{a0}left"))
  source = example.replace(`"Top"`, json.quote(first)).replace(`"Bottom"`, json.quote(second))
  expect read(source) fails Invalid {
    message: "joint \"Guard hinge\": more than one bolt is named \"{second}\"",
  }

  expect complaint("Bottom", "\u{200b}").ends_with("is blank or can't be printed")
  expect complaint("Bottom", "T op") == "accepted"
}

// Wrenches and house torques

// In hundredths of a percent. 50% is left out, since its fraction, 0.5, is a true scatter too.
type TrueScatter = Int where 50 <= it < 5000

test "any scatter is accepted in percent, and refused as a fraction" (hundredths: TrueScatter) {
  (percent, fraction) = (F64(hundredths) / 100.0, F64(hundredths) / 10_000.0)
  expect complaint_about(with_wrench(example, "{percent}")) == "accepted"
  for written in ["{fraction}", "\"{fraction}\""] {
    expect complaint_about(with_wrench(example, written))
      .starts_with(`"wrenches[0].scatter_percent": is in percent`)
  }
}

test "a scatter is 0 or at least 0.5, and its other mistakes keep their own words" {
  (scatter, words) = each(
    ("0", "accepted"),
    ("0.5", "accepted"),
    ("50", "accepted"),
    ("0.01", "is in percent"),
    ("0.49", "is in percent"),
    ("0.4999", "is in percent"),
    ("2.5E-2", "is in percent"),
    ("1e-30", "is in percent"),
    ("0.501", "at most 2 digits"),
    ("-0.25", "must be 0 to 50"),
  )

  expect complaint(`"scatter_percent": 4`, `"scatter_percent": ` + scatter).contains(words)
}

fn house_complaint(house_torque: Str) -> Text {
  complaint_about(with_fastener(example, fields: "{m4},\"house_torque\": {house_torque}"))
}

test "a house torque needs a value and a unit, and is refused by its name" {
  (house_torque, words) = each(
    ("null", `": is null`),
    ("18", `": must be an object`),
    (`[18, "nm"]`, `": must be an object`),
    (`{"unit": "nm"}`, `.value": is needed`),
    (`{"value": 18}`, `.unit": is needed`),
    (`{"value": null, "unit": "nm"}`, `.value": is null`),
    (`{"value": 18, "unit": null}`, `.unit": is null`),
    (`{"value": 18, "unit": "kgf_m"}`, `.unit": must be nm, lbf_ft or lbf_in`),
    (
      `{"value": 18, "unit": "nm", "x": 1}`,
      `": line 22: the name at column 145 isn't allowed here`,
    ),
  )

  expect house_complaint(house_torque) == `"fasteners[0].house_torque` + words
}

test "a house torque's value is written as a preset is" {
  (value, words) = each(
    ("0.001", "accepted"),
    ("1000000", "accepted"),
    ("1.8e1", "accepted"),
    (`"18"`, "accepted"),
    ("0", "must be 0.001 to 1000000"),
    ("-18", "must be 0.001 to 1000000"),
    ("1000000.001", "must be 0.001 to 1000000"),
    ("18.0001", "must have at most 3 digits after the point"),
    ("true", "must be a number"),
  )

  unit = each("nm", "lbf_ft", "lbf_in")
  expect house_complaint("\{\"value\": {value}, \"unit\": \"{unit}\"}").ends_with(words)
  expect complaint("[25, 50, 100]", "[{value}]").ends_with(words)
}

// Materials

// In hundredths of a ppm.
type TrueExpansion = Int where -10_000 <= it <= 100_000

test "any expansion is accepted in ppm, and refused as a fraction" (hundredths: TrueExpansion) {
  ppm = F64(hundredths) / 100.0
  row = Row { at_c: 20.0, modulus_gpa: 1.0, strength_mpa: 1.0 }
  expect complaint_about(with_material(example, row, ppm)) == "accepted"
  if hundredths != 0 {
    expect complaint_about(with_material(example, row, ppm / 1e6))
      .starts_with(`"materials[0].expansion_ppm_per_c": is in ppm`)
  }
}

test "an expansion is 0 or at least 0.01 from it, with either sign" {
  field = `"expansion_ppm_per_c": `
  signed = field + each("", "-")
  for size in ["0", "0.01"] { expect complaint(field + "23", signed + size) == "accepted" }
  for size in ["0.009999", "1e-300"] {
    expect complaint(field + "23", signed + size).contains("is in ppm")
  }

  expect complaint(field + "23", signed + "1001").ends_with("must be from -100 to 1000")
}

test "a joint can't get hotter than its bolts' properties go" {
  last_row = `{"at_c": 200, "modulus_gpa": 191, "strength_mpa": 540}`
  source =
    example.replace(last_row, last_row.replace("200", "120")).replace(`"max": 60`, `"max": 121`)
  expect read(source) fails Invalid {
    message: `joint "Motor bracket": it reaches 121 °C, but the properties of "Class 8.8" stop at 120 °C`,
  }
}

// Half degrees from 23 to 28 °C, so that ties are common, and so are both sides of 25.
type HalfDegrees = Int where 46 <= it <= 56

test "a first row stands for something colder only if it's at 25 °C or below" (
  first: HalfDegrees,
  assembly: HalfDegrees,
  coldest: HalfDegrees,
) {
  [first_c, assembly_c, min_c] =
    [first, assembly, coldest].map(halves => F64(halves) / 2.0) else panic("there are three")
  lowest = min(assembly_c, min_c)

  // These are the cover's bolt, its outer layers and its inner one.
  for index, name in ["Class 8.8", "Steel", "Aluminium"] {
    var file = decode(example)
    file.materials[index].properties[0].at_c = first_c
    cover = JointInput {
      ..file.joints[1],
      temperature_c: Temperatures { assembly: assembly_c, min: min_c, max: 90.0 },
    }

    if first > 50 and (first > assembly or first > coldest) {
      expect read_joint(file, cover) fails Invalid {
        message: "it gets as cold as {lowest} °C, but the properties of \"{name}\" start at {first_c} °C",
      }
    } else {
      expect entry.of(read_joint(file, cover)) is :analysed(_, :given(_, _, _))
    }
  }
}

test "a material that no joint uses may have only hot data, even if a fastener is made of it" {
  hot = Row { at_c: 600.0, modulus_gpa: 160.0, strength_mpa: 800.0 }
  source = with_fastener(with_material(example, hot, expansion_ppm_per_c: 13.0), material: "Spare")
  expect read(source).size == 3
}

// Whether a joint can be built

test "a joint that couldn't be built is refused" {
  (piece, replacement, reason) = each(
    (`"hole_mm": 11`, `"hole_mm": 9.9`, "the hole is narrower than the bolt"),
    (`"hole_mm": 11`, `"hole_mm": 14.6`, "the hole leaves the bolt's head nothing to bear on"),
    (`"hole_mm": 11`, `"hole_mm": 11, "outer_mm": 14`, "outer_mm is narrower than the bolt's head"),
    (`"x_mm": 120, "y_mm": 0`, `"x_mm": 14, "y_mm": 0`, `the heads of bolts "C" and "D" overlap`),
    (
      `"assembly": 20`,
      `"assembly": 201`,
      `it reaches 201 °C, but the properties of "Steel" stop at 200 °C`,
    ),
    (`"max": 60`, `"max": 201`, `it reaches 201 °C, but the properties of "Steel" stop at 200 °C`),
    (
      `"shank_mm": 14`,
      `"shank_mm": 29`,
      "the bolt's shank is longer than the layers, so it can't clamp them",
    ),
  )

  expect complaint(piece, replacement) == `joint "Motor bracket": ` + reason
}

test "a joint that only just fits is accepted" {
  (piece, replacement) = each(
    (`"hole_mm": 11`, `"hole_mm": 10`),
    (`"hole_mm": 11`, `"hole_mm": 14.49`),
    (`"hole_mm": 11`, `"hole_mm": 11, "outer_mm": 14.6`),
    (`"x_mm": 120, "y_mm": 0`, `"x_mm": 14.6, "y_mm": 0`),
    (`"max": 60`, `"max": 200`),
    (`"shank_mm": 14`, `"shank_mm": 28`),
  )

  expect complaint(piece, replacement) == "accepted"
}

test "a joint can't slip at more faces than its layers have" {
  bracket = `"hole_mm": 11,`
  expect complaint(bracket, bracket + `"assumptions": {"slip_faces": 1},`) == "accepted"
  expect complaint(bracket, bracket + `"assumptions": {"slip_faces": 2},`)
    == `joint "Motor bracket": slip_faces is 2, but with 2 layers it can be at most 1`
  expect complaint(bracket, bracket + `"assumptions": {"slip_faces": 5},`)
    == `joint "Motor bracket": slip_faces is 5, but with 2 layers it can be at most 1`
  expect complaint(`"seal_n": 500`, `"slip_faces": 2`) == "accepted"
  expect complaint(`"seal_n": 500`, `"slip_faces": 3`)
    == `joint "Gearbox cover": slip_faces is 3, but with 3 layers it can be at most 2`
}

test "a lone layer has one face to slip at" {
  layer = `{"material": "Steel", "thickness_mm": 8}`
  expect complaint("[{layer}, {layer}]", "[{layer}]") == "accepted"
  expect complaint("[{layer}, {layer}]", "[{layer}]" + `, "assumptions": {"slip_faces": 2}`)
    == `joint "Guard hinge": slip_faces is 2, but with 1 layer it can be at most 1`
}

// Each row makes one mistake in the motor bracket, and they're in the order that they're reported.
const mistakes: List<(Str, Str, Str)> = [
  (`"wrench": "TW-100"`, `"wrench": "TW-99"`, "no wrench"),
  (`"hole_mm"`, `"face_mm": [[0, 0], [9, 0], [5, 0]], "hole_mm"`, "has no area"),
  (`"fastener": "M10 8.8"`, `"fastener": "M10"`, "no fastener"),
  (`"hole_mm": 11`, `"hole_mm": 9.9`, "the hole is narrower"),
  (`"hole_mm"`, `"outer_mm": 14, "hole_mm"`, "outer_mm is narrower"),
  (
    `20, "modulus_gpa": 205, "strength_mpa": 760`,
    `30, "modulus_gpa": 205, "strength_mpa": 760`,
    `"Steel" start at`,
  ),
  (`"Steel", "thickness_mm": 16`, `"Tin", "thickness_mm": 16`, "no material"),
  (
    `20, "modulus_gpa": 205, "strength_mpa": 640`,
    `30, "modulus_gpa": 205, "strength_mpa": 640`,
    `"Class 8.8" start at`,
  ),
  (`"shank_mm": 14`, `"shank_mm": 29`, "shank is longer"),
  (`"hole_mm"`, `"assumptions": {"slip_faces": 2}, "hole_mm"`, "slip_faces is 2"),
  (`"name": "D"`, `"name": "c"`, "more than one bolt"),
  (`"name": "B"`, `"name": "B, E"`, "has a comma"),
  (`"x_mm": 120, "y_mm": 0`, `"x_mm": 14, "y_mm": 0`, "overlap"),
  (`"hole_mm"`, `"face_mm": [[500, 500], [600, 500], [500, 600]], "hole_mm"`, "the whole heads"),
  (`"loads": [`, `"loads": [{"name": " ", "force_n": [0, 0, 0]},`, "is blank"),
  (`"loads": [`, `"loads": [{"name": "Empty"},`, "needs force_n"),
]

test "of two mistakes in a joint, the one that's checked first is reported" {
  at = each(1..mistakes.size)
  (first, second) = (mistakes[at - 1], mistakes[at])
  source = replace_first(replace_first(example, second.0, second.1), first.0, first.1)
  expect read(source) fails Invalid { message } and message.contains(first.2)
  expect read(replace_first(example, second.0, second.1)) fails Invalid { message }
    and message.contains(second.2)
}

// Lengths that are just at a limit

// Floats hold few decimals exactly, so these tests try many figures that are just at a limit. Their
// lengths are in micrometres.
fn mm(micrometres: Int) -> F64 { F64(micrometres) / 1000.0 }

fn takes_bracket(file: File) -> Bool {
  _ = read_joint(file, file.joints[0]) catch _ { return false }
  true
}

type Place = Int where -900_000_000 <= it <= 900_000_000
type Tenths = Int where 120 <= it <= 999

test "heads may touch wherever they are, and may not overlap" (x: Place, y: Place, head: Tenths) {
  (dx, dy) = each((100, 0), (0, 100), (60, 80), (-96, 28))
  var file = decode(example)
  file.joints[0].bolts = [
    Bolt { name: "A", x_mm: mm(x), y_mm: mm(y) },
    Bolt { name: "B", x_mm: mm(x + dx * head), y_mm: mm(y + dy * head) },
  ]

  for overlap in [0, 1] {
    file.fasteners[1].head_mm = mm(100 * head + overlap)
    expect takes_bracket(file) == (overlap == 0)
  }
}

test "a head of any size may be just 0.1 mm wider than its hole" (head: Tenths) {
  var file = decode(example)
  file.joints[0].bolts.truncate(1)
  file.fasteners[1].head_mm = mm(100 * head)
  for excess in [0, 1] {
    file.joints[0].hole_mm = mm(100 * head - 100 + excess)
    expect takes_bracket(file) == (excess == 0)
  }
}

test "a shank may be just as long as any layers that aren't tapped" (
  first: Tenths,
  second: Tenths,
) {
  var file = decode(example)
  var listed: List<Int> = [first, second]
  if each(false, true) { listed.push(50) }
  file.joints[0].layers =
    listed.map(tenths => LayerInput { material: "Steel", thickness_mm: mm(100 * tenths) })
  for excess in [0, 1] {
    file.fasteners[1].shank_mm = mm(100 * (first + second) + excess)
    expect takes_bracket(file) == (excess == 0)
  }

  file.fasteners[1].shank_mm = mm(100 * (first + second))
  expect entry.of(read_joint(file, file.joints[0])) is :analysed(_, :withheld(:no_safe_force))
}

test "any pitch may be just a third of the diameter" (pitch: Tenths) {
  for excess in [0, 1] {
    sizes = "\"diameter_mm\": {mm(30 * pitch)}, \"pitch_mm\": {mm(10 * pitch + excess)}"
    source = with_fastener(example, fields: "{sizes}, \"head_mm\": 50")
    expect (complaint_about(source) == "accepted") == (excess == 0)
  }
}

// Loads

const guard_load = `, "force_n": [0, -300, 0], "at_mm": [0, 25, 200]`

test "a load needs a force or a moment, and a place needs a force" {
  expect complaint(guard_load, each("", `, "at_mm": [0, 25, 200]`))
    == `joint "Guard hinge": the load "Open guard" needs force_n or moment_nm`
  expect complaint(guard_load, `, "moment_nm": [60, 0, 0], "at_mm": [0, 25, 200]`)
    == `joint "Guard hinge": the load "Open guard" has at_mm, but no force_n to act there`
}

test "a moment alone is a load, and so is a force that's said to be zero" {
  expect complaint(guard_load, each(`, "moment_nm": [60, 0, 0]`, `, "force_n": [0, 0, 0]`))
    == "accepted"
}

// Faces

// The motor bracket's heads are 14.6 mm across, on a rectangle from (0, 0) to (120, 80).
fn face_complaint(corners: Str) -> Text {
  complaint(`"hole_mm": 11,`, "\"hole_mm\": 11, \"face_mm\": {corners},")
}

test "heads may touch a face's outline, and every one that crosses it is named" {
  expect face_complaint("[[-7.3, -7.3], [127.3, -7.3], [127.3, 87.3], [-7.3, 87.3]]") == "accepted"
  expect face_complaint("[[-7.3, -7.3], [127.3, -7.3], [127.3, 87.299], [-7.3, 87.299]]")
    == `joint "Motor bracket": face_mm doesn't take in the whole heads of bolts "A", "B"`
  expect face_complaint("[[500, 500], [600, 500], [500, 600]]").ends_with(`"A", "B", "C", "D"`)
}

test "a face that isn't an outline is refused by its name" {
  (corners, words) = each(
    ("null", `"joints[0].face_mm": is null`),
    ("[]", `"joints[0].face_mm": must have from 3 to 100 corners`),
    ("[[0, 0], [9, 0]]", `"joints[0].face_mm": must have from 3 to 100 corners`),
    ("[[0, 0], [9, 0], null]", `"joints[0].face_mm[2]": is null`),
    ("[[0, 0], [9, 0], [0, 9, 0]]", `"joints[0].face_mm[2][2]": has the wrong number of items`),
    ("[[0, 0], [9, 0], [0, 2e6]]", `"joints[0].face_mm[2][1]": must be from -1000000 to 1000000`),
    ("[[0, 0], [9, 0], [0, 9], [0, 0]]", `joint "Motor bracket": face_mm repeats a corner`),
    ("[[0, 0], [9, 0], [5, 0]]", `joint "Motor bracket": face_mm has no area`),
  )

  expect face_complaint(corners) == words
}

test "a face has from 3 to 100 corners" {
  count = each(3, 100, 101)
  angles = List.filled_by(count, index => (360.0 * F64(index) / F64(count)).to_radians())
  corners = angles.map(angle => [1e6 * angle.cos(), 1e6 * angle.sin()])
  expect (face_complaint(json.encode(corners)) == "accepted") == (count <= 100)
}

// The ring that a layer bears on

// Returns the most that's safe for a square of M10 bolts through two plates and a 40 MPa spacer.
fn most_on_spacer(side: Int, spacing: Int, plate: Int, extra_fields: Str = "") -> F64 {
  bolts = List.filled_by(side * side, index => Bolt {
    name: "{index}",
    x_mm: F64(index % side * spacing),
    y_mm: F64(index / side * spacing),
  })

  joint = """
    \{"name": "Grid", "wrench": "TW-100", "fastener": "M10 8.8", "hole_mm": 11, {extra_fields}
    "bolts": {json.encode(bolts)}, "loads": [\{"name": "None", "force_n": [0, 0, 0]}],
    "layers": [\{"material": "Steel", "thickness_mm": {plate}},
      \{"material": "Spare", "thickness_mm": 2}, \{"material": "Steel", "thickness_mm": {plate}}],
    "friction": \{"thread": \{"min": 0.1, "max": 0.1}, "head": \{"min": 0.1, "max": 0.1},
      "faces": \{"min": 0.2, "max": 0.2}},
    "temperature_c": \{"assembly": 20, "min": 20, "max": 20}}
    """
  spacer = Row { at_c: 20.0, modulus_gpa: 3.0, strength_mpa: 40.0 }
  source = with_material(with_item(example, "joints", joint), spacer, expansion_ppm_per_c: 20.0)
  :analysed(analysis, _) = entry.of(read(source)[0]) else panic("there's no load to resist")
  analysis.extremes[0].most.force
}

// A ring of 25 mm round a hole of 11 has 395.8 mm².
test "bolts 25 mm apart don't each get a whole cone of a soft layer" {
  expect most_on_spacer(3, 25, 30) == 15_833.0
}

test "two bolts are enough to narrow a ring, and one has all of its outer_mm" {
  (count, area) = each((2, "395.8"), (1, "1161.6"))
  var file = decode(clamp_block)
  file.joints[0].bolts.truncate(count)
  expect read_joint(file, file.joints[0]).stack.bearing_area(1).to_fixed(1) == area
}

type Spacing = Int where 15 <= it <= 120
type PlateThickness = Int where 7 <= it <= 60

// The middle bolt of nine has a square of the spacer to itself, less its hole.
test "no bolt may press harder than its own part of a layer can bear" (
  spacing: Spacing,
  plate: PlateThickness,
  outer: Spacing,
) {
  field = "\"outer_mm\": {outer},"
  most = most_on_spacer(3, spacing, plate)
  most_near_edge = most_on_spacer(3, spacing, plate, field)
  expect most <= 40.0 * (F64(spacing * spacing) - 95.0)

  // Saying that an edge is near never earns a bolt more, and it has nothing beyond that edge.
  expect most_near_edge <= most
  expect most_near_edge <= 40.0 * (0.7854 * F64(outer * outer) - 95.0)

  // Neighbours don't matter if their cones don't meet, or if the material ends before they do.
  if F64(spacing) > 14.6 + 1.155 * F64(plate) { expect most == most_on_spacer(1, spacing, plate) }
  if outer <= spacing {
    expect most_near_edge == most_on_spacer(1, spacing, plate, field)
  }
}

type Margin = Int where 8 <= it <= 70

// The nine bolts are on a square from (0, 0). One side of the face is `near`, and the rest are far.
test "a face never earns a bolt more, and it has nothing beyond the outline" (
  spacing: Spacing,
  plate: PlateThickness,
  near: Margin,
) {
  end = 2 * spacing + near
  face = "\"face_mm\": [[-999, -999], [{end}, -999], [{end}, 999], [-999, 999]],"
  most = most_on_spacer(3, spacing, plate)
  most_on_face = most_on_spacer(3, spacing, plate, face)
  expect most_on_face <= most
  expect most_on_face <= 40.0 * (3.1416 * F64(near * near) - 95.0)
  if 2 * near >= spacing { expect most_on_face == most }
}
