// These tests run the real main on a simulated machine.
import server/scenarios { CommandResult, run_command }

const example: Str = embed "../examples/conveyor.json"
const example_report: Str = embed "../examples/conveyor.txt"
const cases: [(Str, Str)] = embed "../test/cases/"

// Returns the contents of a file in test/cases.
fn case(name: Str) -> Text {
  (_, contents) = cases.first_where(each => each.0 == name) else panic("no case is named {name}")
  contents
}

// Returns the shelf bracket with another field in its fastener.
fn shelf_with(field: Str) -> Text {
  (shelf, head) = (case("shelf_bracket.json"), `"head_mm": 11.6`)
  expect shelf.contains(head)
  shelf.replace(head, "{head}, {field}")
}

// Runs the command on a machine that has the example in joints.json.
fn run(args: Str = "", input: Str = "") -> CommandResult {
  var outcome: CommandResult? = none
  scenarios.run(main, autostart: false, files: [("joints.json", example)], () => {
    outcome = run_command(args, input: input)
  })

  outcome else panic("the scene has run")
}

// `withheld` is a count such as "1 of 3 entries".
fn printed(report: Str, withheld: Str? = none) -> CommandResult {
  count = withheld else return CommandResult { exit_code: 0, stdout: report }
  CommandResult { exit_code: 1, stdout: report, stderr: "torque: {count} withheld\n" }
}

fn refused(message: Str) -> CommandResult {
  CommandResult { exit_code: 2, stderr: "torque: {message}\n" }
}

// NAME.json has to give the report in NAME.txt.
fn expect_case(name: Str, withheld: Str? = none) {
  expect run(input: case("{name}.json")) == printed(case("{name}.txt"), withheld)
}

// The command

test "the example prints its report, and exits with 1 for the withheld entry" with scenarios {
  expected = printed(example_report, withheld: "1 of 3 entries")
  expect run("joints.json") == expected
  expect run(input: example) == expected
}

test "a wrench with the missing setting completes the table" with scenarios {
  outcome = run(input: example.replace("[25, 50, 100]", "[25, 50, 72.5, 100]"))
  expect outcome.exit_code == 0 and outcome.stderr == ""
  expect outcome.stdout.contains("72.5 lbf·in  no other\n")
  expect not outcome.stdout.contains("withheld")
}

test "a missing file, an empty input and --help" with scenarios {
  expect run("x") == refused(`"x": no such file or folder`)
  expect run().exit_code == 2
  expect run("--help").stdout.contains("usage")
}

// Mistakes in the file

test "a mistake in the last joint stops the whole report" with scenarios {
  expect run(input: example.replace(`"Bottom"`, `"Top"`))
    == refused(`joint "Guard hinge": more than one bolt is named "Top"`)
}

test "a fraction that's written for a percentage is refused" with scenarios {
  source = case("pump_cover.json").replace(`"scatter_percent": 6`, `"scatter_percent": 0.25`)
  expect run(input: source) == refused(
    `"wrenches[0].scatter_percent": is in percent, so 4% is 4, and must be 0 or at least 0.5`
  )
}

test "a fraction that's written for parts per million is refused" with scenarios {
  source =
    case("pump_cover.json").replace(`"expansion_ppm_per_c": 30`, `"expansion_ppm_per_c": 3e-05`)
  expect run(input: source) == refused(
    `"materials[2].expansion_ppm_per_c": is in ppm per °C, so 0.000023 per °C is 23, and must `
      + "be 0 or at least 0.01 from 0"
  )
}

test "heads that just touch are accepted away from the origin" with scenarios {
  expect_case("touching_heads")
}

test "heads that overlap by 0.001 mm are refused" with scenarios {
  expect run(input: case("touching_heads.json").replace("111.6", "111.599"))
    == refused(`joint "Shelf bracket": the heads of bolts "Left" and "Right" overlap`)
}

test "of a long shank and overlapping heads, the shank is reported" with scenarios {
  expect run(input: shelf_with(`"shank_mm": 17`).replace(`"x_mm": 60`, `"x_mm": 10`)) == refused(
    `joint "Shelf bracket": the bolt's shank is longer than the layers, so it can't clamp them`
  )
}

test "a space makes another name, but a second space or a capital doesn't" with scenarios {
  shelf = case("shelf_bracket.json")
  report = case("shelf_bracket.txt")
    .replace("Left, Right", "A1, A 1")
    .replace("bolt Left", "bolt A1")
    .replace("Bolt   Tension", "Bolt  Tension")
    .replace("Left   ", "A1    ")
    .replace("Right  ", "A 1   ")
  expect run(input: shelf.replace("Left", "A1").replace("Right", "A 1")) == printed(report)
  expect run(input: shelf.replace("Left", "Top left").replace("Right", "top  left"))
    == refused(`joint "Shelf bracket": more than one bolt is named "top  left"`)
}

// Limits and conflicts

test "a lower yield_use lowers the most that a joint is allowed" with scenarios {
  cautious = `"hole_mm": 11, "assumptions": {"yield_use": 0.7},`
  outcome = run(input: example.replace(`"hole_mm": 11,`, cautious))
  expect outcome.stdout.lines()[3].ends_with("27 N·m  23 N·m to 31 N·m")
}

test "outer_mm doesn't let close bolts crush a soft layer" with scenarios {
  expect_case("clamp_block")
}

test "a joint with two loads says that they act one at a time" with scenarios {
  expect_case("belt_and_pull")
}

test "a nut's travel sets one limit, and heat with half of the twist sets another" with scenarios {
  expect_case("shank_and_heat")
}

test "too much scatter and a missing setting are each explained" with scenarios {
  expect_case("conflicts", withheld: "2 of 3 entries")
}

test "a withheld entry doesn't ask for a wrench that's better than ±0.5%" with scenarios {
  source = case("pump_cover.json")
    .replace(`"scatter_percent": 6`, `"scatter_percent": 0.5`)
    .replace(`"seal_n": 1500`, `"seal_n": 2810`)
  expect run(input: source) == printed(case("pump_cover_withheld.txt"), withheld: "1 of 1 entry")
}

// Materials in the cold

const nylon_at_20 = `{"at_c": 20, "modulus_gpa": 9, "strength_mpa": 160},`
const nylon_at_25 = `{"at_c": 25, "modulus_gpa": 9, "strength_mpa": 160},`
const nylon_at_60 = `{"at_c": 60, "modulus_gpa": 5, "strength_mpa": 110},`

// Runs the pump cover with another row before its nylon's 100 °C one, and other temperatures.
fn run_with_nylon(row: Str, assembly: Int, coldest: Int) -> CommandResult {
  source = case("pump_cover.json")
    .replace(nylon_at_20, row)
    .replace(`"assembly": 20, "min": 10`, "\"assembly\": {assembly}, \"min\": {coldest}")
  run(input: source)
}

test "a material with only hot data is refused in a joint that gets colder" with scenarios {
  expect run_with_nylon("", assembly: 20, coldest: 10) == refused(
    `joint "Pump cover": it gets as cold as 10 °C, but the properties of "Nylon" start at 100 °C`
  )
  expect run_with_nylon(nylon_at_60, assembly: 60, coldest: 20) == refused(
    `joint "Pump cover": it gets as cold as 20 °C, but the properties of "Nylon" start at 60 °C`
  )
}

test "a row at 25 °C stands for the cold, and a joint that's always hot needs none" with scenarios {
  expect run_with_nylon(nylon_at_25, assembly: 15, coldest: 10)
    == printed(case("pump_cover_cold.txt"))
  expect run_with_nylon(nylon_at_60, assembly: 60, coldest: 60)
    == printed(case("pump_cover_hot.txt"))
}

// Faces and heels

test "a face that cuts through a bolt's head, or has a dent, is refused" with scenarios {
  shelf = case("shelf_bracket.json")
  expect run(input: shelf.replace("[75, ", "[65, "))
    == refused(`joint "Shelf bracket": face_mm doesn't take in the whole head of bolt "Right"`)
  expect run(input: shelf.replace("[75, 12]", "[75, 12], [30, 11]"))
    == refused(`joint "Shelf bracket": face_mm has a dent, or crosses itself`)
}

test "a face's nearest edge narrows the ring that a soft layer bears on" with scenarios {
  expect_case("base_plate")
}

test "a tipped joint asks for its face, and a face doesn't stop a bolt spinning" with scenarios {
  expect_case("unresisted", withheld: "3 of 3 entries")
}

test "each load that tips a bracket has its own heel" with scenarios {
  expect_case("shelf_bracket")
}

test "a single bolt's heel is where each load tips it" with scenarios { expect_case("sensor_post") }

test "a slanted row's heel is square to it, even under a push" with scenarios {
  expect_case("oval_flange")
}

test "a heel crushes a pad that the hardest pull doesn't" with scenarios {
  expect_case("insulated_foot")
}

// Tapped holes

test "a shank that's longer than the plate over a tapped block is refused" with scenarios {
  source = shelf_with(`"shank_mm": 8`).replace(`"thickness_mm": 10`, `"thickness_mm": 4`)
  expect run(input: source) == refused(
    `joint "Shelf bracket": the bolt's shank is longer than the layers above the tapped one, so `
      + "it can't clamp them (a last layer half a diameter thick counts as tapped)"
  )
}

test "a tapped layer leaves no thread for tightening, and one under a nut does" with scenarios {
  expect_case("tapped_block", withheld: "1 of 3 entries")
}

// House torques

fn shelf_with_house(value: Str, unit: Str = "nm") -> Text {
  shelf_with("\"house_torque\": \{\"value\": {value}, \"unit\": \"{unit}\"}")
}

// Swaps the shelf bracket's wrench for one with presets in lbf·in.
fn with_preset_kit(source: Str) -> Text {
  source
    .replace("TW-50", "Preset kit")
    .replace(`"nm",`, `"lbf_in",`)
    .replace(
      `"scale": {"from": 5, "to": 50, "step": 1}`,
      `"presets": [100, 125, 137.5, 162.5, 200]`,
    )
}

test "a wrong house torque is refused, even in a fastener that no joint uses" with scenarios {
  spare = `"head_mm": 11.6}, {"name": "M6 8.8", "material": "Class 8.8", "diameter_mm": 6,`
    + `"pitch_mm": 1, "head_mm": 8.9, "house_torque": {"value": 0, "unit": "nm"}`
  expect run(input: case("shelf_bracket.json").replace(`"head_mm": 11.6`, spare))
    == refused(`"fasteners[1].house_torque.value": must be 0.001 to 1000000`)
  expect run(input: shelf_with(`"house_torque": {"value": 18}`))
    == refused(`"fasteners[0].house_torque.unit": is needed`)
  expect run(input: shelf_with(`"house_torque": null`))
    == refused(`"fasteners[0].house_torque": is null`)
}

test "a joint takes its fastener's house torque" with scenarios {
  expect run(input: shelf_with_house("18")) == printed(case("house_18.txt"))
}

test "a house torque that's the lowest setting to pass has one tightening round" with scenarios {
  expect run(input: shelf_with_house("12")) == printed(case("house_12.txt"))
}

test "a house torque serves each joint that uses the fastener, and no other" with scenarios {
  expect_case("house_manual")
}

test "a house torque may be the highest preset that passes" with scenarios {
  expect run(input: with_preset_kit(shelf_with_house("162.5", "lbf_in")))
    == printed(case("house_preset.txt"))
}

test "a house torque is marked even if it would have been chosen anyway" with scenarios {
  marked = ": 16 N·m (house torque)\n{"-".repeat(15)}"
  expect run(input: shelf_with_house("16"))
    == printed(case("shelf_bracket.txt").replace(": 16 N·m\n", marked))
}

test "a house torque in lbf·ft suits a wrench in lbf·in, and is printed in that" with scenarios {
  in_feet = with_preset_kit(shelf_with_house("13.5", "lbf_ft")).replace("162.5", "162")
  in_inches = with_preset_kit(shelf_with_house("162", "lbf_in")).replace("162.5", "162")
  outcome = run(input: in_feet)
  expect outcome.stdout.contains("\nShelf bracket: 162 lbf·in (house torque)\n")
  expect outcome == run(input: in_inches)
}

test "house torques convert between feet and inches, either way" with scenarios {
  expect_case("house_converted")
}

// The wrench has whole newton metres from 5 to 50, and 12 to 20 pass. 13.276 lbf·ft and
// 159.313 lbf·in are as near to 18 N·m as a file can write.
test "a house torque that's unsafe, or not on the wrench, only adds its reason" with scenarios {
  (low, high) = ("it's too low for this joint", "it's too high for this joint")
  missing = "it passes, but TW-50 has no such setting"
  (value, unit, reason) = each(
    ("11", "nm", low),
    ("21", "nm", high),
    ("17.5", "nm", missing),
    ("16.001", "nm", missing),
    ("16", "lbf_ft", high),
    ("18", "lbf_in", low),
    ("13.276", "lbf_ft", missing),
    ("159.313", "lbf_in", missing),
    ("0.001", "lbf_in", low),
    ("1000000", "lbf_ft", high),
  )

  note = "-\n  The house torque isn't used: {reason}.\n\n"
  expect run(input: shelf_with_house(value, unit))
    == printed(case("shelf_bracket.txt").replace("-\n", note))
}

test "an entry says why its house torque isn't used" with scenarios { expect_case("house_unused") }

test "a house torque is judged in any unit, but not in a withheld entry" with scenarios {
  expect_case("house_in_pounds", withheld: "1 of 3 entries")
}

// The gearbox cover has the withheld hinge's fastener, and 50 lbf·in is 5.65 N·m.
test "a house torque doesn't give a withheld entry a torque" with scenarios {
  order = "  Tightening order, with TW-25\n"
  note = "  The house torque isn't used: it passes, but TW-25 has no such setting.\n\n"
  house_torque = `"head_mm": 8.9, "house_torque": {"value": 50, "unit": "lbf_in"}`
  expect run(input: example.replace(`"head_mm": 8.9`, house_torque))
    == printed(example_report.replace(order, note + order), withheld: "1 of 3 entries")
}

// The order

test "five bolts in whole millimetres are tightened in a star" with scenarios { expect_case("hub") }

test "flanges of 12 and 24 bolts are tightened in crosses" with scenarios { expect_case("flanges") }

test "circles of 7, 11 and 22, and one with a centre bolt, have no set order" with scenarios {
  expect_case("other_circles")
}
