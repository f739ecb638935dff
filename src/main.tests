// These tests run the real main on a simulated machine.
import server/scenarios { CommandResult, run_command }

const example: Str = embed "../examples/conveyor.json"
const printed: Str = embed "../examples/conveyor.txt"

fn with_tool(scene: fn()) {
  scenarios.run(main, autostart: false, files: [("joints.json", example)], scene)
}

test "the example prints its report, and exits with 1 for the withheld entry" with scenarios {
  expected = CommandResult {
    exit_code: 1,
    stdout: printed,
    stderr: "torque: 1 of 3 entries withheld\n",
  }

  with_tool(() => {
    expect run_command("joints.json") == expected
    expect run_command("", input: example) == expected
  })
}

test "a wrench with the missing setting completes the table" with scenarios {
  with_tool(() => {
    run = run_command("", input: example.replace("[25, 50, 100]", "[25, 50, 72.5, 100]"))
    expect run.exit_code == 0 and run.stderr == ""
    expect run.stdout.contains("72.5 lbf·in  no other\n")
    expect not run.stdout.contains("withheld")
  })
}

test "a lower yield_use lowers the most that a joint is allowed" with scenarios {
  with_tool(() => {
    cautious = `"hole_mm": 11, "assumptions": {"yield_use": 0.7},`
    run = run_command("", input: example.replace(`"hole_mm": 11,`, cautious))
    expect run.stdout.lines()[3].ends_with("27 N·m  23 N·m to 31 N·m")
  })
}

test "a mistake in the last joint stops the whole report" with scenarios {
  with_tool(() => {
    expect run_command("", input: example.replace(`"Bottom"`, `"Top"`)) == CommandResult {
      exit_code: 2,
      stderr: "torque: joint \"Guard hinge\": more than one bolt is named \"Top\"\n",
    }
  })
}

test "a missing file, an empty input and --help" with scenarios {
  with_tool(() => {
    expect run_command("x")
      == CommandResult { exit_code: 2, stderr: "torque: \"x\": no such file or folder\n" }
    expect run_command("").exit_code == 2
    expect run_command("--help").stdout.contains("usage")
  })
}

const clamp_block: Str = embed "../test/cases/clamp_block.json"
const clamp_block_report: Str = embed "../test/cases/clamp_block.txt"

test "outer_mm doesn't let close bolts crush a soft layer" with scenarios {
  with_tool(() => {
    expect run_command("", input: clamp_block)
      == CommandResult { exit_code: 0, stdout: clamp_block_report }
  })
}

const pump_cover: Str = embed "../test/cases/pump_cover.json"
const cold_pump_report: Str = embed "../test/cases/pump_cover_cold.txt"
const hot_pump_report: Str = embed "../test/cases/pump_cover_hot.txt"

const nylon_at_20 = `{"at_c": 20, "modulus_gpa": 9, "strength_mpa": 160},`
const nylon_at_25 = `{"at_c": 25, "modulus_gpa": 9, "strength_mpa": 160},`
const nylon_at_60 = `{"at_c": 60, "modulus_gpa": 5, "strength_mpa": 110},`

// Runs the pump cover with another row before its nylon's 100 °C one, and other temperatures.
fn run_with_nylon(row: Str, assembly: Int, coldest: Int) -> CommandResult {
  temperatures = "\"assembly\": {assembly}, \"min\": {coldest}"
  source = pump_cover.replace(nylon_at_20, row).replace(`"assembly": 20, "min": 10`, temperatures)
  run_command("", input: source)
}

fn refusal(message: Str) -> CommandResult {
  CommandResult { exit_code: 2, stderr: "torque: {message}\n" }
}

test "a material with only hot data is refused in a joint that gets colder" with scenarios {
  with_tool(() => {
    expect run_with_nylon("", assembly: 20, coldest: 10) == refusal(
      `joint "Pump cover": it gets as cold as 10 °C, but the properties of "Nylon" start at 100 °C`
    )
    expect run_with_nylon(nylon_at_60, assembly: 60, coldest: 20) == refusal(
      `joint "Pump cover": it gets as cold as 20 °C, but the properties of "Nylon" start at 60 °C`
    )
  })
}

test "a row at 25 °C stands for the cold, and a joint that's always hot needs none" with scenarios {
  with_tool(() => {
    expect run_with_nylon(nylon_at_25, assembly: 15, coldest: 10)
      == CommandResult { exit_code: 0, stdout: cold_pump_report }
    expect run_with_nylon(nylon_at_60, assembly: 60, coldest: 60)
      == CommandResult { exit_code: 0, stdout: hot_pump_report }
  })
}

test "a fraction that's written for a percentage is refused" with scenarios {
  with_tool(() => {
    source = pump_cover.replace(`"scatter_percent": 6`, `"scatter_percent": 0.25`)
    expect run_command("", input: source) == refusal(
      `"wrenches[0].scatter_percent": is in percent, so 4% is 4, and must be 0 or at least 0.5`
    )
  })
}

test "a fraction that's written for parts per million is refused" with scenarios {
  with_tool(() => {
    source = pump_cover.replace(`"expansion_ppm_per_c": 30`, `"expansion_ppm_per_c": 3e-05`)
    expect run_command("", input: source) == refusal(
      `"materials[2].expansion_ppm_per_c": is in ppm per °C, so 0.000023 per °C is 23, and must `
        + "be 0 or at least 0.01 from 0"
    )
  })
}

const withheld_pump_report: Str = embed "../test/cases/pump_cover_withheld.txt"

test "a withheld entry doesn't ask for a wrench that's better than ±0.5%" with scenarios {
  with_tool(() => {
    source = pump_cover
      .replace(`"scatter_percent": 6`, `"scatter_percent": 0.5`)
      .replace(`"seal_n": 1500`, `"seal_n": 2810`)
    expect run_command("", input: source) == CommandResult {
      exit_code: 1,
      stdout: withheld_pump_report,
      stderr: "torque: 1 of 1 entry withheld\n",
    }
  })
}

const shelf_bracket: Str = embed "../test/cases/shelf_bracket.json"

test "a face that cuts through a bolt's head, or has a dent, is refused" with scenarios {
  with_tool(() => {
    expect run_command("", input: shelf_bracket.replace("[75, ", "[65, "))
      == refusal(`joint "Shelf bracket": face_mm doesn't take in the whole head of bolt "Right"`)
    expect run_command("", input: shelf_bracket.replace("[75, 12]", "[75, 12], [30, 11]"))
      == refusal(`joint "Shelf bracket": face_mm has a dent, or crosses itself`)
  })
}

const base_plate: Str = embed "../test/cases/base_plate.json"
const base_plate_report: Str = embed "../test/cases/base_plate.txt"

test "a face's nearest edge narrows the ring that a soft layer bears on" with scenarios {
  with_tool(() => {
    expect run_command("", input: base_plate)
      == CommandResult { exit_code: 0, stdout: base_plate_report }
  })
}

const unresisted: Str = embed "../test/cases/unresisted.json"
const unresisted_report: Str = embed "../test/cases/unresisted.txt"

test "a tipped joint asks for its face, and a face doesn't stop a bolt spinning" with scenarios {
  with_tool(() => {
    expect run_command("", input: unresisted) == CommandResult {
      exit_code: 1,
      stdout: unresisted_report,
      stderr: "torque: 3 of 3 entries withheld\n",
    }
  })
}

const shelf_bracket_report: Str = embed "../test/cases/shelf_bracket.txt"
const sensor_post: Str = embed "../test/cases/sensor_post.json"
const sensor_post_report: Str = embed "../test/cases/sensor_post.txt"
const oval_flange: Str = embed "../test/cases/oval_flange.json"
const oval_flange_report: Str = embed "../test/cases/oval_flange.txt"
const insulated_foot: Str = embed "../test/cases/insulated_foot.json"
const insulated_foot_report: Str = embed "../test/cases/insulated_foot.txt"

fn expect_report(source: Str, report: Str) {
  with_tool(() => {
    expect run_command("", input: source) == CommandResult { exit_code: 0, stdout: report }
  })
}

test "each load that tips a bracket has its own heel" with scenarios {
  expect_report(shelf_bracket, shelf_bracket_report)
}

test "a single bolt's heel is where each load tips it" with scenarios {
  expect_report(sensor_post, sensor_post_report)
}

test "a slanted row's heel is square to it, even under a push" with scenarios {
  expect_report(oval_flange, oval_flange_report)
}

test "a heel crushes a pad that the hardest pull doesn't" with scenarios {
  expect_report(insulated_foot, insulated_foot_report)
}

// Gives a house torque to the fastener whose head is 11.6 mm across, which is the M8.
fn with_house_torque(source: Str, house_torque: Str) -> Text {
  head = `"head_mm": 11.6`
  expect source.contains(head)
  source.replace(head, "{head}, \"house_torque\": {house_torque}")
}

test "a wrong house torque is refused, even in a fastener that no joint uses" with scenarios {
  spare = `"head_mm": 11.6}, {"name": "M6 8.8", "material": "Class 8.8", "diameter_mm": 6,`
    + `"pitch_mm": 1, "head_mm": 8.9, "house_torque": {"value": 0, "unit": "nm"}`
  with_tool(() => {
    expect run_command("", input: shelf_bracket.replace(`"head_mm": 11.6`, spare))
      == refusal(`"fasteners[1].house_torque.value": must be 0.001 to 1000000`)
    expect run_command("", input: with_house_torque(shelf_bracket, `{"value": 18}`))
      == refusal(`"fasteners[0].house_torque.unit": is needed`)
    expect run_command("", input: with_house_torque(shelf_bracket, "null"))
      == refusal(`"fasteners[0].house_torque": is null`)
  })
}

fn shelf_with(value: Str, unit: Str = "nm") -> Text {
  with_house_torque(shelf_bracket, "\{\"value\": {value}, \"unit\": \"{unit}\"}")
}

const house_18_report: Str = embed "../test/cases/house_18.txt"
const house_12_report: Str = embed "../test/cases/house_12.txt"
const house_preset_report: Str = embed "../test/cases/house_preset.txt"
const house_manual: Str = embed "../test/cases/house_manual.json"
const house_manual_report: Str = embed "../test/cases/house_manual.txt"

test "a joint takes its fastener's house torque" with scenarios {
  expect_report(shelf_with("18"), house_18_report)
}

test "a house torque that's the lowest setting to pass has one tightening round" with scenarios {
  expect_report(shelf_with("12"), house_12_report)
}

test "a house torque serves each joint that uses the fastener, and no other" with scenarios {
  expect_report(house_manual, house_manual_report)
}

// Swaps the shelf bracket's wrench for one with presets in lbf·in.
fn with_preset_kit(source: Str) -> Text {
  source
    .replace("TW-50", "Preset kit")
    .replace(`"nm",`, `"lbf_in",`)
    .replace(
      `"scale": {"from": 5, "to": 50, "step": 1}`,
      `"presets": [100, 125, 137.5, 162.5, 200]`,
    )
}

test "a house torque may be the highest preset that passes" with scenarios {
  expect_report(with_preset_kit(shelf_with("162.5", "lbf_in")), house_preset_report)
}

test "a house torque is marked even if it would have been chosen anyway" with scenarios {
  marked = shelf_bracket_report.replace(": 16 N·m\n", ": 16 N·m (house torque)\n{"-".repeat(15)}")
  expect_report(shelf_with("16"), marked)
}

// The wrench has whole newton metres from 5 to 50, and 12 to 20 pass. 13.276 lbf·ft and
// 159.313 lbf·in are as near to 18 N·m as a file can write.
test "a house torque that's unsafe, or not on the wrench, only adds its reason" with scenarios {
  (low, high) = ("it's too low for this joint", "it's too high for this joint")
  missing = "it passes, but TW-50 has no such setting"
  (value, unit, reason) = each(
    ("11", "nm", low),
    ("21", "nm", high),
    ("17.5", "nm", missing),
    ("16.001", "nm", missing),
    ("16", "lbf_ft", high),
    ("18", "lbf_in", low),
    ("13.276", "lbf_ft", missing),
    ("159.313", "lbf_in", missing),
    ("0.001", "lbf_in", low),
    ("1000000", "lbf_ft", high),
  )

  note = "-\n  The house torque isn't used: {reason}.\n\n"
  expect_report(shelf_with(value, unit), shelf_bracket_report.replace("-\n", note))
}

const house_unused: Str = embed "../test/cases/house_unused.json"
const house_unused_report: Str = embed "../test/cases/house_unused.txt"
const house_in_pounds: Str = embed "../test/cases/house_in_pounds.json"
const house_in_pounds_report: Str = embed "../test/cases/house_in_pounds.txt"

test "an entry says why its house torque isn't used" with scenarios {
  expect_report(house_unused, house_unused_report)
}

test "a house torque is judged in any unit, but not in a withheld entry" with scenarios {
  with_tool(() => {
    expect run_command("", input: house_in_pounds) == CommandResult {
      exit_code: 1,
      stdout: house_in_pounds_report,
      stderr: "torque: 1 of 3 entries withheld\n",
    }
  })
}

// The gearbox cover has the withheld hinge's fastener, and 50 lbf·in is 5.65 N·m.
test "a house torque doesn't give a withheld entry a torque" with scenarios {
  order = "  Tightening order, with TW-25\n"
  note = "  The house torque isn't used: it passes, but TW-25 has no such setting.\n\n"
  house_torque = `"head_mm": 8.9, "house_torque": {"value": 50, "unit": "lbf_in"}`
  with_tool(() => {
    run = run_command("", input: example.replace(`"head_mm": 8.9`, house_torque))
    expect run.exit_code == 1 and run.stdout == printed.replace(order, note + order)
  })
}

test "a house torque in lbf·ft suits a wrench in lbf·in, and is printed in that" with scenarios {
  with_tool(() => {
    [in_feet, in_inches] = [shelf_with("13.5", "lbf_ft"), shelf_with("162", "lbf_in")].map(
      source => {
        run_command("", input: with_preset_kit(source).replace("162.5", "162"))
      }
    ) else panic("there are two")

    expect in_feet.stdout.contains("\nShelf bracket: 162 lbf·in (house torque)\n")
    expect in_feet == in_inches
  })
}

const touching_heads: Str = embed "../test/cases/touching_heads.json"
const touching_heads_report: Str = embed "../test/cases/touching_heads.txt"

test "heads that just touch are accepted away from the origin" with scenarios {
  expect_report(touching_heads, touching_heads_report)
}

test "heads that overlap by 0.001 mm are refused" with scenarios {
  with_tool(() => {
    expect run_command("", input: touching_heads.replace("111.6", "111.599"))
      == refusal(`joint "Shelf bracket": the heads of bolts "Left" and "Right" overlap`)
  })
}

test "a shank that's longer than the plate over a tapped block is refused" with scenarios {
  source = shelf_bracket
    .replace(`"head_mm": 11.6`, `"head_mm": 11.6, "shank_mm": 8`)
    .replace(`"thickness_mm": 10`, `"thickness_mm": 4`)
  with_tool(() => {
    expect run_command("", input: source) == refusal(
      `joint "Shelf bracket": the bolt's shank is longer than the layers above the tapped one, so `
        + "it can't clamp them (a last layer half a diameter thick counts as tapped)"
    )
  })
}

const tapped_block: Str = embed "../test/cases/tapped_block.json"
const tapped_block_report: Str = embed "../test/cases/tapped_block.txt"

test "a tapped layer leaves no thread for tightening, and one under a nut does" with scenarios {
  with_tool(() => {
    expect run_command("", input: tapped_block) == CommandResult {
      exit_code: 1,
      stdout: tapped_block_report,
      stderr: "torque: 1 of 3 entries withheld\n",
    }
  })
}

const belt_and_pull: Str = embed "../test/cases/belt_and_pull.json"
const belt_and_pull_report: Str = embed "../test/cases/belt_and_pull.txt"

test "a joint with two loads says that they act one at a time" with scenarios {
  expect_report(belt_and_pull, belt_and_pull_report)
}

const hub: Str = embed "../test/cases/hub.json"
const hub_report: Str = embed "../test/cases/hub.txt"
const flanges: Str = embed "../test/cases/flanges.json"
const flanges_report: Str = embed "../test/cases/flanges.txt"

test "five bolts in whole millimetres are tightened in a star" with scenarios {
  expect_report(hub, hub_report)
}

test "flanges of 12 and 24 bolts are tightened in crosses" with scenarios {
  expect_report(flanges, flanges_report)
}
