import json
import ./joint { Load }
import ./samples { aluminium, central, plate }
import ./wrench { Mark }

fn limits_of(joint: Joint) -> List<Text> {
  :analysed(analysis, _) = entry.of(joint) else panic("the load is resisted")
  [lower_limit(joint, analysis), upper_limit(joint, analysis)]
}

fn conflict_of(joint: Joint) -> Text {
  match entry.of(joint) {
    :analysed(analysis, :withheld(kind)) => conflict(joint, analysis, kind)
    :analysed(_, :given(_, _, _)) => "given"
    :unresisted(load) => unresisted(load)
  }
}

fn with_presets(presets: List<Mark>) -> Joint {
  joint = plate(central(6000.0, 0.0))
  Joint { ..joint, wrench: Wrench { ..joint.wrench, scale: none, presets } }
}

test "each limit names its failure" {
  expect limits_of(plate(central(6000.0, 0.0))) == [
    `At least 12,272 N, or the joint slips at bolt A under "Service" at 20 °C.`,
    `At most 29,604 N at a thread friction of 0.12, or a bolt is overstretched while it's being tightened.`,
  ]
  expect limits_of(plate(central(0.0, 1e7))) == [
    `At least 2,797,544 N, or the joint opens at bolt A under "Service" at 20 °C.`,
    `However light the tightening, bolt A is overstretched under "Service" at 20 °C.`,
  ]
  var joint = plate(central(0.0, 1000.0))
  joint.stack.layers[1] = aluminium(15.0)
  joint.assumptions.seal_n = 100.0
  expect limits_of(joint) == [
    `At least 3,254 N, or the joint opens its seal at bolt A under "Service" at 20 °C.`,
    `At most 26,021 N, or layer 2 (uniform) is crushed at bolt A under "Service" at 20 °C.`,
  ]
}

test "a limit that's only safe at the lowest friction says so" {
  var joint = plate(central(0.0, 0.0))
  joint.stack.layers[1] = aluminium(15.0)
  joint.friction.thread.max = 0.3
  expect limits_of(joint)[1]
    == "At most 26,057 N at a thread friction of 0.12, or layer 2 (uniform) is crushed at bolt A "
      + `under "Service" at 20 °C.`
}

test "too much scatter says whether a better wrench would help" {
  expect conflict_of(plate(central(12_600.0, 0.0)))
    == "Friction and the wrench scatter the clamping force too widely. Tightening hard enough "
      + "to be sure of 22,172 N at the highest friction may give 30,856 N where only 29,604 N is "
      + "safe. A narrower range of friction could help, or a wrench good to ±1.9%."
  expect conflict_of(plate(central(14_000.0, 0.0)))
    == "Friction and the wrench scatter the clamping force too widely. Tightening hard enough "
      + "to be sure of 24,272 N at the highest friction may give 33,778 N where only 29,604 N is "
      + "safe. No wrench is exact enough for that. Narrow the range of friction, or change the joint."
}

test "a wrench that misses the range says by how much" {
  expect conflict_of(with_presets([10, 25, 50, 90]))
    == "Some torques pass, but W has none of them. Its nearest lower setting may give only "
      + "11,448 N, and would have to be 7.3% higher. Its nearest higher setting may give "
      + "31,862 N, and would have to be 7.1% lower. Use another wrench."
  expect conflict_of(with_presets([10]))
    == "Some torques pass, but W has none of them. Its nearest lower setting may give only "
      + "4,579 N, and would have to be 168.1% higher. Use another wrench."
}

test "a joint that no torque could save says so" {
  expect conflict_of(plate(central(20_000.0, 0.0))).starts_with("No clamping force is safe")

  var joint = plate(Load { name: "Tip", moment_nm: [60.0, 0.0, 0.0] })
  joint.bolts.truncate(2)
  expect conflict_of(joint).starts_with(`"Tip" tips the joint about the line`)
}

// From a joint that a ±4% wrench only just misses, to one that a perfect wrench would miss too.
type Shear = Int where 12_200 <= it <= 13_400

// Each wrench is read as the file's would be, so one that the file can't list fails the test.
fn is_too_scattered(joint: Joint, scatter: Str) -> Bool {
  wrench = json.decode<Wrench>(
    `{"name": "W", "unit": "nm", "presets": [1], "scatter_percent": ` + scatter + "}"
  )
  entry.of(Joint { ..joint, wrench }) is :analysed(_, :withheld(:too_scattered(_)))
}

test "a better wrench is suggested just when one of ±0.5% would do, and it's no better than that" (
  shear: Shear,
) {
  joint = plate(central(F64(shear), 0.0))
  words = conflict_of(joint)
  expect words.contains("No wrench is exact enough") == is_too_scattered(joint, "0.5")
  if words.cut_text("a wrench good to ±").1 is some(rest) {
    scatter = rest.trim_suffix("%.")
    expect scatter.to_float() is some(percent) and percent >= 0.5
    expect not is_too_scattered(joint, scatter)
  }
}
