// These tests read the printed report as a writer would, and judge it by the model.
import ./input
import ./model { Sketch }

fn report_for(sketch: Sketch) -> Text {
  text(input.read(sketch.json()).map(joint => Item { joint, entry: entry.of(joint) }))
}

// Returns every number that's followed by a unit of torque, which has to be `symbol`.
fn torques_in(report: Str, symbol: Str) -> List<F64> {
  words = report.words().list()
  var torques = List<F64>()
  for index, word in words {
    if word.starts_with("N·m") or word.starts_with("lbf·") {
      expect word.trim_chars(":") == symbol
      torques.push(words[index - 1].to_float() else panic("a unit follows a number"))
    }
  }

  torques
}

// The program rounds its limits to whole newtons on the safe side, so it may refuse a setting with
// less margin than this. The model's own error is the smaller allowance on the other side.
const rounding = 3.0
const model_error = 0.5

// Returns whether the joint got a torque.
fn check_against_model(sketch: Sketch) -> Bool {
  report = report_for(sketch)
  torques = torques_in(report, sketch.tool.unit.symbol)
  if sketch.unbalanced() is some(push) {
    how = match sketch.layout {
      :single if push.moment_nm is some(couple) and couple[2] != 0.0 =>
        "spins the joint about its only bolt"
      :single => "tips the joint about its only bolt"
      :row | :spread => "tips the joint about the line"
    }

    expect torques.is_empty() and not report.contains("Round ")
    expect report.contains("J: withheld\n") and report.contains("\"{push.name}\" {how}")
    return false
  }

  settings = sketch.tool.settings()
  margins = sketch.margins()
  for torque in torques {
    expect settings.find(torque) is some(index) and margins[index] > -model_error
  }

  for index, margin in margins {
    setting = settings[index]
    if margin > rounding {
      expect torques.any(torque => torque <= setting) and torques.any(torque => torque >= setting)
    }
  }

  lines = report.lines()
  names = List.filled_by(sketch.bolts.size, index => "B{index}")
  for index, line in lines {
    if line.contains("Round ") {
      expect lines[index + 1].trim().split_text(", ").map(name => "{name}").sorted() == names
    }
  }

  expect report.contains("withheld") == torques.is_empty()
  expect report.contains("Round ") == not torques.is_empty()
  not torques.is_empty()
}

test "every printed torque passes in the model, and no passing setting is left out" (seed: u32) {
  _ = check_against_model(model.sketch(seed))
}

test "the model's joints reach every kind of wrench and layout, every failure and every conflict" {
  set_time_limit(120s)
  var reports = "", given = List<Sketch>()
  for seed in 0..200 {
    sketch = model.sketch(seed)
    if check_against_model(sketch) { given.push(sketch) }
    reports += report_for(sketch).words().list().join(" ")
  }

  expect 60 <= given.size <= 140
  for unit in model.Measure.all {
    expect given.any(sketch => sketch.tool.unit == unit and sketch.tool.scale is none)
    expect given.any(sketch => sketch.tool.unit == unit and sketch.tool.presets is none)
  }

  for layout in model.Layout.all { expect given.any(sketch => sketch.layout == layout) }
  expect given.any(sketch => sketch.pushes.any(push => push.force_n is none))
  expect given.any(sketch => sketch.slip_faces() > 1.0)
  phrases = [
    "slips",
    "opens at",
    "its seal",
    "overstretched while",
    "overstretched under",
    "crushed",
  ]
  for phrase in phrases { expect reports.contains(phrase) }
  for phrase in ["No clamping force", "too widely", "none of them"] {
    expect reports.contains(phrase)
  }

  for phrase in ["about the line", "tips the joint about its only", "spins"] {
    expect reports.contains(phrase)
  }
}

test "a long order is wrapped between names, and never inside one" {
  expect filled(["a".repeat(70)[..], "Left", "front rear"], "  ")
    == "  {"a".repeat(70)} Left\n  front rear\n"
}
