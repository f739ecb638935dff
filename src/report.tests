// These tests read the printed report as a writer would, and judge it by the model.
import ./input
import ./joint { Load }
import ./model { HouseTorque, Rig, Sketch }
import ./samples { bracket, central, plate }
import ./sketch_file
import ./sketches

// Returns the complaint if the file is refused.
fn report_for(sketch: Sketch) -> Text {
  joints = input.read(sketch_file.text(sketch)) catch e { return e.message }
  text(joints.map(joint => Item(joint)))
}

fn after(report: Str, words: Str) -> Str {
  report.cut_text(words).1 else panic("the report doesn't say {words}")
}

// Returns the rows of the table under a heading, without the names of its columns.
fn rows_under(report: Str, heading: Str) -> List<Text> {
  after(report, heading).cut_text("\n\n").0.lines()[2..].map(row => "{row}")
}

fn unwrapped(text: Str) -> Text { text.words().list().join(" ") }

fn numbers_in(text: Str) -> List<F64> {
  text.words().filter_map(word => word.replace(",", "").trim_suffix(".").to_float())
}

// Returns every number that's followed by a unit of torque, which has to be `symbol`.
fn torques_in(report: Str, symbol: Str) -> List<F64> {
  words = report.words().list()
  var torques = List<F64>()
  for index, word in words {
    if word.starts_with("N·m") or word.starts_with("lbf·") {
      expect word.trim_chars(":") == symbol
      torques.push(words[index - 1].to_float() else panic("a unit follows a number"))
    }
  }

  torques
}

// The program rounds its limits to whole newtons on the safe side, so it may refuse a setting with
// less margin than this. The model's own error is the smaller allowance on the other side.
const rounding = 3.0
const model_error = 0.5

// These are relative. A gain is rounded to a millinewton, and is at least 23,000 of them here. A
// torque at the end of the window also has its limit's rounding.
const gain_error = 5e-5
const torque_error = 1e-3

fn check_torques(report: Str, rig: Rig) {
  torques = torques_in(report, rig.sketch.wrench.unit.symbol)
  settings = rig.sketch.wrench.settings()
  for torque in torques {
    expect settings.has(torque) and rig.margin(torque) > -model_error
  }

  for setting in settings {
    if rig.margin(setting) > rounding {
      expect torques.any(torque => torque <= setting) and torques.any(torque => torque >= setting)
    }
  }
}

// The table, the heading and the rounds have to agree. They give the house torque if it's a setting
// that passes, and otherwise the setting that's nearest the middle.
fn check_choice(report: Str, rig: Rig) {
  symbol = rig.sketch.wrench.unit.symbol
  in_table = torques_in(report.lines()[3], symbol)
  chosen = in_table[0]
  (lowest, highest) = if in_table is [_, low, high] { (low, high) } else { (chosen, chosen) }
  expect report.lines()[3].ends_with("no other") == (lowest == highest)
  expect lowest <= chosen <= highest
  expect torques_in(report, symbol).all(torque => in_table.has(torque))

  house = rig.sketch.house_setting()
  if house is some(setting) and rig.margin(setting) > rounding { expect chosen == setting }
  title = "J: {chosen} {symbol}{if house == chosen { " (house torque)" } else { "" }}"
  expect report.contains("\n{title}\n{"-".repeat(title.char_count())}\n")
  expect report.count("house") == if rig.sketch.house is none { 0 } else { 1 }
  if rig.sketch.house is some(house_torque) and house != chosen {
    check_unused(after(report, "\n{title}\n").lines()[1], rig, house_torque, chosen)
  }

  expect report.contains("from {chosen} {symbol} ±")

  first = if lowest < chosen { "tighten to {lowest} {symbol}: " } else { "" }
  actions = report.lines().filter(line => line.contains("Round ")).map(line => after(line, ", "))
  expect actions.join(" ")
    == "run down until snug: {first}tighten to {chosen} {symbol}: check at {chosen} {symbol}:"

  if house != chosen { check_nearest_middle(rig, chosen) }
  check_forces(report, rig, chosen)
}

const unused = "  The house torque isn't used: "

// The reason has to be true of the chart's own figure. Within rounding of a limit, the model can't
// tell whether that passes, but it still knows which limit it is.
fn check_unused(line: Str, rig: Rig, house: HouseTorque, chosen: F64) {
  torque = house.value * house.unit.newton_mm / rig.sketch.wrench.unit.newton_mm
  if line == "{unused}it passes, but W has no such setting." {
    expect rig.margin(torque) > -model_error and rig.sketch.house_setting() is none
  } else {
    expect line == "{unused}it's too {if torque < chosen { "low" } else { "high" }} for this joint."
    expect rig.margin(torque) <= rounding
  }
}

fn check_nearest_middle(rig: Rig, chosen: F64) {
  (low, high) = rig.window()
  middle = (low + high) / 2.0
  for setting in rig.sketch.wrench.settings() {
    expect (chosen - middle).abs() <= (setting - middle).abs() + middle * torque_error
  }
}

fn check_forces(report: Str, rig: Rig, chosen: F64) {
  sketch = rig.sketch
  expect report.contains("±{sketch.wrench.scatter_percent}%")
  rows = rows_under(report, "Clamping force from")
  expect rows.size == 4
  for index, row in rows {
    (thread, head) = (sketch.thread[index / 2], sketch.head[index % 2])
    [printed_thread, printed_head, weakest, strongest, safe] =
      numbers_in(row) else panic("a row has five numbers")
    expect printed_thread == thread and printed_head == head
    expect weakest.is_near(sketch.clamp(chosen, thread, head, -1.0), 0.5 + weakest * gain_error)
    expect strongest.is_near(sketch.clamp(chosen, thread, head, 1.0), 0.5 + strongest * gain_error)
    expect -model_error < rig.most(thread) - safe < 1.0 + model_error
  }
}

// The failure that a sentence names has to be one that the model sees at `force`.
fn check_failure(sentence: Str, rig: Rig, force: F64, thread: F64) {
  celsius = if sentence.ends_with("°C") {
    sentence.trim_suffix(" °C").words().last()?.to_int() else panic("the model's degrees are whole")
  } else {
    rig.built.celsius
  }

  expect rig.failures(force, thread, celsius).any(failure => sentence.ends_with(failure))
}

fn check_limits(report: Str, rig: Rig) {
  limits = unwrapped(after(report, "Safe clamping force for each bolt").cut_text("\n\n").0)
  [lower, upper] = limits.trim_suffix(".").split_text(". ") else panic("there are two limits")
  least = numbers_in(lower)[0]
  expect -model_error < least - rig.least() < 1.0 + model_error
  check_failure(lower, rig, least - rounding, 0.0)

  most = if upper.starts_with("However light") { 0.0 } else { numbers_in(upper)[0] }
  thread = if upper.contains("friction") { numbers_in(upper)[1] } else { rig.sketch.thread[0] }
  expect rig.sketch.thread.has(thread)
  expect -model_error < rig.most(thread) - most < 1.0 + model_error
  check_failure(upper, rig, most + rounding, thread)

  // A limit that names no friction has to be safe at any.
  if not upper.contains("friction") {
    for other in rig.sketch.thread { expect most < rig.most(other) + model_error }
  }

  // Of the two frictions, the one that's named is the one that allows less.
  if report.contains("No clamping force") {
    expect most < rig.most(rig.sketch.thread[1]) + model_error
  } else {
    expect rig.most_torque(thread) <= rig.window().1 * (1.0 + torque_error)
  }
}

// The model can't judge a conflict that's within rounding of being another.
fn check_conflict(report: Str, rig: Rig) {
  room = rig.most(rig.sketch.thread[1]) - rig.least()
  (low, high) = rig.window()
  if room.abs() < rounding or low.is_near(high, high * torque_error) { return }

  reason = if room < 0.0 {
    "No clamping force is safe"
  } else if low > high {
    "Friction and the wrench scatter"
  } else {
    "Some torques pass, but W has none"
  }

  expect after(report, "J: withheld\n").lines()[1].trim().starts_with(reason)
}

fn check_rounds(report: Str, sketch: Sketch) {
  lines = report.lines()
  names = List.filled_by(sketch.bolts.size, index => "B{index}")
  for index, line in lines {
    if line.contains("Round ") {
      expect lines[index + 1].trim().split_text(", ").map(name => "{name}").sorted() == names
    }
  }
}

fn check_shares(report: Str, rig: Rig) {
  rows = rows_under(report, "Each bolt's greatest share")
  expect rows.size == rig.sketch.bolts.size
  for bolt, row in rows {
    shares = rig.shares.filter(share => share.bolt == bolt)
    tension = shares.map(share => max(share.tension, 0.0)).max() else panic("there's a load")
    shear = shares.map(share => share.shear).max() else panic("there's a load")
    expect row.trim().starts_with("B{bolt} ")
    expect numbers_in(row) is [printed_tension, printed_shear]
      and printed_tension.is_near(tension, 0.501)
      and printed_shear.is_near(shear, 0.501)
  }
}

fn check_heels(report: Str, rig: Rig) {
  heeled = rig.shares.filter(share => share.bolt == 0 and share.heel is not none)
  expect report.contains("heel") == not heeled.is_empty()
  if heeled.is_empty() { return }

  rows = rows_under(after(report, "Each bolt's greatest share"), "Loads that press on a heel")
  expect rows.size == heeled.size
  for index, share in heeled {
    expect rows[index].trim().starts_with("{share.load} ")
    expect share.heel is some(heel)
      and numbers_in(rows[index]) is [lever, push]
      and lever.is_near(heel.lever, 0.0501)
      and push.is_near(heel.push, 0.501)
  }
}

fn check_assumptions(report: Str, sketch: Sketch) {
  expect numbers_in(after(report, "Assumptions")) == [
    sketch.load_factor(),
    sketch.yield_use(),
    sketch.load_introduction(),
    sketch.settling(),
    sketch.seal(),
    sketch.slip_faces(),
    sketch.faces,
  ]
  expect report.contains("(estimated)") == (sketch.assumptions.settling_um is none)

  caveat = if sketch.loads.size >= 2 { " Loads act one at a time." } else { "" }
  expect unwrapped(report).ends_with("with friction {sketch.faces}.{caveat}")
}

fn check_unbalanced(report: Str, sketch: Sketch, load: model.Load) {
  how = match sketch.layout {
    :single if load.moment_nm is some(couple) and couple[2] != 0.0 =>
      "spins the joint about its only bolt"
    :single => "tips the joint about its only bolt"
    :row | :spread => "tips the joint about the line"
  }

  expect report.contains("J: withheld\n") and report.contains("\"{load.name}\" {how}")
  expect unwrapped(report).contains("Give the joint's face_mm") == how.starts_with("tips")
}

// Returns whether the joint got a torque.
fn check_against_model(sketch: Sketch) -> Bool {
  report = report_for(sketch)
  is_refused = not report.starts_with("Torque table")
  expect is_refused == (sketch.shank > sketch.thread_depth())
  if is_refused {
    expect report.contains("shank is longer") and report.contains("tapped") == sketch.is_tapped()
    return false
  }

  is_given = not torques_in(report, sketch.wrench.unit.symbol).is_empty()
  expect report.contains("withheld") == not is_given
  expect report.contains("Round ") == is_given
  if sketch.unbalanced() is some(load) {
    check_unbalanced(report, sketch, load)
    return is_given
  }

  rig = sketch.rig()
  check_torques(report, rig)
  if is_given { check_choice(report, rig) } else { check_conflict(report, rig) }
  check_rounds(report, sketch)
  check_limits(report, rig)
  check_shares(report, rig)
  check_heels(report, rig)
  check_assumptions(report, sketch)
  is_given
}

test "the report agrees with the model, and no passing setting is left out" (seed: u32) {
  _ = check_against_model(sketches.plain(seed))
}

test "the report agrees with the model of a joint that has a face" (seed: u32) {
  _ = check_against_model(sketches.with_face(seed))
}

test "giving a face to a joint that has no heel never makes another setting pass" (seed: u32) {
  sketch = sketches.with_face(seed)
  if sketch.shank > sketch.thread_depth() or report_for(sketch).contains("heel") { return }

  [with_face, without] = [sketch, Sketch { ..sketch, face: none }].map(either => {
    joint = input.read(sketch_file.text(either))[0]
    Item(joint).choice()
  }) else panic("there are two")

  if with_face is some(choice) {
    expect without is some(wider)
      and wider.lowest <= choice.lowest
      and choice.highest <= wider.highest
  }
}

test "the model's faces reach a heel that passes, one that's withheld and one that crushes" {
  set_time_limit(120s)
  var heeled = List<(model.Layout, Bool)>(), crushed = 0
  for seed in 0..150 {
    sketch = sketches.with_face(seed)
    is_given = check_against_model(sketch)
    report = unwrapped(report_for(sketch))
    if report.contains("heel") {
      heeled.push((sketch.layout, is_given))
      if report.contains("(soft) is crushed at bolt B0 under \"T") { crushed += 1 }
    }
  }

  for layout in [model.Layout.row, :single] {
    expect heeled.has((layout, true)) and heeled.has((layout, false))
  }

  expect crushed > 0
}

test "no printed torque runs a shank into a tapped layer" (seed: u32) {
  _ = check_against_model(sketches.with_tapped_layer(seed))
}

test "the model's tapped layers refuse a shank, limit a torque and withhold one" {
  set_time_limit(120s)
  var refused = 0, limited = 0, withheld = 0, with_nut = 0
  for seed in 0..150 {
    sketch = sketches.with_tapped_layer(seed)
    is_given = check_against_model(sketch)
    report = unwrapped(report_for(sketch))
    if report.contains("shank is longer") { refused += 1 }
    if report.contains("the shank jams") {
      if is_given { limited += 1 } else { withheld += 1 }
    }

    if is_given and not sketch.is_tapped() { with_nut += 1 }
  }

  expect refused > 0 and limited > 0 and withheld > 0 and with_nut > 0
}

test "the report agrees with the model of a joint that has a house torque" (seed: u32) {
  _ = check_against_model(sketches.with_house_torque(seed))
}

// Returns the settings that pass, the safe forces, and all that follows the clamping forces.
fn beside_the_torque(report: Str, symbol: Str) -> (List<F64>, Text, Text) {
  (
    torques_in(report.lines()[3], symbol)[1..],
    after(report, "Safe clamping force").cut_text("\n\n").0,
    after(report, "Each bolt's greatest share"),
  )
}

test "a house torque changes only the torque, or adds only the reason why it isn't used" (
  seed: u32,
) {
  sketch = sketches.with_house_torque(seed)
  (with_house, without) = (report_for(sketch), report_for(Sketch { ..sketch, house: none }))
  if with_house.contains("(house torque)") {
    symbol = sketch.wrench.unit.symbol
    expect beside_the_torque(with_house, symbol) == beside_the_torque(without, symbol)
  } else if with_house.contains("Round ") {
    expect with_house.cut_text(unused) is (before, some(rest))
      and before + after(rest, "\n\n") == without
  } else {
    expect with_house == without
  }
}

test "the model's house torques are taken, converted, unsafe and missing from the wrench" {
  set_time_limit(120s)
  var taken = List<(model.Unit, model.Unit)>(), reasons = ""
  for seed in 0..300 {
    sketch = sketches.with_house_torque(seed)
    if not check_against_model(sketch) { continue }

    if report_for(sketch).contains("(house torque)") {
      taken.push_unique((sketch.house?.unit else panic("it has one"), sketch.wrench.unit))
    } else {
      kind = if sketch.house_setting() is none { "missing" } else { "setting" }
      reasons += "{kind}: {after(report_for(sketch), unused).lines()[0]}\n"
    }
  }

  for unit in model.Unit.all { expect taken.has((unit, unit)) }
  expect taken.has((:lbf_ft, :lbf_in)) and taken.has((:lbf_in, :lbf_ft))
  expect reasons.contains("missing: it passes")
  for kind in ["missing", "setting"] {
    expect reasons.contains("{kind}: it's too low") and reasons.contains("{kind}: it's too high")
  }
}

test "a pull that crushes two layers however light the tightening names one of them" {
  sketch = sketches.plain(131_113)
  expect report_for(sketch).contains("However light the tightening, layer 2 (soft) is crushed")
  expect not check_against_model(sketch)
}

test "the model's joints reach every kind of wrench and layout, every failure and every conflict" {
  set_time_limit(120s)
  var reports = "", given = List<Sketch>()
  for seed in 0..200 {
    sketch = sketches.plain(seed)
    if check_against_model(sketch) { given.push(sketch) }
    reports += unwrapped(report_for(sketch))
  }

  expect 60 <= given.size <= 140
  for unit in model.Unit.all {
    expect given.any(sketch => sketch.wrench.unit == unit and sketch.wrench.scale is none)
    expect given.any(sketch => sketch.wrench.unit == unit and sketch.wrench.presets is none)
  }

  for layout in model.Layout.all { expect given.any(sketch => sketch.layout == layout) }
  expect given.any(sketch => sketch.loads.any(load => load.force_n is none))
  expect given.any(sketch => sketch.slip_faces() > 1.0)
  phrases = [
    "slips",
    "opens at",
    "its seal",
    "overstretched while",
    "overstretched under",
    "crushed",
    "(soft) is crushed",
    "out of thread",
  ]
  for phrase in phrases { expect reports.contains(phrase) }
  for phrase in ["No clamping force", "too widely", "none of them"] {
    expect reports.contains(phrase)
  }

  for phrase in ["about the line", "tips the joint about its only", "spins"] {
    expect reports.contains(phrase)
  }
}

test "a bolt's greatest tension and its greatest shear may come from different loads" {
  loads = [central(4000.0, 1000.0), central(1000.0, 8000.0), central(2000.0, 2000.0)]
  joint = Joint { ..plate(loads[0]), loads: loads[..] }
  rows = rows_under(text([Item(joint)]), "Each bolt's greatest share")
  expect rows.size == 4 and rows.all(row => numbers_in(row) == [2400.0, 1200.0])
}

test "an entry that's withheld still lists its heels" {
  joint = bracket(Load { name: "Tip", moment_nm: [1000.0, 0.0, 0.0] })
  report = text([Item(joint)])
  expect report.contains("Plate: withheld")
  expect rows_under(report, "Loads that press on a heel") == ["    Tip   10.0 mm  120,000 N"]
}

test "a long order is wrapped between names, and never inside one" {
  expect filled(["a".repeat(70)[..], "Left", "front rear"], "  ")
    == "  {"a".repeat(70)} Left\n  front rear\n"
}
