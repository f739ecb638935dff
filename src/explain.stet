// Says in words what sets a joint's limits, and why an entry is withheld or its house torque
// unused. These sentences name no torque, so that a number that doesn't pass can never be copied
// into a manual.
import ./entry { Analysis, Conflict, Unused }
import ./joint { Joint, UnresistedLoad }
import ./limits { Case, Failure }
import ./window { Extreme, Force }
import ./wrench { Percent, Wrench, least_scatter }

pub fn newtons(force: F64) -> Text { "{force.to_fixed(0).with_commas()} N" }

fn conditions(joint: Joint, case: Case) -> Text {
  "under \"{joint.loads[case.load].name}\" at {case.celsius} °C"
}

fn circumstances(joint: Joint, case: Case) -> Text {
  "at bolt {joint.bolts[case.bolt].name} {conditions(joint, case)}"
}

fn failure_text(joint: Joint, failure: Failure) -> Text {
  match failure {
    :slips(case) => "the joint slips {circumstances(joint, case)}"
    :opens(case) if joint.assumptions.seal_n > 0.0 =>
      "the joint opens its seal {circumstances(joint, case)}"
    :opens(case) => "the joint opens {circumstances(joint, case)}"
    :yields_on_tightening => "a bolt is overstretched while it's being tightened"
    :runs_out_of_thread => "the nut runs out of thread"
    :jams_in_tapped_hole => "the shank jams in the tapped hole"
    :yields_in_service(case) =>
      "bolt {joint.bolts[case.bolt].name} is overstretched {conditions(joint, case)}"
    :crushes(layer, case) => {
      material = joint.stack.layers[layer].material.name
      "layer {layer + 1} ({material}) is crushed {circumstances(joint, case)}"
    }
  }
}

// Returns the extreme that needs the most torque.
fn weakest(wrench: Wrench, least: Force, extremes: [Extreme]) -> Extreme {
  extremes.max_by(extreme => extreme.lowest_torque(wrench, least)) else panic("there are four")
}

// Returns the extreme that allows the least torque.
fn strongest(wrench: Wrench, extremes: [Extreme]) -> Extreme {
  extremes.min_by(extreme => extreme.highest_torque(wrench)) else panic("there are four")
}

fn limiting_extreme(joint: Joint, analysis: Analysis) -> Extreme {
  if analysis.has_safe_force() { return strongest(joint.wrench, analysis.extremes) }
  analysis.extremes.min_by(extreme => extreme.most.force) else panic("there are four")
}

pub fn lower_limit(joint: Joint, analysis: Analysis) -> Text {
  "At least {newtons(analysis.least.force)}, or {failure_text(joint, analysis.least.failure)}."
}

pub fn upper_limit(joint: Joint, analysis: Analysis) -> Text {
  extreme = limiting_extreme(joint, analysis)
  failure = failure_text(joint, extreme.most.failure)
  if extreme.most.force == 0.0 { return "However light the tightening, {failure}." }

  most = newtons(extreme.most.force)
  if analysis.extremes.all(other => other.most.force == extreme.most.force) {
    return "At most {most}, or {failure}."
  }

  "At most {most} at a thread friction of {extreme.thread}, or {failure}."
}

// Returns the greatest scatter that would leave some torque passing, in tenths of a percent. It
// looks no lower than a real wrench goes.
fn tolerable_scatter(wrench: Wrench, least: Force, extremes: [Extreme]) -> Int? {
  var better = copy wrench
  for tenths in reverse least_scatter.units / 10..=wrench.scatter_percent.units / 10 {
    better.scatter_percent = Percent.units(tenths * 10)
    passing = window.of(better, least, extremes)
    if passing.low <= passing.high { return tenths }
  }

  none
}

fn too_scattered(wrench: Wrench, least: Force, extremes: [Extreme]) -> Text {
  needed = weakest(wrench, least, extremes).lowest_torque(wrench, least)
  limiting = strongest(wrench, extremes)
  overshoot = limiting.strongest_clamp(wrench, needed)
  remedy = match tolerable_scatter(wrench, least, extremes) {
    some(tenths) =>
      "A narrower range of friction could help, or a wrench good to ±{F64(tenths) / 10.0}%."
    none => "No wrench is exact enough for that. Narrow the range of friction, or change the joint."
  }

  "Friction and the wrench scatter the clamping force too widely. Tightening hard enough to be "
    + "sure of {newtons(F64(least))} at the highest friction may give "
    + "{newtons(overshoot)} where only {newtons(limiting.most.force)} is safe. {remedy}"
}

fn no_setting(wrench: Wrench, least: Force, extremes: [Extreme]) -> Text {
  passing = window.of(wrench, least, extremes)
  var text = "Some torques pass, but {wrench.name} has none of them."
  if wrench.at_or_below(passing.low) is some(setting) {
    force = weakest(wrench, least, extremes).weakest_clamp(wrench, setting)
    rise = (F64(passing.low) / F64(setting) - 1.0) * 100.0
    text += " Its nearest lower setting may give only {newtons(force)}, and would have to be "
      + "{percent_up(rise)} higher."
  }

  if wrench.at_or_above(passing.high) is some(setting) {
    force = strongest(wrench, extremes).strongest_clamp(wrench, setting)
    drop = (1.0 - F64(passing.high) / F64(setting)) * 100.0
    text += " Its nearest higher setting may give {newtons(force)}, and would have to be "
      + "{percent_up(drop)} lower."
  }

  text + " Use another wrench."
}

fn percent_up(percent: F64) -> Text { "{((percent * 10.0).ceil() / 10.0).to_fixed(1)}%" }

pub fn conflict(joint: Joint, analysis: Analysis, kind: Conflict) -> Text {
  match kind {
    :no_safe_force =>
      "No clamping force is safe, because the least that the joint needs is more than the most "
        + "that it can take. No wrench can mend that: the joint or its loads have to change."
    :too_scattered(least) => too_scattered(joint.wrench, least, analysis.extremes)
    :no_setting(least) => no_setting(joint.wrench, least, analysis.extremes)
  }
}

pub fn unused_house_torque(wrench: Wrench, reason: Unused) -> Text {
  ending: Text = match reason {
    :too_low => "it's too low for this joint"
    :too_high => "it's too high for this joint"
    :not_a_setting => "it passes, but {wrench.name} has no such setting"
  }

  "The house torque isn't used: {ending}."
}

pub fn unresisted(load: UnresistedLoad) -> Text {
  how = match load.how {
    :tips_about_row => "tips the joint about the line that all of its bolts are on"
    :tips_about_bolt => "tips the joint about its only bolt"
    :spins_about_bolt => "spins the joint about its only bolt"
  }

  remedy = if load.how is :spins_about_bolt { "Add" } else { "Give the joint's face_mm, add" }
  "\"{load.load}\" {how}. No bolt has leverage against that, so the load can't be shared among "
    + "them. {remedy} a bolt, or bring the load into line."
}
