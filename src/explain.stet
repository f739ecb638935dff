// Says in words what sets a joint's limits, and why an entry is withheld or its house torque
// unused. These sentences name no torque, so that a number that doesn't pass can never be copied
// into a manual.
import ./entry { Analysis, Conflict, Corner, Unused }
import ./joint { Joint, UnresistedLoad }
import ./limits { Case, Failure }
import ./window { Extreme }
import ./wrench { Percent, Wrench, least_scatter }

pub fn newtons(force: F64) -> Text { "{force.to_fixed(0).with_commas()} N" }

fn conditions(joint: Joint, case: Case) -> Text {
  "under \"{joint.loads[case.load].name}\" at {case.celsius} °C"
}

fn circumstances(joint: Joint, case: Case) -> Text {
  "at bolt {joint.bolts[case.bolt].name} {conditions(joint, case)}"
}

fn failure_text(joint: Joint, failure: Failure) -> Text {
  match failure {
    :slips(case) => "the joint slips {circumstances(joint, case)}"
    :opens(case) if joint.assumptions.seal_n > 0.0 =>
      "the joint opens its seal {circumstances(joint, case)}"
    :opens(case) => "the joint opens {circumstances(joint, case)}"
    :yields_on_tightening => "a bolt is overstretched while it's being tightened"
    :runs_out_of_thread => "the nut runs out of thread"
    :jams_in_tapped_hole => "the shank jams in the tapped hole"
    :yields_in_service(case) =>
      "bolt {joint.bolts[case.bolt].name} is overstretched {conditions(joint, case)}"
    :crushes(layer, case) => {
      material = joint.stack.layers[layer].material.name
      "layer {layer + 1} ({material}) is crushed {circumstances(joint, case)}"
    }
  }
}

// Returns the position of the corner that needs the most torque.
fn find_weakest(wrench: Wrench, extremes: [Extreme]) -> Size {
  extremes.find_max_by(extreme => extreme.lowest_torque(wrench)) else panic("there are four")
}

// Returns the position of the corner that allows the least torque.
fn find_strongest(wrench: Wrench, extremes: [Extreme]) -> Size {
  extremes.find_min_by(extreme => extreme.highest_torque(wrench)) else panic("there are four")
}

fn limiting_corner(joint: Joint, analysis: Analysis) -> Corner {
  if analysis.has_safe_force() {
    return analysis.corners[find_strongest(joint.wrench, analysis.extremes())]
  }

  analysis.corners.min_by(corner => corner.most.force) else panic("there are four")
}

pub fn lower_limit(joint: Joint, analysis: Analysis) -> Text {
  "At least {newtons(analysis.least.force)}, or {failure_text(joint, analysis.least.failure)}."
}

pub fn upper_limit(joint: Joint, analysis: Analysis) -> Text {
  corner = limiting_corner(joint, analysis)
  failure = failure_text(joint, corner.most.failure)
  if corner.most.force == 0.0 { return "However light the tightening, {failure}." }
  if analysis.corners.all(other => other.most.force == corner.most.force) {
    return "At most {newtons(corner.most.force)}, or {failure}."
  }

  "At most {newtons(corner.most.force)} at a thread friction of {corner.thread}, or {failure}."
}

// Returns the greatest scatter that would leave some torque passing, in tenths of a percent. It
// looks no lower than a real wrench goes.
fn tolerable_scatter(wrench: Wrench, extremes: [Extreme]) -> Int? {
  var better = copy wrench
  for tenths in reverse least_scatter.units / 10..=wrench.scatter_percent.units / 10 {
    better.scatter_percent = Percent.units(tenths * 10)
    passing = window.of(better, extremes)
    if passing.low <= passing.high { return tenths }
  }

  none
}

fn too_scattered(wrench: Wrench, extremes: [Extreme]) -> Text {
  weakest = extremes[find_weakest(wrench, extremes)]
  strongest = extremes[find_strongest(wrench, extremes)]
  overshoot = strongest.strongest_clamp(wrench, weakest.lowest_torque(wrench))
  remedy = match tolerable_scatter(wrench, extremes) {
    some(tenths) =>
      "A narrower range of friction could help, or a wrench good to ±{F64(tenths) / 10.0}%."
    none => "No wrench is exact enough for that. Narrow the range of friction, or change the joint."
  }

  "Friction and the wrench scatter the clamping force too widely. Tightening hard enough to be "
    + "sure of {newtons(F64(weakest.least))} at the highest friction may give "
    + "{newtons(overshoot)} where only {newtons(F64(strongest.most))} is safe. {remedy}"
}

fn no_setting(wrench: Wrench, extremes: [Extreme]) -> Text {
  passing = window.of(wrench, extremes)
  var text = "Some torques pass, but {wrench.name} has none of them."
  if wrench.at_or_below(passing.low) is some(setting) {
    force = extremes[find_weakest(wrench, extremes)].weakest_clamp(wrench, setting)
    rise = (F64(passing.low) / F64(setting) - 1.0) * 100.0
    text += " Its nearest lower setting may give only {newtons(force)}, and would have to be "
      + "{percent_up(rise)} higher."
  }

  if wrench.at_or_above(passing.high) is some(setting) {
    force = extremes[find_strongest(wrench, extremes)].strongest_clamp(wrench, setting)
    drop = (1.0 - F64(passing.high) / F64(setting)) * 100.0
    text += " Its nearest higher setting may give {newtons(force)}, and would have to be "
      + "{percent_up(drop)} lower."
  }

  text + " Use another wrench."
}

fn percent_up(percent: F64) -> Text { "{((percent * 10.0).ceil() / 10.0).to_fixed(1)}%" }

pub fn conflict(joint: Joint, analysis: Analysis, kind: Conflict) -> Text {
  match kind {
    :no_safe_force =>
      "No clamping force is safe, because the least that the joint needs is more than the most "
        + "that it can take. No wrench can mend that: the joint or its loads have to change."
    :too_scattered => too_scattered(joint.wrench, analysis.extremes())
    :no_setting => no_setting(joint.wrench, analysis.extremes())
  }
}

pub fn unused_house_torque(wrench: Wrench, reason: Unused) -> Text {
  ending: Text = match reason {
    :too_low => "it's too low for this joint"
    :too_high => "it's too high for this joint"
    :not_a_setting => "it passes, but {wrench.name} has no such setting"
  }

  "The house torque isn't used: {ending}."
}

pub fn unresisted(load: UnresistedLoad) -> Text {
  how = match load.how {
    :tips_about_row => "tips the joint about the line that all of its bolts are on"
    :tips_about_bolt => "tips the joint about its only bolt"
    :spins_about_bolt => "spins the joint about its only bolt"
  }

  remedy = if load.how is :spins_about_bolt { "Add" } else { "Give the joint's face_mm, add" }
  "\"{load.load}\" {how}. No bolt has leverage against that, so the load can't be shared among "
    + "them. {remedy} a bolt, or bring the load into line."
}
