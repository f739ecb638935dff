// Makes a joint's entry for the manual: its torque and tightening rounds, or why it has none.
import ./crosswise
import ./house { HouseTorque }
import ./joint { Coefficient, Demand, Joint, UnresistedLoad }
import ./limits { Limit }
import ./window { Choice, Extreme, Force, Gain }
import ./wrench { Torque, Wrench }

// Friction in the thread and under the head vary separately, so a joint has four extremes.
pub data Analysis { demands: List<Demand>, least: Limit, extremes: List<Extreme> }
  where extremes.size == 4

pub type Step = snug | tighten(Torque) | check(Torque)

// `bolts` are positions in the joint's list.
pub data Round { step: Step, bolts: List<Size> }

// `least` is the least safe force. Where no force is safe, it may be too large to be a Force.
pub type Conflict =
  | no_safe_force                // the least safe force is above the greatest
  | too_scattered(least: Force)  // friction and the wrench spread the force beyond its safe range
  | no_setting(least: Force)     // some torques pass, but the wrench has none of them

// Why a joint is given a torque other than its house torque.
pub type Unused = too_low | too_high | not_a_setting

// What became of the fastener's house torque. It's `absent` if the fastener has none.
pub type HouseOutcome = absent | taken | unused(Unused)

pub type Verdict = given(Choice, rounds: List<Round>, HouseOutcome) | withheld(Conflict)

pub type Entry = analysed(Analysis, Verdict) | unresisted(UnresistedLoad)

fn gain(joint: Joint, thread: Coefficient, head: Coefficient) -> Gain {
  bolt = joint.stack.bolt
  lever = bolt.thread_lever(thread) + bolt.head_lever(head, joint.stack.hole)
  millinewtons = (joint.wrench.unit.newton_mm() / lever * 1000.0).floor().to_int()
  Gain.of(millinewtons else panic("a lever isn't zero"))
    else panic("a bolt's size bounds its lever")
}

fn analyse(joint: Joint, take demands: List<Demand>) -> Analysis {
  claim result.has_every_extreme(joint) and result.belongs_to(joint)
  claim identical(result.demands, old demands)

  states = limits.states(joint)
  var extremes = List<Extreme>()
  for thread in [joint.friction.thread.min, joint.friction.thread.max] {
    most = limits.most(joint, states, demands, thread)
    for head in [joint.friction.head.min, joint.friction.head.max] {
      extremes.push(Extreme { thread, head, gain: gain(joint, thread, head), most })
    }
  }

  Analysis { least: limits.least(joint, states, demands), demands, extremes }
}

spec fn Analysis.has_extreme(self, thread: F64, head: F64) -> Bool {
  any extreme in @extremes {
    identical(extreme.thread, thread) and identical(extreme.head, head)
  }
}

spec fn Analysis.has_every_extreme(self, joint: Joint) -> Bool {
  @has_extreme(joint.friction.thread.min, joint.friction.head.min)
    and @has_extreme(joint.friction.thread.min, joint.friction.head.max)
    and @has_extreme(joint.friction.thread.max, joint.friction.head.min)
    and @has_extreme(joint.friction.thread.max, joint.friction.head.max)
}

// The limits and gains are this joint's, and each extreme has those of its own friction.
spec fn Analysis.belongs_to(self, joint: Joint) -> Bool {
  states = limits.states(joint)
  @demands.size > 0
    and states.size > 0
    and identical(@least, limits.least(joint, states, @demands))
    and every extreme in @extremes {
      extreme.gain == gain(joint, extreme.thread, extreme.head)
        and identical(extreme.most, limits.most(joint, states, @demands, extreme.thread))
    }
}

// These are stated from the extremes themselves, so that they don't depend on the code below.
spec fn Analysis.passes(self, wrench: Wrench, torque: Int) -> Bool {
  every extreme in @extremes {
    window.clamps_between(wrench, torque, extreme.gain, @least.newtons(), extreme.most.newtons())
  }
}

spec fn Analysis.is_printable(self, wrench: Wrench, torque: Int) -> Bool {
  wrench.has(torque) and @passes(wrench, torque)
}

spec fn Analysis.is_too_low(self, wrench: Wrench, house: HouseTorque) -> Bool {
  any extreme in @extremes {
    window.clamps_too_little(wrench, house, extreme.gain, @least.newtons())
  }
}

spec fn Analysis.is_too_high(self, wrench: Wrench, house: HouseTorque) -> Bool {
  any extreme in @extremes {
    window.clamps_too_much(wrench, house, extreme.gain, extreme.most.newtons())
  }
}

// The reason is right about whether the torque passes, and about which limit it's beyond.
spec fn Analysis.agrees_with(self, reason: Unused, wrench: Wrench, house: HouseTorque) -> Bool {
  match reason {
    :too_low => @is_too_low(wrench, house)
    :too_high => @is_too_high(wrench, house)
    :not_a_setting => not @is_too_low(wrench, house) and not @is_too_high(wrench, house)
  }
}

spec fn Analysis.is_true_outcome(self, outcome: HouseOutcome, joint: Joint, chosen: Int) -> Bool {
  match outcome {
    :absent => joint.stack.bolt.house_torque is none
    :taken => joint.is_house_torque(chosen)
    :unused(reason) => joint.stack.bolt.house_torque is some(house)
      and not joint.is_house_torque(chosen)
      and @agrees_with(reason, joint.wrench, house)
  }
}

spec fn Analysis.is_safe(self, force: F64) -> Bool {
  force > 0.0
    and force >= @least.force
    and every extreme in @extremes { force <= extreme.most.force }
}

pub fn Analysis.has_safe_force(self) -> Bool {
  claim result == any extreme in @extremes { @is_safe(extreme.most.force) }

  @extremes.all(extreme => extreme.most.force > 0.0 and @least.force <= extreme.most.force)
}

// Returns the least safe force, or none if no force is safe.
fn Analysis.safe_least(self) -> Force? {
  claim (result is not none) == @has_safe_force()
  claim if result is some(least) { least == @least.newtons() }

  if not @has_safe_force() { return none }
  @least.force.to_int(0, window.largest_force)
    else panic("a safe force is within a bolt's strength")
}

// Even the first torque is one that passes, so a joint whose last rounds are skipped still holds.
fn rounds(joint: Joint, choice: Choice) -> List<Round> {
  bolts = crosswise.order(joint.pattern().offsets)
  var rounds: List<Round> = [Round { step: :snug, bolts }]
  if choice.lowest < choice.chosen { rounds.push(Round { step: :tighten(choice.lowest), bolts }) }
  rounds.push(Round { step: :tighten(choice.chosen), bolts })
  rounds.push(Round { step: :check(choice.chosen), bolts })
  rounds
}

fn house_outcome(joint: Joint, analysis: Analysis, least: Force, choice: Choice) -> HouseOutcome {
  proved require least == analysis.least.newtons()
  claim analysis.is_true_outcome(result, joint, choice.chosen)

  // A house torque that's neither too low nor too high would pass as a setting.
  claim if result is :unused(:not_a_setting) {
    every torque: Int {
      if joint.is_house_torque(torque) { analysis.passes(joint.wrench, torque) }
    }
  }

  house = joint.stack.bolt.house_torque else return :absent
  if joint.house_torque() == choice.chosen { return :taken }

  extremes = analysis.extremes
  if extremes.any(extreme => extreme.needs_more_than(joint.wrench, least, house)) {
    return :unused(:too_low)
  }

  if extremes.any(extreme => extreme.needs_less_than(joint.wrench, house)) {
    return :unused(:too_high)
  }

  if joint.house_torque() is some(exact) {
    prove every extreme in extremes {
      window.clamps_between(joint.wrench, exact, extreme.gain, least, extreme.most.newtons())
    } by {
      window.judged_alike(joint.wrench, house, exact, least, extreme)
    }
  }

  :unused(:not_a_setting)
}

fn decide(joint: Joint, analysis: Analysis) -> Verdict {
  least = analysis.safe_least() else return :withheld(:no_safe_force)
  extremes = analysis.extremes
  if window.choose(joint.wrench, least, extremes, joint.house_torque()) is some(choice) {
    return :given(choice, rounds(joint, choice), house_outcome(joint, analysis, least, choice))
  }

  passing = window.of(joint.wrench, least, extremes)
  prove if passing.low <= passing.high { analysis.passes(joint.wrench, passing.low) }
  :withheld(if passing.low > passing.high { :too_scattered(least) } else { :no_setting(least) })
}

pub fn of(joint: Joint) -> Entry {
  // Both extremes of friction are tried, in the thread and under the head.
  claim if result is :analysed(analysis, _) { analysis.has_every_extreme(joint) }

  // The analysis is of this joint, under all of its loads.
  claim if result is :analysed(analysis, _) {
    identical(analysis.demands, joint.demands()) and analysis.belongs_to(joint)
  }

  // A joint is always analysed, unless its bolts are in a row.
  claim result is :analysed(_, _) or joint.pattern().is_row()

  // With a face, the only load that can't be resisted is one that spins a single bolt.
  claim if joint.face is not none and result is :unresisted(load) {
    joint.bolts.size == 1 and load.how is :spins_about_bolt
  }

  // Every torque in an entry is a setting of the joint's wrench, and passes at every extreme.
  claim if result is :analysed(analysis, :given(choice, rounds, _)) {
    (every torque in [choice.lowest, choice.chosen, choice.highest] {
      analysis.is_printable(joint.wrench, torque)
    })
      and every round in rounds {
        if round.step is :tighten(torque) | :check(torque) {
          analysis.is_printable(joint.wrench, torque)
        }
      }
  }

  // No setting that passes is left out, so the entry is withheld only if there's none.
  claim if result is :analysed(analysis, verdict) {
    every torque: Int {
      if analysis.is_printable(joint.wrench, torque) {
        verdict is :given(choice, _, _) and choice.lowest <= torque <= choice.highest
      }
    }
  }

  // The house torque is chosen whenever it's a setting that passes.
  claim if result is :analysed(analysis, verdict) {
    every torque: Int {
      if joint.is_house_torque(torque) and analysis.is_printable(joint.wrench, torque) {
        verdict is :given(choice, _, _) and choice.chosen == torque
      }
    }
  }

  // An entry says that it takes its house torque just when it does. One that gives another torque
  // truly says why, and no other has a reason.
  claim if result is :analysed(analysis, :given(choice, _, outcome)) {
    analysis.is_true_outcome(outcome, joint, choice.chosen)
  }

  // The wrench is only blamed if it has no setting that's the house torque.
  claim if result is :analysed(_, :given(_, _, :unused(:not_a_setting))) {
    every torque: Int {
      if joint.is_house_torque(torque) { not joint.wrench.has(torque) }
    }
  }

  // The bolts are tightened to the chosen torque, and no round takes them past it.
  claim if result is :analysed(_, :given(choice, rounds, _)) {
    (any round in rounds { round.step == :tighten(choice.chosen) }) and every round in rounds {
      if round.step is :tighten(torque) | :check(torque) { torque <= choice.chosen }
    }
  }

  // The conflict that's named is the true one.
  claim if result is :analysed(analysis, :withheld(conflict)) {
    has_force = any force: F64 { analysis.is_safe(force) }
    has_torque = any torque: Int { analysis.passes(joint.wrench, torque) }
    match conflict {
      :no_safe_force => not has_force
      :too_scattered(least) => has_force and not has_torque and least == analysis.least.newtons()
      :no_setting(least) => has_force and has_torque and least == analysis.least.newtons()
    }
  }

  // Each round has every bolt exactly once, and the last leaves them at the chosen torque.
  claim if result is :analysed(_, :given(choice, rounds, _)) {
    rounds.last()?.step == :check(choice.chosen) and every round in rounds {
      round.bolts.size == joint.bolts.size
        and every bolt in 0..joint.bolts.size { round.bolts.count_of(bolt) == 1 }
    }
  }

  demands = joint.demands() catch load { return :unresisted(load) }
  analysis = analyse(joint, demands)
  verdict = decide(joint, analysis)
  :analysed(analysis, verdict)
}
