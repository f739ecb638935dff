// Decides which of a wrench's settings pass. The arithmetic here is exact, so that rounding can't
// let a setting through.
import ./house { HouseTorque }
import ./joint { Coefficient }
import ./limits { Limit }
import ./wrench { Torque, Wrench, exact_size }

pub const largest_force = 1_000_000_000_000

// A clamping force, in newtons for one bolt.
pub type Force = Int where 0 <= it <= largest_force

// The clamping force that one unit of torque makes, in millinewtons. It's rounded down, so the true
// figure is below `gain + 1`.
pub type Gain = Int where 10 <= it <= 1_000_000_000

// What a joint does at one extreme of friction. The least safe force isn't here, since it's the
// same at all of them.
pub data Extreme { thread: Coefficient, head: Coefficient, gain: Gain, most: Limit }

// The torques that pass. There are none if `low` is above `high`.
pub data Window { low: Torque, high: Torque }

// The lowest and highest settings that pass, and the one for the manual.
pub data Choice { lowest: Torque, chosen: Torque, highest: Torque }

// All of a setting, in the hundredths of a percent that scatter is counted in.
const whole = 10_000

// A torque, times a part of `whole`, times a gain, has this many units in a newton.
const newton = 1000 * whole * 1000

// The torque clamps enough when the wrench falls short, and not too much when it overshoots.
pub spec fn clamps_between(wrench: Wrench, torque: Int, gain: Int, least: Int, most: Int) -> Bool {
  torque * (whole - wrench.scatter_percent.units) * gain >= least * newton
    and torque * (whole + wrench.scatter_percent.units) * (gain + 1) <= most * newton
}

// A setting passes if it clamps safely at every extreme of friction.
pub spec fn passes(wrench: Wrench, least: Int, extremes: [Extreme], torque: Int) -> Bool {
  every extreme in extremes {
    clamps_between(wrench, torque, extreme.gain, least, extreme.most.newtons())
  }
}

pub spec fn is_printable(wrench: Wrench, least: Int, extremes: [Extreme], torque: Int) -> Bool {
  wrench.has(torque) and passes(wrench, least, extremes, torque)
}

fn Extreme.most_newtons(self) -> Force {
  claim result == @most.newtons()

  @most.force.to_int(0, largest_force) else panic("a bolt's strength bounds it")
}

fn Extreme.weak_gain(self, wrench: Wrench) -> Int { (whole - wrench.scatter_percent.units) * @gain }

fn Extreme.strong_gain(self, wrench: Wrench) -> Int {
  (whole + wrench.scatter_percent.units) * (@gain + 1)
}

pub fn Extreme.lowest_torque(self, wrench: Wrench, least: Force) -> Torque {
  claim every torque: Int {
    (torque >= result) == (torque * @weak_gain(wrench) >= least * newton)
  }

  gain = i128(@weak_gain(wrench))
  Int((i128(least) * newton + gain - 1) / gain)
}

pub fn Extreme.highest_torque(self, wrench: Wrench) -> Torque {
  claim every torque: Int {
    (torque <= result) == (torque * @strong_gain(wrench) <= @most.newtons() * newton)
  }

  Int(i128(@most_newtons()) * newton / i128(@strong_gain(wrench)))
}

// These are the two halves of `clamps_between`, for a wrench that could be set to a torque in any
// unit. Both sides are multiplied by the size of the wrench's unit, so that nothing is rounded.
pub spec fn clamps_too_little(wrench: Wrench, house: HouseTorque, gain: Int, least: Int) -> Bool {
  house.value.units * exact_size(house.unit) * (whole - wrench.scatter_percent.units) * gain
    < least * newton * exact_size(wrench.unit)
}

pub spec fn clamps_too_much(wrench: Wrench, house: HouseTorque, gain: Int, most: Int) -> Bool {
  house.value.units * exact_size(house.unit) * (whole + wrench.scatter_percent.units) * (gain + 1)
    > most * newton * exact_size(wrench.unit)
}

// A house torque that can be written in the wrench's unit is judged just as a setting would be.
pub proof fn judged_alike(
  wrench: Wrench,
  house: HouseTorque,
  torque: Int,
  least: Force,
  extreme: Extreme,
) {
  require house.is_exactly(torque, wrench.unit)
  claim clamps_between(wrench, torque, extreme.gain, least, extreme.most.newtons())
    == not (clamps_too_little(wrench, house, extreme.gain, least)
      or clamps_too_much(wrench, house, extreme.gain, extreme.most.newtons()))
}

// A window's ends are rounded to the wrench's unit, so they can't judge a torque that's in another.
pub fn Extreme.needs_more_than(self, wrench: Wrench, least: Force, house: HouseTorque) -> Bool {
  claim result == clamps_too_little(wrench, house, @gain, least)

  house.unit.fine_size * house.value.units * @weak_gain(wrench)
    < wrench.unit.fine_size * least * newton
}

pub fn Extreme.needs_less_than(self, wrench: Wrench, house: HouseTorque) -> Bool {
  claim result == clamps_too_much(wrench, house, @gain, @most.newtons())

  // Multiplying by this gain could overflow.
  house.unit.fine_size * house.value.units
    > wrench.unit.fine_size * @most_newtons() * newton / @strong_gain(wrench)
}

// Returns the least clamping force that a setting may give here, in newtons.
pub fn Extreme.weakest_clamp(self, wrench: Wrench, setting: Torque) -> F64 {
  F64(setting) * F64(@weak_gain(wrench)) / F64(newton)
}

// Returns the greatest clamping force that a setting may give here, in newtons.
pub fn Extreme.strongest_clamp(self, wrench: Wrench, setting: Torque) -> F64 {
  F64(setting) * F64(@strong_gain(wrench)) / F64(newton)
}

pub fn of(wrench: Wrench, least: Force, extremes: [Extreme]) -> Window {
  require extremes.size > 0
  claim every torque: Int {
    (result.low <= torque <= result.high) == passes(wrench, least, extremes, torque)
  }

  low = extremes.map(extreme => extreme.lowest_torque(wrench, least)).max()
    else panic("it isn't empty")
  high = extremes.map(extreme => extreme.highest_torque(wrench)).min() else panic("it isn't empty")
  Window { low, high }
}

spec fn Window.prefers(self, first: Int, second: Int) -> Bool {
  first_gap = (2 * first - @low - @high).abs()
  second_gap = (2 * second - @low - @high).abs()
  first_gap < second_gap or (first_gap == second_gap and first > second)
}

// Chooses `preferred` if it's a setting that passes. Otherwise chooses the setting nearest the
// middle of the window, which leaves a margin on both sides.
pub fn choose(
  wrench: Wrench,
  least: Force,
  extremes: [Extreme],
  preferred: Torque? = none,
) -> Choice? {
  require extremes.size > 0
  claim if result is some(choice) {
    is_printable(wrench, least, extremes, choice.lowest)
      and is_printable(wrench, least, extremes, choice.chosen)
      and is_printable(wrench, least, extremes, choice.highest)
  }

  // No passing setting is overlooked.
  claim every torque: Int {
    if is_printable(wrench, least, extremes, torque) {
      result is some(choice) and choice.lowest <= torque <= choice.highest
    }
  }

  // The preferred torque is chosen if it can be printed. Otherwise no setting at all is nearer the
  // middle, and of two that are as near, the higher is chosen.
  claim if result is some(choice) {
    if preferred is some(wanted) and is_printable(wrench, least, extremes, wanted) {
      choice.chosen == wanted
    } else {
      every torque: Int {
        if wrench.has(torque) and torque != choice.chosen {
          of(wrench, least, extremes).prefers(choice.chosen, torque)
        }
      }
    }
  }

  Window { low, high } = of(wrench, least, extremes)
  lowest = try wrench.at_or_above(low)
  highest = try wrench.at_or_below(high)
  if lowest > highest { return none }

  if preferred is some(wanted) and low <= wanted <= high and wrench.at_or_below(wanted) == wanted {
    return Choice { lowest, chosen: wanted, highest }
  }

  below = wrench.at_or_below((low + high) / 2) else lowest
  above = wrench.at_or_above((low + high + 1) / 2) else highest
  nearest = if below + above > low + high { below } else { above }
  Choice { lowest, chosen: nearest, highest }
}

// A real joint's friction is somewhere between the extremes, and a real wrench's error is somewhere
// within its scatter. The force that they give is at least the least safe force, and at most the
// slippery extreme's most. That it's within its own friction's greatest force is only tested.
pub proof fn holds_between_extremes(
  wrench: Wrench,
  least: Force,
  sticky: Extreme,
  slippery: Extreme,
  setting: Torque,
  gain: Gain,
  error: Int,
) {
  require passes(wrench, least, [sticky, slippery], setting)
  require sticky.gain <= gain <= slippery.gain + 1
  require -wrench.scatter_percent.units <= error <= wrench.scatter_percent.units
  claim least * newton <= setting * (whole + error) * gain <= slippery.most.newtons() * newton
}
