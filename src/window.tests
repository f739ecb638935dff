import ./wrench { Mark, Percent, Scale, Unit }

fn with_presets(presets: List<Mark>, scatter_percent: Percent = 0) -> Wrench {
  Wrench { name: "W", unit: :nm, scatter_percent, presets }
}

// Only an extreme's gain and its greatest force affect the window.
fn extreme_of(gain: Gain, most: Force) -> Extreme {
  Extreme { thread: 0.1, head: 0.1, gain, most: Limit.at_most(F64(most), :yields_on_tightening) }
}

// With no scatter, 20 to 40 N·m pass.
const least = 10_000

const extremes: List<Extreme> = [
  extreme_of(gain: 500_000, most: 28_000),
  extreme_of(gain: 749_999, most: 30_000),
]

test "high friction sets the low end, and low friction the high end" {
  expect of(with_presets([1]), least, extremes) == Window { low: 20_000, high: 40_000 }
}

test "scatter narrows the window from both ends, and they're rounded inward" {
  expect of(with_presets([1], 10), least, extremes) == Window { low: 22_223, high: 36_363 }
}

test "a setting on either limit passes, and one just outside doesn't" {
  expect choose(with_presets([19.999, 20]), least, extremes)?.chosen == 20_000
  expect choose(with_presets([40, 40.001]), least, extremes)?.chosen == 40_000
  expect choose(with_presets([19.999, 40.001]), least, extremes) is none
}

test "the setting nearest the middle is chosen, and the higher one in a tie" {
  expect choose(with_presets([39, 28, 33, 21]), least, extremes)
    == Choice { lowest: 21_000, chosen: 28_000, highest: 39_000 }
  expect choose(with_presets([28, 32]), least, extremes)?.chosen == 32_000
}

test "a wrench that covers one end of the window gives its setting nearest the middle" {
  small = Wrench { ..with_presets([1]), scale: Scale { from: 5, to: 25, step: 0.5 } }
  expect choose(small, least, extremes)
    == Choice { lowest: 20_000, chosen: 25_000, highest: 25_000 }
}

test "nothing is chosen if the extremes leave no window" {
  fine = Wrench { ..with_presets([1], 35), scale: Scale { from: 1, to: 100, step: 0.001 } }
  expect choose(fine, least, extremes) is none
}

test "a preferred setting is chosen if it passes, even on a limit, and the range stays" {
  preferred = each(20_000, 28_000, 33_000, 40_000)
  expect choose(with_presets([19.999, 20, 28, 33, 40, 40.001]), least, extremes, preferred)
    == Choice { lowest: 20_000, chosen: preferred, highest: 40_000 }
}

test "a preferred torque counts for nothing if it doesn't pass, or the wrench lacks it" {
  preferred = each(1, 19_999, 20_001, 30_000, 39_999, 40_001, 1_000_000_000)
  expect choose(with_presets([19.999, 20, 28, 33, 40, 40.001]), least, extremes, preferred)
    == Choice { lowest: 20_000, chosen: 28_000, highest: 40_000 }
  expect choose(with_presets([19.999, 40.001]), least, extremes, preferred) is none
}

// With 10% of scatter, 22.2222 to 36.3636 N·m pass. Both figures in pounds that pass are outside
// the rounded window.
test "a house torque is judged exactly, whatever its unit" {
  (scatter, unit, too_low, lowest, highest, too_high): (Percent, Unit, Mark, Mark, Mark, Mark) =
    each((0, :nm, 19.999, 20, 40, 40.001), (10, :lbf_in, 196.683, 196.684, 321.845, 321.846))

  wrench = with_presets([1], scatter)
  for value in [too_low, lowest, highest, too_high] {
    house = HouseTorque { value, unit }
    expect extremes.any(extreme => extreme.needs_more_than(wrench, least, house))
      == (value == too_low)
    expect extremes.any(extreme => extreme.needs_less_than(wrench, house)) == (value == too_high)
  }
}

test "the largest house torque is judged at the largest gain and force" {
  house = HouseTorque { value: 1_000_000, unit: :lbf_ft }
  wrench = Wrench { ..with_presets([1], each(0, 50)), unit: :lbf_ft }
  extreme = extreme_of(gain: 1_000_000_000, most: largest_force)
  expect extreme.needs_more_than(wrench, largest_force, house) == (wrench.scatter_percent > 0)
  expect extreme.needs_less_than(wrench, house)
}
