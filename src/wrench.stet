// Torque wrenches, and the settings that they have.
import json { Json }

// A torque in thousandths of a wrench's unit. Torques are whole numbers so that a setting such as
// 2.3 is exactly the mark on the wrench, however many steps up the scale it is.
pub type Torque = Int where 0 <= it <= 1_000_000_000_000_000_000

pub type Mark = Decimal(3) where 0.001 <= it <= 1_000_000

// No wrench is better than ±0.5%, so less than that is a fraction that was meant as a percentage.
pub type Percent = Decimal(2) where 0 <= it <= 50, it == 0 or it >= 0.5

pub const least_scatter: Percent = 0.5

// A unit's fine size is in 10⁻¹⁶ N·m, in which every unit is a whole number.
pub table Unit | symbol: Str | fine_size: i128 {
  nm           | "N·m"       | 10_000_000_000_000_000
  lbf_ft       | "lbf·ft"    | 13_558_179_483_314_004
  lbf_in       | "lbf·in"    | 1_129_848_290_276_167
}

pub fn Unit.newton_mm(self) -> F64 { F64(@fine_size) / 1e13 }

// A unit's exact size, in 10⁻¹⁶ N·m. A pound of force is 4.4482216152605 N, a foot is 0.3048 m and
// an inch is 0.0254 m.
pub spec fn exact_size(unit: Unit) -> Int {
  match unit {
    :nm => 10_000_000_000_000_000
    :lbf_ft => 44_482_216_152_605 * 3048 / 10
    :lbf_in => 44_482_216_152_605 * 254 / 10
  }
}

claim every unit: Unit { unit.fine_size == exact_size(unit) }

// The marks `from`, `from + step` and so on, as far as `to`.
pub data Scale { from: Mark, to: Mark, step: Mark } where from <= to, "starts above where it ends"

pub data Wrench {
  name: Text,
  unit: Unit,
  scatter_percent: Percent,  // how far the torque that it gives may be from its setting, either way
  scale: Scale? = none,
  presets: List<Mark> = [],
} where scale is not none or presets.size > 0, "needs a scale or presets"

pub Wrench is Json { null_is_none = false }

pub spec fn Scale.has(self, torque: Int) -> Bool {
  @from.units <= torque <= @to.units and (torque - @from.units) % @step.units == 0
}

pub spec fn Wrench.has(self, torque: Int) -> Bool {
  (@scale is some(scale) and scale.has(torque)) or any mark in @presets { mark.units == torque }
}

fn Scale.at_or_below(self, limit: Torque) -> Torque? {
  claim if result is some(found) { @has(found) and found <= limit }
  claim every other: Int {
    if @has(other) and other <= limit { result is some(found) and other <= found }
  }

  if limit < @from.units { return none }
  steps = (min(limit, @to.units) - @from.units) / @step.units
  @from.units + steps * @step.units
}

fn Scale.at_or_above(self, limit: Torque) -> Torque? {
  claim if result is some(found) { @has(found) and found >= limit }
  claim every other: Int {
    if @has(other) and other >= limit { result is some(found) and other >= found }
  }

  steps = max(limit - @from.units, 0).ceil_div(@step.units)
  mark = @from.units + steps * @step.units
  if mark <= @to.units { mark } else { none }
}

// Returns the highest setting that isn't above `limit`.
pub fn Wrench.at_or_below(self, limit: Torque) -> Torque? {
  claim if result is some(found) { @has(found) and found <= limit }
  claim every other: Int {
    if @has(other) and other <= limit { result is some(found) and other <= found }
  }

  var best: Torque? = if @scale is some(scale) { scale.at_or_below(limit) } else { none }
  for mark in @presets {
    if mark.units <= limit { best = max(mark.units, best else mark.units) }
  }

  best
}

// Returns the lowest setting that isn't below `limit`.
pub fn Wrench.at_or_above(self, limit: Torque) -> Torque? {
  claim if result is some(found) { @has(found) and found >= limit }
  claim every other: Int {
    if @has(other) and other >= limit { result is some(found) and other >= found }
  }

  var best: Torque? = if @scale is some(scale) { scale.at_or_above(limit) } else { none }
  for mark in @presets {
    if mark.units >= limit { best = min(mark.units, best else mark.units) }
  }

  best
}

// Writes a setting with all of its digits, since a rounded one might not be on the wrench.
pub fn Wrench.show(self, setting: Torque) -> Text {
  "{Mark.units(setting).text().without_trailing_zeros()} {@unit.symbol}"
}
