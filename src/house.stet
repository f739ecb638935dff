// The torque that a factory's chart gives a fastener.
import json { Json }
import ./wrench { Mark, Torque, Unit, exact_size }

pub data HouseTorque { value: Mark, unit: Unit }

pub HouseTorque is Json

// `torque`, in thousandths of `unit`, turns a bolt exactly as hard as this does.
pub spec fn HouseTorque.is_exactly(self, torque: Int, unit: Unit) -> Bool {
  torque * exact_size(unit) == @value.units * exact_size(@unit)
}

// The two sizes have no common factor, so the same torque is whole in both units only if it's huge.
proof fn pounds_are_never_metric(nm: Int, lbf_in: Int) {
  claim if nm * exact_size(:nm) == lbf_in * exact_size(:lbf_in) { lbf_in % exact_size(:nm) == 0 }

  // These factors come from Euclid's algorithm.
  prove if nm * exact_size(:nm) == lbf_in * exact_size(:lbf_in) {
    lbf_in == exact_size(:nm) * (nm * 7_968_484_749_264_503 - lbf_in * 900_317_887_004_821)
  }
}

const inches_in_foot = 12

// Returns none if the torque can't be written exactly in `unit`. Rounding would make it another.
pub fn HouseTorque.in_unit(self, unit: Unit) -> Torque? {
  claim every torque: Int {
    (result is some(found) and found == torque) == @is_exactly(torque, unit)
  }

  prove every torque: Int {
    if @is_exactly(torque, unit) { (@unit == :nm) == (unit == :nm) }
  } by {
    pounds_are_never_metric(torque, @value.units)
    pounds_are_never_metric(torque, @value.units * 12)
    pounds_are_never_metric(@value.units, torque)
    pounds_are_never_metric(@value.units, torque * 12)
  }

  match (@unit, unit) {
    (:nm, :nm) | (:lbf_ft, :lbf_ft) | (:lbf_in, :lbf_in) => @value.units
    (:lbf_ft, :lbf_in) => @value.units * inches_in_foot
    (:lbf_in, :lbf_ft) => if @value.units % inches_in_foot == 0 {
      @value.units / inches_in_foot
    } else {
      none
    }
    // A lbf·in is 0.1129848290276167 N·m, so no figure that a file can hold is exact in both.
    (:nm, _) | (_, :nm) => none
  }
}
