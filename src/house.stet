// The torque that a factory's chart gives a fastener.
import json { Json }
import ./wrench { Mark, Torque, Unit }

pub data HouseTorque { value: Mark, unit: Unit }

pub HouseTorque is Json

const inches_in_foot = 12

// Returns none if the torque can't be written exactly in `unit`. Rounding would make it another.
pub fn HouseTorque.in_unit(self, unit: Unit) -> Torque? {
  match (@unit, unit) {
    (:nm, :nm) | (:lbf_ft, :lbf_ft) | (:lbf_in, :lbf_in) => @value.units
    (:lbf_ft, :lbf_in) => @value.units * inches_in_foot
    (:lbf_in, :lbf_ft) => if @value.units % inches_in_foot == 0 {
      @value.units / inches_in_foot
    } else {
      none
    }
    // A lbf·in is 0.1129848290276167 N·m, so no figure that a file can hold is exact in both.
    (:nm, _) | (_, :nm) => none
  }
}
