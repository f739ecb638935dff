// The torque that a factory's chart gives a fastener.
import json { Json }
import ./wrench { Mark, Torque, Unit }

pub data HouseTorque { value: Mark, unit: Unit }

pub HouseTorque is Json

// Returns none if the torque can't be written exactly in `unit`. Rounding would make it another.
pub fn HouseTorque.in_unit(self, unit: Unit) -> Torque? {
  if unit == @unit { @value.units } else { none }
}
