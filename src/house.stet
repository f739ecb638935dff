// The torque that a factory's chart gives a fastener.
import json { Json }
import ./wrench { Mark, Unit }

pub data HouseTorque { value: Mark, unit: Unit }

pub HouseTorque is Json
