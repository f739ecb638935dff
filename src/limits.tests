import ./fastener { Fastener }
import ./joint { Load, Temperatures }
import ./material { Row }
import ./samples { aluminium, bracket, central, m10, plate, steel, uniform }

fn least_of(joint: Joint) -> Limit { least(joint, states(joint), joint.demands()) }

fn most_of(joint: Joint, friction: F64 = 0.12) -> Limit {
  most(joint, states(joint), joint.demands(), friction)
}

// The plate with no margin, no settling, and all of a pull taken from the faces.
fn bare(load: Load) -> Joint {
  var joint = plate(load)
  joint.assumptions.load_factor = 1.0
  joint.assumptions.settling_um = 0.0
  joint.assumptions.load_introduction = 0.0
  joint
}

const first = Case { load: 0, bolt: 0, celsius: 20.0 }

test "a pull opens the joint, and a seal adds to what's needed" {
  var joint = bare(central(0.0, 8000.0))
  expect least_of(joint) == Limit { force: 2000.0, failure: :opens(first) }
  joint.assumptions.seal_n = 500.0
  expect least_of(joint) == Limit { force: 2500.0, failure: :opens(first) }
}

test "shear needs friction at its lowest, on top of the pull" {
  var joint = bare(central(4000.0, 8000.0))
  expect least_of(joint) == Limit { force: 7000.0, failure: :slips(first) }
  joint.stack.layers.push(steel(15.0))
  joint.assumptions.slip_faces = 2
  expect least_of(joint).force == 4500.0
}

test "a push earns no credit against slip, a seal or overstretch" {
  var pushed = plate(central(each(0.0, 4000.0), -400_000.0))
  pushed.assumptions.seal_n = 500.0
  unpushed = Joint { ..pushed, loads: [central(pushed.loads[0].force_n[0], 0.0)] }
  expect least_of(pushed) == least_of(unpushed)
  expect most_of(pushed) == most_of(unpushed)
}

test "the worst load and the worst bolt are named" {
  var joint = bare(central(100.0, 0.0))
  joint.loads.push(Load { name: "Corner", force_n: [0.0, 0.0, 4000.0], at_mm: [100.0, 60.0, 0.0] })
  expect least_of(joint).failure == :opens(Case { load: 1, bolt: 2, celsius: 20.0 })
}

test "settling costs its length over the springs' compliance" {
  joint = plate(central(0.0, 0.0))
  expect least_of(joint).force == (0.0145 / joint.stack.springs(20.0).total()).ceil()
}

test "aluminium is loosest when cold, and is crushed when hot" {
  var joint = plate(central(0.0, 0.0))
  joint.stack.layers = [steel(15.0), aluminium(15.0)]
  joint.temperatures = Temperatures { assembly: 20.0, min: -40.0, max: 120.0 }
  expect least_of(joint).failure == :opens(Case { ..first, celsius: -40.0 })
  expect most_of(joint).failure == :crushes(1, Case { ..first, celsius: 120.0 })
}

test "a plastic that swells and then softens is worst between the ends of the range" {
  var joint = plate(central(0.0, 0.0))
  joint.stack.layers[0].material = uniform(3.0, 100.0, 90.0)
  joint.stack.layers[0].material.properties = [
    Row { at_c: 20.0, modulus_gpa: 3.0, strength_mpa: 100.0 },
    Row { at_c: 60.0, modulus_gpa: 3.0, strength_mpa: 100.0 },
    Row { at_c: 100.0, modulus_gpa: 0.5, strength_mpa: 100.0 },
  ]
  joint.temperatures.max = 100.0
  expect most_of(joint).failure == :crushes(0, Case { ..first, celsius: 60.0 })
}

test "the ends, the assembly and every whole degree between them are tried, and nothing else" {
  (assembly, whole_degrees) =
    each((0.5, "-1 0 1 2"), (-3.5, "-3 -2 -1 0 1 2"), (4.5, "-1 0 1 2 3 4"))

  var joint = plate(central(0.0, 0.0))
  joint.temperatures = Temperatures { assembly, min: -1.5, max: 2.5 }
  expect states(joint).map(state => "{state.celsius}").join(" ")
    == "{assembly} -1.5 2.5 {whole_degrees}"
}

test "a row is tried if it's between the assembly's temperature and those of service" {
  (assembly, at_c) = each((-10.0, -5.5), (40.0, 30.5))
  var joint = plate(central(0.0, 0.0))
  joint.temperatures.assembly = assembly
  joint.stack.bolt_material.properties.insert(1, Row {
    at_c,
    modulus_gpa: 205.0,
    strength_mpa: 640.0,
  })

  expect states(joint).any(state => state.celsius == at_c)
}

// Data that's converted from Fahrenheit has its rows between whole degrees.
test "the worst temperature can be at a row that isn't a whole degree" {
  var joint = plate(central(0.0, 0.0))
  joint.temperatures.max = 100.0
  var dipping = uniform(205.0, 640.0)
  dipping.properties = [
    Row { at_c: 20.0, modulus_gpa: 205.0, strength_mpa: 640.0 },
    Row { at_c: 65.6, modulus_gpa: 205.0, strength_mpa: 200.0 },
    Row { at_c: 100.0, modulus_gpa: 205.0, strength_mpa: 640.0 },
    Row { at_c: 148.9, modulus_gpa: 205.0, strength_mpa: 1.0 },  // beyond the joint's range
  ]

  case = Case { ..first, celsius: 65.6 }
  if each(true, false) {
    joint.stack.layers[1].material = dipping
    expect most_of(joint).failure == :crushes(1, case)
  } else {
    joint.stack.bolt_material = dipping
    expect most_of(joint).failure == :yields_in_service(case)
  }
}

// These are from VDI 2230's formula for the force at which tightening uses 90% of the yield
// strength: 0.9 Rp As / sqrt(1 + 3 (1.5 d2 / ds (P / (pi d2) + 1.155 mu))²).
test "the limit on tightening matches the standard's formula" {
  (diameter_mm, pitch_mm, strength, friction, kilonewtons) = each(
    (8.0, 1.25, 640.0, 0.10, "19.1"),
    (10.0, 1.5, 640.0, 0.12, "29.6"),
    (10.0, 1.5, 940.0, 0.14, "42.3"),
  )

  var joint = plate(central(0.0, 0.0))
  joint.stack.bolt = Fastener { ..m10(), diameter_mm, pitch_mm }
  joint.stack.bolt_material = uniform(205.0, strength)
  limit = most_of(joint, friction)
  expect limit.failure == :yields_on_tightening
  expect (limit.force / 1000.0).to_fixed(1) == kilonewtons
}

test "a hard pull moves the limit to service, and a huge one leaves nothing" {
  expect most_of(plate(central(0.0, 400_000.0))).failure == :yields_in_service(first)
  expect most_of(plate(central(0.0, 1e8))).force == 0.0
}

test "a bolt that has gone slack has only its twist" {
  expect yield_force(100.0, 0.5, added: -1000.0) == 200.0
  expect yield_force(500.0, 0.6, added: -100.0).is_near(500.0, 1e-9)  // 400² + 300² = 500²
}

// The load's heel pushes with 2,400 N, and so pulls on each bolt with 1,200 N.
const tip = Load { name: "Tip", moment_nm: [20.0, 0.0, 0.0] }

// The bracket with three layers, of which one is weak.
fn with_weak_layer(weak: Size, loads: List<Load>) -> Joint {
  var joint = Joint { ..bracket(tip), loads }
  joint.stack.layers = [steel(10.0), steel(10.0), steel(10.0)]
  joint.stack.layers[weak].material = uniform(205.0, 30.0)
  joint
}

test "only a layer between two others bears the heel" {
  (weak, from_heel) = each((0, 0.0), (1, 1200.0), (2, 0.0))
  tipped = most_of(with_weak_layer(weak, [tip]))
  expect tipped.failure == :crushes(weak, first)
  expect tipped.force == most_of(with_weak_layer(weak, [central(0.0, 2000.0)])).force - from_heel
}

test "a layer bears the heel even if the load leaves no tension in the bolts" {
  pressing = Load { ..tip, force_n: [0.0, 0.0, -9000.0] }
  expect most_of(with_weak_layer(1, [pressing])).force
    == most_of(with_weak_layer(1, [central(0.0, 0.0)])).force - 1200.0
}

test "an inner layer is crushed by the load that presses hardest, and an outer by the hardest pull" {
  (weak, pull, load) = each((1, 4000.0, 1), (1, 40_000.0, 0), (0, 4000.0, 0), (2, 1000.0, 1))
  joint = with_weak_layer(weak, [central(0.0, pull), tip])
  expect most_of(joint).failure == :crushes(weak, Case { ..first, load })
}

test "the load that presses hardest may change with the temperature" {
  var joint = with_weak_layer(1, [tip, central(0.0, 10_000.0)])
  joint.temperatures.max = 100.0
  joint.stack.layers[1].material.properties = [
    Row { at_c: 20.0, modulus_gpa: 205.0, strength_mpa: 30.0 },
    Row { at_c: 100.0, modulus_gpa: 2.0, strength_mpa: 5.0 },
  ]

  expect most(joint, [state_at(joint, 20.0)], joint.demands(), 0.12).failure == :crushes(1, first)
  expect most_of(joint).failure == :crushes(1, Case { ..first, load: 1, celsius: 100.0 })
}

test "of bolts that press equally, the one that's pulled hardest is named" {
  off_centre = Load { ..tip, force_n: [0.0, 0.0, 100.0], at_mm: [90.0, 0.0, 0.0] }
  var joint = with_weak_layer(1, [off_centre, central(0.0, each(0.0, 4000.0))])
  joint.assumptions.load_introduction = 0.0
  expect most_of(joint).failure == :crushes(1, Case { ..first, bolt: 1 })
}
