import ./samples { aluminium, m10, m10_through, steel }

test "an M10 thread has the stress area of ISO 898-1" {
  expect m10().stress_area().to_fixed(1) == "58.0"
}

test "a shank makes a bolt stiffer" {
  // (9 / 78.54 + 35 / 52.29) / 205000, and then with 20 mm moved from the thread to the shank.
  expect m10().compliance(30.0, 205_000.0).is_near(3.824e-6, 1e-9)
  expect Fastener { ..m10(), shank_mm: 20.0 }.compliance(30.0, 205_000.0).is_near(3.200e-6, 1e-9)
}

// Shigley's formula for two equal layers under heads of 1.5 diameters, with no clearance.
test "two steel plates are as stiff as the textbook says" {
  stack = Stack {
    ..m10_through([steel(15.0), steel(15.0)]),
    bolt: Fastener { ..m10(), head_mm: 15.0 },
    hole: 10.0,
  }

  spread = 0.5774 * 30.0
  stiffness = 0.5774 * pi * 205_000.0 * 10.0 / (2.0 * (5.0 * (spread + 5.0) / (spread + 25.0)).ln())
  expect (stack.springs(20.0).layers * stiffness).is_near(1.0, 1e-4)
}

test "a stack no wider than the head is a plain sleeve" {
  stack = Stack { ..m10_through([steel(10.0), aluminium(30.0)]), outer: 14.6 }
  area = pi / 4.0 * (14.6 * 14.6 - 11.0 * 11.0)
  expect stack.springs(20.0).layers.is_near((10.0 / 205_000.0 + 30.0 / 70_000.0) / area, 1e-15)
}

test "splitting a layer or turning the stack over changes nothing" {
  outer = each(20.0, F64.infinity())
  whole = Stack { ..m10_through([steel(4.0), aluminium(30.0)]), outer }
  split = Stack { ..m10_through([aluminium(9.0), aluminium(21.0), steel(4.0)]), outer }
  expect whole.springs(20.0).layers.is_near(split.springs(20.0).layers, 1e-15)
}

test "aluminium outgrows a steel bolt, and steel doesn't" {
  expect m10_through([steel(10.0), aluminium(20.0)]).thermal_stretch(100.0).is_near(0.023, 1e-12)
}

test "a washer spreads the force on the layer under it" {
  stack = m10_through([steel(2.0), aluminium(10.0), aluminium(10.0)])
  expect [0, 1, 2].map(index => stack.bearing_area(index).to_fixed(0)) == ["72", "130", "72"]
}

// In tenths of a millimetre.
type BoltSize = Int where 10 <= it <= 140

test "the last of two or more layers is tapped within 0.05 mm of half a diameter" (size: BoltSize) {
  bolt = Fastener { ..m10(), diameter_mm: F64(size) / 10.0, pitch_mm: 0.25 }
  for micrometres in [-51, -50, 0, 50, 51] {
    half = steel(F64(50 * size + micrometres) / 1000.0)
    stack = Stack { ..m10_through([steel(20.0), half]), bolt }
    expect stack.is_tapped() == (micrometres.abs() <= 50)
    expect not Stack { ..stack, layers: [half] }.is_tapped()
    expect not Stack { ..stack, layers: [half, steel(20.0)] }.is_tapped()
  }
}
