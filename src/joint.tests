import ./samples { bracket, central, plate, steel }

fn tensions(joint: Joint) -> List<Text> {
  joint.demands().map(demand => demand.tension.to_fixed(0))
}

test "a load acts at the bolts' centre unless it says where, and is multiplied by the factor" {
  expect tensions(plate(central(0.0, 1000.0))) == ["300", "300", "300", "300"]
  expect tensions(plate(Load { ..central(0.0, 1000.0), at_mm: [100.0, 30.0, 0.0] }))
    == ["0", "600", "600", "0"]
}

test "a force behind the joint's face tips it the other way" {
  weight = Load { name: "Weight", force_n: [0.0, -1000.0, 0.0], at_mm: [50.0, 30.0, 60.0] }
  expect tensions(plate(weight)) == ["0", "0", "600", "600"]
  expect tensions(plate(Load { ..weight, at_mm: [50.0, 30.0, -60.0] })) == ["600", "600", "0", "0"]
}

test "a moment is in newton metres, and the bolts that it presses on get no credit" {
  expect tensions(plate(Load { name: "Tip", moment_nm: [60.0, 0.0, 0.0] }))
    == ["0", "0", "600", "600"]
}

// The example's Motor bracket. The moment alone pulls on each upper bolt with 1.2 * 9,375 N.
test "within one load a push offsets a tipping moment, but it offsets no other load" {
  tip = Load { name: "Tip", moment_nm: [1500.0, 0.0, 0.0] }
  var joint = plate(tip)
  for edit bolt in joint.bolts {
    bolt.x_mm *= 1.2
    bolt.y_mm *= 80.0 / 60.0
  }

  expect tensions(joint) == ["0", "0", "11250", "11250"]
  joint.loads = [Load { ..tip, force_n: [0.0, 0.0, -20_000.0] }]
  expect tensions(joint) == ["0", "0", "5250", "5250"]
  joint.loads = [Load { ..tip, force_n: [0.0, 0.0, -40_000.0] }]
  expect tensions(joint) == ["0", "0", "0", "0"]
  joint.loads = [central(0.0, -40_000.0), tip]
  expect tensions(joint) == ["0", "0", "0", "0", "0", "0", "11250", "11250"]
}

test "a load that can't be resisted is named" {
  joint = plate(Load { name: "Tip", moment_nm: [60.0, 0.0, 0.0] })
  expect Joint { ..joint, bolts: joint.bolts[..2] }.demands() fails UnresistedLoad {
    load: "Tip",
    how: :tips_about_row,
  }
}

test "a heel's push has the load factor, and only its sum with a bolt's share stops at zero" {
  tip = Load { name: "Tip", moment_nm: [10.0, 0.0, 0.0] }
  expect tensions(bracket(tip)) == ["600", "600"]
  expect tensions(bracket(Load { ..tip, force_n: [0.0, 0.0, -400.0] })) == ["360", "360"]
  expect tensions(bracket(Load { ..tip, force_n: [0.0, 0.0, -4000.0] })) == ["0", "0"]
}

test "settling is estimated from the layers unless it's given" {
  var joint = plate(central(0.0, 0.0))
  expect joint.settling_um() == 14.5
  joint.stack.layers.push(steel(2.0))
  expect joint.settling_um() == 17.0
  joint.assumptions.settling_um = 40.0
  expect joint.settling_um() == 40.0
}
