import ./samples { central, plate, steel }

fn tensions(joint: Joint) -> List<Text> {
  joint.demands().map(demand => demand.tension.to_fixed(0))
}

test "a load acts at the bolts' centre unless it says where, and is multiplied by the factor" {
  expect tensions(plate(central(0.0, 1000.0))) == ["300", "300", "300", "300"]
  expect tensions(plate(Load { ..central(0.0, 1000.0), at_mm: [100.0, 30.0, 0.0] }))
    == ["0", "600", "600", "0"]
}

test "a moment is in newton metres, and the bolts that it presses on get no credit" {
  expect tensions(plate(Load { name: "Tip", moment_nm: [60.0, 0.0, 0.0] }))
    == ["0", "0", "600", "600"]
}

test "a load that can't be resisted is named" {
  joint = plate(Load { name: "Tip", moment_nm: [60.0, 0.0, 0.0] })
  expect Joint { ..joint, bolts: joint.bolts[..2] }.demands() fails UnresistedLoad {
    load: "Tip",
    how: :tips_about_row,
  }
}

test "settling is estimated from the layers unless it's given" {
  var joint = plate(central(0.0, 0.0))
  expect joint.settling_um() == 14.5
  joint.stack.layers.push(steel(2.0))
  expect joint.settling_um() == 17.0
  joint.assumptions.settling_um = 40.0
  expect joint.settling_um() == 40.0
}
