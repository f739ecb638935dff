fn sample() -> Wrench {
  Wrench {
    name: "W",
    unit: :nm,
    scatter_percent: 4,
    scale: Scale { from: 2, to: 3, step: 0.3 },
    presets: [7.5, 0.25, 2.45],
  }
}

test "the neighbours of a torque come from both the scale and the presets" {
  marks: List<Int> = [250, 2000, 2300, 2450, 2600, 2900, 7500]
  for torque in 0..8000 {
    expect sample().at_or_below(torque) == marks.filter(mark => mark <= torque).max()
    expect sample().at_or_above(torque) == marks.filter(mark => mark >= torque).min()
  }
}

test "a setting is shown exactly, in the wrench's unit" {
  expect sample().show(2300) == "2.3 N·m"
  expect sample().show(100_000) == "100 N·m"
  expect Wrench { ..sample(), unit: :lbf_in }.show(1) == "0.001 lbf·in"
}

test "a unit's size in N·mm is the nearest that a float can hold" {
  expect Unit.all.map(unit => unit.newton_mm()) == [1000.0, 1355.8179483314004, 112.9848290276167]
}

test "a wrench's settings have to make sense" {
  start = `{"name": "W", "unit": "nm", "scatter_percent": 4`
  expect json.decode<Wrench>(start + `, "presets": [1.5]}`).presets.size == 1
  rest = each(
    `}`,
    `, "presets": [0]}`,
    `, "presets": [1.2345]}`,
    `, "scale": {"from": 5, "to": 4, "step": 1}}`,
    `, "scale": {"from": 4, "to": 5, "step": 0}}`,
  )
  expect json.decode<Wrench>(start + rest) fails json.Error { .. }
}
