test "a house torque keeps its figure in its own unit" (value: Mark, unit: Unit) {
  expect HouseTorque { value, unit }.in_unit(unit) == value.units
}

test "feet and inches convert only where nothing is rounded" {
  expect HouseTorque { value: 13.5, unit: :lbf_ft }.in_unit(:lbf_in) == 162_000
  expect HouseTorque { value: 1_000_000, unit: :lbf_ft }.in_unit(:lbf_in) == 12_000_000_000
  expect HouseTorque { value: 162, unit: :lbf_in }.in_unit(:lbf_ft) == 13_500
  expect HouseTorque { value: 0.012, unit: :lbf_in }.in_unit(:lbf_ft) == 1
  expect HouseTorque { value: each(0.001, 162.001, 162.5), unit: :lbf_in }.in_unit(:lbf_ft) is none
}

test "newton metres and pounds never convert" (value: Mark) {
  for pounds in [Unit.lbf_ft, :lbf_in] {
    expect HouseTorque { value, unit: :nm }.in_unit(pounds) is none
    expect HouseTorque { value, unit: pounds }.in_unit(:nm) is none
  }
}
