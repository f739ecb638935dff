test "the closest two bolts are found wherever they're listed" {
  (first, second) = (each(0..4), each(0..4))
  var bolts =
    List.filled_by(4, index => Bolt { name: "{index}", x_mm: 100.0 * F64(index), y_mm: 0.0 })
  bolts[second] = Bolt { ..bolts[first], y_mm: if first == second { 0.0 } else { 20.0 } }
  expect closest_spacing(bolts) == if first == second { 100.0 } else { 20.0 }
}
