fn class_8_8() -> Material {
  properties: List<Row> = [
    Row { at_c: 20.0, modulus_gpa: 205.0, strength_mpa: 640.0 },
    Row { at_c: 100.0, modulus_gpa: 199.0, strength_mpa: 590.0 },
    Row { at_c: 200.0, modulus_gpa: 191.0, strength_mpa: 540.0 },
  ]

  Material { name: "8.8", expansion_ppm_per_c: 11.5, properties }
}

test "properties are interpolated, and the cold adds no strength" {
  expect class_8_8().at(-40.0) == Properties { modulus: 205_000.0, strength: 640.0 }
  expect class_8_8().at(40.0) == Properties { modulus: 203_500.0, strength: 627.5 }
  expect class_8_8().at(150.0) == Properties { modulus: 195_000.0, strength: 565.0 }
  expect class_8_8().at(200.0) == Properties { modulus: 191_000.0, strength: 540.0 }
}

test "rows have to rise in temperature" {
  row = `{"at_c": 20, "modulus_gpa": 1, "strength_mpa": 1}`
  rows = each("", "{row}, {row}")
  expect json.decode<Material>(
    `{"name": "m", "expansion_ppm_per_c": 1, "properties": [` + rows + "]}"
  ) fails json.Error { path: "properties", .. }
}
