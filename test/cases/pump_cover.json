{
  "wrenches": [
    {"name": "TW-25", "unit": "nm", "scatter_percent": 6, "scale": {"from": 2, "to": 25, "step": 0.5}}
  ],
  "materials": [
    {"name": "Class 8.8", "expansion_ppm_per_c": 11.5, "properties": [
      {"at_c": 20, "modulus_gpa": 205, "strength_mpa": 640},
      {"at_c": 100, "modulus_gpa": 199, "strength_mpa": 590}
    ]},
    {"name": "Steel", "expansion_ppm_per_c": 11.5, "properties": [
      {"at_c": 20, "modulus_gpa": 205, "strength_mpa": 760},
      {"at_c": 200, "modulus_gpa": 191, "strength_mpa": 620}
    ]},
    {"name": "Nylon", "expansion_ppm_per_c": 30, "properties": [
      {"at_c": 20, "modulus_gpa": 9, "strength_mpa": 160},
      {"at_c": 100, "modulus_gpa": 2, "strength_mpa": 60}
    ]}
  ],
  "fasteners": [
    {"name": "M6 8.8", "material": "Class 8.8", "diameter_mm": 6, "pitch_mm": 1, "head_mm": 8.9}
  ],
  "joints": [
    {
      "name": "Pump cover",
      "wrench": "TW-25",
      "fastener": "M6 8.8",
      "hole_mm": 6.6,
      "outer_mm": 18,
      "bolts": [
        {"name": "A", "x_mm": 0, "y_mm": 0},
        {"name": "B", "x_mm": 80, "y_mm": 0},
        {"name": "C", "x_mm": 80, "y_mm": 60},
        {"name": "D", "x_mm": 0, "y_mm": 60}
      ],
      "layers": [
        {"material": "Steel", "thickness_mm": 3},
        {"material": "Nylon", "thickness_mm": 6},
        {"material": "Steel", "thickness_mm": 14}
      ],
      "friction": {
        "thread": {"min": 0.12, "max": 0.16},
        "head": {"min": 0.12, "max": 0.16},
        "faces": {"min": 0.15, "max": 0.25}
      },
      "loads": [{"name": "Pressure", "force_n": [0, 0, 3000]}],
      "temperature_c": {"assembly": 20, "min": 10, "max": 100},
      "assumptions": {"seal_n": 1500, "settling_um": 10}
    }
  ]
}
