{
  "wrenches": [
    {"name": "TW-100", "unit": "nm", "scatter_percent": 4, "scale": {"from": 20, "to": 100, "step": 1}}
  ],
  "materials": [
    {"name": "Class 8.8", "expansion_ppm_per_c": 11.5, "properties": [
      {"at_c": 20, "modulus_gpa": 205, "strength_mpa": 640},
      {"at_c": 100, "modulus_gpa": 199, "strength_mpa": 590}
    ]},
    {"name": "Steel", "expansion_ppm_per_c": 11.5, "properties": [
      {"at_c": 20, "modulus_gpa": 205, "strength_mpa": 760},
      {"at_c": 200, "modulus_gpa": 191, "strength_mpa": 620}
    ]},
    {"name": "Spacer", "expansion_ppm_per_c": 20, "properties": [
      {"at_c": 20, "modulus_gpa": 3, "strength_mpa": 40}
    ]}
  ],
  "fasteners": [
    {"name": "M10 8.8", "material": "Class 8.8", "diameter_mm": 10, "pitch_mm": 1.5, "head_mm": 14.6, "shank_mm": 14}
  ],
  "joints": [
    {
      "name": "Clamp block",
      "wrench": "TW-100",
      "fastener": "M10 8.8",
      "hole_mm": 11,
      "outer_mm": 40,
      "bolts": [
        {"name": "1", "x_mm": 0, "y_mm": 0},
        {"name": "2", "x_mm": 25, "y_mm": 0},
        {"name": "3", "x_mm": 50, "y_mm": 0},
        {"name": "4", "x_mm": 0, "y_mm": 25},
        {"name": "5", "x_mm": 25, "y_mm": 25},
        {"name": "6", "x_mm": 50, "y_mm": 25},
        {"name": "7", "x_mm": 0, "y_mm": 50},
        {"name": "8", "x_mm": 25, "y_mm": 50},
        {"name": "9", "x_mm": 50, "y_mm": 50}
      ],
      "layers": [
        {"material": "Steel", "thickness_mm": 30},
        {"material": "Spacer", "thickness_mm": 2},
        {"material": "Steel", "thickness_mm": 30}
      ],
      "friction": {
        "thread": {"min": 0.1, "max": 0.16},
        "head": {"min": 0.1, "max": 0.16},
        "faces": {"min": 0.2, "max": 0.3}
      },
      "loads": [{"name": "Pull", "force_n": [4500, 0, 9000]}],
      "temperature_c": {"assembly": 20, "min": 20, "max": 20}
    }
  ]
}
