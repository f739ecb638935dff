{
  "wrenches": [
    {
      "name": "TW-50",
      "unit": "nm",
      "scatter_percent": 4,
      "scale": {"from": 5, "to": 50, "step": 1}
    }
  ],
  "materials": [
    {
      "name": "Class 8.8",
      "expansion_ppm_per_c": 11.5,
      "properties": [
        {"at_c": 20, "modulus_gpa": 205, "strength_mpa": 640},
        {"at_c": 100, "modulus_gpa": 199, "strength_mpa": 590},
        {"at_c": 200, "modulus_gpa": 191, "strength_mpa": 540}
      ]
    },
    {
      "name": "Steel",
      "expansion_ppm_per_c": 11.5,
      "properties": [
        {"at_c": 20, "modulus_gpa": 205, "strength_mpa": 760},
        {"at_c": 200, "modulus_gpa": 191, "strength_mpa": 620}
      ]
    }
  ],
  "fasteners": [
    {
      "name": "M8 8.8",
      "material": "Class 8.8",
      "diameter_mm": 8,
      "pitch_mm": 1.25,
      "head_mm": 11.6
    }
  ],
  "joints": [
    {
      "name": "Hub",
      "wrench": "TW-50",
      "fastener": "M8 8.8",
      "hole_mm": 9,
      "bolts": [
        {"name": "1", "x_mm": 17, "y_mm": 5},
        {"name": "2", "x_mm": 0, "y_mm": 18},
        {"name": "3", "x_mm": -17, "y_mm": 5},
        {"name": "4", "x_mm": -10, "y_mm": -14},
        {"name": "5", "x_mm": 10, "y_mm": -14}
      ],
      "layers": [
        {"material": "Steel", "thickness_mm": 6},
        {"material": "Steel", "thickness_mm": 10}
      ],
      "friction": {
        "thread": {"min": 0.1, "max": 0.16},
        "head": {"min": 0.1, "max": 0.16},
        "faces": {"min": 0.2, "max": 0.3}
      },
      "loads": [{"name": "Pressure", "force_n": [0, 0, 2000]}],
      "temperature_c": {"assembly": 20, "min": -10, "max": 60}
    }
  ]
}
