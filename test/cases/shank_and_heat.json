{
  "wrenches": [
    {
      "name": "TW-50",
      "unit": "nm",
      "scatter_percent": 4,
      "scale": {"from": 5, "to": 50, "step": 1}
    }
  ],
  "materials": [
    {
      "name": "Class 8.8",
      "expansion_ppm_per_c": 11.5,
      "properties": [
        {"at_c": 20, "modulus_gpa": 205, "strength_mpa": 640},
        {"at_c": 100, "modulus_gpa": 199, "strength_mpa": 590},
        {"at_c": 200, "modulus_gpa": 191, "strength_mpa": 540}
      ]
    },
    {
      "name": "Steel",
      "expansion_ppm_per_c": 11.5,
      "properties": [
        {"at_c": 20, "modulus_gpa": 205, "strength_mpa": 760},
        {"at_c": 200, "modulus_gpa": 191, "strength_mpa": 620}
      ]
    },
    {
      "name": "Aluminium",
      "expansion_ppm_per_c": 23,
      "properties": [
        {"at_c": 20, "modulus_gpa": 70, "strength_mpa": 600},
        {"at_c": 200, "modulus_gpa": 70, "strength_mpa": 600}
      ]
    }
  ],
  "fasteners": [
    {
      "name": "M8 8.8",
      "material": "Class 8.8",
      "diameter_mm": 8,
      "pitch_mm": 1.25,
      "head_mm": 11.6
    },
    {
      "name": "M8 long shank",
      "material": "Class 8.8",
      "diameter_mm": 8,
      "pitch_mm": 1.25,
      "head_mm": 11.6,
      "shank_mm": 15.94
    }
  ],
  "joints": [
    {
      "name": "Long shank",
      "wrench": "TW-50",
      "fastener": "M8 long shank",
      "hole_mm": 9,
      "bolts": [{"name": "Left", "x_mm": 0, "y_mm": 0}, {"name": "Right", "x_mm": 60, "y_mm": 0}],
      "layers": [
        {"material": "Steel", "thickness_mm": 6},
        {"material": "Steel", "thickness_mm": 10}
      ],
      "friction": {
        "thread": {"min": 0.1, "max": 0.16},
        "head": {"min": 0.1, "max": 0.16},
        "faces": {"min": 0.2, "max": 0.3}
      },
      "loads": [{"name": "Belt", "force_n": [300, 0, 0]}],
      "temperature_c": {"assembly": 20, "min": -10, "max": 60}
    },
    {
      "name": "Hot spacer",
      "wrench": "TW-50",
      "fastener": "M8 8.8",
      "hole_mm": 9,
      "bolts": [{"name": "Left", "x_mm": 0, "y_mm": 0}, {"name": "Right", "x_mm": 60, "y_mm": 0}],
      "layers": [
        {"material": "Steel", "thickness_mm": 2},
        {"material": "Aluminium", "thickness_mm": 30},
        {"material": "Steel", "thickness_mm": 2}
      ],
      "friction": {
        "thread": {"min": 0.1, "max": 0.16},
        "head": {"min": 0.1, "max": 0.16},
        "faces": {"min": 0.2, "max": 0.3}
      },
      "loads": [{"name": "None", "force_n": [0, 0, 0]}],
      "temperature_c": {"assembly": 20, "min": 20, "max": 200}
    }
  ]
}
