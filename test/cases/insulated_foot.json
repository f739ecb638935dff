{
  "wrenches": [
    {
      "name": "TW-50",
      "unit": "nm",
      "scatter_percent": 4,
      "scale": {"from": 5, "to": 50, "step": 1}
    }
  ],
  "materials": [
    {
      "name": "Class 8.8",
      "expansion_ppm_per_c": 11.5,
      "properties": [
        {"at_c": 20, "modulus_gpa": 205, "strength_mpa": 640},
        {"at_c": 100, "modulus_gpa": 199, "strength_mpa": 590},
        {"at_c": 200, "modulus_gpa": 191, "strength_mpa": 540}
      ]
    },
    {
      "name": "Pad",
      "expansion_ppm_per_c": 20,
      "properties": [
        {"at_c": 20, "modulus_gpa": 8, "strength_mpa": 70},
        {"at_c": 100, "modulus_gpa": 6, "strength_mpa": 50}
      ]
    },
    {
      "name": "Steel",
      "expansion_ppm_per_c": 11.5,
      "properties": [
        {"at_c": 20, "modulus_gpa": 205, "strength_mpa": 760},
        {"at_c": 200, "modulus_gpa": 191, "strength_mpa": 620}
      ]
    }
  ],
  "fasteners": [
    {
      "name": "M10 8.8",
      "material": "Class 8.8",
      "diameter_mm": 10,
      "pitch_mm": 1.5,
      "head_mm": 14.6,
      "shank_mm": 14
    }
  ],
  "joints": [
    {
      "name": "Insulated foot",
      "wrench": "TW-50",
      "fastener": "M10 8.8",
      "hole_mm": 11,
      "bolts": [{"name": "A", "x_mm": 0, "y_mm": 0}, {"name": "B", "x_mm": 0, "y_mm": 80}],
      "face_mm": [[-12, -20], [18, -20], [18, 100], [-12, 100]],
      "layers": [
        {"material": "Steel", "thickness_mm": 14},
        {"material": "Pad", "thickness_mm": 3},
        {"material": "Steel", "thickness_mm": 14}
      ],
      "friction": {
        "thread": {"min": 0.1, "max": 0.16},
        "head": {"min": 0.1, "max": 0.16},
        "faces": {"min": 0.2, "max": 0.3}
      },
      "loads": [
        {"name": "Lift", "force_n": [0, 0, 4100], "at_mm": [0, 30, 0]},
        {"name": "Sway", "force_n": [250, 60, 0], "at_mm": [0, 40, 60]}
      ],
      "temperature_c": {"assembly": 20, "min": -10, "max": 60}
    }
  ]
}
