{
  "wrenches": [
    {
      "name": "TW-50",
      "unit": "nm",
      "scatter_percent": 4,
      "scale": {"from": 5, "to": 50, "step": 1}
    }
  ],
  "materials": [
    {
      "name": "Class 8.8",
      "expansion_ppm_per_c": 11.5,
      "properties": [
        {"at_c": 20, "modulus_gpa": 205, "strength_mpa": 640},
        {"at_c": 100, "modulus_gpa": 199, "strength_mpa": 590},
        {"at_c": 200, "modulus_gpa": 191, "strength_mpa": 540}
      ]
    },
    {
      "name": "Pad",
      "expansion_ppm_per_c": 20,
      "properties": [
        {"at_c": 20, "modulus_gpa": 8, "strength_mpa": 70},
        {"at_c": 100, "modulus_gpa": 6, "strength_mpa": 50}
      ]
    },
    {
      "name": "Steel",
      "expansion_ppm_per_c": 11.5,
      "properties": [
        {"at_c": 20, "modulus_gpa": 205, "strength_mpa": 760},
        {"at_c": 200, "modulus_gpa": 191, "strength_mpa": 620}
      ]
    }
  ],
  "fasteners": [
    {
      "name": "M10 8.8",
      "material": "Class 8.8",
      "diameter_mm": 10,
      "pitch_mm": 1.5,
      "head_mm": 14.6,
      "shank_mm": 14
    }
  ],
  "joints": [
    {
      "name": "Base plate",
      "wrench": "TW-50",
      "fastener": "M10 8.8",
      "hole_mm": 11,
      "bolts": [
        {"name": "A", "x_mm": 0, "y_mm": 0},
        {"name": "B", "x_mm": 80, "y_mm": 0},
        {"name": "C", "x_mm": 80, "y_mm": 60},
        {"name": "D", "x_mm": 0, "y_mm": 60}
      ],
      "face_mm": [[-11, -20], [40, -20], [100, -20], [100, 80], [-11, 80]],
      "layers": [
        {"material": "Steel", "thickness_mm": 14},
        {"material": "Pad", "thickness_mm": 3},
        {"material": "Steel", "thickness_mm": 14}
      ],
      "friction": {
        "thread": {"min": 0.1, "max": 0.16},
        "head": {"min": 0.1, "max": 0.16},
        "faces": {"min": 0.2, "max": 0.3}
      },
      "loads": [{"name": "Sway", "force_n": [400, 300, 0], "at_mm": [40, 30, 200]}],
      "temperature_c": {"assembly": 20, "min": -10, "max": 60}
    }
  ]
}
