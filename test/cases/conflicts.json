{
  "wrenches": [
    {
      "name": "TW-50",
      "unit": "nm",
      "scatter_percent": 4,
      "scale": {"from": 5, "to": 50, "step": 1}
    },
    {"name": "Two presets", "unit": "nm", "scatter_percent": 4, "presets": [10, 25]},
    {"name": "One fits", "unit": "nm", "scatter_percent": 4, "presets": [10, 14, 25]}
  ],
  "materials": [
    {
      "name": "Class 8.8",
      "expansion_ppm_per_c": 11.5,
      "properties": [
        {"at_c": 20, "modulus_gpa": 205, "strength_mpa": 640},
        {"at_c": 100, "modulus_gpa": 199, "strength_mpa": 590},
        {"at_c": 200, "modulus_gpa": 191, "strength_mpa": 540}
      ]
    },
    {
      "name": "Steel",
      "expansion_ppm_per_c": 11.5,
      "properties": [
        {"at_c": 20, "modulus_gpa": 205, "strength_mpa": 760},
        {"at_c": 200, "modulus_gpa": 191, "strength_mpa": 620}
      ]
    }
  ],
  "fasteners": [
    {
      "name": "M8 8.8",
      "material": "Class 8.8",
      "diameter_mm": 8,
      "pitch_mm": 1.25,
      "head_mm": 11.6
    }
  ],
  "joints": [
    {
      "name": "Scattered",
      "wrench": "TW-50",
      "fastener": "M8 8.8",
      "hole_mm": 9,
      "bolts": [{"name": "Left", "x_mm": 0, "y_mm": 0}, {"name": "Right", "x_mm": 60, "y_mm": 0}],
      "face_mm": [[-15, -30], [75, -30], [75, 12], [-15, 12]],
      "layers": [
        {"material": "Steel", "thickness_mm": 6},
        {"material": "Steel", "thickness_mm": 10}
      ],
      "friction": {
        "thread": {"min": 0.1, "max": 0.16},
        "head": {"min": 0.1, "max": 0.16},
        "faces": {"min": 0.2, "max": 0.3}
      },
      "loads": [{"name": "Belt", "force_n": [2850, 0, 0]}],
      "temperature_c": {"assembly": 20, "min": -10, "max": 60}
    },
    {
      "name": "Missed",
      "wrench": "Two presets",
      "fastener": "M8 8.8",
      "hole_mm": 9,
      "bolts": [{"name": "Left", "x_mm": 0, "y_mm": 0}, {"name": "Right", "x_mm": 60, "y_mm": 0}],
      "face_mm": [[-15, -30], [75, -30], [75, 12], [-15, 12]],
      "layers": [
        {"material": "Steel", "thickness_mm": 6},
        {"material": "Steel", "thickness_mm": 10}
      ],
      "friction": {
        "thread": {"min": 0.1, "max": 0.16},
        "head": {"min": 0.1, "max": 0.16},
        "faces": {"min": 0.2, "max": 0.3}
      },
      "loads": [
        {"name": "Weight", "force_n": [0, -300, 0], "at_mm": [20, 0, 120]},
        {"name": "Pull", "force_n": [0, 0, 800], "at_mm": [30, 0, 0]},
        {"name": "Knock", "force_n": [0, 100, 0], "at_mm": [45, 0, 120]}
      ],
      "temperature_c": {"assembly": 20, "min": -10, "max": 60}
    },
    {
      "name": "Just one",
      "wrench": "One fits",
      "fastener": "M8 8.8",
      "hole_mm": 9,
      "bolts": [{"name": "Left", "x_mm": 0, "y_mm": 0}, {"name": "Right", "x_mm": 60, "y_mm": 0}],
      "face_mm": [[-15, -30], [75, -30], [75, 12], [-15, 12]],
      "layers": [
        {"material": "Steel", "thickness_mm": 6},
        {"material": "Steel", "thickness_mm": 10}
      ],
      "friction": {
        "thread": {"min": 0.1, "max": 0.16},
        "head": {"min": 0.1, "max": 0.16},
        "faces": {"min": 0.2, "max": 0.3}
      },
      "loads": [
        {"name": "Weight", "force_n": [0, -300, 0], "at_mm": [20, 0, 120]},
        {"name": "Pull", "force_n": [0, 0, 800], "at_mm": [30, 0, 0]},
        {"name": "Knock", "force_n": [0, 100, 0], "at_mm": [45, 0, 120]}
      ],
      "temperature_c": {"assembly": 20, "min": -10, "max": 60}
    }
  ]
}
