{
  "wrenches": [
    {
      "name": "TW-50",
      "unit": "nm",
      "scatter_percent": 4,
      "scale": {"from": 5, "to": 50, "step": 1}
    },
    {
      "name": "TW-100",
      "unit": "nm",
      "scatter_percent": 4,
      "scale": {"from": 20, "to": 100, "step": 1}
    },
    {
      "name": "TW-25",
      "unit": "nm",
      "scatter_percent": 6,
      "scale": {"from": 5, "to": 25, "step": 0.5}
    }
  ],
  "materials": [
    {
      "name": "Class 8.8",
      "expansion_ppm_per_c": 11.5,
      "properties": [
        {"at_c": 20, "modulus_gpa": 205, "strength_mpa": 640},
        {"at_c": 100, "modulus_gpa": 199, "strength_mpa": 590},
        {"at_c": 200, "modulus_gpa": 191, "strength_mpa": 540}
      ]
    },
    {
      "name": "Steel",
      "expansion_ppm_per_c": 11.5,
      "properties": [
        {"at_c": 20, "modulus_gpa": 205, "strength_mpa": 760},
        {"at_c": 200, "modulus_gpa": 191, "strength_mpa": 620}
      ]
    }
  ],
  "fasteners": [
    {
      "name": "M8 8.8",
      "material": "Class 8.8",
      "diameter_mm": 8,
      "pitch_mm": 1.25,
      "head_mm": 11.6,
      "house_torque": {"value": 18, "unit": "nm"}
    },
    {
      "name": "M10 8.8",
      "material": "Class 8.8",
      "diameter_mm": 10,
      "pitch_mm": 1.5,
      "head_mm": 14.6,
      "shank_mm": 14
    }
  ],
  "joints": [
    {
      "name": "Tapered gusset",
      "wrench": "TW-25",
      "fastener": "M8 8.8",
      "hole_mm": 9,
      "bolts": [{"name": "Left", "x_mm": 0, "y_mm": 0}, {"name": "Right", "x_mm": 60, "y_mm": 0}],
      "face_mm": [[-12, 12], [-12, 0], [30, -210], [72, 0], [72, 12]],
      "layers": [
        {"material": "Steel", "thickness_mm": 6},
        {"material": "Steel", "thickness_mm": 10}
      ],
      "friction": {
        "thread": {"min": 0.1, "max": 0.16},
        "head": {"min": 0.1, "max": 0.16},
        "faces": {"min": 0.2, "max": 0.3}
      },
      "loads": [{"name": "Weight", "force_n": [0, -500, 0], "at_mm": [30, 0, 150]}],
      "temperature_c": {"assembly": 20, "min": -10, "max": 60}
    },
    {
      "name": "Motor bracket",
      "wrench": "TW-100",
      "fastener": "M10 8.8",
      "hole_mm": 11,
      "bolts": [
        {"name": "A", "x_mm": 0, "y_mm": 80},
        {"name": "B", "x_mm": 120, "y_mm": 80},
        {"name": "C", "x_mm": 120, "y_mm": 0},
        {"name": "D", "x_mm": 0, "y_mm": 0}
      ],
      "layers": [
        {"material": "Steel", "thickness_mm": 12},
        {"material": "Steel", "thickness_mm": 16}
      ],
      "friction": {
        "thread": {"min": 0.1, "max": 0.16},
        "head": {"min": 0.1, "max": 0.16},
        "faces": {"min": 0.2, "max": 0.3}
      },
      "loads": [
        {"name": "Weight", "force_n": [0, -900, 0], "at_mm": [60, 40, 150]},
        {"name": "Belt jam", "force_n": [1800, -900, 0], "at_mm": [60, 110, 150]}
      ],
      "temperature_c": {"assembly": 20, "min": -20, "max": 60}
    },
    {
      "name": "Shelf bracket",
      "wrench": "TW-50",
      "fastener": "M8 8.8",
      "hole_mm": 9,
      "bolts": [{"name": "Left", "x_mm": 0, "y_mm": 0}, {"name": "Right", "x_mm": 60, "y_mm": 0}],
      "face_mm": [[-15, -30], [75, -30], [75, 12], [-15, 12]],
      "layers": [
        {"material": "Steel", "thickness_mm": 6},
        {"material": "Steel", "thickness_mm": 10}
      ],
      "friction": {
        "thread": {"min": 0.1, "max": 0.16},
        "head": {"min": 0.1, "max": 0.16},
        "faces": {"min": 0.2, "max": 0.3}
      },
      "loads": [
        {"name": "Weight", "force_n": [0, -300, 0], "at_mm": [20, 0, 120]},
        {"name": "Pull", "force_n": [0, 0, 800], "at_mm": [30, 0, 0]},
        {"name": "Knock", "force_n": [0, 100, 0], "at_mm": [45, 0, 120]}
      ],
      "temperature_c": {"assembly": 20, "min": -10, "max": 60}
    }
  ]
}
