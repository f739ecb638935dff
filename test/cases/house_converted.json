{
  "wrenches": [
    {
      "name": "TW-50",
      "unit": "nm",
      "scatter_percent": 4,
      "scale": {"from": 5, "to": 50, "step": 1}
    },
    {"name": "Inch kit", "unit": "lbf_in", "scatter_percent": 4, "presets": [100, 125, 162, 200]},
    {
      "name": "Foot wrench",
      "unit": "lbf_ft",
      "scatter_percent": 4,
      "scale": {"from": 5, "to": 40, "step": 0.5}
    }
  ],
  "materials": [
    {
      "name": "Class 8.8",
      "expansion_ppm_per_c": 11.5,
      "properties": [
        {"at_c": 20, "modulus_gpa": 205, "strength_mpa": 640},
        {"at_c": 100, "modulus_gpa": 199, "strength_mpa": 590},
        {"at_c": 200, "modulus_gpa": 191, "strength_mpa": 540}
      ]
    },
    {
      "name": "Steel",
      "expansion_ppm_per_c": 11.5,
      "properties": [
        {"at_c": 20, "modulus_gpa": 205, "strength_mpa": 760},
        {"at_c": 200, "modulus_gpa": 191, "strength_mpa": 620}
      ]
    }
  ],
  "fasteners": [
    {
      "name": "M8 A",
      "material": "Class 8.8",
      "diameter_mm": 8,
      "pitch_mm": 1.25,
      "head_mm": 11.6,
      "house_torque": {"value": 13.5, "unit": "lbf_ft"}
    },
    {
      "name": "M8 B",
      "material": "Class 8.8",
      "diameter_mm": 8,
      "pitch_mm": 1.25,
      "head_mm": 11.6,
      "house_torque": {"value": 162, "unit": "lbf_in"}
    },
    {
      "name": "M8 C",
      "material": "Class 8.8",
      "diameter_mm": 8,
      "pitch_mm": 1.25,
      "head_mm": 11.6,
      "house_torque": {"value": 16, "unit": "nm"}
    }
  ],
  "joints": [
    {
      "name": "Feet to inches",
      "wrench": "Inch kit",
      "fastener": "M8 A",
      "hole_mm": 9,
      "bolts": [{"name": "Left", "x_mm": 0, "y_mm": 0}, {"name": "Right", "x_mm": 60, "y_mm": 0}],
      "face_mm": [[-15, -30], [75, -30], [75, 12], [-15, 12]],
      "layers": [
        {"material": "Steel", "thickness_mm": 6},
        {"material": "Steel", "thickness_mm": 10}
      ],
      "friction": {
        "thread": {"min": 0.1, "max": 0.16},
        "head": {"min": 0.1, "max": 0.16},
        "faces": {"min": 0.2, "max": 0.3}
      },
      "loads": [
        {"name": "Weight", "force_n": [0, -300, 0], "at_mm": [20, 0, 120]},
        {"name": "Pull", "force_n": [0, 0, 800], "at_mm": [30, 0, 0]},
        {"name": "Knock", "force_n": [0, 100, 0], "at_mm": [45, 0, 120]}
      ],
      "temperature_c": {"assembly": 20, "min": -10, "max": 60}
    },
    {
      "name": "Inches to feet",
      "wrench": "Foot wrench",
      "fastener": "M8 B",
      "hole_mm": 9,
      "bolts": [{"name": "Left", "x_mm": 0, "y_mm": 0}, {"name": "Right", "x_mm": 60, "y_mm": 0}],
      "face_mm": [[-15, -30], [75, -30], [75, 12], [-15, 12]],
      "layers": [
        {"material": "Steel", "thickness_mm": 6},
        {"material": "Steel", "thickness_mm": 10}
      ],
      "friction": {
        "thread": {"min": 0.1, "max": 0.16},
        "head": {"min": 0.1, "max": 0.16},
        "faces": {"min": 0.2, "max": 0.3}
      },
      "loads": [
        {"name": "Weight", "force_n": [0, -300, 0], "at_mm": [20, 0, 120]},
        {"name": "Pull", "force_n": [0, 0, 800], "at_mm": [30, 0, 0]},
        {"name": "Knock", "force_n": [0, 100, 0], "at_mm": [45, 0, 120]}
      ],
      "temperature_c": {"assembly": 20, "min": -10, "max": 60}
    },
    {
      "name": "Middle anyway",
      "wrench": "TW-50",
      "fastener": "M8 C",
      "hole_mm": 9,
      "bolts": [{"name": "Left", "x_mm": 0, "y_mm": 0}, {"name": "Right", "x_mm": 60, "y_mm": 0}],
      "face_mm": [[-15, -30], [75, -30], [75, 12], [-15, 12]],
      "layers": [
        {"material": "Steel", "thickness_mm": 6},
        {"material": "Steel", "thickness_mm": 10}
      ],
      "friction": {
        "thread": {"min": 0.1, "max": 0.16},
        "head": {"min": 0.1, "max": 0.16},
        "faces": {"min": 0.2, "max": 0.3}
      },
      "loads": [
        {"name": "Weight", "force_n": [0, -300, 0], "at_mm": [20, 0, 120]},
        {"name": "Pull", "force_n": [0, 0, 800], "at_mm": [30, 0, 0]},
        {"name": "Knock", "force_n": [0, 100, 0], "at_mm": [45, 0, 120]}
      ],
      "temperature_c": {"assembly": 20, "min": -10, "max": 60}
    }
  ]
}
