{
  "wrenches": [
    {"name": "TW-25", "unit": "nm", "scatter_percent": 6, "scale": {"from": 5, "to": 25, "step": 0.5}},
    {"name": "TW-100", "unit": "nm", "scatter_percent": 4, "scale": {"from": 20, "to": 100, "step": 1}},
    {"name": "Preset kit", "unit": "lbf_in", "scatter_percent": 6, "presets": [25, 50, 100]}
  ],
  "materials": [
    {"name": "Class 8.8", "expansion_ppm_per_c": 11.5, "properties": [
      {"at_c": 20, "modulus_gpa": 205, "strength_mpa": 640},
      {"at_c": 100, "modulus_gpa": 199, "strength_mpa": 590},
      {"at_c": 200, "modulus_gpa": 191, "strength_mpa": 540}
    ]},
    {"name": "Steel", "expansion_ppm_per_c": 11.5, "properties": [
      {"at_c": 20, "modulus_gpa": 205, "strength_mpa": 760},
      {"at_c": 200, "modulus_gpa": 191, "strength_mpa": 620}
    ]},
    {"name": "Aluminium", "expansion_ppm_per_c": 23, "properties": [
      {"at_c": 20, "modulus_gpa": 70, "strength_mpa": 360},
      {"at_c": 100, "modulus_gpa": 68, "strength_mpa": 330}
    ]}
  ],
  "fasteners": [
    {"name": "M6 8.8", "material": "Class 8.8", "diameter_mm": 6, "pitch_mm": 1, "head_mm": 8.9},
    {"name": "M10 8.8", "material": "Class 8.8", "diameter_mm": 10, "pitch_mm": 1.5, "head_mm": 14.6, "shank_mm": 14}
  ],
  "joints": [
    {
      "name": "Motor bracket",
      "wrench": "TW-100",
      "fastener": "M10 8.8",
      "hole_mm": 11,
      "bolts": [
        {"name": "A", "x_mm": 0, "y_mm": 80},
        {"name": "B", "x_mm": 120, "y_mm": 80},
        {"name": "C", "x_mm": 120, "y_mm": 0},
        {"name": "D", "x_mm": 0, "y_mm": 0}
      ],
      "layers": [
        {"material": "Steel", "thickness_mm": 12},
        {"material": "Steel", "thickness_mm": 16}
      ],
      "friction": {
        "thread": {"min": 0.10, "max": 0.16},
        "head": {"min": 0.10, "max": 0.16},
        "faces": {"min": 0.20, "max": 0.30}
      },
      "loads": [
        {"name": "Weight", "force_n": [0, -900, 0], "at_mm": [60, 40, 150]},
        {"name": "Belt jam", "force_n": [1800, -900, 0], "at_mm": [60, 110, 150]}
      ],
      "temperature_c": {"assembly": 20, "min": -20, "max": 60}
    },
    {
      "name": "Gearbox cover",
      "wrench": "TW-25",
      "fastener": "M6 8.8",
      "hole_mm": 6.6,
      "outer_mm": 18,
      "bolts": [
        {"name": "1", "x_mm": 0, "y_mm": 60},
        {"name": "2", "x_mm": 51.96, "y_mm": 30},
        {"name": "3", "x_mm": 51.96, "y_mm": -30},
        {"name": "4", "x_mm": 0, "y_mm": -60},
        {"name": "5", "x_mm": -51.96, "y_mm": -30},
        {"name": "6", "x_mm": -51.96, "y_mm": 30}
      ],
      "layers": [
        {"material": "Steel", "thickness_mm": 1.6},
        {"material": "Aluminium", "thickness_mm": 10},
        {"material": "Steel", "thickness_mm": 14}
      ],
      "friction": {
        "thread": {"min": 0.12, "max": 0.16},
        "head": {"min": 0.12, "max": 0.16},
        "faces": {"min": 0.15, "max": 0.25}
      },
      "loads": [{"name": "Shaft thrust", "force_n": [0, 0, 4000], "moment_nm": [20, 0, 0]}],
      "temperature_c": {"assembly": 20, "min": -20, "max": 90},
      "assumptions": {"seal_n": 500, "settling_um": 10}
    },
    {
      "name": "Guard hinge",
      "wrench": "Preset kit",
      "fastener": "M6 8.8",
      "hole_mm": 6.6,
      "bolts": [{"name": "Top", "x_mm": 0, "y_mm": 50}, {"name": "Bottom", "x_mm": 0, "y_mm": 0}],
      "layers": [{"material": "Steel", "thickness_mm": 8}, {"material": "Steel", "thickness_mm": 8}],
      "friction": {
        "thread": {"min": 0.10, "max": 0.16},
        "head": {"min": 0.10, "max": 0.16},
        "faces": {"min": 0.20, "max": 0.30}
      },
      "loads": [{"name": "Open guard", "force_n": [0, -300, 0], "at_mm": [0, 25, 200]}],
      "temperature_c": {"assembly": 20, "min": -20, "max": 40}
    }
  ]
}
