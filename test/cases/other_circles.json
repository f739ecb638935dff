{
  "wrenches": [
    {
      "name": "TW-50",
      "unit": "nm",
      "scatter_percent": 4,
      "scale": {"from": 5, "to": 50, "step": 1}
    }
  ],
  "materials": [
    {
      "name": "Class 8.8",
      "expansion_ppm_per_c": 11.5,
      "properties": [
        {"at_c": 20, "modulus_gpa": 205, "strength_mpa": 640},
        {"at_c": 100, "modulus_gpa": 199, "strength_mpa": 590},
        {"at_c": 200, "modulus_gpa": 191, "strength_mpa": 540}
      ]
    },
    {
      "name": "Steel",
      "expansion_ppm_per_c": 11.5,
      "properties": [
        {"at_c": 20, "modulus_gpa": 205, "strength_mpa": 760},
        {"at_c": 200, "modulus_gpa": 191, "strength_mpa": 620}
      ]
    }
  ],
  "fasteners": [
    {
      "name": "M8 8.8",
      "material": "Class 8.8",
      "diameter_mm": 8,
      "pitch_mm": 1.25,
      "head_mm": 11.6
    }
  ],
  "joints": [
    {
      "name": "Seven",
      "wrench": "TW-50",
      "fastener": "M8 8.8",
      "hole_mm": 9,
      "bolts": [
        {"name": "1", "x_mm": 200.0, "y_mm": 0.0},
        {"name": "2", "x_mm": 124.7, "y_mm": 156.4},
        {"name": "3", "x_mm": -44.5, "y_mm": 195.0},
        {"name": "4", "x_mm": -180.2, "y_mm": 86.8},
        {"name": "5", "x_mm": -180.2, "y_mm": -86.8},
        {"name": "6", "x_mm": -44.5, "y_mm": -195.0},
        {"name": "7", "x_mm": 124.7, "y_mm": -156.4}
      ],
      "layers": [
        {"material": "Steel", "thickness_mm": 6},
        {"material": "Steel", "thickness_mm": 10}
      ],
      "friction": {
        "thread": {"min": 0.1, "max": 0.16},
        "head": {"min": 0.1, "max": 0.16},
        "faces": {"min": 0.2, "max": 0.3}
      },
      "loads": [{"name": "Pressure", "force_n": [0, 0, 2000]}],
      "temperature_c": {"assembly": 20, "min": -10, "max": 60}
    },
    {
      "name": "Twenty-two",
      "wrench": "TW-50",
      "fastener": "M8 8.8",
      "hole_mm": 9,
      "bolts": [
        {"name": "1", "x_mm": 200.0, "y_mm": 0.0},
        {"name": "2", "x_mm": 191.9, "y_mm": 56.3},
        {"name": "3", "x_mm": 168.3, "y_mm": 108.1},
        {"name": "4", "x_mm": 131.0, "y_mm": 151.1},
        {"name": "5", "x_mm": 83.1, "y_mm": 181.9},
        {"name": "6", "x_mm": 28.5, "y_mm": 198.0},
        {"name": "7", "x_mm": -28.5, "y_mm": 198.0},
        {"name": "8", "x_mm": -83.1, "y_mm": 181.9},
        {"name": "9", "x_mm": -131.0, "y_mm": 151.1},
        {"name": "10", "x_mm": -168.3, "y_mm": 108.1},
        {"name": "11", "x_mm": -191.9, "y_mm": 56.3},
        {"name": "12", "x_mm": -200.0, "y_mm": 0.0},
        {"name": "13", "x_mm": -191.9, "y_mm": -56.3},
        {"name": "14", "x_mm": -168.3, "y_mm": -108.1},
        {"name": "15", "x_mm": -131.0, "y_mm": -151.1},
        {"name": "16", "x_mm": -83.1, "y_mm": -181.9},
        {"name": "17", "x_mm": -28.5, "y_mm": -198.0},
        {"name": "18", "x_mm": 28.5, "y_mm": -198.0},
        {"name": "19", "x_mm": 83.1, "y_mm": -181.9},
        {"name": "20", "x_mm": 131.0, "y_mm": -151.1},
        {"name": "21", "x_mm": 168.3, "y_mm": -108.1},
        {"name": "22", "x_mm": 191.9, "y_mm": -56.3}
      ],
      "layers": [
        {"material": "Steel", "thickness_mm": 6},
        {"material": "Steel", "thickness_mm": 10}
      ],
      "friction": {
        "thread": {"min": 0.1, "max": 0.16},
        "head": {"min": 0.1, "max": 0.16},
        "faces": {"min": 0.2, "max": 0.3}
      },
      "loads": [{"name": "Pressure", "force_n": [0, 0, 2000]}],
      "temperature_c": {"assembly": 20, "min": -10, "max": 60}
    },
    {
      "name": "Small hub",
      "wrench": "TW-50",
      "fastener": "M8 8.8",
      "hole_mm": 9,
      "bolts": [
        {"name": "1", "x_mm": 25.0, "y_mm": 0.0},
        {"name": "2", "x_mm": 21.0, "y_mm": 14.0},
        {"name": "3", "x_mm": 10.0, "y_mm": 23.0},
        {"name": "4", "x_mm": -4.0, "y_mm": 25.0},
        {"name": "5", "x_mm": -16.0, "y_mm": 19.0},
        {"name": "6", "x_mm": -24.0, "y_mm": 7.0},
        {"name": "7", "x_mm": -24.0, "y_mm": -7.0},
        {"name": "8", "x_mm": -16.0, "y_mm": -19.0},
        {"name": "9", "x_mm": -4.0, "y_mm": -25.0},
        {"name": "10", "x_mm": 10.0, "y_mm": -23.0},
        {"name": "11", "x_mm": 21.0, "y_mm": -14.0}
      ],
      "layers": [
        {"material": "Steel", "thickness_mm": 6},
        {"material": "Steel", "thickness_mm": 10}
      ],
      "friction": {
        "thread": {"min": 0.1, "max": 0.16},
        "head": {"min": 0.1, "max": 0.16},
        "faces": {"min": 0.2, "max": 0.3}
      },
      "loads": [{"name": "Pressure", "force_n": [0, 0, 2000]}],
      "temperature_c": {"assembly": 20, "min": -10, "max": 60}
    },
    {
      "name": "Eight and centre",
      "wrench": "TW-50",
      "fastener": "M8 8.8",
      "hole_mm": 9,
      "bolts": [
        {"name": "1", "x_mm": 200.0, "y_mm": 0.0},
        {"name": "2", "x_mm": 141.4, "y_mm": 141.4},
        {"name": "3", "x_mm": 0.0, "y_mm": 200.0},
        {"name": "4", "x_mm": -141.4, "y_mm": 141.4},
        {"name": "5", "x_mm": -200.0, "y_mm": 0.0},
        {"name": "6", "x_mm": -141.4, "y_mm": -141.4},
        {"name": "7", "x_mm": 0.0, "y_mm": -200.0},
        {"name": "8", "x_mm": 141.4, "y_mm": -141.4},
        {"name": "9", "x_mm": 0.0, "y_mm": 0.0}
      ],
      "layers": [
        {"material": "Steel", "thickness_mm": 6},
        {"material": "Steel", "thickness_mm": 10}
      ],
      "friction": {
        "thread": {"min": 0.1, "max": 0.16},
        "head": {"min": 0.1, "max": 0.16},
        "faces": {"min": 0.2, "max": 0.3}
      },
      "loads": [{"name": "Pressure", "force_n": [0, 0, 2000]}],
      "temperature_c": {"assembly": 20, "min": -10, "max": 60}
    }
  ]
}
