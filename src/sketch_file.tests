// Writes one of the model's joints as a file that the program can read.
import json
import ./model { Sketch }

fn material_json(name: Str, expansion: F64, cold: (Int, Int), hot: (Int, Int)) -> Text {
  """
    \{"name": "{name}", "expansion_ppm_per_c": {expansion}, "properties": [
      \{"at_c": 0, "modulus_gpa": {cold.0}, "strength_mpa": {cold.1}},
      \{"at_c": 200, "modulus_gpa": {hot.0}, "strength_mpa": {hot.1}}]}
    """
}

pub fn text(sketch: Sketch) -> Text {
  Sketch { diameter, pitch, shank, thread, head, faces, celsius, .. } = sketch
  bolts = List.filled_by(sketch.bolts.size, index => {
    (x, y) = sketch.bolts[index]
    "\{\"name\": \"B{index}\", \"x_mm\": {x}, \"y_mm\": {y}}"
  })

  layers = sketch.layers.map(
    layer => "\{\"material\": \"{layer.material.name}\", \"thickness_mm\": {layer.thickness}}"
  )
  outer = if sketch.outer is some(width) { "\"outer_mm\": {width}," } else { "" }
  face = if sketch.face is some(corners) { "\"face_mm\": {json.encode(corners)}," } else { "" }
  house = if sketch.house is some(torque) { "\"house_torque\": {json.encode(torque)}," } else { "" }
  """
    \{"wrenches": [{json.encode(sketch.wrench)}],
    "materials": [{material_json("bolt", 11.0, (210, 660), (190, 540))},
      {material_json("fe", 12.0, (200, 900), (180, 800))},
      {material_json("al", 23.0, (70, 450), (60, 350))},
      {material_json("soft", 15.0, (20, 25), (18, 20))}],
    "fasteners": [\{"name": "F", "material": "bolt", "diameter_mm": {diameter},
      {house} "pitch_mm": {pitch}, "head_mm": {diameter * 1.5}, "shank_mm": {shank}}],
    "joints": [\{"name": "J", "wrench": "W", "fastener": "F", "hole_mm": {diameter + 1.0},
      {outer} {face} "bolts": [{bolts.join(", ")}], "layers": [{layers.join(", ")}],
      "loads": {json.encode(sketch.loads)},
      "friction": \{"thread": \{"min": {thread[0]}, "max": {thread[1]}},
        "head": \{"min": {head[0]}, "max": {head[1]}}, "faces": \{"min": {faces}, "max": 0.5}},
      "temperature_c": \{"assembly": {celsius[0]}, "min": {celsius[1]}, "max": {celsius[2]}},
      "assumptions": {json.encode(sketch.assumptions)}}]}
    """
}
