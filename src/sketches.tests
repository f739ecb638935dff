// Makes up joints for the model to judge. The same seed always gives the same joint.
import math { pi }
import random
import ./model {
  Assumptions, HouseTorque, Layer, Layout, Load, Material, Scale, Sketch, Unit, Wrench,
}

fn between(edit rng: random.Rng, low: Int, high: Int) -> F64 {
  F64(low + rng.below(high - low + 1))
}

fn sometimes(edit rng: random.Rng, low: Int, high: Int, divisor: F64 = 1.0) -> F64? {
  if rng.chance(0.5) { between(edit rng, low, high) / divisor } else { none }
}

// A joint may be assembled colder or hotter than it ever serves.
fn temperatures(edit rng: random.Rng) -> [Int; 3] {
  coldest = 10 * rng.between(-5, 3)
  [10 * rng.below(4), coldest, max(coldest, 10 * rng.below(21))]
}

fn friction_range(edit rng: random.Rng) -> [F64; 2] {
  low = between(edit rng, 8, 20)
  [low / 100.0, (low + between(edit rng, 0, 7)) / 100.0]
}

// Makes up a wrench with a scale, presets or both. The scale's end needn't be one of its marks.
fn wrench(edit rng: random.Rng) -> Wrench {
  unit = Unit.all[rng.below(3)]
  size = if unit is :lbf_in { 9.0 } else { 1.0 }
  step = [1.0, 1.75, 2.5, 4.0, 25.0][rng.below(5)] * size
  from = between(edit rng, 1, 60) / 4.0 * size
  scale = Scale { from, to: from + step * 39.0 + between(edit rng, 0, 3) / 4.0, step }
  presets = List.filled_by(1 + rng.below(12), _ => between(edit rng, 20, 480) / 4.0 * size)
  kind = rng.below(3)
  Wrench {
    unit,
    scatter_percent: if rng.chance(0.025) { 0.0 } else { between(edit rng, 2, 44) / 4.0 },
    scale: if kind == 0 { none } else { scale },
    presets: if kind == 1 { none } else { presets },
  }
}

fn signed(edit rng: random.Rng, limit: Int) -> F64 { between(edit rng, -limit, limit) }

// The first three bolts are never in a row, so they can carry any load.
fn spread_out(edit rng: random.Rng) -> (List<(F64, F64)>, List<Load>) {
  bolts = List.filled_by(
    3 + rng.below(5),
    index => (F64(index) * 30.0, between(edit rng, 0, 40) + if index == 1 { 80.0 } else { 0.0 }),
  )

  shear = [0, 1500, 5000][rng.below(3)]
  loads = List.filled_by(1 + rng.below(3), index => {
    force = [signed(edit rng, shear), signed(edit rng, shear), between(edit rng, -20_000, 35_000)]
    at = [between(edit rng, 0, 120), between(edit rng, 0, 80), between(edit rng, 0, 100)]
    couple = [signed(edit rng, 400), signed(edit rng, 400), signed(edit rng, shear / 20)]
    kind = rng.below(5)
    Load {
      name: "L{index}",
      force_n: if kind == 0 { none } else { force },
      at_mm: if kind <= 1 { none } else { at },
      moment_nm: if kind == 0 or rng.chance(0.5) { couple } else { none },
    }
  })

  (bolts, loads)
}

// A row may slant, and is unevenly spaced. Most of its loads are in line, and the rest tip it.
fn in_a_row(edit rng: random.Rng) -> (List<(F64, F64)>, List<Load>) {
  (dx, dy) = [(5.0, 0.0), (0.0, 5.0), (4.0, 3.0), (-3.0, 4.0)][rng.below(4)]
  bolts = List.filled_by(2 + rng.below(4), index => {
    steps = F64(index) * 12.0 + between(edit rng, 0, 6)
    (7.0 + steps * dx, -11.0 + steps * dy)
  })

  loads = List.filled_by(1 + rng.below(2), index => {
    height = if rng.chance(0.5) { between(edit rng, 1, 60) } else { 0.0 }
    along = signed(edit rng, 300)
    across = if height == 0.0 { signed(edit rng, 200) } else { 0.0 }
    pull = between(edit rng, -5000, 12_000)
    steps = between(edit rng, 0, 25)
    bend = signed(edit rng, 30)
    tip = if rng.chance(0.15) { between(edit rng, 5, 20) } else { 0.0 }
    Load {
      name: "L{index}",
      force_n: [along * dx - across * dy, along * dy + across * dx, pull],
      at_mm: [7.0 + steps * dx, -11.0 + steps * dy, height],
      moment_nm: [tip * dx - bend * dy, tip * dy + bend * dx, signed(edit rng, 40)],
    }
  })

  (bolts, loads)
}

// Half of a single bolt's loads go through it, and the rest tip or spin it.
fn alone(edit rng: random.Rng) -> (List<(F64, F64)>, List<Load>) {
  force = [signed(edit rng, 800), signed(edit rng, 800), between(edit rng, -2000, 8000)]
  var couple = [0.0, 0.0, 0.0]
  if rng.chance(0.5) { couple[rng.below(3)] = between(edit rng, 1, 20) }
  (
    [(7.0, -11.0)],
    [Load { name: "L0", force_n: force, at_mm: [7.0, -11.0, 0.0], moment_nm: couple }],
  )
}

// Some shanks leave the nut only just enough thread, or too little.
fn shank(edit rng: random.Rng, layers: [Layer]) -> F64 {
  if rng.chance(0.9) { return between(edit rng, 0, 5) }
  F64(layers.sum(layer => layer.thickness)) - between(edit rng, 0, 16) / 64.0
}

// A soft layer is only ever between two others, since the head would sink into it.
fn stacked(edit rng: random.Rng) -> List<Layer> {
  count = 1 + rng.below(4)
  List.filled_by(count, index => {
    kinds = if 0 < index < count - 1 { 4 } else { 3 }
    Layer {
      material: [Material.al, :fe, :fe, :soft][rng.below(kinds)],
      thickness: 5 + rng.below(20),
    }
  })
}

// Makes up a plausible joint.
fn drawn(edit rng: random.Rng, layouts: [Layout]) -> Sketch {
  diameter = between(edit rng, 8, 14)
  layout = layouts[rng.below(layouts.size)]
  (bolts, loads) = match layout {
    :spread => spread_out(edit rng)
    :row => in_a_row(edit rng)
    :single => alone(edit rng)
  }

  layers = stacked(edit rng)
  Sketch {
    diameter,
    pitch: between(edit rng, 4, 7) / 4.0,
    shank: shank(edit rng, layers),
    outer: sometimes(edit rng, 2, 6).map(diameters => diameters * diameter),
    wrench: wrench(edit rng),
    layout,
    bolts,
    layers,
    loads,
    thread: friction_range(edit rng),
    head: friction_range(edit rng),
    faces: between(edit rng, 10, 40) / 100.0,
    celsius: temperatures(edit rng),
    assumptions: Assumptions {
      load_factor: sometimes(edit rng, 10, 20, 10.0),
      yield_use: sometimes(edit rng, 60, 100, 100.0),
      load_introduction: sometimes(edit rng, 0, 10, 10.0),
      settling_um: sometimes(edit rng, 0, 15),
      seal_n: sometimes(edit rng, 0, 3000),
      slip_faces: sometimes(edit rng, 1, max(layers.size - 1, 1)),
    },
  }
}

pub fn plain(seed: Int) -> Sketch {
  var rng = random.new(seed)
  drawn(edit rng, [:spread, :spread, :spread, :spread, :spread, :row, :row, :single])
}

fn is_right_of(a: (F64, F64), b: (F64, F64), point: (F64, F64)) -> Bool {
  (b.0 - a.0) * (point.1 - a.1) < (b.1 - a.1) * (point.0 - a.0)
}

// Wraps a string round an uneven hexagon at each bolt, either way round.
fn outline(edit rng: random.Rng, sketch: Sketch) -> List<(F64, F64)> {
  margin = between(edit rng, 1, 40)
  points = List.filled_by(6 * sketch.bolts.size, index => {
    (x, y) = sketch.bolts[index / 6]
    (radius, angle) = (0.87 * sketch.diameter + margin * rng.float(), F64(index % 6) * pi / 3.0)
    (x + radius * angle.cos(), y + radius * angle.sin())
  })

  first = points.min_by(point => point.0) else panic("there's a bolt")
  var corners = List<(F64, F64)>(), corner = first
  loop {
    corners.push(corner)
    var next = corner
    for point in points {
      if next == corner or is_right_of(corner, next, point) { next = point }
    }

    if next == first {
      return if rng.chance(0.5) { corners } else { corners.reversed() }
    }

    corner = next
  }
}

// Makes up a joint with a face. Its extra loads are in round figures, so they either plainly tip a
// row or don't at all.
pub fn with_face(seed: Int) -> Sketch {
  var rng = random.new(seed)
  var sketch = drawn(edit rng, [:spread, :row, :row, :single])
  sketch.face = outline(edit rng, sketch)
  (x, y) = sketch.bolts[0]
  for index in 0..rng.below(3) {
    (fx, fy, fz) = (signed(edit rng, 2), signed(edit rng, 2), signed(edit rng, 30))
    sketch.loads.push(Load {
      name: "T{index}",
      force_n: [fx * 100.0, fy * 100.0, fz * 100.0],
      at_mm: [x, y, between(edit rng, 0, 5) * 10.0],
      moment_nm: [signed(edit rng, 10), signed(edit rng, 10), 0.0],
    })
  }

  sketch
}

// Makes up a joint whose last layer is half a diameter thick, or is up to 0.1 mm from that. Its
// shank ends in that layer, or just short of it.
pub fn with_tapped_layer(seed: Int) -> Sketch {
  var rng = random.new(seed)
  var sketch = drawn(edit rng, [:spread, :spread, :row, :single])
  above = sketch.grip()
  sketch.layers.push(Layer { material: :fe, thickness: 4 + rng.below(4) })
  sketch.diameter = (20.0 * (sketch.grip() - above) + signed(edit rng, 2)) / 10.0
  sketch.outer = sketch.outer.map(outer => max(outer, 2.0 * sketch.diameter))
  sketch.shank = above + between(edit rng, -12, 4) / 64.0 + if rng.chance(0.1) { 3.0 } else { 0.0 }
  sketch
}

// Returns the settings that pass or nearly do, or all of them if there are none.
fn likely_settings(sketch: Sketch) -> List<F64> {
  settings = sketch.wrench.settings()
  if sketch.unbalanced() is not none { return settings }

  (low, high) = sketch.rig().window()
  near = settings.filter(setting => 0.8 * low <= setting <= 1.1 * high)
  if near.is_empty() { settings } else { near }
}

// Makes up a joint with a house torque. That's one of the wrench's settings, or is just off one,
// and is then written in any unit, to three places.
pub fn with_house_torque(seed: Int) -> Sketch {
  var rng = random.new(seed)
  var sketch = drawn(edit rng, [:spread, :spread, :row, :single])
  settings = likely_settings(sketch)
  setting = settings[rng.below(settings.size)] + if rng.chance(0.2) { 0.001 } else { 0.0 }
  unit = Unit.all[rng.below(3)]
  value = (setting * sketch.wrench.unit.newton_mm / unit.newton_mm * 1000.0).round() / 1000.0
  sketch.house = HouseTorque { value, unit }
  sketch
}
