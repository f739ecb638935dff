// A slow, plain model of a joint, which shares no code with the program. The program works backward
// from each failure to a force. This goes forward, from a torque to the stresses that it causes.
// sketches.tests makes up the joints, and sketch_file.tests writes them out for the program.
import json { Json }
import math { pi }

pub type Material = fe | al | soft

pub data Layer { material: Material, thickness: Int }

// A load, as the file has it.
pub data Load { name: Text, force_n: [F64; 3]?, at_mm: [F64; 3]?, moment_nm: [F64; 3]? }

pub Load is Json

pub type Layout = spread | row | single

// A pound of force is 4.4482216 N, and an inch is 25.4 mm.
pub table Unit | symbol: Str | newton_mm: F64 {
  nm           | "N·m"       | 1000.0
  lbf_ft       | "lbf·ft"    | 4.4482216 * 25.4 * 12.0
  lbf_in       | "lbf·in"    | 4.4482216 * 25.4
}

pub data Scale { from: F64, to: F64, step: F64 }

// A wrench, as the file has it. Its settings are multiples of a quarter, which floats hold exactly.
pub data Wrench {
  name: Text = "W",
  unit: Unit,
  scatter_percent: F64,
  scale: Scale?,
  presets: List<F64>?,
}

pub Wrench is Json

pub fn Wrench.settings(self) -> List<F64> {
  var settings: List<F64> = @presets else []
  if @scale is some(scale) {
    var mark = scale.from
    while mark <= scale.to {
      settings.push(mark)
      mark += scale.step
    }
  }

  settings
}

// A house torque, as the file has it.
pub data HouseTorque { value: F64, unit: Unit }

pub HouseTorque is Json

// Each is none if the file leaves it out.
pub data Assumptions {
  load_factor: F64?,
  yield_use: F64?,
  load_introduction: F64?,
  settling_um: F64?,
  seal_n: F64?,
  slip_faces: F64?,
}

pub Assumptions is Json

// All that the model knows about a joint.
pub data Sketch {
  diameter: F64,
  pitch: F64,
  shank: F64,
  house: HouseTorque? = none,
  outer: F64?,
  wrench: Wrench,
  layout: Layout,
  bolts: List<(F64, F64)>,
  face: List<(F64, F64)>? = none,
  layers: List<Layer>,
  loads: List<Load>,
  thread: [F64; 2],
  head: [F64; 2],
  faces: F64,
  celsius: [Int; 3],  // at assembly, coldest and hottest
  assumptions: Assumptions,
}

// The defaults are README.md's.
pub fn Sketch.load_factor(self) -> F64 { @assumptions.load_factor else 1.2 }
pub fn Sketch.yield_use(self) -> F64 { @assumptions.yield_use else 0.9 }
pub fn Sketch.load_introduction(self) -> F64 { @assumptions.load_introduction else 0.5 }

pub fn Sketch.settling(self) -> F64 {
  @assumptions.settling_um else (9.5 + 2.5 * F64(@layers.size))
}

pub fn Sketch.seal(self) -> F64 { @assumptions.seal_n else 0.0 }
pub fn Sketch.slip_faces(self) -> F64 { @assumptions.slip_faces else 1.0 }

// Returns the setting that turns a bolt just as hard as the house torque does, if there is one.
pub fn Sketch.house_setting(self) -> F64? {
  house = try @house
  torque = house.value * house.unit.newton_mm
  @wrench.settings()
    .first_where(each => (each * @wrench.unit.newton_mm).is_near(torque, torque * 1e-12))
}

// The materials' figures are those that sketch_file.tests writes, for 0 and 200 °C.
fn at_heat(cold: F64, hot: F64, celsius: Int) -> F64 {
  cold + (hot - cold) * F64(max(celsius, 0)) / 200.0
}

fn disc(diameter: F64) -> F64 { pi * diameter * diameter / 4.0 }

pub fn Sketch.grip(self) -> F64 { F64(@layers.sum(layer => layer.thickness)) }

// The last of two or more layers is tapped if it's half a diameter thick, to within 50 µm.
pub fn Sketch.is_tapped(self) -> Bool {
  @layers is [_, .., last]
    and (1000.0 * F64(last.thickness) - 500.0 * @diameter).round().abs() <= 50.0
}

// Returns how far below the head the bolt meets a thread, in the nut or in a tapped layer.
pub fn Sketch.thread_depth(self) -> F64 {
  drilled = if @is_tapped() { @layers[..@layers.size - 1] } else { @layers[..] }
  F64(drilled.sum(layer => layer.thickness))
}

fn Sketch.area_at(self, depth: F64) -> F64 {
  cone = @diameter * 1.5 + 2.0 * (pi / 6.0).tan() * min(depth, @grip() - depth)
  disc(min(cone, @outer else cone)) - disc(@diameter + 1.0)
}

// Returns the two ends of each side of the face, if there is one.
fn Sketch.sides(self) -> List<((F64, F64), (F64, F64))> {
  corners = @face else return []
  List.filled_by(corners.size, index => (corners[index], corners[(index + 1) % corners.size]))
}

// A line that goes right from a point on the face crosses the outline an odd number of times.
fn Sketch.is_on_face(self, x: F64, y: F64) -> Bool {
  crossings = @sides().count(((a, b)) => {
    (a.1 > y) != (b.1 > y) and x < a.0 + (y - a.1) / (b.1 - a.1) * (b.0 - a.0)
  })

  crossings % 2 == 1
}

// A layer bears on a ring no wider than any two bolts are apart, and on none that would cross the
// outline at any bolt. Its spring takes no notice.
fn Sketch.bearing_at(self, depth: F64) -> F64 {
  var area = @area_at(depth)
  for index, (x, y) in @bolts {
    for other in @bolts[index + 1..] {
      area = min(area, disc((x - other.0).hypot(y - other.1)) - disc(@diameter + 1.0))
    }

    for (a, b) in @sides() {
      (dx, dy) = (b.0 - a.0, b.1 - a.1)
      part = (((x - a.0) * dx + (y - a.1) * dy) / (dx * dx + dy * dy)).clamp(0.0, 1.0)
      to_side = (a.0 + part * dx - x).hypot(a.1 + part * dy - y)
      area = min(area, disc(2.0 * to_side) - disc(@diameter + 1.0))
    }
  }

  area
}

// The joint at one temperature. Its layers are added up in slices of 0.05 mm.
pub data Heated {
  celsius: Int,
  bolt: F64,
  layers: F64,
  growth: F64,
  crushing: List<F64>,  // for each layer
  yielding: F64,
}

fn Sketch.heated(self, celsius: Int) -> Heated {
  var give = 0.0, growth = 0.0, crushing = List<F64>(), top = 0.0
  for layer in @layers {
    (modulus, strength, expansion) = match layer.material {
      :fe => (at_heat(200e3, 180e3, celsius), at_heat(900.0, 800.0, celsius), 12e-6)
      :al => (at_heat(70e3, 60e3, celsius), at_heat(450.0, 350.0, celsius), 23e-6)
      :soft => (at_heat(20e3, 18e3, celsius), at_heat(25.0, 20.0, celsius), 15e-6)
    }

    for slice in 0..layer.thickness * 20 {
      give += 0.05 / (modulus * @area_at(top + (F64(slice) + 0.5) * 0.05))
    }

    bottom = top + F64(layer.thickness)
    crushing.push(strength * min(@bearing_at(top), @bearing_at(bottom)))
    growth += (expansion - 11e-6) * F64(layer.thickness * (celsius - @celsius[0]))
    top = bottom
  }

  root = disc(@diameter - 1.22687 * @pitch)
  lengths = (0.5 * @diameter + @shank + 0.4 * @diameter) / disc(@diameter)
    + (top - @shank + 0.5 * @diameter) / root
  Heated {
    celsius,
    bolt: lengths / at_heat(210e3, 190e3, celsius),
    layers: give,
    growth,
    crushing,
    yielding: @yielding(celsius),
  }
}

// What one load puts on one bolt. Its tension is negative where the faces are pressed together.
pub data Share { load: Text, bolt: Int, tension: F64, shear: F64, heel: Heel? }

// A load's heel.
pub data Heel { lever: F64, push: F64 }

// Returns the heel for a moment that lifts the side towards (x, y). It walks all of the bolts the
// other way, in steps of 10 nm, until one leaves the face.
fn Sketch.heel(self, x: F64, y: F64) -> Heel {
  moment = x.hypot(y)
  (dx, dy) = (-x / moment * 1e-5, -y / moment * 1e-5)
  steps = threshold(n => @bolts.any(b => not @is_on_face(b.0 + n * dx, b.1 + n * dy)))
  lever = steps * 1e-5 / 3.0
  Heel { lever, push: moment / lever }
}

fn times(given: [F64; 3]?, factor: F64) -> (F64, F64, F64) {
  [x, y, z] = (given else [0.0; 3])
  (x * factor, y * factor, z * factor)
}

// Shares one load by Cramer's rule. Returns none if the shares and a heel can't balance it.
pub fn Sketch.shares(self, load: Load) -> List<Share>? {
  n = F64(@bolts.size)
  (cx, cy) = (@bolts.sum(b => b.0) / n, @bolts.sum(b => b.1) / n)
  bolts = @bolts.map(b => (b.0 - cx, b.1 - cy))
  (xx, yy, xy) = (bolts.sum(b => b.0 * b.0), bolts.sum(b => b.1 * b.1), bolts.sum(b => b.0 * b.1))
  (fx, fy, fz) = times(load.force_n, @load_factor())
  (mx, my, mz) = times(load.moment_nm, 1e3 * @load_factor())
  at = load.at_mm else [cx, cy, 0.0]
  (x, y, z) = (at[0] - cx, at[1] - cy, at[2])
  (along_x, along_y, turn) = (fz * x - fx * z - my, fz * y - fy * z + mx, x * fy - y * fx + mz)
  determinant = xx * yy - xy * xy
  (a, b) = match @layout {
    :spread =>
      ((along_x * yy - along_y * xy) / determinant, (along_y * xx - along_x * xy) / determinant)
    :row => (along_x / (xx + yy), along_y / (xx + yy))
    :single => (0.0, 0.0)
  }

  spin = if @layout is :single { 0.0 } else { turn / (xx + yy) }
  (left_x, left_y) = (along_x - a * xx - b * xy, along_y - a * xy - b * yy)
  is_tipped = left_x.abs() > 1.0 or left_y.abs() > 1.0
  if (turn - spin * (xx + yy)).abs() > 1.0 or (is_tipped and @face is none) { return none }

  heel: Heel? = if is_tipped { @heel(left_x, left_y) } else { none }
  pull = fz + (heel?.push else 0.0)
  List.filled_by(bolts.size, bolt => {
    (bx, by) = bolts[bolt]
    shear = (fx / n - spin * by).hypot(fy / n + spin * bx)
    Share { load: load.name, bolt, tension: pull / n + a * bx + b * by, shear, heel }
  })
}

// Returns the first load that the bolts can't balance.
pub fn Sketch.unbalanced(self) -> Load? { @loads.first_where(load => @shares(load) is none) }

// A joint whose loads are balanced, ready to be tried at any clamping force.
pub data Rig { sketch: Sketch, built: Heated, heats: List<Heated>, shares: List<Share> }

pub fn Sketch.rig(self) -> Rig {
  var heats = List<Heated>()
  for celsius in min(@celsius[0], @celsius[1])..=max(@celsius[0], @celsius[2]) by 10 {
    heats.push(@heated(celsius))
  }

  shares = @loads.flat_map(load => @shares(load) else panic("the loads are balanced"))
  Rig { sketch: self, built: @heated(@celsius[0]), heats, shares }
}

fn Sketch.core(self) -> F64 { @diameter - 0.93819 * @pitch }

fn Sketch.thread_arm(self, friction: F64) -> F64 {
  0.159155 * @pitch + 0.57735 * (@diameter - 0.64952 * @pitch) * friction
}

// Returns the force that a setting gives. `error` runs from -1 to 1 across the wrench's scatter.
pub fn Sketch.clamp(self, setting: F64, thread: F64, head: F64, error: F64) -> F64 {
  torque = setting * (1.0 + error * @wrench.scatter_percent / 100.0) * @wrench.unit.newton_mm
  torque / (@thread_arm(thread) + head * (@diameter * 2.5 + 1.0) / 4.0)
}

// Returns the pull that would stress the bolt as much as its twist does.
fn Sketch.twist(self, force: F64, thread: F64) -> F64 {
  force * @thread_arm(thread) / (pi * @core().powi(3) / 12.0) * disc(@core()) * F64.sqrt(3.0)
}

fn Sketch.yielding(self, celsius: Int) -> F64 { at_heat(660.0, 540.0, celsius) * disc(@core()) }

fn Rig.tightening_margin(self, force: F64, thread: F64) -> F64 {
  allowed = @sketch.yield_use() * @sketch.yielding(@built.celsius)
  allowed - force.hypot(@sketch.twist(force, thread))
}

// The thread travels as far as the bolt stretches and the layers squeeze, and stops at the shank.
fn Rig.thread_margin(self, force: F64) -> F64 {
  give = @built.bolt + @built.layers
  (@sketch.thread_depth() - force * give - @sketch.shank) / give
}

// How far one bolt is from each failure in service, in newtons.
data Margins { slip: F64, opening: F64, stretch: F64, crushing: List<F64> }

fn Rig.in_service(self, force: F64, twist: F64, heat: Heated, share: Share) -> Margins {
  give = heat.bolt + heat.layers
  fresh = (force * (@built.bolt + @built.layers) + heat.growth) / give
  bolt_part = @sketch.load_introduction() * heat.layers / give
  pull = max(share.tension, 0.0)  // A load that presses may be taken away at any time.
  in_bolt = max(fresh + bolt_part * pull, 0.0)
  on_faces = fresh - @sketch.settling() / 1e3 / give - (1.0 - bolt_part) * pull
  from_heel = (share.heel?.push else 0.0) / F64(@sketch.bolts.size)
  var crushing = heat.crushing.map(bearable => bearable - in_bolt)
  for index in 1..crushing.size - 1 { crushing[index] -= from_heel }
  Margins {
    slip: on_faces - share.shear / @sketch.faces / @sketch.slip_faces(),
    opening: on_faces - @sketch.seal(),
    stretch: heat.yielding - in_bolt.hypot(twist / 2.0),
    crushing,
  }
}

// Returns the least margin against being too loose, and the least against being too tight.
fn Rig.margins_at(self, force: F64, thread: F64) -> (F64, F64) {
  twist = @sketch.twist(force, thread)
  var loose = F64.infinity(), tight = min(@tightening_margin(force, thread), @thread_margin(force))
  for heat in @heats {
    for share in @shares {
      margins = @in_service(force, twist, heat, share)
      loose = min(loose, min(margins.slip, margins.opening))
      tight = min(tight, margins.stretch)
      for margin in margins.crushing { tight = min(tight, margin) }
    }
  }

  (loose, tight)
}

// Returns a setting's least margin against any failure, in newtons. It tries friction and the
// wrench's error between their extremes too.
pub fn Rig.margin(self, setting: F64) -> F64 {
  var margin = F64.infinity()
  for trial in 0..27 {
    thread = @sketch.thread[0] + (@sketch.thread[1] - @sketch.thread[0]) * F64(trial % 3) / 2.0
    head = @sketch.head[0] + (@sketch.head[1] - @sketch.head[0]) * F64(trial / 3 % 3) / 2.0
    (loose, tight) = @margins_at(@sketch.clamp(setting, thread, head, F64(trial / 9 - 1)), thread)
    margin = min(margin, min(loose, tight))
  }

  margin
}

// Finds, by halving, the force at which `is_past` starts to hold.
fn threshold(is_past: fn(F64) -> Bool) -> F64 {
  var low = 0.0, high = 1e8
  for _ in 0..40 {
    middle = (low + high) / 2.0
    if is_past(middle) { high = middle } else { low = middle }
  }

  high
}

pub fn Rig.least(self) -> F64 { threshold(force => @margins_at(force, 0.0).0 >= 0.0) }

pub fn Rig.most(self, thread: F64) -> F64 { threshold(force => @margins_at(force, thread).1 < 0.0) }

pub fn Rig.most_torque(self, thread: F64) -> F64 {
  @most(thread) / @sketch.clamp(1.0, thread, @sketch.head[0], 1.0)
}

// Returns the ends of the range of torques that pass, whether or not the wrench has them.
pub fn Rig.window(self) -> (F64, F64) {
  Sketch { thread, head, .. } = @sketch
  low = @least() / @sketch.clamp(1.0, thread[1], head[1], -1.0)
  (low, min(@most_torque(thread[0]), @most_torque(thread[1])))
}

// Returns all that goes wrong at one force and temperature, in the report's words.
pub fn Rig.failures(self, force: F64, thread: F64, celsius: Int) -> List<Text> {
  var failures = List<Text>()
  if @tightening_margin(force, thread) < 0.0 {
    failures.push("a bolt is overstretched while it's being tightened")
  }

  if @thread_margin(force) < 0.0 {
    failures.push(
      if @sketch.is_tapped() {
        "the shank jams in the tapped hole"
      } else {
        "the nut runs out of thread"
      }
    )
  }

  heat = @sketch.heated(celsius)
  seal = if @sketch.seal() > 0.0 { " its seal" } else { "" }
  for share in @shares {
    margins = @in_service(force, @sketch.twist(force, thread), heat, share)
    bolt = "bolt B{share.bolt}"
    when = "under \"{share.load}\" at {celsius} °C"
    if margins.slip < 0.0 and share.shear > 1e-6 {
      failures.push("the joint slips at {bolt} {when}")
    }

    if margins.opening < 0.0 { failures.push("the joint opens{seal} at {bolt} {when}") }
    if margins.stretch < 0.0 { failures.push("{bolt} is overstretched {when}") }
    for index, margin in margins.crushing {
      layer = "layer {index + 1} ({@sketch.layers[index].material.name})"
      if margin < 0.0 { failures.push("{layer} is crushed at {bolt} {when}") }
    }
  }

  failures
}
