// Works out the least and the greatest clamping force that a bolt may be tightened to. Every force
// here is for one bolt, in newtons, at the moment when the wrench lets go.
import ./joint { Demand, Joint }
import ./material { Celsius }
import ./stack { Stack }

// Where a failure would come first. `load` and `bolt` are positions in the joint's lists.
pub data Case { load: Size, bolt: Size, celsius: Celsius }

pub type Failure =
  | slips(Case)
  | opens(Case)
  | yields_on_tightening
  | runs_out_of_thread
  | jams_in_tapped_hole
  | yields_in_service(Case)
  | crushes(layer: Size, Case)

// A limit is a whole number of newtons, rounded to the safe side.
pub type Limit { pub readonly force: F64, pub readonly failure: Failure } where not force.is_nan()
  claim @force == @force.floor()

pub spec fn Limit.newtons(self) -> Int { @force.to_int_clamped() }

fn Limit.at_least(force: F64, failure: Failure) -> Limit { Limit { force: force.ceil(), failure } }

// A limit of zero means that the joint fails however lightly it's tightened.
pub fn Limit.at_most(force: F64, failure: Failure) -> Limit {
  claim if 0.0 <= force <= 1e12 { force - 1.01 <= result.force <= force }
  claim if force < 0.0 { result.force == 0.0 }

  Limit { force: max(force, 0.0).floor(), failure }
}

// The joint at one temperature. A bolt that was tightened to a force f then clamps with
// `kept * f + thermal - settled`.
pub data State {
  celsius: Celsius,
  kept: F64,     // below 1 where heat has softened the springs
  thermal: F64,  // negative where the bolt has grown more than the layers
  settled: F64,
  bolt_part: F64,  // the part of a pull that goes into the bolt
}

pub fn state_at(joint: Joint, celsius: Celsius) -> State {
  assembly = joint.temperatures.assembly
  springs = joint.stack.springs(celsius)
  State {
    celsius,
    kept: joint.stack.springs(assembly).total() / springs.total(),
    thermal: joint.stack.thermal_stretch(celsius - assembly) / springs.total(),
    settled: joint.settling_um() / 1000.0 / springs.total(),
    bolt_part: joint.assumptions.load_introduction * springs.bolt_part(),
  }
}

// The worst temperature needn't be the hottest or the coldest, since a plastic swells and softens
// at once. So every whole degree is tried, and every row of a material, where a trend may turn. The
// ends come first, so that they're named in a tie.
pub fn states(joint: Joint) -> List<State> {
  range = joint.temperatures
  var states = [range.assembly, range.min, range.max].map(celsius => state_at(joint, celsius))
  var celsius = range.coldest().ceil()
  while celsius < range.hottest() {
    states.push(state_at(joint, celsius))
    celsius += 1.0
  }

  for at_c in joint.stack.row_temperatures() {
    if range.coldest() < at_c < range.hottest() { states.push(state_at(joint, at_c)) }
  }

  states
}

fn State.case(self, demand: Demand) -> Case {
  Case { load: demand.load, bolt: demand.bolt, celsius: @celsius }
}

// Returns the force to tighten to, so that `clamp` is left on the faces after settling and a pull.
fn State.force_to_keep(self, clamp: F64, tension: F64) -> F64 {
  (clamp + (1.0 - @bolt_part) * tension + @settled - @thermal) / @kept
}

// Returns what heat and a pull add to the bolt's force. Settling may not have happened yet.
fn State.added(self, tension: F64) -> F64 { @thermal + @bolt_part * tension }

// Rounding can only be bounded for numbers of a bounded size. These go far beyond any real joint.
spec fn State.is_ordinary(self, demand: Demand) -> Bool {
  0.01 <= @kept <= 100.0
    and @thermal.abs() <= 1e9
    and 0.0 <= @settled <= 1e9
    and 0.0 <= @bolt_part <= 1.0
    and 0.0 <= demand.tension <= 1e9
    and 0.0 <= demand.shear <= 1e9
}

// Goes forward from a force to what's left on the faces, after heat, settling and the load.
spec fn State.on_faces(self, force: F64, demand: Demand) -> F64 {
  @kept * force + @thermal - @settled - (1.0 - @bolt_part) * demand.tension
}

// Goes forward from a force to what the bolt carries, after heat and the load, before any settling.
spec fn State.in_bolt(self, force: F64, demand: Demand) -> F64 {
  @kept * force + @thermal + @bolt_part * demand.tension
}

// What's left keeps the seal, and friction at its lowest carries the shear.
spec fn holds(joint: Joint, demand: Demand, on_faces: F64) -> Bool {
  on_faces >= joint.assumptions.seal_n
    and on_faces >= demand.shear / (joint.friction.faces.min * F64(joint.assumptions.slip_faces))
}

// Returns the least force that keeps one bolt from opening or slipping, under one load.
fn State.needed(self, joint: Joint, demand: Demand) -> Limit {
  // To within a hundredth of a newton, this force holds the joint, and a newton less doesn't.
  claim if @is_ordinary(demand) { holds(joint, demand, @on_faces(result.force, demand) + 0.01) }
  claim if @is_ordinary(demand) {
    not holds(joint, demand, @on_faces(result.force - 1.0, demand) - 0.01)
  }

  seal = joint.assumptions.seal_n
  against_slip = demand.shear / (joint.friction.faces.min * F64(joint.assumptions.slip_faces))
  case = @case(demand)
  Limit.at_least(
    @force_to_keep(max(against_slip, seal), demand.tension),
    if against_slip > seal + negligible_force { :slips(case) } else { :opens(case) },
  )
}

// Returns the least force that keeps the joint from opening, and from slipping at any one bolt.
pub fn least(joint: Joint, states: [State], demands: [Demand]) -> Limit {
  require states.size > 0, demands.size > 0

  // It's enough for every load at every bolt and temperature.
  claim every state in states {
    every demand in demands { result.force >= state.needed(joint, demand).force }
  }

  // It's no more than one of them needs, and that one is the failure that's named.
  claim any state in states {
    any demand in demands { identical(result, state.needed(joint, demand)) }
  }

  var worst = states[0].needed(joint, demands[0])
  for state in states {
    for demand in demands {
      limit = state.needed(joint, demand)
      if limit.force > worst.force { worst = limit }
    }
  }

  worst
}

// Rounding leaves a trace of shear in a load that has none, and that shouldn't be called slip.
const negligible_force = 1e-3

// Half of the twist from tightening is taken to stay in the bolt. The half is VDI 2230's.
const twist_kept = 0.5

spec fn is_at_capacity(pull: F64, twist: F64, capacity: F64) -> Bool {
  (pull * pull + twist * twist - capacity * capacity).abs() <= 1e-6 * capacity * capacity
}

// Returns the largest f for which a pull of `kept * f + added` and a twist that's worth `twist * f`
// combine, by von Mises, to no more than `capacity`.
fn yield_force(capacity: F64, twist: F64, kept: F64 = 1.0, added: F64 = 0.0) -> F64 {
  spec is_ordinary = 1.0 <= capacity <= 1e9 and 0.01 <= twist <= 10.0 and 0.01 <= kept <= 100.0

  // The force takes the bolt to its capacity. That's only tested where cooling has slackened it.
  claim if is_ordinary and 0.0 <= added < capacity {
    result >= -1e-6 * capacity and is_at_capacity(kept * result + added, twist * result, capacity)
  }

  tested claim if is_ordinary and -1e9 <= added < 0.0 {
    result > 0.0 and is_at_capacity(max(kept * result + added, 0.0), twist * result, capacity)
  }

  if added >= capacity { return 0.0 }

  // A bolt that has gone slack isn't pushed on, and has only its twist.
  if kept * capacity / twist + added <= 0.0 { return capacity / twist }

  squares = kept * kept + twist * twist
  ((squares * capacity * capacity - (twist * added).powi(2)).sqrt() - kept * added) / squares
}

// More friction in the thread twists the bolt harder, and so lowers the force that it can take.
fn twist_of(joint: Joint, thread_friction: F64) -> F64 {
  F64.sqrt(3.0) * joint.stack.bolt.torsion(thread_friction) * joint.stack.bolt.stress_area()
}

fn tightening_limit(joint: Joint, twist: F64) -> Limit {
  strength = joint.stack.bolt_material.at(joint.temperatures.assembly).strength
  capacity = joint.assumptions.yield_use * strength * joint.stack.bolt.stress_area()
  Limit.at_most(yield_force(capacity, twist), :yields_on_tightening)
}

// The nut or the tapped thread travels as far as the bolt stretches and the layers squeeze. Once it
// jams on the shank, more torque gives no more force.
fn travel_limit(joint: Joint) -> Limit {
  spec layers = joint.stack.layers
  spec above = layers[..layers.size - 1].sum(layer => layer.thickness)
  spec shank = joint.stack.bolt.shank_mm
  spec give = joint.stack.springs(joint.temperatures.assembly).total()

  // To within a nanometre, no force up to this one draws the shank into a tapped layer.
  claim if joint.stack.is_tapped() and 1e-12 <= give <= 1e3 and 0.0 <= above <= 1e5 {
    result.force == 0.0 or shank + result.force * give <= above + 1e-6
  }

  free_thread = joint.stack.thread_depth() - joint.stack.bolt.shank_mm
  compliance = joint.stack.springs(joint.temperatures.assembly).total()
  failure: Failure = if joint.stack.is_tapped() {
    :jams_in_tapped_hole
  } else {
    :runs_out_of_thread
  }

  Limit.at_most(free_thread / compliance, failure)
}

fn State.stretch_limit(self, stack: Stack, pulled: Demand, twist: F64) -> Limit {
  capacity = stack.bolt_material.at(@celsius).strength * stack.bolt.stress_area()
  force = yield_force(capacity, twist_kept * twist, @kept, @added(pulled.tension))
  Limit.at_most(force, :yields_in_service(@case(pulled)))
}

// Returns the force to tighten to, so that the bolt's force under a pull and `from_heel` add up to
// `bearable`.
fn State.force_to_reach(self, bearable: F64, pulled: Demand, from_heel: F64) -> F64 {
  claim if @is_ordinary(pulled) and 0.0 <= bearable <= 1e9 and 0.0 <= from_heel <= 1e9 {
    (@in_bolt(result, pulled) + from_heel).is_near(bearable, 0.01)
  }

  (bearable - from_heel - @added(pulled.tension)) / @kept
}

fn State.crush_limit(self, stack: Stack, demand: Demand, layer: Size) -> Limit {
  crushing = stack.layers[layer].material.at(@celsius).strength * stack.bearing_area(layer)
  from_heel = if stack.bears_heel(layer) { demand.heel_part } else { 0.0 }
  Limit.at_most(@force_to_reach(crushing, demand, from_heel), :crushes(layer, @case(demand)))
}

fn hardest_pull(demands: [Demand]) -> Demand {
  claim any demand in demands { identical(result, demand) }
  claim every demand in demands { not (demand.tension > result.tension) }

  demands.max_by(demand => demand.tension) else panic("a joint has a load")
}

// Returns what a load adds to the force on a layer that bears the heel.
fn State.press(self, demand: Demand) -> F64 { @bolt_part * demand.tension + demand.heel_part }

// Only a load with a heel can press harder than the hardest pull does.
fn with_heels(demands: [Demand]) -> List<Demand> {
  claim every demand in demands {
    if demand.heel_part > 0.0 {
      any kept in result { identical(kept, demand) }
    }
  }

  demands.filter(demand => demand.heel_part > 0.0)
}

// This depends on the temperature, which changes how much of a pull goes into the bolt.
fn State.hardest_press(self, pulled: Demand, heeled: [Demand]) -> Demand {
  claim identical(result, pulled) or any demand in heeled { identical(result, demand) }
  claim not (@press(pulled) > @press(result))
  claim every demand in heeled { not (@press(demand) > @press(result)) }

  var hardest = pulled
  for demand in heeled {
    wins_tie = @press(demand) == @press(hardest) and demand.tension > hardest.tension
    if @press(demand) > @press(hardest) or wins_tie { hardest = demand }
  }

  hardest
}

// Returns the lowest of the bolt's limit and each layer's, at one temperature.
fn State.service_limit(self, stack: Stack, pulled: Demand, heeled: [Demand], twist: F64) -> Limit {
  spec worst_press = @hardest_press(pulled, heeled)

  claim result.force <= @stretch_limit(stack, pulled, twist).force
  claim every layer in 0..stack.layers.size {
    result.force <= @layer_limit(stack, pulled, worst_press, layer).force
  }

  claim identical(result, @stretch_limit(stack, pulled, twist))
    or any layer in 0..stack.layers.size {
      identical(result, @layer_limit(stack, pulled, worst_press, layer))
    }

  pressed = @hardest_press(pulled, heeled)
  var worst = @stretch_limit(stack, pulled, twist)
  for layer in 0..stack.layers.size {
    demand = if stack.bears_heel(layer) { pressed } else { pulled }
    worst = lower(worst, @crush_limit(stack, demand, layer))
  }

  worst
}

// The first and last layers are at their worst under the hardest pull, and the others under the
// hardest press.
spec fn State.layer_limit(
  self,
  stack: Stack,
  pulled: Demand,
  pressed: Demand,
  layer: Size,
) -> Limit {
  if layer == 0 or layer == stack.layers.size - 1 {
    @crush_limit(stack, pulled, layer)
  } else {
    @crush_limit(stack, pressed, layer)
  }
}

// Returns the greatest force that doesn't overstretch a bolt, jam its shank or crush a layer.
pub fn most(joint: Joint, states: [State], demands: [Demand], thread_friction: F64) -> Limit {
  spec bolt_twist = twist_of(joint, thread_friction)
  spec worst_pull = hardest_pull(demands)
  spec heel_demands = with_heels(demands)

  // It's within both limits on tightening, and the limit in service at every temperature.
  claim result.force <= tightening_limit(joint, bolt_twist).force
  claim result.force <= travel_limit(joint).force
  claim every state in states {
    result.force <= state.service_limit(joint.stack, worst_pull, heel_demands, bolt_twist).force
  }

  // It's no lower than one of them, and that one is the failure that's named.
  claim identical(result, tightening_limit(joint, bolt_twist))
    or identical(result, travel_limit(joint))
    or any state in states {
      identical(result, state.service_limit(joint.stack, worst_pull, heel_demands, bolt_twist))
    }

  twist = twist_of(joint, thread_friction)
  pulled = hardest_pull(demands)
  heeled = with_heels(demands)
  var worst = lower(tightening_limit(joint, twist), travel_limit(joint))
  for state in states {
    worst = lower(worst, state.service_limit(joint.stack, pulled, heeled, twist))
  }

  worst
}

fn lower(first: Limit, second: Limit) -> Limit {
  if second.force < first.force { second } else { first }
}
