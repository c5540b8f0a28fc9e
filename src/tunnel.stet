// The running tunnel: carts on the track, and air that goes round through them and the heater.
import ./heater { Stream }
import ./load { Load }
import ./plan { Direction, Minutes, Plan }
import ./track { Cart, End, Track }

// Time steps in a cart's whole stay, so that accuracy is alike for short and long intervals.
const steps_per_stay = 2000

// The fruit's loss and the air's gain may differ by this share of one cart's load.
const water_tolerance = 1e-6

pub type Tunnel {
  track: Track<Load>,
  exhaust: Stream,  // from the last step. Part of it is reused in the next.
}

// What happened between one push and the next.
pub data Cycle {
  fruit_lost_kg: F64,
  air_gained_kg: F64,
  vented_kg: F64,  // of water, beyond what the outside air brought in
  heat_kj: F64,
}

// Only numbers too extreme for floats are known to cause this.
pub data Unbalanced { fruit_lost_kg: F64, air_gained_kg: F64 }

pub Unbalanced is Shown {
  fn text(self) -> LogLine {
    "the water doesn't balance: the fruit lost {@fruit_lost_kg} kg, and the air gained {@air_gained_kg} kg. Look for an extreme number in the plan"
  }
}

// It has as many places as the plan says, and every cart in it carries all of the plan's sizes.
pub spec fn Tunnel.follows(self, plan: Plan) -> Bool {
  @track.places == plan.tunnel.places
    and every cart in @track.carts { cart.load.has_sizes_of(plan) }
}

pub fn Tunnel.new(plan: Plan) -> Tunnel {
  claim result.follows(plan)

  exhaust = Stream { air: heater.outside_air(plan), kg_per_second: 0.0 }
  Tunnel { track: Track.new<Load>(plan.tunnel.places), exhaust }
}

// Pushes in a wet cart, and returns the one that leaves, if the tunnel was full.
pub fn Tunnel.push(edit self, plan: Plan) -> Cart<Load>? {
  proved require @follows(plan)
  claim @follows(plan)
  claim if result is some(cart) { cart.load.has_sizes_of(plan) }

  @track.push(Load.new(plan))
}

fn Tunnel.water_kg(self) -> F64 { @track.carts.sum(cart => cart.load.water_kg()) }

table air_inlet(direction: Direction) -> End {
  :against_carts => :exit
  :with_carts    => :entrance
}

// Runs the fan and the burner until the next push is due.
pub fn Tunnel.run(edit self, plan: Plan, minutes: Minutes) -> Cycle {
  proved require @follows(plan)
  claim @follows(plan)
  claim if succeeds {
    (result.fruit_lost_kg - result.air_gained_kg).abs() <= 1e-6 * plan.tunnel.cart_load_kg
  }

  steps = steps_per_stay.ceil_div(plan.tunnel.places)
  seconds = F64(minutes) * 60.0 / F64(steps)

  water_before_kg = @water_kg()
  var air_gained_kg = 0.0, vented_kg = 0.0, heat_kj = 0.0
  for _ in 0..steps {
    supply = heater.supply(plan, @exhaust)
    air_kg = supply.stream.kg_per_second * seconds
    var air = supply.stream.air
    @track.edit_loads(air_inlet(plan.tunnel.air_direction), (edit load) => {
      air = load.dry(plan, air, air_kg, seconds)
    })

    @exhaust = Stream { ..supply.stream, air }
    air_gained_kg += air_kg * (air.humidity - supply.stream.air.humidity)
    vented_kg += supply.vented_kg_per_second * seconds
    heat_kj += supply.heat_kw * seconds
  }

  // The two sides are measured apart: one from the shells, and one from the air at the two ends.
  fruit_lost_kg = water_before_kg - @water_kg()
  is_balanced = (fruit_lost_kg - air_gained_kg).abs() <= water_tolerance * plan.tunnel.cart_load_kg
  if not is_balanced { fail Unbalanced { fruit_lost_kg, air_gained_kg } }

  Cycle { fruit_lost_kg, air_gained_kg, vented_kg, heat_kj }
}
