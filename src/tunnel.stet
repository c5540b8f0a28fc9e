// The running tunnel: carts on the track, and air that goes round through them and the heater.
import ./balance { Balance }
import ./heater { Stream }
import ./load { Load }
import ./plan { Direction, Minutes, Plan }
import ./track { Cart, End, Track }

// The fewest time steps in a cart's whole stay, so that short and long intervals are as accurate.
const steps_per_stay = 2000

// Air takes a step to go round, so air that's reused holds its water and heat for many steps. That
// delay comes from the method. To keep it short, all the air is replaced this often in a stay.
const air_changes_per_stay = 500.0

pub type Tunnel {
  pub readonly track: Track<Load>,
  exhaust: Stream,  // from the last step. Part of it is reused in the next.
}

// What happened between one push and the next, or in one minute of a lot.
pub data Cycle {
  fruit_lost_kg: F64,
  air_gained_kg: F64,
  vented_kg: F64,  // of water, beyond what the outside air brought in
  heat_kj: F64,    // from the burner
  vented_kj: F64,  // beyond what the outside air brought in
  kept_kj: F64,    // what the fruit and the air in the duct gained

  is_burner_at_limit: Bool,  // it gave its full `max_output_kw` throughout
  duct: Duct,                // at the end
}

// What's in the air that has left the carts, and hasn't yet been vented or reused.
pub data Duct { water_kg: F64, heat_kj: F64 }

// It has as many places as the plan says, and every cart in it carries all of the plan's sizes.
pub spec fn Tunnel.follows(self, plan: Plan) -> Bool {
  @track.places == plan.tunnel.places
    and every cart in @track.carts { cart.load.has_sizes_of(plan) }
}

// Whether the cart with this number is on the track.
pub spec fn Tunnel.holds(self, number: Int) -> Bool { @track.departed <= number < @track.entered }

// Every simulation begins here.
pub fn Tunnel.new(plan: Plan) -> Tunnel {
  proved require plan.is_small_enough()
  proved require plan.has_likely_units()
  proved require plan.has_clear_names()
  claim result.follows(plan)

  exhaust = Stream { air: heater.outside_air(plan), kg_per_second: 0.0 }
  Tunnel { track: Track.new<Load>(plan.tunnel.places), exhaust }
}

// Pushes in a wet cart, and returns the one that leaves, if the tunnel was full.
pub fn Tunnel.push(edit self, plan: Plan) -> Cart<Load>? {
  proved require @follows(plan)
  claim @follows(plan)
  claim if result is some(cart) { cart.load.has_sizes_of(plan) }

  // One wet cart joins the back of the line, and no cart but the front one leaves it.
  spec wet = Cart { number: (old self).track.entered, load: Load.new(plan) }
  claim if result is some(cart) {
    identical([cart] + @track.carts, (old self).track.carts + [wet])
  } else {
    identical(@track.carts, (old self).track.carts + [wet])
  }

  @track.push(Load.new(plan))
}

// Puts a cart of wet fruit in an empty place, behind any others.
pub fn Tunnel.put_in(edit self, plan: Plan, load_kg: F64) {
  proved require @follows(plan) and @track.carts.size < @track.places
  claim @follows(plan) and @track.departed == (old self).track.departed

  spec wet = Cart { number: (old self).track.entered, load: Load.weighing(plan, load_kg) }
  claim identical(@track.carts, (old self).track.carts + [wet])

  _ = @track.push(Load.weighing(plan, load_kg))
}

// Takes out the front cart, without waiting for a push.
pub fn Tunnel.take_out(edit self) -> Cart<Load> {
  proved require not @track.carts.is_empty()
  claim @track.places == (old self).track.places and @track.entered == (old self).track.entered
  claim identical([result] + @track.carts, (old self).track.carts)

  @track.pull()
}

fn Tunnel.water_kg(self) -> F64 { @track.carts.sum(cart => cart.load.water_kg()) }

// The duct holds the last step's exhaust.
fn Tunnel.duct(self, step_seconds: F64) -> Duct {
  air_kg = @exhaust.kg_per_second * step_seconds
  Duct { water_kg: air_kg * @exhaust.air.humidity, heat_kj: air_kg * @exhaust.air.enthalpy() }
}

// The heat in the fruit, and in the duct.
fn Tunnel.stored_kj(self, step_seconds: F64) -> F64 {
  @track.carts.sum(cart => cart.load.stored_kj()) + @duct(step_seconds).heat_kj
}

table air_inlet(direction: Direction) -> End {
  :against_carts => :exit
  :with_carts    => :entrance
}

fn steps_between_pushes(plan: Plan, minutes: Minutes) -> Int {
  steps_per_change = 100.0 / (100.0 - plan.air.reused_percent)
  for_reuse = air_changes_per_stay * steps_per_change / F64(plan.tunnel.places)

  // No real air goes round in under a second, so reuse never calls for a step shorter than that.
  needed = min(for_reuse, F64(minutes) * 60.0).ceil().to_int() else panic("some air is fresh")
  max(needed, steps_per_stay.ceil_div(plan.tunnel.places))
}

// Runs the fan and the burner until the next push is due.
pub fn Tunnel.run(edit self, plan: Plan, minutes: Minutes) -> Cycle {
  proved require @follows(plan)
  claim @follows(plan)

  // No cart comes or goes between pushes.
  claim @track.entered == (old self).track.entered
  claim @track.departed == (old self).track.departed

  claim if succeeds {
    identical(result.fruit_lost_kg, (old self).water_kg() - @water_kg())
      and result.is_balanced(plan)
  }

  cycle = @run_in_steps(plan, minutes, steps_between_pushes(plan, minutes))
  cycle.check_balances(plan)
  cycle
}

// Runs the fan and the burner for one minute of a lot whose carts go in `interval` minutes apart.
pub fn Tunnel.run_minute(edit self, plan: Plan, interval: Minutes) -> Cycle {
  proved require @follows(plan)
  claim @follows(plan)
  claim @track.entered == (old self).track.entered
  claim @track.departed == (old self).track.departed

  claim if succeeds { result.is_balanced(plan) }

  // The time steps are no longer than in steady running.
  claim before Tunnel.run_in_steps(_, _, minutes, steps) {
    minutes == 1 and steps * interval >= steps_between_pushes(plan, interval)
  }

  steps = steps_between_pushes(plan, interval).ceil_div(interval)
  cycle = @run_in_steps(plan, minutes: 1, steps)
  cycle.check_balances(plan)
  cycle
}

fn Tunnel.run_in_steps(edit self, plan: Plan, minutes: Minutes, steps: Int) -> Cycle {
  claim result.is_burner_at_limit
    == every heater.supply returned given { plan.heat.max_output_kw == given.heat_kw }

  seconds = F64(minutes) * 60.0 / F64(steps)

  water_before_kg = @water_kg()
  stored_before_kj = @stored_kj(seconds)
  var air_gained_kg = 0.0, vented_kg = 0.0, heat_kj = 0.0, vented_kj = 0.0
  var is_burner_at_limit = true
  for _ in 0..steps {
    supply = heater.supply(plan, @exhaust)
    air_kg = supply.stream.kg_per_second * seconds
    var air = supply.stream.air
    @track.edit_loads(air_inlet(plan.tunnel.air_direction), (edit load) => {
      air = load.dry(plan, air, air_kg, seconds)
    })

    @exhaust = Stream { ..supply.stream, air }
    air_gained_kg += air_kg * (air.humidity - supply.stream.air.humidity)
    vented_kg += supply.vented_kg_per_second * seconds
    heat_kj += supply.heat_kw * seconds
    vented_kj += supply.vented_kw * seconds
    is_burner_at_limit = is_burner_at_limit and plan.heat.max_output_kw == supply.heat_kw
  }

  // The water is measured twice: from the shells here, and from the air at the two ends above.
  Cycle {
    fruit_lost_kg: water_before_kg - @water_kg(),
    air_gained_kg,
    vented_kg,
    heat_kj,
    vented_kj,
    kept_kj: @stored_kj(seconds) - stored_before_kj,
    is_burner_at_limit,
    duct: @duct(seconds),
  }
}

spec fn Cycle.is_balanced(self, plan: Plan) -> Bool {
  load_kg = plan.tunnel.cart_load_kg
  (@fruit_lost_kg - @air_gained_kg).abs() <= 1e-6 * load_kg
    and (@heat_kj - (@vented_kj + @kept_kj)).abs() <= 1e-6 * (@heat_kj + 2501.0 * load_kg)
}

fn Cycle.check_balances(self, plan: Plan) {
  balance = Balance {
    span: :cycle,
    load_kg: plan.tunnel.cart_load_kg,
    fruit_lost_kg: @fruit_lost_kg,
    air_gained_kg: @air_gained_kg,
    heat_kj: @heat_kj,
    found_kj: @vented_kj + @kept_kj,
  }

  balance.check_water()
  balance.check_heat()
}
