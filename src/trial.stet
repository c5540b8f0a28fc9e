// Tries one push interval: starts an empty tunnel, and pushes until each cart is like the last.
import cores
import ./balance { Balance, Overflow, heat_from_fuel_kj }
import ./heater
import ./load { Exits, Load }
import ./plan { Minutes, Plan }
import ./tunnel { Cycle, Tunnel }

// A round is as many pushes as there are places. Most tunnels settle in under ten.
pub const max_rounds = 200

// In steady running, a whole round of carts leaves within this many degrees and points of moisture.
const exit_tolerance = 0.002

// The last cart of a run, and the interval that ended as it left.
pub data Trial {
  minutes: Minutes,
  is_steady: Bool,
  sizes: Exits,  // in the order of the plan's sizes
  dried_kg: F64,
  lost_kg: F64,  // of water, over the cart's whole stay
  vented_kg: F64,
  fuel: F64,
  carried_off_kj: F64,       // by the vented air and the cart, beyond what they came in with
  is_burner_at_limit: Bool,  // throughout that interval
}

pub fn Trial.carts_per_day(self) -> F64 { 24.0 * 60.0 / F64(@minutes) }
pub fn Trial.dried_kg_per_day(self) -> F64 { @dried_kg * @carts_per_day() }
pub fn Trial.fuel_per_day(self) -> F64 { @fuel * @carts_per_day() }
pub fn Trial.fuel_per_tonne(self) -> F64 { @fuel / @dried_kg * 1000.0 }

fn measure(plan: Plan, minutes: Minutes, load: Load, cycle: Cycle) -> Trial {
  proved require load.has_sizes_of(plan)
  claim if succeeds {
    result.sizes.size == plan.fruit.sizes.size and every at, batch in load.batches {
      identical(result.sizes[at].moisture_percent, batch.moisture_percent())
        and identical(result.sizes[at].peak_celsius, batch.peak_celsius)
    }
  }

  // The two sides of each balance have their own sources, or comparing them would show nothing.
  claim if succeeds {
    identical(result.lost_kg, plan.tunnel.cart_load_kg - load.weight_kg())
      and identical(result.vented_kg, cycle.vented_kg)
      and identical(result.fuel, heater.fuel_for(plan.heat, cycle.heat_kj))
      and identical(
        result.carried_off_kj,
        cycle.vented_kj + load.stored_kj() - Load.new(plan).stored_kj(),
      )
  }

  claim if succeeds { result.is_burner_at_limit == cycle.is_burner_at_limit }

  trial = Trial {
    minutes,
    is_steady: false,
    sizes: load.exits(),
    dried_kg: load.weight_kg(),
    lost_kg: plan.tunnel.cart_load_kg - load.weight_kg(),
    vented_kg: cycle.vented_kg,
    fuel: heater.fuel_for(plan.heat, cycle.heat_kj),
    carried_off_kj: cycle.vented_kj + load.stored_kj() - Load.new(plan).stored_kj(),
    is_burner_at_limit: cycle.is_burner_at_limit,
  }

  totals = [trial.dried_kg_per_day(), trial.fuel_per_day(), trial.fuel_per_tonne()]
  if not totals.all(total => total.is_finite()) { fail Overflow {} }
  trial
}

fn Trial.repeats(self, earlier: Trial) -> Bool {
  claim result == @is_like(earlier)

  every at, exit in @sizes {
    exit.moisture_percent.is_near(earlier.sizes[at].moisture_percent, exit_tolerance)
      and exit.peak_celsius.is_near(earlier.sizes[at].peak_celsius, exit_tolerance)
  }
}

spec fn Trial.is_like(self, earlier: Trial) -> Bool {
  every at, exit in @sizes {
    at < earlier.sizes.size
      and exit.moisture_percent.is_near(earlier.sizes[at].moisture_percent, 0.002)
      and exit.peak_celsius.is_near(earlier.sizes[at].peak_celsius, 0.002)
  }
}

// Carts can look alike while water or heat still builds up behind them. This tells the two apart.
fn Trial.balance(self, plan: Plan) -> Balance {
  Balance {
    span: :steady_interval,
    load_kg: plan.tunnel.cart_load_kg,
    fruit_lost_kg: @lost_kg,
    air_gained_kg: @vented_kg,
    heat_kj: heat_from_fuel_kj(plan.heat, @fuel),
    found_kj: @carried_off_kj,
  }
}

// Rule 5 of NOTES.md, for the figures that are reported.
spec fn Trial.is_balanced(self, plan: Plan) -> Bool {
  load_kg = plan.tunnel.cart_load_kg
  paid_kj = @fuel * plan.heat.kwh_per_fuel_unit * plan.heat.efficiency_percent / 100.0 * 3600.0
  (@lost_kg - @vented_kg).abs() <= 1e-5 * load_kg
    and (paid_kj - @carried_off_kj).abs() <= 1e-4 * (paid_kj + 2501.0 * load_kg)
}

// Tries each of the plan's intervals, on all cores.
pub fn run_all(plan: Plan) -> List<Trial> {
  claim if succeeds {
    plan.intervals.asks_for(result.map(trial => trial.minutes))
      and every trial in result { trial.sizes.size == plan.fruit.sizes.size }
  }

  // Each is the plan's own simulation, just as it came out.
  claim if succeeds {
    every trial in result {
      run(plan, trial.minutes) returns own and identical(trial, own)
    }
  }

  cores.map(plan.intervals.list(), minutes => run(plan, minutes))
}

pub fn run(plan: Plan, minutes: Minutes, round_limit: Int = max_rounds) -> Trial {
  claim if succeeds {
    result.minutes == minutes and result.sizes.size == plan.fruit.sizes.size
  }

  claim if succeeds and result.is_steady { result.is_balanced(plan) }
  claim if succeeds and result.is_steady {
    last next_round returned round and identical(result, round)
  }

  claim before Tunnel.run(_, used, length) { identical(used, plan) and length == minutes }

  var tunnel = Tunnel.new(plan)
  for _ in 0..plan.tunnel.places - 1 {
    _ = tunnel.push(plan)
    _ = tunnel.run(plan, minutes)
  }

  _ = tunnel.push(plan)
  var latest = next_cart(edit tunnel, plan, minutes)
  for _ in 0..round_limit {
    latest = next_round(edit tunnel, plan, minutes, latest)
    if latest.is_steady { break }
  }

  latest
}

// Pushes a whole tunnel's worth of carts, and returns the last. `earlier` left just before them.
fn next_round(edit tunnel: Tunnel, plan: Plan, minutes: Minutes, earlier: Trial) -> Trial {
  proved require tunnel.follows(plan)
  claim tunnel.follows(plan)
  claim if succeeds {
    result.minutes == minutes and result.sizes.size == plan.fruit.sizes.size
  }

  claim if succeeds { next_cart.calls.size == plan.tunnel.places }
  claim if succeeds {
    result.is_steady
      == (result.is_balanced(plan) and every next_cart returned cart { cart.is_like(earlier) })
  }

  // This follows from the claim above, but without it the proof of `run` needs a long search.
  claim if succeeds and result.is_steady { result.is_balanced(plan) }

  var latest = copy earlier, is_alike = true
  for _ in 0..plan.tunnel.places {
    invariant is_alike == every next_cart returned cart { cart.is_like(earlier) }

    latest = next_cart(edit tunnel, plan, minutes)
    is_alike = is_alike and latest.repeats(earlier)
  }

  balance = latest.balance(plan)
  is_steady = is_alike and balance.finds_its_water() and balance.finds_its_heat()
  Trial { ..latest, is_steady }
}

fn next_cart(edit tunnel: Tunnel, plan: Plan, minutes: Minutes) -> Trial {
  proved require tunnel.follows(plan)
  claim tunnel.follows(plan)

  // The figures are those of the one cart that left, and of the one interval before it did.
  claim if succeeds { Tunnel.run.calls.size == 1 and Tunnel.push.calls.size == 1 }
  claim before Tunnel.push { Tunnel.run returned _ }
  claim before measure(_, _, load, cycle) {
    (last Tunnel.push returned some(cart) and identical(load, cart.load))
      and (last Tunnel.run returned ran and identical(cycle, ran))
  }

  claim if succeeds {
    last measure returned measured and identical(result, measured)
  }

  // One cart alone can't show that running is steady.
  claim if succeeds { not result.is_steady }

  cycle = tunnel.run(plan, minutes)
  cart = tunnel.push(plan) else panic("a full tunnel gives a cart at every push")
  measure(plan, minutes, cart.load, cycle)
}
