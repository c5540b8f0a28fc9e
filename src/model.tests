// A slow, plain tunnel to compare the real one with. It shares no code with it, and gets there
// another way: short explicit steps, evenly spaced points with one on the skin, air that's marched
// through each cart in slices, and Buck's formula for vapor pressure.
import math { pi }
import ./plan { Plan }

const gaps = 30
const slices = 40
const step_seconds = 2.0

type Fruit { count: F64, radius: F64, dry_kg: F64, points: List<F64>, celsius: F64, peak: F64 }

pub data Answer {
  moisture_percent: List<F64>,
  peak_celsius: List<F64>,
  dried_kg: F64,
  fuel: F64,
  is_burner_at_limit: Bool,
}

fn humidity(plan: Plan, celsius: F64, relative: F64) -> F64 {
  kpa = relative * 0.61121 * ((18.678 - celsius / 234.5) * celsius / (257.14 + celsius)).exp()
  0.622 * kpa / (plan.outside.pressure_kpa - kpa)
}

fn density(plan: Plan, celsius: F64, water: F64) -> F64 {
  plan.outside.pressure_kpa / ((0.28706 + 0.4615 * water) * (celsius + 273.15))
}

// The share of a fruit that's nearest to a point.
fn share(point: Int) -> F64 {
  outer = min(F64(point) + 0.5, F64(gaps))
  inner = max(F64(point) - 0.5, 0.0)
  (outer * outer * outer - inner * inner * inner) / F64(gaps * gaps * gaps)
}

const shares: List<F64> = List.filled_by(gaps + 1, share)

fn Fruit.moisture(self) -> F64 {
  var total = 0.0
  for at, point in @points { total += shares[at] * point }
  total
}

fn Fruit.area(self) -> F64 { @count * 4.0 * pi * @radius * @radius }

fn wet_cart(plan: Plan, load_kg: F64) -> List<Fruit> {
  start = plan.fruit.start_moisture_percent
  plan.fruit.sizes.map(size => {
    kg = load_kg * size.share_percent / 100.0
    radius = size.diameter_mm / 1000.0 / 2.0
    Fruit {
      count: kg / (plan.fruit.density_kg_per_m3 * 4.0 / 3.0 * pi * radius.powi(3)),
      radius,
      dry_kg: kg * (100.0 - start) / 100.0,
      points: List.filled(gaps + 1, start / (100.0 - start)),
      celsius: plan.outside.celsius,
      peak: plan.outside.celsius,
    }
  })
}

fn Fruit.diffuse(edit self, plan: Plan) {
  kelvin = @celsius + 273.15
  measured = plan.drying.measured_at_celsius + 273.15
  energy = plan.drying.activation_kj_per_mol * 1000.0
  rate = plan.drying.diffusivity_m2_per_s * (energy / 8.314 * (1.0 / measured - 1.0 / kelvin)).exp()
  gap = @radius / F64(gaps)
  before = copy @points
  for at in 0..gaps {
    face = (F64(at) + 0.5) * gap
    flow = rate * (before[at] - before[at + 1]) / gap * 3.0 * face * face / @radius.powi(3)
    @points[at] -= flow * step_seconds / shares[at]
    @points[at + 1] += flow * step_seconds / shares[at + 1]
  }
}

type Wind { celsius: F64, water: F64, kg_per_second: F64 }

// Dries one size, in the air that passes over its own trays.
fn Fruit.dry(edit self, plan: Plan, edit wind: Wind) {
  odds = (@points[gaps] / plan.drying.oswin_a).pow(1.0 / plan.drying.oswin_b)
  skin = humidity(plan, @celsius, odds / (1.0 + odds))
  capacity = @dry_kg * (1.5 + 4.186 * @moisture())
  contact = plan.drying.heat_transfer_w_per_m2_k / 1000.0 * @area() / F64(slices)
  air_kg = wind.kg_per_second * step_seconds

  var all_heat = 0.0, all_water = 0.0
  for _ in 0..slices {
    humid_heat = 1.006 + 1.86 * wind.water
    heat = contact * (wind.celsius - @celsius) * step_seconds
    water = contact / humid_heat * (skin - wind.water) * step_seconds
    wind.celsius -= (heat + water * 1.86 * (wind.celsius - @celsius)) / humid_heat / air_kg
    wind.water += water / air_kg
    all_heat += heat
    all_water += water
  }

  @celsius += (all_heat - all_water * (2501.0 - 2.326 * @celsius)) / capacity
  @peak = max(@peak, @celsius)
  @points[gaps] -= all_water / @dry_kg / shares[gaps]
  @diffuse(plan)
}

fn blow(plan: Plan, edit cart: List<Fruit>, edit wind: Wind) {
  area = cart.sum(fruit => fruit.area())
  var water = 0.0, heat = 0.0
  for edit fruit in cart {
    portion = fruit.area() / area
    var part = Wind { ..wind, kg_per_second: portion * wind.kg_per_second }
    fruit.dry(plan, edit part)
    water += portion * part.water
    heat += portion * (1.006 + 1.86 * part.water) * part.celsius
  }

  wind = Wind { ..wind, water, celsius: heat / (1.006 + 1.86 * water) }
}

// Makes the exhaust into the next supply, and returns the burner's kW.
fn reheat(plan: Plan, edit wind: Wind) -> F64 {
  outside = plan.outside.celsius
  outside_water = humidity(plan, outside, plan.outside.relative_humidity_percent / 100.0)
  reused_m3 = plan.air.flow_m3_per_hour * plan.air.reused_percent / 100.0
  reused = reused_m3 / 3600.0 * density(plan, wind.celsius, wind.water)
  fresh = (plan.air.flow_m3_per_hour - reused_m3) / 3600.0 * density(plan, outside, outside_water)
  reused_kw = reused * (1.006 + 1.86 * wind.water)  // for each degree
  fresh_kw = fresh * (1.006 + 1.86 * outside_water)

  mixed = (reused_kw * wind.celsius + fresh_kw * outside) / (reused_kw + fresh_kw)
  needed = (reused_kw + fresh_kw) * (plan.heat.air_celsius - mixed)
  kw = needed.clamp(0.0, plan.heat.max_output_kw else 1e9)
  wind = Wind {
    celsius: mixed + kw / (reused_kw + fresh_kw),
    water: (reused * wind.water + fresh * outside_water) / (reused + fresh),
    kg_per_second: reused + fresh,
  }

  kw
}

// Starts with a tunnel full of wet carts, and describes the last of `pushes` to leave.
pub fn run(plan: Plan, minutes: Int, pushes: Int) -> Answer {
  places = plan.tunnel.places
  wet = wet_cart(plan, plan.tunnel.cart_load_kg)
  var carts = List.filled(places, wet), leaving = copy wet, burner_kw = List<F64>()
  var wind = Wind { celsius: plan.outside.celsius, water: 0.0, kg_per_second: 0.0 }
  for _ in 0..pushes {
    burner_kw.clear()
    for _ in 0..minutes * 30 {
      burner_kw.push(reheat(plan, edit wind))
      for at in 0..places {
        place = if plan.tunnel.air_direction == :with_carts { at } else { places - 1 - at }
        blow(plan, edit carts[place], edit wind)
      }
    }

    carts.insert(0, wet)
    leaving = carts.remove(places)
  }

  kwh = burner_kw.sum() * step_seconds / 3600.0
  Answer {
    moisture_percent: leaving.map(fruit => 100.0 - 100.0 / (1.0 + fruit.moisture())),
    peak_celsius: leaving.map(fruit => fruit.peak),
    dried_kg: leaving.sum(fruit => fruit.dry_kg * (1.0 + fruit.moisture())),
    fuel: kwh / plan.heat.kwh_per_fuel_unit * 100.0 / plan.heat.efficiency_percent,
    is_burner_at_limit: plan.heat.max_output_kw is some(limit) and burner_kw.all(kw => kw >= limit),
  }
}

pub data CartAnswer {
  in_minute: Int,
  waited: Bool,
  out_minute: Int,
  moisture_percent: List<F64>,
  peak_celsius: List<F64>,
}

pub data LotAnswer { carts: List<CartAnswer>, dried_kg: F64, fuel: F64 }

// Runs a lot. There's no track: a cart is inside once it has a time in, until it has a time out.
pub fn run_lot(plan: Plan, interval: Int, loads: [F64], start: Int) -> LotAnswer {
  var carts = loads.map(kg => wet_cart(plan, kg)), answers = List<CartAnswer>(), kwh = 0.0
  var wind = Wind { celsius: plan.outside.celsius, water: 0.0, kg_per_second: 0.0 }
  var turns = List.filled(min(start, plan.tunnel.places), 0), in_minutes = List<Int>()
  while turns.size < carts.size { turns.push(turns[turns.size - 1] + interval) }

  var minute = 0
  while answers.size < carts.size {
    for number in 0..carts.size {
      has_place = number - answers.size < plan.tunnel.places
      if number == in_minutes.size and turns[number] <= minute and has_place {
        in_minutes.push(minute)
      }
    }

    for _ in 0..30 {
      kwh += reheat(plan, edit wind) * step_seconds / 3600.0
      for at in 0..carts.size {
        number = if plan.tunnel.air_direction == :with_carts { carts.size - 1 - at } else { at }
        is_inside = answers.size <= number < in_minutes.size
        if is_inside { blow(plan, edit carts[number], edit wind) }
      }
    }

    minute += 1
    for number, in_minute in in_minutes {
      cart = carts[number]
      stayed = minute - in_minute
      moisture_percent = cart.map(fruit => 100.0 - 100.0 / (1.0 + fruit.moisture()))
      is_dry = moisture_percent.all(percent => percent <= plan.limits.max_moisture_percent)
      is_done = (is_dry and stayed >= 1) or stayed == plan.tunnel.places * interval
      if is_done and number == answers.size {
        peak_celsius = cart.map(fruit => fruit.peak)
        waited = in_minute > turns[number]
        answers.push(CartAnswer {
          in_minute,
          waited,
          out_minute: minute,
          moisture_percent,
          peak_celsius,
        })
      }
    }
  }

  LotAnswer {
    carts: answers,
    dried_kg: carts.sum(cart => cart.sum(fruit => fruit.dry_kg * (1.0 + fruit.moisture()))),
    fuel: kwh / plan.heat.kwh_per_fuel_unit * 100.0 / plan.heat.efficiency_percent,
  }
}
