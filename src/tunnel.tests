import ./balance { HeatUnbalanced, WaterUnbalanced }
import ./samples { example_plan, fruit_heat_kj, one_size }

test "carts come out in order, after a turn in every place, with the water accounted for" {
  var plan = example_plan()
  plan.tunnel.places = each(1, 3)
  plan.tunnel.air_direction = each(:against_carts, :with_carts)
  var tunnel = Tunnel.new(plan), gained_kg = 0.0, carried_out_kg = 0.0
  for number in 0..6 {
    leaving = tunnel.push(plan)
    expect leaving?.number == Size.of(number - plan.tunnel.places)
    carried_out_kg += leaving?.load.water_kg() else 0.0
    gained_kg += tunnel.run(plan, 90).air_gained_kg
  }

  expect gained_kg > 100.0
  expect (gained_kg + carried_out_kg + tunnel.water_kg()).is_near(6.0 * 135.0, 1e-8)
}

test "the cart that the air meets first dries most" {
  var plan = example_plan()
  plan.tunnel.air_direction = each(:against_carts, :with_carts)
  var tunnel = Tunnel.new(plan)
  for _ in 0..2 { _ = tunnel.push(plan) }
  _ = tunnel.run(plan, 60)
  water = tunnel.track.carts.map(cart => cart.load.water_kg())
  expect (water[0] < water[1]) == (plan.tunnel.air_direction == :against_carts)
}

test "numbers beyond what floats can balance give no answer" {
  var plan = example_plan()
  plan.air.flow_m3_per_hour = each(1e20, 1e308)
  var tunnel = Tunnel.new(plan)
  _ = tunnel.push(plan)
  expect tunnel.run(plan, 60) fails WaterUnbalanced { .. }
}

fn Tunnel.fruit_kj(self) -> F64 { @track.carts.sum(cart => fruit_heat_kj(cart.load.batches)) }

test "the burner's heat is all found in the vented air and the fruit" {
  var plan = example_plan()
  plan.air.reused_percent = each(0.0, 75.0)
  plan.heat.max_output_kw = each(50.0, 1000.0)
  outside = heater.outside_air(plan)
  var tunnel = Tunnel.new(plan)
  for _ in 0..3 { _ = tunnel.push(plan) }

  start_kj = tunnel.fruit_kj()
  var burned_kj = 0.0, vented_kj = 0.0, reported_kj = 0.0
  for _ in 0..200 {
    // Each run is a single step, so the test sees all of the exhaust.
    exhaust = tunnel.exhaust
    cycle = tunnel.run_in_steps(plan, minutes: 1, steps: 1)
    cycle.check_balances(plan)
    burned_kj += cycle.heat_kj
    reported_kj += cycle.vented_kj
    wanted_kg = 5.0 * plan.air.reused_percent / 100.0 / exhaust.air.volume(90.5)
    reused_kg = min(wanted_kg, exhaust.kg_per_second)
    vented_kj += 60.0 * (exhaust.kg_per_second - reused_kg) * exhaust.air.enthalpy()
    vented_kj -= 60.0 * (tunnel.exhaust.kg_per_second - reused_kg) * outside.enthalpy()
  }

  in_duct_kj = 60.0 * tunnel.exhaust.kg_per_second * tunnel.exhaust.air.enthalpy()
  expect burned_kj > 500_000.0
  expect reported_kj.is_near(vented_kj, 0.001)
  expect burned_kj.is_near(vented_kj + in_duct_kj + tunnel.fruit_kj() - start_kj, 0.001)
}

test "over many steps and pushes, the burner pays for the vented air and the carts that left" {
  var plan = example_plan()
  plan.tunnel.places = each(1, 3)
  plan.tunnel.air_direction = each(:against_carts, :with_carts)
  plan.air.reused_percent = each(0.0, 90.0)
  plan.heat.max_output_kw = each(0.0, 20.0, 1000.0)
  var tunnel = Tunnel.new(plan), burned_kj = 0.0, left_kj = 0.0
  for _ in 0..6 {
    if tunnel.push(plan) is some(cart) { left_kj += fruit_heat_kj(cart.load.batches) }
    cycle = tunnel.run(plan, 90)
    burned_kj += cycle.heat_kj
    left_kj += cycle.vented_kj
  }

  // Each cart goes in at 28 °C, with 165 kg of dry matter and 135 kg of water.
  came_in_kj = 6.0 * (1.5 * 165.0 + 4.186 * 135.0) * 28.0
  step_seconds = 5400.0 / F64(steps_between_pushes(plan, 90))
  in_duct_kj = step_seconds * tunnel.exhaust.kg_per_second * tunnel.exhaust.air.enthalpy()
  expect (burned_kj + came_in_kj).is_near(left_kj + tunnel.fruit_kj() + in_duct_kj, 0.001)
}

test "heat that floats can't balance gives no answer, even if there's no water to give it away" {
  var plan = example_plan()
  plan.fruit.start_moisture_percent = 0.0
  plan.outside.relative_humidity_percent = 0.0
  plan.heat.max_output_kw = 1.0
  plan.air.flow_m3_per_hour = 1e20
  var tunnel = Tunnel.new(plan)
  _ = tunnel.push(plan)
  expect tunnel.run(plan, 60) fails HeatUnbalanced { .. }
}

table Reuse | percent: F64 {
  nothing   | 0.0
  usual     | 75.0
  high      | 90.0
  higher    | 95.0
  very_high | 98.0
  highest   | 99.0
}

// The third cart to leave, and the burner's heat until then. Each interval is run in `parts`, and
// each part gets time steps of its own.
fn third_cart(plan: Plan, minutes: Minutes, parts: Int) -> (Load, F64) {
  var tunnel = Tunnel.new(plan), heat_kj = 0.0
  loop {
    if tunnel.push(plan) is some(cart) and cart.number == 2 { return (cart.load, heat_kj) }
    for _ in 0..parts { heat_kj += tunnel.run(plan, minutes / parts).heat_kj }
  }
}

test "the fruit and the fuel hardly depend on the length of a time step" (
  reuse: Reuse,
  direction: Direction,
  is_wet: Bool,
  is_hot: Bool,
  is_windy: Bool,
  is_long: Bool,
) {
  set_time_limit(120s)
  var plan = example_plan()
  plan.tunnel.places = 2
  plan.tunnel.air_direction = direction
  plan.fruit.sizes = one_size()
  plan.fruit.start_moisture_percent = if is_wet { 75.0 } else { 45.0 }
  plan.air.reused_percent = reuse.percent
  plan.air.flow_m3_per_hour = if is_windy { 6000.0 } else { 2000.0 }
  plan.heat.air_celsius = if is_hot { 85.0 } else { 65.0 }
  minutes = if is_long { 720 } else { 240 }

  (load, heat_kj) = third_cart(plan, minutes, parts: 1)
  (finer, finer_kj) = third_cart(plan, minutes, parts: 8)
  expect load.batches[0].moisture_percent().is_near(finer.batches[0].moisture_percent(), 0.1)
  expect load.batches[0].peak_celsius.is_near(finer.batches[0].peak_celsius, 0.5)
  expect heat_kj.is_near(finer_kj, 0.005 * finer_kj)
}

test "reuse only shortens the steps above 75%, and never to less than a second" {
  var plan = example_plan()
  (percent, steps) = each((0.0, 200), (75.0, 200), (87.5, 400), (99.0, 2400))
  plan.air.reused_percent = percent
  expect steps_between_pushes(plan, 40) == steps
}

test "minute by minute, carts dry as they do between pushes, and empty places make no difference" {
  var plan = example_plan()
  plan.tunnel.air_direction = each(:against_carts, :with_carts)
  var longer = copy plan
  longer.tunnel.places = 20

  // Both take steps of 12 seconds.
  var pushed = Tunnel.new(plan), filled = Tunnel.new(longer)
  for _ in 0..2 {
    _ = pushed.push(plan)
    _ = pushed.run(plan, 40)
    filled.put_in(longer, 300.0)
    for _ in 0..40 { _ = filled.run_minute(longer, interval: 20) }
  }

  for cart in pushed.track.carts { expect filled.take_out() == cart }
}

test "a cart's water and the burner's heat are in the vented air or still in the duct" {
  plan = example_plan()
  var tunnel = Tunnel.new(plan)
  tunnel.put_in(plan, 80.0)
  start_kj = tunnel.fruit_kj()
  cycle = tunnel.run_minute(plan, interval: 40)
  load = tunnel.take_out().load
  expect cycle.duct.water_kg > 0.5
  expect (36.0 - load.water_kg()).is_near(cycle.vented_kg + cycle.duct.water_kg, 1e-9)

  warmed_kj = fruit_heat_kj(load.batches) - start_kj
  expect cycle.heat_kj.is_near(cycle.vented_kj + cycle.duct.heat_kj + warmed_kj, 1e-6)
}

test "an empty tunnel still burns fuel" {
  var plan = example_plan()
  plan.air.reused_percent = 0.0
  var tunnel = Tunnel.new(plan)

  // A minute's air is 300 m³, or 310.6 kg with its vapor aside, and is warmed by 37 degrees.
  expect tunnel.run_minute(plan, interval: 40).heat_kj.is_near(310.6 * 1.02 * 37.0, 30.0)
}
