import ./load { Exit }
import ./model
import ./plan { Direction, Intervals }
import ./samples { Level, example_plan, one_size, short_plan }

test "a longer interval leaves every size drier and warmer, for less output and more fuel a tonne" {
  plan = short_plan()
  short = run(plan, 100)
  long = run(plan, 200)
  expect short.is_steady and long.is_steady
  for at, exit in long.sizes {
    expect exit.moisture_percent < short.sizes[at].moisture_percent
    expect exit.peak_celsius > short.sizes[at].peak_celsius
  }

  expect long.dried_kg_per_day() < short.dried_kg_per_day()
  expect long.fuel_per_tonne() > short.fuel_per_tonne()
}

test "each interval is tried, with every size, and side by side as it would be alone" {
  var plan = short_plan()
  plan.intervals = Intervals { from_minutes: 100, to_minutes: 150, step_minutes: 40 }
  trials = run_all(plan)
  expect trials == [run(plan, 100), run(plan, 140), run(plan, 150)]
  expect trials.all(trial => trial.sizes.size == 3)
}

test "reusing air saves fuel, and leaves the fruit wetter" {
  var fresh = short_plan(), reusing = short_plan()
  fresh.air.reused_percent = 0.0
  reusing.air.reused_percent = 90.0
  a = run(fresh, 150)
  b = run(reusing, 150)
  expect b.fuel < a.fuel / 2.0 and b.dried_kg > a.dried_kg
}

test "a tunnel that's still changing isn't called steady" {
  // Little air, so the wet front takes dozens of rounds to find its place.
  var plan = example_plan()
  plan.air.flow_m3_per_hour = 2000.0
  expect not run(plan, 330, round_limit: 3).is_steady
}

test "a slow tunnel is given time to settle, and then its figures hold for later carts" {
  set_time_limit(120s)
  var plan = short_plan()
  plan.fruit.sizes = one_size()
  plan.tunnel.places = 10
  plan.air.flow_m3_per_hour = 2000.0
  expect not run(plan, 330, round_limit: 20).is_steady
  settled = run(plan, 330)
  expect settled.is_steady

  var tunnel = Tunnel.new(plan)
  for _ in 0..10 { _ = tunnel.push(plan) }
  for _ in 0..1000 { _ = next_cart(edit tunnel, plan, 330) }
  later = next_cart(edit tunnel, plan, 330)
  expect settled.sizes[0].moisture_percent.is_near(later.sizes[0].moisture_percent, 0.01)
  expect settled.sizes[0].peak_celsius.is_near(later.sizes[0].peak_celsius, 0.01)
}

test "a run isn't steady if its fuel is a thousandth too little or too much" {
  plan = short_plan()
  trial = run(plan, 130)
  expect trial.balance(plan).finds_its_heat()

  wrong = Trial { ..trial, fuel: trial.fuel * each(0.999, 1.001) }
  expect not wrong.balance(plan).finds_its_heat()
}

test "a burner is at its limit only if it's there for the whole of the last interval" {
  set_time_limit(120s)
  var plan = short_plan()

  // With no limit, this run takes 38 kW on average, and most just after a push.
  (limit, is_at_limit) = each((0.0, true), (30.0, true), (39.0, false), (1000.0, false))
  unlimited = run(plan, 130)
  plan.heat.max_output_kw = limit
  limited = run(plan, 130)
  expect limited.is_burner_at_limit == is_at_limit and not unlimited.is_burner_at_limit
  expect (limited.dried_kg > unlimited.dried_kg + 0.1) == (limit < 1000.0)
  expect model.run(plan, 130, pushes: 15).is_burner_at_limit == is_at_limit
}

test "daily figures follow from one cart's" {
  trial = Trial {
    minutes: 90,
    is_steady: true,
    sizes: [Exit { moisture_percent: 20.0, peak_celsius: 60.0 }],
    dried_kg: 250.0,
    lost_kg: 50.0,
    vented_kg: 50.0,
    fuel: 10.0,
    carried_off_kj: 293_760.0,
    is_burner_at_limit: false,
  }

  expect trial.dried_kg_per_day() == 4000.0
  expect trial.fuel_per_day() == 160.0
  expect trial.fuel_per_tonne() == 40.0
}

test "in any weather and at any setting, a cart's water is vented and its heat paid for" (
  start: Level,
  flow: Level,
  reuse: Level,
  heat: Level,
  damp: Level,
  diameter: Level,
  interval: Level,
  direction: Direction,
) {
  set_time_limit(120s)
  var plan = short_plan()
  plan.tunnel.places = 2
  plan.tunnel.air_direction = direction
  plan.fruit.sizes = one_size(diameter_mm: diameter.of(1.0, 30.0, 80.0))
  plan.fruit.start_moisture_percent = start.of(0.0, 45.0, 99.0)
  plan.air.flow_m3_per_hour = flow.of(100.0, 6000.0, 1e6)
  plan.air.reused_percent = reuse.of(0.0, 75.0, 99.0)
  plan.heat.air_celsius = heat.of(0.0, 65.0, 200.0)
  plan.outside.relative_humidity_percent = damp.of(0.0, 30.0, 100.0)

  trial = run(plan, interval.of(1, 200, 10_000))
  expect trial.is_steady
  expect trial.lost_kg.is_near(trial.vented_kg, 0.003)
  expect trial.fuel >= 0.0
  expect (trial.fuel * 9.6 * 0.85 * 3600.0).is_near(trial.carried_off_kj, 75.0)
  expect trial.sizes.all(
    exit => -1e-9 <= exit.moisture_percent < 100.0 and exit.peak_celsius >= 28.0
  )
}

test "a tunnel that's nearly sealed and full of steam settles" {
  var plan = short_plan()
  plan.tunnel.places = 2
  plan.fruit.sizes = one_size(diameter_mm: 1.0)
  plan.air.flow_m3_per_hour = 100.0
  plan.air.reused_percent = 99.0
  plan.heat.air_celsius = 200.0
  plan.outside.relative_humidity_percent = 100.0
  expect run(plan, 200).is_steady
}

test "agrees with the plain model" {
  set_time_limit(120s)
  var plan = short_plan()
  plan.tunnel.air_direction = each(:against_carts, :with_carts)
  match each(0..4) {
    0 => {}
    1 => plan.air.reused_percent = 0.0
    2 => plan.heat.max_output_kw = 30.0
    else => {
      plan.fruit.start_moisture_percent = 75.0
      plan.air.reused_percent = 90.0
      plan.heat.air_celsius = 80.0
    }
  }

  expect_as_in_model(plan, 130)
}

// A constant of the example's that was written into the code would pass the tests above.
const other_plan = `
  {
    "tunnel": { "places": 2, "cart_load_kg": 180 },
    "fruit": {
      "start_moisture_percent": 60,
      "density_kg_per_m3": 1050,
      "sizes": [
        { "name": "large", "diameter_mm": 34, "share_percent": 30 },
        { "name": "small", "diameter_mm": 22, "share_percent": 70 }
      ]
    },
    "drying": {
      "diffusivity_m2_per_s": 5e-10, "measured_at_celsius": 45, "activation_kj_per_mol": 22,
      "heat_transfer_w_per_m2_k": 18, "oswin_a": 0.24, "oswin_b": 0.5
    },
    "air": { "flow_m3_per_hour": 3500, "reused_percent": 55 },
    "outside": { "celsius": 12, "relative_humidity_percent": 70, "pressure_kpa": 99 },
    "heat": {
      "air_celsius": 72, "efficiency_percent": 60, "fuel_unit": "kg", "kwh_per_fuel_unit": 12.8
    },
    "limits": { "min_moisture_percent": 15, "max_moisture_percent": 30, "max_fruit_celsius": 75 },
    "intervals": { "from_minutes": 170, "to_minutes": 170, "step_minutes": 1 }
  }
  `

test "agrees with the plain model, on a plan that differs from the example in every field" {
  set_time_limit(120s)
  var given = plan.parse(other_plan)
  given.tunnel.air_direction = each(:against_carts, :with_carts)
  expect_as_in_model(given, 170)
}

test "agrees with the plain model when nearly all of the air is reused" {
  set_time_limit(120s)
  var plan = short_plan()
  plan.fruit.sizes = one_size()
  plan.drying.heat_transfer_w_per_m2_k = 60.0
  plan.air.flow_m3_per_hour = 3000.0
  plan.air.reused_percent = 99.0
  plan.heat.air_celsius = 80.0
  expect_as_in_model(plan, 500)
}

fn expect_as_in_model(plan: Plan, minutes: Minutes) {
  trial = run(plan, minutes)
  expected = model.run(plan, minutes, pushes: 15)
  expect trial.is_steady and trial.sizes.size == expected.moisture_percent.size
  for at, exit in trial.sizes {
    expect exit.moisture_percent.is_near(expected.moisture_percent[at], 0.1)
    expect exit.peak_celsius.is_near(expected.peak_celsius[at], 0.1)
  }

  expect trial.dried_kg.is_near(expected.dried_kg, 0.002 * expected.dried_kg)
  expect trial.fuel.is_near(expected.fuel, 0.005 * expected.fuel)
  expect trial.is_burner_at_limit == expected.is_burner_at_limit
}
