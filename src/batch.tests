import ./samples { example_plan, fruit_heat_kj }

fn small_fruit(plan: Plan) -> Batch {
  Batch.new(plan, plan.fruit.sizes[0], plan.tunnel.cart_load_kg)
}

test "a batch is its size's share of the load" {
  batch = small_fruit(example_plan())
  expect batch.dry_kg.is_near(41.25, 1e-9)
  expect batch.water_kg().is_near(33.75, 1e-9)
  expect batch.moisture_percent().is_near(45.0, 1e-9)
  expect batch.area_m2.is_near(15.625, 1e-9)  // 8,635 fruits of 18.1 cm² each
}

test "diffusivity is as given at its own temperature, and 37% higher ten degrees above" {
  drying = example_plan().drying
  expect diffusivity(drying, 60.0) == 8e-10
  expect (diffusivity(drying, 70.0) / 8e-10).is_near(1.371, 0.001)
}

test "the air gains the water and the heat that the fruit loses" {
  plan = example_plan()
  air = Air { celsius: each(5.0, 65.0, 200.0), humidity: each(0.0, 0.005, 0.15) }
  air_kg = each(0.01, 10.0, 1e4)
  before = small_fruit(plan)
  var after = copy before
  leaving = after.dry(plan, air, air_kg, each(1.0, 3600.0))
  expect (air_kg * (leaving.humidity - air.humidity)).is_near(
    before.water_kg() - after.water_kg(),
    1e-9,
  )
  expect (air_kg * (leaving.enthalpy() - air.enthalpy())).is_near(
    fruit_heat_kj([before]) - fruit_heat_kj([after]),
    1e-6,
  )
  expect leaving.relative_humidity(90.5) <= 1.0 + 1e-6
}

test "given time, fruit takes the air's temperature, and the isotherm's moisture" {
  plan = example_plan()
  (relative, moisture) = each((0.5, 0.16), (0.2, 0.06498), (0.95, 1.0847))
  air = Air.at_relative_humidity(60.0, relative, 90.5)
  var batch = small_fruit(plan)
  for _ in 0..2000 { _ = batch.dry(plan, air, 2000.0, 3600.0) }
  expect batch.celsius.is_near(60.0, 0.001)
  expect (batch.water_kg() / batch.dry_kg).is_near(moisture, 0.0001)
}

test "fruit whose skin stays wet sits at the wet-bulb temperature" {
  var plan = example_plan()
  plan.fruit.start_moisture_percent = 95.0
  plan.drying.diffusivity_m2_per_s = 1e-6
  plan.outside.pressure_kpa = 101.325
  var batch = small_fruit(plan)
  for _ in 0..120 {
    _ = batch.dry(plan, Air { celsius: 60.0, humidity: 0.02 }, 15.0, 30.0)
  }

  expect batch.celsius.is_near(32.6, 0.2)  // from a psychrometric chart
}

test "humid air condenses on cold fruit" {
  plan = example_plan()
  var batch = small_fruit(plan)
  leaving = batch.dry(plan, Air { celsius: 60.0, humidity: 0.1 }, 10.0, 30.0)
  expect leaving.humidity < 0.1 and batch.moisture_percent() > 45.0
}

test "the peak temperature is remembered after the fruit cools" {
  plan = example_plan()
  var batch = small_fruit(plan)
  _ = batch.dry(plan, Air { celsius: 90.0, humidity: 0.01 }, 1000.0, 600.0)
  hottest = batch.celsius
  _ = batch.dry(plan, Air { celsius: 20.0, humidity: 0.01 }, 1000.0, 600.0)
  expect batch.celsius < 35.0 and hottest > 60.0 and batch.peak_celsius == hottest
}
