import ./plan { FruitSize }
import ./samples { example_plan }

const supply = Air { celsius: 65.0, humidity: 0.02 }

test "a fresh load weighs what the plan says, even if its shares were rounded" {
  var plan = example_plan()
  plan.fruit.sizes = plan.fruit.sizes.map(size => FruitSize { ..size, share_percent: 33.3 })
  expect Load.new(plan).weight_kg().is_near(300.0, 1e-9)
  expect Load.new(plan).water_kg().is_near(135.0, 1e-9)
}

test "a part load has the same shares of sizes" {
  load = Load.weighing(example_plan(), 80.0)
  for at, kg in [20.0, 40.0, 20.0] {
    expect load.batches[at].water_kg().is_near(0.45 * kg, 1e-9)
    expect load.batches[at].dry_kg.is_near(0.55 * kg, 1e-9)
  }
}

test "each cart cools and dampens the air for the next, which dries less" {
  plan = example_plan()
  var first = Load.new(plan), second = Load.new(plan), carried_kg = 0.0
  for step in 0..120 {
    between = first.dry(plan, supply, 30.0, 30.0)
    leaving = second.dry(plan, between, 30.0, 30.0)
    expect supply.humidity < between.humidity

    // The first cart warms sooner, so for a moment its air wets the second, which is still cold.
    expect (between.humidity < leaving.humidity) == (step is not 3..=5)
    expect supply.celsius > between.celsius > leaving.celsius
    carried_kg += 30.0 * (leaving.humidity - supply.humidity)
  }

  expect first.water_kg() < second.water_kg()
  expect carried_kg.is_near(270.0 - first.water_kg() - second.water_kg(), 1e-9)
}

test "smaller fruit dries faster" {
  plan = example_plan()
  var load = Load.new(plan)
  for _ in 0..120 { _ = load.dry(plan, supply, 150.0, 30.0) }
  moisture = load.batches.map(batch => batch.moisture_percent())
  expect moisture[0] < moisture[1] < moisture[2] < 45.0
}
