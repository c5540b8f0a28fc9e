import ./samples { example_plan }

test "carts come out in order, after a turn in every place, with the water accounted for" {
  var plan = example_plan()
  plan.tunnel.places = each(1, 3)
  plan.tunnel.air_direction = each(:against_carts, :with_carts)
  var tunnel = Tunnel.new(plan), gained_kg = 0.0, carried_out_kg = 0.0
  for number in 0..6 {
    leaving = tunnel.push(plan)
    expect leaving?.number == Size.of(number - plan.tunnel.places)
    carried_out_kg += leaving?.load.water_kg() else 0.0
    gained_kg += tunnel.run(plan, 90).air_gained_kg
  }

  expect gained_kg > 100.0
  expect (gained_kg + carried_out_kg + tunnel.water_kg()).is_near(6.0 * 135.0, 1e-8)
}

test "the cart that the air meets first dries most" {
  var plan = example_plan()
  plan.tunnel.air_direction = each(:against_carts, :with_carts)
  var tunnel = Tunnel.new(plan)
  for _ in 0..2 { _ = tunnel.push(plan) }
  _ = tunnel.run(plan, 60)
  water = tunnel.track.carts.map(cart => cart.load.water_kg())
  expect (water[0] < water[1]) == (plan.tunnel.air_direction == :against_carts)
}

test "numbers beyond what floats can balance give no answer" {
  var plan = example_plan()
  plan.air.flow_m3_per_hour = each(1e20, 1e308)
  var tunnel = Tunnel.new(plan)
  _ = tunnel.push(plan)
  expect tunnel.run(plan, 60) fails Unbalanced { .. }
}
