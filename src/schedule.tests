import ./balance { HeatUnbalanced, WaterUnbalanced }
import ./model
import ./plan { Direction }
import ./samples { Level, example_plan, one_size, short_plan }

fn run_lot(plan: Plan, interval: Minutes, loads: Loads, start: Start = 1) -> Schedule {
  run(Job { plan, interval, loads, start })
}

fn times(schedule: Schedule) -> List<(Int, Int)> {
  schedule.stays.map(stay => (stay.in_minute, stay.out_minute))
}

test "each cart comes out when its largest size is dry enough" {
  schedule = run_lot(example_plan(), 40, [300.0, 300.0, 85.0])
  expect times(schedule) == [(0, 293), (40, 345), (80, 385)]
  expect schedule.stays.all(stay => 24.9 < stay.sizes[2].moisture_percent <= 25.0)
  expect schedule.minutes() == 385
  expect schedule.dried_kg().is_near(486.0, 0.5) and schedule.fuel.is_near(51.6, 0.05)
}

test "a cart that's still too wet comes out after its full stay, as the next takes its place" {
  schedule = run_lot(short_plan(), 10, List.filled(5, 300.0))
  expect times(schedule) == [(0, 30), (10, 40), (20, 50), (30, 60), (40, 70)]
  expect schedule.stays.all(stay => stay.sizes[0].moisture_percent > 25.0)
}

test "a cart that's dry enough waits for the one ahead, and they leave in the same minute" {
  // The air meets the second cart first, and has little to give the first.
  var plan = example_plan()
  plan.tunnel.air_direction = :with_carts
  plan.air.flow_m3_per_hour = 1500.0
  [first, second] = run_lot(plan, 100, [300.0, 10.0]).stays else panic("there are two carts")
  expect first.out_minute == second.out_minute < 1000
  expect first.sizes[2].moisture_percent > 24.9 and second.sizes[2].moisture_percent < 24.0
}

test "fruit that goes in dry enough stays a minute, and the burner runs on in the empty tunnel" {
  var plan = example_plan()
  plan.fruit.start_moisture_percent = 20.0
  plan.air.reused_percent = 0.0
  schedule = run_lot(plan, 60, [300.0, 300.0])
  expect times(schedule) == [(0, 1), (60, 61)]
  expect schedule.fuel.is_near(61.0 * run_lot(plan, 60, [300.0]).fuel, 1e-9)
}

test "the first carts go in together, and one more after each interval" {
  schedule = run_lot(short_plan(), 200, List.filled(4, 300.0), start: 2)
  expect schedule.stays.map(stay => stay.in_minute) == [0, 0, 200, 400]
}

test "a cart waits while the tunnel is full, and its full stay counts from when it goes in" {
  schedule = run_lot(short_plan(), 10, List.filled(6, 300.0), start: 2)
  expect times(schedule) == [(0, 30), (0, 30), (10, 40), (30, 60), (30, 60), (40, 70)]
}

test "no more carts start than the tunnel has places" {
  schedule = run_lot(short_plan(), 10, List.filled(5, 300.0), start: each(3, 4, Int.max_value()))
  expect times(schedule) == [(0, 30), (0, 30), (0, 30), (30, 60), (30, 60)]
}

test "a cart that didn't fit at the start has its turn an interval later, though a place is free" {
  var plan = short_plan()
  plan.fruit.start_moisture_percent = 20.0
  schedule = run_lot(plan, 60, List.filled(5, 300.0), start: 5)
  expect times(schedule) == [(0, 1), (0, 1), (0, 1), (60, 61), (120, 121)]
}

test "a lot gets no answer if its water or its fuel is a thousandth out" {
  plan = short_plan()
  good = run_lot(plan, 130, [300.0])
  error = each(0.999, 1.001)
  wrong_water = Schedule { ..good, air_gained_kg: good.air_gained_kg * error }
  expect wrong_water.check_balances(plan) fails WaterUnbalanced { .. }

  wrong_fuel = Schedule { ..good, fuel: good.fuel * error }
  expect wrong_fuel.check_balances(plan) fails HeatUnbalanced { .. }
}

test "fuel that's too much to count gives no answer" {
  var plan = short_plan()
  plan.heat.kwh_per_fuel_unit = 1e-310
  expect run_lot(plan, 10, [300.0]) fails Overflow {}
}

type Few = Int where 1 <= it <= 4

test "at any setting, a lot fits in the tunnel, and its water and heat are found in the air" (
  places: Few,
  carts: Few,
  start: Few,
  direction: Direction,
  moisture: Level,
  flow: Level,
  reuse: Level,
  heat: Level,
  damp: Level,
  pace: Level,
  last_load: Level,
) {
  set_time_limit(120s)
  var plan = short_plan()
  plan.tunnel.places = places
  plan.tunnel.air_direction = direction
  plan.fruit.sizes = one_size()
  plan.fruit.start_moisture_percent = moisture.of(0.0, 45.0, 99.0)
  plan.air.flow_m3_per_hour = flow.of(100.0, 6000.0, 1e6)
  plan.air.reused_percent = reuse.of(0.0, 75.0, 99.0)
  plan.heat.air_celsius = heat.of(0.0, 65.0, 200.0)
  plan.outside.relative_humidity_percent = damp.of(0.0, 30.0, 100.0)
  interval = pace.of(1, 200, 10_080)
  loads = List.filled(carts, 300.0) + [last_load.of(0.001, 85.0, 300.0)]

  schedule = run_lot(plan, interval, loads, start)
  expect schedule.stays.map(stay => stay.load_kg) == loads
  for stay in schedule.stays {
    inside = schedule.stays.count(other => other.in_minute <= stay.in_minute < other.out_minute)
    expect 1 <= inside <= places
    expect -1e-9 <= stay.sizes[0].moisture_percent < 100.0
  }

  // The dry matter and the moistures give the water that's left, without the carts' own weights.
  dry_share = 1.0 - plan.fruit.start_moisture_percent / 100.0
  left_kg = schedule.stays.sum(stay => {
    stay.load_kg * dry_share / (1.0 - stay.sizes[0].moisture_percent / 100.0)
  })

  expect schedule.air_gained_kg.is_near(loads.sum() - left_kg, 1e-4)
  expect schedule.fuel >= 0.0
}

test "agrees with the plain model" {
  set_time_limit(120s)
  var plan = short_plan(), interval: Minutes = 130
  plan.tunnel.air_direction = each(:against_carts, :with_carts)
  match each(0..5) {
    0 => {}
    1 => plan.heat.max_output_kw = 30.0
    2 => interval = 90   // Carts have their full stay.
    3 => interval = 700  // The tunnel stands empty between them, and a time step is a whole minute.
    else => plan.air.reused_percent = 95.0
  }

  expect_as_in_model(plan, interval, start: 1)
}

test "agrees with the plain model when several carts start together" {
  set_time_limit(120s)
  var plan = short_plan()
  plan.tunnel.air_direction = each(:against_carts, :with_carts)

  // At 130 minutes, carts wait for a place. At 700, the tunnel is empty before the next one's turn.
  (interval, start) = each((130, 2), (130, 3), (700, 4))
  expect_as_in_model(plan, interval, start)
}

fn expect_as_in_model(plan: Plan, interval: Minutes, start: Start) {
  loads: Loads = [300.0, 300.0, 300.0, 300.0, 85.0]
  schedule = run_lot(plan, interval, loads, start)
  expected = model.run_lot(plan, interval, loads, start)
  expect schedule.stays.size == expected.carts.size
  for number, stay in schedule.stays {
    cart = expected.carts[number]

    // A cart that waited for a place inherits the error in another's time out, on top of its own.
    expect (stay.in_minute - cart.in_minute).abs() <= if cart.waited { 2 } else { 0 }
    expect (stay.out_minute - stay.in_minute - (cart.out_minute - cart.in_minute)).abs() <= 2
    for at, exit in stay.sizes {
      expect exit.moisture_percent.is_near(cart.moisture_percent[at], 0.1)
      expect exit.peak_celsius.is_near(cart.peak_celsius[at], 0.1)
    }
  }

  expect schedule.dried_kg().is_near(expected.dried_kg, 0.002 * expected.dried_kg)
  expect schedule.fuel.is_near(expected.fuel, 0.005 * expected.fuel)
}
