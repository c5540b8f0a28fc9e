import ./plan { Outside }
import ./samples { example_plan }

const exhaust = Air { celsius: 45.0, humidity: 0.04 }

// 5 kg/s of air, drawn from bone-dry air at 25 °C.
fn desert_plan(reused_percent: F64) -> Plan {
  var plan = example_plan()
  plan.outside = Outside { celsius: 25.0, relative_humidity_percent: 0.0 }
  plan.air.reused_percent = reused_percent
  plan
}

test "with no reuse, the burner heats outside air to the set temperature" {
  fresh = supply(desert_plan(0.0), exhaust)
  expect fresh.air.celsius.is_near(65.0, 1e-9) and fresh.air.humidity == 0.0
  expect fresh.heat_kw.is_near(5.0 * 1.006 * 40.0, 1e-9)
}

test "reused air saves heat, and brings its water back" {
  reusing = supply(desert_plan(75.0), exhaust)
  expect reusing.air.celsius.is_near(65.0, 1e-9) and reusing.air.humidity.is_near(0.03, 1e-12)
  expect reusing.heat_kw.is_near(1.25 * 1.006 * 40.0 + 3.75 * 1.0804 * 20.0, 1e-9)
}

test "a burner that's too small leaves the air cooler" {
  var plan = desert_plan(0.0)
  plan.heat.max_output_kw = 100.6
  limited = supply(plan, exhaust)
  expect limited.heat_kw == 100.6 and limited.air.celsius.is_near(45.0, 1e-9)
}

test "air that's warm enough already takes no fuel, and isn't cooled" {
  var plan = desert_plan(0.0)
  plan.heat.air_celsius = 20.0
  idle = supply(plan, exhaust)
  expect idle.heat_kw == 0.0 and idle.air.celsius.is_near(25.0, 1e-9)
}

test "fuel covers the burner's losses too" {
  expect fuel_for(example_plan().heat, 81.6 * 3600.0).is_near(10.0, 1e-9)
}
