import ./plan { Outside }
import ./samples { example_plan }

// A kg of this, with its vapor, fills 0.9593 m³.
const exhaust = Stream { air: Air { celsius: 45.0, humidity: 0.04 }, kg_per_second: 5.0 }

// A fan of 5 m³/s, in bone-dry air at 25 °C, of which a kg fills 0.8447 m³.
fn desert_plan(reused_percent: F64) -> Plan {
  var plan = example_plan()
  plan.outside = Outside { celsius: 25.0, relative_humidity_percent: 0.0 }
  plan.air.reused_percent = reused_percent
  plan
}

test "with no reuse, the burner heats outside air to the set temperature" {
  fresh = supply(desert_plan(0.0), exhaust)
  expect fresh.stream.air.celsius.is_near(65.0, 1e-9) and fresh.stream.air.humidity == 0.0
  expect fresh.stream.kg_per_second.is_near(5.919, 0.001)
  expect fresh.heat_kw.is_near(fresh.stream.kg_per_second * 1.006 * 40.0, 1e-9)
  expect fresh.vented_kg_per_second.is_near(0.2, 1e-12)
}

test "reused air saves heat, and brings its water back" {
  reusing = supply(desert_plan(75.0), exhaust)
  reused_kg = 3.75 / 0.95928
  fresh_kg = 1.25 / 0.84468
  expect reusing.stream.air.celsius.is_near(65.0, 1e-9)
  expect reusing.stream.air.humidity.is_near(0.04 * reused_kg / (reused_kg + fresh_kg), 1e-6)
  expect reusing.heat_kw.is_near(fresh_kg * 1.006 * 40.0 + reused_kg * 1.0804 * 20.0, 0.01)
  expect reusing.vented_kg_per_second.is_near(0.04 * (5.0 - reused_kg), 1e-5)
}

test "no more is reused than left the tunnel" {
  starved = supply(desert_plan(75.0), Stream { ..exhaust, kg_per_second: 1.0 })
  expect starved.vented_kg_per_second == 0.0
  expect starved.stream.kg_per_second.is_near(1.0 + (5.0 - 0.9593) / 0.8447, 0.001)
}

test "a burner that's too small leaves the air cooler" {
  var plan = desert_plan(0.0)
  plan.heat.max_output_kw = 119.1
  limited = supply(plan, exhaust)
  expect limited.heat_kw == 119.1 and limited.stream.air.celsius.is_near(45.0, 0.001)
}

test "air that's warm enough already takes no fuel, and isn't cooled" {
  var plan = desert_plan(0.0)
  plan.heat.air_celsius = 20.0
  idle = supply(plan, exhaust)
  expect idle.heat_kw == 0.0 and idle.stream.air.celsius.is_near(25.0, 1e-9)
}

test "fuel covers the burner's losses too" {
  expect fuel_for(example_plan().heat, 81.6 * 3600.0).is_near(10.0, 1e-9)
}
