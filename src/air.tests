test "saturation pressure is within 1% of the steam tables" {
  (celsius, kpa) =
    each((10.0, 1.2282), (20.0, 2.3393), (60.0, 19.947), (100.0, 101.42), (150.0, 476.16))
  expect saturation_kpa(celsius).is_near(kpa, kpa / 100.0)
}

expect saturation_kpa(-300.0) == 0.0

test "air at 25 °C and 50% agrees with a psychrometric chart" {
  air = Air.at_relative_humidity(25.0, 0.5, 101.325)
  expect air.humidity.is_near(0.0099, 0.0001)
  expect air.enthalpy().is_near(50.3, 0.3)
  expect air.volume(101.325).is_near(0.858, 0.001)
  expect air.relative_humidity(101.325).is_near(0.5, 1e-12)
}

test "thin air holds more water per kg" {
  expect Air.at_relative_humidity(25.0, 0.5, 90.0).humidity.is_near(0.0112, 0.0001)
}

test "mixing keeps the water and the heat of both parts" {
  cool = Air { celsius: 20.0, humidity: 0.01 }
  warm = Air { celsius: 60.0, humidity: 0.05 }
  mixed = cool.mixed_with(warm, 0.75)
  expect mixed.humidity.is_near(0.04, 1e-12)
  expect mixed.enthalpy().is_near(0.25 * 45.502 + 0.75 * 190.99, 1e-9)
  expect mixed.celsius.is_near(50.52, 0.01)
}
