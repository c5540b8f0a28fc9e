// Moist air. Amounts of water and heat are per kg of dry air, and heat is counted from dry air and
// liquid water at 0 °C.

pub const zero_celsius_in_kelvin = 273.15
pub const latent_heat = 2501.0  // kJ to evaporate a kg of water at 0 °C

// Specific heats, in kJ/(kg K).
pub const water_specific_heat = 4.186
pub const vapor_specific_heat = 1.86
const dry_air_specific_heat = 1.006

const dry_air_gas_constant = 0.28706  // kJ/(kg K)
const water_to_air_molar_mass = 0.622

pub data Air {
  celsius: F64,
  humidity: F64,  // kg of water per kg of dry air
}

// The vapor pressure over pure water, by Antoine's equation. It's within 1% from 10 to 200 °C.
pub fn saturation_kpa(celsius: F64) -> F64 {
  // The curve falls to 0 at its pole. A search may probe below that, and needs it to stay there.
  above_pole = celsius + 230.17
  if above_pole <= 0.0 { 0.0 } else { (16.3872 - 3885.7 / above_pole).exp() }
}

pub fn vapor_kpa(humidity: F64, pressure_kpa: F64) -> F64 {
  pressure_kpa * humidity / (water_to_air_molar_mass + humidity)
}

// `relative` is the relative humidity, from 0 to 1.
pub fn Air.at_relative_humidity(celsius: F64, relative: F64, pressure_kpa: F64) -> Air {
  require relative * saturation_kpa(celsius) < pressure_kpa

  vapor = relative * saturation_kpa(celsius)
  Air { celsius, humidity: water_to_air_molar_mass * vapor / (pressure_kpa - vapor) }
}

pub fn Air.with_enthalpy(enthalpy: F64, humidity: F64) -> Air {
  Air { celsius: (enthalpy - latent_heat * humidity) / specific_heat(humidity), humidity }
}

pub fn Air.relative_humidity(self, pressure_kpa: F64) -> F64 {
  vapor_kpa(@humidity, pressure_kpa) / saturation_kpa(@celsius)
}

// The m³ that a kg of dry air fills, with its vapor.
pub fn Air.volume(self, pressure_kpa: F64) -> F64 {
  dry_m3 = dry_air_gas_constant * (@celsius + zero_celsius_in_kelvin) / pressure_kpa
  dry_m3 * (1.0 + @humidity / water_to_air_molar_mass)
}

// The kJ that warm a kg of dry air, with its vapor, by one degree.
pub fn specific_heat(humidity: F64) -> F64 {
  dry_air_specific_heat + vapor_specific_heat * humidity
}

pub fn Air.enthalpy(self) -> F64 {
  specific_heat(@humidity) * @celsius + latent_heat * @humidity
}

// Returns the mixture in which `share` of the dry air comes from `other`, and the rest from this.
pub fn Air.mixed_with(self, other: Air, share: F64) -> Air {
  Air.with_enthalpy(
    (1.0 - share) * @enthalpy() + share * other.enthalpy(),
    (1.0 - share) * @humidity + share * other.humidity,
  )
}
