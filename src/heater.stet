// The air's way into the tunnel: the fan draws part of the exhaust and makes up the rest with
// outside air, and the burner heats the mixture. The burner's own fumes stay out of it.
import ./air { Air }
import ./plan { Heat, Plan }

pub data Stream { air: Air, kg_per_second: F64 }  // of dry air

pub data Supply {
  stream: Stream,
  heat_kw: F64,
  vented_kg_per_second: F64,  // of water, beyond what the outside air brings in
  vented_kw: F64,             // of heat, likewise
}

pub fn outside_air(plan: Plan) -> Air {
  outside = plan.outside
  Air.at_relative_humidity(
    outside.celsius,
    outside.relative_humidity_percent / 100.0,
    outside.pressure_kpa,
  )
}

pub fn supply(plan: Plan, exhaust: Stream) -> Supply {
  outside = outside_air(plan)
  pressure_kpa = plan.outside.pressure_kpa

  // A fan moves a fixed volume. A fixed mass of dry air would carry any amount of steam for free.
  fan_m3 = plan.air.flow_m3_per_hour / 3600.0
  exhaust_volume = exhaust.air.volume(pressure_kpa)
  reused_kg = min(fan_m3 * plan.air.reused_percent / 100.0 / exhaust_volume, exhaust.kg_per_second)
  fresh_kg = (fan_m3 - reused_kg * exhaust_volume) / outside.volume(pressure_kpa)
  kg_per_second = reused_kg + fresh_kg
  mixed = outside.mixed_with(exhaust.air, reused_kg / kg_per_second)

  wanted = Air { ..mixed, celsius: plan.heat.air_celsius }
  heat_kw = output_kw(plan.heat, kg_per_second * (wanted.enthalpy() - mixed.enthalpy()))
  heated = Air.with_enthalpy(mixed.enthalpy() + heat_kw / kg_per_second, mixed.humidity)

  vented_air_kg = exhaust.kg_per_second - reused_kg
  Supply {
    stream: Stream { air: heated, kg_per_second },
    heat_kw,
    vented_kg_per_second: vented_air_kg * exhaust.air.humidity - fresh_kg * outside.humidity,
    vented_kw: vented_air_kg * exhaust.air.enthalpy() - fresh_kg * outside.enthalpy(),
  }
}

// The burner gives what's needed, up to its limit. It can't cool air that's already too warm.
fn output_kw(heat: Heat, needed_kw: F64) -> F64 {
  claim not (result < 0.0)
  claim if heat.max_output_kw is some(limit) { not (result > limit) }
  claim if 0.0 <= needed_kw <= (heat.max_output_kw else needed_kw) { result == needed_kw }

  if needed_kw < 0.0 { return 0.0 }
  if heat.max_output_kw is some(limit) and needed_kw > limit { limit } else { needed_kw }
}

// The fuel, in the plan's unit, that's burned to put this much heat in the air.
pub fn fuel_for(heat: Heat, heat_kj: F64) -> F64 {
  heat_kj / 3600.0 / (heat.efficiency_percent / 100.0) / heat.kwh_per_fuel_unit
}
