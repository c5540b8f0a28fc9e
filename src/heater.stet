// The air's way into the tunnel: reused exhaust is mixed with outside air, and then heated. The
// burner's own fumes stay out of it.
import ./air { Air }
import ./plan { Heat, Plan }

pub data Supply { air: Air, heat_kw: F64 }

pub fn outside_air(plan: Plan) -> Air {
  outside = plan.outside
  Air.at_relative_humidity(
    outside.celsius,
    outside.relative_humidity_percent / 100.0,
    outside.pressure_kpa,
  )
}

pub fn supply(plan: Plan, exhaust: Air) -> Supply {
  mixed = outside_air(plan).mixed_with(exhaust, plan.air.reused_percent / 100.0)
  wanted = Air { ..mixed, celsius: plan.heat.air_celsius }
  kg_per_second = plan.air.flow_kg_per_hour / 3600.0
  heat_kw = output_kw(plan.heat, kg_per_second * (wanted.enthalpy() - mixed.enthalpy()))
  Supply {
    air: Air.with_enthalpy(mixed.enthalpy() + heat_kw / kg_per_second, mixed.humidity),
    heat_kw,
  }
}

// The burner gives what's needed, up to its limit. It can't cool air that's already too warm.
fn output_kw(heat: Heat, needed_kw: F64) -> F64 {
  claim not (result < 0.0)
  claim if heat.max_output_kw is some(limit) { not (result > limit) }

  if needed_kw < 0.0 { return 0.0 }
  if heat.max_output_kw is some(limit) and needed_kw > limit { limit } else { needed_kw }
}

// The fuel, in the plan's unit, that's burned to put this much heat in the air.
pub fn fuel_for(heat: Heat, heat_kj: F64) -> F64 {
  heat_kj / 3600.0 / (heat.efficiency_percent / 100.0) / heat.kwh_per_fuel_unit
}
