// Checks that a simulation neither loses nor makes water or heat. Only numbers too extreme for
// floats are known to cause the failures here.
import ./air { latent_heat }
import ./plan { Heat }

// What a balance covers, and how far apart its two sides may be. The water's tolerance is a share
// of the balance's `load_kg`, and the heat's is a share of its `heat_scale_kj`.
pub table Span    | water_tolerance: F64 | heat_tolerance: F64 {
  cycle           | 1e-6                 | 1e-6  // between two pushes, or a minute of a lot
  steady_interval | 1e-5                 | 1e-4  // against the whole stay of one cart
  lot             | 1e-6                 | 1e-6
}

// The two sides of each pair have to be measured apart, or comparing them would show nothing.
pub data Balance {
  span: Span,
  load_kg: F64,  // of one cart, or of the whole lot

  fruit_lost_kg: F64,
  air_gained_kg: F64,

  heat_kj: F64,   // from the burner
  found_kj: F64,  // in the air and the fruit
}

pub fn Balance.finds_its_water(self) -> Bool {
  (@fruit_lost_kg - @air_gained_kg).abs() <= @span.water_tolerance * @load_kg
}

pub fn Balance.finds_its_heat(self) -> Bool {
  (@heat_kj - @found_kj).abs() <= @span.heat_tolerance * @heat_scale_kj()
}

// The burner's heat, and enough to evaporate the load. The second part keeps it above zero when the
// burner is off.
fn Balance.heat_scale_kj(self) -> F64 { @heat_kj + latent_heat * @load_kg }

pub fn Balance.check_water(self) {
  if not @finds_its_water() {
    fail WaterUnbalanced { fruit_lost_kg: @fruit_lost_kg, air_gained_kg: @air_gained_kg }
  }
}

pub fn Balance.check_heat(self) {
  if not @finds_its_heat() {
    fail HeatUnbalanced { heat_kj: @heat_kj, found_kj: @found_kj }
  }
}

// The heat that this much fuel puts in the air. A balance that starts from the reported fuel checks
// `heater.fuel_for` too, so neither of the two may be written in terms of the other.
pub fn heat_from_fuel_kj(heat: Heat, fuel: F64) -> F64 {
  fuel * heat.kwh_per_fuel_unit * heat.efficiency_percent / 100.0 * 3600.0
}

pub data WaterUnbalanced { fruit_lost_kg: F64, air_gained_kg: F64 }

pub WaterUnbalanced is Shown {
  fn text(self) -> LogLine {
    "the water doesn't balance: the fruit lost {@fruit_lost_kg} kg, and the air gained {@air_gained_kg} kg. Look for an extreme number in the plan"
  }
}

pub data HeatUnbalanced { heat_kj: F64, found_kj: F64 }

pub HeatUnbalanced is Shown {
  fn text(self) -> LogLine {
    "the heat doesn't balance: the burner gave {@heat_kj} kJ, and the air and the fruit took {@found_kj} kJ. Look for an extreme number in the plan"
  }
}

pub data Overflow {}

pub Overflow is Shown {
  fn text(self) -> LogLine {
    "the totals are too large to work out. Look for an extreme number in the plan"
  }
}
