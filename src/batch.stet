// All the fruit of one size on one cart. It has one temperature throughout, since heat crosses an
// apricot in minutes, while water takes hours.
import ./air {
  Air, latent_heat, saturation_kpa, specific_heat, vapor_kpa, vapor_specific_heat,
  water_specific_heat, zero_celsius_in_kelvin,
}
import ./plan { Drying, FruitSize, Plan }
import ./root
import ./shells { Shells }

const dry_matter_specific_heat = 1.5  // kJ/(kg K), typical of sugars and fiber
const gas_constant = 0.008314         // kJ/(mol K)

// How closely a step's loss is solved for, as a share of the fruit or the air, whichever is less.
const loss_tolerance = 1e-10

pub type Batch {
  pub readonly dry_kg: F64,
  pub readonly area_m2: F64,
  pub readonly celsius: F64,
  pub readonly peak_celsius: F64,
  pub readonly radius_m: F64,
  shells: Shells,
  last_loss: F64 = 0.0,  // the first guess for the next step
}

// Fruit goes in evenly moist, and as warm as the outside air.
pub fn Batch.new(plan: Plan, size: FruitSize, load_kg: F64) -> Batch {
  claim result.is_of(size)

  all_shares = plan.fruit.sizes.sum(each => each.share_percent)
  wet_kg = load_kg * size.share_percent / all_shares
  water_share = plan.fruit.start_moisture_percent / 100.0
  radius_m = size.diameter_mm / 2000.0
  Batch {
    dry_kg: wet_kg * (1.0 - water_share),
    area_m2: 3.0 / radius_m * wet_kg / plan.fruit.density_kg_per_m3,
    celsius: plan.outside.celsius,
    peak_celsius: plan.outside.celsius,
    radius_m,
    shells: Shells.uniform(water_share / (1.0 - water_share)),
  }
}

pub spec fn Batch.is_of(self, size: FruitSize) -> Bool {
  identical(@radius_m, size.diameter_mm / 2000.0)
}

pub fn Batch.water_kg(self) -> F64 { @dry_kg * @shells.mean() }

pub fn Batch.moisture_percent(self) -> F64 { 100.0 * @water_kg() / (@dry_kg + @water_kg()) }

// Counted from 0 °C, as the air's is.
pub fn Batch.stored_kj(self) -> F64 {
  (dry_matter_specific_heat * @dry_kg + water_specific_heat * @water_kg()) * @celsius
}

// Arrhenius's law, in m²/s.
fn diffusivity(drying: Drying, celsius: F64) -> F64 {
  colder = 1.0 / (celsius + zero_celsius_in_kelvin)
    - 1.0 / (drying.measured_at_celsius + zero_celsius_in_kelvin)
  drying.diffusivity_m2_per_s * (-drying.activation_kj_per_mol / gas_constant * colder).exp()
}

// The relative humidity of air that would neither dry nor wet this moisture, by Oswin's isotherm.
fn water_activity(drying: Drying, moisture: F64) -> F64 {
  if moisture <= 0.0 { return 0.0 }
  1.0 / (1.0 + (drying.oswin_a / moisture).pow(1.0 / drying.oswin_b))
}

// Dries the fruit for one step in `air_kg` of air, and returns that air. It leaves as warm and as
// humid as the skin. Humid air on cold fruit gives up water instead.
pub fn Batch.dry(edit self, plan: Plan, air: Air, air_kg: F64, seconds: F64) -> Air {
  claim identical(@radius_m, old @radius_m)

  // Fruit that was once too hot can't hide it by cooling.
  claim not (@peak_celsius < old @peak_celsius) and not (@peak_celsius < @celsius)

  // Amounts here are per kg of dry matter.
  air_ratio = air_kg / @dry_kg
  fruit_capacity = dry_matter_specific_heat + water_specific_heat * @shells.mean()
  air_capacity = air_ratio * specific_heat(air.humidity)
  contact = Contact {
    heat: fruit_capacity * @celsius + air_capacity * air.celsius,
    capacity: fruit_capacity + air_capacity,
    humidity: air.humidity,
    air_ratio,
  }

  fourier = diffusivity(plan.drying, @celsius) * seconds / @radius_m.powi(2)
  guess = @last_loss
  loss = @shells.step(fourier, skin => {
    // The more that evaporates, the drier and cooler the skin, and the damper the air. The loss is
    // the one at which their vapor pressures meet.
    all_the_airs_water = air_ratio * air.humidity
    tolerance = loss_tolerance * min(air_ratio, 1.0)
    root.find(-all_the_airs_water, skin.greatest_loss(), guess, tolerance, tried => {
      after = contact.air_after(tried)
      activity = water_activity(plan.drying, skin.moisture_after(tried))
      activity * saturation_kpa(after.celsius)
        - vapor_kpa(after.humidity, plan.outside.pressure_kpa)
    })
  })

  leaving = contact.air_after(loss)
  @last_loss = loss
  @celsius = leaving.celsius
  @peak_celsius = max(@peak_celsius, @celsius)
  leaving
}

// A kg of dry matter with its water, and the air that touches it in one step.
type Contact {
  heat: F64,      // kJ in both, leaving out the latent heat of the vapor
  capacity: F64,  // kJ/K of both
  humidity: F64,
  air_ratio: F64,  // kg of dry air
}

// The air once `loss` has evaporated into it, and it has the same temperature as the fruit.
fn Contact.air_after(self, loss: F64) -> Air {
  capacity = @capacity + loss * (vapor_specific_heat - water_specific_heat)
  Air { celsius: (@heat - loss * latent_heat) / capacity, humidity: @humidity + loss / @air_ratio }
}
