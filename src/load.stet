// The fruit on one cart, and what it does to the air that passes.
import ./air { Air, specific_heat }
import ./batch { Batch }
import ./plan { Plan }

pub type Load { pub readonly batches: List<Batch> }  // in the order of the plan's sizes

// One size of fruit, as it leaves.
pub data Exit { moisture_percent: F64, peak_celsius: F64 }

// With none, there would be no size at fault, and so the cart would pass for workable.
pub type Exits = List<Exit> where not it.is_empty()

// A full cart of wet fruit.
pub fn Load.new(plan: Plan) -> Load {
  claim result.has_sizes_of(plan)

  Load.weighing(plan, plan.tunnel.cart_load_kg)
}

pub fn Load.weighing(plan: Plan, kg: F64) -> Load {
  claim result.has_sizes_of(plan)

  Load { batches: plan.fruit.sizes.map(size => Batch.new(plan, size, kg)) }
}

// It has a batch of each size in the plan, in the plan's order, and no other.
pub spec fn Load.has_sizes_of(self, plan: Plan) -> Bool {
  @batches.size == plan.fruit.sizes.size
    and every at, batch in @batches { batch.is_of(plan.fruit.sizes[at]) }
}

pub fn Load.water_kg(self) -> F64 { @batches.sum(batch => batch.water_kg()) }

pub fn Load.weight_kg(self) -> F64 { @batches.sum(batch => batch.dry_kg) + @water_kg() }

pub fn Load.stored_kj(self) -> F64 { @batches.sum(batch => batch.stored_kj()) }

// How each size would leave, if the cart came out now.
pub fn Load.exits(self) -> Exits {
  claim result.size == @batches.size and every at, batch in @batches {
    identical(result[at].moisture_percent, batch.moisture_percent())
      and identical(result[at].peak_celsius, batch.peak_celsius)
  }

  @batches.map(batch => Exit {
    moisture_percent: batch.moisture_percent(),
    peak_celsius: batch.peak_celsius,
  })
}

// Blows `air_kg` of air through the cart in one step, and returns it as the next cart will get it.
//
// Each size lies on its own trays, and gets air in proportion to its area. Air nears the state of
// the skins exponentially as it crosses them. That's the same as if part of it reached that state,
// and the rest slipped by untouched. It's all mixed again before the next cart.
pub fn Load.dry(edit self, plan: Plan, air: Air, air_kg: F64, seconds: F64) -> Air {
  claim if (old self).has_sizes_of(plan) { @has_sizes_of(plan) }

  // No size forgets how hot it has been, and its peak takes in this step too.
  claim @batches.size == (old self).batches.size and every at, batch in @batches {
    not (batch.peak_celsius < (old self).batches[at].peak_celsius)
      and not (batch.peak_celsius < batch.celsius)
  }

  area_m2 = @batches.sum(batch => batch.area_m2)
  kj_per_degree = plan.drying.heat_transfer_w_per_m2_k / 1000.0 * area_m2 * seconds
  transfer_units = kj_per_degree / (air_kg * specific_heat(air.humidity))
  touching = -(-transfer_units).expm1()

  var enthalpy = air.enthalpy(), humidity = air.humidity
  for edit batch in @batches {
    share = touching * batch.area_m2 / area_m2
    touched = batch.dry(plan, air, share * air_kg, seconds)
    enthalpy += share * (touched.enthalpy() - air.enthalpy())
    humidity += share * (touched.humidity - air.humidity)
  }

  Air.with_enthalpy(enthalpy, humidity)
}
