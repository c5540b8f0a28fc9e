// The operator's description of the tunnel and the fruit, as it's read from a JSON file. A field's
// type gives its whole range, and a record's `where` only has the rules that tie fields together.
import json { Json }
import unicode
import ./air { saturation_kpa }

// These ranges are set by physics, or by where the formulas for liquid water and moist air hold.
pub type Positive = F64 where it > 0.0, "must be above 0"
pub type NotNegative = F64 where it >= 0.0, "can't be negative"
pub type Percent = F64 where 0.0 <= it <= 100.0, "must be from 0 to 100"
pub type SomePercent = F64 where 0.0 < it <= 100.0, "must be above 0, and at most 100"
pub type PartialPercent = F64 where 0.0 <= it < 100.0, "must be at least 0, and below 100"
pub type Celsius = F64 where 0.0 <= it <= 200.0, "must be from 0 to 200"

// These are narrower, so that a slip can't make a run endless, and a value in the wrong unit is
// caught. A `_range` is the refusal of a number that's too large to read (see `with_range`).
pub type PlaceCount = Int where it >= 1, "must be at least 1", it <= 100, "can't be more than 100"
const place_count_range = "must be from 1 to 100"

pub type Minutes = Int where it >= 1, "must be at least 1", it <= 10_080, "can't be more than 10080"
const minutes_range = "must be from 1 to 10080"

// The more air is reused, the more time steps a simulation takes.
pub type ReusedPercent = F64
  where it >= 0.0, "can't be negative",
    it <= 99.0, "can't be more than 99",
    it == 0.0 or it >= 1.0, "must be 0, or from 1 to 99"

const reused_percent_range = "must be from 0 to 99"

pub type Pressure = F64 where 50.0 <= it <= 110.0, "must be from 50 to 110"
const pressure_range = "must be from 50 to 110"

pub type HumidityPercent = F64
  where 0.0 <= it <= 100.0, "must be from 0 to 100",
    it == 0.0 or it >= 1.0, "must be 0, or from 1 to 100"

pub type EfficiencyPercent = F64
  where 0.0 < it <= 100.0, "must be above 0, and at most 100", it >= 1.0, "must be from 1 to 100"

pub type Name = Text where is_printable(it), "can't be blank, or have control characters"

fn is_printable(name: Str) -> Bool {
  not name.is_blank()
    and not name.char_list().any(char => char.is_unsafe_to_print() or char is '\n' | '\t')
}

pub data Plan is Json {
  tunnel: Layout,
  fruit: Fruit,
  drying: Drying,
  air: Airflow,
  outside: Outside,
  heat: Heat,
  limits: Limits,
  intervals: Intervals,
}

// Its simulation can't run away. `Intervals.list` claims the bound on the count of intervals.
pub spec fn Plan.is_small_enough(self) -> Bool {
  @tunnel.places <= 100
    and @fruit.sizes.size <= 12
    and @intervals.from_minutes <= 10_080
    and @intervals.to_minutes <= 10_080
    and @intervals.step_minutes <= 10_080
    and @air.reused_percent <= 99.0
}

// The reuse, the humidity and the efficiency don't look like fractions, and the pressure looks like
// one in kPa.
pub spec fn Plan.has_likely_units(self) -> Bool {
  not (0.0 < @air.reused_percent < 1.0)
    and not (0.0 < @outside.relative_humidity_percent < 1.0)
    and not (0.0 < @heat.efficiency_percent < 1.0)
    and 50.0 <= @outside.pressure_kpa <= 110.0
}

// Whoever reads a size's name in the report can tell which size is meant.
pub spec fn Plan.has_clear_names(self) -> Bool {
  every at, size in @fruit.sizes {
    every other_at, other in @fruit.sizes {
      if unicode.trim(size.name) == unicode.trim(other.name) { at == other_at }
    }
  }
}

pub type Direction = against_carts | with_carts

pub data Layout {
  places: PlaceCount,
  cart_load_kg: Positive,  // of fruit, as it goes in
  air_direction: Direction = :against_carts,
}

pub data Fruit {
  start_moisture_percent: PartialPercent,  // of the wet weight
  density_kg_per_m3: Positive = 1200.0,
  sizes: Sizes,
}

pub data FruitSize { name: Name, diameter_mm: Positive, share_percent: SomePercent }

pub type Sizes = List<FruitSize>
  where it.size <= 12, "can't have more than 12 sizes",
    has_no_twins(it), "the names must differ",
    fills_a_cart(it), "must have shares that add up to 100"

fn has_no_twins(sizes: [FruitSize]) -> Bool {
  every at, size in sizes {
    sizes[..at].all(earlier => unicode.trim(earlier.name) != unicode.trim(size.name))
  }
}

// The slack of 0.1 lets three equal shares be written as 33.3. As floats those add up to a hair
// under 99.9, so a billionth more is allowed for rounding.
fn fills_a_cart(sizes: [FruitSize]) -> Bool {
  spec total = sizes.sum(size => size.share_percent)
  claim if 99.9 <= total <= 100.1 { result }
  claim if result { 99.89999999 < total < 100.10000001 and not sizes.is_empty() }

  (sizes.sum(size => size.share_percent) - 100.0).abs() <= 0.1 + 1e-9
}

pub data Drying {
  diffusivity_m2_per_s: Positive,
  measured_at_celsius: Celsius,
  activation_kj_per_mol: NotNegative,
  heat_transfer_w_per_m2_k: Positive,

  // In air of relative humidity r, fruit settles at a * (r / (1 - r))^b kg of water per dry kg.
  oswin_a: Positive,
  oswin_b: Positive,
}

// Both are by volume, at the fan.
pub data Airflow { flow_m3_per_hour: Positive, reused_percent: ReusedPercent }

pub data Outside {
  celsius: Celsius,
  relative_humidity_percent: HumidityPercent,
  pressure_kpa: Pressure = 101.325,
} where saturation_kpa(celsius) < pressure_kpa, "must be below the boiling point at its pressure"

pub data Heat {
  air_celsius: Celsius,
  max_output_kw: NotNegative? = none,
  efficiency_percent: EfficiencyPercent,
  fuel_unit: Name,
  kwh_per_fuel_unit: Positive,
}

pub data Limits {
  min_moisture_percent: Percent,
  max_moisture_percent: Percent,
  max_fruit_celsius: Celsius,
}
  where min_moisture_percent <= max_moisture_percent,
    "has a min_moisture_percent above its max_moisture_percent"

pub data Intervals { from_minutes: Minutes, to_minutes: Minutes, step_minutes: Minutes }
  where from_minutes <= to_minutes, "has a from_minutes above its to_minutes",
    (to_minutes - from_minutes).ceil_div(step_minutes) + 1 <= 100,
    "can't have more than 100 intervals to compare, counting both ends"

// The intervals to compare, shortest first. Both ends are included, even if the last step is short.
pub fn Intervals.list(self) -> List<Minutes> {
  claim @asks_for(result)
  claim result.size <= 100

  var minutes = List<Minutes>()
  for each in @from_minutes..@to_minutes by @step_minutes { minutes.push(each) }
  minutes.push(@to_minutes)
  minutes
}

// Whether these are just the intervals that the operator asked for: both ends of the range, and
// each whole step between them, once and in order.
pub spec fn Intervals.asks_for(self, minutes: [Minutes]) -> Bool {
  last = minutes.size - 1
  last >= 0
    and minutes[0] == @from_minutes
    and minutes[last] == @to_minutes
    and (every at in 0..last { 0 < minutes[at + 1] - minutes[at] <= @step_minutes })
    and every at in 0..last { minutes[at] == @from_minutes + at * @step_minutes }
}

pub fn parse(source: [u8]) -> Plan {
  json.decode_strict<Plan>(source, accepts_non_finite: false) catch e { fail with_range(e) }
}

// A number that's too large to read never reaches its type's `where`, which would give the range.
fn with_range(take error: json.Error) -> json.Error {
  if error.reason.unquoted() != "is out of range" { return error }

  match error.path {
    "tunnel.places" => error.reason = place_count_range
    "intervals.from_minutes" | "intervals.to_minutes" | "intervals.step_minutes" =>
      error.reason = minutes_range
    "air.reused_percent" => error.reason = reused_percent_range
    "outside.pressure_kpa" => error.reason = pressure_range
    else => {}
  }

  error
}
