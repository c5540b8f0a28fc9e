import ./batch { Batch }
import ./load { Exit }
import ./plan { FruitSize, Minutes, Plan, Sizes }
import ./trial { Trial }

pub const example: [u8] = embed "../examples/malatya.json"

pub fn example_plan() -> Plan {
  plan.parse(example) catch e { panic("the example is invalid: {e}") }
}

// The example's text, with one part of it replaced.
pub fn example_with(part: Str, replacement: Str) -> List<u8> {
  require example.contains(part)

  example.replace(part, replacement)
}

// The example, cut down to three places with their share of the air, which is quicker to run.
pub fn short_plan() -> Plan {
  var short = example_plan()
  short.tunnel.places = 3
  short.air.flow_m3_per_hour = 6000.0
  short
}

// A steady trial with these moistures, whose fruit all peaked at one temperature.
pub fn made_up_trial(minutes: Minutes, moistures: [F64], peak_celsius: F64 = 60.0) -> Trial {
  Trial {
    minutes,
    is_steady: true,
    sizes: moistures.map(moisture_percent => Exit { moisture_percent, peak_celsius }),
    dried_kg: 200.0,
    lost_kg: 100.0,
    vented_kg: 100.0,
    fuel: 10.0,
    carried_off_kj: 293_760.0,
    is_burner_at_limit: false,
  }
}

// A load that's all of one size.
pub fn one_size(diameter_mm: F64 = 27.0) -> Sizes {
  [FruitSize { name: "one", diameter_mm, share_percent: 100.0 }]
}

// A generated test draws one of these for each setting that it varies.
pub type Level = low | usual | high

pub fn Level.of<T: Plain>(self, low: T, usual: T, high: T) -> T {
  match self {
    :low => low
    :usual => usual
    :high => high
  }
}

// The heat in this fruit, from 0 °C. It's worked out here, to check `Batch.stored_kj` and not use
// it.
pub fn fruit_heat_kj(batches: [Batch]) -> F64 {
  batches.sum(batch => (1.5 * batch.dry_kg + 4.186 * batch.water_kg()) * batch.celsius)
}
