import ./samples { example, example_with }

test "the example is read, with its defaults" {
  plan = parse(example)
  expect plan.tunnel.places == 10
  expect plan.fruit.sizes.map(size => size.diameter_mm) == [24.0, 27.0, 30.0]
  expect plan.fruit.density_kg_per_m3 == 1200.0
  expect plan.heat.max_output_kw is none
}

test "the air runs against the carts, unless the plan says otherwise" {
  unsaid = parse(example_with(`, "air_direction": "against_carts"`, ""))
  expect unsaid.tunnel.air_direction == :against_carts
  expect parse(example_with("against_carts", "with_carts")).tunnel.air_direction == :with_carts
}

fn complaint_about(source: [u8]) -> Text {
  _ = parse(source) catch e { return "{e}" }
  "accepted"
}

fn complaint(part: Str, replacement: Str) -> Text {
  complaint_about(example_with(part, replacement))
}

// The example's text, with sizes of these names and shares. Shares are in thousandths of a percent.
fn example_with_sizes(sizes: [(Text, Int)]) -> List<u8> {
  objects = sizes.map(((name, share)) => {
    percent = "{share / 1000}.{(share % 1000).zero_pad(3)}"
    `{ "name": "` + name + `", "diameter_mm": 27, "share_percent": ` + percent + " }"
  })

  (before, some(rest)) = example.cut('[') else panic("the example has a list of sizes")
  (_, some(after)) = rest.cut(']') else panic("the example's list of sizes ends")
  concat([before, "[{objects.join(", ")}]", after])
}

// The same, with the load shared evenly.
fn example_with_names(names: [Text]) -> List<u8> {
  example_with_sizes(names.map(name => (name, 100_000 / names.size)))
}

test "a number out of range is refused by name" {
  expect complaint(`"places": 10`, `"places": 0`) == `"tunnel.places": must be at least 1`
  expect complaint(`"diameter_mm": 27`, `"diameter_mm": 0`)
    == `"fruit.sizes[1].diameter_mm": must be above 0`
  expect complaint(`"reused_percent": 75`, `"reused_percent": -1`)
    == `"air.reused_percent": can't be negative`
  expect complaint(`"air_celsius": 65`, `"air_celsius": 650`)
    == `"heat.air_celsius": must be from 0 to 200`
  expect complaint(`"step_minutes": 5`, `"step_minutes": 0`)
    == `"intervals.step_minutes": must be at least 1`
  expect complaint(`18000`, each(`1e999`, `"Infinity"`, `"NaN"`))
    .starts_with(`"air.flow_m3_per_hour": `)
}

test "a to_minutes of a trillion is refused" {
  expect complaint(`"to_minutes": 60`, `"to_minutes": 1000000000000`)
    == `"intervals.to_minutes": can't be more than 10080`
}

// Where a number stands against its limit.
type Amount = least | just_under | at_limit | just_over | far_over

fn Amount.against(self, limit: Int) -> Int {
  match self {
    :least => 1
    :just_under => limit - 1
    :at_limit => limit
    :just_over => limit + 1
    :far_over => limit * 8
  }
}

fn example_with_intervals(from: Int, to: Int, step: Int) -> List<u8> {
  example_with(
    `"from_minutes": 30, "to_minutes": 60, "step_minutes": 5`,
    "\"from_minutes\": {from}, \"to_minutes\": {to}, \"step_minutes\": {step}",
  )
}

test "each number is accepted up to its limit, and beyond it is refused by name, with the limit" {
  amount = each(Amount.all)
  (places, sizes, minutes) = (amount.against(100), amount.against(12), amount.against(10_080))
  (source, refusal) = each(
    (
      example_with(`"places": 10`, "\"places\": {places}"),
      `"tunnel.places": can't be more than 100`,
    ),
    (
      example_with_names(List.filled_by(sizes, at => "size {at}")),
      `"fruit.sizes": can't have more than 12 sizes`,
    ),
    (
      example_with_intervals(minutes, 10_080, 10_080),
      `"intervals.from_minutes": can't be more than 10080`,
    ),
    (example_with_intervals(1, minutes, 1000), `"intervals.to_minutes": can't be more than 10080`),
    (example_with_intervals(30, 60, minutes), `"intervals.step_minutes": can't be more than 10080`),
  )

  expect complaint_about(source)
    == if amount is :just_over | :far_over { refusal } else { "accepted" }
}

test "a number with too many digits to read is refused with its limit too" {
  (part, field, limit) = each(
    (`"places": 10`, "tunnel.places", 100),
    (`"from_minutes": 30`, "intervals.from_minutes", 10_080),
    (`"to_minutes": 60`, "intervals.to_minutes", 10_080),
    (`"step_minutes": 5`, "intervals.step_minutes", 10_080),
  )

  expect complaint(part, part + "0".repeat(20)) == "\"{field}\": must be from 1 to {limit}"
}

test "up to 99% of the air may be reused, and more is refused with that limit" {
  (percent, answer) = each(
    ("0", "accepted"),
    ("99", "accepted"),
    ("99.000001", `"air.reused_percent": can't be more than 99`),
    ("100", `"air.reused_percent": can't be more than 99`),
    ("1e999", `"air.reused_percent": must be from 0 to 99`),
  )

  expect complaint(`"reused_percent": 75`, `"reused_percent": ` + percent) == answer
}

test "a percentage that looks like a fraction is refused by name, with what's allowed" {
  (section, field, usual, allowed) = each(
    ("air", "reused_percent", 75, "0, or from 1 to 99"),
    ("outside", "relative_humidity_percent", 30, "0, or from 1 to 100"),
    ("heat", "efficiency_percent", 85, "from 1 to 100"),
  )

  (percent, is_fraction) = each(("1e-300", true), ("0.5", true), ("0.999999", true), ("1", false))
  expect complaint("\"{field}\": {usual}", "\"{field}\": {percent}")
    == if is_fraction { "\"{section}.{field}\": must be {allowed}" } else { "accepted" }
}

test "the outside air may be bone dry, but a burner can't waste all its fuel" {
  expect complaint(`"relative_humidity_percent": 30`, `"relative_humidity_percent": 0`)
    == "accepted"
  expect complaint(`"efficiency_percent": 85`, `"efficiency_percent": 0`)
    .starts_with(`"heat.efficiency_percent": must be `)
}

test "a humidity or an efficiency that's no percentage at all is refused as that" {
  percent = each("-1", "101")
  expect complaint(`"relative_humidity_percent": 30`, `"relative_humidity_percent": ` + percent)
    == `"outside.relative_humidity_percent": must be from 0 to 100`
  expect complaint(`"efficiency_percent": 85`, `"efficiency_percent": ` + percent)
    == `"heat.efficiency_percent": must be above 0, and at most 100`
}

test "a pressure from 50 to 110 is accepted, and any other is refused with those limits" {
  expect complaint("90.5", each("50", "110")) == "accepted"
  for kpa in ["-1", "0", "0.905", "13.1", "49.999", "110.001", "679", "90500", "1e999"] {
    expect complaint("90.5", kpa) == `"outside.pressure_kpa": must be from 50 to 110`
  }
}

type Start = Int where 1 <= it <= 1000
type Step = Int where 1 <= it <= 80

test "a range is accepted just if it has at most 100 intervals" (from: Start, step: Step) {
  for to in from + 98 * step..=from + 100 * step + 1 {
    var count = 1, minutes = Int(from)
    while minutes < to {
      minutes += step
      count += 1
    }

    expect complaint_about(example_with_intervals(from, to, step))
      == if count <= 100 {
        "accepted"
      } else {
        `"intervals": can't have more than 100 intervals to compare, counting both ends`
      }
  }
}

// No two of these are the same name.
table Word    | spelling: Str {
  small       | "small"
  capital     | "Small"
  smaller     | "smaller"
  two_words   | "extra small"
  wider_apart | "extra  small"
  turkish     | "küçük"
}

table Padding | spaces: Str {
  nothing     | ""
  one         | " "
  several     | "   "
  no_break    | "\u{a0}"
}

type PaddedWords = List<(Padding, Word, Padding)> where 1 <= it.size <= 7

test "sizes are accepted just if no name comes twice, and keep their names" (padded: PaddedWords) {
  names = padded.map(((left, word, right)) => "{left.spaces}{word.spelling}{right.spaces}")
  source = example_with_names(names)
  if Word.all.any(word => padded.count(each => each.1 == word) > 1) {
    expect complaint_about(source) == `"fruit.sizes": the names must differ`
  } else {
    expect parse(source).fruit.sizes.map(size => Text(size.name)) == names
  }
}

test "numbers that contradict each other are refused" {
  expect complaint(`"share_percent": 50`, `"share_percent": 49`)
    == `"fruit.sizes": must have shares that add up to 100`
  expect complaint(`"min_moisture_percent": 18`, `"min_moisture_percent": 26`)
    == `"limits": has a min_moisture_percent above its max_moisture_percent`
  expect complaint(`"from_minutes": 30`, `"from_minutes": 76`)
    == `"intervals": has a from_minutes above its to_minutes`
  expect complaint(`"celsius": 28`, `"celsius": 98`)
    == `"outside": must be below the boiling point at its pressure`
}

// Whether the example is read with these shares, which are in thousandths of a percent.
fn accepts_shares(thousandths: [Int]) -> Bool {
  sizes = List.filled_by(thousandths.size, at => ("size {at}", thousandths[at]))
  _ = parse(example_with_sizes(sizes)) catch e {
    expect "{e}" == `"fruit.sizes": must have shares that add up to 100`
    return false
  }

  true
}

test "the shares may miss 100 by 0.1, and no more" {
  expect accepts_shares([33_300, 33_300, 33_300])
  expect accepts_shares([25_000, each(49_900, 50_100), 25_000])
  expect not accepts_shares([25_000, each(49_895, 49_899, 50_101, 50_105), 25_000])
  expect not accepts_shares([])
}

type SmallShare = Int where 1 <= it <= 9000
type SmallShares = List<SmallShare> where 1 <= it.size <= 10

test "rounding doesn't move that edge, however the load is split" (shares: SmallShares) {
  for total in [99_899, 99_900, 100_100, 100_101] {
    // The rest is split in two, since one share above 100 is refused for a reason of its own.
    thousandths = shares.map(share => Int(share)) + [5000, total - 5000 - shares.sum()]
    expect accepts_shares(thousandths) == (99_900 <= total <= 100_100)
  }
}

test "a misspelled name is refused, and doesn't fall back on a default" {
  expect complaint("pressure_kpa", "presure_kpa").contains("presure_kpa")
}

fn listed(from_minutes: Minutes, to_minutes: Minutes, step_minutes: Minutes) -> List<Minutes> {
  Intervals { from_minutes, to_minutes, step_minutes }.list()
}

expect listed(30, 60, 15) == [30, 45, 60]
expect listed(30, 50, 15) == [30, 45, 50]
expect listed(30, 30, 15) == [30]
expect listed(30, 40, 10_080) == [30, 40]

test "a damaged plan is read or refused, without a panic" (position: u16, new_byte: u8?) {
  var input = copy example
  index = Int(position) % input.size
  if new_byte is some(byte) { input[index] = byte } else { input.truncate(index) }
  _ = parse(input) catch _ { return }
}
