// These tests run the real main on a simulated machine.
import json
import server/scenarios { CommandResult, run_command, start_command }
import ./plan { Celsius, FruitSize, Intervals, Minutes, Plan, Sizes }
import ./samples { example, example_plan, example_with }

const intervals = `"from_minutes": 30, "to_minutes": 60`

fn with_tool(scene: fn()) { scenarios.run(main, autostart: false, scene) }

// The example, with only the interval of 40 minutes, and one part of it replaced.
fn run_changed(part: Str, replacement: Str) -> CommandResult {
  changed =
    example_with(part, replacement).replace(intervals, `"from_minutes": 40, "to_minutes": 40`)
  run_command("-", input: changed)
}

test "a workable interval is recommended" with scenarios {
  set_time_limit(120s)
  with_tool(() => {
    scenarios.write_file(
      "plan.json",
      example_with(intervals, `"from_minutes": 35, "to_minutes": 45`),
    )
    stdout = """
      Push  Stay    small   medium    large  Peak  Output    Fuel  Fuel  Verdict
       min     h  % water  % water  % water    °C  kg/day  m3/day  m3/t
        35   5.8     22.1     24.7     26.9  61.5    9009   367.3  40.8  too wet: large
        40   6.7     19.6     22.4     24.8  62.1    7650   353.2  46.2  workable
        45   7.5     17.4     20.4     22.8  62.5    6624   340.4  51.4  too dry: small

      Recommended: push a cart every 40 minutes.
      That gives 7650 kg of dried fruit a day, for 353.2 m3 of fuel.
      Each cart loses 87.50 kg of water, and the air carries off 87.50 kg.

      """
    expect run_command("plan.json") == CommandResult { stdout }
  })
}

test "fruit that overheats isn't recommended, though it's dry enough" with scenarios {
  with_tool(() => {
    result = run_changed(`"max_fruit_celsius": 68`, `"max_fruit_celsius": 60`)
    expect result.exit_code == 1 and result.stderr == ""
    expect result.stdout.contains(
      "  too hot: small, medium, large\n\nNo interval that was tried is workable.\n"
    )
  })
}

const uneven_sizes: Sizes = [
  FruitSize { name: "small", diameter_mm: 20.0, share_percent: 30.0 },
  FruitSize { name: "medium", diameter_mm: 28.0, share_percent: 40.0 },
  FruitSize { name: "large", diameter_mm: 36.0, share_percent: 30.0 },
]

// The example with other temperatures, at other intervals.
fn plan_at(air: Celsius, fruit_limit: Celsius, from: Minutes, to: Minutes, step: Minutes) -> Plan {
  var changed = example_plan()
  changed.heat.air_celsius = air
  changed.limits.max_fruit_celsius = fruit_limit
  changed.intervals = Intervals { from_minutes: from, to_minutes: to, step_minutes: step }
  changed
}

fn expect_nothing_works(given: Plan, stdout: Str) {
  with_tool(() => {
    scenarios.write_file("plan.json", json.encode(given))
    expect run_command("plan.json") == CommandResult { exit_code: 1, stdout }
  })
}

test "fruit that's too wet and too hot calls for cooler air, not more heat" with scenarios {
  given = plan_at(air: 80.0, fruit_limit: 68.0, from: 15, to: 25, step: 5)
  stdout = """
    Push  Stay    small   medium    large  Peak  Output    Fuel  Fuel  Verdict
     min     h  % water  % water  % water    °C  kg/day  m3/day  m3/t
      15   2.5     31.4     33.1     34.5  69.1   23667   579.2  24.5  too wet: small, medium, large; too hot: small, medium, large
      20   3.3     26.5     28.7     30.6  72.5   16652   551.6  33.1  too wet: small, medium, large; too hot: small, medium, large
      25   4.2     22.1     24.8     27.0  74.5   12621   523.3  41.5  too wet: large; too hot: small, medium, large

    No interval that was tried is workable.
    The fruit overheats by the time it's dry. Try cooler air.

    """
  expect_nothing_works(given, stdout)
}

test "there's no looking between two intervals when the shorter is already too hot" with scenarios {
  given = plan_at(air: 80.0, fruit_limit: 68.0, from: 20, to: 40, step: 20)
  stdout = """
    Push  Stay    small   medium    large  Peak  Output    Fuel  Fuel  Verdict
     min     h  % water  % water  % water    °C  kg/day  m3/day  m3/t
      20   3.3     26.5     28.7     30.6  72.5   16652   551.6  33.1  too wet: small, medium, large; too hot: small, medium, large
      40   6.7     12.5     15.6     18.5  77.5    7039   452.2  64.2  too dry: small, medium; too hot: small, medium, large

    No interval that was tried is workable.
    The fruit overheats by the time it's dry. Try cooler air.

    """
  expect_nothing_works(given, stdout)
}

test "one hot row calls for cooler air, though another is only too wet" with scenarios {
  given = plan_at(air: 65.0, fruit_limit: 61.0, from: 30, to: 35, step: 5)
  stdout = """
    Push  Stay    small   medium    large  Peak  Output    Fuel  Fuel  Verdict
     min     h  % water  % water  % water    °C  kg/day  m3/day  m3/t
      30   5.0     24.9     27.3     29.2  60.7   10879   382.5  35.2  too wet: medium, large
      35   5.8     22.1     24.7     26.9  61.5    9009   367.3  40.8  too wet: large; too hot: small, medium

    No interval that was tried is workable.
    The fruit overheats by the time it's dry. Try cooler air.

    """
  expect_nothing_works(given, stdout)
}

test "cooler air comes before drying the sizes apart" with scenarios {
  var given = plan_at(air: 65.0, fruit_limit: 60.0, from: 30, to: 40, step: 10)
  given.fruit.sizes = uneven_sizes
  stdout = """
    Push  Stay    small   medium    large  Peak  Output    Fuel  Fuel  Verdict
     min     h  % water  % water  % water    °C  kg/day  m3/day  m3/t
      30   5.0     20.7     27.9     32.0  61.4   10886   382.0  35.1  too wet: medium, large; too hot: small, medium
      40   6.7     14.9     23.2     28.3  62.8    7672   351.9  45.9  too wet: large; too dry: small; too hot: small, medium, large

    No interval that was tried is workable.
    The fruit overheats by the time it's dry. Try cooler air.

    """
  expect_nothing_works(given, stdout)
}

test "a row that's too hot and too dry still leaves shorter intervals to try" with scenarios {
  given = plan_at(air: 65.0, fruit_limit: 62.3, from: 35, to: 45, step: 10)
  stdout = """
    Push  Stay    small   medium    large  Peak  Output    Fuel  Fuel  Verdict
     min     h  % water  % water  % water    °C  kg/day  m3/day  m3/t
      35   5.8     22.1     24.7     26.9  61.5    9009   367.3  40.8  too wet: large
      45   7.5     17.4     20.4     22.8  62.5    6624   340.4  51.4  too dry: small; too hot: small

    No interval that was tried is workable.
    Try smaller steps between 35 and 45 minutes.

    """
  expect_nothing_works(given, stdout)
}

test "wet fruit that isn't too hot calls for longer intervals" with scenarios {
  given = plan_at(air: 65.0, fruit_limit: 68.0, from: 30, to: 35, step: 5)
  stdout = """
    Push  Stay    small   medium    large  Peak  Output    Fuel  Fuel  Verdict
     min     h  % water  % water  % water    °C  kg/day  m3/day  m3/t
      30   5.0     24.9     27.3     29.2  60.7   10879   382.5  35.2  too wet: medium, large
      35   5.8     22.1     24.7     26.9  61.5    9009   367.3  40.8  too wet: large

    No interval that was tried is workable.
    The fruit stays too wet. Try longer intervals, more heat or more fresh air.

    """
  expect_nothing_works(given, stdout)
}

test "fruit that's too hot and too dry in every row calls for shorter intervals" with scenarios {
  given = plan_at(air: 80.0, fruit_limit: 68.0, from: 35, to: 40, step: 5)
  stdout = """
    Push  Stay    small   medium    large  Peak  Output    Fuel  Fuel  Verdict
     min     h  % water  % water  % water    °C  kg/day  m3/day  m3/t
      35   5.8     15.1     18.3     21.0  76.7    8301   473.1  57.0  too dry: small; too hot: small, medium, large
      40   6.7     12.5     15.6     18.5  77.5    7039   452.2  64.2  too dry: small, medium; too hot: small, medium, large

    No interval that was tried is workable.
    The fruit gets too dry. Try shorter intervals or less heat.

    """
  expect_nothing_works(given, stdout)
}

test "sizes are dried apart if the only hot row has one too dry" with scenarios {
  var given = plan_at(air: 65.0, fruit_limit: 62.0, from: 30, to: 40, step: 10)
  given.fruit.sizes = uneven_sizes
  stdout = """
    Push  Stay    small   medium    large  Peak  Output    Fuel  Fuel  Verdict
     min     h  % water  % water  % water    °C  kg/day  m3/day  m3/t
      30   5.0     20.7     27.9     32.0  61.4   10886   382.0  35.1  too wet: medium, large
      40   6.7     14.9     23.2     28.3  62.8    7672   351.9  45.9  too wet: large; too dry: small; too hot: small

    No interval that was tried is workable.
    Some sizes are too dry while others are still too wet. Dry them apart, or reuse more air.

    """
  expect_nothing_works(given, stdout)
}

test "fruit that goes in too dry isn't sent to shorter intervals" with scenarios {
  var given = plan_at(air: 65.0, fruit_limit: 68.0, from: 1, to: 2, step: 1)
  given.fruit.start_moisture_percent = 15.0
  stdout = """
    Push  Stay    small   medium    large  Peak  Output    Fuel  Fuel  Verdict
     min     h  % water  % water  % water    °C  kg/day  m3/day  m3/t
       1   0.2     14.7     14.8     14.8  42.6  430779   508.7   1.2  too dry: small, medium, large
       2   0.3     14.2     14.4     14.5  49.9  214349   464.3   2.2  too dry: small, medium, large

    No interval that was tried is workable.
    The fruit goes in drier than the range. Check its starting moisture and the limits.

    """
  expect_nothing_works(given, stdout)
}

test "fruit that goes in too hot doesn't call for cooler air" with scenarios {
  var given = plan_at(air: 30.0, fruit_limit: 40.0, from: 40, to: 40, step: 1)
  given.outside.celsius = 42.0
  stdout = """
    Push  Stay    small   medium    large  Peak  Output    Fuel  Fuel  Verdict
     min     h  % water  % water  % water    °C  kg/day  m3/day  m3/t
      40   6.7     40.3     40.8     41.2  42.0   10029     0.0   0.0  too wet: small, medium, large; too hot: small, medium, large

    No interval that was tried is workable.
    The fruit goes in hotter than its limit. Check the outside temperature and the limits.

    """
  expect_nothing_works(given, stdout)
}

test "fruit that goes in both too hot and too dry is called too hot" with scenarios {
  var given = plan_at(air: 65.0, fruit_limit: 40.0, from: 30, to: 30, step: 1)
  given.outside.celsius = 42.0
  given.fruit.start_moisture_percent = 15.0
  stdout = """
    Push  Stay    small   medium    large  Peak  Output    Fuel  Fuel  Verdict
     min     h  % water  % water  % water    °C  kg/day  m3/day  m3/t
      30   5.0      7.6      8.2      8.7  64.1   13330   163.8  12.3  too dry: small, medium, large; too hot: small, medium, large

    No interval that was tried is workable.
    The fruit goes in hotter than its limit. Check the outside temperature and the limits.

    """
  expect_nothing_works(given, stdout)
}

test "fruit that goes in just at its limits gets the advice that the rows call for" with scenarios {
  var given = plan_at(air: 65.0, fruit_limit: 40.0, from: 30, to: 30, step: 1)
  given.outside.celsius = 40.0
  given.fruit.start_moisture_percent = 18.0
  stdout = """
    Push  Stay    small   medium    large  Peak  Output    Fuel  Fuel  Verdict
     min     h  % water  % water  % water    °C  kg/day  m3/day  m3/t
      30   5.0      8.7      9.5     10.2  63.8   13038   190.9  14.6  too dry: small, medium, large; too hot: small, medium, large

    No interval that was tried is workable.
    The fruit gets too dry. Try shorter intervals or less heat.

    """
  expect_nothing_works(given, stdout)
}

test "dry fruit that humid air wets enough is recommended, with no advice" with scenarios {
  var given = plan_at(air: 20.0, fruit_limit: 68.0, from: 60, to: 60, step: 1)
  given.outside.relative_humidity_percent = 95.0
  given.fruit.start_moisture_percent = 17.0
  stdout = """
    Push  Stay    small   medium    large  Peak  Output    Fuel  Fuel  Verdict
     min     h  % water  % water  % water    °C  kg/day  m3/day  m3/t
      60  10.0     20.0     19.7     19.5  33.2    7446     0.0   0.0  workable

    Recommended: push a cart every 60 minutes.
    That gives 7446 kg of dried fruit a day, for 0.0 m3 of fuel.
    Each cart loses -10.26 kg of water, and the air carries off -10.26 kg.

    """
  with_tool(() => {
    expect run_command("-", input: json.encode(given)) == CommandResult { stdout }
  })
}

test "names may differ by case alone, and an interval may be a week" with scenarios {
  var given = plan_at(air: 65.0, fruit_limit: 68.0, from: 10_080, to: 10_080, step: 1)
  given.tunnel.places = 1
  given.fruit.sizes = [
    FruitSize { name: "small", diameter_mm: 24.0, share_percent: 50.0 },
    FruitSize { name: "Small", diameter_mm: 27.0, share_percent: 50.0 },
  ]
  stdout = """
     Push   Stay    small    Small  Peak  Output    Fuel    Fuel  Verdict
      min      h  % water  % water    °C  kg/day  m3/day    m3/t
    10080  168.0      2.2      2.2  65.0      24   144.7  6007.2  too dry: small, Small

    No interval that was tried is workable.
    The fruit gets too dry. Try shorter intervals or less heat.

    """
  expect_nothing_works(given, stdout)
}

fn refusal(message: Str) -> CommandResult {
  CommandResult { exit_code: 2, stderr: "apricot: {message}\n" }
}

test "bad input is refused with its reason" with scenarios {
  with_tool(() => {
    expect run_command("x") == refusal(`"x": no such file or folder`)
    expect run_command("").exit_code == 2
    expect run_command("-", input: "").exit_code == 2
    expect run_changed(`"places": 10`, `"places": -1`)
      == refusal(`"tunnel.places": must be at least 1`)
    expect run_changed(`"m3"`, `"m\u001b[2J"`)
      == refusal(`"heat.fuel_unit": can't be blank, or have control characters`)
  })
}

test "a plan that would run away is refused" with scenarios {
  with_tool(() => {
    expect run_command("-", input: example_with(`"to_minutes": 60`, `"to_minutes": 1000000000000`))
      == refusal(`"intervals.to_minutes": can't be more than 10080`)
    too_many = example_with(
      intervals + `, "step_minutes": 5`,
      `"from_minutes": 1, "to_minutes": 200, "step_minutes": 2`,
    )
    expect run_command("-", input: too_many)
      == refusal(`"intervals": can't have more than 100 intervals to compare, counting both ends`)
    expect run_changed(`"reused_percent": 75`, `"reused_percent": 99.5`)
      == refusal(`"air.reused_percent": can't be more than 99`)
  })
}

test "two sizes with the same name are refused" with scenarios {
  with_tool(() => {
    expect run_changed(`"large"`, each(`"small"`, `"small "`))
      == refusal(`"fruit.sizes": the names must differ`)
  })
}

test "numbers too extreme to work with give an error, and no report" with scenarios {
  with_tool(() => {
    expect run_changed("9.6", "1e-310")
      == refusal("the totals are too large to work out. Look for an extreme number in the plan")
    unbalanced = run_changed("18000", "1e20")
    expect unbalanced.exit_code == 2 and unbalanced.stdout == ""
    expect unbalanced.stderr.starts_with("apricot: the water doesn't balance: ")
  })
}

test "a report that nobody reads ends with 3" with scenarios {
  with_tool(() => {
    scenarios.write_file(
      "plan.json",
      example_with(intervals, `"from_minutes": 60, "to_minutes": 60`),
    )
    process = start_command("plan.json")
    process.close_output()
    expect process.wait_for_exit(1m) == 3
  })
}

test "a damaged plan is read or refused, without a panic" (position: u16, new_byte: u8?) {
  var input = copy example
  index = Int(position) % input.size
  if new_byte is some(byte) { input[index] = byte } else { input.truncate(index) }
  _ = plan.parse(input) catch _ { return }
}
