// These tests run the real main on a simulated machine.
import json
import server/scenarios { CommandResult, run_command, start_command }
import ./plan { Airflow, Celsius, FruitSize, Intervals, Minutes, Plan, Sizes }
import ./samples { example, example_plan, example_with }

fn with_tool(scene: fn()) { scenarios.run(main, autostart: false, scene) }

// Runs the command on a file that holds this text.
fn run_source(source: [u8], options: Str = "") -> CommandResult {
  var result = CommandResult {}
  with_tool(() => {
    scenarios.write_file("plan.json", source)
    result = run_command("{options} plan.json")
  })

  result
}

fn run_plan(given: Plan, options: Str = "") -> CommandResult {
  run_source(json.encode(given), options)
}

// The example's table, from 35 to 45 minutes.
const example_table = """
  Push  Stay    small   medium    large  Peak  Output    Fuel  Fuel  Verdict
   min     h  % water  % water  % water    °C  kg/day  m3/day  m3/t
    35   5.8     22.1     24.7     26.9  61.5    9009   367.3  40.8  too wet: large
    40   6.7     19.6     22.4     24.8  62.1    7650   353.2  46.2  workable
    45   7.5     17.4     20.4     22.8  62.5    6624   340.4  51.4  too dry: small
  """

test "a workable interval is recommended" with scenarios {
  set_time_limit(120s)
  source =
    example_with(`"from_minutes": 30, "to_minutes": 60`, `"from_minutes": 35, "to_minutes": 45`)
  stdout = """
    {example_table}

    Recommended: push a cart every 40 minutes.
    That gives 7650 kg of dried fruit a day, for 353.2 m3 of fuel.
    Each cart loses 87.50 kg of water, and the air carries off 87.50 kg.

    """
  expect run_source(source) == CommandResult { stdout }
}

test "fruit that overheats isn't recommended, though it's dry enough" with scenarios {
  result = run_plan(plan_at(air: 65.0, fruit_limit: 60.0, from: 40, to: 40, step: 5))
  expect result.exit_code == 1 and result.stderr == ""
  expect result.stdout.contains(
    "  too hot: small, medium, large\n\nNo interval that was tried is workable.\n"
  )
}

const uneven_sizes: Sizes = [
  FruitSize { name: "small", diameter_mm: 20.0, share_percent: 30.0 },
  FruitSize { name: "medium", diameter_mm: 28.0, share_percent: 40.0 },
  FruitSize { name: "large", diameter_mm: 36.0, share_percent: 30.0 },
]

// The example with other temperatures, at other intervals.
fn plan_at(air: Celsius, fruit_limit: Celsius, from: Minutes, to: Minutes, step: Minutes) -> Plan {
  var changed = example_plan()
  changed.heat.air_celsius = air
  changed.limits.max_fruit_celsius = fruit_limit
  changed.intervals = Intervals { from_minutes: from, to_minutes: to, step_minutes: step }
  changed
}

test "fruit that's too wet and too hot calls for cooler air, not more heat" with scenarios {
  given = plan_at(air: 80.0, fruit_limit: 68.0, from: 15, to: 25, step: 5)
  stdout = """
    Push  Stay    small   medium    large  Peak  Output    Fuel  Fuel  Verdict
     min     h  % water  % water  % water    °C  kg/day  m3/day  m3/t
      15   2.5     31.4     33.1     34.5  69.1   23667   579.2  24.5  too wet: small, medium, large; too hot: small, medium, large
      20   3.3     26.5     28.7     30.6  72.5   16652   551.6  33.1  too wet: small, medium, large; too hot: small, medium, large
      25   4.2     22.1     24.8     27.0  74.5   12621   523.3  41.5  too wet: large; too hot: small, medium, large

    No interval that was tried is workable.
    The fruit overheats by the time it's dry. Try cooler air.

    """
  expect run_plan(given) == CommandResult { exit_code: 1, stdout }
}

test "there's no looking between two intervals when the shorter is already too hot" with scenarios {
  given = plan_at(air: 80.0, fruit_limit: 68.0, from: 20, to: 40, step: 20)
  stdout = """
    Push  Stay    small   medium    large  Peak  Output    Fuel  Fuel  Verdict
     min     h  % water  % water  % water    °C  kg/day  m3/day  m3/t
      20   3.3     26.5     28.7     30.6  72.5   16652   551.6  33.1  too wet: small, medium, large; too hot: small, medium, large
      40   6.7     12.5     15.6     18.5  77.5    7039   452.2  64.2  too dry: small, medium; too hot: small, medium, large

    No interval that was tried is workable.
    The fruit overheats by the time it's dry. Try cooler air.

    """
  expect run_plan(given) == CommandResult { exit_code: 1, stdout }
}

test "one hot row calls for cooler air, though another is only too wet" with scenarios {
  given = plan_at(air: 65.0, fruit_limit: 61.0, from: 30, to: 35, step: 5)
  stdout = """
    Push  Stay    small   medium    large  Peak  Output    Fuel  Fuel  Verdict
     min     h  % water  % water  % water    °C  kg/day  m3/day  m3/t
      30   5.0     24.9     27.3     29.2  60.7   10879   382.5  35.2  too wet: medium, large
      35   5.8     22.1     24.7     26.9  61.5    9009   367.3  40.8  too wet: large; too hot: small, medium

    No interval that was tried is workable.
    The fruit overheats by the time it's dry. Try cooler air.

    """
  expect run_plan(given) == CommandResult { exit_code: 1, stdout }
}

test "fruit that goes from too wet to too hot calls for smaller steps first" with scenarios {
  var given = plan_at(air: 65.0, fruit_limit: 62.3, from: 30, to: 60, step: 15)
  given.limits.min_moisture_percent = 15.0
  stdout = """
    Push  Stay    small   medium    large  Peak  Output    Fuel  Fuel  Verdict
     min     h  % water  % water  % water    °C  kg/day  m3/day  m3/t
      30   5.0     24.9     27.3     29.2  60.7   10879   382.5  35.2  too wet: medium, large
      45   7.5     17.4     20.4     22.8  62.5    6624   340.4  51.4  too hot: small
      60  10.0     12.3     15.2     17.9  63.5    4670   308.7  66.1  too dry: small; too hot: small, medium, large

    No interval that was tried is workable.
    The fruit goes from too wet to too hot. Try smaller steps between 30 and 45 minutes, or else cooler air.

    """
  expect run_plan(given) == CommandResult { exit_code: 1, stdout }
}

test "cooler air comes before drying the sizes apart" with scenarios {
  var given = plan_at(air: 65.0, fruit_limit: 60.0, from: 30, to: 40, step: 10)
  given.fruit.sizes = uneven_sizes
  stdout = """
    Push  Stay    small   medium    large  Peak  Output    Fuel  Fuel  Verdict
     min     h  % water  % water  % water    °C  kg/day  m3/day  m3/t
      30   5.0     20.7     27.9     32.0  61.4   10886   382.0  35.1  too wet: medium, large; too hot: small, medium
      40   6.7     14.9     23.2     28.3  62.8    7672   351.9  45.9  too wet: large; too dry: small; too hot: small, medium, large

    No interval that was tried is workable.
    The fruit overheats by the time it's dry. Try cooler air.

    """
  expect run_plan(given) == CommandResult { exit_code: 1, stdout }
}

test "a row that's too hot and too dry still leaves shorter intervals to try" with scenarios {
  given = plan_at(air: 65.0, fruit_limit: 62.3, from: 35, to: 45, step: 10)
  stdout = """
    Push  Stay    small   medium    large  Peak  Output    Fuel  Fuel  Verdict
     min     h  % water  % water  % water    °C  kg/day  m3/day  m3/t
      35   5.8     22.1     24.7     26.9  61.5    9009   367.3  40.8  too wet: large
      45   7.5     17.4     20.4     22.8  62.5    6624   340.4  51.4  too dry: small; too hot: small

    No interval that was tried is workable.
    Try smaller steps between 35 and 45 minutes.

    """
  expect run_plan(given) == CommandResult { exit_code: 1, stdout }
}

test "wet fruit that isn't too hot calls for longer intervals" with scenarios {
  given = plan_at(air: 65.0, fruit_limit: 68.0, from: 30, to: 35, step: 5)
  stdout = """
    Push  Stay    small   medium    large  Peak  Output    Fuel  Fuel  Verdict
     min     h  % water  % water  % water    °C  kg/day  m3/day  m3/t
      30   5.0     24.9     27.3     29.2  60.7   10879   382.5  35.2  too wet: medium, large
      35   5.8     22.1     24.7     26.9  61.5    9009   367.3  40.8  too wet: large

    No interval that was tried is workable.
    The fruit stays too wet. Try longer intervals, more heat or more fresh air.

    """
  expect run_plan(given) == CommandResult { exit_code: 1, stdout }
}

test "a burner that's at its limit isn't asked for more heat" with scenarios {
  set_time_limit(120s)
  var given = plan_at(air: each(65.0, 90.0), fruit_limit: 68.0, from: 30, to: 60, step: 5)
  given.heat.max_output_kw = 60.0
  stdout = """
    Push  Stay    small   medium    large  Peak  Output    Fuel  Fuel  Verdict
     min     h  % water  % water  % water    °C  kg/day  m3/day  m3/t
      30   5.0     35.4     36.5     37.4  36.6   12469   176.5  14.2  too wet: small, medium, large
      35   5.8     33.6     34.9     36.0  37.6   10422   176.5  16.9  too wet: small, medium, large
      40   6.7     31.7     33.3     34.5  38.5    8893   176.5  19.8  too wet: small, medium, large
      45   7.5     29.8     31.6     33.0  39.4    7712   176.5  22.9  too wet: small, medium, large
      50   8.3     28.0     29.9     31.5  40.3    6776   176.5  26.0  too wet: small, medium, large
      55   9.2     26.2     28.3     30.0  41.2    6020   176.5  29.3  too wet: small, medium, large
      60  10.0     24.4     26.7     28.6  42.1    5397   176.5  32.7  too wet: medium, large

    No interval that was tried is workable.
    The fruit stays too wet, and the burner is at its limit. Try longer intervals or a stronger burner.

    """
  expect run_plan(given) == CommandResult { exit_code: 1, stdout }
}

test "more heat is advised if the burner has some to spare at the longest interval" with scenarios {
  var given = plan_at(air: 65.0, fruit_limit: 68.0, from: 20, to: 35, step: 15)
  given.heat.max_output_kw = 130.0
  stdout = """
    Push  Stay    small   medium    large  Peak  Output    Fuel  Fuel  Verdict
     min     h  % water  % water  % water    °C  kg/day  m3/day  m3/t
      20   3.3     32.6     34.2     35.4  54.9   18028   382.4  21.2  too wet: small, medium, large
      35   5.8     22.1     24.8     26.9  61.5    9014   366.6  40.7  too wet: large

    No interval that was tried is workable.
    The fruit stays too wet. Try longer intervals, more heat or more fresh air.

    """
  expect run_plan(given) == CommandResult { exit_code: 1, stdout }
}

test "fruit that's too hot and too dry in every row calls for shorter intervals" with scenarios {
  given = plan_at(air: 80.0, fruit_limit: 68.0, from: 35, to: 40, step: 5)
  stdout = """
    Push  Stay    small   medium    large  Peak  Output    Fuel  Fuel  Verdict
     min     h  % water  % water  % water    °C  kg/day  m3/day  m3/t
      35   5.8     15.1     18.3     21.0  76.7    8301   473.1  57.0  too dry: small; too hot: small, medium, large
      40   6.7     12.5     15.6     18.5  77.5    7039   452.2  64.2  too dry: small, medium; too hot: small, medium, large

    No interval that was tried is workable.
    The fruit gets too dry. Try shorter intervals or less heat.

    """
  expect run_plan(given) == CommandResult { exit_code: 1, stdout }
}

test "sizes are dried apart if the only hot row has one too dry" with scenarios {
  var given = plan_at(air: 65.0, fruit_limit: 62.0, from: 30, to: 40, step: 10)
  given.fruit.sizes = uneven_sizes
  stdout = """
    Push  Stay    small   medium    large  Peak  Output    Fuel  Fuel  Verdict
     min     h  % water  % water  % water    °C  kg/day  m3/day  m3/t
      30   5.0     20.7     27.9     32.0  61.4   10886   382.0  35.1  too wet: medium, large
      40   6.7     14.9     23.2     28.3  62.8    7672   351.9  45.9  too wet: large; too dry: small; too hot: small

    No interval that was tried is workable.
    Some sizes are too dry while others are still too wet. Dry them apart, or reuse more air.

    """
  expect run_plan(given) == CommandResult { exit_code: 1, stdout }
}

test "fruit that goes in too dry isn't sent to shorter intervals" with scenarios {
  var given = plan_at(air: 65.0, fruit_limit: 68.0, from: 1, to: 2, step: 1)
  given.fruit.start_moisture_percent = 15.0
  stdout = """
    Push  Stay    small   medium    large  Peak  Output    Fuel  Fuel  Verdict
     min     h  % water  % water  % water    °C  kg/day  m3/day  m3/t
       1   0.2     14.7     14.8     14.8  42.6  430779   508.7   1.2  too dry: small, medium, large
       2   0.3     14.2     14.4     14.5  49.9  214349   464.3   2.2  too dry: small, medium, large

    No interval that was tried is workable.
    The fruit goes in drier than the range. Check its starting moisture and the limits.

    """
  expect run_plan(given) == CommandResult { exit_code: 1, stdout }
}

test "fruit that goes in too hot doesn't call for cooler air" with scenarios {
  var given = plan_at(air: 30.0, fruit_limit: 40.0, from: 40, to: 40, step: 1)
  given.outside.celsius = 42.0
  stdout = """
    Push  Stay    small   medium    large  Peak  Output    Fuel  Fuel  Verdict
     min     h  % water  % water  % water    °C  kg/day  m3/day  m3/t
      40   6.7     40.3     40.8     41.2  42.0   10029     0.0   0.0  too wet: small, medium, large; too hot: small, medium, large

    No interval that was tried is workable.
    The fruit goes in hotter than its limit. Check the outside temperature and the limits.

    """
  expect run_plan(given) == CommandResult { exit_code: 1, stdout }
}

test "fruit that goes in both too hot and too dry is called too hot" with scenarios {
  var given = plan_at(air: 65.0, fruit_limit: 40.0, from: 30, to: 30, step: 1)
  given.outside.celsius = 42.0
  given.fruit.start_moisture_percent = 15.0
  stdout = """
    Push  Stay    small   medium    large  Peak  Output    Fuel  Fuel  Verdict
     min     h  % water  % water  % water    °C  kg/day  m3/day  m3/t
      30   5.0      7.6      8.2      8.7  64.1   13330   163.8  12.3  too dry: small, medium, large; too hot: small, medium, large

    No interval that was tried is workable.
    The fruit goes in hotter than its limit. Check the outside temperature and the limits.

    """
  expect run_plan(given) == CommandResult { exit_code: 1, stdout }
}

test "fruit that goes in just at its limits gets the advice that the rows call for" with scenarios {
  var given = plan_at(air: 65.0, fruit_limit: 40.0, from: 30, to: 30, step: 1)
  given.outside.celsius = 40.0
  given.fruit.start_moisture_percent = 18.0
  stdout = """
    Push  Stay    small   medium    large  Peak  Output    Fuel  Fuel  Verdict
     min     h  % water  % water  % water    °C  kg/day  m3/day  m3/t
      30   5.0      8.7      9.5     10.2  63.8   13038   190.9  14.6  too dry: small, medium, large; too hot: small, medium, large

    No interval that was tried is workable.
    The fruit gets too dry. Try shorter intervals or less heat.

    """
  expect run_plan(given) == CommandResult { exit_code: 1, stdout }
}

test "dry fruit that humid air wets enough is recommended, with no advice" with scenarios {
  var given = plan_at(air: 20.0, fruit_limit: 68.0, from: 60, to: 60, step: 1)
  given.outside.relative_humidity_percent = 95.0
  given.fruit.start_moisture_percent = 17.0
  stdout = """
    Push  Stay    small   medium    large  Peak  Output    Fuel  Fuel  Verdict
     min     h  % water  % water  % water    °C  kg/day  m3/day  m3/t
      60  10.0     20.0     19.7     19.5  33.2    7446     0.0   0.0  workable

    Recommended: push a cart every 60 minutes.
    That gives 7446 kg of dried fruit a day, for 0.0 m3 of fuel.
    Each cart loses -10.26 kg of water, and the air carries off -10.26 kg.

    """
  expect run_plan(given) == CommandResult { stdout }
}

test "a recommendation warns that air above the fruit's limit may overheat some carts"
    with scenarios {
  var given = plan_at(air: 65.0, fruit_limit: 50.0, from: 80, to: 80, step: 5)
  given.heat.max_output_kw = 60.0
  stdout = """
    Push  Stay    small   medium    large  Peak  Output    Fuel  Fuel  Verdict
     min     h  % water  % water  % water    °C  kg/day  m3/day  m3/t
      80  13.3     18.0     20.7     23.1  45.7    3745   176.5  47.1  workable

    Recommended: push a cart every 80 minutes.
    That gives 3745 kg of dried fruit a day, for 176.5 m3 of fuel.
    Each cart loses 91.96 kg of water, and the air carries off 91.96 kg.
    The air is hotter than the fruit's limit, so the first and last carts of a run may overheat. Check with --lot.

    """
  expect run_plan(given) == CommandResult { stdout }
}

test "names may differ by case alone, and an interval may be a week" with scenarios {
  var given = plan_at(air: 65.0, fruit_limit: 68.0, from: 10_080, to: 10_080, step: 1)
  given.tunnel.places = 1
  given.fruit.sizes = [
    FruitSize { name: "small", diameter_mm: 24.0, share_percent: 50.0 },
    FruitSize { name: "Small", diameter_mm: 27.0, share_percent: 50.0 },
  ]
  stdout = """
     Push   Stay    small    Small  Peak  Output    Fuel    Fuel  Verdict
      min      h  % water  % water    °C  kg/day  m3/day    m3/t
    10080  168.0      2.2      2.2  65.0      24   144.7  6007.2  too dry: small, Small

    No interval that was tried is workable.
    The fruit gets too dry. Try shorter intervals or less heat.

    """
  expect run_plan(given) == CommandResult { exit_code: 1, stdout }
}

const two_sizes: Sizes = [
  FruitSize { name: "small", diameter_mm: 24.0, share_percent: 40.0 },
  FruitSize { name: "large", diameter_mm: 28.0, share_percent: 60.0 },
]

test "a lot gets a row for each cart, and its hours and fuel" with scenarios {
  set_time_limit(120s)
  given = plan_at(air: 65.0, fruit_limit: 68.0, from: 35, to: 45, step: 5)
  stdout = """
    {example_table}

    Cart   Load    In   Out    small   medium    large  Peak  Verdict
             kg  h:mm  h:mm  % water  % water  % water    °C
       1  300.0  0:00  4:53     19.7     22.6     25.0  61.7  workable
       2  300.0  0:40  5:45     19.7     22.6     25.0  61.6  workable
       3   85.0  1:20  6:25     19.7     22.6     25.0  61.9  workable

    Recommended: push a cart every 40 minutes, and take each out at its time.
    The lot takes 6 h 25 min, and gives 486 kg of dried fruit for 51.6 m3 of fuel.
    The fruit loses 199 kg of water, and the air gains 199 kg.

    """
  expect run_plan(given, each("--lot 685", "--lot 685 --start 1")) == CommandResult { stdout }
}

test "a lot with more carts than places runs at the shortest workable interval" with scenarios {
  set_time_limit(120s)
  var given = plan_at(air: 62.0, fruit_limit: 68.0, from: 110, to: 140, step: 15)
  given.tunnel.places = 3
  given.fruit.sizes = two_sizes
  given.air = Airflow { flow_m3_per_hour: 6200.0, reused_percent: 60.0 }
  stdout = """
    Push  Stay    small    large  Peak  Output    Fuel  Fuel  Verdict
     min     h  % water  % water    °C  kg/day  m3/day  m3/t
     110   5.5     22.7     26.1  57.3    2871   128.5  44.8  too wet: large
     125   6.3     20.6     24.2  58.0    2462   124.9  50.7  workable
     140   7.0     18.6     22.5  58.5    2148   121.7  56.7  workable

    Cart   Load    In    Out    small    large  Peak  Verdict
             kg  h:mm   h:mm  % water  % water    °C
       1  300.0  0:00   5:14     21.4     25.0  57.8  workable
       2  300.0  2:05   7:41     21.4     25.0  57.8  workable
       3  300.0  4:10   9:55     21.4     25.0  57.7  workable
       4  300.0  6:15  11:59     21.4     25.0  57.6  workable
       5  300.0  8:20  14:01     21.4     25.0  57.5  workable

    Recommended: push a cart every 125 minutes, and take each out at its time.
    The lot takes 14 h 1 min, and gives 1080 kg of dried fruit for 64.5 m3 of fuel.
    The fruit loses 420 kg of water, and the air gains 420 kg.

    """
  expect run_plan(given, "--lot 1500") == CommandResult { stdout }
}

test "several carts of a lot may leave in one minute" with scenarios {
  set_time_limit(120s)
  var given = plan_at(air: 80.0, fruit_limit: 85.0, from: 46, to: 46, step: 1)
  given.tunnel.places = 20
  given.tunnel.air_direction = :with_carts
  given.fruit.sizes = [FruitSize { name: "small", diameter_mm: 24.0, share_percent: 100.0 }]
  given.drying.activation_kj_per_mol = 45.0
  given.air = Airflow { flow_m3_per_hour: 5600.0, reused_percent: 0.0 }
  stdout = """
    Push  Stay    small  Peak  Output    Fuel  Fuel  Verdict
     min     h  % water    °C  kg/day  m3/day  m3/t
      46  15.3     24.5  56.5    6844   251.0  36.7  workable

    Cart   Load    In   Out    small  Peak  Verdict
             kg  h:mm  h:mm  % water    °C
       1  300.0  0:00  3:38     25.0  63.5  workable
       2  300.0  0:46  3:38     24.0  68.8  workable
       3   40.0  1:32  3:38     24.8  72.0  workable

    Recommended: push a cart every 46 minutes, and take each out at its time.
    The lot takes 3 h 38 min, and gives 466 kg of dried fruit for 38.0 m3 of fuel.
    The fruit loses 174 kg of water, and the air gains 174 kg.

    """
  expect run_plan(given, "--lot 640") == CommandResult { stdout }
}

test "a lot's fuel includes the time that the tunnel stands empty" with scenarios {
  set_time_limit(120s)
  var given = plan_at(air: 63.0, fruit_limit: 68.0, from: 420, to: 420, step: 1)
  given.tunnel.places = 1
  given.fruit.sizes = two_sizes
  given.limits.min_moisture_percent = 15.0
  given.air = Airflow { flow_m3_per_hour: 2100.0, reused_percent: 70.0 }
  stdout = """
    Push  Stay    small    large  Peak  Output    Fuel  Fuel  Verdict
     min     h  % water  % water    °C  kg/day  m3/day  m3/t
     420   7.0     20.9     24.6  55.5     736    36.9  50.1  workable

    Cart   Load    In    Out    small    large  Peak  Verdict
             kg  h:mm   h:mm  % water  % water    °C
       1  300.0  0:00   6:50     21.3     25.0  55.3  workable
       2  150.5  7:00  12:25     21.4     25.0  57.7  workable

    Recommended: push a cart every 420 minutes, and take each out at its time.
    The lot takes 12 h 25 min, and gives 324 kg of dried fruit for 17.6 m3 of fuel.
    The fruit loses 126 kg of water, and the air gains 126 kg.

    """

  // Only one cart fits, so a larger start changes nothing.
  expect run_plan(given, each("--lot 450.5", "--lot 450.5 --start 2")) == CommandResult { stdout }
}

test "a lot whose last cart overheats isn't recommended, though its interval works" with scenarios {
  set_time_limit(120s)
  var given = plan_at(air: 68.0, fruit_limit: 60.0, from: 80, to: 120, step: 20)
  given.tunnel.places = 4
  given.tunnel.air_direction = :with_carts
  given.fruit.sizes = [FruitSize { name: "medium", diameter_mm: 27.0, share_percent: 100.0 }]
  given.air = Airflow { flow_m3_per_hour: 5400.0, reused_percent: 50.0 }
  stdout = """
    Push  Stay   medium  Peak  Output    Fuel  Fuel  Verdict
     min     h  % water    °C  kg/day  m3/day  m3/t
      80   5.3     28.5  53.2    4153   146.7  35.3  too wet: medium
     100   6.7     25.2  55.2    3177   142.0  44.7  too wet: medium
     120   8.0     22.2  56.7    2546   138.1  54.2  workable

    Cart   Load    In    Out   medium  Peak  Verdict
             kg  h:mm   h:mm  % water    °C
       1  300.0  0:00   5:51     25.0  56.6  workable
       2  300.0  2:00   7:52     25.0  56.6  workable
       3  300.0  4:00   9:07     25.0  57.0  workable
       4  300.0  6:00  10:10     25.0  61.6  too hot: medium

    This lot is not workable. Carts outside the limits: 1 of 4.
    The lot takes 10 h 10 min, and gives 880 kg of dried fruit for 53.3 m3 of fuel.
    The fruit loses 320 kg of water, and the air gains 320 kg.
    Some carts overheat. Try cooler air.

    """
  expect run_plan(given, "--lot 1200") == CommandResult { exit_code: 1, stdout }
}

test "if no interval works, a lot gets the usual report" with scenarios {
  set_time_limit(120s)
  given = plan_at(air: 65.0, fruit_limit: 68.0, from: 30, to: 35, step: 5)
  stdout = """
    Push  Stay    small   medium    large  Peak  Output    Fuel  Fuel  Verdict
     min     h  % water  % water  % water    °C  kg/day  m3/day  m3/t
      30   5.0     24.9     27.3     29.2  60.7   10879   382.5  35.2  too wet: medium, large
      35   5.8     22.1     24.7     26.9  61.5    9009   367.3  40.8  too wet: large

    No interval that was tried is workable.
    The fruit stays too wet. Try longer intervals, more heat or more fresh air.

    """
  expect run_plan(given, each("--lot 5000", "--lot 5000 --start 4"))
    == CommandResult { exit_code: 1, stdout }
}

test "a lot that starts with four carts is done sooner, on less fuel" with scenarios {
  set_time_limit(120s)
  given = plan_at(air: 65.0, fruit_limit: 68.0, from: 35, to: 45, step: 5)
  stdout = """
    {example_table}

    Cart   Load    In    Out    small   medium    large  Peak  Verdict
             kg  h:mm   h:mm  % water  % water  % water    °C
       1  300.0  0:00   5:15     19.8     22.7     25.0  62.0  workable
       2  300.0  0:00   5:37     19.8     22.7     25.0  61.8  workable
       3  300.0  0:00   5:58     19.8     22.7     25.0  61.8  workable
       4  300.0  0:00   6:20     19.8     22.6     25.0  61.7  workable
       5  300.0  0:40   6:56     19.8     22.6     25.0  61.7  workable
       6  300.0  1:20   7:34     19.8     22.6     25.0  61.7  workable
       7  300.0  2:00   8:12     19.8     22.6     25.0  61.7  workable
       8  300.0  2:40   8:51     19.7     22.6     25.0  61.6  workable
       9  300.0  3:20   9:29     19.7     22.6     25.0  61.6  workable
      10  300.0  4:00  10:07     19.7     22.6     25.0  61.6  workable

    Recommended: start with 4 carts, and put each in and take it out at its time.
    The lot takes 10 h 7 min, and gives 2130 kg of dried fruit for 118.4 m3 of fuel.
    The fruit loses 870 kg of water, and the air gains 870 kg.

    """
  expect run_plan(given, "--lot 3000 --start 4") == CommandResult { stdout }
}

test "a lot with more carts than places may start with several" with scenarios {
  set_time_limit(120s)
  given = plan_at(air: 65.0, fruit_limit: 68.0, from: 35, to: 45, step: 5)
  stdout = """
    {example_table}

    Cart   Load    In    Out    small   medium    large  Peak  Verdict
             kg  h:mm   h:mm  % water  % water  % water    °C
       1  300.0  0:00   5:14     19.8     22.7     25.0  62.1  workable
       2  300.0  0:00   5:37     19.9     22.7     25.0  62.1  workable
       3  300.0  0:00   5:59     19.9     22.7     25.0  62.0  workable
       4  300.0  0:40   6:42     19.9     22.7     25.0  62.0  workable
       5  300.0  1:20   7:27     19.9     22.7     25.0  62.1  workable
       6  300.0  2:00   8:12     19.8     22.6     25.0  62.1  workable
       7  300.0  2:40   8:54     19.9     22.7     25.0  61.9  workable
       8  300.0  3:20   9:35     19.8     22.7     25.0  61.8  workable
       9  300.0  4:00  10:15     19.8     22.6     25.0  61.8  workable
      10  300.0  4:40  10:54     19.8     22.6     25.0  61.7  workable
      11  300.0  5:20  11:32     19.8     22.6     25.0  61.7  workable
      12  300.0  6:00  12:09     19.8     22.6     25.0  61.7  workable
      13  300.0  6:40  12:47     19.7     22.6     25.0  61.6  workable
      14  300.0  7:20  13:25     19.7     22.6     25.0  61.6  workable
      15  200.0  8:00  13:58     19.7     22.6     25.0  61.7  workable

    Recommended: start with 3 carts, and put each in and take it out at its time.
    The lot takes 13 h 58 min, and gives 3125 kg of dried fruit for 168.4 m3 of fuel.
    The fruit loses 1275 kg of water, and the air gains 1275 kg.

    """
  expect run_plan(given, "--lot 4400 --start 3") == CommandResult { stdout }
}

test "a lot with fewer carts than the start puts them all in at once" with scenarios {
  set_time_limit(120s)
  given = plan_at(air: 65.0, fruit_limit: 68.0, from: 35, to: 45, step: 5)
  stdout = """
    {example_table}

    Cart   Load    In   Out    small   medium    large  Peak  Verdict
             kg  h:mm  h:mm  % water  % water  % water    °C
       1  300.0  0:00  4:53     19.7     22.6     25.0  61.7  workable
       2  300.0  0:00  5:14     19.7     22.6     25.0  61.6  workable
       3   85.0  0:00  5:26     19.7     22.6     25.0  61.8  workable

    Recommended: start with 3 carts, and put each in and take it out at its time.
    The lot takes 5 h 26 min, and gives 486 kg of dried fruit for 45.7 m3 of fuel.
    The fruit loses 199 kg of water, and the air gains 199 kg.

    """
  expect run_plan(given, "--lot 685 --start 5") == CommandResult { stdout }
}

test "a start that leaves some carts too wet isn't recommended" with scenarios {
  set_time_limit(120s)
  given = plan_at(air: 65.0, fruit_limit: 68.0, from: 35, to: 45, step: 5)
  stdout = """
    {example_table}

    Cart   Load    In   Out    small   medium    large  Peak  Verdict
             kg  h:mm  h:mm  % water  % water  % water    °C
       1  300.0  0:00  5:08     19.7     22.6     25.0  61.8  workable
       2  300.0  0:00  5:30     19.7     22.6     25.0  61.7  workable
       3  300.0  0:00  5:51     19.8     22.6     25.0  61.7  workable
       4  300.0  0:00  6:12     19.8     22.6     25.0  61.6  workable
       5  300.0  0:00  6:33     19.8     22.6     25.0  61.6  workable
       6  300.0  0:00  6:40     20.5     23.3     25.6  61.0  too wet: large
       7  300.0  0:40  7:20     19.9     22.8     25.1  61.5  too wet: large

    This lot is not workable. Carts outside the limits: 2 of 7.
    The lot takes 7 h 20 min, and gives 1493 kg of dried fruit for 84.3 m3 of fuel.
    The fruit loses 607 kg of water, and the air gains 607 kg.
    Some carts stay too wet. Try starting with fewer than 6 carts.

    """
  expect run_plan(given, "--lot 2100 --start 6") == CommandResult { exit_code: 1, stdout }
}

test "a smaller start is advised after cooler air, and counts the carts that fitted"
    with scenarios {
  set_time_limit(120s)
  var given = plan_at(air: 65.0, fruit_limit: 60.0, from: 50, to: 50, step: 5)
  given.tunnel.air_direction = :with_carts
  stdout = """
    Push  Stay    small   medium    large  Peak  Output    Fuel  Fuel  Verdict
     min     h  % water  % water  % water    °C  kg/day  m3/day  m3/t
      50   8.3     19.6     22.3     24.5  53.0    6108   307.8  50.4  workable

    Cart   Load    In    Out    small   medium    large  Peak  Verdict
             kg  h:mm   h:mm  % water  % water  % water    °C
       1  300.0  0:00   8:20     21.9     24.5     26.7  55.3  too wet: large
       2  300.0  0:00   8:20     20.7     23.4     25.7  56.4  too wet: large
       3  300.0  0:00   8:20     19.6     22.4     24.7  57.4  workable
       4  300.0  0:00   8:20     18.4     21.3     23.8  58.4  workable
       5  300.0  0:00   8:20     17.4     20.3     22.8  59.4  too dry: small
       6  300.0  0:00   8:20     16.3     19.3     21.9  60.2  too dry: small; too hot: small
       7  300.0  0:00   8:20     15.3     18.4     21.0  61.1  too dry: small; too hot: small, medium, large
       8  300.0  0:00   8:20     14.4     17.5     20.1  61.9  too dry: small, medium; too hot: small, medium, large
       9  300.0  0:00   8:20     13.5     16.6     19.3  62.6  too dry: small, medium; too hot: small, medium, large
      10  300.0  0:00   8:20     12.6     15.7     18.4  63.3  too dry: small, medium; too hot: small, medium, large
      11  300.0  8:20  13:35     19.7     22.6     25.0  60.8  too hot: small, medium, large
      12  300.0  8:20  13:35     18.6     21.6     24.0  62.0  too hot: small, medium, large

    This lot is not workable. Carts outside the limits: 10 of 12.
    The lot takes 13 h 35 min, and gives 2485 kg of dried fruit for 154.7 m3 of fuel.
    The fruit loses 1115 kg of water, and the air gains 1115 kg.
    Some carts overheat. Try cooler air.
    Some carts stay too wet. Try starting with fewer than 10 carts.

    """
  expect run_plan(given, "--lot 3600 --start 12") == CommandResult { exit_code: 1, stdout }
}

test "a lot may start with several carts when the air runs with them" with scenarios {
  set_time_limit(120s)
  var given = plan_at(air: 68.0, fruit_limit: 68.0, from: 80, to: 120, step: 20)
  given.tunnel.places = 4
  given.tunnel.air_direction = :with_carts
  given.fruit.sizes = [FruitSize { name: "medium", diameter_mm: 27.0, share_percent: 100.0 }]
  given.air = Airflow { flow_m3_per_hour: 5400.0, reused_percent: 50.0 }
  stdout = """
    Push  Stay   medium  Peak  Output    Fuel  Fuel  Verdict
     min     h  % water    °C  kg/day  m3/day  m3/t
      80   5.3     28.5  53.2    4153   146.7  35.3  too wet: medium
     100   6.7     25.2  55.2    3177   142.0  44.7  too wet: medium
     120   8.0     22.2  56.7    2546   138.1  54.2  workable

    Cart   Load    In   Out   medium  Peak  Verdict
             kg  h:mm  h:mm  % water    °C
       1  300.0  0:00  6:43     25.0  53.5  workable
       2  300.0  0:00  6:43     22.1  56.8  workable
       3  300.0  2:00  6:43     24.9  59.2  workable
       4  150.0  4:00  7:50     25.0  62.7  workable

    Recommended: start with 2 carts, and put each in and take it out at its time.
    The lot takes 7 h 50 min, and gives 761 kg of dried fruit for 43.0 m3 of fuel.
    The fruit loses 289 kg of water, and the air gains 289 kg.

    """
  expect run_plan(given, "--lot 1050 --start 2") == CommandResult { stdout }
}

test "a cart whose turn comes while the tunnel is full goes in as another comes out"
    with scenarios {
  set_time_limit(120s)
  given = plan_at(air: 65.0, fruit_limit: 68.0, from: 40, to: 40, step: 1)
  result = run_plan(given, "--lot 4400 --start 4")
  expect result.exit_code == 0 and result.stdout.contains("Recommended: start with 4 carts, ")

  rows = result.stdout.lines()[6..21].map(line => line.words().list())
  (times_in, times_out) = (rows.map(row => row[2]), rows.map(row => row[3]))
  expect times_in[..10].join(" ") == "0:00 0:00 0:00 0:00 0:40 1:20 2:00 2:40 3:20 4:00"

  // The next three miss their turns, at 4:40, 5:20 and 6:00. The last two keep theirs.
  expect times_in[10..13] == times_out[..3]
  expect times_in[13..].join(" ") == "6:40 7:20"
}

fn refusal(message: Str) -> CommandResult {
  CommandResult { exit_code: 2, stderr: "apricot: {message}\n" }
}

test "a plan that's missing or empty is refused" with scenarios {
  with_tool(() => {
    expect run_command("x") == refusal(`"x": no such file or folder`)
    expect run_command("").exit_code == 2
    expect run_command("-", input: "").exit_code == 2
  })
}

test "a bad field is refused with its reason" with scenarios {
  expect run_source(example_with(`"places": 10`, `"places": -1`))
    == refusal(`"tunnel.places": must be at least 1`)
  expect run_source(example_with(`"m3"`, `"m\u001b[2J"`))
    == refusal(`"heat.fuel_unit": can't be blank, or have control characters`)
}

test "a plan that would run away is refused" with scenarios {
  expect run_source(example_with(`"to_minutes": 60`, `"to_minutes": 1000000000000`))
    == refusal(`"intervals.to_minutes": can't be more than 10080`)
  too_many = example_with(
    `"from_minutes": 30, "to_minutes": 60, "step_minutes": 5`,
    `"from_minutes": 1, "to_minutes": 200, "step_minutes": 2`,
  )
  expect run_source(too_many)
    == refusal(`"intervals": can't have more than 100 intervals to compare, counting both ends`)
  expect run_source(example_with(`"reused_percent": 75`, `"reused_percent": 99.5`))
    == refusal(`"air.reused_percent": can't be more than 99`)
}

test "a fraction for a percentage, or a pressure in hPa, is refused" with scenarios {
  (part, replacement, message) = each(
    (
      `"reused_percent": 75`,
      `"reused_percent": 0.75`,
      `"air.reused_percent": must be 0, or from 1 to 99`,
    ),
    ("90.5", "905", `"outside.pressure_kpa": must be from 50 to 110`),
  )

  expect run_source(example_with(part, replacement), each("", "--lot 3000")) == refusal(message)
}

test "a plan just at the limits on reuse, pressure and air gets no refusal or warning"
    with scenarios {
  var given = plan_at(air: 65.0, fruit_limit: 65.0, from: 35, to: 35, step: 5)
  given.air.reused_percent = 1.0
  given.outside.pressure_kpa = 110.0
  stdout = """
    Push  Stay    small   medium    large  Peak  Output    Fuel  Fuel  Verdict
     min     h  % water  % water  % water    °C  kg/day  m3/day  m3/t
      35   5.8     18.8     21.8     24.2  61.9    8666   693.7  80.0  workable

    Recommended: push a cart every 35 minutes.
    That gives 8666 kg of dried fruit a day, for 693.7 m3 of fuel.
    Each cart loses 89.36 kg of water, and the air carries off 89.36 kg.

    """
  expect run_plan(given) == CommandResult { stdout }
}

test "a lot that's too large, or isn't a weight, is refused" with scenarios {
  with_tool(() => {
    scenarios.write_file("plan.json", example)
    for kg in ["300001", "1e300", "1e999"] {
      expect run_command("--lot {kg} plan.json") == refusal("--lot can't fill more than 1000 carts")
    }

    for kg in ["0.5", "0", "-5", "five", "nan", "inf"] {
      expect run_command("--lot {kg} plan.json") == refusal("--lot must be a number of at least 1")
    }

    for arguments in ["plan.json --lot", "--lot= plan.json"] {
      result = run_command(arguments)
      expect result.exit_code == 2 and result.stdout == "" and result.stderr.contains("--lot")
    }

    // If it's given twice, the last counts.
    expect run_command("--lot 5 --lot 0 plan.json")
      == refusal("--lot must be a number of at least 1")
  })
}

test "a start that isn't a whole number of carts, or has no lot, is refused" with scenarios {
  with_tool(() => {
    scenarios.write_file("plan.json", example)
    for carts in ["0", "2.5", "-1", "four", "4 --start 0"] {
      expect run_command("--lot 3000 --start {carts} plan.json")
        == refusal("--start must be a whole number of at least 1")
    }

    for carts in ["3", "1", "0"] {
      expect run_command("--start {carts} plan.json")
        == refusal("--start can only be used with --lot")
    }

    for arguments in ["--lot 3000 plan.json --start", "--lot 3000 --start= plan.json"] {
      result = run_command(arguments)
      expect result.exit_code == 2 and result.stdout == "" and result.stderr.contains("--start")
    }
  })
}

test "two sizes with the same name are refused" with scenarios {
  expect run_source(example_with(`"large"`, each(`"small"`, `"small "`)))
    == refusal(`"fruit.sizes": the names must differ`)
}

test "numbers too extreme to work with give an error, and no report" with scenarios {
  usual = plan_at(air: 65.0, fruit_limit: 68.0, from: 40, to: 40, step: 5)
  var weak_fuel = copy usual, huge_fan = copy usual
  weak_fuel.heat.kwh_per_fuel_unit = 1e-310
  expect run_plan(weak_fuel)
    == refusal("the totals are too large to work out. Look for an extreme number in the plan")

  huge_fan.air.flow_m3_per_hour = 1e20
  unbalanced = run_plan(huge_fan)
  expect unbalanced.exit_code == 2 and unbalanced.stdout == ""
  expect unbalanced.stderr.starts_with("apricot: the water doesn't balance: ")
}

test "a plan on standard input gets the same answer as one in a file" with scenarios {
  set_time_limit(120s)
  source = json.encode(plan_at(air: 65.0, fruit_limit: 68.0, from: 40, to: 40, step: 5))
  options = each("", "--lot 685 --start 2")
  from_file = run_source(source, options)
  expect from_file.exit_code == 0
  with_tool(() => {
    expect run_command("{options} -", input: source) == from_file
  })
}

test "a report that nobody reads ends with 3" with scenarios {
  given = plan_at(air: 65.0, fruit_limit: 68.0, from: 60, to: 60, step: 5)
  with_tool(() => {
    scenarios.write_file("plan.json", json.encode(given))
    process = start_command("plan.json")
    process.close_output()
    expect process.wait_for_exit(1m) == 3
  })
}
