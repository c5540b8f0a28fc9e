// Runs the real main on plans at which no interval works, in the order that advice is chosen.
import server/scenarios { CommandResult }
import ./command { plan_at, run_plan }
import ./plan { FruitSize, Sizes }

const uneven_sizes: Sizes = [
  FruitSize { name: "small", diameter_mm: 20.0, share_percent: 30.0 },
  FruitSize { name: "medium", diameter_mm: 28.0, share_percent: 40.0 },
  FruitSize { name: "large", diameter_mm: 36.0, share_percent: 30.0 },
]

// The fruit goes in too hot or too dry.

test "fruit that goes in too hot doesn't call for cooler air" with scenarios {
  var given = plan_at(air: 30.0, fruit_limit: 40.0, from: 40, to: 40, step: 1)
  given.outside.celsius = 42.0
  stdout = """
    Push  Stay    small   medium    large  Peak  Output    Fuel  Fuel  Verdict
     min     h  % water  % water  % water    °C  kg/day  m3/day  m3/t
      40   6.7     40.3     40.8     41.2  42.0   10029     0.0   0.0  too wet: small, medium, large; too hot: small, medium, large

    No interval that was tried is workable.
    The fruit goes in hotter than its limit. Check the outside temperature and the limits.

    """
  expect run_plan(given) == CommandResult { exit_code: 1, stdout }
}

test "fruit that goes in both too hot and too dry is called too hot" with scenarios {
  var given = plan_at(air: 65.0, fruit_limit: 40.0, from: 30, to: 30, step: 1)
  given.outside.celsius = 42.0
  given.fruit.start_moisture_percent = 15.0
  stdout = """
    Push  Stay    small   medium    large  Peak  Output    Fuel  Fuel  Verdict
     min     h  % water  % water  % water    °C  kg/day  m3/day  m3/t
      30   5.0      7.6      8.2      8.7  64.1   13330   163.8  12.3  too dry: small, medium, large; too hot: small, medium, large

    No interval that was tried is workable.
    The fruit goes in hotter than its limit. Check the outside temperature and the limits.

    """
  expect run_plan(given) == CommandResult { exit_code: 1, stdout }
}

test "fruit that goes in too dry isn't sent to shorter intervals" with scenarios {
  var given = plan_at(air: 65.0, fruit_limit: 68.0, from: 1, to: 2, step: 1)
  given.fruit.start_moisture_percent = 15.0
  stdout = """
    Push  Stay    small   medium    large  Peak  Output    Fuel  Fuel  Verdict
     min     h  % water  % water  % water    °C  kg/day  m3/day  m3/t
       1   0.2     14.7     14.8     14.8  42.6  430779   508.7   1.2  too dry: small, medium, large
       2   0.3     14.2     14.4     14.5  49.9  214349   464.3   2.2  too dry: small, medium, large

    No interval that was tried is workable.
    The fruit goes in drier than the range. Check its starting moisture and the limits.

    """
  expect run_plan(given) == CommandResult { exit_code: 1, stdout }
}

test "fruit that goes in just at its limits gets the advice that the rows call for" with scenarios {
  var given = plan_at(air: 65.0, fruit_limit: 40.0, from: 30, to: 30, step: 1)
  given.outside.celsius = 40.0
  given.fruit.start_moisture_percent = 18.0
  stdout = """
    Push  Stay    small   medium    large  Peak  Output    Fuel  Fuel  Verdict
     min     h  % water  % water  % water    °C  kg/day  m3/day  m3/t
      30   5.0      8.7      9.5     10.2  63.8   13038   190.9  14.6  too dry: small, medium, large; too hot: small, medium, large

    No interval that was tried is workable.
    The fruit gets too dry. Try shorter intervals or less heat.

    """
  expect run_plan(given) == CommandResult { exit_code: 1, stdout }
}

// A row overheats before it's too dry.

test "fruit that's too wet and too hot calls for cooler air, not more heat" with scenarios {
  given = plan_at(air: 80.0, fruit_limit: 68.0, from: 15, to: 25, step: 5)
  stdout = """
    Push  Stay    small   medium    large  Peak  Output    Fuel  Fuel  Verdict
     min     h  % water  % water  % water    °C  kg/day  m3/day  m3/t
      15   2.5     31.4     33.1     34.5  69.1   23667   579.2  24.5  too wet: small, medium, large; too hot: small, medium, large
      20   3.3     26.5     28.7     30.6  72.5   16652   551.6  33.1  too wet: small, medium, large; too hot: small, medium, large
      25   4.2     22.1     24.8     27.0  74.5   12621   523.3  41.5  too wet: large; too hot: small, medium, large

    No interval that was tried is workable.
    The fruit overheats by the time it's dry. Try cooler air.

    """
  expect run_plan(given) == CommandResult { exit_code: 1, stdout }
}

test "there's no looking between two intervals when the shorter is already too hot" with scenarios {
  given = plan_at(air: 80.0, fruit_limit: 68.0, from: 20, to: 40, step: 20)
  stdout = """
    Push  Stay    small   medium    large  Peak  Output    Fuel  Fuel  Verdict
     min     h  % water  % water  % water    °C  kg/day  m3/day  m3/t
      20   3.3     26.5     28.7     30.6  72.5   16652   551.6  33.1  too wet: small, medium, large; too hot: small, medium, large
      40   6.7     12.5     15.6     18.5  77.5    7039   452.2  64.2  too dry: small, medium; too hot: small, medium, large

    No interval that was tried is workable.
    The fruit overheats by the time it's dry. Try cooler air.

    """
  expect run_plan(given) == CommandResult { exit_code: 1, stdout }
}

test "one hot row calls for cooler air, though another is only too wet" with scenarios {
  given = plan_at(air: 65.0, fruit_limit: 61.0, from: 30, to: 35, step: 5)
  stdout = """
    Push  Stay    small   medium    large  Peak  Output    Fuel  Fuel  Verdict
     min     h  % water  % water  % water    °C  kg/day  m3/day  m3/t
      30   5.0     24.9     27.3     29.2  60.7   10879   382.5  35.2  too wet: medium, large
      35   5.8     22.1     24.7     26.9  61.5    9009   367.3  40.8  too wet: large; too hot: small, medium

    No interval that was tried is workable.
    The fruit overheats by the time it's dry. Try cooler air.

    """
  expect run_plan(given) == CommandResult { exit_code: 1, stdout }
}

test "fruit that goes from too wet to too hot calls for smaller steps first" with scenarios {
  var given = plan_at(air: 65.0, fruit_limit: 62.3, from: 30, to: 60, step: 15)
  given.limits.min_moisture_percent = 15.0
  stdout = """
    Push  Stay    small   medium    large  Peak  Output    Fuel  Fuel  Verdict
     min     h  % water  % water  % water    °C  kg/day  m3/day  m3/t
      30   5.0     24.9     27.3     29.2  60.7   10879   382.5  35.2  too wet: medium, large
      45   7.5     17.4     20.4     22.8  62.5    6624   340.4  51.4  too hot: small
      60  10.0     12.3     15.2     17.9  63.5    4670   308.7  66.1  too dry: small; too hot: small, medium, large

    No interval that was tried is workable.
    The fruit goes from too wet to too hot. Try smaller steps between 30 and 45 minutes, or else cooler air.

    """
  expect run_plan(given) == CommandResult { exit_code: 1, stdout }
}

test "cooler air comes before drying the sizes apart" with scenarios {
  var given = plan_at(air: 65.0, fruit_limit: 60.0, from: 30, to: 40, step: 10)
  given.fruit.sizes = uneven_sizes
  stdout = """
    Push  Stay    small   medium    large  Peak  Output    Fuel  Fuel  Verdict
     min     h  % water  % water  % water    °C  kg/day  m3/day  m3/t
      30   5.0     20.7     27.9     32.0  61.4   10886   382.0  35.1  too wet: medium, large; too hot: small, medium
      40   6.7     14.9     23.2     28.3  62.8    7672   351.9  45.9  too wet: large; too dry: small; too hot: small, medium, large

    No interval that was tried is workable.
    The fruit overheats by the time it's dry. Try cooler air.

    """
  expect run_plan(given) == CommandResult { exit_code: 1, stdout }
}

// Some fruit is too wet, and some too dry.

test "sizes are dried apart if the only hot row has one too dry" with scenarios {
  var given = plan_at(air: 65.0, fruit_limit: 62.0, from: 30, to: 40, step: 10)
  given.fruit.sizes = uneven_sizes
  stdout = """
    Push  Stay    small   medium    large  Peak  Output    Fuel  Fuel  Verdict
     min     h  % water  % water  % water    °C  kg/day  m3/day  m3/t
      30   5.0     20.7     27.9     32.0  61.4   10886   382.0  35.1  too wet: medium, large
      40   6.7     14.9     23.2     28.3  62.8    7672   351.9  45.9  too wet: large; too dry: small; too hot: small

    No interval that was tried is workable.
    Some sizes are too dry while others are still too wet. Dry them apart, or reuse more air.

    """
  expect run_plan(given) == CommandResult { exit_code: 1, stdout }
}

test "a row that's too hot and too dry still leaves shorter intervals to try" with scenarios {
  given = plan_at(air: 65.0, fruit_limit: 62.3, from: 35, to: 45, step: 10)
  stdout = """
    Push  Stay    small   medium    large  Peak  Output    Fuel  Fuel  Verdict
     min     h  % water  % water  % water    °C  kg/day  m3/day  m3/t
      35   5.8     22.1     24.7     26.9  61.5    9009   367.3  40.8  too wet: large
      45   7.5     17.4     20.4     22.8  62.5    6624   340.4  51.4  too dry: small; too hot: small

    No interval that was tried is workable.
    Try smaller steps between 35 and 45 minutes.

    """
  expect run_plan(given) == CommandResult { exit_code: 1, stdout }
}

test "there's no advice if no minute is left between too wet and too dry" with scenarios {
  set_time_limit(120s)
  var given = plan_at(air: 65.0, fruit_limit: 68.0, from: 20, to: 21, step: 1)
  given.tunnel.places = 20
  given.fruit.sizes = [FruitSize { name: "large", diameter_mm: 30.0, share_percent: 100.0 }]
  given.air.flow_m3_per_hour = 36_000.0
  given.limits.min_moisture_percent = 23.8
  given.limits.max_moisture_percent = 24.2
  stdout = """
    Push  Stay    large  Peak  Output    Fuel  Fuel  Verdict
     min     h  % water    °C  kg/day  m3/day  m3/t
      20   6.7     24.4  61.8   15711   682.2  43.4  too wet: large
      21   7.0     23.6  62.0   14812   672.4  45.4  too dry: large

    No interval that was tried is workable.

    """
  expect run_plan(given) == CommandResult { exit_code: 1, stdout }
}

// Every row is too wet, or every row is too dry.

test "wet fruit that isn't too hot calls for longer intervals" with scenarios {
  given = plan_at(air: 65.0, fruit_limit: 68.0, from: 30, to: 35, step: 5)
  stdout = """
    Push  Stay    small   medium    large  Peak  Output    Fuel  Fuel  Verdict
     min     h  % water  % water  % water    °C  kg/day  m3/day  m3/t
      30   5.0     24.9     27.3     29.2  60.7   10879   382.5  35.2  too wet: medium, large
      35   5.8     22.1     24.7     26.9  61.5    9009   367.3  40.8  too wet: large

    No interval that was tried is workable.
    The fruit stays too wet. Try longer intervals, more heat or more fresh air.

    """
  expect run_plan(given) == CommandResult { exit_code: 1, stdout }
}

test "a burner that's at its limit isn't asked for more heat" with scenarios {
  set_time_limit(120s)
  var given = plan_at(air: each(65.0, 90.0), fruit_limit: 68.0, from: 30, to: 60, step: 5)
  given.heat.max_output_kw = 60.0
  stdout = """
    Push  Stay    small   medium    large  Peak  Output    Fuel  Fuel  Verdict
     min     h  % water  % water  % water    °C  kg/day  m3/day  m3/t
      30   5.0     35.4     36.5     37.4  36.6   12469   176.5  14.2  too wet: small, medium, large
      35   5.8     33.6     34.9     36.0  37.6   10422   176.5  16.9  too wet: small, medium, large
      40   6.7     31.7     33.3     34.5  38.5    8893   176.5  19.8  too wet: small, medium, large
      45   7.5     29.8     31.6     33.0  39.4    7712   176.5  22.9  too wet: small, medium, large
      50   8.3     28.0     29.9     31.5  40.3    6776   176.5  26.0  too wet: small, medium, large
      55   9.2     26.2     28.3     30.0  41.2    6020   176.5  29.3  too wet: small, medium, large
      60  10.0     24.4     26.7     28.6  42.1    5397   176.5  32.7  too wet: medium, large

    No interval that was tried is workable.
    The fruit stays too wet, and the burner is at its limit. Try longer intervals or a stronger burner.

    """
  expect run_plan(given) == CommandResult { exit_code: 1, stdout }
}

test "a burner of 0 kW is at its limit" with scenarios {
  var given = plan_at(air: 65.0, fruit_limit: 68.0, from: 60, to: 120, step: 60)
  given.heat.max_output_kw = 0.0
  stdout = """
    Push  Stay    small   medium    large  Peak  Output    Fuel  Fuel  Verdict
     min     h  % water  % water  % water    °C  kg/day  m3/day  m3/t
      60  10.0     39.9     40.5     40.9  28.0    6652     0.0   0.0  too wet: small, medium, large
     120  20.0     34.8     35.9     36.8  28.0    3089     0.0   0.0  too wet: small, medium, large

    No interval that was tried is workable.
    The fruit stays too wet, and the burner is at its limit. Try longer intervals or a stronger burner.

    """
  expect run_plan(given) == CommandResult { exit_code: 1, stdout }
}

test "more heat is advised if the burner has some to spare at the longest interval" with scenarios {
  var given = plan_at(air: 65.0, fruit_limit: 68.0, from: 20, to: 35, step: 15)
  given.heat.max_output_kw = 130.0
  stdout = """
    Push  Stay    small   medium    large  Peak  Output    Fuel  Fuel  Verdict
     min     h  % water  % water  % water    °C  kg/day  m3/day  m3/t
      20   3.3     32.6     34.2     35.4  54.9   18028   382.4  21.2  too wet: small, medium, large
      35   5.8     22.1     24.8     26.9  61.5    9014   366.6  40.7  too wet: large

    No interval that was tried is workable.
    The fruit stays too wet. Try longer intervals, more heat or more fresh air.

    """
  expect run_plan(given) == CommandResult { exit_code: 1, stdout }
}

test "fruit that's too hot and too dry in every row calls for shorter intervals" with scenarios {
  given = plan_at(air: 80.0, fruit_limit: 68.0, from: 35, to: 40, step: 5)
  stdout = """
    Push  Stay    small   medium    large  Peak  Output    Fuel  Fuel  Verdict
     min     h  % water  % water  % water    °C  kg/day  m3/day  m3/t
      35   5.8     15.1     18.3     21.0  76.7    8301   473.1  57.0  too dry: small; too hot: small, medium, large
      40   6.7     12.5     15.6     18.5  77.5    7039   452.2  64.2  too dry: small, medium; too hot: small, medium, large

    No interval that was tried is workable.
    The fruit gets too dry. Try shorter intervals or less heat.

    """
  expect run_plan(given) == CommandResult { exit_code: 1, stdout }
}
