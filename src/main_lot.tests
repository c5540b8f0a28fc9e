// Runs the real main with `--lot` and `--start`.
import server/scenarios { CommandResult, run_command }
import ./command { example_table, plan_at, refusal, run_plan, with_tool }
import ./plan { Airflow, FruitSize, Sizes }
import ./samples { example }

const two_sizes: Sizes = [
  FruitSize { name: "small", diameter_mm: 24.0, share_percent: 40.0 },
  FruitSize { name: "large", diameter_mm: 28.0, share_percent: 60.0 },
]

// Lots that start with one cart.

test "a lot gets a row for each cart, and its hours and fuel" with scenarios {
  set_time_limit(120s)
  given = plan_at(air: 65.0, fruit_limit: 68.0, from: 35, to: 45, step: 5)
  stdout = """
    {example_table}

    Cart   Load    In   Out    small   medium    large  Peak  Verdict
             kg  h:mm  h:mm  % water  % water  % water    °C
       1  300.0  0:00  4:53     19.7     22.6     25.0  61.7  workable
       2  300.0  0:40  5:45     19.7     22.6     25.0  61.6  workable
       3   85.0  1:20  6:25     19.7     22.6     25.0  61.9  workable

    Recommended: push a cart every 40 minutes, and take each out at its time.
    The lot takes 6 h 25 min, and gives 486 kg of dried fruit for 51.6 m3 of fuel.
    The fruit loses 199 kg of water, and the air gains 199 kg.

    """
  expect run_plan(given, each("--lot 685", "--lot 685 --start 1")) == CommandResult { stdout }
}

test "a lot with more carts than places runs at the shortest workable interval" with scenarios {
  set_time_limit(120s)
  var given = plan_at(air: 62.0, fruit_limit: 68.0, from: 110, to: 140, step: 15)
  given.tunnel.places = 3
  given.fruit.sizes = two_sizes
  given.air = Airflow { flow_m3_per_hour: 6200.0, reused_percent: 60.0 }
  stdout = """
    Push  Stay    small    large  Peak  Output    Fuel  Fuel  Verdict
     min     h  % water  % water    °C  kg/day  m3/day  m3/t
     110   5.5     22.7     26.1  57.3    2871   128.5  44.8  too wet: large
     125   6.3     20.6     24.2  58.0    2462   124.9  50.7  workable
     140   7.0     18.6     22.5  58.5    2148   121.7  56.7  workable

    Cart   Load    In    Out    small    large  Peak  Verdict
             kg  h:mm   h:mm  % water  % water    °C
       1  300.0  0:00   5:14     21.4     25.0  57.8  workable
       2  300.0  2:05   7:41     21.4     25.0  57.8  workable
       3  300.0  4:10   9:55     21.4     25.0  57.7  workable
       4  300.0  6:15  11:59     21.4     25.0  57.6  workable
       5  300.0  8:20  14:01     21.4     25.0  57.5  workable

    Recommended: push a cart every 125 minutes, and take each out at its time.
    The lot takes 14 h 1 min, and gives 1080 kg of dried fruit for 64.5 m3 of fuel.
    The fruit loses 420 kg of water, and the air gains 420 kg.

    """
  expect run_plan(given, "--lot 1500") == CommandResult { stdout }
}

test "several carts of a lot may leave in one minute" with scenarios {
  set_time_limit(120s)
  var given = plan_at(air: 80.0, fruit_limit: 85.0, from: 46, to: 46, step: 1)
  given.tunnel.places = 20
  given.tunnel.air_direction = :with_carts
  given.fruit.sizes = [FruitSize { name: "small", diameter_mm: 24.0, share_percent: 100.0 }]
  given.drying.activation_kj_per_mol = 45.0
  given.air = Airflow { flow_m3_per_hour: 5600.0, reused_percent: 0.0 }
  stdout = """
    Push  Stay    small  Peak  Output    Fuel  Fuel  Verdict
     min     h  % water    °C  kg/day  m3/day  m3/t
      46  15.3     24.5  56.5    6844   251.0  36.7  workable

    Cart   Load    In   Out    small  Peak  Verdict
             kg  h:mm  h:mm  % water    °C
       1  300.0  0:00  3:38     25.0  63.5  workable
       2  300.0  0:46  3:38     24.0  68.8  workable
       3   40.0  1:32  3:38     24.8  72.0  workable

    Recommended: push a cart every 46 minutes, and take each out at its time.
    The lot takes 3 h 38 min, and gives 466 kg of dried fruit for 38.0 m3 of fuel.
    The fruit loses 174 kg of water, and the air gains 174 kg.

    """
  expect run_plan(given, "--lot 640") == CommandResult { stdout }
}

test "a lot's fuel includes the time that the tunnel stands empty" with scenarios {
  set_time_limit(120s)
  var given = plan_at(air: 63.0, fruit_limit: 68.0, from: 420, to: 420, step: 1)
  given.tunnel.places = 1
  given.fruit.sizes = two_sizes
  given.limits.min_moisture_percent = 15.0
  given.air = Airflow { flow_m3_per_hour: 2100.0, reused_percent: 70.0 }
  stdout = """
    Push  Stay    small    large  Peak  Output    Fuel  Fuel  Verdict
     min     h  % water  % water    °C  kg/day  m3/day  m3/t
     420   7.0     20.9     24.6  55.5     736    36.9  50.1  workable

    Cart   Load    In    Out    small    large  Peak  Verdict
             kg  h:mm   h:mm  % water  % water    °C
       1  300.0  0:00   6:50     21.3     25.0  55.3  workable
       2  150.5  7:00  12:25     21.4     25.0  57.7  workable

    Recommended: push a cart every 420 minutes, and take each out at its time.
    The lot takes 12 h 25 min, and gives 324 kg of dried fruit for 17.6 m3 of fuel.
    The fruit loses 126 kg of water, and the air gains 126 kg.

    """

  // Only one cart fits, so a larger start changes nothing.
  expect run_plan(given, each("--lot 450.5", "--lot 450.5 --start 2")) == CommandResult { stdout }
}

test "a lot may run at an interval of 20 hours" with scenarios {
  set_time_limit(120s)
  var given = plan_at(air: 42.0, fruit_limit: 68.0, from: 1200, to: 1200, step: 5)
  given.tunnel.places = 1
  given.fruit.sizes = [FruitSize { name: "medium", diameter_mm: 27.0, share_percent: 100.0 }]
  given.air.flow_m3_per_hour = 2000.0
  given.limits.min_moisture_percent = 15.0
  stdout = """
    Push  Stay   medium  Peak  Output    Fuel  Fuel  Verdict
     min     h  % water    °C  kg/day  m3/day  m3/t
    1200  20.0     18.0  39.5     242    13.5  56.1  workable

    Cart   Load     In    Out   medium  Peak  Verdict
             kg   h:mm   h:mm  % water    °C
       1  300.0   0:00  12:52     25.0  37.7  workable
       2  200.0  20:00  30:57     25.0  38.6  workable

    Recommended: push a cart every 1,200 minutes, and take each out at its time.
    The lot takes 30 h 57 min, and gives 367 kg of dried fruit for 16.3 m3 of fuel.
    The fruit loses 133 kg of water, and the air gains 133 kg.

    """
  expect run_plan(given, "--lot 500") == CommandResult { stdout }
}

test "a lot whose last cart overheats isn't recommended, though its interval works" with scenarios {
  set_time_limit(120s)
  var given = plan_at(air: 68.0, fruit_limit: 60.0, from: 80, to: 120, step: 20)
  given.tunnel.places = 4
  given.tunnel.air_direction = :with_carts
  given.fruit.sizes = [FruitSize { name: "medium", diameter_mm: 27.0, share_percent: 100.0 }]
  given.air = Airflow { flow_m3_per_hour: 5400.0, reused_percent: 50.0 }
  stdout = """
    Push  Stay   medium  Peak  Output    Fuel  Fuel  Verdict
     min     h  % water    °C  kg/day  m3/day  m3/t
      80   5.3     28.5  53.2    4153   146.7  35.3  too wet: medium
     100   6.7     25.2  55.2    3177   142.0  44.7  too wet: medium
     120   8.0     22.2  56.7    2546   138.1  54.2  workable

    Cart   Load    In    Out   medium  Peak  Verdict
             kg  h:mm   h:mm  % water    °C
       1  300.0  0:00   5:51     25.0  56.6  workable
       2  300.0  2:00   7:52     25.0  56.6  workable
       3  300.0  4:00   9:07     25.0  57.0  workable
       4  300.0  6:00  10:10     25.0  61.6  too hot: medium

    This lot is not workable. Carts outside the limits: 1 of 4.
    The lot takes 10 h 10 min, and gives 880 kg of dried fruit for 53.3 m3 of fuel.
    The fruit loses 320 kg of water, and the air gains 320 kg.
    Some carts overheat. Try cooler air.

    """
  expect run_plan(given, "--lot 1200") == CommandResult { exit_code: 1, stdout }
}

test "a lot that goes in too dry comes out after a minute, though its interval works"
    with scenarios {
  var given = plan_at(air: 20.0, fruit_limit: 68.0, from: 60, to: 60, step: 5)
  given.outside.relative_humidity_percent = 95.0
  given.fruit.start_moisture_percent = 17.0
  stdout = """
    Push  Stay    small   medium    large  Peak  Output    Fuel  Fuel  Verdict
     min     h  % water  % water  % water    °C  kg/day  m3/day  m3/t
      60  10.0     20.0     19.7     19.5  33.2    7446     0.0   0.0  workable

    Cart   Load    In   Out    small   medium    large  Peak  Verdict
             kg  h:mm  h:mm  % water  % water  % water    °C
       1  300.0  0:00  0:01     17.1     17.1     17.1  29.7  too dry: small, medium, large

    This lot is not workable. Carts outside the limits: 1 of 1.
    The lot takes 0 h 1 min, and gives 300 kg of dried fruit for 0.0 m3 of fuel.
    The fruit loses 0 kg of water, and the air gains 0 kg.

    """

  // The remainder is under a gram, and so gets no cart.
  expect run_plan(given, "--lot 300.0009") == CommandResult { exit_code: 1, stdout }
}

test "if no interval works, a lot gets the usual report" with scenarios {
  set_time_limit(120s)
  given = plan_at(air: 65.0, fruit_limit: 68.0, from: 30, to: 35, step: 5)
  stdout = """
    Push  Stay    small   medium    large  Peak  Output    Fuel  Fuel  Verdict
     min     h  % water  % water  % water    °C  kg/day  m3/day  m3/t
      30   5.0     24.9     27.3     29.2  60.7   10879   382.5  35.2  too wet: medium, large
      35   5.8     22.1     24.7     26.9  61.5    9009   367.3  40.8  too wet: large

    No interval that was tried is workable.
    The fruit stays too wet. Try longer intervals, more heat or more fresh air.

    """
  expect run_plan(given, each("--lot 5000", "--lot 5000 --start 4"))
    == CommandResult { exit_code: 1, stdout }
}

// Lots that start with several.

test "a lot that starts with four carts is done sooner, on less fuel" with scenarios {
  set_time_limit(120s)
  given = plan_at(air: 65.0, fruit_limit: 68.0, from: 35, to: 45, step: 5)
  stdout = """
    {example_table}

    Cart   Load    In    Out    small   medium    large  Peak  Verdict
             kg  h:mm   h:mm  % water  % water  % water    °C
       1  300.0  0:00   5:15     19.8     22.7     25.0  62.0  workable
       2  300.0  0:00   5:37     19.8     22.7     25.0  61.8  workable
       3  300.0  0:00   5:58     19.8     22.7     25.0  61.8  workable
       4  300.0  0:00   6:20     19.8     22.6     25.0  61.7  workable
       5  300.0  0:40   6:56     19.8     22.6     25.0  61.7  workable
       6  300.0  1:20   7:34     19.8     22.6     25.0  61.7  workable
       7  300.0  2:00   8:12     19.8     22.6     25.0  61.7  workable
       8  300.0  2:40   8:51     19.7     22.6     25.0  61.6  workable
       9  300.0  3:20   9:29     19.7     22.6     25.0  61.6  workable
      10  300.0  4:00  10:07     19.7     22.6     25.0  61.6  workable

    Recommended: start with 4 carts, and put each in and take it out at its time.
    The lot takes 10 h 7 min, and gives 2130 kg of dried fruit for 118.4 m3 of fuel.
    The fruit loses 870 kg of water, and the air gains 870 kg.

    """
  expect run_plan(given, "--lot 3000 --start 4") == CommandResult { stdout }
}

test "a lot with more carts than places may start with several" with scenarios {
  set_time_limit(120s)
  given = plan_at(air: 65.0, fruit_limit: 68.0, from: 35, to: 45, step: 5)
  stdout = """
    {example_table}

    Cart   Load    In    Out    small   medium    large  Peak  Verdict
             kg  h:mm   h:mm  % water  % water  % water    °C
       1  300.0  0:00   5:14     19.8     22.7     25.0  62.1  workable
       2  300.0  0:00   5:37     19.9     22.7     25.0  62.1  workable
       3  300.0  0:00   5:59     19.9     22.7     25.0  62.0  workable
       4  300.0  0:40   6:42     19.9     22.7     25.0  62.0  workable
       5  300.0  1:20   7:27     19.9     22.7     25.0  62.1  workable
       6  300.0  2:00   8:12     19.8     22.6     25.0  62.1  workable
       7  300.0  2:40   8:54     19.9     22.7     25.0  61.9  workable
       8  300.0  3:20   9:35     19.8     22.7     25.0  61.8  workable
       9  300.0  4:00  10:15     19.8     22.6     25.0  61.8  workable
      10  300.0  4:40  10:54     19.8     22.6     25.0  61.7  workable
      11  300.0  5:20  11:32     19.8     22.6     25.0  61.7  workable
      12  300.0  6:00  12:09     19.8     22.6     25.0  61.7  workable
      13  300.0  6:40  12:47     19.7     22.6     25.0  61.6  workable
      14  300.0  7:20  13:25     19.7     22.6     25.0  61.6  workable
      15  200.0  8:00  13:58     19.7     22.6     25.0  61.7  workable

    Recommended: start with 3 carts, and put each in and take it out at its time.
    The lot takes 13 h 58 min, and gives 3125 kg of dried fruit for 168.4 m3 of fuel.
    The fruit loses 1275 kg of water, and the air gains 1275 kg.

    """
  expect run_plan(given, "--lot 4400 --start 3") == CommandResult { stdout }
}

test "a lot with fewer carts than the start puts them all in at once" with scenarios {
  set_time_limit(120s)
  given = plan_at(air: 65.0, fruit_limit: 68.0, from: 35, to: 45, step: 5)
  stdout = """
    {example_table}

    Cart   Load    In   Out    small   medium    large  Peak  Verdict
             kg  h:mm  h:mm  % water  % water  % water    °C
       1  300.0  0:00  4:53     19.7     22.6     25.0  61.7  workable
       2  300.0  0:00  5:14     19.7     22.6     25.0  61.6  workable
       3   85.0  0:00  5:26     19.7     22.6     25.0  61.8  workable

    Recommended: start with 3 carts, and put each in and take it out at its time.
    The lot takes 5 h 26 min, and gives 486 kg of dried fruit for 45.7 m3 of fuel.
    The fruit loses 199 kg of water, and the air gains 199 kg.

    """
  expect run_plan(given, "--lot 685 --start 5") == CommandResult { stdout }
}

test "a lot may start with several carts when the air runs with them" with scenarios {
  set_time_limit(120s)
  var given = plan_at(air: 68.0, fruit_limit: 68.0, from: 80, to: 120, step: 20)
  given.tunnel.places = 4
  given.tunnel.air_direction = :with_carts
  given.fruit.sizes = [FruitSize { name: "medium", diameter_mm: 27.0, share_percent: 100.0 }]
  given.air = Airflow { flow_m3_per_hour: 5400.0, reused_percent: 50.0 }
  stdout = """
    Push  Stay   medium  Peak  Output    Fuel  Fuel  Verdict
     min     h  % water    °C  kg/day  m3/day  m3/t
      80   5.3     28.5  53.2    4153   146.7  35.3  too wet: medium
     100   6.7     25.2  55.2    3177   142.0  44.7  too wet: medium
     120   8.0     22.2  56.7    2546   138.1  54.2  workable

    Cart   Load    In   Out   medium  Peak  Verdict
             kg  h:mm  h:mm  % water    °C
       1  300.0  0:00  6:43     25.0  53.5  workable
       2  300.0  0:00  6:43     22.1  56.8  workable
       3  300.0  2:00  6:43     24.9  59.2  workable
       4  150.0  4:00  7:50     25.0  62.7  workable

    Recommended: start with 2 carts, and put each in and take it out at its time.
    The lot takes 7 h 50 min, and gives 761 kg of dried fruit for 43.0 m3 of fuel.
    The fruit loses 289 kg of water, and the air gains 289 kg.

    """
  expect run_plan(given, "--lot 1050 --start 2") == CommandResult { stdout }
}

test "a cart whose turn comes while the tunnel is full goes in as another comes out"
    with scenarios {
  set_time_limit(120s)
  given = plan_at(air: 65.0, fruit_limit: 68.0, from: 40, to: 40, step: 1)

  // Carts 11 to 13 miss their turns, at 4:40, 5:20 and 6:00, and go in as carts 1 to 3 come out.
  // The last two keep theirs.
  stdout = """
    Push  Stay    small   medium    large  Peak  Output    Fuel  Fuel  Verdict
     min     h  % water  % water  % water    °C  kg/day  m3/day  m3/t
      40   6.7     19.6     22.4     24.8  62.1    7650   353.2  46.2  workable

    Cart   Load    In    Out    small   medium    large  Peak  Verdict
             kg  h:mm   h:mm  % water  % water  % water    °C
       1  300.0  0:00   5:15     19.8     22.7     25.0  62.0  workable
       2  300.0  0:00   5:38     19.9     22.7     25.0  62.1  workable
       3  300.0  0:00   6:02     19.8     22.7     25.0  62.1  workable
       4  300.0  0:00   6:25     19.9     22.7     25.0  62.1  workable
       5  300.0  0:40   7:04     19.9     22.7     25.0  62.1  workable
       6  300.0  1:20   7:45     19.9     22.7     25.0  62.0  workable
       7  300.0  2:00   8:25     19.9     22.7     25.0  61.9  workable
       8  300.0  2:40   9:04     19.8     22.7     25.0  61.8  workable
       9  300.0  3:20   9:43     19.8     22.6     25.0  61.8  workable
      10  300.0  4:00  10:21     19.8     22.6     25.0  61.7  workable
      11  300.0  5:15  11:16     19.7     22.6     25.0  61.7  workable
      12  300.0  5:38  11:47     19.7     22.6     25.0  61.7  workable
      13  300.0  6:02  12:18     19.7     22.6     25.0  61.6  workable
      14  300.0  6:40  12:53     19.7     22.6     25.0  61.6  workable
      15  200.0  7:20  13:24     19.7     22.6     25.0  61.7  workable

    Recommended: start with 4 carts, and put each in and take it out at its time.
    The lot takes 13 h 24 min, and gives 3125 kg of dried fruit for 165.0 m3 of fuel.
    The fruit loses 1275 kg of water, and the air gains 1275 kg.

    """
  expect run_plan(given, "--lot 4400 --start 4") == CommandResult { stdout }
}

test "a start that leaves some carts too wet isn't recommended" with scenarios {
  set_time_limit(120s)
  given = plan_at(air: 65.0, fruit_limit: 68.0, from: 35, to: 45, step: 5)
  stdout = """
    {example_table}

    Cart   Load    In   Out    small   medium    large  Peak  Verdict
             kg  h:mm  h:mm  % water  % water  % water    °C
       1  300.0  0:00  5:08     19.7     22.6     25.0  61.8  workable
       2  300.0  0:00  5:30     19.7     22.6     25.0  61.7  workable
       3  300.0  0:00  5:51     19.8     22.6     25.0  61.7  workable
       4  300.0  0:00  6:12     19.8     22.6     25.0  61.6  workable
       5  300.0  0:00  6:33     19.8     22.6     25.0  61.6  workable
       6  300.0  0:00  6:40     20.5     23.3     25.6  61.0  too wet: large
       7  300.0  0:40  7:20     19.9     22.8     25.1  61.5  too wet: large

    This lot is not workable. Carts outside the limits: 2 of 7.
    The lot takes 7 h 20 min, and gives 1493 kg of dried fruit for 84.3 m3 of fuel.
    The fruit loses 607 kg of water, and the air gains 607 kg.
    Some carts stay too wet. Try starting with fewer than 6 carts.

    """
  expect run_plan(given, "--lot 2100 --start 6") == CommandResult { exit_code: 1, stdout }
}

test "a smaller start is advised after cooler air, and counts the carts that fitted"
    with scenarios {
  set_time_limit(120s)
  var given = plan_at(air: 65.0, fruit_limit: 60.0, from: 50, to: 50, step: 5)
  given.tunnel.air_direction = :with_carts
  stdout = """
    Push  Stay    small   medium    large  Peak  Output    Fuel  Fuel  Verdict
     min     h  % water  % water  % water    °C  kg/day  m3/day  m3/t
      50   8.3     19.6     22.3     24.5  53.0    6108   307.8  50.4  workable

    Cart   Load    In    Out    small   medium    large  Peak  Verdict
             kg  h:mm   h:mm  % water  % water  % water    °C
       1  300.0  0:00   8:20     21.9     24.5     26.7  55.3  too wet: large
       2  300.0  0:00   8:20     20.7     23.4     25.7  56.4  too wet: large
       3  300.0  0:00   8:20     19.6     22.4     24.7  57.4  workable
       4  300.0  0:00   8:20     18.4     21.3     23.8  58.4  workable
       5  300.0  0:00   8:20     17.4     20.3     22.8  59.4  too dry: small
       6  300.0  0:00   8:20     16.3     19.3     21.9  60.2  too dry: small; too hot: small
       7  300.0  0:00   8:20     15.3     18.4     21.0  61.1  too dry: small; too hot: small, medium, large
       8  300.0  0:00   8:20     14.4     17.5     20.1  61.9  too dry: small, medium; too hot: small, medium, large
       9  300.0  0:00   8:20     13.5     16.6     19.3  62.6  too dry: small, medium; too hot: small, medium, large
      10  300.0  0:00   8:20     12.6     15.7     18.4  63.3  too dry: small, medium; too hot: small, medium, large
      11  300.0  8:20  13:35     19.7     22.6     25.0  60.8  too hot: small, medium, large
      12  300.0  8:20  13:35     18.6     21.6     24.0  62.0  too hot: small, medium, large

    This lot is not workable. Carts outside the limits: 10 of 12.
    The lot takes 13 h 35 min, and gives 2485 kg of dried fruit for 154.7 m3 of fuel.
    The fruit loses 1115 kg of water, and the air gains 1115 kg.
    Some carts overheat. Try cooler air.
    Some carts stay too wet. Try starting with fewer than 10 carts.

    """
  expect run_plan(given, "--lot 3600 --start 12") == CommandResult { exit_code: 1, stdout }
}

// Options that are refused.

test "a lot that's too large, or isn't a weight, is refused" with scenarios {
  with_tool(() => {
    scenarios.write_file("plan.json", example)
    for kg in ["300001", "1e300", "1e999"] {
      expect run_command("--lot {kg} plan.json") == refusal("--lot can't fill more than 1000 carts")
    }

    for kg in ["0.5", "0", "-5", "five", "nan", "inf"] {
      expect run_command("--lot {kg} plan.json") == refusal("--lot must be a number of at least 1")
    }

    for arguments in ["plan.json --lot", "--lot= plan.json"] {
      result = run_command(arguments)
      expect result.exit_code == 2 and result.stdout == "" and result.stderr.contains("--lot")
    }

    // If it's given twice, the last counts.
    expect run_command("--lot 5 --lot 0 plan.json")
      == refusal("--lot must be a number of at least 1")
  })
}

test "a start that isn't a whole number of carts, or has no lot, is refused" with scenarios {
  with_tool(() => {
    scenarios.write_file("plan.json", example)
    for carts in ["0", "2.5", "-1", "four", "4 --start 0"] {
      expect run_command("--lot 3000 --start {carts} plan.json")
        == refusal("--start must be a whole number of at least 1")
    }

    for carts in ["3", "1", "0"] {
      expect run_command("--start {carts} plan.json")
        == refusal("--start can only be used with --lot")
    }

    for arguments in ["--lot 3000 plan.json --start", "--lot 3000 --start= plan.json"] {
      result = run_command(arguments)
      expect result.exit_code == 2 and result.stdout == "" and result.stderr.contains("--start")
    }
  })
}
