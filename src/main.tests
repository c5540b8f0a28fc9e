// Runs the real main to compare intervals. main_advice.tests has what it advises when none works,
// and main_lot.tests has lots.
import json
import server/scenarios { CommandResult, run_command, start_command }
import ./command { example_table, plan_at, refusal, run_plan, run_source, with_tool }
import ./plan { FruitSize }
import ./samples { example_with }

// What is recommended.

test "a workable interval is recommended" with scenarios {
  set_time_limit(120s)
  source =
    example_with(`"from_minutes": 30, "to_minutes": 60`, `"from_minutes": 35, "to_minutes": 45`)
  stdout = """
    {example_table}

    Recommended: push a cart every 40 minutes.
    That gives 7650 kg of dried fruit a day, for 353.2 m3 of fuel.
    Each cart loses 87.50 kg of water, and the air carries off 87.50 kg.

    """
  expect run_source(source) == CommandResult { stdout }
}

test "fruit that overheats isn't recommended, though it's dry enough" with scenarios {
  result = run_plan(plan_at(air: 65.0, fruit_limit: 60.0, from: 40, to: 40, step: 5))
  expect result.exit_code == 1 and result.stderr == ""
  expect result.stdout.contains(
    "  too hot: small, medium, large\n\nNo interval that was tried is workable.\n"
  )
}

test "dry fruit that humid air wets enough is recommended, with no advice" with scenarios {
  var given = plan_at(air: 20.0, fruit_limit: 68.0, from: 60, to: 60, step: 1)
  given.outside.relative_humidity_percent = 95.0
  given.fruit.start_moisture_percent = 17.0
  stdout = """
    Push  Stay    small   medium    large  Peak  Output    Fuel  Fuel  Verdict
     min     h  % water  % water  % water    °C  kg/day  m3/day  m3/t
      60  10.0     20.0     19.7     19.5  33.2    7446     0.0   0.0  workable

    Recommended: push a cart every 60 minutes.
    That gives 7446 kg of dried fruit a day, for 0.0 m3 of fuel.
    Each cart loses -10.26 kg of water, and the air carries off -10.26 kg.

    """
  expect run_plan(given) == CommandResult { stdout }
}

test "a recommendation warns that air above the fruit's limit may overheat some carts"
    with scenarios {
  var given = plan_at(air: 65.0, fruit_limit: 50.0, from: 80, to: 80, step: 5)
  given.heat.max_output_kw = 60.0
  stdout = """
    Push  Stay    small   medium    large  Peak  Output    Fuel  Fuel  Verdict
     min     h  % water  % water  % water    °C  kg/day  m3/day  m3/t
      80  13.3     18.0     20.7     23.1  45.7    3745   176.5  47.1  workable

    Recommended: push a cart every 80 minutes.
    That gives 3745 kg of dried fruit a day, for 176.5 m3 of fuel.
    Each cart loses 91.96 kg of water, and the air carries off 91.96 kg.
    The air is hotter than the fruit's limit, so the first and last carts of a run may overheat. Check with --lot.

    """
  expect run_plan(given) == CommandResult { stdout }
}

// Plans that are only just accepted.

test "names may differ by case alone, and an interval may be a week" with scenarios {
  var given = plan_at(air: 65.0, fruit_limit: 68.0, from: 10_080, to: 10_080, step: 1)
  given.tunnel.places = 1
  given.fruit.sizes = [
    FruitSize { name: "small", diameter_mm: 24.0, share_percent: 50.0 },
    FruitSize { name: "Small", diameter_mm: 27.0, share_percent: 50.0 },
  ]
  stdout = """
     Push   Stay    small    Small  Peak  Output    Fuel    Fuel  Verdict
      min      h  % water  % water    °C  kg/day  m3/day    m3/t
    10080  168.0      2.2      2.2  65.0      24   144.7  6007.2  too dry: small, Small

    No interval that was tried is workable.
    The fruit gets too dry. Try shorter intervals or less heat.

    """
  expect run_plan(given) == CommandResult { exit_code: 1, stdout }
}

test "a plan just at the limits on reuse, pressure and air gets no refusal or warning"
    with scenarios {
  var given = plan_at(air: 65.0, fruit_limit: 65.0, from: 35, to: 35, step: 5)
  given.air.reused_percent = 1.0
  given.outside.pressure_kpa = 110.0
  stdout = """
    Push  Stay    small   medium    large  Peak  Output    Fuel  Fuel  Verdict
     min     h  % water  % water  % water    °C  kg/day  m3/day  m3/t
      35   5.8     18.8     21.8     24.2  61.9    8666   693.7  80.0  workable

    Recommended: push a cart every 35 minutes.
    That gives 8666 kg of dried fruit a day, for 693.7 m3 of fuel.
    Each cart loses 89.36 kg of water, and the air carries off 89.36 kg.

    """
  expect run_plan(given) == CommandResult { stdout }
}

// Plans that are refused.

test "a plan that's missing or empty is refused" with scenarios {
  with_tool(() => {
    expect run_command("x") == refusal(`"x": no such file or folder`)
    expect run_command("").exit_code == 2
    expect run_command("-", input: "").exit_code == 2
  })
}

test "a bad field is refused with its reason" with scenarios {
  expect run_source(example_with(`"places": 10`, `"places": -1`))
    == refusal(`"tunnel.places": must be at least 1`)
  expect run_source(example_with(`"m3"`, `"m\u001b[2J"`))
    == refusal(`"heat.fuel_unit": can't be blank, or have control characters`)
}

test "a misspelled field is refused by name" with scenarios {
  result = run_source(example_with("pressure_kpa", "presure_kpa"))
  expect result.exit_code == 2 and result.stdout == "" and result.stderr.contains("presure_kpa")
}

test "shares that don't add up are refused" with scenarios {
  expect run_source(example_with(`"share_percent": 50`, `"share_percent": 49.8`))
    == refusal(`"fruit.sizes": must have shares that add up to 100`)
}

test "a plan that would run away is refused" with scenarios {
  expect run_source(example_with(`"to_minutes": 60`, `"to_minutes": 1000000000000`))
    == refusal(`"intervals.to_minutes": can't be more than 10080`)
  too_many = example_with(
    `"from_minutes": 30, "to_minutes": 60, "step_minutes": 5`,
    `"from_minutes": 1, "to_minutes": 200, "step_minutes": 2`,
  )
  expect run_source(too_many)
    == refusal(`"intervals": can't have more than 100 intervals to compare, counting both ends`)
  expect run_source(example_with(`"reused_percent": 75`, `"reused_percent": 99.5`))
    == refusal(`"air.reused_percent": can't be more than 99`)
}

test "a fraction for a percentage, or a pressure in hPa, is refused" with scenarios {
  (part, replacement, message) = each(
    (
      `"reused_percent": 75`,
      `"reused_percent": 0.75`,
      `"air.reused_percent": must be 0, or from 1 to 99`,
    ),
    ("90.5", "905", `"outside.pressure_kpa": must be from 50 to 110`),
  )

  expect run_source(example_with(part, replacement), each("", "--lot 3000")) == refusal(message)
}

test "two sizes with the same name are refused" with scenarios {
  expect run_source(example_with(`"large"`, each(`"small"`, `"small "`)))
    == refusal(`"fruit.sizes": the names must differ`)
}

test "numbers too extreme to work with give an error, and no report" with scenarios {
  usual = plan_at(air: 65.0, fruit_limit: 68.0, from: 40, to: 40, step: 5)
  var weak_fuel = copy usual, huge_fan = copy usual
  weak_fuel.heat.kwh_per_fuel_unit = 1e-310
  expect run_plan(weak_fuel)
    == refusal("the totals are too large to work out. Look for an extreme number in the plan")

  huge_fan.air.flow_m3_per_hour = 1e20
  unbalanced = run_plan(huge_fan)
  expect unbalanced.exit_code == 2 and unbalanced.stdout == ""
  expect unbalanced.stderr.starts_with("apricot: the water doesn't balance: ")
}

// Standard input and output.

test "a plan on standard input gets the same answer as one in a file" with scenarios {
  set_time_limit(120s)
  source = json.encode(plan_at(air: 65.0, fruit_limit: 68.0, from: 40, to: 40, step: 5))
  options = each("", "--lot 685 --start 2")
  from_file = run_source(source, options)
  expect from_file.exit_code == 0
  with_tool(() => {
    expect run_command("{options} -", input: source) == from_file
  })
}

test "a plan may leave out its defaults, and its last step may be short" with scenarios {
  set_time_limit(120s)
  input = `
    {
      "tunnel": { "places": 10, "cart_load_kg": 300 },
      "fruit": {
        "start_moisture_percent": 45,
        "sizes": [
          { "name": "küçük", "diameter_mm": 24, "share_percent": 33.3 },
          { "name": "orta", "diameter_mm": 27, "share_percent": 33.3 },
          { "name": "büyük", "diameter_mm": 30, "share_percent": 33.3 }
        ]
      },
      "drying": {
        "diffusivity_m2_per_s": 8e-10, "measured_at_celsius": 60, "activation_kj_per_mol": 30,
        "heat_transfer_w_per_m2_k": 30, "oswin_a": 0.16, "oswin_b": 0.65
      },
      "air": { "flow_m3_per_hour": 18000, "reused_percent": 75 },
      "outside": { "celsius": 28, "relative_humidity_percent": 30 },
      "heat": {
        "air_celsius": 65, "efficiency_percent": 85, "fuel_unit": "kg", "kwh_per_fuel_unit": 12.8
      },
      "limits": { "min_moisture_percent": 18, "max_moisture_percent": 25, "max_fruit_celsius": 68 },
      "intervals": { "from_minutes": 30, "to_minutes": 41, "step_minutes": 8 }
    }
    `
  stdout = """
    Push  Stay    küçük     orta    büyük  Peak  Output    Fuel  Fuel  Verdict
     min     h  % water  % water  % water    °C  kg/day  kg/day  kg/t
      30   5.0     24.4     26.9     28.8  60.9   10813   302.7  28.0  too wet: orta, büyük
      38   6.3     20.2     23.0     25.3  62.0    8107   283.6  35.0  too wet: büyük
      41   6.8     18.8     21.7     24.1  62.3    7390   277.2  37.5  workable

    Recommended: push a cart every 41 minutes.
    That gives 7390 kg of dried fruit a day, for 277.2 kg of fuel.
    Each cart loses 89.60 kg of water, and the air carries off 89.60 kg.

    """
  with_tool(() => { expect run_command("-", input) == CommandResult { stdout } })
}

test "a report that nobody reads ends with 3" with scenarios {
  given = plan_at(air: 65.0, fruit_limit: 68.0, from: 60, to: 60, step: 5)
  with_tool(() => {
    scenarios.write_file("plan.json", json.encode(given))
    process = start_command("plan.json")
    process.close_output()
    expect process.wait_for_exit(1m) == 3
  })
}
